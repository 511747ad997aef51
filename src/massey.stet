// The Berlekamp-Massey algorithm, which keeps the shortest register that plays all the bits it has
// seen. Its polynomials are words laid out like a register's taps: bit k is the coefficient of
// x^(k + 1), and the constant term is left out.
//
// Beside each polynomial it keeps the errors that it makes in the rest of a window of 128 bits.
// Adding two polynomials adds their errors, so it never has to work out a prediction, and it goes
// straight from one wrong bit to the next.
part proofs/massey

import ./bits { Width }
import ./register { max_length }

// The algorithm always settles within this many bits.
pub const window = 2 * max_length

// The XOR of the bits before `at` that the taps select.
pub spec fn prediction(taps: u64, flags: [Bool], at: Int) -> Bool {
  opaque

  decreases taps

  taps != 0
    and (has_bit(taps, 0) and flag_at(flags, at - 1)) != prediction(taps >> 1, flags, at - 1)
}

spec fn is_wrong(taps: u64, flags: [Bool], at: Int) -> Bool {
  flag_at(flags, at) != prediction(taps, flags, at)
}

pub spec fn follows(taps: u64, flags: [Bool], start: Int, end: Int) -> Bool {
  every at in start..end { not is_wrong(taps, flags, at) }
}

// Whether no register that's shorter than `complexity` plays the first `seen` bits.
pub spec fn needs(flags: [Bool], complexity: Int, seen: Int) -> Bool {
  opaque
  every taps: u64 {
    every length in taps.bit_width()..complexity { not follows(taps, flags, length, seen) }
  }
}

pub spec fn window_of(first: u64, second: u64) -> [Bool] {
  bits.digits(first, 64) + bits.digits(second, 64)
}

// A 1 for each wrong prediction, with the next bit's on top of `near`.
data Errors { near: u64, far: u64 }

// Drops the first `count` + 1 bits.
inline fn Errors.past(self, count: Int) -> Errors {
  require 0 <= count < 64

  claim every k in 0..127 - count { result.at(k) == @at(k + count + 1) }

  Errors { near: ((@near <<% 1) <<% count) | (@far >> (count ^ 63)), far: (@far <<% 1) <<% count }
}

inline fn Errors.plus(self, other: Errors) -> Errors {
  claim every k in 0..window { result.at(k) == (@at(k) != other.at(k)) }

  Errors { near: @near ^ other.near, far: @far ^ other.far }
}

pub type Massey {
  pub readonly flags: ProofOnly<List<Bool>>,
  pub readonly taps: u64 = 0,

  // The length of the shortest register. If that's more than the taps reach, the difference is a
  // number of opening bits that follow no pattern and affect nothing after them.
  pub readonly complexity: Width = 0,

  // How many bits it has seen beyond that length. When the register grows, the two change places.
  predicted: Width = 0,
  errors: Errors,

  // The polynomial from before the register last grew, times x for each bit since. Adding it to the
  // taps changes their prediction for the next bit, and for none before.
  correction: u64 = 1,

  // What adding the correction does to the predictions after that one.
  correction_errors: Errors,
}
  // While the register fits in a word, so do both polynomials.
  claim @taps.bit_width() <= @complexity
  claim @correction.bit_width() <= @predicted + 1
  // The register plays all that it has seen, and no shorter one does.
  claim follows(@taps, @flags, @complexity, @complexity + @predicted)
  claim needs(@flags, @complexity, @complexity + @predicted)
  claim @errors.are_of(@taps, @flags, @complexity + @predicted)
  claim @predicted == max_length
    or corrects(@correction, @correction_errors, @flags, @complexity, @predicted)

// The window's first bit is on top of `first`. With no taps yet, every 1 is an error.
pub inline fn Massey.new(first: u64, second: u64) -> Massey {
  claim result.flags == window_of(first, second) and result.seen() == 0

  errors = Errors { near: first, far: second }
  Massey { flags: proof_only(window_of(first, second)), errors, correction_errors: errors }
}

pub inline fn Massey.seen(self) -> Int { @complexity + @predicted }

// How many bits the taps predict before they get one wrong.
inline fn Massey.streak(self) -> Int { @predicted + @errors.near.leading_zeros() }

// Whether the next wrong prediction would need a register that's too long for a word. If so the
// taps can't change, and all that's left is to see how far they predict.
pub inline fn Massey.is_settled(self) -> Bool { @streak() >= max_length }

// Returns the next bit of the window that the taps get wrong. It's only known if it's before
// `known_until`.
pub inline fn Massey.next_error(self) -> Int { @complexity + @streak() }

pub inline fn Massey.known_until(self) -> Int { min(@seen() + 64, window) }

// How many more bits the taps predict than there are taps, before they get one wrong.
pub inline fn Massey.evidence(self) -> Int { @streak() - @taps.bit_width() }

// Changes the taps so that they play the next wrong bit too. In noise, the register grows at half
// of those. So this chooses between values, and doesn't branch.
pub inline fn Massey.correct(edit self) {
  require not @is_settled()

  claim @seen() == old @next_error() + 1 and @flags == old @flags

  right_bits = @errors.near.leading_zeros()
  predicted = @streak() + 1
  errors = @errors.past(right_bits)
  correction = times_x_to_the(@correction, right_bits)
  grows = @complexity < predicted
  proof {
    wrong = @next_error()
    the_next_error(@errors, @taps, @flags, @complexity, @seen())
    the_correction_waits(
      @correction, @correction_errors, @flags, @complexity, @predicted, right_bits,
    )
    the_correction_is_added(
      @taps,
      errors,
      correction,
      @correction_errors,
      @flags,
      @complexity,
      predicted - 1,
    )
    if grows {
      the_taps_will_correct(@taps, errors, @flags, @complexity, predicted - 1)
      the_register_has_to_grow(@taps, @flags, @complexity, wrong)
    } else {
      if predicted < max_length {
        the_correction_waits(correction, @correction_errors, @flags, @complexity, predicted - 1, 1)
      }

      more_bits_need_as_much(@flags, @complexity, @seen(), wrong + 1)
    }
  }

  self = Massey {
    flags: @flags,
    taps: sum(@taps, correction),
    complexity: if grows { predicted } else { @complexity },
    predicted: if grows { @complexity } else { predicted },
    errors: errors.plus(@correction_errors),
    correction: if grows { with_constant_term(@taps) } else { times_x_to_the(correction, 1) },
    correction_errors: if grows { errors } else { @correction_errors },
  }
}

inline fn sum(first: u64, second: u64) -> u64 {
  claim result.bit_width() <= max(first.bit_width(), second.bit_width()) by bits

  first ^ second
}

// A term above x^64 is dropped, but a correction only gets one once the algorithm has settled.
inline fn times_x_to_the(polynomial: u64, power: Int) -> u64 {
  require 0 <= power < 64

  claim result.bit_width() <= polynomial.bit_width() + power by bits

  polynomial <<% power
}

// Returns the taps' whole polynomial, times x.
inline fn with_constant_term(taps: u64) -> u64 {
  claim result.bit_width() <= taps.bit_width() + 1 by bits

  2 *% taps +% 1
}
