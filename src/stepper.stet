// Advances a register 64 steps at once. The next 64 bits are a linear function of the last 64, so
// they're the XOR of what each group of four bits would lead to by itself.
//
// A recording may have a new register every few hundred bits, so the table has to be quick to
// build.
part proofs/impulse, proofs/stepper

import ./bits { lowest }
import ./register { stepped }

// The groups past the register's length lead to nothing, and are all zeros.
pub type Stepper { pub readonly taps: u64 = 0, by_nibble: [[u64; 16]; 16] = [[0; 16]; 16] }
  claim every place in 0..16 { is_row(@by_nibble[place], @taps, place) }

pub fn Stepper.new() -> Stepper {
  prove every place in 0..16 { is_row([0; 16], 0, place) } by { nothing_follows_old_bits(0, place) }
  Stepper {}
}

// Only the groups that the register has are built, so it can't be shorter than the last one.
pub inline fn Stepper.set(edit self, taps: u64) {
  require taps.bit_width() >= @taps.bit_width()

  claim never panics
  claim @taps == taps

  spec places = (taps.bit_width() + 3) / 4
  prove every place in places..16 { is_row(@by_nibble[place], taps, place) } by {
    nothing_follows_old_bits(@taps, place)
    nothing_follows_old_bits(taps, place)
  }

  proof nothing_follows_old_bits(taps, places)
  @taps = taps
  response = impulse(taps)
  var later = u64(0)
  for place in reverse 0..(taps.bit_width() + 3) / 4 {
    invariant later == response_to(taps, 4 * place)

    // The rows are built from the furthest down.
    invariant every built in place..16 { is_row(@by_nibble[built], taps, built) }

    // A 1 in bit k of the history feeds an impulse in at once if it's tapped. From the next step
    // on, it acts as a 1 in bit k + 1 does.
    var by_bit = [u64(0); 4]
    tapped = taps >> (4 * place)
    for k in reverse 0..4 {
      invariant later == response_to(taps, 4 * place + k)

      proof one_bit_nearer(taps, 4 * place + k)
      prove has_bit(tapped, k) == has_bit(taps, 4 * place + k)
      later = if_set(tapped, k, response) ^ (later >> 1)
      by_bit[k] = later
    }

    fill_row(edit @by_nibble[place], by_bit)
    prove every nibble in 0..16 {
      @by_nibble[place][nibble] == stepped(taps, u64(nibble) <<% (4 * place), 64)
    } by {
      a_nibble_is_its_bits(taps, place, by_bit, nibble)
    }
  }
}

inline fn if_set(word: u64, place: Int, value: u64) -> u64 {
  require 0 <= place < 64

  claim result == if has_bit(word, place) { value } else { 0 }

  value & (u64(0) -% ((word >> place) & 1))
}

inline fn fill_row(edit row: [u64; 16], by_bit: [u64; 4]) {
  claim every nibble in 0..16 { row[nibble] == sum_for(nibble, by_bit) }

  var lower = [u64(0); 8]
  for k in 0..3 {
    for nibble in 0..8 { lower[nibble] ^= by_bit[k] & with_bit[k][nibble] }
  }

  for nibble in 0..8 { row[nibble] = lower[nibble] }
  for nibble in 0..8 { row[8 + nibble] = lower[nibble] ^ by_bit[3] }
}

const yes = ~u64(0)

const with_bit: [[u64; 8]; 3] = [
  [0, yes, 0, yes, 0, yes, 0, yes],
  [0, 0, yes, yes, 0, 0, yes, yes],
  [0, 0, 0, 0, yes, yes, yes, yes],
]

// Returns the 64 bits that follow `history`. The register has at most `places` groups of four bits.
pub inline fn Stepper.next_word(self, history: u64, places: Int) -> u64 {
  require places is 4 | 8 | 12 | 16

  claim if @taps.bit_width() <= 4 * places { result == stepped(@taps, history, 64) }

  proof all_groups(@taps, history)

  // The sums are paired off, so that each load doesn't wait for all those before it.
  var word = @sum_of_four(history, 0)
  if places > 4 { word ^= @sum_of_four(history, 4) }
  if places > 8 { word ^= @sum_of_four(history, 8) }
  if places > 12 { word ^= @sum_of_four(history, 12) }
  word
}

inline fn Stepper.sum_of_four(self, history: u64, first: Int) -> u64 {
  proved require first is 0 | 4 | 8 | 12

  claim result == stepped(@taps, groups(history, first, 4), 64)

  proof four_groups(@taps, history, first)
  (@entry(history, first) ^ @entry(history, first + 1))
    ^ (@entry(history, first + 2) ^ @entry(history, first + 3))
}

inline fn Stepper.entry(self, history: u64, place: Int) -> u64 {
  proved require 0 <= place < 16

  claim result == stepped(@taps, groups(history, place, 1), 64)

  @by_nibble[place][Int((history >> (4 * place)) & 15)]
}

// Returns the 64 bits that follow `history`, for a register with just two taps, which most real
// ones are. That needs no table. What the history feeds in is multiplied by 1 / C(x), which is
// C(x) * C(x^2) * C(x^4) and so on, and few of those factors reach into one word.
pub inline fn next_word_of_two_taps(taps: u64, history: u64) -> u64 {
  require taps != 0

  claim never panics
  claim terminates
  claim if taps.count_ones() == 2 { result == stepped(taps, history, 64) }

  var near = taps.trailing_zeros(), far = taps.bit_width() - 1
  var word = (history <<% (63 - near)) ^ (history <<% (63 - far))
  spec (nearest, furthest, fed) = (near, far, word)
  proof if taps.count_ones() == 2 { two_bits(taps) }
  loop {
    invariant 0 <= near <= far < 64
    invariant by_two_taps(word, nearest, furthest) == by_two_taps(fed, near, far)

    proof {
      factors_commute(word, near, far, nearest, furthest)
      a_factor_squared(fed, near, far)
    }

    spec expected = by_two_taps(word, near, far)
    halved = word >> 1
    word ^= (halved >> near) ^ (halved >> far)
    prove word == expected
    if near >= 31 {
      proof {
        prove by_two_taps(word, nearest, furthest) == by_two_taps(fed, 63, 63)
        two_taps_are_played(history, word, nearest, furthest)
      }

      return word
    }

    (near, far) = (2 * near + 1, min(2 * far + 1, 63))
  }
}

// Returns what plays after a single 1 is fed into a silent register, starting with that 1.
//
// That's the power series 1 / C(x), where C is the taps' polynomial. Over GF(2), C(x)^2 is C(x^2),
// so the series is C(x) * C(x^2) * C(x^4) / C(x^8). The last factor has only eight terms in a word.
inline fn impulse(taps: u64) -> u64 {
  claim result == stepped(taps, 1, 63)

  polynomial = (taps <<% 1) | 1
  squared = spread(polynomial)
  by_four = times(eighth_powers[Int(taps & 127)], spread(squared))
  by_two = times(by_four, squared)
  series = times(by_two & every_fourth, polynomial)
    ^ (times((by_two >> 2) & every_fourth, polynomial) <<% 2)
  proof {
    even_terms_split(by_two, polynomial)
    the_series_inverts(taps)
    the_inverse_is_the_impulse(taps, series)
  }

  series.reverse_bits()
}

// 1 / C(x^8), for each choice of the seven nearest taps.
const eighth_powers: [u64; 128] = eighth_power_table()

fn eighth_power_table() -> [u64; 128] {
  var table = [u64(1); 128]
  for taps in 0..128 {
    var history = u64(1)
    for step in 1..8 {
      history = (history <<% 1) | register.next_bit(u64(taps), history)
      table[taps] |= (history & 1) << (8 * step)
    }
  }

  table
}

// Moves bit k to bit 2k, which squares a polynomial.
inline fn spread(polynomial: u64) -> u64 {
  claim result & ~every_other == 0
  claim if polynomial & ~every_other == 0 { result & ~every_fourth == 0 }

  var word = polynomial & 0xffff_ffff
  word = (word | (word << 16)) & 0x0000_ffff_0000_ffff
  word = (word | (word << 8)) & 0x00ff_00ff_00ff_00ff
  word = (word | (word << 4)) & 0x0f0f_0f0f_0f0f_0f0f
  word = (word | (word << 2)) & 0x3333_3333_3333_3333
  (word | (word << 1)) & 0x5555_5555_5555_5555
}

const every_other: u64 = 0x5555_5555_5555_5555
const every_fourth: u64 = 0x1111_1111_1111_1111

// Multiplies two polynomials, and drops the terms from x^64 on. The first has only every fourth
// term, so an integer product's carries fall in the gaps, and can be masked off.
inline fn times(sparse: u64, polynomial: u64) -> u64 {
  proved require sparse & ~every_fourth == 0

  claim result == product(sparse, polynomial)
  claim if polynomial & ~every_fourth == 0 { result & ~every_fourth == 0 }
  claim if polynomial & ~every_other == 0 { result & ~every_other == 0 }

  proof four_classes(sparse, polynomial)
  times_class(sparse, polynomial, 0)
    | times_class(sparse, polynomial, 1)
    | times_class(sparse, polynomial, 2)
    | times_class(sparse, polynomial, 3)
}

inline fn times_class(sparse: u64, polynomial: u64, class: Int) -> u64 {
  require 0 <= class < 4
  proved require sparse & ~every_fourth == 0

  spec part = polynomial & (every_fourth << class)
  claim result == product(sparse, part) and result & ~(every_fourth << class) == 0
  claim if part == 0 { result == 0 }

  proof carries_fall_in_the_gaps(sparse, part, class)
  mask = every_fourth << class
  (sparse *% (polynomial & mask)) & mask
}
