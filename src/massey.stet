// The Berlekamp-Massey algorithm, which keeps the shortest register that plays all the bits it has
// been given. Its polynomials are words laid out like a register's taps: bit k is the coefficient
// of x^(k + 1), and the constant term is left out.
import ./bits { Width }
import ./register { max_length }

pub type Massey {
  pub readonly taps: u64 = 0,

  // The length of the shortest register. If that's more than the taps reach, the difference is a
  // number of opening bits that follow no pattern and affect nothing after them.
  pub readonly complexity: Width = 0,
  pub readonly seen: Int = 0,
  history: u64 = 0,

  // The polynomial from before the register last grew, times x for each bit since. Adding it to the
  // taps changes their prediction for the next bit, and for none before.
  correction: u64 = 1,
} where 0 <= seen <= complexity + max_length
  // While the register fits in a word, so do both polynomials.
  claim @taps.bit_width() <= @complexity <= @seen
  claim @correction.bit_width() <= @seen + 1 - @complexity

pub fn Massey.new() -> Massey { Massey {} }

// Whether one wrong prediction would now need a register that's too long for a word. From here on
// the taps can't change, so all that's left is to see how far they hold. It takes at most 128 bits
// to get here.
pub inline fn Massey.is_settled(self) -> Bool { @seen >= @complexity + max_length }

// Returns 1 if the taps predict the wrong bit, and 0 otherwise.
pub inline fn Massey.discrepancy(self, bit: u64) -> u64 { bit ^ register.next_bit(@taps, @history) }

// In noise, a prediction is wrong half the time. So this chooses by masks, and not by branches.
pub inline fn Massey.push(edit self, bit: u64) {
  require bit <= 1, not @is_settled()

  claim @seen == old @seen + 1

  is_wrong = @discrepancy(bit)
  grows = is_wrong & u64(Int(2 * @complexity <= @seen))
  self = Massey {
    taps: add(@taps, choose(is_wrong, @correction, 0)),
    complexity: @complexity + Int(grows) * (@seen + 1 - 2 * @complexity),
    seen: @seen + 1,
    history: (@history <<% 1) | bit,
    correction: times_x(choose(grows, @taps, @correction), grows),
  }
}

inline fn choose(flag: u64, if_one: u64, if_zero: u64) -> u64 {
  require flag <= 1

  claim result == if flag == 1 { if_one } else { if_zero } by bits

  mask = u64(0) -% flag
  (if_one & mask) | (if_zero & ~mask)
}

inline fn add(first: u64, second: u64) -> u64 {
  claim result.bit_width() <= max(first.bit_width(), second.bit_width()) by bits

  first ^ second
}

// A term above x^64 is dropped, but a correction only gets one once the algorithm has settled.
inline fn times_x(polynomial: u64, constant_term: u64) -> u64 {
  require constant_term <= 1

  claim result.bit_width() <= polynomial.bit_width() + 1 by bits

  (polynomial <<% 1) | constant_term
}
