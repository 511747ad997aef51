// Linear feedback shift registers of up to 64 bits, each held in one word.
//
// A register's next bit is the XOR of some of the bits that it played before. Bit k of `taps`
// selects the one that it played k + 1 steps ago, which is bit k of its `history`.
import ./bits { Count, Width }

pub const max_length = 64

// A register is as long as its furthest tap reaches. It begins by playing the bits of `state`,
// highest first. The register with no taps plays silence.
pub data Register { taps: u64, state: u64 } where state.bit_width() <= taps.bit_width()

pub fn Register.length(self) -> Width { @taps.bit_width() }

pub inline fn next_bit(taps: u64, history: u64) -> u64 { u64((taps & history).count_ones() & 1) }

// Returns the register as it is once it has played `count` bits, in time that goes by the count's
// number of digits.
//
// One step is a linear map that the register's own polynomial sends to zero. So `count` steps are
// x^count modulo that polynomial, which is a sum of fewer steps than the register has bits.
pub fn Register.after(self, count: Count) -> Register {
  claim never panics
  claim result.taps == @taps

  length = @length()
  if length == 0 or count == 0 { return self }

  // Here a polynomial's highest term, x^(length - 1), is in bit 0, as it is in the taps.
  var power = u64(1) << (length - 1)
  for digit in reverse 0..u64(count).bit_width() {
    power = evaluate(power, length, power, sum => times_x(sum, @taps))
    if (count >> digit) & 1 == 1 { power = times_x(power, @taps) }
  }

  history = evaluate(power, length, @state, sum => (sum <<% 1) | next_bit(@taps, sum))
  Register { taps: @taps, state: bits.top_bits(history <<% (64 - length), length) }
}

inline fn times_x(polynomial: u64, taps: u64) -> u64 {
  (polynomial >> 1) ^ ((polynomial & 1) * taps)
}

// Applies a polynomial in `step` to `start`, by Horner's rule.
inline fn evaluate(polynomial: u64, length: Width, start: u64, step: fn(u64) -> u64) -> u64 {
  var sum = u64(0)
  for k in 0..length { sum = step(sum) ^ (((polynomial >> k) & 1) * start) }
  sum
}
