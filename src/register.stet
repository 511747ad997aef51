// Linear feedback shift registers of up to 64 bits, each held in one word.
//
// A register's next bit is the XOR of some of the bits that it played before. Bit k of `taps`
// selects the one that it played k + 1 steps ago, which is bit k of its `history`.
part proofs/register

import ./bits { Count, Width, lowest }

pub const max_length = 64

// A register is as long as its furthest tap reaches. It begins by playing the bits of `state`,
// highest first. The register with no taps plays silence.
pub data Register { taps: u64, state: u64 } where state.bit_width() <= taps.bit_width()

pub fn Register.length(self) -> Width { @taps.bit_width() }

// The register that goes a bit at a time, which the fast code claims to agree with.
pub spec fn is_odd(word: u64) -> Bool {
  opaque
  word.count_ones() % 2 == 1
}

pub spec fn step(taps: u64, history: u64) -> u64 {
  (history <<% 1) | (if is_odd(taps & history) { 1 } else { 0 })
}

pub spec fn stepped(taps: u64, history: u64, count: Int) -> u64 {
  opaque

  decreases count

  if count <= 0 { history } else { step(taps, stepped(taps, history, count - 1)) }
}

// What it plays at this position is at the top of its state by then.
pub spec fn Register.bit(self, at: Int) -> Bool {
  has_bit(stepped(@taps, @state, at), @length() - 1)
}

// A register's history `count` bits into `word`, which follows the 64 bits `before`.
pub spec fn history_in(before: u64, word: u64, count: Int) -> u64 {
  if count <= 0 { return before }
  if count >= 64 { word } else { (before <<% count) | (word >> (64 - count)) }
}

// Whether `errors` has a 1 for just those bits of `word` that the taps predict wrongly.
pub spec fn are_errors(errors: u64, taps: u64, before: u64, word: u64) -> Bool {
  opaque
  every k in 0..64 {
    has_bit(errors, 63 - k) == (has_bit(word, 63 - k) != is_odd(taps & history_in(before, word, k)))
  }
}

// What one tap predicts for each bit of `word`.
pub spec fn delayed(before: u64, word: u64, tap: Int) -> u64 {
  require 0 <= tap < 64

  ((word >> 1) >> tap) ^ (before <<% (63 - tap))
}

// The first `count` bits that a register plays.
pub spec fn sound(taps: u64, state: u64, count: Int) -> [Bool] {
  opaque

  claim result.size == max(count, 0)
  claim every at in 0..result.size {
    result[at] == has_bit(stepped(taps, state, at), taps.bit_width() - 1)
  }

  range_list(0, count).map(at => has_bit(stepped(taps, state, at), taps.bit_width() - 1))
}

pub inline fn next_bit(taps: u64, history: u64) -> u64 {
  claim result == if is_odd(taps & history) { 1 } else { 0 }

  u64((taps & history).count_ones() & 1)
}

// Returns the register as it is once it has played `count` bits, in time that goes by the count's
// number of digits.
//
// One step is a linear map that the register's own polynomial sends to zero. So `count` steps are
// x^count modulo that polynomial, which is a sum of fewer steps than the register has bits.
pub fn Register.after(self, count: Count) -> Register {
  claim never panics
  claim result.taps == @taps and result.state == lowest(stepped(@taps, @state, count), @length())

  length = @length()
  proof bits.all_of_it(@state, length)
  if length == 0 or count == 0 { return self }

  // Here a polynomial's highest term, x^(length - 1), is in bit 0, as it is in the taps.
  var power = u64(1) << (length - 1)
  for digit in reverse 0..u64(count).bit_width() {
    invariant power == x_to_the(count >> digit, @taps)

    proof squaring_doubles(@taps, count >> (digit + 1))
    prove count >> digit == 2 * (count >> (digit + 1)) + ((count >> digit) & 1)
    power = squared(power, @taps)
    if (count >> digit) & 1 == 1 { power = times_x(power, @taps) }
  }

  // This applies that polynomial to the state, by Horner's rule.
  var history = u64(0)
  for k in 0..length {
    invariant history == partial_jump(power, @state, @taps, k)

    history = ((history <<% 1) | next_bit(@taps, history)) ^ term(power, k, @state)
  }

  proof a_jump_lands(self, count)
  prove bits.top_bits(history <<% (64 - length), length) == lowest(history, length) by bits
  Register { taps: @taps, state: bits.top_bits(history <<% (64 - length), length) }
}

inline fn times_x(polynomial: u64, taps: u64) -> u64 {
  (polynomial >> 1) ^ ((polynomial & 1) * taps)
}

inline fn squared(polynomial: u64, taps: u64) -> u64 {
  claim result == partial_product(polynomial, polynomial, taps, taps.bit_width())

  var sum = u64(0)
  for k in 0..taps.bit_width() {
    invariant sum == partial_product(polynomial, polynomial, taps, k)

    sum = times_x(sum, taps) ^ term(polynomial, k, polynomial)
  }

  sum
}

inline fn term(polynomial: u64, k: Int, value: u64) -> u64 {
  require 0 <= k < 64

  claim result == if has_bit(polynomial, k) { value } else { 0 }

  ((polynomial >> k) & 1) * value
}
