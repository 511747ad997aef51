// What follows from a register's steps being linear, and why `after` lands where they do.
part of register

pub proof fn parity_is_linear(first: u64, second: u64) {
  claim is_odd(first ^ second) == (is_odd(first) != is_odd(second)) by bits
}

pub proof fn parity_by_lowest_bit(word: u64) {
  claim is_odd(word) == (is_odd(word >> 1) != has_bit(word, 0)) by bits
}

pub proof fn parity_of_one_tap(word: u64, tap: Int) {
  require 0 <= tap < 64

  claim is_odd((u64(1) <<% tap) & word) == has_bit(word, tap) by bits
  claim not is_odd(0)
}

pub proof fn steps_add(taps: u64, history: u64, first: Int, second: Int) {
  require first >= 0, second >= 0

  claim stepped(taps, stepped(taps, history, first), second)
    == stepped(taps, history, first + second)

  if second > 0 { steps_add(taps, history, first, second - 1) }
}

pub proof fn a_step_is_linear(taps: u64, first: u64, second: u64) {
  claim step(taps, first ^ second) == step(taps, first) ^ step(taps, second)
}

pub proof fn steps_are_linear(taps: u64, first: u64, second: u64, count: Int) {
  claim stepped(taps, first ^ second, count)
    == stepped(taps, first, count) ^ stepped(taps, second, count)

  if count > 0 {
    steps_are_linear(taps, first, second, count - 1)
    a_step_is_linear(taps, stepped(taps, first, count - 1), stepped(taps, second, count - 1))
  }
}

pub proof fn zero_stays_zero(taps: u64, count: Int) { claim stepped(taps, 0, count) == 0 }

// A bit moves up the history by one at each step.
pub proof fn history_moves_up(taps: u64, history: u64, count: Int, place: Int) {
  require 0 <= count, 0 <= place, place + count < 64

  claim has_bit(stepped(taps, history, count), place + count) == has_bit(history, place)

  if count > 0 { history_moves_up(taps, history, count - 1, place) }
}

// The bits beyond the furthest tap are only shifted out.
pub proof fn old_bits_feed_nothing(taps: u64, history: u64, count: Int) {
  require 0 <= count <= 64, lowest(history, taps.bit_width()) == 0

  claim stepped(taps, history, count) == (if count == 64 { 0 } else { history <<% count })

  if count > 0 {
    old_bits_feed_nothing(taps, history, count - 1)
    old_bits_are_not_tapped(taps, history, count - 1)
    parity_of_one_tap(0, 0)
  }
}

proof fn old_bits_are_not_tapped(taps: u64, history: u64, count: Int) {
  require 0 <= count < 64, lowest(history, taps.bit_width()) == 0

  claim taps & (history <<% count) == 0

  prove every place in 0..64 { not has_bit(taps & (history <<% count), place) } by {
    prove if place >= taps.bit_width() { not has_bit(taps, place) } by bits
  }
}

// The register has played `count` bits, so its history is the next ones that it plays.
pub proof fn history_is_played(register: Register, count: Int, place: Int) {
  require register.taps != 0, 0 <= count, 0 <= place < 64, place < register.length() + count

  spec (taps, state) = (register.taps, register.state)
  spec ahead = register.length() - 1 - place
  claim has_bit(stepped(taps, state, count), place) == register.bit(count + ahead)

  if ahead >= 0 {
    history_moves_up(taps, stepped(taps, state, count), ahead, place)
    steps_add(taps, state, count, ahead)
  } else {
    history_moves_up(taps, stepped(taps, state, count + ahead), -ahead, register.length() - 1)
  }
}

proof fn only_the_state_matters(taps: u64, first: u64, second: u64, count: Int) {
  require lowest(first, taps.bit_width()) == lowest(second, taps.bit_width())

  claim lowest(stepped(taps, first, count), taps.bit_width())
    == lowest(stepped(taps, second, count), taps.bit_width())

  if count > 0 {
    only_the_state_matters(taps, first, second, count - 1)
    only_the_state_is_stepped(
      taps,
      stepped(taps, first, count - 1),
      stepped(taps, second, count - 1),
    )
  }
}

proof fn only_the_state_is_stepped(taps: u64, first: u64, second: u64) {
  require lowest(first, taps.bit_width()) == lowest(second, taps.bit_width())

  claim lowest(step(taps, first), taps.bit_width()) == lowest(step(taps, second), taps.bit_width())

  prove taps & first == taps & second by bits
}

// A register that starts from a later state plays the later bits.
pub proof fn plays_on(register: Register, later: Register, count: Int, at: Int) {
  require 0 <= count, 0 <= at, later.taps == register.taps
  require later.state == lowest(stepped(register.taps, register.state, count), register.length())

  claim later.bit(at) == register.bit(count + at)

  history = stepped(register.taps, register.state, count)
  only_the_state_matters(register.taps, later.state, history, at)
  steps_add(register.taps, register.state, count, at)
}

pub proof fn errors_of_no_taps(before: u64, word: u64) { claim are_errors(word, 0, before, word) }

pub proof fn errors_of_one_more_tap(errors: u64, taps: u64, before: u64, word: u64, tap: Int) {
  require 0 <= tap < 64, are_errors(errors, taps, before, word)

  spec more = taps ^ (u64(1) <<% tap)
  claim are_errors(errors ^ delayed(before, word, tap), more, before, word)

  prove every k in 0..64 {
    has_bit(errors ^ delayed(before, word, tap), 63 - k)
      == (has_bit(word, 63 - k) != is_odd(more & history_in(before, word, k)))
  } by {
    history = history_in(before, word, k)
    prove more & history == (taps & history) ^ ((u64(1) <<% tap) & history)
    parity_is_linear(taps & history, (u64(1) <<% tap) & history)
    parity_of_one_tap(history, tap)
    a_tap_is_a_delay(before, word, tap, k)
  }
}

proof fn a_tap_is_a_delay(before: u64, word: u64, tap: Int, k: Int) {
  require 0 <= tap < 64, 0 <= k < 64

  claim has_bit(delayed(before, word, tap), 63 - k) == has_bit(history_in(before, word, k), tap)

  history_has_bits(before, word, k)
}

pub proof fn history_has_bits(before: u64, word: u64, count: Int) {
  require 0 <= count < 64

  claim every place in 0..64 {
    has_bit(history_in(before, word, count), place)
      == if place < count {
        has_bit(word, 64 - count + place)
      } else {
        has_bit(before, place - count)
      }
  }
}

// Where there are no errors, the word is what the register plays.
pub proof fn no_errors_are_steps(
  errors: u64,
  taps: u64,
  before: u64,
  word: u64,
  from: Int,
  to: Int,
) {
  require 0 <= from <= to <= 64, are_errors(errors, taps, before, word)
  require every k in from..to { not has_bit(errors, 63 - k) }

  claim history_in(before, word, to) == stepped(taps, history_in(before, word, from), to - from)

  if from < to {
    no_errors_are_steps(errors, taps, before, word, from, to - 1)
    history_takes_a_bit(before, word, to - 1)
  }
}

proof fn history_takes_a_bit(before: u64, word: u64, k: Int) {
  require 0 <= k < 64

  claim history_in(before, word, k + 1)
    == (history_in(before, word, k) <<% 1) | (if has_bit(word, 63 - k) { 1 } else { 0 }) by bits
}

// The rest is about `after`. Multiplying a polynomial by x is the transpose of a step.

spec fn times_x_to_the(polynomial: u64, taps: u64, power: Int) -> u64 {
  decreases power

  if power <= 0 { polynomial } else { times_x(times_x_to_the(polynomial, taps, power - 1), taps) }
}

spec fn one(taps: u64) -> u64 { u64(1) <<% max(taps.bit_width() - 1, 0) }

spec fn x_to_the(power: Int, taps: u64) -> u64 { times_x_to_the(one(taps), taps, power) }

proof fn powers_add(polynomial: u64, taps: u64, first: Int, second: Int) {
  require first >= 0, second >= 0

  claim times_x_to_the(times_x_to_the(polynomial, taps, first), taps, second)
    == times_x_to_the(polynomial, taps, first + second)

  if second > 0 { powers_add(polynomial, taps, first, second - 1) }
}

proof fn powers_fit(taps: u64, power: Int) {
  require taps != 0

  claim x_to_the(power, taps).bit_width() <= taps.bit_width()

  if power > 0 {
    powers_fit(taps, power - 1)
    times_x_fits(x_to_the(power - 1, taps), taps)
  }
}

proof fn times_x_fits(polynomial: u64, taps: u64) {
  require polynomial.bit_width() <= taps.bit_width()

  claim times_x(polynomial, taps).bit_width() <= taps.bit_width() by bits
}

// Horner's rule for a product, as far as the `count` highest terms of `first`.
spec fn partial_product(first: u64, second: u64, taps: u64, count: Int) -> u64 {
  decreases count

  if count <= 0 { return 0 }
  times_x(partial_product(first, second, taps, count - 1), taps)
    ^ (if has_bit(first, count - 1) { second } else { 0 })
}

proof fn times_x_is_linear(first: u64, second: u64, taps: u64) {
  claim times_x(first ^ second, taps) == times_x(first, taps) ^ times_x(second, taps) by bits
}

proof fn times_x_commutes(first: u64, second: u64, taps: u64, count: Int) {
  claim partial_product(first, times_x(second, taps), taps, count)
    == times_x(partial_product(first, second, taps, count), taps)

  if count > 0 {
    times_x_commutes(first, second, taps, count - 1)
    times_x_is_linear(times_x(partial_product(first, second, taps, count - 1), taps), second, taps)
  }
}

proof fn times_one(first: u64, taps: u64, count: Int) {
  require 1 <= count <= taps.bit_width()

  claim partial_product(first, one(taps), taps, count)
    == lowest(first, count) <<% (taps.bit_width() - count)

  if count > 1 {
    times_one(first, taps, count - 1)
    one_more_term(first, taps, taps.bit_width(), count)
  }
}

proof fn one_more_term(first: u64, taps: u64, length: Int, count: Int) {
  require 1 < count <= length <= 64

  claim times_x(lowest(first, count - 1) <<% (length - count + 1), taps)
      ^ (if has_bit(first, count - 1) { u64(1) <<% (length - 1) } else { 0 })
    == lowest(first, count) <<% (length - count)

  (before, after) = (lowest(first, count - 1), lowest(first, count))
  top = if has_bit(first, count - 1) { u64(1) <<% (count - 1) } else { u64(0) }
  prove after == before ^ top by bits
  times_x_shifts_down(before, taps, length - count)
  shifts_are_linear(before, top, length - count)
  prove (u64(1) <<% (count - 1)) <<% (length - count) == u64(1) <<% (length - 1) by bits
}

proof fn times_x_shifts_down(polynomial: u64, taps: u64, shift: Int) {
  require 0 <= shift < 63, polynomial.bit_width() + shift < 64

  claim times_x(polynomial <<% (shift + 1), taps) == polynomial <<% shift by bits
}

proof fn shifts_are_linear(first: u64, second: u64, shift: Int) {
  require 0 <= shift < 64

  claim (first ^ second) <<% shift == (first <<% shift) ^ (second <<% shift) by bits
}

proof fn times_a_power(first: u64, taps: u64, power: Int) {
  require power >= 0, taps != 0, first.bit_width() <= taps.bit_width()

  claim partial_product(first, x_to_the(power, taps), taps, taps.bit_width())
    == times_x_to_the(first, taps, power)

  if power == 0 {
    times_one(first, taps, taps.bit_width())
  } else {
    times_a_power(first, taps, power - 1)
    times_x_commutes(first, x_to_the(power - 1, taps), taps, taps.bit_width())
  }
}

proof fn squaring_doubles(taps: u64, power: Int) {
  require power >= 0, taps != 0

  claim partial_product(x_to_the(power, taps), x_to_the(power, taps), taps, taps.bit_width())
    == x_to_the(2 * power, taps)

  powers_fit(taps, power)
  times_a_power(x_to_the(power, taps), taps, power)
  powers_add(one(taps), taps, power, power)
}

proof fn times_x_is_a_step(polynomial: u64, taps: u64, history: u64) {
  claim is_odd(times_x(polynomial, taps) & history) == is_odd(polynomial & step(taps, history))

  parity_by_lowest_bit(polynomial & step(taps, history))
  prove (polynomial & step(taps, history)) >> 1 == (polynomial >> 1) & history
  if has_bit(polynomial, 0) {
    prove times_x(polynomial, taps) & history == ((polynomial >> 1) & history) ^ (taps & history)
    parity_is_linear((polynomial >> 1) & history, taps & history)
  }
}

// So a power of x picks out the bits of a history whose XOR is played that much later.
proof fn a_power_predicts(taps: u64, history: u64, power: Int) {
  require power >= 0, taps != 0

  claim is_odd(x_to_the(power, taps) & history)
    == has_bit(stepped(taps, history, power), taps.bit_width() - 1)

  if power == 0 {
    parity_of_one_tap(history, taps.bit_width() - 1)
  } else {
    times_x_is_a_step(x_to_the(power - 1, taps), taps, history)
    a_power_predicts(taps, step(taps, history), power - 1)
    prove stepped(taps, history, 1) == step(taps, history)
    steps_add(taps, history, 1, power - 1)
  }
}

// Horner's rule for a polynomial in the step.
spec fn partial_jump(polynomial: u64, state: u64, taps: u64, count: Int) -> u64 {
  decreases count

  if count <= 0 { return 0 }
  step(taps, partial_jump(polynomial, state, taps, count - 1))
    ^ (if has_bit(polynomial, count - 1) { state } else { 0 })
}

proof fn jump_is_a_sum(polynomial: u64, register: Register, count: Int, later: Int) {
  require 0 <= count <= register.length(), 0 <= later

  spec (taps, state) = (register.taps, register.state)
  spec length = register.length()
  claim has_bit(stepped(taps, partial_jump(polynomial, state, taps, count), later), length - 1)
    == is_odd(lowest(polynomial, count) & window(register, later + count - 1))

  if count == 0 {
    steps_are_linear(taps, 0, 0, later)
    parity_of_one_tap(0, 0)
  } else {
    before = partial_jump(polynomial, state, taps, count - 1)
    jump_is_a_sum(polynomial, register, count - 1, later + 1)
    prove stepped(taps, before, 1) == step(taps, before)
    steps_add(taps, before, 1, later)
    bits_played = window(register, later + count - 1)
    if has_bit(polynomial, count - 1) {
      steps_are_linear(taps, step(taps, before), state, later)
      term = u64(1) <<% (count - 1)
      one_more_bit(polynomial, count, bits_played)
      parity_is_linear(lowest(polynomial, count - 1) & bits_played, term & bits_played)
      parity_of_one_tap(bits_played, count - 1)
      window_is_played(register, later + count - 1, count - 1)
    } else {
      prove lowest(polynomial, count) == lowest(polynomial, count - 1) by bits
    }
  }
}

proof fn one_more_bit(word: u64, count: Int, mask: u64) {
  require 1 <= count <= 64, has_bit(word, count - 1)

  claim lowest(word, count) & mask
    == (lowest(word, count - 1) & mask) ^ ((u64(1) <<% (count - 1)) & mask) by bits
}

// A word whose bit k is the one that the register plays at `last` - k.
spec fn window(register: Register, last: Int) -> u64 {
  steps = last - (register.length() - 1)
  if steps >= 0 {
    stepped(register.taps, register.state, steps)
  } else {
    register.state >> min(-steps, 63)
  }
}

proof fn window_is_played(register: Register, last: Int, place: Int) {
  require 0 <= place <= last, place < register.length()

  claim has_bit(window(register, last), place) == register.bit(last - place)

  steps = last - (register.length() - 1)
  if steps >= 0 {
    history_is_played(register, steps, place)
  } else {
    history_is_played(register, 0, place - steps)
  }
}

proof fn a_jump_lands(register: Register, count: Int) {
  require count >= 0, register.taps != 0

  spec (taps, state) = (register.taps, register.state)
  spec length = register.length()
  spec landed = partial_jump(x_to_the(count, taps), state, taps, length)
  claim lowest(landed, length) == lowest(stepped(taps, state, count), length)

  powers_fit(taps, count)
  prove lowest(x_to_the(count, taps), length) == x_to_the(count, taps)
  prove every place in 0..length {
    has_bit(landed, place) == has_bit(stepped(taps, state, count), place)
  } by {
    later = length - 1 - place
    history_moves_up(taps, landed, later, place)
    jump_is_a_sum(x_to_the(count, taps), register, length, later)
    a_power_predicts(taps, stepped(taps, state, later), count)
    steps_add(taps, state, later, count)
    history_is_played(register, count, place)
  }

  bits.same_low_bits(landed, stepped(taps, state, count), length)
}
