// Why each of the fast steps is 64 steps of a bit.
part of stepper

// What one bit of a history leads to by itself.
spec fn response_to(taps: u64, place: Int) -> u64 {
  require place >= 0

  if place >= 64 { 0 } else { stepped(taps, u64(1) <<% place, 64) }
}

spec fn is_row(row: [u64; 16], taps: u64, place: Int) -> Bool {
  require 0 <= place < 16

  every nibble in 0..16 {
    row[nibble] == stepped(taps, u64(nibble) <<% (4 * place), 64)
  }
}

proof fn nothing_follows_old_bits(taps: u64, place: Int) {
  require taps.bit_width() <= 4 * place, 0 <= place <= 16

  claim response_to(taps, 4 * place) == 0
  claim if place < 16 {
    every nibble in 0..16 { stepped(taps, u64(nibble) <<% (4 * place), 64) == 0 }
  }

  if place < 16 {
    prove every nibble in 0..16 { stepped(taps, u64(nibble) <<% (4 * place), 64) == 0 } by {
      register.old_bits_feed_nothing(taps, u64(nibble) <<% (4 * place), 64)
    }
  }
}

proof fn one_bit_nearer(taps: u64, place: Int) {
  require 0 <= place < 64

  claim response_to(taps, place)
    == (if has_bit(taps, place) { stepped(taps, 1, 63) } else { 0 })
      ^ (response_to(taps, place + 1) >> 1)

  bit = u64(1) <<% place
  moved = bit <<% 1
  fed = if has_bit(taps, place) { u64(1) } else { u64(0) }
  prove stepped(taps, bit, 1) == moved ^ fed by { unfold stepped(taps, bit, 1) 2 }
  register.steps_add(taps, bit, 1, 63)
  register.steps_are_linear(taps, moved, fed, 63)
  register.zero_stays_zero(taps, 63)
  register.history_moves_up(taps, moved, 63, 0)
  prove stepped(taps, moved, 64) >> 1 == stepped(taps, moved, 63)
  prove if place < 63 { moved == u64(1) <<% (place + 1) } else { moved == 0 }
}

spec fn sum_for(nibble: Int, by_bit: [u64; 4]) -> u64 {
  (if nibble % 2 == 1 { by_bit[0] } else { 0 })
    ^ (if nibble / 2 % 2 == 1 { by_bit[1] } else { 0 })
    ^ (if nibble / 4 % 2 == 1 { by_bit[2] } else { 0 })
    ^ (if nibble / 8 % 2 == 1 { by_bit[3] } else { 0 })
}

proof fn a_nibble_is_its_bits(taps: u64, place: Int, by_bit: [u64; 4], nibble: Int) {
  require 0 <= place < 16, 0 <= nibble < 16
  require every k in 0..4 { by_bit[k] == response_to(taps, 4 * place + k) }

  claim sum_for(nibble, by_bit) == stepped(taps, u64(nibble) <<% (4 * place), 64)

  a = if nibble % 2 == 1 { u64(1) <<% (4 * place) } else { u64(0) }
  b = if nibble / 2 % 2 == 1 { u64(1) <<% (4 * place + 1) } else { u64(0) }
  c = if nibble / 4 % 2 == 1 { u64(1) <<% (4 * place + 2) } else { u64(0) }
  d = if nibble / 8 % 2 == 1 { u64(1) <<% (4 * place + 3) } else { u64(0) }
  prove u64(nibble) <<% (4 * place) == a ^ b ^ c ^ d by bits
  register.zero_stays_zero(taps, 64)
  four_parts(taps, a, b, c, d)
}

proof fn four_parts(taps: u64, a: u64, b: u64, c: u64, d: u64) {
  claim stepped(taps, a ^ b ^ c ^ d, 64)
    == stepped(taps, a, 64) ^ stepped(taps, b, 64) ^ stepped(taps, c, 64) ^ stepped(taps, d, 64)

  register.steps_are_linear(taps, a ^ b, c, 64)
}

// The history's bits in these groups of four.
spec fn groups(history: u64, first: Int, count: Int) -> u64 {
  require 0 <= first < 16

  lowest(history >> (4 * first), 4 * count) <<% (4 * first)
}

proof fn four_groups(taps: u64, history: u64, first: Int) {
  require first is 0 | 4 | 8 | 12

  claim stepped(taps, groups(history, first, 4), 64)
    == stepped(taps, groups(history, first, 1), 64)
      ^ stepped(taps, groups(history, first + 1, 1), 64)
      ^ stepped(taps, groups(history, first + 2, 1), 64)
      ^ stepped(taps, groups(history, first + 3, 1), 64)

  a = groups(history, first, 1)
  b = groups(history, first + 1, 1)
  c = groups(history, first + 2, 1)
  d = groups(history, first + 3, 1)
  prove groups(history, first, 4) == a ^ b ^ c ^ d by bits
  four_parts(taps, a, b, c, d)
}

proof fn all_groups(taps: u64, history: u64) {
  claim stepped(taps, history, 64)
    == stepped(taps, groups(history, 0, 4), 64)
      ^ stepped(taps, groups(history, 4, 4), 64)
      ^ stepped(taps, groups(history, 8, 4), 64)
      ^ stepped(taps, groups(history, 12, 4), 64)
  claim every first in 0..16 {
    if taps.bit_width() <= 4 * first { stepped(taps, groups(history, first, 4), 64) == 0 }
  }

  (a, b) = (groups(history, 0, 4), groups(history, 4, 4))
  (c, d) = (groups(history, 8, 4), groups(history, 12, 4))
  prove history == a ^ b ^ c ^ d by bits
  four_parts(taps, a, b, c, d)
  prove every first in 0..16 {
    if taps.bit_width() <= 4 * first { stepped(taps, groups(history, first, 4), 64) == 0 }
  } by {
    register.old_bits_feed_nothing(taps, groups(history, first, 4), 64)
  }
}

// Two taps. With a word's first bit on top, shifting it down multiplies it by x.

spec fn down(word: u64, tap: Int) -> u64 {
  opaque
  if 0 <= tap < 63 { word >> (tap + 1) } else { 0 }
}

spec fn by_two_taps(word: u64, near: Int, far: Int) -> u64 {
  word ^ down(word, near) ^ down(word, far)
}

proof fn down_is_a_shift(word: u64, tap: Int) {
  require 0 <= tap < 64

  claim down(word, tap) == (word >> 1) >> tap by bits
}

proof fn down_is_linear(first: u64, second: u64, tap: Int) {
  claim down(first ^ second, tap) == down(first, tap) ^ down(second, tap)
}

proof fn down_twice(word: u64, first: Int, second: Int) {
  require 0 <= first < 64, 0 <= second < 64

  claim down(down(word, first), second) == down(word, min(first + second + 1, 63)) by bits
}

proof fn down_by_two_taps(word: u64, near: Int, far: Int, tap: Int) {
  require 0 <= near < 64, 0 <= far < 64, 0 <= tap < 64

  claim down(by_two_taps(word, near, far), tap)
    == down(word, tap) ^ down(word, min(near + tap + 1, 63)) ^ down(word, min(far + tap + 1, 63))

  down_is_linear(word, down(word, near), tap)
  down_is_linear(word ^ down(word, near), down(word, far), tap)
  down_twice(word, near, tap)
}

proof fn factors_commute(word: u64, near: Int, far: Int, other_near: Int, other_far: Int) {
  require 0 <= near < 64, 0 <= far < 64, 0 <= other_near < 64, 0 <= other_far < 64

  claim by_two_taps(by_two_taps(word, near, far), other_near, other_far)
    == by_two_taps(by_two_taps(word, other_near, other_far), near, far)

  down_by_two_taps(word, near, far, other_near)
  down_by_two_taps(word, near, far, other_far)
  down_by_two_taps(word, other_near, other_far, near)
  down_by_two_taps(word, other_near, other_far, far)
}

proof fn a_factor_squared(word: u64, near: Int, far: Int) {
  require 0 <= near < 64, 0 <= far < 64

  claim by_two_taps(by_two_taps(word, near, far), near, far)
    == by_two_taps(word, min(2 * near + 1, 63), min(2 * far + 1, 63))

  down_by_two_taps(word, near, far, near)
  down_by_two_taps(word, near, far, far)
}

proof fn two_bits(taps: u64) {
  require taps.count_ones() == 2

  claim taps.trailing_zeros() < taps.bit_width() - 1
  claim taps == (u64(1) <<% taps.trailing_zeros()) ^ (u64(1) <<% (taps.bit_width() - 1))

  rest = taps & (taps -% 1)
  prove rest.count_ones() == 1 by bits
  prove rest != 0 and rest & (rest -% 1) == 0 by bits
  prove rest == u64(1) <<% (rest.bit_width() - 1) by bits
  prove taps == (u64(1) <<% taps.trailing_zeros()) ^ rest by bits
  prove rest.bit_width() == taps.bit_width()
    and taps.trailing_zeros() < taps.bit_width() - 1 by bits
}

proof fn cancels(word: u64, a: u64, b: u64, c: u64, d: u64) {
  require word ^ a ^ b == c ^ d

  claim (word ^ (a ^ c)) ^ (b ^ d) == 0
}

proof fn two_taps_are_played(history: u64, word: u64, near: Int, far: Int) {
  require 0 <= near < 64, 0 <= far < 64
  require by_two_taps(word, near, far) == (history <<% (63 - near)) ^ (history <<% (63 - far))

  spec taps = (u64(1) <<% near) ^ (u64(1) <<% far)
  claim word == stepped(taps, history, 64)

  down_is_a_shift(word, near)
  with_near = word ^ register.delayed(history, word, near)
  register.errors_of_no_taps(history, word)
  register.errors_of_one_more_tap(with_near, u64(1) <<% near, history, word, far)
  cancels(word, down(word, near), down(word, far), history <<% (63 - near), history <<% (63 - far))
  register.no_errors_are_steps(0, taps, history, word, 0, 64)
}
