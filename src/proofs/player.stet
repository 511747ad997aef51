// Why the words that are stored are the bits that the stretches play.
part of player

// The bits that a register plays after `history`.
spec fn following(taps: u64, history: u64, count: Int) -> [Bool] {
  opaque

  claim result.size == max(count, 0)
  claim every k in 0..result.size { result[k] == has_bit(stepped(taps, history, k + 1), 0) }

  range_list(0, count).map(k => has_bit(stepped(taps, history, k + 1), 0))
}

proof fn a_word_follows(taps: u64, history: u64, words: Int, count: Int) {
  require 0 <= words, 64 * (words + 1) <= count

  spec word = stepped(taps, stepped(taps, history, 64 * words), 64)
  claim word == stepped(taps, history, 64 * (words + 1))
  claim digits(word, 64) == following(taps, history, count)[64 * words..64 * (words + 1)]

  register.steps_add(taps, history, 64 * words, 64)
  prove every k in 0..64 {
    has_bit(word, 63 - k) == has_bit(stepped(taps, history, 64 * words + k + 1), 0)
  } by {
    register.history_moves_up(taps, stepped(taps, history, 64 * words + k + 1), 63 - k, 0)
  }
}

// A register plays its state, and then what follows that.
proof fn state_comes_first(taps: u64, state: u64, count: Int) {
  require taps != 0, state.bit_width() <= taps.bit_width()

  spec length = taps.bit_width()
  spec played = register.sound(taps, state, count)
  claim every at in 0..min(count, length) { played[at] == has_bit(state, length - 1 - at) } by {
    register.history_is_played(Register { taps, state }, 0, length - 1 - at)
  }

  claim every at in length..count {
    played[at] == has_bit(stepped(taps, state, at - length + 1), 0)
  } by {
    register.history_is_played(Register { taps, state }, at - length + 1, 0)
  }
}

proof fn a_jump_plays_on(from: Register, total: Int, later: Register, offset: Int, count: Int) {
  require 0 <= offset, 0 <= count, offset + count <= total

  spec (taps, state) = (from.taps, from.state)
  claim if later.taps == taps
      and later.state == bits.lowest(stepped(taps, state, offset), taps.bit_width()) {
    register.sound(taps, later.state, count)
      == register.sound(taps, state, total)[offset..offset + count]
  } by {
    prove every at in 0..count { later.bit(at) == from.bit(offset + at) } by {
      register.plays_on(from, later, offset, at)
    }
  }
}

// The first `count` samples of these ticks.
spec fn held(ticks: [u8], divider: Divider, count: Int) -> [Bool] {
  opaque

  claim result.size == max(count, 0)
  claim every at in 0..result.size { result[at] == bits.bit_at(ticks, divider.tick_at(at)) }

  range_list(0, count).map(at => bits.bit_at(ticks, divider.tick_at(at)))
}

proof fn ticks_are_in_order(divider: Divider, at: Int, later: Int) {
  require 0 <= at <= later

  claim 0 <= divider.tick_at(at) <= divider.tick_at(later)
}

proof fn a_tick_is_counted_on(divider: Divider, at: Int, tick: Int, more: Int) {
  require 0 <= tick, 0 <= more, at + divider.missed == tick * divider.hold + more

  claim divider.tick_at(at) == tick + more / divider.hold >= tick
}

proof fn held_ticks_play_on(played: Played, later: Divider, ticks: [u8], offset: Int, count: Int) {
  require 0 <= offset, 0 <= count, offset + count <= played.count
  require later.hold == played.divider.hold,
    later.missed == (offset + played.divider.missed) % later.hold

  spec first = played.divider.tick_at(offset)

  require every k in 0..later.tick_at(count) + 1 {
    bits.bit_at(ticks, k) == played.register.bit(first + k)
  }

  claim held(ticks, later, count) == played.stored().sound()[offset..offset + count]

  prove every at in 0..count {
    held(ticks, later, count)[at] == played.stored().sound()[offset + at]
  } by {
    ticks_are_in_order(later, at, count)
    a_tick_is_counted_on(played.divider, offset + at, first, at + later.missed)
  }
}

// Whether `word` holds the last `shift` of these bits on top, and then zeros.
spec fn carries(word: u64, shift: Int, flags: [Bool]) -> Bool {
  0 <= shift <= flags.size and every k in 0..64 {
    has_bit(word, 63 - k) == (k < shift and flags[flags.size - shift + k])
  }
}

// Whether the first `words` words of `target`, and then `carried`, hold these bits.
spec fn holds(target: [u8], words: Int, carried: u64, shift: Int, flags: [Bool]) -> Bool {
  0 <= words
    and flags.size == 64 * words + shift
    and carries(carried, shift, flags)
    and every k in 0..64 * words { bits.bit_at(target, k) == flags[k] }
}

proof fn a_word_is_stored(
  before: [u8],
  after: [u8],
  words: Int,
  carried: u64,
  shift: Int,
  flags: [Bool],
  word: u64,
) {
  require 0 <= shift < 8, holds(before, words, carried, shift, flags)
  require after.size == before.size >= 8 * words + 8, after[..8 * words] == before[..8 * words]
  require after.load_be64(8 * words) == carried | (word >> shift)

  claim holds(after, words + 1, (word <<% 1) <<% (63 - shift), shift, flags + digits(word, 64))

  bits.a_load_has_its_bits(after, 8 * words)
  prove every k in 0..64 {
    has_bit(word >> shift, 63 - k) == has_bit(word, 63 - (k - shift))
  }

  prove every k in 0..64 {
    has_bit((word <<% 1) <<% (63 - shift), 63 - k) == (k < shift and has_bit(word, shift - 1 - k))
  }

  more = flags + digits(word, 64)
  prove every k in 0..64 {
    has_bit(carried | (word >> shift), 63 - k) == more[64 * words + k]
  }
}

proof fn a_part_is_put(
  before: [u8],
  after: [u8],
  first: Int,
  last: Int,
  shift: Int,
  sound: [Bool],
) {
  require 0 <= first <= last <= before.size == after.size, after[..first] == before[..first]
  require 0 <= shift, is_put(before[first..last], after[first..last], shift, sound)

  claim is_put(before, after, 8 * first + shift, sound)

  bits.a_slice_has_its_bits(before, first, last)
}

// Whole bytes are written over the end of what was just put.
proof fn bytes_are_put(
  before: [u8],
  middle: [u8],
  after: [u8],
  at: Int,
  first: Int,
  last: Int,
  sound: [Bool],
) {
  require 0 <= at <= 8 * first <= at + sound.size <= 8 * last, last <= after.size == middle.size
  require is_put(before, middle, at, sound[..8 * first - at]), after[..first] == middle[..first]
  require every k in 0..at + sound.size - 8 * first {
    bits.bit_at(after[first..last], k) == sound[8 * first - at + k]
  }

  claim is_put(before, after, at, sound)
}

// The body's next stretch, or the first `count` bits of it, is put after what's been played.
proof fn one_more_stretch(
  whole: Flags,
  from: Cursor,
  before: [u8],
  after: [u8],
  at: Int,
  next: Int,
  parsed: Parsed,
  count: Int,
) {
  require has_played(whole, from, bits.flags_of(before, 0, at), [], next), 0 <= at
  require meaning.first_in(whole.all[next..]) == parsed

  spec sound = parsed.stored.sound()
  claim if 0 <= count <= sound.size and is_put(before, after, at, sound[..count]) {
    has_played(whole, from, bits.flags_of(after, 0, at + count), sound[count..], next + parsed.size)
  } by {
    prove bits.flags_of(after, 0, at + count) == bits.flags_of(before, 0, at) + sound[..count]
  }
}
