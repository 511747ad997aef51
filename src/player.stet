// Plays a body's stretches into a buffer, starting from any bit of any of them.
part proofs/player

import ./bits { Bits, Count, Flags, digits }
import ./divider { Divider, Hold }
import ./excerpt { Excerpt }
import ./meaning { Parsed }
import ./register { Register, max_length, stepped }
import ./spreading
import ./stepper { Stepper }
import ./stretches { Malformed, Played, Stretch }

// A place in a recording. It's `offset` bits into a stretch, and the one after that begins at bit
// `next` of the body.
pub data Cursor { stretch: Stretch, offset: Count, next: Count }
  where offset <= stretch.count(), if stretch is :kept(kept) { kept.start + kept.count == next }

// What's left to play of its stretch, in this body.
pub spec fn Cursor.rest_of_stretch(self, whole: Flags) -> [Bool] {
  sound = @stretch.stored(whole).sound()
  sound[min(@offset, sound.size)..]
}

// What's left to play of the recording.
pub spec fn Cursor.rest(self, whole: Flags) -> [Bool] {
  @rest_of_stretch(whole) + meaning.decoded(whole.all[min(@next, whole.all.size)..])
}

// Whether it's at this position of the body's recording.
pub spec fn Cursor.is_at(self, position: Int, whole: Flags) -> Bool {
  opaque
  recording = meaning.decoded(whole.all)
  @next <= whole.all.size
    and 0 <= position <= recording.size
    and @rest(whole) == recording[position..]
}

// Whether the recording from `from` on is `played`, then `unplayed`, and then the stretches from
// bit `next` of the body.
pub spec fn has_played(
  whole: Flags,
  from: Cursor,
  played: [Bool],
  unplayed: [Bool],
  next: Int,
) -> Bool {
  from.next <= next <= whole.all.size
    and from.rest(whole) == played + unplayed + meaning.decoded(whole.all[next..])
    and meaning.leftover(whole.all[from.next..]) == meaning.leftover(whole.all[next..])
}

// Whether `sound` has been written at bit `at`, and the bits before that are as they were.
spec fn is_put(before: [u8], after: [u8], at: Int, sound: [Bool]) -> Bool {
  after.size == before.size
    and at + sound.size <= 8 * after.size
    and (every k in 0..at { bits.bit_at(after, k) == bits.bit_at(before, k) })
    and every k in 0..sound.size { bits.bit_at(after, at + k) == sound[k] }
}

// Returns the place where the stretch at this bit of the body begins.
pub fn Cursor.before(body: Excerpt, start: Count) -> Cursor fails Malformed {
  require body.start <= start <= body.end

  claim if succeeds { result.next <= body.size }
  claim every whole: Flags {
    if succeeds and body.shows(whole) {
      result.rest(whole) == meaning.decoded(whole.all[start..])
        and meaning.leftover(whole.all[result.next..]) == meaning.leftover(whole.all[start..])
    }
  }

  var next: Count = start
  stretch = stretches.read(body, edit next) else fail Malformed { at: start }
  Cursor { stretch, offset: 0, next }
}

// Returns the first bit of the body that's needed to play on from here.
pub fn Cursor.body_position(self) -> Count {
  match @stretch {
    :kept(kept) => kept.start + @offset
    :played(_) => @next
  }
}

// Stretches are written a word at a time, so each may run this far past its end.
const overrun_bytes = 16

spec fn has_room(output: [u8], at: Int, count: Int) -> Bool {
  output.size >= (at + count + 7) / 8 + overrun_bytes
}

// A cabinet has only a few registers, so the last stepper of each length is kept.
pub type Player { steppers: List<Stepper> }
  claim has_each_length(@steppers)

spec fn has_each_length(steppers: [Stepper]) -> Bool {
  steppers.size == max_length + 1
    and every length, stepper in steppers { stepper.taps.bit_width() <= length }
}

pub fn Player.new() -> Player {
  Player { steppers: List.filled(max_length + 1, Stepper.new()) }
}

// Replaces `output` with the next `count` bits, and moves the cursor past them. Zeros fill the last
// byte. It fails if this part of the body doesn't have that many to play from there.
pub fn Player.play(
  edit self,
  body: Excerpt,
  edit cursor: Cursor,
  count: Count,
  edit output: List<u8>,
) fails Malformed {
  // That's so whatever the body holds, and whatever the cursor is.
  claim never panics
  claim terminates
  claim if succeeds { output.size == (count + 7) / 8 }

  // It plays just what the format says.
  claim every whole: Flags {
    if succeeds and body.shows(whole) and old cursor.next <= body.size {
      has_played(
        whole,
        old cursor,
        bits.flags_of(output, 0, count),
        cursor.rest_of_stretch(whole),
        cursor.next,
      )
    }
  }

  claim if succeeds {
    every at in count..8 * output.size { not bits.bit_at(output, at) }
  }

  size = (count + 7) / 8
  output.truncate(size + overrun_bytes)
  output.grow_to(size + overrun_bytes, 0)
  cursor = fill(edit @steppers, body, cursor, count, edit output)
  cut_to(edit output, count)
}

inline fn cut_to(edit output: List<u8>, count: Count) {
  proved require output.size >= (count + 7) / 8

  claim output.size == (count + 7) / 8
  claim bits.flags_of(output, 0, count) == bits.flags_of(old output, 0, count)
  claim every at in count..8 * output.size { not bits.bit_at(output, at) }

  size = (count + 7) / 8
  output.truncate(size)
  if count % 8 != 0 { output[size - 1] &= ~(u8(0xff) >> (count % 8)) }
}

simd fn fill(
  edit steppers: [Stepper],
  body: Excerpt,
  from: Cursor,
  count: Count,
  edit output: [u8],
) -> Cursor fails Malformed {
  proved require has_each_length(steppers) and output.size == (count + 7) / 8 + overrun_bytes

  claim never panics
  claim terminates
  claim has_each_length(steppers)
  claim every whole: Flags {
    if succeeds and body.shows(whole) and from.next <= body.size {
      has_played(
        whole,
        from,
        bits.flags_of(output, 0, count),
        result.rest_of_stretch(whole),
        result.next,
      )
    }
  }

  var at = min(from.stretch.count() - from.offset, count), next: Count = from.next
  if from.body_position() < body.start { fail Malformed { at: next } }
  put_part(edit steppers, body, from.stretch, from.offset, at, edit output, 0)

  if at == count { return Cursor { ..from, offset: from.offset + count } }

  loop {
    invariant every whole: Flags {
      if body.shows(whole) and from.next <= body.size {
        has_played(whole, from, bits.flags_of(output, 0, at), [], next)
      }
    }

    decreases count - at

    if next > body.end { fail Malformed { at: next } }
    header = stretches.read_header(body, next) else fail Malformed { at: next }
    spec (before, start) = (output, next)
    next = header.end
    if header.count >= count - at {
      stretch = header.stretch(body)
      put_part(edit steppers, body, stretch, 0, count - at, edit output, at)
      cursor = Cursor { stretch, offset: count - at, next }
      prove every whole: Flags {
        if body.shows(whole) and from.next <= body.size {
          has_played(
            whole,
            from,
            bits.flags_of(output, 0, count),
            cursor.rest_of_stretch(whole),
            next,
          )
        }
      } by {
        parsed = Parsed { stored: stretch.stored(whole), size: next - start }
        one_more_stretch(whole, from, before, output, at, start, parsed, count - at)
      }

      return cursor
    }

    put_whole(edit steppers, body, header, edit output, at)
    prove every whole: Flags {
      if body.shows(whole) and from.next <= body.size {
        has_played(whole, from, bits.flags_of(output, 0, at + header.count), [], next)
      }
    } by {
      parsed = Parsed { stored: header.stored(body, whole), size: next - start }
      one_more_stretch(whole, from, before, output, at, start, parsed, header.count)
    }

    at += header.count
  }
}

// Writes all of a stretch, straight from the body.
inline fn put_whole(
  edit steppers: [Stepper],
  body: Excerpt,
  header: stretches.Header,
  edit output: [u8],
  at: Count,
) fails Malformed {
  proved require has_each_length(steppers) and has_room(output, at, header.count)
  proved require body.start < header.start <= body.end + stretches.max_header_size

  claim never panics
  claim has_each_length(steppers)
  claim every whole: Flags {
    if succeeds and body.shows(whole) and header.end <= body.size {
      header.stored(body, whole).sound().size == header.count
        and is_put(old output, output, at, header.stored(body, whole).sound())
    }
  }

  if header.is_kept() {
    if header.end > body.end { fail Malformed { at: header.start } }
    put_kept(body, header.start, header.count, edit output, at)
  } else if header.kind == 0 {
    put_silence(header.count, edit output, at)
  } else if header.divider.hold > 1 {
    put_part(edit steppers, body, header.stretch(body), 0, header.count, edit output, at)
  } else {
    put_played(
      edit steppers,
      header.kind,
      header.taps(body),
      header.opening(body),
      header.count,
      edit output,
      at,
    )
  }
}

// Writes `count` bits from partway through a stretch.
simd fn put_part(
  edit steppers: [Stepper],
  body: Excerpt,
  stretch: Stretch,
  offset: Count,
  count: Count,
  edit output: [u8],
  at: Count,
) fails Malformed {
  proved require has_each_length(steppers) and has_room(output, at, count)
  proved require offset + count <= stretch.count()
  proved require if stretch is :kept(kept) {
    body.start <= kept.start + offset and kept.start + kept.count <= bits.max_count
  }

  claim never panics
  claim terminates
  claim has_each_length(steppers)
  claim every whole: Flags {
    if succeeds
        and body.shows(whole)
        and (stretch is not :kept(kept) or kept.start + kept.count <= body.size) {
      stretch.stored(whole).sound().size == stretch.count()
        and is_put(old output, output, at, stretch.stored(whole).sound()[offset..offset + count])
    }
  }

  match stretch {
    :kept(kept) => {
      start = kept.start + offset
      if start + count > body.end { fail Malformed { at: kept.start } }
      put_kept(body, start, count, edit output, at)
    }
    :played(played) if played.divider.hold > 1 => {
      put_held(edit steppers, played, offset, count, edit output, at)
    }
    :played(played) if played.register.taps == 0 => put_silence(count, edit output, at)
    :played(played) => {
      later = played.register.after(offset)
      Register { taps, state } = later
      length = taps.bit_width()
      proof a_jump_plays_on(played.register, played.count, later, offset, count)
      put_played(edit steppers, length, taps, state << (64 - length), count, edit output, at)
    }
  }
}

// Plays a held register's ticks by themselves, and then spreads them out.
simd fn put_held(
  edit steppers: [Stepper],
  played: Played,
  offset: Count,
  count: Count,
  edit output: [u8],
  at: Count,
) {
  proved require has_each_length(steppers) and has_room(output, at, count)
  proved require played.divider.hold > 1 and offset + count <= played.count

  claim never panics
  claim terminates
  claim has_each_length(steppers)
  claim is_put(old output, output, at, played.stored().sound()[offset..offset + count])

  Divider { hold, missed } = played.divider
  later = Divider { hold, missed: (offset + missed) % hold }
  ticks = ticks_of(
    edit steppers,
    played.register,
    (offset + missed) / hold,
    (count + later.missed) / hold + 1,
  )
  put_ticks(ticks, later, count, edit output, at)
  proof held_ticks_play_on(played, later, ticks, offset, count)
}

// Returns `count` of a register's bits, from `first` on.
inline fn ticks_of(
  edit steppers: [Stepper],
  from: Register,
  first: Count,
  count: Count,
) -> List<u8> {
  proved require has_each_length(steppers) and from.length() > 0 and count <= bits.max_count / 2 + 2

  claim never panics
  claim has_each_length(steppers) and has_room(result, 0, count)
  claim every k in 0..count { bits.bit_at(result, k) == from.bit(first + k) }

  later = from.after(first)
  Register { taps, state } = later
  length = taps.bit_width()
  var ticks = List.filled((count + 7) / 8 + overrun_bytes, u8(0))
  proof a_jump_plays_on(from, first + count, later, first, count)
  put_played(edit steppers, length, taps, state << (64 - length), count, edit ticks, 0)
  ticks
}

// Writes `count` samples of these ticks.
inline fn put_ticks(ticks: [u8], divider: Divider, count: Count, edit output: [u8], at: Count) {
  proved require has_room(output, at, count) and has_room(ticks, 0, divider.tick_at(count) + 1)

  claim never panics
  claim terminates
  claim is_put(old output, output, at, held(ticks, divider, count))

  hold = divider.hold
  group = if hold <= spreading.max_tabled_hold { min(64 / hold, 8) } else { 1 }
  group_size = group * hold
  spec sound = held(ticks, divider, count)

  // The group that begins with `tick` has had `used` of its samples written.
  var done = 0, tick = 0, used: Int = divider.missed
  while done < count {
    invariant 0 <= done and 0 <= tick and 0 <= used < group_size
    invariant done + divider.missed == tick * hold + used
    invariant is_put(old output, output, at, sound[..min(done, count)])
    decreases count - done

    size = min(group_size - used, 64)
    proof a_tick_is_counted_on(divider, done, tick, used)
    word = samples_of(ticks, hold, tick, used, proof_only(size))
    put_word(edit output, at + done, word)
    prove every k in 0..min(size, count - done) { has_bit(word, 63 - k) == sound[done + k] } by {
      a_tick_is_counted_on(divider, done + k, tick, used + k)
    }

    done += size
    used += size
    if used == group_size { (tick, used) = (tick + group, 0) }
  }
}

// Returns `size` samples on top of a word, starting `used` samples after this tick does.
inline fn samples_of(ticks: [u8], hold: Hold, tick: Int, used: Int, size: ProofOnly<Int>) -> u64 {
  proved require 0 <= tick and tick / 8 + 9 <= ticks.size and 0 <= used and 0 < size <= 64
  proved require used + size
    <= if hold <= spreading.max_tabled_hold { min(8 * hold, 64) } else { hold }

  claim never panics
  claim every k in 0..size {
    has_bit(result, 63 - k) == bits.bit_at(ticks, tick + (used + k) / hold)
  }

  eight = u8(bits.top_bits(bits.shifted_word(ticks[tick >> 3..][..9], tick & 7), 8))
  prove every k in 0..8 { has_bit(eight, 7 - k) == bits.bit_at(ticks, tick + k) }
  if hold > spreading.max_tabled_hold {
    return if eight >> 7 == 1 { ~u64(0) } else { 0 }
  }

  word = spreading.spread(eight, hold)
  prove every k in 0..size {
    has_bit(word <<% used, 63 - k) == bits.bit_at(ticks, tick + (used + k) / hold)
  } by {
    quotient_bound(used + k, hold, 8)
    prove has_bit(word <<% used, 63 - k) == has_bit(word, 63 - (used + k))
  }

  word <<% used
}

inline fn put_silence(count: Count, edit output: [u8], at: Count) {
  proved require has_room(output, at, count)

  claim is_put(old output, output, at, register.sound(0, 0, count))

  put_word(edit output, at, 0)
  if count <= 64 { return }
  output[at / 8 + 8..(at + count + 7) / 8].fill(0)
}

// The register's state is on top of `opening`.
inline fn put_played(
  edit steppers: [Stepper],
  length: Int,
  taps: u64,
  opening: u64,
  count: Count,
  edit output: [u8],
  at: Count,
) {
  require 1 <= length <= max_length
  proved require has_each_length(steppers) and taps.bit_width() == length
  proved require has_room(output, at, count)

  claim never panics
  claim has_each_length(steppers)
  claim is_put(old output, output, at, register.sound(taps, bits.top_bits(opening, length), count))

  state = bits.top_bits(opening, length)
  proof state_comes_first(taps, state, count)
  put_word(edit output, at, opening)
  if count <= length { return }

  (start, left) = (at + length, count - length)
  if taps.count_ones() == 2 {
    return put_steps(proof_only(taps), state, edit output, start, left, history => {
      stepper.next_word_of_two_taps(taps, history)
    })
  }

  edit table = steppers[length]
  if table.taps != taps { table.set(taps) }
  if length <= 16 {
    put_table_steps(table, 4, state, edit output, start, left)
  } else if length <= 32 {
    put_table_steps(table, 8, state, edit output, start, left)
  } else if length <= 48 {
    put_table_steps(table, 12, state, edit output, start, left)
  } else {
    put_table_steps(table, 16, state, edit output, start, left)
  }
}

inline fn put_table_steps(
  table: Stepper,
  places: Int,
  state: u64,
  edit output: [u8],
  at: Count,
  count: Count,
) {
  proved require (places is 4 | 8 | 12 | 16) and table.taps.bit_width() <= 4 * places
  proved require has_room(output, at, count)

  claim is_put(old output, output, at, following(table.taps, state, count))

  put_steps(
    proof_only(table.taps),
    state,
    edit output,
    at,
    count,
    history => table.next_word(history, places),
  )
}

inline fn put_kept(body: Excerpt, start: Count, count: Count, edit output: [u8], at: Count) {
  proved require has_room(output, at, count)

  claim is_put(old output, output, at, body.flags(start, start + count))

  put_word(edit output, at, body.word(start))
  if count <= 64 { return }

  // The rest is copied by whole bytes of the output.
  lead = 8 - at % 8
  size = (count - lead + 7) / 8
  spec middle = output
  bits.copy_shifted(
    body.bytes_at(start + lead, size + 1),
    (start + lead) % 8,
    edit output[at / 8 + 1..][..size],
  )

  proof bytes_are_put(
    old output,
    middle,
    output,
    at,
    at / 8 + 1,
    at / 8 + 1 + size,
    body.flags(start, start + count),
  )
}

inline fn put_word(edit output: [u8], at: Count, word: u64) {
  proved require has_room(output, at, 0)

  claim is_put(old output, output, at, digits(word, 64))

  shift = at & 7
  edit target = output[at >> 3..][..9]
  spec lead = bits.flags_of(target, 0, shift)
  carried = store_word(edit target, 0, shift, first_bits(target, shift), word, proof_only(lead))
  store_last(edit target, 1, carried, proof_only(shift), proof_only(lead + digits(word, 64)))
  proof a_part_is_put(old output, output, at >> 3, (at >> 3) + 9, shift, digits(word, 64))
}

// Writes the `count` bits that follow `state`, and the rest of their last word.
inline fn put_steps(
  taps: ProofOnly<u64>,
  state: u64,
  edit output: [u8],
  at: Count,
  count: Count,
  next_word: fn(u64) -> u64,
) {
  proved require has_room(output, at, count)
  proved require every history: u64 { next_word(history) == stepped(taps, history, 64) }

  claim is_put(old output, output, at, following(taps, state, count))

  shift = at & 7
  word_count = (count + 63) >> 6
  edit target = output[at >> 3..][..8 * word_count + 1]
  spec lead = bits.flags_of(target, 0, shift)
  spec sound = following(taps, state, 64 * word_count)
  var history = state, carried = first_bits(target, shift)
  for k in 0..word_count {
    invariant history == stepped(taps, state, 64 * k)
    invariant holds(target, k, carried, shift, lead + sound[..64 * k])
    invariant output[..at >> 3] == (old output)[..at >> 3]

    proof a_word_follows(taps, state, k, 64 * word_count)
    history = next_word(history)
    carried =
      store_word(edit target, k, shift, carried, history, proof_only(lead + sound[..64 * k]))
  }

  store_last(edit target, word_count, carried, proof_only(shift), proof_only(lead + sound))
  proof a_part_is_put(old output, output, at >> 3, (at >> 3) + 8 * word_count + 1, shift, sound)
}

// Returns the first `count` bits on top of a word.
inline fn first_bits(target: [u8], count: Int) -> u64 {
  require 0 <= count < 8, target.size > 0

  claim carries(result, count, bits.flags_of(target, 0, count))

  (u64(target[0]) << 56) & ~(~u64(0) >> count)
}

// Stores the `shift` carried bits and then the word, and returns the bits that don't fit.
inline fn store_word(
  edit target: [u8],
  k: Int,
  shift: Int,
  carried: u64,
  word: u64,
  so_far: ProofOnly<List<Bool>>,
) -> u64 {
  proved require 0 <= shift < 8
    and 8 * k + 8 <= target.size
    and holds(target, k, carried, shift, so_far)

  claim holds(target, k + 1, result, shift, so_far + digits(word, 64))

  target.store_be64(8 * k, carried | (word >> shift))
  proof a_word_is_stored(old target, target, k, carried, shift, so_far, word)
  (word <<% 1) <<% (63 - shift)
}

inline fn store_last(
  edit target: [u8],
  k: Int,
  carried: u64,
  shift: ProofOnly<Int>,
  all: ProofOnly<List<Bool>>,
) {
  proved require shift < 8 and 8 * k < target.size and holds(target, k, carried, shift, all)

  claim every at in 0..all.size { bits.bit_at(target, at) == all[at] }

  target[8 * k] = u8(carried >> 56)
}
