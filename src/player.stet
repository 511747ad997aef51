// Plays a body's stretches into a buffer, starting from any bit of any of them.
import ./bits { Bits, Count }
import ./excerpt { Excerpt }
import ./register { Register, max_length }
import ./stepper { Stepper }
import ./stretches { Malformed, Stretch }

// A place in a recording. It's `offset` bits into a stretch, and the one after that begins at bit
// `next` of the body.
pub data Cursor { stretch: Stretch, offset: Count, next: Count }
  where offset <= stretch.count(), if stretch is :kept(kept) { kept.start + kept.count == next }

// Returns the place where the stretch at this bit of the body begins.
pub fn Cursor.before(body: Excerpt, start: Count) -> Cursor fails Malformed {
  require body.start <= start <= body.end

  var next: Count = start
  stretch = stretches.read(body, edit next) else fail Malformed { at: start }
  Cursor { stretch, offset: 0, next }
}

// Returns the first bit of the body that's needed to play on from here.
pub fn Cursor.body_position(self) -> Count {
  match @stretch {
    :kept(kept) => kept.start + @offset
    :played(_) => @next
  }
}

// Stretches are written a word at a time, so each may run this far past its end.
const overrun_bytes = 16

spec fn has_room(output: [u8], at: Int, count: Int) -> Bool {
  output.size >= (at + count + 7) / 8 + overrun_bytes
}

// A cabinet has only a few registers, so the last stepper of each length is kept.
pub type Player { steppers: List<Stepper> }
  claim has_each_length(@steppers)

spec fn has_each_length(steppers: [Stepper]) -> Bool {
  steppers.size == max_length + 1
    and every length, stepper in steppers { stepper.taps.bit_width() <= length }
}

pub fn Player.new() -> Player {
  Player { steppers: List.filled(max_length + 1, Stepper.new()) }
}

// Replaces `output` with the next `count` bits, and moves the cursor past them. Zeros fill the last
// byte. It fails if this part of the body doesn't have that many to play from there.
pub fn Player.play(
  edit self,
  body: Excerpt,
  edit cursor: Cursor,
  count: Count,
  edit output: List<u8>,
) fails Malformed {
  // That's so whatever the body holds, and whatever the cursor is.
  claim never panics
  claim terminates
  claim if succeeds { output.size == (count + 7) / 8 }

  size = (count + 7) / 8
  output.truncate(size + overrun_bytes)
  output.grow_to(size + overrun_bytes, 0)
  cursor = fill(edit @steppers, body, cursor, count, edit output)
  output.truncate(size)
  if count % 8 != 0 { output[size - 1] &= ~(u8(0xff) >> (count % 8)) }
}

simd fn fill(
  edit steppers: [Stepper],
  body: Excerpt,
  from: Cursor,
  count: Count,
  edit output: [u8],
) -> Cursor fails Malformed {
  proved require has_each_length(steppers) and output.size == (count + 7) / 8 + overrun_bytes

  claim never panics
  claim terminates
  claim has_each_length(steppers)

  var at = min(from.stretch.count() - from.offset, count), next: Count = from.next
  if from.body_position() < body.start { fail Malformed { at: next } }
  put_part(edit steppers, body, from.stretch, from.offset, at, edit output, 0)
  if at == count { return Cursor { ..from, offset: from.offset + count } }

  loop {
    invariant 0 <= at < count and body.start <= next and has_each_length(steppers)
    decreases count - at

    if next > body.end { fail Malformed { at: next } }
    header = stretches.read_header(body, next) else fail Malformed { at: next }
    next = header.end
    if header.count >= count - at {
      stretch = header.stretch(body)
      put_part(edit steppers, body, stretch, 0, count - at, edit output, at)
      return Cursor { stretch, offset: count - at, next }
    }

    if header.is_kept() {
      if next > body.end { fail Malformed { at: next } }
      put_kept(body, header.start, header.count, edit output, at)
    } else if header.kind == 0 {
      put_silence(header.count, edit output, at)
    } else {
      put_played(
        edit steppers,
        header.kind,
        header.taps(body),
        header.opening(body),
        header.count,
        edit output,
        at,
      )
    }

    at += header.count
  }
}

// Writes `count` bits from partway through a stretch.
simd fn put_part(
  edit steppers: [Stepper],
  body: Excerpt,
  stretch: Stretch,
  offset: Count,
  count: Count,
  edit output: [u8],
  at: Count,
) fails Malformed {
  proved require has_each_length(steppers) and has_room(output, at, count)
  proved require offset + count <= stretch.count()
  proved require if stretch is :kept(kept) {
    body.start <= kept.start + offset and kept.start + kept.count <= bits.max_count
  }

  claim never panics
  claim terminates
  claim has_each_length(steppers)

  match stretch {
    :kept(kept) => {
      start = kept.start + offset
      if start + count > body.end { fail Malformed { at: kept.start } }
      put_kept(body, start, count, edit output, at)
    }
    :played(played) if played.register.taps == 0 => put_silence(count, edit output, at)
    :played(played) => {
      Register { taps, state } = played.register.after(offset)
      length = taps.bit_width()
      put_played(edit steppers, length, taps, state << (64 - length), count, edit output, at)
    }
  }
}

inline fn put_silence(count: Count, edit output: [u8], at: Count) {
  put_words(edit output, at, 64, () => 0)
  if count > 64 { output[at / 8 + 8..(at + count + 7) / 8].fill(0) }
}

// The register's state is on top of `opening`.
inline fn put_played(
  edit steppers: [Stepper],
  length: Int,
  taps: u64,
  opening: u64,
  count: Count,
  edit output: [u8],
  at: Count,
) {
  require 1 <= length <= max_length
  proved require has_each_length(steppers) and taps.bit_width() == length
  proved require has_room(output, at, count)

  claim never panics
  claim has_each_length(steppers)

  put_words(edit output, at, 64, () => opening)
  if count <= length { return }

  var history = opening >> (64 - length)
  if taps.count_ones() == 2 {
    return put_words(edit output, at + length, count - length, () => {
      history = stepper.next_word_of_two_taps(taps, history)
      history
    })
  }

  edit table = steppers[length]
  if table.taps != taps { table.set(taps) }
  if length <= 16 {
    put_steps(table, 4, history, edit output, at + length, count - length)
  } else if length <= 32 {
    put_steps(table, 8, history, edit output, at + length, count - length)
  } else if length <= 48 {
    put_steps(table, 12, history, edit output, at + length, count - length)
  } else {
    put_steps(table, 16, history, edit output, at + length, count - length)
  }
}

inline fn put_steps(
  stepper: Stepper,
  places: Int,
  state: u64,
  edit output: [u8],
  at: Count,
  count: Count,
) {
  proved require stepper.taps.bit_width() <= 4 * places

  var history = state
  put_words(edit output, at, count, () => {
    history = stepper.next_word(history, places)
    history
  })
}

inline fn put_kept(body: Excerpt, start: Count, count: Count, edit output: [u8], at: Count) {
  put_words(edit output, at, 64, () => body.word(start))
  if count <= 64 { return }

  // The rest is copied by whole bytes of the output.
  lead = 8 - at % 8
  size = (count - lead + 7) / 8
  bits.copy_shifted(
    body.bytes_at(start + lead, size + 1),
    (start + lead) % 8,
    edit output[at / 8 + 1..][..size],
  )
}

// Writes enough words to hold `count` bits, and keeps the bits before `at`.
inline fn put_words(edit output: [u8], at: Count, count: Count, next_word: fn() -> u64) {
  shift = at & 7
  word_count = (count + 63) >> 6
  edit target = output[at >> 3..][..8 * word_count + 1]
  var carried = (u64(target[0]) << 56) & ~(~u64(0) >> shift)
  for k in 0..word_count {
    word = next_word()
    target.store_be64(8 * k, carried | (word >> shift))
    carried = (word <<% 1) <<% (63 - shift)
  }

  target[8 * word_count] = u8(carried >> 56)
}
