// Checks every stretch of a body, and notes where each piece of the recording begins.
//
// Only the stretch before says where a stretch begins, so that has to be done in order. But most
// bits don't look like the start of a series of stretches. So each core guesses where one begins in
// its own part, and checks on from there. The pass in order takes a leap only if it arrives at the
// very bit where that began, so a wrong guess costs time and nothing else.
part proofs/index

import ./bits { Count, Flags }
import ./excerpt { Excerpt }
import ./meaning
import ./player { Cursor }
import ./stretches { Malformed }

// The bits of a body from `start` up to `end` are well-formed stretches, which play `count` bits.
pub data Leap { start: Count, end: Count, count: Count } where start < end

pub spec fn are_true(leaps: [Leap], body: Flags) -> Bool {
  every leap in leaps { meaning.skips(body.all, leap.start, leap.end, leap.count) }
}

const max_leap_stretches = 64

// A guess is believed once this many stretches in a row look real, by having a modest count.
const min_leap_stretches = 8
const max_likely_count = 1 << 20

// Kept bits never look like stretches, so there's a limit on guessing.
const max_guesses = 1000

pub simd fn guess_leaps(part: Excerpt) -> List<Leap> {
  claim never panics
  claim terminates
  claim every leap in result { leap.end <= part.size }
  claim every body: Flags {
    if part.shows(body) { are_true(result, body) }
  }

  var leaps = List<Leap>(), start: Count = part.start, guesses = 0
  while start < part.end and guesses < max_guesses {
    invariant every body: Flags {
      if part.shows(body) { are_true(leaps, body) }
    }

    decreases (part.size - start, max_guesses - guesses)

    var end: Count = start, count = 0, passed = 0
    while passed < max_leap_stretches and end < part.end {
      invariant start + passed <= end and 0 <= count <= passed * max_likely_count

      header = (stretches.read_header(part, end) catch _ { none }) else break
      if header.count > max_likely_count { break }
      proof skips_one_more(part, header, start, end, count)
      (end, count, passed) = (header.end, count + header.count, passed + 1)
    }

    if passed >= min_leap_stretches {
      leaps.push(Leap { start, end, count })
      start = end
    } else {
      start += 1
      guesses += 1
    }
  }

  leaps
}

// A stretch in which at least one piece begins, with its position in the recording.
data Mark { start: Count, cursor: Cursor }

// The body has been checked up to `at`, and that much of it plays `size` bits.
pub type Index {
  pub readonly piece_size: Count,
  pub readonly body_size: Count,
  at: Count = 0,
  pub readonly size: Count = 0,
  marks: List<Mark> = [],
} where piece_size > 0
  claim @at <= @body_size and are_in_order(@marks, @at, @size)
  claim mark_every_piece(@marks, @size, @piece_size)

// Whether its size is right for this body so far, and each mark plays on from the right place.
pub spec fn Index.is_of(self, body: Flags) -> Bool {
  body.all.size == @body_size and meaning.skips(body.all, 0, @at, @size) and are_right(@marks, body)
}

pub fn Index.new(piece_size: Count, body_size: Count) -> Index {
  claim result.piece_size == piece_size and result.body_size == body_size and result.has_checked(0)
  claim every body: Flags {
    if body.all.size == body_size { result.is_of(body) }
  }

  Index { piece_size, body_size }
}

// Whether every stretch that begins before this bit has been checked.
pub spec fn Index.has_checked(self, end: Int) -> Bool { end <= @at or @body_size - @at < 8 }

// Checks the stretches that begin in the body's next part.
pub fn Index.add(edit self, part: Excerpt, leaps: [Leap]) fails Malformed {
  proved require part.size == @body_size
    and part.start + 8 <= part.size
    and @has_checked(part.start)
  proved require every leap in leaps { leap.end <= part.size }

  claim never panics
  claim terminates
  claim @piece_size == old @piece_size and @body_size == old @body_size
  claim if succeeds { @has_checked(part.end) }
  claim every body: Flags {
    if part.shows(body) and are_true(leaps, body) and (old self).is_of(body) {
      if succeeds { @is_of(body) } else { not meaning.is_well_formed(body.all) }
    }
  }

  var next = 0, next_piece = @size.round_up(@piece_size)
  prove next_piece == piece_after(@marks, @marks.size, @piece_size)
  while @at < part.end {
    invariant part.start <= @at <= @body_size and are_in_order(@marks, @at, @size)
    invariant mark_every_piece(@marks, @size, @piece_size)
    invariant next_piece == piece_after(@marks, @marks.size, @piece_size)
    invariant every body: Flags {
      if part.shows(body) and are_true(leaps, body) and (old self).is_of(body) {
        meaning.skips(body.all, 0, @at, @size) and are_right(@marks, body)
      }
    }

    decreases part.size - @at

    while next < leaps.size and leaps[next].start < @at { next += 1 }
    if leaps.get(next) is some(leap)
        and leap.start == @at
        and @size + leap.count <= min(next_piece, bits.max_count) {
      (@at, @size) = (leap.end, @size + leap.count)
      continue
    }

    proof a_bad_stretch_spoils_the_body(@at, @size)
    header = stretches.read_header(part, @at) else return
    proof skips_one_more(part, header, 0, @at, @size)
    end = Count.of(@size + header.count) else fail Malformed { at: @at }
    if end > next_piece {
      cursor = Cursor { stretch: header.stretch(part), offset: 0, next: header.end }
      proof a_mark_is_right(cursor, @at, @size)
      @marks.push(Mark { start: @size, cursor })
      next_piece = end.round_up(@piece_size)
    }

    (@at, @size) = (header.end, end)
  }
}

// Returns the place where the piece that starts at this position begins.
pub fn Index.cursor_at(self, position: Count) -> Cursor {
  require position < @size, position % @piece_size == 0

  claim never panics
  claim result.next <= @body_size
  claim every body: Flags {
    if @is_of(body) { result.is_at(position, body) }
  }

  mark = @marks[@mark_at(position)]
  Cursor { ..mark.cursor, offset: position - mark.start }
}

// Returns the index of the mark whose stretch has this position, which is the start of a piece.
fn Index.mark_at(self, position: Count) -> Int {
  require position < @size, position % @piece_size == 0

  claim never panics
  claim 0 <= result < @marks.size and @marks[result].start <= position < @marks[result].end()

  after = @marks.partition_point(mark => mark.start <= position)
  after - 1
}
