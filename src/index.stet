// Checks every stretch of a body, and notes where each piece of the recording begins.
//
// Only the stretch before says where a stretch begins, so that has to be done in order. But most
// bits don't look like the start of a series of stretches. So each core guesses where one begins in
// its own part, and checks on from there. The pass in order takes a leap only if it arrives at the
// very bit where that began, so a wrong guess costs time and nothing else.
import ./bits { Count }
import ./excerpt { Excerpt }
import ./player { Cursor }
import ./stretches { Malformed }

// The bits of a body from `start` up to `end` are well-formed stretches, which play `count` bits.
pub data Leap { start: Count, end: Count, count: Count } where start < end

const max_leap_stretches = 64

// A guess is believed once this many stretches in a row look real, by having a modest count.
const min_leap_stretches = 8
const max_likely_count = 1 << 20

// Kept bits never look like stretches, so there's a limit on guessing.
const max_guesses = 1000

pub simd fn guess_leaps(part: Excerpt) -> List<Leap> {
  claim never panics

  var leaps = List<Leap>(), start: Count = part.start, guesses = 0
  while start < part.end and guesses < max_guesses {
    var end: Count = start, count = 0, passed = 0
    while passed < max_leap_stretches and end < part.end {
      header = (stretches.read_header(part, end) catch _ { none }) else break
      if header.count > max_likely_count { break }
      (end, count, passed) = (header.end, count + header.count, passed + 1)
    }

    if passed >= min_leap_stretches {
      leaps.push(Leap { start, end, count })
      start = end
    } else {
      start += 1
      guesses += 1
    }
  }

  leaps
}

// A stretch in which at least one piece begins, with its position in the recording.
data Mark { start: Count, cursor: Cursor }

// The body has been checked up to `at`, and that much of it plays `size` bits.
pub type Index {
  piece_size: Count,
  at: Count = 0,
  pub readonly size: Count = 0,
  marks: List<Mark> = [],
} where piece_size > 0

pub fn Index.new(piece_size: Count) -> Index { Index { piece_size } }

// Checks the stretches that begin in the body's next part.
pub fn Index.add(edit self, part: Excerpt, leaps: [Leap]) fails Malformed {
  require part.start <= @at

  claim never panics

  var next = 0, next_piece = @size.round_up(@piece_size)
  while @at < part.end {
    while next < leaps.size and leaps[next].start < @at { next += 1 }
    if leaps.get(next) is some(leap)
        and leap.start == @at
        and @size + leap.count <= min(next_piece, bits.max_count) {
      (@at, @size) = (leap.end, @size + leap.count)
      continue
    }

    header = stretches.read_header(part, @at) else return
    end = Count.of(@size + header.count) else fail Malformed { at: @at }
    if end > next_piece {
      cursor = Cursor { stretch: header.stretch(part), offset: 0, next: header.end }
      @marks.push(Mark { start: @size, cursor })
      next_piece = end.round_up(@piece_size)
    }

    (@at, @size) = (header.end, end)
  }
}

// Returns the place where the piece that starts at this position begins.
pub fn Index.cursor_at(self, position: Count) -> Cursor {
  require position < @size, position % @piece_size == 0

  mark = @marks[@marks.partition_point(each_mark => each_mark.start <= position) - 1]
  Cursor { ..mark.cursor, offset: position - mark.start }
}
