// A series of stretches that has been played back, and found to be the same as the recording.
//
// An archivist may throw the original away. So a register gets into a packed file only as part of a
// Section, and the only way to make one is to play it and compare every bit.
import ./bits { Bits, Count, Writer }
import ./excerpt { Excerpt }
import ./player { Cursor, Player }
import ./stretches

// What was written doesn't play the recording back.
pub data Mismatch {}

// The stretches in `body` from bit `first` on play the recording from `start` up to `end`.
pub type Section {
  pub readonly body: Excerpt,
  pub readonly first: Count = 0,
  pub readonly start: Count,
  pub readonly end: Count,

  // Whether the search began afresh at `start`, as it does after each match.
  pub readonly follows_match: Bool = true,
}
  claim @body.start == 0 and @first <= @body.end == @body.size and @start <= @end

// The number of bits that it takes in a body.
pub fn Section.packed_size(self) -> Int { @body.size - @first }

pub fn Section.is_no_larger(self) -> Bool { @packed_size() <= @end - @start }

// This many bits are played and compared at a time.
const piece_size = 8 << 16

// `is_recorded` tells whether the recording has these bits at this position.
pub fn Section.checked<E>(
  take written: Writer,
  start: Count,
  end: Count,
  is_recorded: fn(Count, Bits) -> Bool fails E,
) -> Section fails Mismatch | E {
  require start <= end

  claim if succeeds {
    result.start == start and result.end == end and result.packed_size() == written.size()
  }

  size = written.size()
  bytes = written.finish()
  body = Excerpt.of(Bits { bytes, size })
  if start == end {
    if size != 0 { fail Mismatch {} }
    return Section { body, start, end }
  }

  var player = Player.new(), played = List<u8>()
  var cursor = Cursor.before(body, 0) catch _ { fail Mismatch {} }
  for at in start..end by piece_size {
    count = min(end - at, piece_size)
    player.play(body, edit cursor, count, edit played) catch _ { fail Mismatch {} }
    if not is_recorded(at, Bits { bytes: played, size: count }) { fail Mismatch {} }
  }

  if cursor.next != size or cursor.offset != cursor.stretch.count() { fail Mismatch {} }
  Section { body, start, end }
}

// Drops the stretches that begin before this position in the recording.
pub fn Section.drop_before(edit self, position: Count) fails Mismatch {
  claim never panics
  claim @end == old @end

  while @start < min(position, @end) {
    stretch = (stretches.read(@body, edit @first) catch _ { none }) else fail Mismatch {}
    if stretch.count() > @end - @start { fail Mismatch {} }
    @start += stretch.count()
    @follows_match = stretch is :played(_)
  }
}
