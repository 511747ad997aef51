// A series of stretches that has been played back, and found to be the same as the recording.
//
// An archivist may throw the original away. So a register gets into a packed file only as part of a
// Section, and the only way to make one is to play it and compare every bit.
import ./bits { Bits, Count, Flags, Writer }
import ./excerpt { Excerpt, Sequence }
import ./meaning
import ./player { Cursor, Player }
import ./source
import ./stretches

// What was written doesn't play the recording back.
pub data Mismatch {}

// The stretches in `body` from bit `first` on play the recording from `start` up to `end`.
pub type Section {
  pub readonly body: Excerpt,
  pub readonly first: Count = 0,
  pub readonly start: Count,
  pub readonly end: Count,

  // Whether the search began afresh at `start`, as it does after each match.
  pub readonly follows_match: Bool = true,
}
  claim @body.start == 0 and @first <= @body.end == @body.size and @start <= @end

pub spec fn Section.flags(self) -> [Bool] { @body.flags(@first, @body.size) }

// Whether its stretches play its part of this recording.
pub spec fn Section.is_of(self, recording: Flags) -> Bool {
  @end <= recording.all.size and meaning.plays(@flags(), recording.all[@start..@end])
}

// The number of bits that it takes in a body.
pub fn Section.packed_size(self) -> Int { @body.size - @first }

pub fn Section.is_no_larger(self) -> Bool { @packed_size() <= @end - @start }

// This many bits are played and compared at a time.
const piece_size = 8 << 16

// Checks stretches against an excerpt that has all that they should play.
pub fn Section.checked(
  take written: Writer,
  start: Count,
  end: Count,
  recording: Excerpt,
) -> Section fails Mismatch {
  require start <= end
  proved require start == end
    or recording.start <= start and end <= recording.end + excerpt.margin_bits / 2
  proved require end <= recording.size

  claim never panics
  claim if succeeds {
    result.start == start and result.end == end and result.packed_size() == written.size()
  }

  claim every whole: Flags {
    if succeeds and recording.shows(whole) { result.is_of(whole) }
  }

  body = Excerpt.of_written(written)
  if start == end { return Section.empty(body, start) }
  var playback = Playback.new(body), at = start
  while at < end {
    // All that has been played so far was the recording's.
    invariant playback.has_played(recording.flags(start, at))

    next = min(at + piece_size, end)
    playback.compare(recording, at, next, proof_only(recording.flags(start, at)))
    at = next
  }

  playback.finish(start, end, proof_only(recording.flags(start, end)))
}

// Checks stretches that may play any amount, reading the recording a piece at a time.
pub fn Section.checked_in_pieces(
  take written: Writer,
  start: Count,
  end: Count,
  recording: Sequence,
) -> Section {
  require start < end <= recording.size

  claim never panics
  claim if succeeds {
    result.start == start and result.end == end and result.packed_size() == written.size()
  }

  claim every contents: List<u8> {
    if succeeds and source.reads_agree_with(contents) { result.is_of(recording.bits_in(contents)) }
  }

  var playback = Playback.new(Excerpt.of_written(written)), at = start
  spec var sound: List<Bool> = []
  while at < end {
    invariant start <= at <= end
      and playback.body.size == old written.size()
      and playback.has_played(sound)
    invariant every contents: List<u8> {
      if source.reads_agree_with(contents) { sound == recording.bits_in(contents).all[start..at] }
    }

    piece = recording.excerpt(at, min(at + piece_size, end))
    playback.compare(piece, at, piece.end, proof_only(sound))
    spec sound += piece.flags(at, piece.end)
    at = piece.end
  }

  playback.finish(start, end, proof_only(sound))
}

fn Section.empty(take body: Excerpt, at: Count) -> Section fails Mismatch {
  proved require body.start == 0 and body.end == body.size

  claim if succeeds {
    result.start == at and result.end == at and result.packed_size() == body.size
  }

  claim if succeeds { meaning.plays(result.flags(), []) }

  if body.size != 0 { fail Mismatch {} }
  Section { body, start: at, end: at }
}

// A body that's being played and compared.
type Playback {
  body: Excerpt,
  cursor: Cursor,
  player: Player = Player.new(),
  played: List<u8> = [],
}
  claim @body.start == 0 and @body.end == @body.size

spec fn Playback.has_played(self, sound: [Bool]) -> Bool {
  whole = @body.everything()
  @cursor.next <= @body.size
    and meaning.decoded(whole.all) == sound + @cursor.rest(whole)
    and meaning.leftover(whole.all) == meaning.leftover(whole.all[@cursor.next..])
}

fn Playback.new(take body: Excerpt) -> Playback fails Mismatch {
  proved require body.start == 0 and body.end == body.size

  claim if succeeds { result.body == body and result.has_played([]) }

  cursor = Cursor.before(body, 0) catch _ { fail Mismatch {} }
  Playback { body, cursor }
}

// Plays as many bits as there are from `start` up to `end`, and compares them with the recording's.
fn Playback.compare(
  edit self,
  recording: Excerpt,
  start: Count,
  end: Count,
  so_far: ProofOnly<List<Bool>>,
) fails Mismatch {
  proved require recording.start <= start <= end <= recording.end + excerpt.margin_bits / 2
  proved require @has_played(so_far)

  claim never panics
  claim @body == old @body
  claim if succeeds { @has_played(so_far + recording.flags(start, end)) }

  prove @body.shows(@body.everything())
  @player.play(@body, edit @cursor, end - start, edit @played) catch _ { fail Mismatch {} }
  if not recording.has_at(start, Bits { bytes: @played, size: end - start }) { fail Mismatch {} }
  prove bits.flags_of(@played, 0, end - start) == recording.flags(start, end)
}

fn Playback.finish(take self, start: Count, end: Count, sound: ProofOnly<List<Bool>>) -> Section
    fails Mismatch {
  proved require start <= end and @has_played(sound)

  claim if succeeds {
    result.start == start and result.end == end and result.packed_size() == @body.size
  }

  claim if succeeds { meaning.plays(result.flags(), sound) }

  if @cursor.next != @body.size or @cursor.offset != @cursor.stretch.count() { fail Mismatch {} }
  Section { body: take @body, start, end }
}

// Drops the stretches that begin before this position in the recording.
pub fn Section.drop_before(edit self, position: Count) fails Mismatch {
  claim never panics
  claim @end == old @end
  claim every whole: Flags {
    if succeeds and (old self).is_of(whole) { @is_of(whole) }
  }

  while @start < min(position, @end) { @drop_first() }
}

fn Section.drop_first(edit self) fails Mismatch {
  claim never panics
  claim @end == old @end
  claim every whole: Flags {
    if succeeds and (old self).is_of(whole) { @is_of(whole) }
  }

  prove @body.shows(@body.everything()) and @flags() == @body.everything().all[@first..]
  proof meaning.one_stretch(@flags())
  stretch = (stretches.read(@body, edit @first) catch _ { none }) else fail Mismatch {}
  if stretch.count() > @end - @start { fail Mismatch {} }
  prove stretch.stored(@body.everything()).sound().size == stretch.count()
  @start += stretch.count()
  @follows_match = stretch is :played(_)
  prove @flags() == (old self).flags()[@first - old @first..]
}
