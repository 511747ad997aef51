// Checks a packed file, and plays it back on all cores.
//
// The file is read twice, so that it never has to fit in memory. The first reading checks all of
// it, and notes where each piece of the recording begins. The second plays the pieces.
part proofs/unpacking

import cores
import crc
import parallel
import ./bits { Bits, Count, Flags }
import ./checksums
import ./envelope
import ./excerpt { Excerpt, Sequence, parts_were_mixed_up }
import ./index { Index, Leap }
import ./meaning
import ./pipeline
import ./player { Cursor, Player }
import ./source { Changed, Source }
import ./stretches { Malformed, Stretch }

// How many bits are handled at a time. The tests use small sizes.
pub data Sizes {
  piece: Count = 8 << 18,  // of the recording, for one core to play
  block: Count = 8 << 14,  // of the body, with a checksum of its own
} where piece > 0, piece % 8 == 0, 0 < block <= 8 << 20, block % 8 == 0

const blocks_per_read = 16
const pieces_at_once = 8

// A file that has passed every check, so that playing it can't stop halfway unless it's changed.
pub type Packed { body: Sequence, index: Index, block_checksums: List<u32>, sizes: Sizes }
  claim @index.piece_size == @sizes.piece and @index.body_size == @body.size and @body.size % 8 == 0

// Whether it was opened from a file with these contents.
pub spec fn Packed.is_of(self, contents: [u8]) -> Bool {
  @index.is_of(@body.bits_in(contents)) and @index.size == @recording_in(contents).size
}

pub spec fn Packed.recording_in(self, contents: [u8]) -> [Bool] {
  meaning.decoded(@body.bits_in(contents).all)
}

// The number of bits that it plays.
pub fn Packed.size(self) -> Count { @index.size }

// What one core finds in its part of the body.
type Reading { part: Excerpt, checksum: u32, block_checksums: List<u32>, leaps: List<Leap> }
  claim @part.is_whole_bytes() and @part.start < @part.end
  claim @checksum == crc.crc32_of(0, @part.own_bytes())
  claim every leap in @leaps { leap.end <= @part.size }

spec fn Reading.is_of(self, body: Flags) -> Bool {
  @part.shows(body) and index.are_true(@leaps, body)
}

fn Reading.new(body: Sequence, start: Count, sizes: Sizes) -> Reading {
  claim if succeeds {
    result.part.start == start
      and result.part.end == min(start + blocks_per_read * sizes.block, body.size)
  }

  claim every contents: List<u8> {
    if succeeds and source.reads_agree_with(contents) {
      appears_at(contents, result.part.own_bytes(), body.source.offset + start / 8)
        and result.is_of(body.bits_in(contents))
    }
  }

  if start >= body.size or start % 8 != 0 or body.size % 8 != 0 { parts_were_mixed_up() }
  part = body.excerpt(start, min(start + blocks_per_read * sizes.block, body.size))
  checksum = crc.crc32(0, part.own_bytes())
  block_checksums = checksums_of_blocks(part, sizes)
  leaps = index.guess_leaps(part)
  Reading { part, checksum, block_checksums, leaps }
}

fn checksums_of_blocks(part: Excerpt, sizes: Sizes) -> List<u32> {
  part.own_bytes().chunks(sizes.block / 8).map(block => crc.crc32(0, block))
}

// What has been found in the file, up to bit `done` of its body.
type Findings {
  done: Count = 0,
  checksum: u32,
  block_checksums: List<u32> = [],
  index: Index,
  fault: Malformed? = none,
  seen: ProofOnly<List<u8>>,
}
  claim @checksum == crc.crc32_of(0, @seen)
  claim @fault is not none or @index.has_checked(@done)

spec fn Findings.is_of(self, body: Flags) -> Bool {
  if @fault is none { @index.is_of(body) } else { not meaning.is_well_formed(body.all) }
}

// Whether it has seen just the first bytes of this file, whose body begins at byte `start`.
spec fn Findings.has_seen(self, contents: [u8], start: Int) -> Bool {
  opaque
  @seen.is_prefix_of(contents) and 8 * @seen.size == 8 * start + @done
}

fn Findings.add(edit self, reading: Reading) {
  claim terminates
  claim reading.part.start == old @done and @done == reading.part.end
  claim every body: Flags {
    if (old self).is_of(body) and reading.is_of(body) { @is_of(body) }
  }

  claim every contents: List<u8> {
    every start: Size {
      if (old self).has_seen(contents, start)
          and appears_at(contents, reading.part.own_bytes(), start + old @done / 8) {
        @has_seen(contents, start)
      }
    }
  }

  claim @index.piece_size == old @index.piece_size and @index.body_size == old @index.body_size

  part = reading.part
  if part.start != @done or part.size != @index.body_size { parts_were_mixed_up() }
  bytes = part.own_bytes()
  @checksum = checksums.joined(@checksum, reading.checksum, bytes.size, proof_only(bytes))
  @seen = proof_only(@seen + bytes)
  @block_checksums.extend(reading.block_checksums)
  if @fault is none {
    @index.add(part, reading.leaps) catch fault { @fault = fault }
  }

  @done = part.end
}

// Reads the body on all cores.
fn read_through(body: Sequence, header: [u8], sizes: Sizes) -> Findings {
  claim if succeeds { result.done == body.size }
  claim every contents: List<u8> {
    if succeeds and source.reads_agree_with(contents) { result.is_of(body.bits_in(contents)) }
  }

  claim if succeeds {
    result.index.piece_size == sizes.piece and result.index.body_size == body.size
  }

  claim every contents: List<u8> {
    if succeeds
        and source.reads_agree_with(contents)
        and header.is_prefix_of(contents)
        and header.size == body.source.offset {
      result.has_seen(contents, body.source.offset)
    }
  }

  step = blocks_per_read * sizes.block
  cores.fold(
    List.filled_by(body.size.ceil_div(step), k => Count(k * step)),
    :in_order,
    Findings {
      checksum: crc.crc32(0, header),
      index: Index.new(sizes.piece, body.size),
      seen: proof_only(header),
    },
    at => Reading.new(body, at, sizes),
    (edit so_far, take reading) => so_far.add(reading),
  )
}

pub fn open(take file: Source, sizes: Sizes = Sizes {}) -> Packed {
  claim never panics except [parts_were_mixed_up]

  // It opens only an intact file, and never calls one of those damaged.
  claim every contents: List<u8> {
    if file.holds(contents) {
      (if succeeds { envelope.is_intact(contents) })
        and if fails envelope.Refusal(_) { not envelope.is_intact(contents) }
    }
  }

  // It never calls a well-formed body malformed, and what it opens is that body's recording.
  claim every contents: List<u8> {
    if file.holds(contents) and envelope.is_intact(contents) {
      stored = envelope.body_of(contents)
      flags = bits.flags_of(stored, 0, 8 * stored.size)
      (if fails Malformed(_) { not meaning.is_well_formed(flags) })
        and if succeeds {
          result.is_of(contents) and result.recording_in(contents) == meaning.decoded(flags)
        }
    }
  }

  spec whole_file = file
  head = file.read(0, min(file.size, envelope.max_header_size))
  (start, end) = envelope.locate_body(head, file.size)
  stated = file.read(end, file.size).load_le32(0)
  file.narrow(start, end)
  body = Sequence.of(file)
  found = read_through(body, head[..start], sizes)

  prove every contents: List<u8> {
    if whole_file.holds(contents) and envelope.is_intact(contents) {
      body.bits_in(contents).all
        == bits.flags_of(envelope.body_of(contents), 0, 8 * envelope.body_of(contents).size)
    }
  } by {
    prove contents[..min(contents.size, envelope.max_header_size)] == head
    bits.a_slice_has_its_bits(contents, start, end)
  }

  // A header that runs over a part's end was read apart from the bytes that the checksum covers.
  body.source.check_unchanged()

  // A damaged file is likely to break the format too, but its checksum is the better reason to
  // give.
  if found.checksum != stated { fail envelope.Refusal.bad_checksum }
  if found.fault is some(malformed) { fail malformed }
  Packed { body, index: take found.index, block_checksums: take found.block_checksums, sizes }
}

// Some of a recording's bits. Only the last piece may end partway through a byte.
pub data Piece { bytes: List<u8>, size: Count } where bytes.size == (size + 7) / 8

// A piece that can't be played isn't the one that was checked, even if it has the same checksum.
fn bits_of(played: Piece?) -> Bits fails Changed {
  piece = played else fail Changed {}
  Bits { bytes: piece.bytes, size: piece.size }
}

// Passes the recording to `emit` in pieces. The other cores wait while it's called.
pub fn Packed.play<E>(self, emit: fn(Bits) fails E) {
  claim never panics

  for first in 0..@piece_count() by pieces_at_once {
    count = min(@piece_count() - first, pieces_at_once)
    jobs = List.filled_by(count, k => @job(first + k))
    for piece in play_all(jobs) { emit(bits_of(piece)) }
  }
}

fn play_all(jobs: [Job]) -> List<Piece?> {
  claim never panics

  parallel.map(jobs, job => job.play())
}

// Does the same while the other cores go on playing. So `emit` can't wait, as a write to a pipe
// might. No claim can cover a pipeline that reads a file, but its jobs are those of `play`.
pub fn Packed.play_overlapped<E>(self, emit: nonblocking fn(Bits) fails E) {
  pipeline.run(@piece_count(), pieces_at_once, k => @job(k), piece => emit(bits_of(piece)))
}

fn Packed.piece_count(self) -> Count { @size().ceil_div(@sizes.piece) }

// All that's needed to play one piece.
data Job { part: Excerpt, cursor: Cursor, size: Count }

fn Packed.job(self, piece: Count) -> Job {
  require piece < @piece_count()

  claim never panics
  claim if succeeds {
    result.size == min(@sizes.piece, @size() - piece * @sizes.piece)
  }

  claim every contents: List<u8> {
    if succeeds and source.reads_agree_with(contents) and @is_of(contents) {
      result.part.shows(@body.bits_in(contents))
        and result.cursor.is_at(piece * @sizes.piece, @body.bits_in(contents))
    }
  }

  start = piece * @sizes.piece
  end = min(start + @sizes.piece, @size())
  cursor = @index.cursor_at(start)
  proof if end < @size() { index.pieces_are_in_order(@index, start, end) }
  body_end = if end < @size() { @index.cursor_at(end).body_position() } else { @body.size }
  Job { part: @read_again(cursor.body_position(), body_end), cursor, size: end - start }
}

fn Job.play(self) -> Piece? {
  claim terminates
  claim if result is some(piece) { piece.size == @size }
  claim every body: Flags {
    if result is some(piece) and @part.shows(body) and @cursor.next <= @part.size {
      bits.flags_of(piece.bytes, 0, piece.size).is_prefix_of(@cursor.rest(body))
    }
  }

  var cursor = @cursor, player = Player.new(), bytes = List<u8>()
  player.play(@part, edit cursor, @size, edit bytes) catch _ { return none }
  Piece { bytes, size: @size }
}

Job is pipeline.Job {
  fn run(self) -> Piece? { @play() }
}

// Reads the blocks that hold these bits of the body, and sees that they're the ones that were
// checked.
fn Packed.read_again(self, start: Count, end: Count) -> Excerpt {
  require start <= end <= @body.size

  claim never panics
  claim if succeeds {
    result.start <= start and end <= result.end and result.size == @body.size
  }

  claim every contents: List<u8> {
    if succeeds and source.reads_agree_with(contents) { result.shows(@body.bits_in(contents)) }
  }

  first = start / @sizes.block
  last = end.ceil_div(@sizes.block)
  part = @body.excerpt(first * @sizes.block, min(last * @sizes.block, @body.size))
  for k, checksum in checksums_of_blocks(part, @sizes) {
    if @block_checksums.get(first + k) != checksum { fail Changed {} }
  }

  part
}

// Passes each stretch to `visit`, with its position in the recording.
pub fn Packed.each_stretch<E>(self, visit: fn(Count, Stretch) fails E) {
  var at: Count = 0, position: Count = 0
  while at < @body.size {
    part = @read_again(at, min(at + blocks_per_read * @sizes.block, @body.size))
    while at < part.end {
      stretch = (stretches.read(part, edit at) catch _ { fail Changed {} }) else return
      if stretch.count() > @size() - position { fail Changed {} }
      visit(position, stretch)
      position += stretch.count()
    }
  }
}
