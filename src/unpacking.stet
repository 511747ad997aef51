// Checks a packed file, and plays it back on all cores.
//
// The file is read twice, so that it never has to fit in memory. The first reading checks all of
// it, and notes where each piece of the recording begins. The second plays the pieces.
import cores
import crc
import parallel
import ./bits { Bits, Count }
import ./checksums
import ./envelope
import ./excerpt { Excerpt, Sequence }
import ./index { Index, Leap }
import ./pipeline
import ./player { Cursor, Player }
import ./source { Changed, Source }
import ./stretches { Malformed, Stretch }

// How many bits are handled at a time. The tests use small sizes.
pub data Sizes {
  piece: Count = 8 << 18,  // of the recording, for one core to play
  block: Count = 8 << 14,  // of the body, with a checksum of its own
} where piece > 0, piece % 8 == 0, block > 0, block % 8 == 0

const blocks_per_read = 16
const pieces_at_once = 8

// A file that has passed every check, so that playing it can't stop halfway unless it's changed.
pub type Packed { body: Sequence, index: Index, block_checksums: List<u32>, sizes: Sizes }

// The number of bits that it plays.
pub fn Packed.size(self) -> Count { @index.size }

// What one core finds in its part of the body.
type Reading { part: Excerpt, checksum: u32, block_checksums: List<u32>, leaps: List<Leap> }
  claim @checksum == crc.crc32_of(0, @part.whole_bytes())

fn Reading.new(take part: Excerpt, sizes: Sizes) -> Reading {
  checksum = crc.crc32(0, part.whole_bytes())
  block_checksums = checksums_of_blocks(part, sizes)
  leaps = index.guess_leaps(part)
  Reading { part, checksum, block_checksums, leaps }
}

fn checksums_of_blocks(part: Excerpt, sizes: Sizes) -> List<u32> {
  part.whole_bytes().chunks(sizes.block / 8).map(block => crc.crc32(0, block))
}

// What has been found in the file so far.
data Findings {
  checksum: u32,
  block_checksums: List<u32> = [],
  index: Index,
  fault: Malformed? = none,
}

fn Findings.add(edit self, reading: Reading) {
  bytes = reading.part.whole_bytes()
  @checksum = checksums.joined(@checksum, reading.checksum, bytes.size, proof_only(bytes))
  @block_checksums.extend(reading.block_checksums)
  if @fault is none {
    @index.add(reading.part, reading.leaps) catch fault { @fault = fault }
  }
}

pub fn open(take file: Source, sizes: Sizes = Sizes {}) -> Packed {
  head = file.read(0, min(file.size, envelope.max_header_size))
  (start, end) = envelope.locate_body(head, file.size)
  stated = file.read(end, file.size).load_le32(0)
  file.narrow(start, end)
  body = Sequence.of(file)

  step = blocks_per_read * sizes.block
  Findings { checksum, block_checksums, index: found, fault } = cores.fold(
    List.filled_by(body.size.ceil_div(step), k => k * step),
    :in_order,
    Findings { checksum: crc.crc32(0, head[..start]), index: Index.new(sizes.piece) },
    at => Reading.new(body.excerpt(at, min(at + step, body.size)), sizes),
    (edit so_far, take reading) => so_far.add(reading),
  )

  // A damaged file is likely to break the format too, but its checksum is the better reason to
  // give.
  if checksum != stated { fail envelope.Refusal.bad_checksum }
  if fault is some(malformed) { fail malformed }
  Packed { body, index: found, block_checksums, sizes }
}

// Some of a recording's bits. Only the last piece may end partway through a byte.
pub data Piece { bytes: List<u8>, size: Count } where bytes.size == (size + 7) / 8

pub fn Piece.bits(self) -> Bits { Bits { bytes: @bytes, size: @size } }

// Passes the recording to `emit` in pieces. The other cores wait while it's called.
pub fn Packed.play<E>(self, emit: fn(Bits) fails E) {
  for first in 0..@piece_count() by pieces_at_once {
    count = min(@piece_count() - first, pieces_at_once)
    jobs = List.filled_by(count, k => @job(first + k))
    for piece in parallel.map(jobs, job => job.play()) { emit(piece.bits()) }
  }
}

// Does the same while the other cores go on playing. So `emit` can't wait, as a write to a pipe
// might.
pub fn Packed.play_overlapped<E>(self, emit: nonblocking fn(Bits) fails E) {
  pipeline.run(@piece_count(), pieces_at_once, k => @job(k), piece => emit(piece.bits()))
}

fn Packed.piece_count(self) -> Count { @size().ceil_div(@sizes.piece) }

// All that's needed to play one piece.
data Job { part: Excerpt, cursor: Cursor, size: Count }

fn Packed.job(self, piece: Count) -> Job {
  start = piece * @sizes.piece
  end = min(start + @sizes.piece, @size())
  cursor = @index.cursor_at(start)
  body_end = if end < @size() { @index.cursor_at(end).body_position() } else { @body.size }
  Job { part: @read_again(cursor.body_position(), body_end), cursor, size: end - start }
}

fn Job.play(self) -> Piece {
  var cursor = @cursor, player = Player.new(), bytes = List<u8>()
  player.play(@part, edit cursor, @size, edit bytes) catch _ { second_reading_failed() }
  Piece { bytes, size: @size }
}

Job is pipeline.Job {
  fn run(self) -> Piece { @play() }
}

// Reads the blocks that hold these bits of the body, and sees that they're the ones that were
// checked.
fn Packed.read_again(self, start: Count, end: Count) -> Excerpt {
  first = start / @sizes.block
  last = end.ceil_div(@sizes.block)
  part = @body.excerpt(first * @sizes.block, min(last * @sizes.block, @body.size))
  if checksums_of_blocks(part, @sizes) != @block_checksums[first..last] { fail Changed {} }
  part
}

pub fn Packed.each_stretch<E>(self, visit: fn(Stretch) fails E) {
  var at: Count = 0
  while at < @body.size {
    part = @read_again(at, min(at + blocks_per_read * @sizes.block, @body.size))
    while at < part.end {
      next = stretches.read(part, edit at) catch _ { second_reading_failed() }
      visit(next else return)
    }
  }
}

fn second_reading_failed() -> never { panic("a stretch that `open` accepted can't be read again") }
