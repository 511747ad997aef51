// Checks a packed file, and plays it back on all cores.
//
// The file is read twice, so that it never has to fit in memory. The first reading checks all of
// it, and notes where each piece of the recording begins. The second plays the pieces.
import crc
import parallel
import ./bits { Bits, Count }
import ./envelope
import ./excerpt { Excerpt, Sequence }
import ./pipeline
import ./player { Cursor, Player }
import ./source { Changed, Source }
import ./stretches { Malformed, Stretch }

// How many bits are handled at a time. The tests use small sizes.
pub data Sizes {
  piece: Count = 8 << 18,  // of the recording, for one core to play
  block: Count = 8 << 14,  // of the body, with a checksum of its own
} where piece > 0, piece % 8 == 0, block > 0, block % 8 == 0

const blocks_per_read = 16
const pieces_at_once = 8

// A stretch in which at least one piece begins, with its position in the recording.
data Mark { start: Count, cursor: Cursor }

// What the first reading has found so far.
type Index {
  at: Count = 0,    // in the body
  size: Count = 0,  // of the recording
  marks: List<Mark> = [],

  // A damaged file is likely to break the format too, and its checksum is the better reason to
  // give.
  fault: Malformed? = none,
}

// A file that has passed every check, so that playing it can't stop halfway unless it's changed.
pub type Packed {
  body: Sequence,
  index: Index,
  sizes: Sizes,

  // The checksum of the file up to the start of each block, and up to the end of the last.
  checksums: List<u32>,
}

// The number of bits that it plays.
pub fn Packed.size(self) -> Count { @index.size }

pub fn open(take file: Source, sizes: Sizes = Sizes {}) -> Packed {
  head = file.read(0, min(file.size, envelope.max_header_size))
  (start, end) = envelope.locate_body(head, file.size)
  checksum = file.read(end, file.size).load_le32(0)
  file.narrow(start, end)
  body = Sequence.of(file)

  var index = Index {}, checksums: List<u32> = [crc.crc32(0, head[..start])]
  var part = body.excerpt(0, 0)
  loop {
    // One core reads the next part, while another scans this one.
    (next, _) = parallel.both_complete(
      () => read_part(body, part.end, sizes, edit checksums),
      () => index.add(part, sizes),
    )

    if next.start == body.size { break }
    part = next
  }

  if checksums.last() != checksum { fail envelope.Refusal.bad_checksum }
  if index.fault is some(fault) { fail fault }
  Packed { body, index, sizes, checksums }
}

fn read_part(body: Sequence, start: Count, sizes: Sizes, edit checksums: List<u32>) -> Excerpt {
  part = body.excerpt(start, min(start + blocks_per_read * sizes.block, body.size))
  for at in part.start..part.end by sizes.block {
    block = part.bytes_at(at, min(part.end - at, sizes.block) / 8)
    checksums.push(crc.crc32(checksums[checksums.size - 1], block))
  }

  part
}

fn Index.add(edit self, part: Excerpt, sizes: Sizes) {
  if @fault is none {
    @scan(part, sizes.piece) catch fault { @fault = fault }
  }
}

// Checks the stretches that begin in this part of the body.
fn Index.scan(edit self, part: Excerpt, piece_size: Count) fails Malformed {
  loop {
    (@at, @size) = pass_over(part, @at, @size, min(@size.round_up(piece_size), bits.max_count))
    if @at >= part.end { return }
    header = stretches.read_header(part, @at) else return
    end = Count.of(@size + header.count) else fail Malformed { at: @at }
    cursor = Cursor { stretch: header.stretch(part), offset: 0, next: header.end }
    @marks.push(Mark { start: @size, cursor })
    (@at, @size) = (header.end, end)
  }
}

// Passes over the stretches that end by `limit` in the recording. Returns where the next one
// begins, in the body and in the recording.
simd fn pass_over(part: Excerpt, start: Count, position: Count, limit: Count) -> (Count, Count)
    fails Malformed {
  var at: Count = start, room: Count = limit - position
  while at < part.end {
    header = stretches.read_header(part, at) else break
    if header.count > room { break }
    (at, room) = (header.end, room - header.count)
  }

  (at, limit - room)
}

// Some of a recording's bits. Only the last piece may end partway through a byte.
pub data Piece { bytes: List<u8>, size: Count } where bytes.size == (size + 7) / 8

pub fn Piece.bits(self) -> Bits { Bits { bytes: @bytes, size: @size } }

// Passes the recording to `emit` in pieces. The other cores wait while it's called.
pub fn Packed.play<E>(self, emit: fn(Bits) fails E) {
  for first in 0..@piece_count() by pieces_at_once {
    count = min(@piece_count() - first, pieces_at_once)
    jobs = List.filled_by(count, k => @job(first + k))
    for piece in parallel.map(jobs, job => job.play()) { emit(piece.bits()) }
  }
}

// Does the same while the other cores go on playing. So `emit` can't wait, as a write to a pipe
// might.
pub fn Packed.play_overlapped<E>(self, emit: nonblocking fn(Bits) fails E) {
  pipeline.run(@piece_count(), pieces_at_once, k => @job(k), piece => emit(piece.bits()))
}

fn Packed.piece_count(self) -> Count { @size().ceil_div(@sizes.piece) }

// All that's needed to play one piece.
data Job { part: Excerpt, cursor: Cursor, size: Count }

fn Packed.job(self, piece: Count) -> Job {
  start = piece * @sizes.piece
  end = min(start + @sizes.piece, @size())
  cursor = @cursor_at(start)
  body_end = if end < @size() { @cursor_at(end).body_position() } else { @body.size }
  Job { part: @read_again(cursor.body_position(), body_end), cursor, size: end - start }
}

fn Job.play(self) -> Piece {
  var cursor = @cursor, player = Player.new(), bytes = List<u8>()
  player.play(@part, edit cursor, @size, edit bytes) catch _ { second_reading_failed() }
  Piece { bytes, size: @size }
}

Job is pipeline.Job {
  fn run(self) -> Piece { @play() }
}

// `at` is the start of a piece.
fn Packed.cursor_at(self, at: Count) -> Cursor {
  mark = @index.marks[@index.marks.partition_point(each_mark => each_mark.start <= at) - 1]
  Cursor { ..mark.cursor, offset: at - mark.start }
}

// Reads the blocks that hold these bits of the body, and sees that they're the ones that were
// checked.
fn Packed.read_again(self, start: Count, end: Count) -> Excerpt {
  first = start / @sizes.block
  last = end.ceil_div(@sizes.block)
  part = @body.excerpt(first * @sizes.block, min(last * @sizes.block, @body.size))
  checksum = crc.crc32(@checksums[first], part.bytes_at(part.start, (part.end - part.start) / 8))
  if checksum != @checksums[last] { fail Changed {} }
  part
}

pub fn Packed.each_stretch<E>(self, visit: fn(Stretch) fails E) {
  var at: Count = 0
  while at < @body.size {
    part = @read_again(at, min(at + blocks_per_read * @sizes.block, @body.size))
    while at < part.end {
      next = stretches.read(part, edit at) catch _ { second_reading_failed() }
      visit(next else return)
    }
  }
}

fn second_reading_failed() -> never { panic("a stretch that `open` accepted can't be read again") }
