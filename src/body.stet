// Joins the parts of a packed file's body, in order, and checks each as it's added.
import ./bits { Bits, Count, Writer }
import ./excerpt { Excerpt, Sequence }
import ./sealer { Sealer }
import ./section { Mismatch, Section }
import ./stretches

// This many kept bits are copied at a time.
const piece_size = 8 << 16

// It has the recording up to `done`. The bits that don't yet fill a byte are the lowest of `tail`.
pub type Body {
  pub readonly sealer: Sealer,
  pub readonly done: Count = 0,
  tail: u64 = 0,
  tail_size: Int = 0,
} where 0 <= tail_size < 8
  claim @tail.bit_width() <= @tail_size

// The number of bits that have been written.
pub spec fn Body.size(self) -> Int { 8 * @sealer.size + @tail_size }

pub fn Body.new(take sealer: Sealer) -> Body { Body { sealer } }

pub fn Body.add(edit self, section: Section) {
  claim never panics except [sealer.too_large_to_count]
  claim @done == if succeeds { section.end } else { old @done }
  claim if succeeds {
    section.start == old @done and @size() == old @size() + section.packed_size()
  }

  claim if succeeds { @sealer.goes_where(old @sealer) }

  if section.start != @done { fail Mismatch {} }
  @append(section.body, section.first, section.body.size)
  @done = section.end
}

// Keeps the recording as it is, from `done` up to `end`. That can be any amount, so it's copied a
// piece at a time, and not made into a Section.
pub fn Body.keep(edit self, recording: Sequence, end: Count) {
  require @done <= end <= recording.size

  claim never panics except [sealer.too_large_to_count]
  claim @done == if succeeds { end } else { old @done }
  claim if succeeds {
    @size() == old @size() + stretches.kept_size(end - old @done)
  }

  claim if succeeds { @sealer.goes_where(old @sealer) }

  if end == @done { return }
  var writer = Writer.new()
  stretches.put_kept_header(edit writer, end - @done)
  size = writer.size()
  bytes = writer.finish()
  header = Excerpt.of_start(Bits { bytes, size }, size + (end - @done))
  var at: Count = 0
  found = stretches.read(header, edit at) catch _ { none }
  if found != :kept(stretches.Kept { start: size, count: end - @done }) { fail Mismatch {} }

  @append(header, 0, size)
  var start = @done
  while start < end {
    invariant @done == old @done <= start <= end and @sealer.goes_where(old @sealer)
    invariant @size() == old @size() + size + (start - @done)

    piece = recording.excerpt(start, min(start + piece_size, end))
    @append(piece, piece.start, piece.end)
    start = piece.end
  }

  @done = end
}

// Copies the bits from `start` up to `end`, and compares the copy with them.
fn Body.append(edit self, source: Excerpt, start: Count, end: Count) {
  proved require source.start <= start <= end <= source.end

  claim never panics except [sealer.too_large_to_count]
  claim @done == old @done
  claim if succeeds {
    @size() == old @size() + (end - start) and @sealer.goes_where(old @sealer)
  }

  var writer = Writer.new()
  writer.put(@tail, @tail_size)
  source.copy_to(edit writer, start, end)
  size = writer.size()
  bytes = writer.finish()

  joined = Bits { bytes, size }
  is_intact = size == @tail_size + (end - start)
    and joined.field(0, @tail_size) == @tail
    and source.has_at(start, joined, @tail_size)
  if not is_intact { fail Mismatch {} }

  @sealer.add(bytes[..size / 8])
  @tail_size = size % 8
  @tail = joined.field(size - @tail_size, @tail_size)
}

// Fills the last byte with zeros.
pub fn Body.finish(take self) -> Sealer {
  claim never panics except [sealer.too_large_to_count]
  claim if succeeds {
    result.size == (@size() + 7) / 8 and result.goes_where(@sealer)
  }

  var filled = take @sealer
  if @tail_size > 0 { filled.add([u8(@tail << (8 - @tail_size))]) }
  filled
}
