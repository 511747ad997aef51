// Joins the parts of a packed file's body, in order, and checks each as it's added.
import ./bits { Bits, Count, Flags, Writer }
import ./excerpt { Excerpt, Sequence }
import ./meaning
import ./sealer { Sealer }
import ./section { Mismatch, Section }
import ./source
import ./stretches

// This many kept bits are copied at a time.
const piece_size = 8 << 16

// It has the recording up to `done`. The bits that don't yet fill a byte are the lowest of `tail`.
pub type Body {
  pub readonly sealer: Sealer,
  pub readonly done: Count = 0,
  tail: u64 = 0,
  tail_size: Int = 0,
} where 0 <= tail_size < 8
  claim @tail.bit_width() <= @tail_size

// The number of bits that have been written.
pub spec fn Body.size(self) -> Int { 8 * @sealer.size + @tail_size }

spec fn Body.flags(self) -> [Bool] {
  bits.flags_of(@sealer.body, 0, 8 * @sealer.size) + bits.digits(@tail, @tail_size)
}

// Whether what has been written plays this recording up to `done`.
pub spec fn Body.is_of(self, recording: Flags) -> Bool {
  opaque
  @done <= recording.all.size and meaning.plays(@flags(), recording.all[..@done])
}

pub fn Body.new(take empty: Sealer) -> Body {
  proved require empty.size == 0

  claim result.size() == 0 and result.done == 0 and result.sealer.goes_where(empty)
  claim every recording: Flags { result.is_of(recording) }

  Body { sealer: empty }
}

// Stretches that play the next part of the recording have been added.
proof fn goes_on(earlier: Body, later: Body, added: [Bool], recording: Flags) {
  claim if earlier.is_of(recording)
      and earlier.done <= later.done <= recording.all.size
      and later.flags() == earlier.flags() + added
      and meaning.plays(added, recording.all[earlier.done..later.done]) {
    later.is_of(recording)
  } by {
    meaning.stretches_join(earlier.flags(), added)
  }
}

pub fn Body.add(edit self, section: Section) {
  claim never panics except [sealer.too_large_to_count]
  claim @done == if succeeds { section.end } else { old @done }
  claim if succeeds {
    section.start == old @done and @size() == old @size() + section.packed_size()
  }

  claim if succeeds { @sealer.goes_where(old @sealer) }
  claim every whole: Flags {
    if succeeds and (old self).is_of(whole) and section.is_of(whole) { @is_of(whole) }
  }

  if section.start != @done { fail Mismatch {} }
  @append(section.body, section.first, section.body.size)
  @done = section.end
  prove every whole: Flags {
    if (old self).is_of(whole) and section.is_of(whole) { @is_of(whole) }
  } by {
    goes_on(old self, self, section.flags(), whole)
  }
}

// Keeps the recording as it is, from `done` up to `end`. That can be any amount, so it's copied a
// piece at a time, and not made into a Section.
pub fn Body.keep(edit self, recording: Sequence, end: Count) {
  require @done <= end <= recording.size

  claim never panics except [sealer.too_large_to_count]
  claim @done == if succeeds { end } else { old @done }
  claim if succeeds {
    @size() == old @size() + stretches.kept_size(end - old @done)
  }

  claim if succeeds { @sealer.goes_where(old @sealer) }
  claim every contents: List<u8> {
    if succeeds
        and source.reads_agree_with(contents)
        and (old self).is_of(recording.bits_in(contents)) {
      @is_of(recording.bits_in(contents))
    }
  }

  if end == @done { return }
  var writer = Writer.new()
  stretches.put_kept_header(edit writer, end - @done)
  size = writer.size()
  bytes = writer.finish()
  header = Excerpt.of_start(Bits { bytes, size }, size + (end - @done))
  var at: Count = 0
  found = stretches.read(header, edit at) catch _ { none }
  if found != :kept(stretches.Kept { start: size, count: end - @done }) { fail Mismatch {} }

  @append(header, 0, size)
  var start = @done
  spec var kept: List<Bool> = []
  spec header_flags = stretches.kept_header_flags(end - @done)
  while start < end {
    invariant kept.size == start - @done and @flags() == (old self).flags() + (header_flags + kept)
    invariant every contents: List<u8> {
      if source.reads_agree_with(contents) { kept == recording.bits_in(contents).all[@done..start] }
    }

    piece = recording.excerpt(start, min(start + piece_size, end))
    @append(piece, piece.start, piece.end)
    spec kept += piece.flags(start, piece.end)
    start = piece.end
  }

  proof {
    stretches.kept_bits_parse(end - @done, kept)
    meaning.a_single_stretch(header_flags + kept, :kept(kept))
  }

  @done = end
  prove every contents: List<u8> {
    if source.reads_agree_with(contents) and (old self).is_of(recording.bits_in(contents)) {
      @is_of(recording.bits_in(contents))
    }
  } by {
    goes_on(old self, self, header_flags + kept, recording.bits_in(contents))
  }
}

// Copies the bits from `start` up to `end`, and compares the copy with them.
fn Body.append(edit self, from: Excerpt, start: Count, end: Count) {
  proved require from.start <= start <= end <= from.end

  claim never panics except [sealer.too_large_to_count]
  claim @done == old @done
  claim if succeeds { @flags() == (old self).flags() + from.flags(start, end) }
  claim if succeeds {
    @size() == old @size() + (end - start) and @sealer.goes_where(old @sealer)
  }

  var writer = Writer.new()
  writer.put(@tail, @tail_size)
  from.copy_to(edit writer, start, end)
  size = writer.size()
  bytes = writer.finish()

  joined = Bits { bytes, size }
  is_intact = size == @tail_size + (end - start)
    and joined.field(0, @tail_size) == @tail
    and from.has_at(start, joined, @tail_size)
  if not is_intact { fail Mismatch {} }

  proof bits.bytes_are_appended(@sealer.body, bytes[..size / 8])

  @sealer.add(bytes[..size / 8])
  @tail_size = size % 8
  @tail = joined.field(size - @tail_size, @tail_size)
}

// Fills the last byte with zeros.
pub fn Body.finish(take self) -> Sealer {
  claim never panics except [sealer.too_large_to_count]
  claim if succeeds {
    result.size == (@size() + 7) / 8 and result.goes_where(@sealer)
  }

  claim every whole: Flags {
    if succeeds and @is_of(whole) and @done == whole.all.size {
      meaning.is_body_for(result.body, whole.all)
    }
  }

  spec (written, tail) = (@flags(), bits.digits(@tail, @tail_size))
  spec padding = bits.zeros((8 - @tail_size) % 8)
  var filled = take @sealer
  if @tail_size > 0 {
    last = u8(@tail << (8 - @tail_size))
    proof bits.bytes_are_appended(filled.body, [last])
    prove bits.flags_of([last], 0, 8) == tail + padding
    filled.add([last])
  }

  proof {
    if meaning.leftover(written).is_empty() { meaning.stretches_join(written, padding) }
  }

  filled
}
