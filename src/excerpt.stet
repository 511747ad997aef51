// A part of a long sequence of bits, held in memory. Positions are those of the whole sequence.
//
// It has a margin on either side, so that the hot loops can read whole words and vectors without
// testing for an end. Where a margin lies outside the sequence, its bits mean nothing.
import ./bits { Bits, Count, Flags, Width, Writer }
import ./source { Source }

pub const margin_bytes = 512
pub const margin_bits = 8 * margin_bytes

// It's the bits from `start` up to `end`, of a sequence that has `size`. It may have more of them
// to look at, from `outer_start` up to `outer_end`, and its margins lie beyond those.
pub type Excerpt {
  bytes: List<u8>,
  pub readonly start: Count,
  pub readonly end: Count,
  pub readonly size: Count,
  pub readonly outer_start: Count,
  pub readonly outer_end: Count,
}
  where outer_start <= start <= end <= outer_end <= size,
    bytes.size == (outer_end + 7) / 8 - outer_start / 8 + 2 * margin_bytes

// The bit at this position, which may be in a margin.
pub spec fn Excerpt.bit(self, at: Int) -> Bool {
  bits.bit_at(@bytes, at - 8 * (@outer_start / 8 - margin_bytes))
}

pub spec fn Excerpt.flags(self, start: Int, end: Int) -> [Bool] {
  opaque

  claim result.size == max(end - start, 0)
  claim every k in 0..result.size { result[k] == @bit(start + k) }

  range_list(start, end).map(at => @bit(at))
}

// Whether it's a part of this sequence, margins and all.
pub spec fn Excerpt.shows(self, whole: Flags) -> Bool {
  whole.all.size == @size
    and every at in max(@start - margin_bits, 0)..min(@end + margin_bits, @size) {
      whole.all[at] == @bit(at)
    }
}

// The sequence, if this is all of it.
pub spec fn Excerpt.everything(self) -> Flags { Flags { all: @flags(0, @size) } }

// Whether the top `count` bits of `word` are those that start at `at`.
pub spec fn Excerpt.has_word(self, at: Int, word: u64, count: Int) -> Bool {
  every k in 0..count { has_bit(word, 63 - k) == @bit(at + k) }
}

pub fn Excerpt.of(whole: Bits) -> Excerpt { Excerpt.of_start(whole, whole.size) }

pub fn Excerpt.of_written(take writer: Writer) -> Excerpt {
  claim result.start == 0 and result.end == result.size == writer.size()
  claim result.everything().all == writer.flags()

  size = writer.size()
  bytes = writer.finish()
  Excerpt.of(Bits { bytes, size })
}

// The first bits of a sequence that has `size`.
pub fn Excerpt.of_start(first: Bits, size: Count) -> Excerpt {
  require first.size <= size

  claim result.start == 0 and result.end == first.size and result.size == size
  claim result.flags(0, first.size) == first.flags()

  margin = [u8(0); margin_bytes]
  Excerpt {
    bytes: concat([margin, first.bytes, margin]),
    start: 0,
    end: first.size,
    size,
    outer_start: 0,
    outer_end: first.size,
  }
}

// A sequence of bits that's read from a source when it's needed.
pub data Sequence { source: Source, size: Count } where source.size == (size + 7) / 8

// Its bits, if its source's store has these contents.
pub spec fn Sequence.bits_in(self, contents: [u8]) -> Flags {
  claim result.all.size == @size

  Flags { all: bits.flags_of(contents, 8 * @source.offset, 8 * @source.offset + @size) }
}

pub fn Sequence.of(take source: Source) -> Sequence {
  size = 8 * source.size
  Sequence { source, size }
}

// The cores take a sequence's parts from `cores.fold`. A proof that they don't panic isn't told
// which parts that hands out, or in what order, so they check.
pub fn parts_were_mixed_up() -> never { panic("the cores mixed up the parts of a file") }

pub fn Sequence.excerpt(
  self,
  start: Count,
  end: Count,
  look_back: Count = 0,
  look_ahead: Count = 0,
) -> Excerpt {
  require start <= end <= @size

  claim if succeeds {
    result.start == start and result.end == end and result.size == @size
  }

  claim every contents: List<u8> {
    if succeeds and source.reads_agree_with(contents) {
      appears_at(contents, result.own_bytes(), @source.offset + start / 8)
        and result.shows(@bits_in(contents))
    }
  }

  (outer_start, outer_end) = (max(start - look_back, 0), min(end + look_ahead, @size))
  first = outer_start / 8 - margin_bytes
  last = (outer_end + 7) / 8 + margin_bytes
  var bytes = @source.read(max(first, 0), min(last, @source.size))
  if first < 0 { bytes = List.filled(-first, u8(0)) + bytes }
  bytes.grow_to(last - first, 0)
  Excerpt { bytes, start, end, size: @size, outer_start, outer_end }
}

// Returns `count` bytes, from the one that holds bit `at`.
pub inline fn Excerpt.bytes_at(self, at: Int, count: Size) -> [u8] {
  claim result.size == count
  claim every k in 0..8 * count { bits.bit_at(result, k) == @bit(8 * (at >> 3) + k) }

  first = (at >> 3) - ((@outer_start >> 3) - margin_bytes)
  @bytes[first..first + count]
}

pub spec fn Excerpt.is_whole_bytes(self) -> Bool { @start % 8 == 0 and @end % 8 == 0 }

// Returns the bytes that hold its bits, without the margins.
pub fn Excerpt.own_bytes(self) -> [u8] {
  first = @outer_start / 8 - margin_bytes
  @bytes[@start / 8 - first..(@end + 7) / 8 - first]
}

// Returns the 64 bits that start at `at`, with the first on top.
pub inline fn Excerpt.word(self, at: Int) -> u64 {
  claim @has_word(at, result, 64)

  bits.shifted_word(@bytes_at(at, 9), at & 7)
}

pub const short_word_size = 57

// Like `word`, and quicker, but only the first `short_word_size` bits are sure to be there.
pub inline fn Excerpt.short_word(self, at: Int) -> u64 {
  claim @has_word(at, result, short_word_size)

  bytes = @bytes_at(at, 8)
  proof bits.a_load_has_its_bits(bytes, 0)
  bytes.load_be64(0) <<% (at & 7)
}

// Returns the `width` bits that start at `at`, as a number whose lowest bit is the last of them.
pub inline fn Excerpt.field(self, at: Int, width: Width) -> u64 {
  claim result.bit_width() <= width and bits.digits(result, width) == @flags(at, at + width)

  bits.top_bits(@word(at), width)
}

// Appends the bits from `start` up to `end`.
pub inline fn Excerpt.copy_to(self, edit writer: Writer, start: Count, end: Count) {
  require start <= end

  claim writer.size() == old writer.size() + (end - start)
  claim writer.flags() == old writer.flags() + @flags(start, end)

  if end - start <= 64 { return writer.put(@field(start, end - start), end - start) }
  bytes = @bytes_at(start, (end + 7) / 8 - start / 8)
  writer.put_range(Bits.of(bytes), start % 8, start % 8 + (end - start))
}

// Whether the bits that start at `at` are the same as those of `other`, less its first `lead`.
pub fn Excerpt.has_at(self, at: Count, other: Bits, lead: Count = 0) -> Bool {
  require lead <= other.size
  proved require @start <= at and at + (other.size - lead) <= @end + margin_bits / 2

  claim never panics
  claim if result {
    at + other.size - lead <= @size
      and every k in lead..other.size { bits.bit_at(other.bytes, k) == @bit(at - lead + k) }
  }

  if other.size - lead > @size - at { return false }

  // The bits on either side of the other's whole bytes are compared as numbers.
  first = min(lead.round_up(8), other.size)
  last = max(other.size.round_down(8), first)
  whole = other.bytes[first / 8..last / 8]
  shifted = at - lead + first
  @field(at, first - lead) == other.field(lead, first - lead)
    and bits.is_shifted(@bytes_at(shifted, whole.size + 1), shifted % 8, whole)
    and @field(at - lead + last, other.size - last) == other.field(last, other.size - last)
}
