// A part of a long sequence of bits, held in memory. Positions are those of the whole sequence.
//
// It has a margin on either side, so that the hot loops can read whole words and vectors without
// testing for an end. Where a margin lies outside the sequence, its bits mean nothing.
import ./bits { Bits, Count, Width }
import ./source { Source }

pub const margin_bytes = 512

// It's the bits from `start` up to `end`, of a sequence that has `size`.
pub type Excerpt {
  bytes: List<u8>,
  pub readonly start: Count,
  pub readonly end: Count,
  pub readonly size: Count,
} where start <= end <= size, bytes.size == (end + 7) / 8 - start / 8 + 2 * margin_bytes

pub fn Excerpt.of(whole: Bits) -> Excerpt {
  margin = [u8(0); margin_bytes]
  Excerpt {
    bytes: concat([margin, whole.bytes, margin]),
    start: 0,
    end: whole.size,
    size: whole.size,
  }
}

// A sequence of bits that's read from a source when it's needed.
pub data Sequence { source: Source, size: Count } where source.size == (size + 7) / 8

pub fn Sequence.of(take source: Source) -> Sequence {
  size = 8 * source.size
  Sequence { source, size }
}

pub fn Sequence.excerpt(self, start: Count, end: Count) -> Excerpt {
  require start <= end <= @size

  first = start / 8 - margin_bytes
  last = (end + 7) / 8 + margin_bytes
  var bytes = @source.read(max(first, 0), min(last, @source.size))
  if first < 0 { bytes = List.filled(-first, u8(0)) + bytes }
  bytes.grow_to(last - first, 0)
  Excerpt { bytes, start, end, size: @size }
}

// Returns `count` bytes, from the one that holds bit `at`.
pub inline fn Excerpt.bytes_at(self, at: Int, count: Size) -> [u8] {
  first = (at >> 3) - ((@start >> 3) - margin_bytes)
  @bytes[first..first + count]
}

// Returns the 64 bits that start at `at`, with the first on top.
pub inline fn Excerpt.word(self, at: Int) -> u64 { bits.shifted_word(@bytes_at(at, 9), at & 7) }

// Returns the `width` bits that start at `at`, as a number whose lowest bit is the last of them.
pub inline fn Excerpt.field(self, at: Int, width: Width) -> u64 {
  claim result.bit_width() <= width

  bits.top_bits(@word(at), width)
}
