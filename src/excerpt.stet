// A sequence of bits, held in memory.
//
// It has a margin on either side, so that the hot loops can read whole words and vectors without
// testing for an end. Where a margin lies outside the sequence, its bits mean nothing.
import ./bits { Bits, Count, Width }

pub const margin_bytes = 512

pub type Excerpt { bytes: List<u8>, pub readonly size: Count }
  where bytes.size == (size + 7) / 8 + 2 * margin_bytes

pub fn Excerpt.of(whole: Bits) -> Excerpt {
  margin = [u8(0); margin_bytes]
  Excerpt { bytes: concat([margin, whole.bytes, margin]), size: whole.size }
}

// Returns `count` bytes, from the one that holds bit `at`.
pub inline fn Excerpt.bytes_at(self, at: Int, count: Size) -> [u8] {
  first = (at >> 3) + margin_bytes
  @bytes[first..first + count]
}

// Returns the 64 bits that start at `at`, with the first on top.
pub inline fn Excerpt.word(self, at: Int) -> u64 { bits.shifted_word(@bytes_at(at, 9), at & 7) }

// Returns the `width` bits that start at `at`, as a number whose lowest bit is the last of them.
pub inline fn Excerpt.field(self, at: Int, width: Width) -> u64 {
  claim result.bit_width() <= width

  bits.top_bits(@word(at), width)
}
