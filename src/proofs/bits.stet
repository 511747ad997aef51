// Lemmas about the bits of words and bytes.
part of bits

pub proof fn same_bits(first: u64, second: u64) {
  require every place in 0..64 { has_bit(first, place) == has_bit(second, place) }

  claim first == second
}

pub proof fn lowest_has_bits(word: u64, width: Int) {
  require 0 <= width <= 64

  claim every place in 0..64 {
    has_bit(lowest(word, width), place) == (place < width and has_bit(word, place))
  }
}

pub proof fn same_low_bits(first: u64, second: u64, width: Int) {
  require 0 <= width <= 64,
    every place in 0..width { has_bit(first, place) == has_bit(second, place) }

  claim lowest(first, width) == lowest(second, width)

  lowest_has_bits(first, width)
  lowest_has_bits(second, width)
  same_bits(lowest(first, width), lowest(second, width))
}

pub proof fn all_of_it(word: u64, width: Int) {
  require word.bit_width() <= width <= 64

  claim lowest(word, width) == word by bits
}

pub proof fn a_load_has_its_bits(bytes: [u8], first: Int) {
  require 0 <= first, first + 8 <= bytes.size

  claim begins_with(bytes.load_be64(first), 64, bytes, 8 * first)
}

pub proof fn a_slice_has_its_bits(bytes: [u8], first: Int, last: Int) {
  require 0 <= first <= last <= bytes.size

  claim every k in 0..8 * (last - first) {
    bit_at(bytes[first..last], k) == bit_at(bytes, 8 * first + k)
  }
}
