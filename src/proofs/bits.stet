// Lemmas about the bits of words and bytes.
part of bits

pub proof fn same_bits(first: u64, second: u64) {
  require every place in 0..64 { has_bit(first, place) == has_bit(second, place) }

  claim first == second
}

pub proof fn lowest_has_bits(word: u64, width: Int) {
  require 0 <= width <= 64

  claim every place in 0..64 {
    has_bit(lowest(word, width), place) == (place < width and has_bit(word, place))
  }
}

pub proof fn same_low_bits(first: u64, second: u64, width: Int) {
  require 0 <= width <= 64,
    every place in 0..width { has_bit(first, place) == has_bit(second, place) }

  claim lowest(first, width) == lowest(second, width)

  lowest_has_bits(first, width)
  lowest_has_bits(second, width)
  same_bits(lowest(first, width), lowest(second, width))
}

pub proof fn all_of_it(word: u64, width: Int) {
  require word.bit_width() <= width <= 64

  claim lowest(word, width) == word by bits
}
