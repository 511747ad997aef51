// Lemmas about the bits of words and bytes.
part of bits

pub proof fn same_bits(first: u64, second: u64) {
  require every place in 0..64 { has_bit(first, place) == has_bit(second, place) }

  claim first == second
}

pub proof fn lowest_has_bits(word: u64, width: Int) {
  require 0 <= width <= 64

  claim every place in 0..64 {
    has_bit(lowest(word, width), place) == (place < width and has_bit(word, place))
  }
}

pub proof fn same_low_bits(first: u64, second: u64, width: Int) {
  require 0 <= width <= 64,
    every place in 0..width { has_bit(first, place) == has_bit(second, place) }

  claim lowest(first, width) == lowest(second, width)

  lowest_has_bits(first, width)
}

pub proof fn all_of_it(word: u64, width: Int) {
  require word.bit_width() <= width <= 64

  claim lowest(word, width) == word by bits
}

pub proof fn a_load_has_its_bits(bytes: [u8], first: Int) {
  require 0 <= first, first + 8 <= bytes.size

  claim begins_with(bytes.load_be64(first), 64, bytes, 8 * first)
}

pub proof fn a_slice_has_its_bits(bytes: [u8], first: Int, last: Int) {
  require 0 <= first <= last <= bytes.size

  claim every k in 0..8 * (last - first) {
    bit_at(bytes[first..last], k) == bit_at(bytes, 8 * first + k)
  }
}

proof fn shifted_bytes_have_shifted_bits(source: [u8], shift: Int, target: [u8]) {
  require source.size == target.size + 1, 0 <= shift < 8
  require every at in 0..target.size {
    target[at] == shifted_byte(source[at], source[at + 1], shift)
  }

  claim every k in 0..8 * target.size { bit_at(target, k) == bit_at(source, shift + k) }
}

pub proof fn bytes_are_appended(first: [u8], second: [u8]) {
  claim flags_of(first + second, 0, 8 * (first.size + second.size))
    == flags_of(first, 0, 8 * first.size) + flags_of(second, 0, 8 * second.size)
}

proof fn a_word_is_appended(earlier: [u8], bytes: [u8], word: u64) {
  require bytes.size == earlier.size + 8,
    bytes[..earlier.size] == earlier,
    bytes.load_be64(earlier.size) == word

  claim flags_of(bytes, 0, 8 * bytes.size)
    == flags_of(earlier, 0, 8 * earlier.size) + digits(word, 64)

  a_load_has_its_bits(bytes, earlier.size)
}

proof fn a_field_is_added(pending: u64, size: Int, value: u64, width: Int) {
  require 0 <= size < 64, 0 < width <= 64, every k in size..64 { not has_bit(pending, 63 - k) }

  spec aligned = value <<% (64 - width)
  claim every k in 0..64 {
    has_bit(pending | (aligned >> size), 63 - k)
      == if k < size { has_bit(pending, 63 - k) } else { has_bit(value, width - 1 - (k - size)) }
  }

  claim size == 0 or every k in 0..64 {
    has_bit(aligned <<% (64 - size), 63 - k) == has_bit(value, width - 1 - (k + 64 - size))
  }

  prove every k in 0..64 { has_bit(aligned, 63 - k) == has_bit(value, width - 1 - k) }
  prove every k in 0..64 {
    has_bit(aligned >> size, 63 - k) == has_bit(aligned, 63 - (k - size))
  }

  prove size == 0 or every k in 0..64 {
    has_bit(aligned <<% (64 - size), 63 - k) == has_bit(aligned, 63 - (k + 64 - size))
  }
}

proof fn the_last_bytes(bytes: [u8], pending: u64, last: [u8], size: Int) {
  require 0 <= size < 64, last == pending.be_bytes()[..(size + 7) / 8]

  claim flags_of(bytes + last, 0, 8 * bytes.size + size)
    == flags_of(bytes, 0, 8 * bytes.size) + digits(pending, 64)[..size]

  prove every k in 0..size { bit_at(last, k) == has_bit(pending, 63 - k) }
}

pub proof fn a_number_fits(flags: [Bool]) {
  require flags.size <= 64

  claim number(flags).bit_width() <= flags.size
}

pub proof fn is_the_number(flags: [Bool], value: u64) {
  require value.bit_width() <= flags.size <= 64, flags == digits(value, flags.size)

  claim number(flags) == value

  all_of_it(value, flags.size)
  same_bits(number(flags), value)
}

pub proof fn has_a_leading_one(flags: [Bool], value: u64) {
  require value.bit_width() == flags.size + 1, flags == digits(value, flags.size)

  claim number([true] + flags) == value

  is_the_number([true] + flags, value)
}

pub proof fn digits_join(high: u64, high_width: Int, low: u64, low_width: Int) {
  require 0 <= high_width, low.bit_width() <= low_width < 64, high_width + low_width <= 64

  claim digits((high <<% low_width) | low, high_width + low_width)
    == digits(high, high_width) + digits(low, low_width)

  all_of_it(low, low_width)
  lowest_has_bits(low, low_width)
}
