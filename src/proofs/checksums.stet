// Why `joined` gives the checksum that std's definition does.
part of checksums

spec fn times_x_to_the(polynomial: u32, power: Int) -> u32 {
  Crc.shift_bits(polynomial, generator, power)
}

// Horner's rule, as far as the `count` highest terms of `first`.
spec fn partial_product(first: u32, second: u32, count: Int) -> u32 {
  require count <= 32
  decreases count

  if count <= 0 { return 0 }
  Crc.shift_one_bit(partial_product(first, second, count - 1), generator)
    ^ (if has_bit(first, count - 1) { second } else { 0 })
}

proof fn times_one(first: u32, count: Int) {
  require 1 <= count <= 32

  claim partial_product(first, one, count) == first <<% (32 - count)

  if count > 1 { times_one(first, count - 1) }
}

proof fn times_x_commutes(first: u32, second: u32, count: Int) {
  require 0 <= count <= 32

  claim partial_product(first, Crc.shift_one_bit(second, generator), count)
    == Crc.shift_one_bit(partial_product(first, second, count), generator)

  if count > 0 { times_x_commutes(first, second, count - 1) }
}

proof fn times_a_power(first: u32, power: Int) {
  require power >= 0

  claim partial_product(first, times_x_to_the(one, power), 32) == times_x_to_the(first, power)

  if power == 0 {
    times_one(first, 32)
  } else {
    times_a_power(first, power - 1)
    times_x_commutes(first, times_x_to_the(one, power - 1), 32)
  }
}

// What a checksum starts from is shifted along, whatever the bytes are.
proof fn start_is_shifted(first: u32, bytes: [u8]) {
  claim crc.crc32_of(first, bytes) == times_x_to_the(first, 8 * bytes.size) ^ crc.crc32_of(0, bytes)

  register_is_shifted(first, bytes, bytes.size)
}

proof fn register_is_shifted(first: u32, bytes: [u8], count: Int) {
  require 0 <= count <= bytes.size

  claim Crc.register_after(~first, generator, bytes, count)
    == times_x_to_the(first, 8 * count) ^ Crc.register_after(~u32(0), generator, bytes, count)

  if count > 0 {
    register_is_shifted(first, bytes, count - 1)
    shifted = times_x_to_the(first, 8 * (count - 1))
    rest = Crc.register_after(~u32(0), generator, bytes, count - 1) ^ u32(bytes[count - 1])
    prove Crc.register_after(~first, generator, bytes, count - 1) ^ u32(bytes[count - 1])
      == shifted ^ rest
    crc.shift_bits_xor(shifted, rest, generator, 8)
    crc.shift_bits_add(first, generator, 8 * (count - 1), 8)
  }
}
