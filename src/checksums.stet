// Arithmetic on CRC-32s. Each is a polynomial over GF(2), with its constant term in the top bit.

const generator: u32 = 0xedb8_8320
const x_to_the_8: u32 = 1 << 23

// Returns the checksum of two series of bytes, one after the other, from the checksum of each. Each
// byte of the second multiplies the first's by x^8.
pub fn joined(first: u32, second: u32, second_size: Size) -> u32 {
  var shifted = first, factor = x_to_the_8
  for digit in 0..u64(second_size).bit_width() {
    if (second_size >> digit) & 1 == 1 { shifted = times(shifted, factor) }
    factor = times(factor, factor)
  }

  shifted ^ second
}

fn times(first: u32, second: u32) -> u32 {
  var product = u32(0)
  for k in 0..32 {
    product = (product >> 1) ^ ((product & 1) * generator) ^ (((first >> k) & 1) * second)
  }

  product
}
