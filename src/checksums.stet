// Arithmetic on CRC-32s. Each is a polynomial over GF(2), with its constant term in the top bit.
part proofs/checksums

import crc { Crc }

const generator: u32 = 0xedb8_8320
const one: u32 = 1 << 31
const x_to_the_8: u32 = one >> 8

// Returns the checksum of two series of bytes, one after the other, from the checksum of each. Each
// byte of the second multiplies the first's by x^8. Only proofs need the second's `bytes`.
pub fn joined(first: u32, second: u32, second_size: Size, bytes: ProofOnly<List<u8>>) -> u32 {
  proved require second == crc.crc32_of(0, bytes) and second_size == bytes.size

  claim never panics
  claim terminates
  claim result == crc.crc32_of(first, bytes)

  var shifted = first, factor = x_to_the_8, left: Size = second_size
  spec var step = 8, done = 0
  while left > 0 {
    invariant step > 0 and done >= 0 and done + left * step == 8 * second_size
    invariant shifted == times_x_to_the(first, done) and factor == times_x_to_the(one, step)

    proof {
      times_a_power(shifted, step)
      times_a_power(factor, step)
      crc.shift_bits_add(first, generator, done, step)
      crc.shift_bits_add(one, generator, step, step)
    }

    if left % 2 == 1 {
      shifted = times(shifted, factor)
      spec done += step
    }

    factor = times(factor, factor)
    spec step *= 2
    left /= 2
  }

  proof start_is_shifted(first, bytes)
  shifted ^ second
}

fn times(first: u32, second: u32) -> u32 {
  claim result == partial_product(first, second, 32)

  var product = u32(0)
  for k in 0..32 {
    invariant product == partial_product(first, second, k)

    product = (product >> 1) ^ ((product & 1) * generator) ^ (((first >> k) & 1) * second)
  }

  product
}
