test "joining checksums is the same as joining their bytes" (
  first: List<u8>,
  second: List<u8>,
  zeros: u16,
) {
  rest = second + List.filled(zeros, u8(0))
  expect joined(crc.crc32(0, first), crc.crc32(0, rest), rest.size, proof_only(rest))
    == crc.crc32(0, first + rest)
}
