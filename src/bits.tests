import random
import ./plain

test "the first bit is the highest of the first byte" {
  bytes: List<u8> = [0b1010_0000, 0xff]
  expect Bits.of(bytes).bit(0) == 1 and Bits.of(bytes).bit(1) == 0
  expect Bits.of(bytes).field(2, 8) == 0b1000_0011
}

test "a field of any width can be read at any position" {
  var rng = random.new(1)
  bytes = rng.bytes(20)
  flags = plain.from_bytes(bytes)
  for width in 0..=64 {
    for at in 0..=flags.size - width {
      expect Bits.of(bytes).field(at, width) == plain.to_number(flags[at..at + width])
    }
  }
}

test "a writer joins the low bits of its values" (fields: List<(u64, Width)>) {
  var writer = Writer.new(), expected = List<Bool>()
  for (value, width) in fields {
    writer.put(value, width)
    expected += plain.from_number(value, width)
  }

  expect writer.finish() == plain.to_bytes(expected)
}

test "a range is copied at any alignment" (lead: Width, start: u8, size: u16) {
  var rng = random.new(2), writer = Writer.new()
  bytes = rng.bytes(160)
  end = Int(start) + size % 1000
  writer.put(0, lead)
  writer.put_range(Bits.of(bytes), start, end)
  expected = List.filled(lead, false) + plain.from_bytes(bytes)[start..end]
  expect writer.finish() == plain.to_bytes(expected)
}
