import random
import ./plain
import ./samples

test "an excerpt has the sequence's bits, in its margins too" (first: u16, second: u16) {
  var rng = random.new(1)
  bytes = rng.bytes(8192)
  whole = Bits.of(bytes)
  part = Sequence.of(Source.of(bytes)).excerpt(min(first, second), max(first, second))
  lowest = max(part.start - 8 * margin_bytes, 0)
  highest = min(part.end + 8 * margin_bytes - 72, whole.size - 64)
  for at in [lowest, min(part.start, highest), highest] {
    expect part.word(at) == whole.field(at, 64)
  }
}

test "a piece is compared up to its last bit, and no further" {
  whole = Excerpt.of(Bits { bytes: [1, 2, 0b1010_1111], size: 20 })
  expect whole.has_at(8, Bits { bytes: [2, 0b1010_0000], size: 12 })
  expect not whole.has_at(8, Bits { bytes: [2, 0b1011_0000], size: 12 })
  expect not whole.has_at(8, Bits { bytes: [3, 0b1010_0000], size: 12 })
  expect not whole.has_at(8, Bits { bytes: [2, 0b1010_1000], size: 13 })
}

test "every bit is compared, at any alignment" (at: u8, lead: u8, size: u8) {
  var rng = random.new(2)
  flags = samples.noise(edit rng, 512)
  whole = samples.excerpt_of(flags)
  other = samples.noise(edit rng, lead % 20) + flags[at..Int(at) + size]
  for flipped in 0..other.size {
    var changed = copy other
    changed[flipped] = not changed[flipped]
    bytes = plain.to_bytes(changed)
    expect whole.has_at(at, Bits { bytes, size: other.size }, lead % 20) == (flipped < lead % 20)
  }
}
