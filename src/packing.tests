import random
import ./plain
import ./samples

fn packed(flags: [Bool]) -> List<u8> {
  bytes = plain.to_bytes(flags)
  pack(Bits { bytes, size: flags.size })
}

fn open(file: [u8]) -> unpacking.Packed { unpacking.open(Source.of(file)) }

fn unpacked(file: [u8]) -> List<Bool> {
  var flags = List<Bool>()
  open(file).play(piece => { flags += plain.from_bytes(piece.bytes)[..piece.size] })
  flags
}

test "a mix of registers, runs and noise comes back exactly" (parts: List<samples.Part>) {
  flags = samples.recording_of(parts)
  file = packed(flags)
  expect open(file).size() == flags.size
  expect unpacked(file) == flags
  expect plain.unpack_body(envelope.open(file)) == flags
  expect envelope.open(file) == plain.pack_body(flags)
}

test "each kind of recording is cut where the plain version cuts it" (
  kind: samples.Kind,
  seed: u16,
  size: u16,
) {
  flags = samples.of_kind(kind, seed, size)
  file = packed(flags)
  expect envelope.open(file) == plain.pack_body(flags)
  expect unpacked(file) == flags
}

test "silence and noise of every small size come back exactly" {
  var rng = random.new(1)
  for size in 0..300 {
    silence = List.filled(size, false)
    noise = List.filled_by(size, _ => rng.chance(0.5))
    expect unpacked(packed(silence)) == silence
    expect unpacked(packed(noise)) == noise
    expect packed(noise).size <= (size + 7) / 8 + 12
  }
}

test "the bits after a recording's end don't affect its file" {
  expect pack(Bits { bytes: [0, 0, 0, 0b0001_1111], size: 27 }) == packed(List.filled(27, false))
}

test "a recording of several pieces comes back exactly" {
  var rng = random.new(2)
  bytes = rng.bytes(200_000) + List.filled(140_000, u8(0x5c)) + rng.bytes(3)
  file = pack(Bits.of(bytes))
  expect file.size < 200_040

  var pieces = List<List<u8>>()
  sizes = unpacking.Sizes { piece: 8 * bits.piece_bytes }
  unpacking.open(Source.of(file), sizes).play(piece => pieces.push(piece.bytes))
  expect pieces.join([]) == bytes
  expect pieces.all(piece => piece.size <= 2 * bits.piece_bytes)
}

test "a long stretch of a full word's register takes 29 bytes" {
  expect packed(plain.play(0xd800_0000_0000_0000, 12_345, 10_001)).size == 29
}

test "the check before saving rejects a file that plays anything else" {
  file = pack(Bits { bytes: [1, 0], size: 12 })
  expect plays_back(file, Bits { bytes: [1, 0], size: 12 })
  expect not plays_back(file, Bits { bytes: [1, 0], size: each(11, 13) })
  expect not plays_back(file, Bits { bytes: [1, 0x10], size: 12 })
  expect not plays_back(file[1..], Bits { bytes: [1, 0], size: 12 })
}
