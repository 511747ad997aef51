import random
import ./envelope
import ./plain
import ./samples { packed, packed_bytes, unpacked }
import ./unpacking

fn open(file: [u8]) -> unpacking.Packed { unpacking.open(Source.of(file)) }

test "a mix of registers, runs and noise comes back exactly" (parts: List<samples.Part>) {
  flags = samples.recording_of(parts)
  file = packed(flags)
  expect open(file).size() == flags.size
  expect unpacked(file) == flags
  expect plain.unpack_body(envelope.open(file)) == flags
  expect envelope.open(file) == plain.pack_body(flags)
}

test "each kind of recording is cut where the plain version cuts it" (
  kind: samples.Kind,
  seed: u16,
  size: u16,
) {
  flags = samples.of_kind(kind, seed, size)
  file = packed(flags)
  expect envelope.open(file) == plain.pack_body(flags)
  expect unpacked(file) == flags
}

test "silence and noise of every small size come back exactly" {
  var rng = random.new(1)
  for size in 0..300 {
    silence = List.filled(size, false)
    noise = samples.noise(edit rng, size)
    expect unpacked(packed(silence)) == silence
    expect unpacked(packed(noise)) == noise
    expect packed(noise).size <= (size + 7) / 8 + 12
  }
}

test "the bits after a recording's end don't affect its file" {
  expect packed_bytes([0, 0, 0, 0b0001_1111], 27) == packed(List.filled(27, false))
}

test "a recording of several pieces comes back exactly" {
  var rng = random.new(2)
  bytes = rng.bytes(200_000) + List.filled(140_000, u8(0x5c)) + rng.bytes(3)
  file = packed_bytes(bytes, 8 * bytes.size)
  expect file.size < 200_040

  piece_bytes = 1 << 16
  var pieces = List<List<u8>>()
  sizes = unpacking.Sizes { piece: 8 * piece_bytes }
  unpacking.open(Source.of(file), sizes).play(piece => pieces.push(piece.bytes))
  expect pieces.join([]) == bytes
  expect pieces.all(piece => piece.size <= 2 * piece_bytes)
}

test "a long stretch of a full word's register takes 29 bytes" {
  expect packed(plain.play(0xd800_0000_0000_0000, 12_345, 10_001)).size == 29
}

test "the cuts don't depend on the size of the pieces" (
  kind: samples.Kind,
  seed: u16,
  size: u16,
  piece: u16,
  step: u16,
) {
  flags = samples.of_kind(kind, seed, size / 2)
  expect packed(flags, Sizes { piece: 100 + piece % 8000, step: 50 + step % 3000 }) == packed(flags)
}

test "with tiny pieces, the cuts are still those of the plain version" (
  parts: List<samples.Part>,
  piece: u8,
  step: u8,
) {
  flags = samples.recording_of(parts)
  sizes = Sizes { piece: 1 + Int(piece), step: 1 + Int(step) }
  expect envelope.open(packed(flags, sizes)) == plain.pack_body(flags)
}

test "the real search follows a draft's survey through noise" {
  var rng = random.new(3), bytes = List<u8>()
  for seed in 0..3 {
    bytes += rng.bytes(60_000) + plain.to_bytes(samples.of_kind(:barely_worth_it, seed, 20_000))
  }

  size = 8 * bytes.size
  expect packed_bytes(bytes, size, Sizes { piece: 8 * 70_000 }) == packed_bytes(bytes, size)
}

test "whatever a recording holds, it grows by only a few bytes" (
  parts: List<samples.Part>,
  kind: samples.Kind,
  seed: u16,
  size: u8,
) {
  flags = samples.recording_of(parts) + samples.of_kind(kind, seed, 10 * Int(size))
  expect packed(flags).size <= (flags.size + 7) / 8 + 27
}

test "samples give the size of a mixed body to within a tenth" {
  flags = samples.Kind.all.flat_map(kind => samples.of_kind(kind, 1, 100_000))
  recording = Sequence.of(Source.of(plain.to_bytes(flags)))
  actual = packed(flags).size
  expect (estimated_body_size(recording, 5 * samples.Kind.all.size, 10_000) - actual).abs()
    < actual / 10
}
