import io
import system { FakeDisk }
import tasks
import ./bits { Writer }
import ./plain
import ./register { Register }
import ./samples { flags_of, unpacked }
import ./stretches { Played }

fn small(piece: u8, block: u8) -> Sizes {
  Sizes { piece: 8 * (1 + Int(piece)), block: 8 * (1 + block % 8) }
}

test "a recording comes back the same in pieces of any size" (
  parts: List<samples.Part>,
  piece: u8,
  block: u8,
) {
  flags = samples.recording_of(parts)
  file = envelope.seal(plain.pack_body(flags))
  expect unpacked(file, small(piece, block)) == flags

  packed = open(Source.of(file), small(piece, block))
  var collected = List<Bool>()
  packed.play_overlapped(played => { collected += flags_of(played) })
  expect collected == flags

  var size = 0
  packed.each_stretch((start, stretch) => {
    expect start == size
    size += stretch.count()
  })

  expect size == flags.size
}

fn refusal_of_whole(file: [u8]) -> envelope.Refusal? {
  _ = envelope.open(file) catch refusal { return refusal }
  none
}

test "a file that's read in pieces is refused for the same reason as a whole one" (
  parts: List<samples.Part>,
  at: u16,
  flipped: u8,
  cut: Bool,
) {
  var file = envelope.seal(plain.pack_body(samples.recording_of(parts)))
  place = Int(at) % file.size
  if cut { file.truncate(place) } else { file[place] ^= max(flipped, 1) }
  expected = refusal_of_whole(file) else panic("the damage should show")
  _ = open(Source.of(file), small(0, 0)) catch envelope.Refusal(refusal) {
    expect refusal == expected
    return
  }

  panic("the file was accepted")
}

test "a body that changes after it has been checked isn't played" {
  body = plain.pack_body(samples.of_kind(:registers, 1, 5000))
  var packed = open(Source.of(envelope.seal(body)), small(20, 7)), changed = copy body

  // The first stretch isn't read again to be played, since the first reading kept it.
  changed[each(30, body.size / 2, body.size - 1)] ^= 1
  packed.body = Sequence.of(Source.of(changed))
  expect packed.play(_ => {}) fails Changed {}
  expect packed.each_stretch((_, _) => {}) fails Changed {}
}

test "a change that keeps each block's checksum is reported if it breaks the format" {
  body = plain.pack_body(samples.of_kind(:registers, 1, 5000))
  var packed = open(Source.of(envelope.seal(body)), small(20, 7))

  // This reads as a kept stretch that's far too long, and as a silence that is.
  forged = each([u8(0xfe), 0x80], [u8(0), 0xf0]) + List.filled(body.size - 2, u8(0xfe))
  packed.body = Sequence.of(Source.of(forged))
  packed.block_checksums = checksums_of_blocks(Excerpt.of(Bits.of(forged)), packed.sizes)
  expect packed.play(_ => {}) fails Changed {}
  expect packed.play_overlapped(_ => {}) fails Changed {}
  expect packed.each_stretch((_, _) => {}) fails Changed {}
}

test "a file that's written to before it has been checked is refused"
    with Fs, Disk, FileInfo, FileControl = FakeDisk.new() {
  file = envelope.seal(plain.pack_body(samples.of_kind(:static, 1, 8 * 66_000)))
  io.save("packed", file)
  opened = Source.open("packed")
  _ = tasks.sleep(1s)
  io.open_to_write("packed").write_at(100, file[100..200])
  expect open(opened) fails Changed {}
}

test "stretches that add up to more than any recording are refused" {
  longest = Played { register: Register { taps: 0, state: 0 }, count: bits.max_count }
  var body = Writer.new()
  stretches.put_played(edit body, longest)
  stretches.put_played(edit body, longest)
  file = envelope.seal(body.finish())
  expect open(Source.of(file)) fails Malformed { at: 72 }
}

// Damage seldom gets past the checksum, so these bodies are given a correct one.
test "any body is either refused or played at the size that it states" (body: List<u8>) {
  file = envelope.seal(body)
  size = open(Source.of(file)).size() catch Malformed(_) { return }
  if size <= 10_000 {
    expect unpacked(file) == plain.unpack_body(body) and unpacked(file).size == size
  }
}

// Random bytes are seldom a body at all, so these start from a real one.
test "a forged body is refused, or played as the plain version plays it, in pieces of any size" (
  parts: List<samples.Part>,
  flips: List<u16>,
  piece: u8,
  block: u8,
) {
  var body = plain.pack_body(samples.recording_of(parts) + [true])
  for at in flips.first_items(3) { body[Int(at / 8) % body.size] ^= u8(1) << (at % 8) }
  packed = open(Source.of(envelope.seal(body)), small(piece, block)) catch Malformed(_) { return }

  // A forged count can be enormous, so the two ends stand for the rest.
  for number in [0, packed.piece_count() - 1] { expect packed.play_piece(number) is not none }
  if packed.size() > 20_000 { return }
  var collected = List<Bool>()
  packed.play_overlapped(played => { collected += flags_of(played) })
  expect collected == plain.unpack_body(body)
}

test "a piece far into an enormous stretch is played at once" {
  var body = Writer.new()
  stretches.put_played(edit body, Played {
    register: Register { taps: 0b1100, state: 0b1000 },
    count: bits.max_count,
  })

  packed = open(Source.of(envelope.seal(body.finish())), small(14, 0))
  expect packed.size() == bits.max_count
  expect packed.job(1 << 50).play()?.bytes == plain.to_bytes(plain.play(0b1100, 0b1000, 120))
}
