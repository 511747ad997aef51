import crc
import ./plain
import ./samples { performed }

fn packed_size(flags: [Bool]) -> Int { samples.packed(flags).size }

test "a coin begins with a tone of 1,000 Hz" {
  expect performed(:coin, 0, 19) == plain.from_digits("1111 0000 1111 0000 111")
}

test "a seed repeats a sound, and another varies it" {
  expect performed(:thunder, 1, 5000) == performed(:thunder, 1, 5000)
  expect performed(:thunder, 1, 5000) != performed(:thunder, 2, 5000)
}

test "a sound is repeated or cut to the size that's asked for" (
  sound: Sound,
  seed: Int,
  size: u16,
) {
  var total = 0
  perform(sound, seed, size, piece => { total += piece.size })
  expect total == size
}

fn slowed(sound: Sound, seed: Int, hold: Hold, size: Count) -> List<u8> {
  var bytes = List<u8>()
  divider.slow(
    hold,
    size,
    (count, add) => perform(sound, seed, count, add),
    piece => bytes.extend(piece.bytes),
  )

  bytes
}

test "a sound that's cut in any note, or in a later playing, is the start of a longer one" (
  seed: Int,
  offset: u16,
) {
  (sound, hold) = (each(Sound.all), each(1, 3))
  var rng = random.new(seed), cuts = List<Int>(), start = 0
  for next in score(sound, edit rng) {
    cuts.push(start + offset % (hold * next.size()))
    start += hold * next.size()
  }

  longer = slowed(sound, seed, hold, start + (1 << 16))
  for cut in cuts + [start, start + offset] {
    var expected = copy longer[..(cut + 7) / 8]
    if cut % 8 != 0 { expected[cut / 8] &= ~(u8(0xff) >> (cut % 8)) }
    expect slowed(sound, seed, hold, cut) == expected
  }
}

test "the whole sounds have the bits that they've always had" {
  var checksum: u32 = 0
  for sound in Sound.all {
    for seed in 0..2 {
      checksum = crc.crc32(checksum, slowed(sound, seed, 1, natural_size(sound, seed)))
    }
  }

  expect checksum == 0x70ba_b539
}

test "the short circuits go through every state but zero" {
  circuit = each(Circuit.poly4, :poly5, :poly6, :poly7, :poly9, :poly10, :poly15)
  length = circuit.taps.bit_width()
  flags = plain.play(circuit.taps, 1, (1 << length) + length)
  var period = 1
  while flags[period..period + length] != flags[..length] { period += 1 }
  expect period == (1 << length) - 1
}

test "each note of a register packs into at most 20 bytes" {
  sound = each(Sound.thunder, :engine, :explosion, :laser, :coin, :siren, :wind, :silence)
  seed = each(0..3)
  var rng = random.new(seed)
  note_count = score(sound, edit rng).size
  expect packed_size(performed(sound, seed, natural_size(sound, seed))) <= 10 + 20 * note_count
}

test "static doesn't pack" { expect packed_size(performed(:static, 0, 4000)) > 500 }

test "no sound packs larger than it did before there were holds" {
  for k, size in [187, 200, 85, 138, 20, 39, 28, 513, 13, 1155] {
    sound = Sound.all[k]
    expect packed_size(performed(sound, 0, natural_size(sound, 0))) <= size
  }
}
