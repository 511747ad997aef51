import ./plain
import ./samples { performed }

fn packed_size(flags: [Bool]) -> Int { samples.packed(flags).size }

test "a coin begins with a tone of 1,000 Hz" {
  expect performed(:coin, 0, 19) == plain.from_digits("1111 0000 1111 0000 111")
}

test "a seed repeats a sound, and another varies it" {
  expect performed(:thunder, 1, 5000) == performed(:thunder, 1, 5000)
  expect performed(:thunder, 1, 5000) != performed(:thunder, 2, 5000)
}

test "a sound is repeated or cut to the size that's asked for" (
  sound: Sound,
  seed: Int,
  size: u16,
) {
  var total = 0
  perform(sound, seed, size, piece => { total += piece.size })
  expect total == size
}

test "the short circuits go through every state but zero" {
  circuit = each(Circuit.poly4, :poly5, :poly6, :poly7, :poly9, :poly10, :poly15)
  length = circuit.taps.bit_width()
  flags = plain.play(circuit.taps, 1, (1 << length) + length)
  var period = 1
  while flags[period..period + length] != flags[..length] { period += 1 }
  expect period == (1 << length) - 1
}

test "each note of a register packs into at most 20 bytes" {
  sound = each(Sound.thunder, :engine, :explosion, :laser, :coin, :siren, :wind, :silence)
  seed = each(0..3)
  var rng = random.new(seed)
  note_count = score(sound, edit rng).size
  expect packed_size(performed(sound, seed, natural_size(sound, seed))) <= 10 + 20 * note_count
}

test "static doesn't pack" { expect packed_size(performed(:static, 0, 4000)) > 500 }

test "no sound packs larger than it did before there were holds" {
  for k, size in [187, 200, 85, 138, 20, 39, 28, 513, 13, 1155] {
    sound = Sound.all[k]
    expect packed_size(performed(sound, 0, natural_size(sound, 0))) <= size
  }
}
