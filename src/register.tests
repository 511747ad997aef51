import random
import ./plain

fn played(register: Register, count: Count) -> List<Bool> {
  var flags = List<Bool>()
  register.play(count, (word, width) => { flags += plain.from_number(word, width) })
  flags
}

test "a register of four bits, worked by hand" {
  // Each bit is the XOR of those three and four steps back, which repeats after 15 steps.
  period = plain.from_number(0b100_0100_1101_0111, 15)
  expect played(Register { taps: 0b1100, state: 0b1000 }, 30) == period + period
}

test "no taps play silence, and one tap holds its bit" {
  expect played(Register { taps: 0, state: 0 }, 300) == List.filled(300, false)
  expect played(Register { taps: 1, state: 1 }, 300) == List.filled(300, true)
}

test "a register of every length plays what the plain version does" {
  var rng = random.new(1)
  for length in 1..=max_length {
    taps = (rng.next() | (1 << 63)) >> (64 - length)
    state = rng.next() >> (64 - length)

    // These lie on either side of the change to whole words, and of a word's end.
    for extra in [0, 1, 127, 128, 129, 191, 192, 500] {
      count = length + extra
      expect played(Register { taps, state }, count) == plain.play(taps, state, count)
    }
  }
}

test "one step of a word is 64 steps of a bit" (taps: u64, history: u64) {
  var expected = history
  for _ in 0..64 { expected = (expected <<% 1) | next_bit(taps, expected) }
  expect Stepper.new(taps).next_word(history) == expected
}
