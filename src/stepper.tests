import ./samples

test "one step of a word is 64 steps of a bit" (
  earlier: u64,
  drawn: u64,
  length: u8,
  history: u64,
) {
  taps = samples.with_length(drawn, length % 65)
  var stepper = Stepper.new(), expected = history
  stepper.set(samples.with_length(earlier, length % 65))
  stepper.set(taps)
  for _ in 0..64 {
    expected = (expected <<% 1) | register.next_bit(taps, expected)
  }

  for places in [4, 8, 12, 16] {
    if taps.bit_width() <= 4 * places { expect stepper.next_word(history, places) == expected }
  }
}

test "the impulse is what a register plays from a single 1" (drawn: u64) {
  taps = each(drawn, ~drawn, drawn *% 0x9e37_79b9_7f4a_7c15)
  var expected = u64(1)
  for _ in 1..64 {
    expected = (expected <<% 1) | register.next_bit(taps, expected)
  }

  expect impulse(taps) == expected
}

test "with any two taps, one step of a word is 64 steps of a bit" (history: u64) {
  for far in 1..64 {
    for near in 0..far {
      taps = (u64(1) << near) | (u64(1) << far)
      var expected = history
      for _ in 0..64 {
        expected = (expected <<% 1) | register.next_bit(taps, expected)
      }

      expect next_word_of_two_taps(taps, history) == expected
    }
  }
}
