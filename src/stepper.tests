import ./samples

test "one step of a word is 64 steps of a bit" (
  earlier: u64,
  drawn: u64,
  length: u8,
  history: u64,
) {
  taps = samples.with_length(drawn, length % 65)
  var stepper = Stepper.new(), expected = history
  stepper.set(samples.with_length(earlier, length % 65))
  stepper.set(taps)
  for _ in 0..64 {
    expected = (expected <<% 1) | register.next_bit(taps, expected)
  }

  expect stepper.next_word(history, 16) == expected
  if taps.bit_width() <= 32 { expect stepper.next_word(history, 8) == expected }
}

test "the impulse is what a register plays from a single 1" (drawn: u64) {
  taps = each(drawn, ~drawn, drawn *% 0x9e37_79b9_7f4a_7c15)
  var expected = u64(1)
  for _ in 1..64 {
    expected = (expected <<% 1) | register.next_bit(taps, expected)
  }

  expect impulse(taps) == expected
}
