import ./plain
import ./samples { excerpt_of }

test "prediction stops at a flipped bit, wherever it is" {
  taps = each(u64(0), 1, 0b1100, 0xd800_0000_0000_0001)
  length = taps.bit_width()
  flags = plain.play(taps, taps, 1221)
  expect predicts_until(taps, excerpt_of(flags), length, 1221) == 1221
  expect predicts_until(taps, excerpt_of(flags), length, 700) == 700
  expect predicts_from(taps, excerpt_of(flags), length, 1221) == length

  for at in length..flags.size {
    var flipped = copy flags
    flipped[at] = not flipped[at]
    recording = excerpt_of(flipped)
    expect predicts_until(taps, recording, length, 1221) == at

    // The last wrong prediction is the one that the furthest tap makes from the flipped bit.
    if at + length < flags.size {
      expect predicts_until(taps, recording, at + length + 1, 1221) == 1221
      expect predicts_from(taps, recording, length, 1221) == at + length + 1
    }
  }
}
