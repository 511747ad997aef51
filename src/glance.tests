import random
import ./plain
import ./samples

const lead = search.reach

// Compares a glance with a real run from each bit, and returns how many it was sure of.
fn sure_runs(flags: [Bool]) -> Int {
  var rng = random.new(1), sure = 0
  recording =
    samples.excerpt_of(samples.noise(edit rng, lead) + flags + samples.noise(edit rng, 200))
  for first in lead..lead + flags.size by lanes {
    var starts: [Count; lanes] = [0; lanes]
    for k in 0..lanes { starts[k] = first + k }
    for k, length in quiet_lengths(recording, starts) {
      if length == 0 { continue }
      expect search.quiet_length(recording, starts[k]) == Int(length)
      sure += 1
    }
  }

  sure
}

test "it's sure of nearly every run of noise, and settles where the search does" {
  var rng = random.new(2)
  expect sure_runs(samples.noise(edit rng, 8000)) > 7800
}

test "it never passes over a match, wherever in the window that begins" (
  seed: u16,
  length: u8,
  spare: u8,
) {
  var rng = random.new(seed)
  width = (length % 65) >> rng.below(4)
  sound =
    plain.play(samples.with_length(rng.next(), width), rng.next(), 2 * width + 36 + spare % 24)
  _ = sure_runs(samples.noise(edit rng, 128) + sound)
}

test "it never passes over a silence that ends before the taps have been tried" {
  var rng = random.new(3)
  for count in 40..64 {
    _ = sure_runs(samples.noise(edit rng, 80) + List.filled(count, false))
  }
}
