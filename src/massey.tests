import random
import ./plain
import ./samples

// The bit of the window from which the taps can't change, if they predict that far.
fn Massey.settles_at(self) -> Int { @complexity + max_length }

// Returns the algorithm once it has settled, or has seen all of the bits.
fn fed(flags: [Bool]) -> Massey {
  padded = flags + List.filled(window, false)
  var massey = Massey.new(plain.to_number(padded[..64]), plain.to_number(padded[64..window]))
  while massey.next_error() < min(massey.settles_at(), flags.size) { massey.correct() }
  massey
}

test "it finds the shortest register for every sequence of up to 10 bits" {
  for size in 0..=10 {
    for number in 0..1 << size {
      flags = plain.from_number(u64(number), size)
      massey = fed(flags)
      expect massey.complexity == plain.shortest_length(flags)
      expect plain.follows(flags, massey.taps, massey.complexity)
    }
  }
}

test "it recovers a register of any length, or a shorter one that plays the same" {
  var rng = random.new(1)
  for length in 1..=max_length {
    taps = samples.with_length(rng.next(), length)
    flags = plain.play(taps, rng.next() >> (64 - length), 300)
    massey = fed(flags)
    expect massey.next_error() >= massey.settles_at() and massey.complexity <= length
    expect plain.follows(flags, massey.taps, massey.complexity)
  }
}

test "it recovers the exact taps of a full word" {
  // These are the taps of a maximal register, so nothing shorter plays its bits.
  taps = u64(0xd800_0000_0000_0000)
  for state in [u64(1), 1 << 63, 0x0123_4567_89ab_cdef] {
    massey = fed(plain.play(taps, state, 128))
    expect massey.taps == taps and massey.complexity == 64
  }
}

test "its register plays whatever it has seen" (bytes: [u8; 16]) {
  flags = plain.from_bytes(bytes)
  massey = fed(flags)
  expect plain.follows(flags[..massey.settles_at()], massey.taps, massey.complexity)
}

test "it has the same taps as the textbook's version, at every bit" (bytes: [u8; 16], seen: u8) {
  flags = plain.from_bytes(bytes).first_items(seen % 129)
  var expected = plain.Massey {}
  for flag in flags {
    if not expected.is_settled() { expected.push(flag) }
  }

  massey = fed(flags)
  expect (massey.taps, massey.complexity) == (expected.taps, expected.complexity)
}
