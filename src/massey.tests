import random
import ./plain

fn fed(flags: [Bool]) -> Massey {
  var massey = Massey.new()
  for flag in flags {
    if massey.is_settled() { break }
    massey.push(u64(Int(flag)))
  }

  massey
}

test "it finds the shortest register for every sequence of up to 10 bits" {
  for size in 0..=10 {
    for number in 0..1 << size {
      flags = plain.from_number(u64(number), size)
      massey = fed(flags)
      expect massey.complexity == plain.shortest_length(flags)
      expect plain.follows(flags, massey.taps, massey.complexity)
    }
  }
}

test "it recovers a register of any length, or a shorter one that plays the same" {
  var rng = random.new(1)
  for length in 1..=max_length {
    taps = (rng.next() | (1 << 63)) >> (64 - length)
    flags = plain.play(taps, rng.next() >> (64 - length), 300)
    massey = fed(flags)
    expect massey.is_settled() and massey.complexity <= length
    expect plain.follows(flags, massey.taps, massey.complexity)
  }
}

test "it recovers the exact taps of a full word" {
  // These are the taps of a maximal register, so nothing shorter plays its bits.
  taps = u64(0xd800_0000_0000_0000)
  for state in [u64(1), 1 << 63, 0x0123_4567_89ab_cdef] {
    massey = fed(plain.play(taps, state, 128))
    expect massey.taps == taps and massey.complexity == 64
  }
}

test "its register plays whatever it has seen" (bytes: [u8; 16]) {
  flags = plain.from_bytes(bytes)
  massey = fed(flags)
  expect massey.is_settled()
  expect plain.follows(flags[..massey.seen], massey.taps, massey.complexity)
}
