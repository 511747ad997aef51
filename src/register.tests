import ./plain
import ./samples

fn drawn(taps: u64, state: u64, length: u8) -> Register {
  Register {
    taps: samples.with_length(taps, length % 65),
    state: bits.top_bits(state, length % 65),
  }
}

test "a jump lands where playing does" (taps: u64, state: u64, length: u8, count: u8) {
  register = drawn(taps, state, length)
  flags = plain.play(register.taps, register.state, 3 * Int(count) + register.length())
  expect register.after(3 * Int(count)).state == plain.to_number(flags[3 * Int(count)..])
}

test "two long jumps are the same as one" (
  taps: u64,
  state: u64,
  length: u8,
  first: Count,
  second: Count,
) {
  register = drawn(taps, state, length)
  expect register.after(first / 2).after(second / 2) == register.after(first / 2 + second / 2)
}
