// A clock divider, which lowers a register's pitch. Each bit that the register plays is a tick, and
// the divider holds it for several samples, which are the bits of the recording.
import ./bits { Bits, Count, Writer }

pub const max_hold = 4096

// The number of samples that a tick lasts.
pub type Hold = Int where 1 <= it <= max_hold

// Passes `emit` the first `size` samples of a sound, with each of its bits held. `play` is asked
// for as many bits as that takes.
pub fn slow<E>(
  hold: Hold,
  size: Count,
  play: fn(Count, fn(Bits) fails E) fails E,
  emit: fn(Bits) fails E,
) {
  if hold == 1 { return play(size, emit) }
  var output = Writer.new(), left = size
  play(size.ceil_div(hold), ticks => {
    for tick in 0..ticks.size {
      count = min(hold, left)
      for at in 0..count by 64 { output.put(u64(0) -% ticks.bit(tick), min(count - at, 64)) }
      left -= count
      output.drain_if_full(emit)
    }
  })

  output.drain(emit)
}
