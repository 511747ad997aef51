// A clock divider, which lowers a register's pitch. Each bit that the register plays is a tick, and
// the divider holds it for several samples, which are the bits of the recording.
import ./bits { Bits, Count, Writer }
import ./register { stepped }

pub const max_hold = 4096

// The number of samples that a tick lasts.
pub type Hold = Int where 1 <= it <= max_hold

// A stretch that begins partway through a tick has `missed` that many of its samples.
pub data Divider { hold: Hold = 1, missed: Size = 0 } where missed < hold

// The tick that a stretch's sample is part of.
pub spec fn Divider.tick_at(self, at: Int) -> Int { (at + @missed) / @hold }

// The first `count` samples that a register plays through it.
pub spec fn Divider.sound(self, taps: u64, state: u64, count: Int) -> [Bool] {
  opaque

  claim result.size == max(count, 0)
  claim if @hold == 1 { result == register.sound(taps, state, count) }

  range_list(0, count).map(at => has_bit(stepped(taps, state, @tick_at(at)), taps.bit_width() - 1))
}

// Passes `emit` the first `size` samples of a sound, with each of its bits held. `play` is asked
// for as many bits as that takes.
pub fn slow<E>(
  hold: Hold,
  size: Count,
  play: fn(Count, fn(Bits) fails E) fails E,
  emit: fn(Bits) fails E,
) {
  if hold == 1 { return play(size, emit) }
  var output = Writer.new(), left = size
  play(size.ceil_div(hold), ticks => {
    for tick in 0..ticks.size {
      count = min(hold, left)
      for at in 0..count by 64 { output.put(u64(0) -% ticks.bit(tick), min(count - at, 64)) }
      left -= count
      output.drain_if_full(emit)
    }
  })

  output.drain(emit)
}
