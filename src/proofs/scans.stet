// Why the samples that the scans read are in the excerpt, and stand for its ticks.
part of scans

pub spec fn tick_of(recording: Excerpt, at: Count, divider: Divider, tick: Int) -> Bool {
  opaque
  recording.bit(max(at, at - divider.missed + tick * divider.hold))
}

pub proof fn samples_are_in_order(divider: Divider, at: Count, tick: Int, later: Int) {
  require 0 <= tick <= later <= window

  claim sample_of(divider, at, tick) <= sample_of(divider, at, later)
}

proof fn a_tap_is_in_the_span(taps: u64, left: u64, hold: Hold) {
  require left != 0, left.bit_width() <= taps.bit_width()

  claim 1 <= (left.trailing_zeros() + 1) * hold <= span(taps, hold)
  claim (left & (left - 1)).bit_width() <= left.bit_width() by bits
}

proof fn a_tick_is_added(ticks: u64, sample: u64, k: Int) {
  require 0 <= k < 64

  claim every place in 0..64 {
    has_bit(ticks | ((sample & (1 << 63)) >> k), place)
      == (has_bit(ticks, place) or place == 63 - k and has_bit(sample, 63))
  }
}
