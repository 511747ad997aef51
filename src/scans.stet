// Scans a recording a word at a time, for holds.stet to choose a hold by. It finds edges, reads one
// sample from each tick, and finds how far a held register's taps predict.
//
// An edge is a sample that differs from the one before.
part proofs/scans

import ./bits { Count, Width }
import ./divider { Divider, Hold, max_hold }
import ./excerpt { Excerpt }
import ./massey { window }
import ./prediction
import ./register { max_length }
import ./search { reach }

// The most samples that any register's taps reach back over.
pub const max_span = max_length * max_hold

// The scans take this many samples at a time, which one load can give.
const stride = excerpt.short_word_size - 1
const stride_mask = ~u64(0) <<% (64 - stride)

// Edges

// Whether none of these samples differs from both of its neighbours. Noise seldom passes.
pub inline fn looks_held(samples: u32) -> Bool {
  edges = samples ^ (samples <<% 1)
  (edges & (edges <<% 1)) >> 2 == 0
}

// Returns a 1 for each edge among the `stride` samples that start at `at`.
inline fn edges_at(recording: Excerpt, at: Int) -> u64 {
  proved require recording.outer_start <= at <= recording.outer_end

  claim never panics

  samples = recording.short_word(at - 1)
  (samples ^ (samples <<% 1)) & stride_mask
}

// Returns the first edge after `start`, or else `limit`.
pub inline fn next_edge(recording: Excerpt, start: Count, limit: Count) -> Count {
  proved require recording.outer_start <= start <= limit <= recording.outer_end

  claim never panics
  claim min(start + 1, limit) <= result <= limit

  for at in start + 1..limit by stride {
    edges = edges_at(recording, at)
    if edges != 0 { return min(at + edges.leading_zeros(), limit) }
  }

  limit
}

// Returns the first edge that isn't a whole number of ticks after `edge`, or else `limit`.
pub inline fn next_stray(recording: Excerpt, edge: Count, hold: Hold, limit: Count) -> Count {
  proved require recording.outer_start <= edge <= limit <= recording.outer_end

  claim never panics
  claim edge <= result <= limit

  // A bar is one tick, or several that fit in a stride. `beats` has a 1 where each begins.
  var beats = u64(1) << 63, bar = hold
  while 2 * bar <= stride {
    beats |= beats >> bar
    bar *= 2
  }

  var at: Int = edge, left = bar
  while at < limit {
    invariant edge <= at and 1 <= left <= bar

    allowed = if left == bar { beats } else { 0 }
    steady = (edges_at(recording, at) & ~allowed).leading_zeros()
    size = min(left, stride)
    if steady < size { return min(at + steady, limit) }
    at += size
    left = if left == size { bar } else { left - size }
  }

  limit
}

// Whether the first few samples from `start` up to `end` each differ from the one a tick later.
pub inline fn may_be_square(recording: Excerpt, hold: Hold, start: Int, end: Count) -> Bool {
  proved require start < end and start + hold <= recording.outer_end

  claim never panics

  if start < recording.outer_start { return false }
  alike = ~(recording.word(start) ^ recording.word(start + hold))
  alike.leading_zeros() >= min(end - start, 64)
}

// Ticks

// The first sample of a tick, in a stretch that begins at `at`.
pub inline fn sample_of(divider: Divider, at: Count, tick: Int) -> Int {
  require 0 <= tick <= window

  max(at, at - divider.missed + tick * divider.hold)
}

// Returns `count` ticks on top of a word, from tick `first` of a stretch that begins at `at`. The
// excerpt has those up to `last`.
pub inline fn ticks_at(
  recording: Excerpt,
  at: Count,
  divider: Divider,
  first: Width,
  count: Width,
  last: ProofOnly<Int>,
) -> u64 {
  proved require 0 <= last < window and (count == 0 or first + count - 1 <= last)
  proved require recording.outer_start <= at and sample_of(divider, at, last) < recording.outer_end

  claim never panics
  claim every tick in first..first + count {
    has_bit(result, 63 - (tick - first)) == tick_of(recording, at, divider, tick)
  }

  var ticks = u64(0)
  for k in 0..count {
    invariant every tick in first..first + 64 {
      has_bit(ticks, 63 - (tick - first))
        == (tick < first + k and tick_of(recording, at, divider, tick))
    }

    sample = recording.short_word(sample_of(divider, at, first + k))

    proof a_tick_is_added(ticks, sample, k)
    ticks |= (sample & (1 << 63)) >> k
  }

  ticks
}

// Predictions

// The number of samples that a register's taps reach back over.
pub inline fn span(taps: u64, hold: Hold) -> Int {
  claim taps.bit_width() <= result <= max_span

  taps.bit_width() * hold
}

// Returns a 1 for each of the `stride` samples from `at` on that the taps predict wrongly. Each tap
// reaches back a whole number of ticks, so it doesn't matter where in a tick a sample is.
inline fn errors_at(taps: u64, hold: Hold, recording: Excerpt, at: Int) -> u64 {
  proved require recording.outer_start + span(taps, hold) - stride
    <= at
    <= recording.outer_end + reach

  claim never panics

  var errors = recording.short_word(at), left = taps
  while left != 0 {
    invariant left.bit_width() <= taps.bit_width()

    proof a_tap_is_in_the_span(taps, left, hold)
    errors ^= recording.short_word(at - (left.trailing_zeros() + 1) * hold)
    left &= left - 1
  }

  errors & stride_mask
}

// Returns the first position from `start` on that the taps don't predict, or else `limit`.
pub inline fn predicts_until(
  taps: u64,
  hold: Hold,
  recording: Excerpt,
  start: Count,
  limit: Count,
) -> Count {
  proved require recording.outer_start + span(taps, hold)
    <= start
    <= limit
    <= recording.outer_end + reach

  claim never panics
  claim start <= result <= limit

  // Taps that fit in a word once they're spread out can be checked a block at a time.
  if span(taps, hold) <= max_length {
    return prediction.predicts_until(spread_taps(taps, hold), recording, start, limit)
  }

  for at in start..limit by stride {
    errors = errors_at(taps, hold, recording, at)
    if errors != 0 { return min(at + errors.leading_zeros(), limit) }
  }

  limit
}

// Returns the taps that play the same samples with a hold of 1.
inline fn spread_taps(taps: u64, hold: Hold) -> u64 {
  proved require span(taps, hold) <= max_length

  claim never panics

  var spread = u64(0), left = taps
  while left != 0 {
    invariant left.bit_width() <= taps.bit_width()

    proof a_tap_is_in_the_span(taps, left, hold)
    spread |= u64(1) << ((left.trailing_zeros() + 1) * hold - 1)
    left &= left - 1
  }

  spread
}

// Returns where the register that plays from `start` on could have begun, but no less than `limit`.
// That's the first sample of its state, which is a span before the first that it predicts.
pub inline fn earliest_start(
  taps: u64,
  hold: Hold,
  recording: Excerpt,
  limit: Count,
  start: Count,
) -> Count {
  proved require recording.outer_start <= limit <= start <= recording.outer_end - span(taps, hold)

  claim never panics
  claim limit <= result <= start

  var at: Int = start
  while at > limit {
    errors = errors_at(taps, hold, recording, at + span(taps, hold) - stride) >> (64 - stride)
    if errors != 0 { return max(at - errors.trailing_zeros(), limit) }
    at -= stride
  }

  limit
}

// Returns the first position in the excerpt that a held register doesn't play, or else its end. Its
// taps predict nothing unless the excerpt looks back as far as they reach.
pub inline fn predicts_through(taps: u64, hold: Hold, recording: Excerpt) -> Count {
  claim never panics
  claim recording.start <= result <= recording.end

  if recording.start < recording.outer_start + span(taps, hold) { return recording.start }
  predicts_until(taps, hold, recording, recording.start, recording.end)
}
