// Finds the register behind a clock divider.
//
// An edge is a sample that differs from the one before, and a held register has them only where a
// tick begins. So the hold divides the distance between any two edges. The first guess is the
// largest hold that divides the first such distance, and each edge that strays from a guess brings
// that down to a common divisor. For each guess, Berlekamp-Massey runs on one sample from each
// tick.
//
// The first guess that works is the best. At a hold that's M times smaller, the sound of a register
// of L bits needs one of more than M * (L - 1).
//
// But a guess that works can still be turned down. Its register has to play past the edge that led
// to the guess. And if the distance is too long to be a hold, so that it takes several ticks, the
// register has to pass `outlasts_next_hold` and `outlasts_chance`. Otherwise the next guess is
// tried.
part proofs/holds

import ./bits { Count }
import ./divider { Divider, Hold, max_hold }
import ./excerpt { Excerpt }
import ./massey { Massey, window }
import ./register { Register, max_length }
import ./scans { sample_of, span, ticks_at }
import ./search { Match, reach }
import ./stretches { Played }

// A held register is only taken if it plays this many more ticks than twice its length. Chance
// hardly ever does that. And it has then predicted over 64 ticks of any hold that divides its own,
// so it can't be a mere part of a longer register's stretch.
const min_spare_ticks = 32

// It also needs this many in all, which is a little under a tune's shortest note. A hold's fields
// can cost more than they save, so briefer notes are left to registers that have none.
const fewest_ticks = 56

// A register is followed for at least this many samples before it's judged.
const sight = (window + min_spare_ticks) * max_hold

const opening_ticks = 32
const square_taps = 0b10

// The search needs this many bits on either side of an excerpt, or its cuts would depend on where
// that begins and ends.
pub const look_back = scans.max_span
pub const look_ahead = sight + max_hold

spec fn is_good(found: Match, recording: Excerpt, done: Count, at: Count) -> Bool {
  search.is_worth_taking(found, recording.size, done)
    and search.is_shortest(found, recording)
    and at - reach <= found.start <= at
    and found.played.divider.hold > 1
}

// Returns the held stretch that has the sample at `at`, if there's one that's worth taking. It
// reaches back no further than `done`, and is followed at least to the excerpt's horizon.
pub inline fn match_at(recording: Excerpt, done: Count, at: Count) -> Match? {
  proved require done <= at and recording.start <= at

  claim never panics
  claim if result is some(found) { is_good(found, recording, done, at) }

  if recording.outer_end - at < 32 or not scans.looks_held(u32(recording.short_word(at) >> 32)) {
    return none
  }

  try_each_hold(recording, done, at)
}

simd fn try_each_hold(recording: Excerpt, done: Count, at: Count) -> Match? {
  proved require done <= at and recording.start <= at < recording.outer_end

  claim never panics
  claim if result is some(found) { is_good(found, recording, done, at) }

  furthest = min(at + window * max_hold, recording.outer_end)
  edge = scans.next_edge(recording, at, furthest)
  var stray = scans.next_edge(recording, edge, furthest)
  if stray == furthest { return none }
  var distance = stray - edge

  // A register that changes at all does so within as many ticks as it has bits.
  while largest_hold(distance) is some(hold) and edge - at <= max_length * hold {
    // A register that ends before the edge that led to this guess belongs to a larger hold.
    needed = stray
    limit = min(edge + (window - 1) * hold, furthest)
    stray = scans.next_stray(recording, edge, hold, limit)
    if try_hold(recording, done, at, hold, edge, needed, stray) is some(found)
        and found.end() > needed
        and (hold == distance
          or outlasts_next_hold(found, at, distance) and outlasts_chance(found, at, distance)) {
      return found
    }

    if stray == limit { break }
    distance = (stray - edge).gcd(distance)
  }

  none
}

// Returns the largest hold above 1 that divides the distance, unless no register has a run of that
// many ticks.
inline fn largest_hold(distance: Count) -> Hold? {
  claim never panics
  claim if result is some(hold) { hold > 1 }

  if distance <= max_hold {
    return if distance > 1 { distance } else { none }
  }

  for ticks in distance.ceil_div(max_hold)..=max_length {
    if distance % ticks == 0 { return distance / ticks }
  }

  none
}

// Whether the match goes on too long to be a mere part of a register's stretch at the next smaller
// hold that could divide the distance. That hold may be only a little smaller, and then
// `min_spare_ticks` isn't 64 of its ticks.
inline fn outlasts_next_hold(found: Match, at: Count, distance: Count) -> Bool {
  claim never panics

  hold = found.played.divider.hold
  next_hold = distance / (distance / hold + 1)
  found.end() - at > span(found.played.register.taps, hold) + max_length * next_hold
}

// Any three runs of about one length would pass for a square wave. So the match has to last longer
// than that, or as far as the search can see.
inline fn outlasts_chance(found: Match, at: Count, distance: Count) -> Bool {
  claim never panics

  size = found.end() - at
  size > 3 * distance or size >= sight
}

// Looks for a register with this hold. Ticks begin at `edge` and at `needed`, and no edge strays
// before `stray`.
inline fn try_hold(
  recording: Excerpt,
  done: Count,
  at: Count,
  hold: Hold,
  edge: Count,
  needed: Count,
  stray: Count,
) -> Match? {
  proved require done <= at and recording.start <= at < edge <= stray <= recording.outer_end
  proved require hold > 1

  claim never panics
  claim if result is some(found) { is_good(found, recording, done, at) }

  // Most guesses end here. With too few ticks ahead, it could only be the end of a square wave.
  latest_start = stray - (fewest_ticks - 1) * hold - 1
  is_brief = latest_start < at
  if is_brief and not scans.may_be_square(recording, hold, latest_start, at) { return none }

  divider = Divider { hold, missed: hold - 1 - (edge - at - 1) % hold }

  // Most registers are short, and show in a few ticks. If one predicts for long enough to settle a
  // run, a whole window would give the same answer.
  is_early = not is_brief and needed <= at + opening_ticks * hold
  short = if is_early {
    try_ticks(recording, done, at, divider, opening_ticks, stray)
  } else {
    none
  }

  if short is some(found) and found.end() >= at + (opening_ticks + max_length) * hold {
    return found
  }

  if try_ticks(recording, done, at, divider, window, stray) is some(found) { return found }
  if short is not none or needed != edge + hold { return short }

  // However little is left of a tune's note, three ticks give its square wave.
  found = try try_ticks(recording, done, at, divider, 3, stray)
  if found.played.register.taps == square_taps { found } else { none }
}

// Finds the shortest register that plays `count` ticks from `at`, if there are that many before
// `stray`, and follows it both ways.
inline fn try_ticks(
  recording: Excerpt,
  done: Count,
  at: Count,
  divider: Divider,
  count: Int,
  stray: Count,
) -> Match? {
  proved require done <= at and recording.start <= at and 1 <= count <= window
  proved require divider.hold > 1 and stray <= recording.outer_end

  claim never panics
  claim if result is some(found) { is_good(found, recording, done, at) }

  if sample_of(divider, at, count - 1) >= stray { return none }
  first = ticks_at(recording, at, divider, 0, min(count, 64), proof_only(count - 1))
  second = ticks_at(recording, at, divider, 64, max(count - 64, 0), proof_only(count - 1))
  var run = Massey.new(first, second)
  while not run.is_settled() and run.next_error() < count {
    invariant run.flags == massey.window_of(first, second) and run.seen() <= count

    run.correct()
  }

  // A shorter register plays silence or a run of ones, which needs no hold.
  (taps, length, hold) = (run.taps, run.taps.bit_width(), divider.hold)
  if length < 2 or length != run.complexity or at + span(taps, hold) > stray { return none }
  proof scans.samples_are_in_order(divider, at, run.seen() - 1, count - 1)
  known = max(at + span(taps, hold), sample_of(divider, at, run.seen() - 1) + 1)
  limit = max(max(min(at + sight, recording.outer_end), search.horizon(recording)), known)
  end = scans.predicts_until(taps, hold, recording, known, limit)

  // Ticks that the last match took count as evidence, so that what it left of a note is found.
  earliest = max(at - max(fewest_ticks * hold, reach), recording.outer_start)
  from = scans.earliest_start(taps, hold, recording, earliest, at)
  if end - from <= (max(2 * length + min_spare_ticks, fewest_ticks) - 1) * hold { return none }

  start = max(from, max(done, at - reach))
  lead = (at - start + hold - 1 - divider.missed) / hold
  found = try weigh(recording, done, start, end, taps, rewound(divider, at - start, lead))
  proof the_match_is_shortest(found, recording, at, divider, lead, run.flags, run.seen())
  found
}

// Returns the divider as it was `count` samples earlier, which is `ticks` ticks.
inline fn rewound(divider: Divider, count: Int, ticks: Int) -> Divider {
  proved require 0 <= count <= reach
    and ticks == (count + divider.hold - 1 - divider.missed) / divider.hold

  claim never panics
  claim result.hold == divider.hold
    and result.missed + count == ticks * divider.hold + divider.missed

  Divider { hold: divider.hold, missed: ticks * divider.hold + divider.missed - count }
}

// Returns the match that these taps make from `start` up to `end`, if it saves at least a bit.
inline fn weigh(
  recording: Excerpt,
  done: Count,
  start: Count,
  end: Count,
  taps: u64,
  divider: Divider,
) -> Match? {
  proved require max(done, recording.outer_start) <= start and taps.bit_width() >= 2
  proved require start + span(taps, divider.hold) <= min(end, recording.outer_end)
    and end <= recording.size

  claim never panics
  claim if result is some(found) {
    search.is_worth_taking(found, recording.size, done)
      and found.start == start
      and found.end() == end
      and found.played.register.taps == taps
      and found.played.divider == divider
  }

  length = taps.bit_width()
  state =
    bits.top_bits(ticks_at(recording, start, divider, 0, length, proof_only(length - 1)), length)
  played = Played { register: Register { taps, state }, count: end - start, divider }
  cost = search.gap_cost(start - done) + played.packed_size()
  if cost < played.count { Match { start, played } } else { none }
}
