// Decides where to cut a recording into stretches.
//
// Berlekamp-Massey runs from some position until it settles, which takes at most 128 bits. Each
// register that it has on the way is a candidate, for as far as it predicts in both directions.
// If none saves anything, the algorithm starts afresh where it stopped. So noise is passed over
// just once, and a register is found by any run that starts inside it, even if the run before
// missed its opening.
//
// A held register comes first, since it's shorter than any other that plays its stretch. So
// holds.stet is asked for one where each run begins, and where the run's match does if that's
// later.
part proofs/search

import ./bits { Count, Width }
import ./excerpt { Excerpt }
import ./holds
import ./massey { Massey, window }
import ./prediction
import ./register { Register, max_length }
import ./scans
import ./stretches { Length, Played }

// A register is only weighed once it has predicted this many more bits than it has taps. That
// seldom happens in noise, and it's still fewer bits than a stretch's header takes.
pub const min_evidence = 12

// A register that predicts this many bits saves far more than any that ends within a run, so
// there's no need to follow it further to choose between them. Nor does one ever reach back so far,
// since an earlier run would have found it.
pub const reach = 2048

// A stretch of this many ticks is never missed.
const long_stretch = 400

// A register that plays the recording's bits from `start` on.
pub data Match { start: Count, played: Played }

pub fn Match.end(self) -> Int { @start + @played.count }

// Returns how many bits a register of this length saves by playing `count`, after a gap.
inline fn saving(length: Width, count: Length, gap: Count) -> Int {
  count - stretches.played_size(length, count) - gap_cost(gap)
}

// A match that leaves a gap after the last one pays for the header of the stretch that keeps the
// gap.
pub inline fn gap_cost(gap: Count) -> Int {
  if gap > 0 { stretches.header_size(gap) } else { 0 }
}

pub spec fn is_worth_taking(found: Match, recording_size: Count, done: Count) -> Bool {
  done <= found.start
    and found.end() <= recording_size
    and stretches.kept_size(found.start - done) + found.played.packed_size() < found.end() - done
}

// Whether no shorter register plays the bits that the match stands for, through the same divider.
pub spec fn is_shortest(found: Match, recording: Excerpt) -> Bool {
  opaque
  every other: Register {
    if other.length() < found.played.register.length() {
      found.played.divider.sound(other.taps, other.state, found.played.count)
        != recording.flags(found.start, found.end())
    }
  }
}

// Taps that play the bits from `start` up to `end`, counting from where their run began.
data Candidate { taps: u64, start: Int, end: Int, saving: Int }

// How a run stands once it has settled, and the best of the taps that it had on the way.
data Settled { taps: u64, complexity: Int, next_error: Int, known_until: Int, best: Candidate? }

// A cabinet plays the same few sounds again and again. A run that directly follows a match can't
// reach back, so how it settles depends on its window alone, and can be remembered.
pub type Memo { slots: List<Slot?> } where slots.size == 1 << slot_bits
  claim every slot in @slots {
    if slot is some(known) {
      known.settled.is_sound(massey.window_of(known.first, known.second), 0, window)
    }
  }

data Slot { first: u64, second: u64, settled: Settled }

const slot_bits = 10

pub fn Memo.new() -> Memo { Memo { slots: List.filled(1 << slot_bits, none) } }

inline fn Memo.settle(edit self, recording: Excerpt, done: Count, at: Count) -> Settled {
  proved require done <= at and recording.start <= at < recording.end

  claim never panics
  claim result.is_sound(recording.flags(at, at + window), at - done, recording.size - at)

  first = recording.word(at)
  second = recording.word(at + 64)
  prove massey.window_of(first, second) == recording.flags(at, at + window)
  hash = (first ^ second.rotate_left(29)) *% 0x9e37_79b9_7f4a_7c15
  edit slot = @slots[Int(hash >> (64 - slot_bits))]
  is_by_itself = at == done and recording.size - at >= window
  if is_by_itself and slot is some(known) and (known.first == first) & (known.second == second) {
    return known.settled
  }

  settled = settle(recording, done, at, first, second)
  if is_by_itself { slot = Slot { first, second, settled } }
  settled
}

// Returns the next stretch from `done` on that's worth replacing with its register, if a run that
// begins before `limit` finds one. `at` is where the next run begins, and moves past those that
// find nothing. The match is only followed a little past the excerpt's end.
pub simd fn next_match(
  recording: Excerpt,
  done: Count,
  edit at: Count,
  limit: Count,
  edit memo: Memo,
) -> Match? {
  require done <= at, recording.start <= at, limit <= recording.end

  claim never panics
  claim if result is some(found) { is_worth_taking(found, recording.size, done) }
  claim if result is some(found) { is_shortest(found, recording) }
  claim if result is some(found) {
    at - reach <= found.start <= at + max_length
      and at < limit
      and (found.end() <= horizon(recording) or found.played.divider.hold > 1)
  }

  claim old at <= at and (at == old at or at < limit + window)
  claim if result is none { at >= limit }

  while at < limit {
    invariant old at <= at and (at == old at or at < limit + window)

    if holds.match_at(recording, done, at) is some(held) { return held }
    settled = memo.settle(recording, done, at)
    best = best_of_run(recording, done, at, settled) else {
      at = min(at + settled.complexity + max_length, recording.size)
      continue
    }

    start = at + best.start
    if start > at {
      if holds.match_at(recording, done, start) is some(held) { return held }
      if best.end - best.start < window and is_in_a_long_stretch(recording, done, start) {
        at = start
        continue
      }
    }

    end = if best.end < reach {
      at + best.end
    } else {
      prediction.predicts_until(best.taps, recording, at + reach, horizon(recording))
    }

    proof a_longer_stretch_saves_more(best.end - best.start, end - start)
    state = recording.field(start, best.taps.bit_width())
    played = Played { register: Register { taps: best.taps, state }, count: end - start }
    proof the_match_is_shortest(best, Match { start, played }, recording, at)
    return Match { start, played }
  }

  none
}

// A run that begins just before a long stretch may find only a short one that's inside it, such as
// a silence in its starting state. This tells whether a run from `start` would find the long one.
simd fn is_in_a_long_stretch(recording: Excerpt, done: Count, start: Count) -> Bool {
  proved require done <= start and recording.start <= start < recording.end + max_length
  proved require start < recording.size

  claim never panics

  (first, second) = (recording.word(start), recording.word(start + 64))
  settled = settle(recording, done, start, first, second)
  best = best_of_run(recording, done, start, settled) else return false
  best.start <= 0 and best.end - best.start >= long_stretch
}

pub inline fn horizon(recording: Excerpt) -> Count { min(recording.end + reach, recording.size) }

// Whether the match runs off the excerpt, so that it may not have been followed to its end.
pub inline fn may_go_on(found: Match, recording: Excerpt) -> Bool {
  found.end() >= horizon(recording) and horizon(recording) < recording.size
}

// Returns the first position in the excerpt that the register doesn't predict, or else its end.
pub simd fn predicts_through(played: Played, recording: Excerpt) -> Count {
  claim never panics
  claim recording.start <= result <= recording.end

  (taps, hold) = (played.register.taps, played.divider.hold)
  if hold > 1 { return scans.predicts_through(taps, hold, recording) }
  prediction.predicts_until(taps, recording, recording.start, recording.end)
}

// Returns how many bits the run from `start` takes, if it finds nothing when the last match is at
// least `reach` bits back. A longer gap only makes a match cost more.
pub simd fn quiet_length(recording: Excerpt, start: Count) -> Int? {
  require reach <= start <= recording.size - window, recording.start <= start < recording.end

  claim never panics
  claim if result is some(length) { 0 < length <= window }

  done = start - reach
  if holds.match_at(recording, done, start) is not none { return none }
  (first, second) = (recording.word(start), recording.word(start + 64))
  settled = settle(recording, done, start, first, second)
  if best_of_run(recording, done, start, settled) is not none { return none }
  settled.complexity + max_length
}

// Runs Berlekamp-Massey from `at` until it settles, or the recording ends.
inline fn settle(recording: Excerpt, done: Count, at: Count, first: u64, second: u64) -> Settled {
  proved require massey.window_of(first, second) == recording.flags(at, at + window)
  proved require done <= at and recording.start <= at < recording.end + max_length
  proved require at < recording.size

  claim never panics
  claim result.is_sound(recording.flags(at, at + window), at - done, recording.size - at)

  var run = Massey.new(first, second), best: Candidate? = none
  left = recording.size - at
  loop {
    invariant run.flags == recording.flags(at, at + window) and run.seen() <= left
    invariant is_good(best, run.flags, at - done, min(left, window))

    // This is the hot loop. Near the recording's end, each wrong bit has to be looked at below.
    to_stop = if left < window { -max_length } else { min_evidence }
    while not run.is_settled() and run.evidence() < to_stop { run.correct() }

    if run.is_settled() or run.next_error() >= left { break }

    // A wrong prediction is the end of these taps, and the last chance to weigh them.
    if run.evidence() >= min_evidence {
      proof massey.more_bits_need_as_much(run.flags, run.complexity, run.seen(), run.next_error())
      later = candidate(recording, done, at, run.taps, run.complexity, run.next_error())
      best = better(best, later)
    }

    run.correct()
  }

  spec known = min(min(run.next_error(), run.known_until()), left)
  proof massey.more_bits_need_as_much(run.flags, run.complexity, run.seen(), known)
  Settled {
    taps: run.taps,
    complexity: run.complexity,
    next_error: run.next_error(),
    known_until: run.known_until(),
    best,
  }
}

// Follows a run's last taps as far as `reach`, and returns its best candidate.
inline fn best_of_run(recording: Excerpt, done: Count, at: Count, settled: Settled) -> Candidate? {
  proved require done <= at and recording.start <= at < recording.end + max_length
  proved require settled.is_sound(recording.flags(at, at + window), at - done, recording.size - at)

  claim never panics
  claim is_good(result, recording.flags(at, at + window), at - done, recording.size - at)

  Settled { taps, complexity, next_error, known_until, best } = settled
  left = min(recording.size - at, reach)
  end = if next_error < known_until or known_until >= left {
    min(next_error, left)
  } else {
    prediction.predicts_until(taps, recording, at + known_until, at + left) - at
  }

  if end - complexity - taps.bit_width() < min_evidence { return best }
  proof massey.more_bits_need_as_much(
    recording.flags(at, at + window),
    complexity,
    min(min(next_error, known_until), recording.size - at),
    min(end, window),
  )
  better(best, candidate(recording, done, at, taps, complexity, end))
}

// Weighs taps that the run from `at` had, which are known to predict up to its bit `end`. They
// reach back as far as they predict, but not past `done`.
inline fn candidate(
  recording: Excerpt,
  done: Count,
  at: Count,
  taps: u64,
  complexity: Int,
  end: Int,
) -> Candidate {
  proved require done <= at and recording.start <= at < recording.end + max_length
  proved require taps.bit_width() <= complexity <= max_length
  proved require complexity < end <= min(recording.size - at, reach)

  claim never panics
  claim result.end == end and result.is_weighed(at - done, end)
  claim result.taps == taps and max(result.start, 0) + taps.bit_width() == complexity

  length = taps.bit_width()

  // If the taps predicted the last of the opening bits, the complexity would be less.
  var start = complexity - length
  if (start == 0) & (at > done) {
    start = prediction.predicts_from(taps, recording, max(done, at - reach) + length, at + length)
      - length
      - at
  }

  Candidate { taps, start, end, saving: saving(length, end - start, at + start - done) }
}

// Chooses between the best candidate so far and one that ends later. The first that saves anything
// isn't always the one to take: a low square wave looks like a series of short silences, until the
// register is long enough to play it all.
inline fn better(best: Candidate?, later: Candidate) -> Candidate? {
  earlier = best else return if later.saving > 0 { later } else { none }

  // If there's room for both, the later one will be found again by the next search.
  overlap = max(earlier.end - later.start, 0)
  if earlier.saving <= overlap and later.saving > earlier.saving { later } else { earlier }
}
