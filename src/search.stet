// Decides where to cut a recording into stretches.
//
// Berlekamp-Massey runs from some position until it settles, which takes at most 128 bits. Each
// register that it holds on the way is a candidate, for as far as it predicts in both directions.
// If none saves anything, the algorithm starts afresh where it stopped. So noise is passed over
// just once, and a register is found by any run that starts inside it, even if the run before
// missed its opening.
import ./bits { Count, Width }
import ./excerpt { Excerpt }
import ./massey { Massey, window }
import ./prediction
import ./register { Register, max_length }
import ./stretches { Length, Played }

// A register is only weighed once it has predicted this many more bits than it has taps. That
// seldom happens in noise, and it's still fewer bits than a stretch's header takes.
pub const min_evidence = 12

// A register that holds for this many bits saves far more than any that ends within a run, so
// there's no need to follow it further to choose between them. Nor does one ever reach back so far,
// since an earlier run would have found it.
pub const reach = 2048

// A register that plays the recording's bits from `start` on.
pub data Match { start: Count, played: Played }

pub fn Match.end(self) -> Int { @start + @played.count }

// Returns how many bits a register of this length saves by playing `count`. If it leaves a gap
// after the last match, it also pays for the header of the stretch that keeps the gap.
inline fn saving(length: Width, count: Length, gap: Count) -> Int {
  gap_header = if gap > 0 { stretches.header_size(gap) } else { 0 }
  count - stretches.played_size(length, count) - gap_header
}

pub spec fn is_worth_taking(found: Match, recording_size: Count, done: Count) -> Bool {
  done <= found.start
    and found.end() <= recording_size
    and stretches.kept_size(found.start - done) + found.played.packed_size() < found.end() - done
}

// Taps that play the bits from `start` up to `end`, counting from where their run began.
data Candidate { taps: u64, start: Int, end: Int, saving: Int }

// Whether it's a stretch with the saving that it states, for a run that begins `gap` bits after the
// last match and has `left` bits to look at.
spec fn Candidate.is_weighed(self, gap: Int, left: Int) -> Bool {
  length = @taps.bit_width()
  count = @end - @start
  -min(gap, reach) <= @start <= max_length
    and @end <= min(left, reach)
    and count > length
    and gap + @start <= bits.max_count
    and @saving == count - stretches.played_size(length, count) - gap_header_size(gap + @start)
}

spec fn gap_header_size(gap: Count) -> Int {
  if gap > 0 { stretches.header_size(gap) } else { 0 }
}

spec fn is_good(best: Candidate?, gap: Int, left: Int) -> Bool {
  if best is some(found) { found.is_weighed(gap, left) and found.saving > 0 } else { true }
}

// How a run stands once it has settled, and the best of the taps that it held on the way.
data Settled { taps: u64, complexity: Int, next_error: Int, known_until: Int, best: Candidate? }

spec fn Settled.is_sound(self, gap: Int, left: Int) -> Bool {
  @taps.bit_width() <= @complexity <= max_length
    and 0 <= @next_error <= window + 64
    and 0 <= @known_until <= window
    and is_good(@best, gap, min(left, window))
}

// A cabinet plays the same few sounds again and again. A run that directly follows a match can't
// reach back, so how it settles depends on its window alone, and can be remembered.
pub type Memo { slots: List<Slot?> } where slots.size == 1 << slot_bits
  claim every slot in @slots {
    if slot is some(known) { known.settled.is_sound(0, window) }
  }

data Slot { first: u64, second: u64, settled: Settled }

const slot_bits = 10

pub fn Memo.new() -> Memo { Memo { slots: List.filled(1 << slot_bits, none) } }

inline fn Memo.settle(edit self, recording: Excerpt, done: Count, at: Count) -> Settled {
  proved require done <= at and recording.start <= at < recording.end

  claim never panics
  claim result.is_sound(at - done, recording.size - at)

  first = recording.word(at)
  second = recording.word(at + 64)
  hash = (first ^ second.rotate_left(29)) *% 0x9e37_79b9_7f4a_7c15
  edit slot = @slots[Int(hash >> (64 - slot_bits))]
  is_by_itself = at == done and recording.size - at >= window
  if is_by_itself and slot is some(known) and (known.first == first) & (known.second == second) {
    return known.settled
  }

  settled = settle(recording, done, at, first, second)
  if is_by_itself { slot = Slot { first, second, settled } }
  settled
}

// Returns the next stretch from `done` on that's worth replacing with its register, if a run that
// begins before `limit` finds one. `at` is where the next run begins, and moves past those that
// find nothing. The match is only followed a little past the excerpt's end.
pub simd fn next_match(
  recording: Excerpt,
  done: Count,
  edit at: Count,
  limit: Count,
  edit memo: Memo,
) -> Match? {
  require done <= at, recording.start <= at, limit <= recording.end

  claim never panics
  claim if result is some(found) { is_worth_taking(found, recording.size, done) }
  claim if result is some(found) {
    at - reach <= found.start <= at + max_length
      and at < limit
      and found.end() <= horizon(recording)
  }

  claim old at <= at and (at == old at or at < limit + window)
  claim if result is none { at >= limit }

  while at < limit {
    invariant old at <= at and (at == old at or at < limit + window)

    settled = memo.settle(recording, done, at)
    best = best_of_run(recording, done, at, settled) else {
      at = min(at + settled.complexity + max_length, recording.size)
      continue
    }

    start = at + best.start
    end = if best.end < reach {
      at + best.end
    } else {
      prediction.holds_until(best.taps, recording, at + reach, horizon(recording))
    }

    proof a_longer_stretch_saves_more(best.end - best.start, end - start)
    register = Register { taps: best.taps, state: recording.field(start, best.taps.bit_width()) }
    return Match { start, played: Played { register, count: end - start } }
  }

  none
}

pub proof fn a_longer_stretch_saves_more(count: Length, more: Length) {
  require count <= more

  claim count - stretches.header_size(count) <= more - stretches.header_size(more)

  if count < more { a_longer_stretch_saves_more(count, more - 1) }
}

pub inline fn horizon(recording: Excerpt) -> Count { min(recording.end + reach, recording.size) }

// Whether the match ends only because there's no more of the recording in this excerpt.
pub inline fn may_go_on(found: Match, recording: Excerpt) -> Bool {
  found.end() == horizon(recording) and found.end() < recording.size
}

// Returns the first position in the excerpt that the taps don't predict, or else its end.
pub simd fn holds_through(taps: u64, recording: Excerpt) -> Count {
  claim never panics
  claim recording.start <= result <= recording.end

  prediction.holds_until(taps, recording, recording.start, recording.end)
}

// Returns how many bits the run from `start` takes, if it finds nothing when the last match is at
// least `reach` bits back. A longer gap only makes a match cost more.
pub simd fn quiet_length(recording: Excerpt, start: Count) -> Int? {
  require reach <= start <= recording.size - window, recording.start <= start < recording.end

  claim never panics
  claim if result is some(length) { 0 < length <= window }

  done = start - reach
  settled = settle(recording, done, start, recording.word(start), recording.word(start + 64))
  if best_of_run(recording, done, start, settled) is not none { return none }
  settled.complexity + max_length
}

// Runs Berlekamp-Massey from `at` until it settles, or the recording ends.
inline fn settle(recording: Excerpt, done: Count, at: Count, first: u64, second: u64) -> Settled {
  proved require done <= at and recording.start <= at < recording.end

  claim never panics
  claim result.is_sound(at - done, recording.size - at)

  var massey = Massey.new(first, second), best: Candidate? = none
  left = recording.size - at
  loop {
    invariant is_good(best, at - done, min(left, window))

    // This is the hot loop. Near the recording's end, each wrong bit has to be looked at below.
    to_stop = if left < window { -max_length } else { min_evidence }
    while not massey.is_settled() and massey.evidence() < to_stop { massey.correct() }
    if massey.is_settled() or massey.next_error() >= left { break }

    // A wrong prediction is the end of these taps, and the last chance to weigh them.
    if massey.evidence() >= min_evidence {
      later = candidate(recording, done, at, massey.taps, massey.complexity, massey.next_error())
      best = better(best, later)
    }

    massey.correct()
  }

  Settled {
    taps: massey.taps,
    complexity: massey.complexity,
    next_error: massey.next_error(),
    known_until: massey.known_until(),
    best,
  }
}

// Follows a run's last taps as far as `reach`, and returns its best candidate.
inline fn best_of_run(recording: Excerpt, done: Count, at: Count, settled: Settled) -> Candidate? {
  proved require done <= at and recording.start <= at < recording.end
  proved require settled.is_sound(at - done, recording.size - at)

  claim never panics
  claim is_good(result, at - done, recording.size - at)

  Settled { taps, complexity, next_error, known_until, best } = settled
  left = min(recording.size - at, reach)
  end = if next_error < known_until or known_until >= left {
    min(next_error, left)
  } else {
    prediction.holds_until(taps, recording, at + known_until, at + left) - at
  }

  if end - complexity - taps.bit_width() < min_evidence { return best }
  better(best, candidate(recording, done, at, taps, complexity, end))
}

// Weighs taps that the run from `at` held, which are known to predict up to its bit `end`. They
// reach back as far as they predict, but not past `done`.
inline fn candidate(
  recording: Excerpt,
  done: Count,
  at: Count,
  taps: u64,
  complexity: Int,
  end: Int,
) -> Candidate {
  proved require done <= at and recording.start <= at < recording.end
  proved require taps.bit_width() <= complexity <= max_length
  proved require complexity < end <= min(recording.size - at, reach)

  claim never panics
  claim result.end == end and result.is_weighed(at - done, end)

  length = taps.bit_width()

  // If the taps predicted the last of the opening bits, the complexity would be less.
  var start = complexity - length
  if (start == 0) & (at > done) {
    start = prediction.holds_from(taps, recording, max(done, at - reach) + length, at + length)
      - length
      - at
  }

  Candidate { taps, start, end, saving: saving(length, end - start, at + start - done) }
}

// Chooses between the best candidate so far and one that ends later. The first that saves anything
// isn't always the one to take: a low square wave looks like a series of short silences, until the
// register is long enough to play it all.
inline fn better(best: Candidate?, later: Candidate) -> Candidate? {
  earlier = best else return if later.saving > 0 { later } else { none }

  // If there's room for both, the later one will be found again by the next search.
  overlap = max(earlier.end - later.start, 0)
  if earlier.saving <= overlap and later.saving > earlier.saving { later } else { earlier }
}
