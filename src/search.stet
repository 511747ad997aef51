// Decides where to cut a recording into stretches.
//
// Berlekamp-Massey runs from some position until it settles, which takes at most 128 bits. Each
// register that it holds on the way is a candidate, for as far as it predicts in both directions.
// If none saves anything, the algorithm starts afresh where it stopped. So noise is passed over
// just once, and a register is found by any run that starts inside it, even if the run before
// missed its opening.
import ./bits { Count, Width }
import ./excerpt { Excerpt }
import ./massey { Massey, window }
import ./prediction
import ./register { Register, max_length }
import ./stretches { Length, Played }

// A register is only weighed once it has predicted this many more bits than it has taps. That
// seldom happens in noise, and it's still fewer bits than a stretch's header takes.
pub const min_evidence = 12

// A register that holds for this many bits saves far more than any that ends within a run, so
// there's no need to follow it further to choose between them. Nor does one ever reach back so far,
// since an earlier run would have found it.
pub const reach = 2048

// A register that plays the recording's bits from `start` on.
pub data Match { start: Count, played: Played }

pub fn Match.end(self) -> Int { @start + @played.count }

// Returns how many bits a register of this length saves by playing `count`. If it leaves a gap
// after the last match, it also pays for the header of the stretch that keeps the gap.
inline fn saving(length: Width, count: Length, gap: Count) -> Int {
  gap_header = if gap > 0 { stretches.header_size(gap) } else { 0 }
  count - stretches.played_size(length, count) - gap_header
}

pub spec fn is_worth_taking(found: Match, recording: Excerpt, done: Count) -> Bool {
  done <= found.start
    and found.end() <= recording.size
    and stretches.kept_size(found.start - done) + found.played.packed_size() < found.end() - done
}

// Taps that play the bits from `start` up to `end`, counting from where their run began.
data Candidate { taps: u64, start: Int, end: Int, saving: Int }

// How a run stands once it has settled, and the best of the taps that it held on the way.
data Settled { taps: u64, complexity: Int, next_error: Int, known_until: Int, best: Candidate? }

// A cabinet plays the same few sounds again and again. A run that directly follows a match can't
// reach back, so how it settles depends on its window alone, and can be remembered.
pub type Memo { slots: List<Slot?> } where slots.size == 1 << slot_bits

data Slot { first: u64, second: u64, settled: Settled }

const slot_bits = 10

pub fn Memo.new() -> Memo { Memo { slots: List.filled(1 << slot_bits, none) } }

inline fn Memo.settle(edit self, recording: Excerpt, done: Count, at: Count) -> Settled {
  first = recording.word(at)
  second = recording.word(at + 64)
  hash = (first ^ second.rotate_left(29)) *% 0x9e37_79b9_7f4a_7c15
  edit slot = @slots[Int(hash >> (64 - slot_bits))]
  is_by_itself = at == done and recording.size - at >= window
  if is_by_itself and slot is some(known) and (known.first == first) & (known.second == second) {
    return known.settled
  }

  settled = settle(recording, done, at, first, second)
  if is_by_itself { slot = Slot { first, second, settled } }
  settled
}

// Returns the next stretch from `done` on that's worth replacing with its register, if a run that
// begins before `limit` finds one. `at` is where the next run begins, and moves past those that
// find nothing. The match is only followed a little past the excerpt's end.
pub simd fn next_match(
  recording: Excerpt,
  done: Count,
  edit at: Count,
  limit: Count,
  edit memo: Memo,
) -> Match? {
  require done <= at, recording.start <= at, limit <= recording.end

  tested claim never panics
  tested claim if result is some(found) { is_worth_taking(found, recording, done) }

  while at < limit {
    settled = memo.settle(recording, done, at)
    best = best_of_run(recording, done, at, settled) else {
      at = min(at + settled.complexity + max_length, recording.size)
      continue
    }

    start = at + best.start
    end = if best.end < reach {
      at + best.end
    } else {
      prediction.holds_until(best.taps, recording, at + reach, horizon(recording))
    }

    register = Register { taps: best.taps, state: recording.field(start, best.taps.bit_width()) }
    return Match { start, played: Played { register, count: end - start } }
  }

  none
}

inline fn horizon(recording: Excerpt) -> Count { min(recording.end + reach, recording.size) }

// Whether the match ends only because there's no more of the recording in this excerpt.
pub inline fn may_go_on(found: Match, recording: Excerpt) -> Bool {
  found.end() == horizon(recording) and found.end() < recording.size
}

// Returns the first position in the excerpt that the taps don't predict, or else its end.
pub simd fn holds_through(taps: u64, recording: Excerpt) -> Count {
  prediction.holds_until(taps, recording, recording.start, recording.end)
}

// Returns how many bits the run from `start` takes, if it finds nothing when the last match is at
// least `reach` bits back. A longer gap only makes a match cost more.
pub simd fn quiet_length(recording: Excerpt, start: Count) -> Int? {
  require reach <= start <= recording.size - window, recording.start <= start < recording.end

  done = start - reach
  settled = settle(recording, done, start, recording.word(start), recording.word(start + 64))
  if best_of_run(recording, done, start, settled) is not none { return none }
  settled.complexity + max_length
}

// Runs Berlekamp-Massey from `at` until it settles, or the recording ends.
inline fn settle(recording: Excerpt, done: Count, at: Count, first: u64, second: u64) -> Settled {
  var massey = Massey.new(first, second), best: Candidate? = none
  left = recording.size - at
  loop {
    // This is the hot loop. Near the recording's end, each wrong bit has to be looked at below.
    to_stop = if left < window { -max_length } else { min_evidence }
    while not massey.is_settled() and massey.evidence() < to_stop { massey.correct() }
    if massey.is_settled() or massey.next_error() >= left { break }

    // A wrong prediction is the end of these taps, and the last chance to weigh them.
    if massey.evidence() >= min_evidence {
      later = candidate(recording, done, at, massey.taps, massey.complexity, massey.next_error())
      best = better(best, later)
    }

    massey.correct()
  }

  Settled {
    taps: massey.taps,
    complexity: massey.complexity,
    next_error: massey.next_error(),
    known_until: massey.known_until(),
    best,
  }
}

// Follows a run's last taps as far as `reach`, and returns its best candidate.
inline fn best_of_run(recording: Excerpt, done: Count, at: Count, settled: Settled) -> Candidate? {
  Settled { taps, complexity, next_error, known_until, best } = settled
  left = min(recording.size - at, reach)
  end = if next_error < known_until or known_until >= left {
    min(next_error, left)
  } else {
    prediction.holds_until(taps, recording, at + known_until, at + left) - at
  }

  if end - complexity - taps.bit_width() < min_evidence { return best }
  better(best, candidate(recording, done, at, taps, complexity, end))
}

// Weighs taps that the run from `at` held, which are known to predict up to its bit `end`. They
// reach back as far as they predict, but not past `done`.
inline fn candidate(
  recording: Excerpt,
  done: Count,
  at: Count,
  taps: u64,
  complexity: Int,
  end: Int,
) -> Candidate {
  length = taps.bit_width()

  // If the taps predicted the last of the opening bits, the complexity would be less.
  var start = complexity - length
  if (start == 0) & (at > done) {
    start = prediction.holds_from(taps, recording, max(done, at - reach) + length, at + length)
      - length
      - at
  }

  Candidate { taps, start, end, saving: saving(length, end - start, at + start - done) }
}

// Chooses between the best candidate so far and one that ends later. The first that saves anything
// isn't always the one to take: a low square wave looks like a series of short silences, until the
// register is long enough to play it all.
inline fn better(best: Candidate?, later: Candidate) -> Candidate? {
  earlier = best else return if later.saving > 0 { later } else { none }

  // If there's room for both, the later one will be found again by the next search.
  overlap = max(earlier.end - later.start, 0)
  if earlier.saving <= overlap and later.saving > earlier.saving { later } else { earlier }
}
