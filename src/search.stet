// Decides where to cut a recording into stretches.
//
// Berlekamp-Massey runs from some position until it settles, which takes at most 128 bits. Each
// register that it holds on the way is a candidate, for as far as it predicts in both directions.
// If none saves anything, the algorithm starts afresh where it stopped. So noise is passed over
// just once, and a register is found by any run that starts inside it, even if the run before
// missed its opening.
import hint
import ./bits { Count }
import ./excerpt { Excerpt }
import ./massey { Massey, window }
import ./prediction
import ./register { Register, max_length }
import ./stretches { Played }

// A register is only weighed once it has predicted this many more bits than it has taps. That
// seldom happens in noise, and it's still fewer bits than a stretch's header takes.
pub const min_evidence = 12

// A register that holds for this many bits saves far more than any that ends within a run, so
// there's no need to follow it further to choose between them. Nor does one ever reach back so far,
// since an earlier run would have found it.
pub const reach = 2048

// A register that plays the recording's bits from `start` on.
pub data Match { start: Count, played: Played }

pub fn Match.end(self) -> Int { @start + @played.count }

// Returns how many bits the match saves, if everything before `done` has been packed. If it leaves
// a gap, it also pays for the header of the stretch that keeps the gap.
pub fn Match.saving(self, done: Count) -> Int {
  gap_header = if @start > done { stretches.header_size(@start - done) } else { 0 }
  @played.count - @played.packed_size() - gap_header
}

pub spec fn is_worth_taking(found: Match, recording: Excerpt, done: Count) -> Bool {
  done <= found.start and found.end() <= recording.size and found.saving(done) > 0
}

// Returns the next stretch from `done` on that's worth replacing with its register, if a run that
// begins before `limit` finds one. `at` is where the next run begins, and moves past those that
// find nothing. The match is only followed a little past the excerpt's end.
pub simd fn next_match(recording: Excerpt, done: Count, edit at: Count, limit: Count) -> Match? {
  require done <= at, recording.start <= at, limit <= recording.end

  tested claim never panics
  tested claim if result is some(found) { is_worth_taking(found, recording, done) }

  while at < limit {
    Match { start, played } = run(recording, done, edit at) else continue
    var end = start + played.count
    if end == at + reach {
      end = prediction.holds_until(played.register.taps, recording, end, horizon(recording))
    }

    return Match { start, played: Played { ..played, count: end - start } }
  }

  none
}

inline fn horizon(recording: Excerpt) -> Count { min(recording.end + reach, recording.size) }

// Whether the match ends only because there's no more of the recording in this excerpt.
pub inline fn may_go_on(found: Match, recording: Excerpt) -> Bool {
  found.end() == horizon(recording) and found.end() < recording.size
}

// Returns the first position in the excerpt that the taps don't predict, or else its end.
pub simd fn holds_through(taps: u64, recording: Excerpt) -> Count {
  prediction.holds_until(taps, recording, recording.start, recording.end)
}

// Returns how many bits the run from `start` takes, if it finds nothing when the last match is at
// least `reach` bits back. A longer gap only makes a match cost more.
pub simd fn quiet_length(recording: Excerpt, start: Count) -> Int? {
  require reach <= start, recording.start <= start < recording.end

  hint.no_inline()
  var at: Count = start
  if run(recording, start - reach, edit at) is none { at - start } else { none }
}

// Runs Berlekamp-Massey from `at` until it settles, and returns its best match, as far as `reach`.
// If there's none, it moves `at` to where it stopped.
inline fn run(recording: Excerpt, done: Count, edit at: Count) -> Match? {
  var massey = Massey.new(recording.word(at), recording.word(at + 64)), best: Match? = none
  left = min(recording.size - at, reach)
  loop {
    // This is the hot loop. Near the recording's end, each wrong bit has to be looked at below.
    to_stop = if left < window { -max_length } else { min_evidence }
    while not massey.is_settled() and massey.evidence() < to_stop { massey.correct() }
    if massey.is_settled() or massey.next_error() >= left { break }

    // A wrong prediction is the end of these taps, and the last chance to weigh them.
    if massey.evidence() >= min_evidence {
      best = better(best, candidate(recording, done, massey, at, at + massey.next_error()), done)
    }

    massey.correct()
  }

  end = if massey.next_error() < massey.known_until() or massey.known_until() >= left {
    at + min(massey.next_error(), left)
  } else {
    prediction.holds_until(massey.taps, recording, at + massey.known_until(), at + left)
  }

  if massey.evidence() + (end - at - massey.next_error()) >= min_evidence {
    best = better(best, candidate(recording, done, massey, at, end), done)
  }

  if best is none { at += min(massey.settles_at(), left) }
  best
}

// Returns the match for the taps of the run that began at `at`, which are known to predict up to
// `end`. It reaches back as far as they predict, but not past `done`.
inline fn candidate(
  recording: Excerpt,
  done: Count,
  massey: Massey,
  at: Count,
  end: Count,
) -> Match {
  taps = massey.taps
  length = taps.bit_width()

  // If the taps predicted the last of the opening bits, the complexity would be less.
  start = if massey.complexity > length {
    at + massey.complexity - length
  } else {
    prediction.holds_from(taps, recording, max(done, at - reach) + length, at + length) - length
  }

  state = recording.field(start, length)
  Match { start, played: Played { register: Register { taps, state }, count: end - start } }
}

// Chooses between the best match so far and one that ends later. The first that saves anything
// isn't always the one to take: a low square wave looks like a series of short silences, until the
// register is long enough to play it all.
inline fn better(best: Match?, later: Match, done: Count) -> Match? {
  earlier = best else return if later.saving(done) > 0 { later } else { none }

  // If there's room for both, the later one will be found again by the next search.
  overlap = max(earlier.end() - later.start, 0)
  if earlier.saving(done) > overlap { return earlier }
  if later.saving(done) > earlier.saving(done) { later } else { earlier }
}
