// Decides where to cut a recording into stretches.
//
// Berlekamp-Massey runs from some position until it settles, which takes at most 128 bits. Each
// register that it holds on the way is a candidate, for as far as it predicts in both directions.
// If none saves anything, the algorithm starts afresh where it stopped. So noise is passed over
// just once, and a register is found by any run that starts inside it, even if the run before
// missed its opening.
import ./bits { Bits, Count }
import ./massey { Massey }
import ./register { Register }
import ./stretches { Played }

// A register is only weighed once it has predicted this many more bits than it has taps. That
// seldom happens in noise, and it's still fewer bits than a stretch's header takes.
const min_evidence = 12

// A register that plays the recording's bits from `start` on.
pub data Match { start: Count, played: Played }

pub fn Match.end(self) -> Int { @start + @played.count }

// Returns how many bits the match saves, if everything before `done` has been packed. If it leaves
// a gap, it also pays for the header of the stretch that keeps the gap.
pub fn Match.saving(self, done: Count) -> Int {
  gap_header = if @start > done { stretches.header_size(@start - done) } else { 0 }
  @played.count - @played.packed_size() - gap_header
}

pub spec fn is_worth_taking(found: Match, recording: Bits, done: Count) -> Bool {
  done <= found.start and found.end() <= recording.size and found.saving(done) > 0
}

// Returns the next stretch from `done` on that's worth replacing with its register.
pub fn next_match(recording: Bits, done: Count) -> Match? {
  require done <= recording.size

  claim never panics
  claim if result is some(found) { is_worth_taking(found, recording, done) }

  var at: Count = done
  while at < recording.size {
    var massey = Massey.new(), best: Match? = none
    while at < recording.size and not massey.is_settled() {
      bit = recording.bit(at)

      // A wrong prediction is the end of these taps, and the last chance to weigh them.
      if (evidence(massey) >= min_evidence) & (massey.discrepancy(bit) == 1) {
        best = better(best, candidate(recording, done, massey, at, at), done)
      }

      massey.push(bit)
      at += 1
    }

    end = register.predicts_until(massey.taps, recording, at)
    if evidence(massey) + (end - at) >= min_evidence {
      best = better(best, candidate(recording, done, massey, at, end), done)
    }

    if best is not none { return best }
  }

  none
}

inline fn evidence(massey: Massey) -> Int {
  massey.seen - massey.complexity - massey.taps.bit_width()
}

// Returns the match for the taps that `massey` holds at `at`, which are known to predict up to
// `end`. It reaches back as far as they predict, but not past `done`.
inline fn candidate(recording: Bits, done: Count, massey: Massey, at: Count, end: Count) -> Match {
  first_predicted = at - massey.seen + massey.complexity
  reach_back(recording, done, massey.taps, first_predicted - massey.taps.bit_width(), end)
}

fn reach_back(recording: Bits, done: Count, taps: u64, known_start: Count, end: Count) -> Match {
  require done <= known_start, known_start + taps.bit_width() < end <= recording.size

  claim done <= result.start and result.end() == end

  length = taps.bit_width()
  var start = known_start
  while start > done and register.predicts(taps, recording, start - 1 + length) { start -= 1 }
  state = recording.field(start, length)
  Match { start, played: Played { register: Register { taps, state }, count: end - start } }
}

// Chooses between the best match so far and one that ends later. The first that saves anything
// isn't always the one to take: a low square wave looks like a series of short silences, until the
// register is long enough to play it all.
fn better(best: Match?, later: Match, done: Count) -> Match? {
  earlier = best else return if later.saving(done) > 0 { later } else { none }

  // If there's room for both, the later one will be found again by the next search.
  overlap = max(earlier.end() - later.start, 0)
  if earlier.saving(done) > overlap { return earlier }
  if later.saving(done) > earlier.saving(done) { later } else { earlier }
}
