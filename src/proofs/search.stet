// What a run knows about its candidates, and why that makes a good match.
part of search

// Whether it's a stretch with the saving that it states, for a run that begins `gap` bits after the
// last match and has `left` bits to look at.
spec fn Candidate.is_weighed(self, gap: Int, left: Int) -> Bool {
  length = @taps.bit_width()
  count = @end - @start
  -min(gap, reach) <= @start <= max_length
    and @end <= min(left, reach)
    and count > length
    and gap + @start <= bits.max_count
    and @saving == count - stretches.played_size(length, count) - gap_header_size(gap + @start)
}

spec fn gap_header_size(gap: Count) -> Int {
  if gap > 0 { stretches.header_size(gap) } else { 0 }
}

// Whether no shorter register plays its part of the run's window.
spec fn Candidate.is_shortest_in(self, flags: [Bool]) -> Bool {
  massey.needs(flags, max(@start, 0) + @taps.bit_width(), min(@end, window))
}

spec fn is_good(best: Candidate?, flags: [Bool], gap: Int, left: Int) -> Bool {
  if best is some(found) {
    found.is_weighed(gap, left) and found.saving > 0 and found.is_shortest_in(flags)
  } else {
    true
  }
}

spec fn Settled.is_sound(self, flags: [Bool], gap: Int, left: Int) -> Bool {
  @taps.bit_width() <= @complexity <= max_length
    and 0 <= @next_error <= window + 64
    and 0 <= @known_until <= window
    and massey.needs(flags, @complexity, min(min(@next_error, @known_until), left))
    and is_good(@best, flags, gap, min(left, window))
}

pub proof fn a_longer_stretch_saves_more(count: Length, more: Length) {
  require count <= more

  claim count - stretches.header_size(count) <= more - stretches.header_size(more)

  if count < more { a_longer_stretch_saves_more(count, more - 1) }
}

// A shorter register that played the whole match would play its part of the window too.
proof fn the_match_is_shortest(best: Candidate, found: Match, recording: Excerpt, at: Int) {
  require best.is_shortest_in(recording.flags(at, at + window)),
    found.played.register.taps == best.taps
  require found.start == at + best.start, found.end() >= at + best.end
  require found.played.divider.hold == 1

  claim is_shortest(found, recording)

  flags = recording.flags(at, at + window)
  prove every other: Register {
    if other.length() < found.played.register.length() {
      found.played.divider.sound(other.taps, other.state, found.played.count)
        != recording.flags(found.start, found.end())
    }
  } by {
    (first, end) = (max(best.start, 0), min(best.end, window))

    massey.what_plays_follows(other, flags, best.start, first, end)
  }
}
