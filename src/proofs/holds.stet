// Why the samples that stand for the ticks make a held match the shortest.
part of holds

// A shorter register that played the match would play the ticks that the run saw, too. The first of
// those is the match's tick number `lead`.
proof fn the_match_is_shortest(
  found: Match,
  recording: Excerpt,
  at: Count,
  divider: Divider,
  lead: Int,
  flags: [Bool],
  seen: Int,
) {
  require 1 <= seen <= flags.size == window,
    massey.needs(flags, found.played.register.length(), seen)
  require every tick in 0..seen { flags[tick] == scans.tick_of(recording, at, divider, tick) }
  require found.start <= at, sample_of(divider, at, seen - 1) < found.end(), 0 <= lead
  require found.played.divider.hold == divider.hold
  require found.played.divider.missed + (at - found.start) == lead * divider.hold + divider.missed

  claim search.is_shortest(found, recording)

  played = found.played
  prove every other: Register {
    if other.length() < played.register.length() {
      played.divider.sound(other.taps, other.state, played.count)
        != recording.flags(found.start, found.end())
    }
  } by {
    if played.divider.sound(other.taps, other.state, played.count)
        == recording.flags(found.start, found.end()) {
      prove every tick in 0..seen { flags[tick] == other.bit(tick + lead) } by {
        a_sample_is_in_its_tick(played.divider, found.start, divider, at, lead, tick)
      }

      massey.what_plays_follows(other, flags, -lead, 0, seen)
    }
  }
}

proof fn a_sample_is_in_its_tick(
  earlier: Divider,
  start: Count,
  divider: Divider,
  at: Count,
  lead: Int,
  tick: Int,
) {
  require 0 <= lead, 0 <= tick <= window, earlier.hold == divider.hold
  require earlier.missed + (at - start) == lead * divider.hold + divider.missed

  spec sample = sample_of(divider, at, tick) - start
  claim earlier.tick_at(sample) == tick + lead
}
