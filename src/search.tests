import random
import ./bits { Bits }
import ./envelope
import ./plain
import ./samples { noise }

// Returns every match in the recording, having checked that each plays the bits that it replaces.
fn matches_in(flags: [Bool]) -> List<Match> {
  bytes = plain.to_bytes(flags)
  recording = Excerpt.of(Bits { bytes, size: flags.size })
  var all = List<Match>(), done: Count = 0, at: Count = 0, memo = Memo.new()
  while next_match(recording, done, edit at, flags.size, edit memo) is some(found) {
    Register { taps, state } = found.played.register
    expect found.start >= done
    (divider, count) = (found.played.divider, found.played.count)
    sound = plain.held(plain.play(taps, state, count / divider.hold + 2), divider.hold)
    expect sound[divider.missed..][..count] == flags[found.start..found.end()]
    all.push(found)
    (done, at) = (found.end(), found.end())
  }

  all
}

fn run_of(flag: Bool, count: Size) -> List<Bool> { List.filled(count, flag) }

test "noise has no matches" {
  var rng = random.new(1)
  expect matches_in(noise(edit rng, 20_000)) == []
  expect matches_in([]) == []
}

test "a register of any length is found whole, wherever it begins in noise" {
  var rng = random.new(2)
  for length in 1..=64 {
    for lead in [0, 1, 30, 63, 64, 100, 127, 128, 200] {
      taps = samples.with_length(rng.next(), length)
      sound = plain.play(taps, rng.next() >> (64 - length), 400)
      flags = noise(edit rng, lead) + sound + noise(edit rng, 50)
      expect matches_in(flags).any(found => {
        found.start <= lead
          and found.end() >= lead + 400
          and found.played.register.length() <= length
      })
    }
  }
}

// A match that began earlier may go on for a while, and one run may then be spent on the join.
test "a long stretch is found, whatever comes before it" (
  parts: List<samples.Part>,
  taps: u64,
  state: u64,
  length: u8,
) {
  lead = samples.recording_of(parts)
  flags = lead + plain.play(samples.with_length(taps, length % 65), state, 1000)
  expect matches_in(flags).any(found => {
    found.start <= lead.size + window
      and found.end() == flags.size
      and found.played.register.length() <= (if found.start < lead.size { 64 } else { length % 65 })
  })
}

test "the register is the shortest that plays its stretch" (taps: u8, state: u8) {
  flags = plain.play(u64(taps), u64(state), 400)
  found = matches_in(flags)
  expect found.size == 1 and found[0].played.count == 400
  expect (found[0].played.register.length(), found[0].played.divider.hold)
    == plain.shortest_at_any_hold(flags)
}

test "a low square wave is one stretch, and not many silences" {
  half = each(20, 40, 63)
  wave = List.filled_by(4000, at => at / half % 2 == 0)

  // With too few ticks to show its hold, it's played by a longer register.
  short = matches_in(wave[..30 * half])
  expect short.size == 1 and short[0].played.count == 30 * half
  expect short[0].played.register.length() == half + 1

  found = matches_in(wave)
  expect found.size == 1 and found[0].played.count == 4000
  expect found[0].played.register.length() == 2 and found[0].played.divider.hold == half
}

test "a short run is taken as well as the longer one that follows it" {
  found = matches_in(run_of(true, 30) + run_of(false, 200))
  expect found.map(each_match => (each_match.start, each_match.end())) == [(0, 30), (30, 230)]
}

test "a stretch is only replaced if that saves a bit" {
  // A silence of 16 to 31 bits takes 17 to write.
  expect matches_in(run_of(false, 17)) == []
  expect matches_in(run_of(false, 18)).size == 1
}

test "a register of 65 bits is out of reach" {
  var rng = random.new(3)
  var flags = noise(edit rng, 65)
  for at in 65..2000 { flags.push(flags[at - 65] != flags[at - 47]) }
  expect matches_in(flags) == []
}

test "a window that comes round again is cut the same, whatever follows it" (seed: u16) {
  var rng = random.new(seed), flags = List<Bool>()
  notes = List.filled_by(
    3,
    _ => samples.of_kind(:short_runs, rng.below(99), 60) + samples.drawn(edit rng, 300),
  )
  for _ in 0..20 {
    flags += run_of(true, 200) + notes[rng.below(3)][..rng.between(100, 360)]
  }

  expect envelope.open(samples.packed(flags)) == plain.pack_body(flags)
}
