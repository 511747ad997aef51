// These check what's promised of held registers, without looking at how they're found.
import random
import ./envelope
import ./packing { Sizes }
import ./plain
import ./samples
import ./source { Source }
import ./unpacking

// A stretch of a packed file, which has no register if it's kept.
data Cut { start: Int, end: Int, played: Played? }

fn cuts_in(file: [u8]) -> List<Cut> {
  var cuts = List<Cut>()
  unpacking.open(Source.of(file)).each_stretch((start, stretch) => {
    played: Played? = if stretch is :played(found) { found } else { none }
    cuts.push(Cut { start, end: start + stretch.count(), played })
  })

  cuts
}

// Sparse taps and regular states open with what looks like a silence, a square wave or a larger
// hold.
fn awkward_ticks(edit rng: random.Rng, count: Int) -> List<Bool> {
  length = if rng.chance(0.5) { rng.between(50, 64) } else { rng.between(2, 64) }
  taps = if rng.chance(0.5) { rng.next() } else { u64(1) << rng.below(64) }
  patterns = [rng.next(), 0, ~u64(0), 0x5555_5555_5555_5555, 0x3333_3333_3333_3333]
  pattern = patterns[rng.below(patterns.size)]
  plain.play(samples.with_length(taps, length), pattern ^ (u64(1) << rng.below(length)), count)
}

fn some_hold(edit rng: random.Rng) -> Int {
  most = 1 << rng.between(1, 7)
  rng.between(2, most)
}

fn check_packs_to_one_stretch(flags: [Bool]) {
  file = samples.packed(flags)
  cuts = cuts_in(file)
  expect file.size <= 48 and cuts.size == 1
  played = cuts[0].played else panic("it was kept")
  expect (played.register.length(), played.divider.hold) == plain.shortest_at_any_hold(flags)
}

test "a recording of 400 ticks is one stretch, with the shortest register at any hold" {
  set_time_limit(120s)
  var rng = random.new(1)
  for hold in List.filled_by(200, k => 1 + k % 10)
      + List.filled_by(70, k => k + 11)
      + [1000, 4095, 4096] {
    ticks = awkward_ticks(edit rng, 400)
    check_packs_to_one_stretch(samples.held_and_cut(edit rng, ticks, hold))
  }
}

type Neighbour = noise | silence | ones | register | other_hold | held_noise

fn Neighbour.flags(self, edit rng: random.Rng, ticks: [Bool], hold: Int) -> List<Bool> {
  (count, other_hold) = (rng.between(1, 400), some_hold(edit rng) - 1)
  match self {
    :noise => samples.noise(edit rng, count)
    :silence => List.filled(count, false)
    :ones => List.filled(count, true)
    :register => plain.held(awkward_ticks(edit rng, count), other_hold)
    :other_hold => plain.held(ticks, other_hold)
    :held_noise => plain.held(samples.noise(edit rng, count), hold)
  }
}

// Checks that one stretch has the samples from `start` up to `end`, but for those that a register
// on either side plays too.
fn check_is_one_stretch(flags: [Bool], start: Int, end: Int) {
  cuts = cuts_in(samples.packed(flags)).filter(cut => cut.end > start and cut.start < end)
  for cut in cuts {
    played = cut.played else panic("some of it was kept")
    if cut.start <= (start + end) / 2 < cut.end {
      expect (played.register.length(), played.divider.hold)
        == plain.shortest_at_any_hold(flags[start..end])
    } else {
      expect cut.start < start or cut.end > end
    }
  }
}

test "400 ticks are one stretch, whatever is on either side" (
  before: Neighbour,
  after: Neighbour,
  seed: u32,
) {
  var rng = random.new(seed)
  (ticks, hold) = (awkward_ticks(edit rng, 400), some_hold(edit rng) - 1)

  // One tick of a neighbour could take most of a silence or a run of ones.
  if not ticks.has(not ticks[0]) { return }
  lead = before.flags(edit rng, ticks, hold)
  sound = samples.held_and_cut(edit rng, ticks, hold)
  check_is_one_stretch(
    lead + sound + after.flags(edit rng, ticks, hold),
    lead.size,
    lead.size + sound.size,
  )
}

test "400 ticks with a hold of 1 are one stretch, even if a run first finds a silence in them" {
  var rng = random.new(4)
  sound = plain.play(0xd800_0000_0000_0000, 0xb000_0000_0000_0001, 400)
  for lead in 0..300 {
    check_is_one_stretch(samples.noise(edit rng, lead) + sound, lead, lead + 400)
  }
}

// Returns a sound whose runs are all multiples of a `beat` of over 4,096 samples, and that beat.
// Its shortest register takes several ticks to a beat, and it lasts for a little over 400.
fn slow_sound(edit rng: random.Rng) -> (List<Bool>, Int) {
  loop {
    parts = rng.between(2, 1 << rng.between(1, 5))
    beat = parts * rng.between(4096 / parts + 1, 4096)
    var hold = 4096
    while beat % hold != 0 { hold -= 1 }
    taps = samples.with_length(rng.next(), rng.between(2, 64 * hold / beat + 1))
    beats = plain.play(taps, rng.next(), 400 * hold / beat + 3)
    if not beats.has(not beats[0]) { continue }
    flags = samples.held_and_cut(edit rng, beats, beat)
    if plain.shortest_at_any_hold(flags).0 <= 64 { return (flags, beat) }
  }
}

test "400 ticks are one stretch however long their runs are, alone or among other sounds" {
  set_time_limit(120s)
  var rng = random.new(5)
  for before in Neighbour.all {
    for after in [Neighbour.noise, :silence, :register] {
      (sound, beat) = slow_sound(edit rng)
      check_packs_to_one_stretch(sound)
      lead = before.flags(edit rng, [true, false, false], min(beat, 9000))
      tail = after.flags(edit rng, [], 1)
      check_is_one_stretch(lead + sound + tail, lead.size, lead.size + sound.size)
    }
  }
}

test "a square wave is one stretch at any pitch that 64 bits can play" {
  set_time_limit(120s)
  (half, hold) = each((4097, 241), (4098, 2049), (12_288, 4096), (63 * 67, 1407), (63 * 4096, 4096))
  flags = note(400 * hold / half + 1, half, true)
  expect plain.shortest_at_any_hold(flags) == (half / hold + 1, hold)
  check_packs_to_one_stretch(flags)
}

// The first runs of one have 16 ticks of 3,840 samples, which are also 15 ticks of 4,096. The
// others open like a shorter register with the same hold.
test "a register that opens like a slow square wave isn't split there" {
  set_time_limit(120s)
  var rng = random.new(7), massey = plain.Massey {}
  (half, hold, alike) = each(
    (16, 3840, 70),
    (16, 3840, 75),
    (16, 3840, 79),
    (2, 4096, 57),
    (2, 4095, 61),
    (3, 4096, 65),
  )
  wave = note(40, half, true)
  opening = wave[..alike] + [not wave[alike]]
  for flag in opening { massey.push(flag) }

  // Many registers open so. This draws one that has a tap on its last bit.
  while massey.taps.bit_width() < massey.complexity { massey.push(rng.chance(0.5)) }
  ticks = plain.play(massey.taps, plain.to_number(opening[..massey.complexity]), 400)
  expect ticks[..opening.size] == opening
  check_packs_to_one_stretch(plain.held(ticks, hold))
}

fn note(ticks: Int, hold: Int, first: Bool) -> List<Bool> {
  plain.held(List.filled_by(ticks, tick => (tick % 2 == 0) == first), hold)
}

test "a tune takes at most one stretch a note" (seed: u32) {
  var rng = random.new(seed), flags = List<Bool>(), hold = 2
  for _ in 0..12 {
    if rng.chance(0.5) { hold = some_hold(edit rng) }
    ticks = if rng.chance(0.7) { rng.between(60, 62) } else { rng.between(60, 130) }
    flags += note(ticks, hold, rng.chance(0.8))
  }

  expect cuts_in(samples.packed(flags)).size <= 12
}

test "a tune whose notes are too low for a hold takes at most one stretch a note" {
  set_time_limit(120s)
  var rng = random.new(6), flags = List<Bool>()
  for half in [4100, 8192, 8192, 3000, 6000, 9000, 4500, 4096, 12_288, 5000] {
    flags += note(rng.between(60, 62), half, rng.chance(0.5))
  }

  expect cuts_in(samples.packed(flags)).size <= 10
}

test "repeated notes take at most one stretch each, even if a long register ends in the last" {
  hold = each(2, 9, 20, 100)
  for last in 60..100 {
    flags = note(61, hold, true) + note(61, hold, true) + note(last, hold, true)
    expect cuts_in(samples.packed(flags)).size <= 3
  }
}

test "the longest ticks are cut the same in pieces that hold only a few" {
  set_time_limit(120s)
  var rng = random.new(2)
  ticks = plain.play(0xd800_0000_0000_0000, rng.next(), 400)
  flags = samples.noise(edit rng, 30_000)
    + samples.held_and_cut(edit rng, ticks, 4096)
    + note(60, 4095, true)
  file = samples.packed(flags)
  expect cuts_in(file).size <= 4
  expect samples.packed(flags, Sizes { piece: 29_000, step: 5000 }) == file
}

test "slow sounds that are too short to be sure of are cut as the plain search cuts them" {
  set_time_limit(120s)
  var rng = random.new(8), flags = List<Bool>()
  for _ in 0..12 {
    (sound, beat) = slow_sound(edit rng)
    flags += sound[..min(sound.size, rng.between(5, 40) * beat)]
    flags += note(rng.between(26, 34), 2 * rng.between(2049, 2200), true)
  }

  file = samples.packed(flags, Sizes { piece: 300_000, step: 50_000 })
  expect envelope.open(file) == plain.pack_body(flags)
}

test "long runs of unrelated lengths aren't taken for a register" {
  var rng = random.new(9), flags = List<Bool>()
  for run in 0..300 { flags += List.filled(rng.between(4097, 9000), run % 2 == 0) }
  expect cuts_in(samples.packed(flags)).size == 300
}

test "a survey of long noise doesn't skip a held register" {
  var rng = random.new(3)
  for hold in 2..6 {
    sound = plain.held(plain.play(0xd800_0000_0000_0000, rng.next(), 400), hold)
    flags = samples.noise(edit rng, 300_000) + sound + samples.noise(edit rng, 100_000)
    check_is_one_stretch(flags, 300_000, 300_000 + sound.size)
  }
}
