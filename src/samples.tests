// Recordings for the tests, of all the kinds that the search treats differently.
import random
import ./bits { Bits }
import ./cabinet
import ./excerpt { Excerpt, Sequence }
import ./packing
import ./plain
import ./source { Source }
import ./unpacking

pub type Part =
  | noise(seed: u8, count: u8)
  | run(flag: Bool, count: u8)
  | register(taps: u64, state: u64, length: u8, count: u8)
  | held(seed: u16, count: u8)

pub fn recording_of(parts: [Part]) -> List<Bool> {
  parts.flat_map(part => match part {
    :noise(seed, count) => {
      var rng = random.new(seed)
      noise(edit rng, count)
    }
    :run(flag, count) => List.filled(count, flag)
    :register(taps, state, length, count) => {
      plain.play(with_length(taps, length % 65), state, 2 * Int(count))
    }
    :held(seed, count) => {
      var rng = random.new(seed)
      ticks = plain.play(with_length(rng.next(), rng.between(2, 20)), rng.next(), count / 2 + 2)
      hold = rng.between(2, 6)
      held_and_cut(edit rng, ticks, hold)
    }
  })
}

pub fn with_length(taps: u64, length: Int) -> u64 {
  if length == 0 { 0 } else { (taps | (1 << 63)) >> (64 - length) }
}

pub fn noise(edit rng: random.Rng, count: Size) -> List<Bool> {
  plain.from_bytes(rng.bytes((count + 7) / 8))[..count]
}

pub fn drawn(edit rng: random.Rng, count: Size) -> List<Bool> {
  plain.play(with_length(rng.next(), rng.between(0, 64)), rng.next(), count)
}

// Holds each tick, and may cut the first and the last short.
pub fn held_and_cut(edit rng: random.Rng, ticks: [Bool], hold: Int) -> List<Bool> {
  plain.held(ticks, hold)[rng.below(hold)..ticks.size * hold - rng.below(hold)]
}

pub fn flags_of(piece: Bits) -> List<Bool> { plain.from_bytes(piece.bytes)[..piece.size] }

pub fn performed(sound: cabinet.Sound, seed: Int, count: Size) -> List<Bool> {
  var flags = List<Bool>()
  cabinet.perform(sound, seed, count, piece => { flags += flags_of(piece) })
  flags
}

pub type Kind =
  | medley
  | laser
  | registers
  | worn
  | static
  | short_runs
  | barely_worth_it
  | long_notes
  | held_notes

// Returns `count` bits of one kind of recording.
pub fn of_kind(kind: Kind, seed: Int, count: Size) -> List<Bool> {
  var rng = random.new(seed), flags = List<Bool>()
  while flags.size < count {
    flags += match kind {
      :medley => performed(:attract, seed, count)
      :laser => performed(:laser, seed, count)
      :registers => drawn(edit rng, rng.between(200, 800))
      :worn => performed(:thunder, seed, count).map(flag => flag != rng.chance(0.003))
      :static => noise(edit rng, count)
      :short_runs => List.filled(rng.between(10, 70), flags.last() != true)
      :barely_worth_it => noise(edit rng, rng.between(0, 4000)) + barely_worth_it(edit rng)
      :long_notes => drawn(edit rng, rng.between(2000, 12_000)) + noise(edit rng, rng.below(3))
      :held_notes => {
        (ticks, hold) =
          (drawn(edit rng, rng.between(20, 300)), rng.between(2, 1 << rng.between(1, 7)))
        held_and_cut(edit rng, ticks, hold)
      }
    }
  }

  flags.truncate(count)
  flags
}

// In noise, whether such a stretch is taken depends on just where the search's runs begin.
fn barely_worth_it(edit rng: random.Rng) -> List<Bool> {
  length = rng.between(0, 1 << rng.between(0, 6))
  plain.play(with_length(rng.next(), length), rng.next(), 2 * length + rng.between(35, 70))
}

pub fn excerpt_of(flags: [Bool]) -> Excerpt {
  bytes = plain.to_bytes(flags)
  Excerpt.of(Bits { bytes, size: flags.size })
}

pub fn packed_bytes(
  bytes: [u8],
  size: bits.Count,
  sizes: packing.Sizes = packing.Sizes {},
) -> List<u8> {
  recording = Sequence { source: Source.of(bytes), size }
  packing.pack_in_memory(recording, sizes).held_file()
}

pub fn packed(flags: [Bool], sizes: packing.Sizes = packing.Sizes {}) -> List<u8> {
  packed_bytes(plain.to_bytes(flags), flags.size, sizes)
}

pub fn unpacked(file: [u8], sizes: unpacking.Sizes = unpacking.Sizes {}) -> List<Bool> {
  var flags = List<Bool>()
  unpacking.open(Source.of(file), sizes).play(piece => { flags += flags_of(piece) })
  flags
}
