import random
import ./bits { Bits }
import ./samples

fn surveyed_matches(recording: Excerpt) -> List<Match> {
  var all = List<Match>(), survey = Survey.new(), done: Count = 0, at: Count = 0, memo = Memo.new()
  while survey.next_match(recording, done, edit at, edit memo) is some(found) {
    all.push(found)
    (done, at) = (found.end(), found.end())
  }

  all
}

fn searched_matches(recording: Excerpt) -> List<Match> {
  var all = List<Match>(), done: Count = 0, at: Count = 0, memo = Memo.new()
  while search.next_match(recording, done, edit at, recording.size, edit memo) is some(found) {
    all.push(found)
    (done, at) = (found.end(), found.end())
  }

  all
}

test "a survey doesn't change what the search finds" (seed: u16) {
  var rng = random.new(seed), flags = List<Bool>()
  for _ in 0..4 {
    flags += samples.noise(edit rng, rng.between(10_000, 40_000))
    flags += samples.of_kind(:barely_worth_it, rng.below(1000), rng.between(0, 8000))
  }

  recording = samples.excerpt_of(flags)
  expect surveyed_matches(recording) == searched_matches(recording)
}

test "the search's path through noise is mostly found, and each crossing is a true one" {
  var rng = random.new(1)
  bytes = rng.bytes(400_000)
  recording = Excerpt.of(Bits.of(bytes))
  survey = make(recording, block_bits)

  var at: Count = block_bits, known = 0, memo = Memo.new()
  while at < recording.size - block_bits {
    start = at
    expect search.next_match(recording, 0, edit at, (at / block_bits + 1) * block_bits, edit memo)
      is none
    if survey.crossing_from(start) is some(crossing) {
      expect exit_of(start, crossing) == at
      known += 1
    }
  }

  expect known > survey.crossings.size * 3 / 4
}
