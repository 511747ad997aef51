import ./envelope
import ./samples
import ./source

fn index_of(body: [u8], part_size: Size, piece_size: Count, with_leaps: Bool) -> Index {
  whole = excerpt.Sequence.of(source.Source.of(body))
  var index = Index.new(piece_size, whole.size)
  for start in 0..whole.size by part_size {
    part = whole.excerpt(start, min(start + part_size, whole.size))
    index.add(part, if with_leaps { guess_leaps(part) } else { [] })
  }

  index
}

fn outcome(body: [u8], with_leaps: Bool) -> (Index?, Malformed?) {
  (index_of(body, 3000, 5000, with_leaps), none) catch Malformed(fault) { (none, fault) }
}

test "leaps change nothing that's found, in a sound body or a damaged one" (
  kind: samples.Kind,
  seed: u16,
  flipped: u16?,
) {
  var body = copy envelope.open(samples.packed(samples.of_kind(kind, seed, 30_000)))
  if flipped is some(at) { body[Int(at / 8) % body.size] ^= u8(1) << (at % 8) }
  expect outcome(body, true) == outcome(body, false)
}

test "a guess soon falls in step with the real stretches" {
  file = samples.packed(samples.of_kind(:laser, 0, 100_000))
  whole = excerpt.Sequence.of(source.Source.of(envelope.open(file)))
  var starts = Set<Int>(), at: Count = 0
  while stretches.read(whole.excerpt(0, whole.size), edit at) is not none { starts.add(at) }

  leaps = guess_leaps(whole.excerpt(1001, whole.size))
  expect leaps.size >= 7 and leaps[1..].all(leap => starts.has(leap.start))
}
