import ./plain
import ./register { Register }
import ./samples
import ./stretches { Played }

// Checks 30 ones and then 20 zeros against a recording.
fn checked_against(flags: [Bool], in_pieces: Bool = false) -> Section {
  var written = Writer.new()
  stretches.put_played(edit written, Played { register: Register { taps: 1, state: 1 }, count: 30 })
  stretches.put_played(edit written, Played { register: Register { taps: 0, state: 0 }, count: 20 })
  recording = samples.excerpt_of(flags)
  if in_pieces and flags.size > 0 {
    whole = Sequence { source: source.Source.of(plain.to_bytes(flags)), size: flags.size }
    return Section.checked_in_pieces(written, 0, flags.size, whole)
  }

  Section.checked(written, 0, flags.size, recording)
}

fn tone() -> List<Bool> { List.filled(30, true) + List.filled(20, false) }

test "the check before saving rejects stretches that play anything else" {
  in_pieces = each(false, true)
  expect checked_against(tone(), in_pieces).end == 50
  expect checked_against(tone()[..each(0, 30, 49)], in_pieces) fails Mismatch {}
  expect checked_against(tone() + [false], in_pieces) fails Mismatch {}
  for at in 0..50 {
    var flipped = tone()
    flipped[at] = not flipped[at]
    expect checked_against(flipped, in_pieces) fails Mismatch {}
  }
}

test "only whole stretches are dropped" {
  var section = checked_against(tone())
  section.drop_before(1)
  expect (section.start, section.first) == (30, 18)
  section.drop_before(99)
  expect (section.start, section.first) == (50, section.body.size)
}
