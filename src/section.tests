import ./register { Register }
import ./samples
import ./stretches { Played }

// Checks 30 ones and then 20 zeros against a recording.
fn checked_against(flags: [Bool]) -> Section {
  var written = Writer.new()
  stretches.put_played(edit written, Played { register: Register { taps: 1, state: 1 }, count: 30 })
  stretches.put_played(edit written, Played { register: Register { taps: 0, state: 0 }, count: 20 })
  recording = samples.excerpt_of(flags)
  Section.checked(written, 0, flags.size, (at, played) => recording.has_at(at, played))
}

fn tone() -> List<Bool> { List.filled(30, true) + List.filled(20, false) }

test "the check before saving rejects stretches that play anything else" {
  expect checked_against(tone()).end == 50
  expect checked_against(tone()[..each(0, 30, 49)]) fails Mismatch {}
  expect checked_against(tone() + [false]) fails Mismatch {}
  for at in 0..50 {
    var flipped = tone()
    flipped[at] = not flipped[at]
    expect checked_against(flipped) fails Mismatch {}
  }
}

test "only whole stretches are dropped" {
  var section = checked_against(tone())
  section.drop_before(1)
  expect (section.start, section.first) == (30, 18)
  section.drop_before(99)
  expect (section.start, section.first) == (50, section.body.size)
}
