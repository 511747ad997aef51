// Packs a recording on all cores, with the same cuts as one search from start to finish would make.
//
// Each core drafts a piece of the recording, as if a match had ended just where the piece begins.
// That's seldom so. But once two searches end a match at the same bit they agree from then on, and
// that usually happens within a stretch or two. So the real search goes through the pieces in
// order, only as far into each as it takes to meet the draft, and then takes the rest of that.
import cores
import random
import ./bits { Count, Writer }
import ./body { Body }
import ./envelope
import ./excerpt { Excerpt, Sequence }
import ./sealer { Sealer }
import ./search { Match, Memo }
import ./section { Section }
import ./source { Source }
import ./stretches { Played }
import ./survey { Survey }

// How many bits of the recording are read at a time. The tests use small sizes.
pub data Sizes {
  piece: Count = 8 << 21,  // for a draft, at most
  step: Count = 8 << 14,   // for the real search
} where piece > 0, step > 0

// Returns a size whose header is likely to be as long as the body's, unless the body is so small
// that a Sealer holds it.
pub fn likely_body_size(recording: Sequence) -> Size {
  // Every match pays for itself and for the header before it. So only the last stretch's header can
  // make the body larger than the recording.
  largest = recording.source.size + 9
  if envelope.header(largest).size <= envelope.header(sealer.max_held).size { return largest }
  max(estimated_body_size(recording, 512, 8 << 13), sealer.max_held)
}

// Packs one sample from each of `count` equal parts of the recording.
fn estimated_body_size(recording: Sequence, count: Size, sample_size: Count) -> Size {
  require count > 0, 0 < sample_size <= recording.size / count

  part_size = recording.size / count
  packed_sizes = cores.map(List.filled_by(count, k => k), k => {
    // Samples at even steps could all fall on the same sound, in a recording that repeats.
    var rng = random.new(k)
    start = k * part_size + rng.between(0, part_size - sample_size)
    sample = recording.excerpt(start, start + sample_size)
    var survey = Survey.new()
    Cuts { section, left_out, .. } = cut(sample, start, edit survey, _ => false)
    section.body.size + max((left_out?.start else sample.end) - section.end, 0)
  })

  packed_sizes.sum() * (part_size / sample_size) / 8
}

// Adds the recording's packed body to `output`, and returns that.
pub fn pack(recording: Sequence, take output: Sealer, sizes: Sizes = Sizes {}) -> Sealer {
  // Each part is compared with the reading that it was packed from. So only this shows that the
  // parts are of one recording.
  claim if succeeds {
    after Source.read returned _ { Source.check_unchanged returned _ }
  }

  piece = piece_size(recording, sizes)
  var packer = cores.fold(
    List.filled_by(recording.size.ceil_div(piece), k => k * piece),
    :in_order,
    Packer { body: Body.new(output) },
    start => Draft.new(recording.excerpt(start, min(start + piece, recording.size))),
    (edit so_far, take draft) => so_far.catch_up(recording, draft, sizes),
  )

  packer.body.keep(recording, recording.size)
  recording.source.check_unchanged()
  (take packer.body).finish()
}

// A survey of noise wastes less in a large piece, but a short recording needs enough of them to
// keep the cores busy.
fn piece_size(recording: Sequence, sizes: Sizes) -> Count {
  min(max(recording.size.ceil_div(16), 8 << 18), sizes.piece)
}

// What a search found in one excerpt. Its next run begins at `at`.
data Cuts {
  section: Section,
  at: Count,

  // That run finds this match, which was left out since it or the gap before it isn't all in the
  // excerpt.
  left_out: Match?,
}

// Searches an excerpt from its start. It stops early after a match whose end `is_enough` accepts.
simd fn cut<E>(
  part: Excerpt,
  start: Count,
  edit survey: Survey,
  is_enough: fn(Count) -> Bool fails E,
) -> Cuts {
  var written = Writer.new(), done = start, at: Count = part.start, left_out: Match? = none
  var memo = Memo.new()
  while survey.next_match(part, done, edit at, edit memo) is some(found) {
    if done < part.start or search.may_go_on(found, part) {
      left_out = found
      break
    }

    stretches.put_kept(edit written, part, done, found.start)
    stretches.put_played(edit written, found.played)
    (done, at) = (found.end(), found.end())
    if is_enough(done) { break }
  }

  section =
    Section.checked(written, start, done, (position, played) => part.has_at(position, played))
  Cuts { section, at, left_out }
}

data Draft { section: Section, at: Count, end: Count, survey: Survey }

fn Draft.new(piece: Excerpt) -> Draft {
  var survey = Survey.new()
  Cuts { section, at, .. } = cut(piece, piece.start, edit survey, _ => false)
  Draft { section, at, end: piece.end, survey }
}

// The real search. Its next run begins at `at`.
data Packer { body: Body, at: Count = 0 }

// Goes on to the end of the draft's piece, or further if a match does.
fn Packer.catch_up(edit self, recording: Sequence, take draft: Draft, sizes: Sizes) {
  var Draft { section, at, end, survey } = take draft
  while @at < end {
    if @at == @body.done and meets(edit section, @at) {
      @body.add(section)
      @at = at
      break
    }

    @search(recording, end, edit survey, sizes, done => meets(edit section, done))
  }

  while @at < end { @search(recording, end, edit survey, sizes, _ => false) }
}

// Whether the draft's search began afresh at this bit too. If so, the section now starts there.
fn meets(edit section: Section, done: Count) -> Bool {
  section.drop_before(done)
  section.start == done and section.follows_match
}

fn Packer.search<E>(
  edit self,
  recording: Sequence,
  end: Count,
  edit survey: Survey,
  sizes: Sizes,
  is_enough: fn(Count) -> Bool fails E,
) {
  part = recording.excerpt(@at, min(@at + sizes.step, end))
  cuts = cut(part, @body.done, edit survey, is_enough)
  @body.add(cuts.section)
  @at = cuts.at
  if cuts.left_out is some(found) {
    @add_match(
      recording,
      if search.may_go_on(found, part) { extended(found, recording, sizes) } else { found },
    )
  }
}

// Follows a match for as long as it holds, reading more at a time as it goes.
fn extended(found: Match, recording: Sequence, sizes: Sizes) -> Match {
  var end: Count = found.end(), step = sizes.step
  while end < recording.size {
    part = recording.excerpt(end, min(end + step, recording.size))
    end = search.holds_through(found.played.register.taps, part)
    if end < part.end { break }
    step = min(2 * step, max(sizes.piece / 8, 1))
  }

  Match { ..found, played: Played { ..found.played, count: end - found.start } }
}

// Adds a match and the gap before it, either of which may be of any length.
fn Packer.add_match(edit self, recording: Sequence, found: Match) {
  @body.keep(recording, found.start)
  var written = Writer.new()
  stretches.put_played(edit written, found.played)
  @body.add(Section.checked(written, found.start, found.end(), (position, played) => {
    recording.excerpt(position, position + played.size).has_at(position, played)
  }))

  @at = found.end()
}
