// Packs a recording on all cores, with the same cuts as one search from start to finish would make.
//
// Each core drafts a piece of the recording, as if a match had ended just where the piece begins.
// That's seldom so. But once two searches end a match at the same bit they agree from then on, and
// that usually happens within a stretch or two. So the real search goes through the pieces in
// order, only as far into each as it takes to meet the draft, and then takes the rest of that.
import cores
import file_changes
import random
import ./bits { Count, Flags, Writer }
import ./body { Body }
import ./envelope
import ./excerpt { Excerpt, Sequence, parts_were_mixed_up }
import ./holds
import ./meaning
import ./output { Output }
import ./register
import ./sealer { Sealer, too_large_to_count }
import ./search { Match, Memo }
import ./section { Section }
import ./source { Source }
import ./stretches { Played }
import ./survey { Survey }

// How many bits of the recording are read at a time. The tests use small sizes.
pub data Sizes {
  piece: Count = 8 << 21,  // for a draft, at most
  step: Count = 8 << 14,   // for the real search
} where piece > 0, step > 0

// Returns a size whose header is likely to be as long as the body's, unless the body is so small
// that a Sealer holds it.
pub fn likely_body_size(recording: Sequence) -> Size {
  // Every match pays for itself and for the header before it. So only the last stretch's header can
  // make the body larger than the recording.
  largest = recording.source.size + 9
  if envelope.header(largest).size <= envelope.header(sealer.max_held).size { return largest }
  max(estimated_body_size(recording, 512, 8 << 13), sealer.max_held)
}

// Packs one sample from each of `count` equal parts of the recording.
fn estimated_body_size(recording: Sequence, count: Size, sample_size: Count) -> Size {
  require count > 0, 0 < sample_size <= recording.size / count

  part_size = recording.size / count
  packed_sizes = cores.map(List.filled_by(count, k => k), k => {
    // Samples at even steps could all fall on the same sound, in a recording that repeats.
    var rng = random.new(k)
    start = k * part_size + rng.between(0, part_size - sample_size)
    sample = excerpt_to_search(recording, start, start + sample_size)
    var survey = Survey.new()
    Cuts { section, left_out, .. } = cut(sample, start, edit survey, _ => false)
    section.body.size + max((left_out?.start else sample.end) - section.end, 0)
  })

  packed_sizes.sum() * (part_size / sample_size) / 8
}

// What's promised of the file that a recording is packed to.
pub spec fn is_file_for(file: [u8], recording: Sequence) -> Bool {
  envelope.is_intact(file)
    // Whatever the recording holds, it grows by only a few bytes.
    and file.size <= recording.source.size + 27
    // An archivist may throw the original away.
    and plays_back(envelope.body_of(file), recording)
}

// Whether a body plays just the bits of the input, supposing that it held still while it was read.
spec fn plays_back(body: [u8], recording: Sequence) -> Bool {
  every contents: List<u8> {
    if source.reads_agree_with(contents) {
      meaning.is_body_for(body, recording.bits_in(contents).all)
    }
  }
}

// Writes the packed file to a new writer. `likely_size` is a guess at the size of its body.
pub fn pack_onto(
  recording: Sequence,
  take writer: file_changes.Writer,
  likely_size: Size,
) -> Output {
  claim never panics except [parts_were_mixed_up, too_large_to_count]
  claim if succeeds { is_file_for(result.contents, recording) }

  packed = pack(recording, Sealer.onto(writer, likely_size), Sizes {})
  proof envelope.a_sealed_body_opens(packed.body)

  packed.finish_file()
}

// Returns a Sealer that holds the packed file.
pub fn pack_in_memory(recording: Sequence, sizes: Sizes = Sizes {}) -> Sealer {
  claim never panics except [parts_were_mixed_up, too_large_to_count]
  claim if succeeds {
    result.is_holding and is_file_for(envelope.sealed(result.body), recording)
  }

  packed = pack(recording, Sealer.in_memory(), sizes)
  proof envelope.a_sealed_body_opens(packed.body)

  packed
}

// Adds the recording's packed body to `empty`, and returns that.
fn pack(recording: Sequence, take empty: Sealer, sizes: Sizes) -> Sealer {
  proved require empty.size == 0

  claim never panics except [parts_were_mixed_up, too_large_to_count]
  claim if succeeds {
    result.goes_where(empty) and plays_back(result.body, recording)
  }

  // Only the last stretch's header can make the body larger than the recording.
  claim if succeeds { result.size <= recording.source.size + 9 }

  // Each part is compared with the reading that it was packed from. So only this shows that the
  // parts are of one recording.
  claim if succeeds {
    after Source.read returned _ { Source.check_unchanged returned _ }
  }

  var packer = pack_matches(recording, empty, sizes)
  packer.body.keep(recording, recording.size)
  recording.source.check_unchanged()
  (take packer.body).finish()
}

// Packs the recording up to the end of its last match.
fn pack_matches(recording: Sequence, take empty: Sealer, sizes: Sizes) -> Packer {
  proved require empty.size == 0

  claim never panics except [parts_were_mixed_up, too_large_to_count]
  claim if succeeds { result.body.size() <= result.body.done <= recording.size }
  claim if succeeds { result.body.sealer.goes_where(empty) }
  claim every contents: List<u8> {
    if succeeds and source.reads_agree_with(contents) {
      result.body.is_of(recording.bits_in(contents))
    }
  }

  piece = piece_size(recording, sizes)
  cores.fold(
    List.filled_by(recording.size.ceil_div(piece), k => Count(k * piece)),
    :in_order,
    Packer { body: Body.new(empty) },
    start => Draft.new(recording, start, piece),
    (edit so_far, take draft) => so_far.catch_up(recording, draft, sizes),
  )
}

// A survey of noise wastes less in a large piece, but a short recording needs enough of them to
// keep the cores busy.
fn piece_size(recording: Sequence, sizes: Sizes) -> Count {
  min(max(recording.size.ceil_div(16), 8 << 18), sizes.piece)
}

inline fn excerpt_to_search(recording: Sequence, start: Count, end: Count) -> Excerpt {
  require start <= end <= recording.size

  recording.excerpt(start, end, holds.look_back, holds.look_ahead)
}

// What a search found in one excerpt. Its next run begins at `at`.
data Cuts {
  section: Section,
  at: Count,

  // That run finds this match, which was left out since it or the gap before it isn't all in the
  // excerpt.
  left_out: Match?,
}

// Searches an excerpt from its start. It stops early after a match whose end `is_enough` accepts.
simd fn cut<E>(
  part: Excerpt,
  start: Count,
  edit survey: Survey,
  is_enough: fn(Count) -> Bool fails E,
) -> Cuts {
  proved require start <= part.start

  claim never panics
  claim if succeeds {
    result.section.start == start and result.section.is_no_larger()
  }

  claim if succeeds { result.section.end <= min(result.at, part.size) }
  claim every whole: Flags {
    if succeeds and part.shows(whole) { result.section.is_of(whole) }
  }

  claim if succeeds and result.left_out is some(found) {
    search.is_worth_taking(found, part.size, result.section.end)
  }

  var written = Writer.new(), done = start, at: Count = part.start, left_out: Match? = none
  var memo = Memo.new()
  while survey.next_match(part, done, edit at, edit memo) is some(found) {
    invariant start <= done <= at and part.start <= at and written.size() <= done - start

    if done < part.start or search.may_go_on(found, part) {
      left_out = found
      break
    }

    stretches.put_kept(edit written, part, done, found.start)
    stretches.put_played(edit written, found.played)
    (done, at) = (found.end(), found.end())
    if is_enough(done) { break }
  }

  section = Section.checked(written, start, done, part)
  Cuts { section, at, left_out }
}

type Draft { section: Section, at: Count, end: Count, survey: Survey }
  claim @section.end <= @at

fn Draft.new(recording: Sequence, start: Count, size: Count) -> Draft {
  claim never panics except [parts_were_mixed_up]

  claim every contents: List<u8> {
    if succeeds and source.reads_agree_with(contents) {
      result.section.is_of(recording.bits_in(contents))
    }
  }

  if start > recording.size { parts_were_mixed_up() }
  piece = excerpt_to_search(recording, start, min(start + size, recording.size))
  var survey = Survey.new()
  Cuts { section, at, .. } = cut(piece, piece.start, edit survey, _ => false)
  Draft { section, at, end: piece.end, survey }
}

// The real search. Its next run begins at `at`.
type Packer { body: Body, at: Count = 0 }
  claim @body.done <= @at

// Whether it has added only stretches that pay for themselves since `earlier`.
spec fn Packer.follows(self, earlier: Packer, recording: Sequence) -> Bool {
  @body.done <= recording.size
    and @body.size() - @body.done <= earlier.body.size() - earlier.body.done
    and @body.sealer.goes_where(earlier.body.sealer)
}

// Whether its body still plays the recording, if it did `earlier`.
spec fn Packer.still_plays(self, earlier: Packer, recording: Sequence) -> Bool {
  every contents: List<u8> {
    if source.reads_agree_with(contents) and earlier.body.is_of(recording.bits_in(contents)) {
      @body.is_of(recording.bits_in(contents))
    }
  }
}

// Goes on to the end of the draft's piece, or further if a match does.
fn Packer.catch_up(edit self, recording: Sequence, take draft: Draft, sizes: Sizes) {
  claim never panics except [parts_were_mixed_up, too_large_to_count]
  claim if succeeds { @follows(old self, recording) }
  claim every contents: List<u8> {
    if succeeds
        and source.reads_agree_with(contents)
        and (old self).body.is_of(recording.bits_in(contents))
        and draft.section.is_of(recording.bits_in(contents)) {
      @body.is_of(recording.bits_in(contents))
    }
  }

  spec drafted = draft.section
  var Draft { section, at, end, survey } = take draft
  if max(max(end, section.end), @body.done) > recording.size { parts_were_mixed_up() }
  while @at < end {
    // Whichever of the two searches a stretch came from, the body plays the recording so far.
    invariant @still_plays(old self, recording)
    invariant every whole: Flags {
      if drafted.is_of(whole) { section.is_of(whole) }
    }

    if @at == @body.done and meets(edit section, @at) {
      @body.add(section)
      @at = at
      break
    }

    @search(recording, end, edit survey, sizes, done => meets(edit section, done))
  }

  while @at < end { @search(recording, end, edit survey, sizes, _ => false) }
}

// Whether the draft's search began afresh at this bit too. If so, the section now starts there.
fn meets(edit section: Section, done: Count) -> Bool {
  claim section.end == old section.end
  claim every whole: Flags {
    if succeeds and (old section).is_of(whole) { section.is_of(whole) }
  }

  claim if succeeds and result { section.is_no_larger() }

  // What follows a match always pays for itself, but it's quicker to see that than to prove it.
  section.drop_before(done)
  section.start == done and section.follows_match and section.is_no_larger()
}

fn Packer.search<E>(
  edit self,
  recording: Sequence,
  end: Count,
  edit survey: Survey,
  sizes: Sizes,
  is_enough: fn(Count) -> Bool fails E,
) {
  proved require @at < end <= recording.size

  claim if succeeds {
    @follows(old self, recording) and @still_plays(old self, recording)
  }

  part = excerpt_to_search(recording, @at, min(@at + sizes.step, end))
  cuts = cut(part, @body.done, edit survey, is_enough)
  @body.add(cuts.section)
  @at = cuts.at
  if cuts.left_out is some(found) {
    @add_match(
      recording,
      if search.may_go_on(found, part) { extended(found, recording, sizes) } else { found },
    )
  }
}

// Follows a match for as long as it predicts, reading more at a time as it goes.
fn extended(found: Match, recording: Sequence, sizes: Sizes) -> Match {
  proved require found.end() <= recording.size

  claim never panics
  claim if succeeds {
    result.start == found.start and result.end() <= recording.size
  }

  claim if succeeds {
    result.played.count - result.played.packed_size()
      >= found.played.count - found.played.packed_size()
  }

  look_back = register.max_length * found.played.divider.hold
  var end: Count = found.end(), step = sizes.step
  while end < recording.size {
    part = recording.excerpt(end, min(end + step, recording.size), look_back)
    end = search.predicts_through(found.played, part)
    if end < part.end { break }
    step = min(2 * step, max(sizes.piece / 8, 1))
  }

  Match { ..found, played: Played { ..found.played, count: end - found.start } }
}

// Adds a match and the gap before it, either of which may be of any length.
fn Packer.add_match(edit self, recording: Sequence, found: Match) {
  proved require search.is_worth_taking(found, recording.size, @body.done)

  claim never panics except [too_large_to_count]
  claim if succeeds {
    @follows(old self, recording) and @still_plays(old self, recording)
  }

  @at = found.end()
  @body.keep(recording, found.start)
  var written = Writer.new()
  stretches.put_played(edit written, found.played)
  @body.add(Section.checked_in_pieces(written, found.start, found.end(), recording))
}
