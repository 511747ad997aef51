// Finds the search's way through noise, in many places at once.
//
// Each run of the search begins where the last one settled, so its path can't be known in advance.
// But two paths through noise drift, and within some 10 KB they usually meet, and are one from then
// on. So each lane starts a path of its own, and follows it until it meets the path ahead.
//
// What's kept is a list of facts: a path that enters this block here finds nothing, and leaves it
// there. The search uses one only if it arrives at that very bit, so its answers don't depend on
// how well the lanes guessed.
import ./bits { Count }
import ./excerpt { Excerpt }
import ./glance { lanes }
import ./massey { window }
import ./search { Match, Memo }

const block_bits = 1 << 12

// The search only asks for a survey once it has found nothing for this many bits.
const patience = 1 << 14

// With no more lanes busy than this, it's quicker to leave the rest to the search.
const few_lanes = 1

// Where a path's first run in a block begins, and its first in the next, from each block's start.
data Crossing { entry: u8, exit: u8 } where exit < window

pub type Survey { first_block: Count = 0, crossings: List<Crossing?> = [], is_made: Bool = false }
  claim @crossings.is_empty()
    or (@first_block + @crossings.size) * block_bits + window <= bits.max_count

pub fn Survey.new() -> Survey { Survey {} }

// Returns the next stretch from `done` on that's worth replacing, just as the search would by
// itself. `at` is where the next run begins, and may skip far past the excerpt's end.
pub inline fn Survey.next_match(
  edit self,
  recording: Excerpt,
  done: Count,
  edit at: Count,
  edit memo: Memo,
) -> Match? {
  require done <= at, recording.start <= at

  claim never panics
  claim old at <= at
  claim if result is some(found) {
    search.is_worth_taking(found, recording.size, done) and at < recording.end
  }

  claim if result is some(found) {
    found.start <= recording.end + window
      and (found.end() <= search.horizon(recording) or found.played.divider.hold > 1)
  }

  claim if result is some(found) { search.is_shortest(found, recording) }

  while at < recording.end {
    invariant old at <= at

    next_block = (max(at, done + patience) / block_bits + 1) * block_bits
    if search.next_match(recording, done, edit at, min(next_block, recording.end), edit memo)
        is some(found) {
      return found
    }

    if at >= recording.end { break }
    if not @is_made { self = make(recording, at) }
    at = @follow(at)
  }

  none
}

// Returns where the path from `start` first enters a block that it isn't known to cross.
fn Survey.follow(self, start: Count) -> Count {
  claim never panics
  claim start <= result

  var at = start
  while @crossing_from(at) is some(crossing) { at = exit_of(at, crossing) }
  at
}

fn Survey.crossing_from(self, at: Count) -> Crossing? {
  crossing = try (try @crossings.get(at / block_bits - @first_block))
  if crossing.entry == at % block_bits { crossing } else { none }
}

fn exit_of(at: Count, crossing: Crossing) -> Count {
  (at / block_bits + 1) * block_bits + crossing.exit
}

// A lane has a share of the blocks, which ends at `share_end`. After that it's in the next lane's.
data Lane { at: Count, share_end: Int }

spec fn Lane.is_within(self, start: Int, end: Int) -> Bool {
  start <= @at < end and @at % block_bits < window
}

spec fn next_block_after(at: Int) -> Int { (at / block_bits + 1) * block_bits }

// Whether every run from here to the block's end has all that it reads.
spec fn can_cross(recording: Excerpt, at: Int) -> Bool {
  max(recording.start, search.reach) <= at
    and next_block_after(at) <= min(recording.end, recording.size - glance.bits_read)
}

spec fn are_crossing(recording: Excerpt, starts: [Count], busy: [Lane]) -> Bool {
  starts.size >= busy.size
    and (every start in starts { can_cross(recording, start) })
    and every k, lane in busy { starts[k] / block_bits == lane.at / block_bits }
}

spec fn are_exits(exits: [Count?], busy: [Lane]) -> Bool {
  exits.size >= busy.size and every k, lane in busy {
    if exits[k] is some(exit) { 0 <= exit - next_block_after(lane.at) < window }
  }
}

// Surveys the rest of the excerpt, from a run that's the first in its block.
fn make(recording: Excerpt, start: Count) -> Survey {
  proved require max(recording.start, search.reach) <= start < recording.end
    and start % block_bits < window

  claim never panics

  first_block = start / block_bits
  count = max(min(recording.end, recording.size - glance.bits_read) / block_bits - first_block, 0)
  end = (first_block + count) * block_bits
  var survey = Survey { first_block, crossings: List.filled(count, none), is_made: true }

  var busy = List<Lane>()
  share = count.ceil_div(lanes) * block_bits
  for k in 0..lanes {
    at = first_block * block_bits + k * share
    if at < end {
      busy.push(Lane { at: max(at, start), share_end: at + share })
    }
  }

  while busy.size > few_lanes {
    invariant busy.size <= lanes and every lane in busy { lane.is_within(start, end) }

    exits = cross_blocks(recording, busy)
    spec crossed = busy
    var kept = 0
    for k in 0..busy.size {
      invariant kept <= k
        and busy.size == crossed.size
        and every lane in busy { lane.is_within(start, end) }
      invariant every later in k..busy.size { busy[later] == crossed[later] }

      Lane { at, share_end } = busy[k]
      next_block = (at / block_bits + 1) * block_bits
      if exits[k] is some(exit) {
        crossing = Crossing { entry: u8(at % block_bits), exit: u8(exit - next_block) }
        survey.crossings[at / block_bits - first_block] = crossing
      }

      // After a match, the search's path could be anywhere, so one guess is as good as another.
      next = exits[k] else next_block
      is_useful = next < share_end or (exits[k] is not none and survey.crossing_from(next) is none)
      if next < end and is_useful {
        busy[kept] = Lane { at: next, share_end }
        kept += 1
      }
    }

    busy.truncate(kept)
  }

  survey
}

// Takes each lane to its first run in the next block, or gives none if it finds a match on the way.
simd fn cross_blocks(recording: Excerpt, busy: [Lane]) -> [Count?; lanes] {
  require 1 <= busy.size <= lanes
  proved require every lane in busy { can_cross(recording, lane.at) }

  claim never panics
  claim are_exits(result, busy)

  var exits: [Count?; lanes] = [none; lanes], starts: [Count; lanes] = [busy[0].at; lanes]
  for k, lane in busy {
    invariant every start in starts { can_cross(recording, start) }

    starts[k] = lane.at
  }

  var moving = u16((1 << busy.size) - 1)
  while moving != 0 {
    invariant are_crossing(recording, starts, busy) and are_exits(exits, busy)

    lengths = glance.quiet_lengths(recording, starts)
    var left = moving
    while left != 0 {
      k = left.trailing_zeros()
      left &= left - 1
      at = starts[k]
      length = if lengths[k] > 0 {
        Int(lengths[k])
      } else {
        search.quiet_length(recording, at) else 0
      }

      if length > 0 and at % block_bits + length < block_bits {
        starts[k] = at + length
      } else {
        if length > 0 { exits[k] = at + length }
        moving &= ~(u16(1) << k)
      }
    }
  }

  exits
}
