// Runs Berlekamp-Massey on 16 windows at once, one in each lane of a vector. It doesn't find the
// taps. It only tells where each run settles, and whether it could have found anything of use.
//
// As in massey.stet, it carries the errors of the taps and of the correction, but here all the
// lanes go a bit at a time, in step.
import ./bits { Count }
import ./excerpt { Excerpt }
import ./massey { window }
import ./scans
import ./search { min_evidence }

pub const lanes = 16

// A run's last taps may gather their evidence after its window ends.
pub const bits_read = window + min_evidence

type Row = [u32; lanes]

// The errors are held in words of 32 bits, with the next bit's on top of the first.
const max_words = 5

// After n bits, a polynomial's term in x^(n / 2) is at this bit of its `top`.
const middle_bit = 24

type Runs {
  errors: [Row; max_words],
  correction_errors: [Row; max_words],

  // Twice the complexity, less the bits seen, less 1. If it's negative, an error grows the
  // register.
  balance: [i32; lanes] = [-1; lanes],
  least_balance: [i32; lanes] = [-1; lanes],

  // In noise the furthest tap stays near the middle, so only the terms near there are kept.
  top: Row = [1 << middle_bit; lanes],
  correction_top: Row = [2 << middle_bit; lanes],
  least_top: Row = [1 << middle_bit; lanes],
}

// Returns how many bits the run from each start takes to settle, if it's sure that the run finds no
// match that pays for a long gap before it. Otherwise it returns 0, as it does for about one run of
// noise in a hundred.
//
// A match has to show in one of two ways. If its taps reach as far as the complexity, it's only
// weighed once they've predicted `min_evidence` bits more than twice that. If they don't, it can't
// reach back, so it needs some 40 bits of evidence, and its furthest tap is far below the middle.
// A held register shows in the run's first samples.
pub inline fn quiet_lengths(recording: Excerpt, starts: [Count; lanes]) -> [i32; lanes] {
  proved require every start in starts { recording.start <= start < recording.end }

  claim never panics
  claim every length in result { length <= window }

  var runs = Runs.new(recording, starts)
  openings = runs.errors[0]

  // Fewer words are needed as the window is used up.
  runs.advance(min_evidence, 5)
  runs.advance(32, 4)
  runs.advance(32, 3)
  runs.advance(32, 2)
  runs.advance(8, 1)

  // A run that's sure to be quiet can't settle before this.
  var lengths = [i32(window); lanes]
  for seen in window - min_evidence..window {
    for k in 0..lanes {
      is_settled = ~runs.balance[k] >= i32(window - seen)
      lengths[k] = if is_settled { min(lengths[k], i32(seen)) } else { lengths[k] }
    }

    runs.step(1, seen % 2 == 0)
  }

  for k in 0..lanes {
    evidence = min(~runs.least_balance[k], min_evidence)
    still_needed = min_evidence - (~runs.balance[k]).clamp(0, min_evidence - 1)
    goes_on = runs.errors[0][k] >> Int(32 - still_needed) == 0

    // The terms that `top` dropped may have spoiled its lowest `evidence` + 1 bits.
    is_short = runs.least_top[k] >> Int(max(evidence, 0) + 1) == 0
    may_have_hold = scans.looks_held(openings[k])
    lengths[k] = if (evidence == min_evidence) | goes_on | is_short | may_have_hold {
      0
    } else {
      lengths[k]
    }
  }

  lengths
}

inline fn Runs.new(recording: Excerpt, starts: [Count; lanes]) -> Runs {
  var errors = [[u32(0); lanes]; max_words], shifts = [u32(0); lanes]
  for k in 0..lanes {
    bytes = recording.bytes_at(starts[k], 4 * max_words)
    shifts[k] = u32(starts[k] & 7)
    for word in 0..max_words { errors[word][k] = bytes.load_le32(4 * word) }
  }

  for word in 0..max_words {
    for k in 0..lanes { errors[word][k] = errors[word][k].swap_bytes() }
  }

  for word in 0..max_words {
    for k in 0..lanes {
      shift = Int(shifts[k] & 7)
      next = if word + 1 < max_words { errors[word + 1][k] } else { 0 }
      errors[word][k] = (errors[word][k] <<% shift) | ((next >> 1) >> (31 - shift))
    }
  }

  // The first correction is x, so its errors come one bit later.
  var correction_errors = [[u32(0); lanes]; max_words]
  for word in 0..max_words {
    for k in 0..lanes {
      previous = if word > 0 { errors[word - 1][k] } else { 0 }
      correction_errors[word][k] = (previous <<% 31) | (errors[word][k] >> 1)
    }
  }

  Runs { errors, correction_errors }
}

inline fn Runs.advance(edit self, count: Int, words: Int) {
  require count % 2 == 0, 1 <= words <= max_words

  for _ in 0..count / 2 {
    @step(words, true)
    @step(words, false)
  }
}

// Takes in one bit. The middle moves up by one at every other bit.
inline fn Runs.step(edit self, words: Int, moves_middle: Bool) {
  require 1 <= words <= max_words

  var is_wrong = [u32(0); lanes], grows = [u32(0); lanes]
  for k in 0..lanes {
    balance = @balance[k]
    is_wrong[k] = u32.wrap(i32.wrap(@errors[0][k]) >> 31)
    grows[k] = is_wrong[k] & u32.wrap(balance >> 31)
    @balance[k] = i32.wrap(choose(grows[k], ~u32.wrap(balance), u32.wrap(balance) -% 1))
    @least_balance[k] = min(@least_balance[k], @balance[k])

    top = @top[k] ^ (is_wrong[k] & @correction_top[k])
    correction_top = choose(grows[k], @top[k], @correction_top[k])
    @top[k] = if moves_middle { top >> 1 } else { top }
    @correction_top[k] = if moves_middle {
      correction_top
    } else {
      correction_top +% correction_top
    }

    @least_top[k] = min(@least_top[k], @top[k])
  }

  for word in 0..words {
    for k in 0..lanes {
      errors = @errors[word][k]
      @errors[word][k] = errors ^ (is_wrong[k] & @correction_errors[word][k])
      @correction_errors[word][k] = choose(grows[k], errors, @correction_errors[word][k])
    }
  }

  for word in 0..words - 1 {
    for k in 0..lanes {
      @errors[word][k] = (@errors[word][k] <<% 1) | (@errors[word + 1][k] >> 31)
    }
  }

  for k in 0..lanes { @errors[words - 1][k] +%= @errors[words - 1][k] }
}

inline fn choose(mask: u32, if_set: u32, if_clear: u32) -> u32 {
  (mask & if_set) | (~mask & if_clear)
}
