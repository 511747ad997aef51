// Finds how far a register's taps predict a recording.
//
// Every bit is already known, so no prediction has to wait for another. The errors in a whole block
// are the XOR of the block with one delayed copy of itself for each tap.
part proofs/prediction

import ./bits { Count }
import ./excerpt { Excerpt }
import ./register { are_errors }

const block_words = 8

// Whether a register with these taps would play the bit at `at`, after those before it.
pub spec fn predicts(taps: u64, recording: Excerpt, at: Int) -> Bool {
  opaque
  recording.bit(at) == register.is_odd(taps & history_at(recording, at, 64))
}

// The `count` bits before `at`, with the latest at the bottom.
spec fn history_at(recording: Excerpt, at: Int, count: Int) -> u64 {
  require count <= 64
  decreases count

  claim every place in 0..64 {
    has_bit(result, place) == (place < count and recording.bit(at - 1 - place))
  }

  if count <= 0 { return 0 }
  (history_at(recording, at - 1, count - 1) <<% 1) | (if recording.bit(at - 1) { 1 } else { 0 })
}

// Returns the first position from `start` on that the taps don't predict, or else `limit`.
pub inline fn predicts_until(taps: u64, recording: Excerpt, start: Count, limit: Count) -> Count {
  require start <= limit

  claim start <= result <= limit
  claim every position in start..result { predicts(taps, recording, position) }
  claim result == limit or not predicts(taps, recording, result)

  var at = start - start % 8, wanted = ~u64(0) >> (start % 8)
  while at < limit {
    invariant at % 8 == 0 and at + 8 > start and wanted == ~u64(0) >> max(start - at, 0)
    invariant every position in start..at { predicts(taps, recording, position) }

    errors = block_errors(taps, recording, at, wanted)
    wrong_words = words_with_errors(errors)
    if wrong_words != 0 {
      first = wrong_words.trailing_zeros()
      proof first_error(errors, wrong_words, taps, recording, at, max(start - at, 0))
      return min(at + 64 * first + errors[first].leading_zeros(), limit)
    }

    proof no_error(errors, block_words, taps, recording, at, max(start - at, 0))
    at += 64 * block_words
    wanted = ~u64(0)
  }

  limit
}

inline fn words_with_errors(errors: [u64; block_words]) -> u8 {
  claim every k in 0..block_words { has_bit(result, k) == (errors[k] != 0) }

  var wrong_words: u8 = 0
  for k in 0..block_words {
    wrong_words |= if errors[k] != 0 { u8(1) << k } else { 0 }
  }

  wrong_words
}

const past_first_word: [u64; block_words] = [
  0,
  ~u64(0),
  ~u64(0),
  ~u64(0),
  ~u64(0),
  ~u64(0),
  ~u64(0),
  ~u64(0),
]

// Returns a 1 for each wrong prediction in the block that begins at `at`, the start of a byte. In
// the first word, only the `wanted` bits count.
inline fn block_errors(taps: u64, recording: Excerpt, at: Int, wanted: u64) -> [u64; block_words] {
  proved require at % 8 == 0

  claim every k in 0..block_words {
    shows_errors(result[k], if k == 0 { wanted } else { ~u64(0) }, taps, recording, at + 64 * k)
  }

  bytes = recording.bytes_at(at - 64, 8 * block_words + 8)
  var before = [u64(0); block_words], errors = [u64(0); block_words], halved = [u64(0); block_words]
  for k in 0..block_words { before[k] = bytes.load_be64(8 * k) }
  for k in 0..block_words { errors[k] = bytes.load_be64(8 * k + 8) }
  for k in 0..block_words { halved[k] = errors[k] >> 1 }

  spec words = errors
  prove every k in 0..block_words {
    recording.has_word(at + 64 * k - 64, before[k], 64)
      and recording.has_word(at + 64 * k, words[k], 64)
  } by {
    a_load_is_a_word(recording, bytes, at - 64, k)
    a_load_is_a_word(recording, bytes, at - 64, k + 1)
  }

  prove every k in 0..block_words { are_errors(words[k], 0, before[k], words[k]) } by {
    register.errors_of_no_taps(before[k], words[k])
  }

  var left = taps
  while left != 0 {
    invariant every k in 0..block_words { are_errors(errors[k], taps ^ left, before[k], words[k]) }

    tap = left.trailing_zeros()
    spec earlier = errors
    prove every k in 0..block_words {
      are_errors(
        earlier[k] ^ register.delayed(before[k], words[k], tap),
        taps ^ (left & (left - 1)),
        before[k],
        words[k],
      )
    } by {
      with_nearest_tap(earlier[k], taps, left, before[k], words[k])
    }

    left &= left - 1
    for k in 0..block_words { errors[k] ^= (halved[k] >> tap) ^ (before[k] <<% (63 - tap)) }
    prove every k in 0..block_words {
      errors[k] == earlier[k] ^ register.delayed(before[k], words[k], tap)
    }
  }

  spec unmasked = errors
  for k in 0..block_words { errors[k] &= wanted | past_first_word[k] }
  prove every k in 0..block_words {
    shows_errors(errors[k], if k == 0 { wanted } else { ~u64(0) }, taps, recording, at + 64 * k)
  } by {
    mask = if k == 0 { wanted } else { ~u64(0) }
    prove errors[k] == unmasked[k] & mask by { cases k }
    errors_are_wrong_predictions(
      unmasked[k],
      mask,
      taps,
      before[k],
      words[k],
      recording,
      at + 64 * k,
    )
  }

  errors
}

// Returns the first position from which the taps predict every bit up to `end`, but no less than
// `limit`.
pub inline fn predicts_from(taps: u64, recording: Excerpt, limit: Count, end: Count) -> Count {
  require limit <= end

  claim limit <= result <= end
  claim every position in result..end { predicts(taps, recording, position) }
  claim result == limit or not predicts(taps, recording, result - 1)

  var at: Int = end
  while at > limit {
    before = recording.word(at - 128)
    word = recording.word(at - 64)
    var errors = word, left = taps
    proof register.errors_of_no_taps(before, word)
    while left != 0 {
      invariant are_errors(errors, taps ^ left, before, word)

      tap = left.trailing_zeros()
      proof with_nearest_tap(errors, taps, left, before, word)
      left &= left - 1
      errors ^= ((word >> 1) >> tap) ^ (before <<% (63 - tap))
    }

    proof {
      errors_are_wrong_predictions(errors, ~u64(0), taps, before, word, recording, at - 64)
      last_error(errors, taps, recording, at)
    }

    if errors != 0 { return max(at - errors.trailing_zeros(), limit) }
    at -= 64
  }

  limit
}
