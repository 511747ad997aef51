// Finds how far a register's taps predict a recording.
//
// Every bit is already known, so no prediction has to wait for another. The errors in a whole block
// are the XOR of the block with one delayed copy of itself for each tap.
import ./bits { Count }
import ./excerpt { Excerpt }

const block_words = 8

// Returns the first position from `start` on that the taps don't predict, or else `limit`.
pub inline fn holds_until(taps: u64, recording: Excerpt, start: Count, limit: Count) -> Count {
  require start <= limit

  claim start <= result <= limit

  var at = start - start % 8, wanted = without_first(start % 8)
  while at < limit {
    invariant at + wanted.leading_zeros() >= start

    errors = block_errors(taps, recording, at, wanted)
    var wrong_words: u8 = 0
    for k in 0..block_words {
      wrong_words |= if errors[k] != 0 { u8(1) << k } else { 0 }
    }

    if wrong_words != 0 {
      first = wrong_words.trailing_zeros()
      return min(at + 64 * first + errors[first].leading_zeros(), limit)
    }

    at += 64 * block_words
    wanted = ~u64(0)
  }

  limit
}

const past_first_word: [u64; block_words] = [
  0,
  ~u64(0),
  ~u64(0),
  ~u64(0),
  ~u64(0),
  ~u64(0),
  ~u64(0),
  ~u64(0),
]

// Returns a 1 for each wrong prediction in the block that begins at `at`, the start of a byte. In
// the first word, only the `wanted` bits count.
inline fn block_errors(taps: u64, recording: Excerpt, at: Int, wanted: u64) -> [u64; block_words] {
  claim result[0].leading_zeros() >= wanted.leading_zeros()

  bytes = recording.bytes_at(at - 64, 8 * block_words + 8)
  var before = [u64(0); block_words], errors = [u64(0); block_words], halved = [u64(0); block_words]
  for k in 0..block_words { before[k] = bytes.load_be64(8 * k) }
  for k in 0..block_words { errors[k] = bytes.load_be64(8 * k + 8) }
  for k in 0..block_words { halved[k] = errors[k] >> 1 }

  var left = taps
  while left != 0 {
    tap = left.trailing_zeros()
    left &= left - 1
    for k in 0..block_words { errors[k] ^= (halved[k] >> tap) ^ (before[k] <<% (63 - tap)) }
  }

  for k in 0..block_words { errors[k] = masked(errors[k], wanted | past_first_word[k]) }
  errors
}

inline fn without_first(count: Int) -> u64 {
  require 0 <= count < 64

  claim result.leading_zeros() == count by bits

  ~u64(0) >> count
}

inline fn masked(word: u64, mask: u64) -> u64 {
  claim result.leading_zeros() >= mask.leading_zeros() by bits

  word & mask
}

// Returns the first position from which the taps predict every bit up to `end`, but no less than
// `limit`.
pub inline fn holds_from(taps: u64, recording: Excerpt, limit: Count, end: Count) -> Count {
  require limit <= end

  claim limit <= result <= end

  var at: Int = end
  while at > limit {
    before = recording.word(at - 128)
    word = recording.word(at - 64)
    var errors = word, left = taps
    while left != 0 {
      tap = left.trailing_zeros()
      left &= left - 1
      errors ^= ((word >> 1) >> tap) ^ (before <<% (63 - tap))
    }

    if errors != 0 { return max(at - errors.trailing_zeros(), limit) }
    at -= 64
  }

  limit
}
