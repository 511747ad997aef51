// Why a word of errors says which bits the taps predict.
part of prediction

// Whether `errors` has a 1 for each wrong prediction from `at` on, among the `wanted` bits.
spec fn shows_errors(errors: u64, wanted: u64, taps: u64, recording: Excerpt, at: Int) -> Bool {
  every position in at..at + 64 {
    has_bit(errors, 63 - (position - at))
      == (has_bit(wanted, 63 - (position - at)) and not predicts(taps, recording, position))
  }
}

proof fn a_load_is_a_word(recording: Excerpt, bytes: [u8], at: Int, word: Int) {
  require 0 <= word, 8 * word + 8 <= bytes.size
  require every k in 0..8 * bytes.size { bits.bit_at(bytes, k) == recording.bit(at + k) }

  claim recording.has_word(at + 64 * word, bytes.load_be64(8 * word), 64)

  bits.a_load_has_its_bits(bytes, 8 * word)
}

proof fn with_nearest_tap(errors: u64, taps: u64, left: u64, before: u64, word: u64) {
  require left != 0, are_errors(errors, taps ^ left, before, word)

  spec tap = left.trailing_zeros()
  claim are_errors(
    errors ^ register.delayed(before, word, tap),
    taps ^ (left & (left - 1)),
    before,
    word,
  )

  prove left & (left - 1) == left ^ (u64(1) <<% tap) by bits
  prove taps ^ (left & (left - 1)) == (taps ^ left) ^ (u64(1) <<% tap)
  register.errors_of_one_more_tap(errors, taps ^ left, before, word, tap)
}

proof fn errors_are_wrong_predictions(
  errors: u64,
  wanted: u64,
  taps: u64,
  before: u64,
  word: u64,
  recording: Excerpt,
  at: Int,
) {
  require recording.has_word(at - 64, before, 64), recording.has_word(at, word, 64)
  require are_errors(errors, taps, before, word)

  claim shows_errors(errors & wanted, wanted, taps, recording, at)

  prove every position in at..at + 64 {
    has_bit(errors, 63 - (position - at)) == not predicts(taps, recording, position)
  } by {
    histories_agree(before, word, recording, at, position - at)
  }
}

proof fn histories_agree(before: u64, word: u64, recording: Excerpt, at: Int, count: Int) {
  require recording.has_word(at - 64, before, 64), recording.has_word(at, word, 64), 0 <= count < 64

  claim register.history_in(before, word, count) == history_at(recording, at + count, 64)

  bits.same_bits(register.history_in(before, word, count), history_at(recording, at + count, 64))
}

spec fn shows_block(
  errors: [u64; block_words],
  taps: u64,
  recording: Excerpt,
  at: Int,
  skipped: Int,
) -> Bool {
  require 0 <= skipped < 8

  every k in 0..block_words {
    shows_errors(
      errors[k],
      if k == 0 { ~u64(0) >> skipped } else { ~u64(0) },
      taps,
      recording,
      at + 64 * k,
    )
  }
}

proof fn up_to_an_error(errors: u64, taps: u64, recording: Excerpt, at: Int, skipped: Int) {
  require 0 <= skipped < 8, shows_errors(errors, ~u64(0) >> skipped, taps, recording, at)

  spec end = at + errors.leading_zeros()
  claim at + skipped <= end and (errors == 0 or not predicts(taps, recording, end))
  claim every position in at + skipped..end { predicts(taps, recording, position) }

  prove errors == 0 or has_bit(errors, 63 - errors.leading_zeros()) by bits
}

proof fn no_error(
  errors: [u64; block_words],
  words: Int,
  taps: u64,
  recording: Excerpt,
  at: Int,
  skipped: Int,
) {
  require 0 <= skipped < 8, shows_block(errors, taps, recording, at, skipped)
  require 0 <= words <= block_words, every k in 0..words { errors[k] == 0 }

  claim every position in at + skipped..at + 64 * words { predicts(taps, recording, position) }

  if words > 0 { no_error(errors, words - 1, taps, recording, at, skipped) }
}

proof fn first_error(
  errors: [u64; block_words],
  wrong_words: u8,
  taps: u64,
  recording: Excerpt,
  at: Int,
  skipped: Int,
) {
  require 0 <= skipped < 8, shows_block(errors, taps, recording, at, skipped)
  require wrong_words != 0,
    every k in 0..block_words { has_bit(wrong_words, k) == (errors[k] != 0) }

  spec first = wrong_words.trailing_zeros()
  spec end = at + 64 * first + errors[first].leading_zeros()
  claim at + skipped <= end and not predicts(taps, recording, end)
  claim every position in at + skipped..end { predicts(taps, recording, position) }

  no_error(errors, first, taps, recording, at, skipped)
  up_to_an_error(
    errors[first],
    taps,
    recording,
    at + 64 * first,
    if first == 0 { skipped } else { 0 },
  )
}

proof fn last_error(errors: u64, taps: u64, recording: Excerpt, end: Int) {
  require shows_errors(errors, ~u64(0), taps, recording, end - 64)

  spec start = end - errors.trailing_zeros()
  claim errors == 0 or not predicts(taps, recording, start - 1)
  claim every position in start..end { predicts(taps, recording, position) }
}
