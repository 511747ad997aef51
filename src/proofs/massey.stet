// Why a correction keeps the register right, and as short as it can be.
part of massey

spec fn flag_at(flags: [Bool], at: Int) -> Bool { 0 <= at < flags.size and flags[at] }

spec fn Errors.at(self, k: Int) -> Bool {
  if k < 64 { has_bit(@near, 63 - k) } else { has_bit(@far, 127 - k) }
}

// Whether these are the taps' errors, from bit `seen` to the window's end.
spec fn Errors.are_of(self, taps: u64, flags: [Bool], seen: Int) -> Bool {
  every at in seen..window { @at(at - seen) == is_wrong(taps, flags, at) }
}

// Whether adding the correction changes the next prediction, none of the earlier ones that count,
// and the later ones as `errors` says.
spec fn corrects(
  correction: u64,
  errors: Errors,
  flags: [Bool],
  complexity: Int,
  predicted: Int,
) -> Bool {
  seen = complexity + predicted
  (every at in seen + 1..window {
    errors.at(at - seen - 1) == prediction(correction, flags, at)
  })
    and (complexity == 0 or prediction(correction, flags, seen))
    and every at in predicted + 1..seen { not prediction(correction, flags, at) }
}

proof fn predictions_add(first: u64, second: u64, flags: [Bool], at: Int) {
  decreases Int(first) + Int(second)

  claim prediction(first ^ second, flags, at)
    == (prediction(first, flags, at) != prediction(second, flags, at))

  if first != 0 and second != 0 {
    predictions_add(first >> 1, second >> 1, flags, at - 1)
    prove (first ^ second) >> 1 == (first >> 1) ^ (second >> 1)
  }
}

proof fn predictions_shift(taps: u64, shift: Int, flags: [Bool], at: Int) {
  require 0 <= shift < 64, taps.bit_width() + shift <= 64

  claim prediction(taps <<% shift, flags, at) == prediction(taps, flags, at - shift)

  if shift > 0 {
    predictions_shift(taps, shift - 1, flags, at - 1)
    shifts_back(taps, shift)
  }
}

proof fn shifts_back(taps: u64, shift: Int) {
  require 0 < shift < 64, taps.bit_width() + shift <= 64

  claim (taps <<% shift) >> 1 == taps <<% (shift - 1) and not has_bit(taps <<% shift, 0) by bits
}

proof fn the_next_error(errors: Errors, taps: u64, flags: [Bool], complexity: Int, seen: Int) {
  require 0 <= complexity <= seen,
    errors.are_of(taps, flags, seen),
    follows(taps, flags, complexity, seen)

  spec right_bits = errors.near.leading_zeros()

  require right_bits < 64, seen + right_bits < window

  claim follows(taps, flags, complexity, seen + right_bits)
    and is_wrong(taps, flags, seen + right_bits)
  claim errors.past(right_bits).are_of(taps, flags, seen + right_bits + 1)
}

// The correction keeps its effect, if it's moved on by a bit for each bit that's seen.
proof fn the_correction_waits(
  correction: u64,
  errors: Errors,
  flags: [Bool],
  complexity: Int,
  predicted: Int,
  shift: Int,
) {
  require 0 <= shift < 64,
    correction.bit_width() + shift <= 64,
    corrects(correction, errors, flags, complexity, predicted)

  claim corrects(correction <<% shift, errors, flags, complexity, predicted + shift)

  prove every at in predicted + shift..max(window, complexity + predicted + shift + 1) {
    prediction(correction <<% shift, flags, at) == prediction(correction, flags, at - shift)
  } by {
    predictions_shift(correction, shift, flags, at)
  }
}

proof fn the_correction_is_added(
  taps: u64,
  errors: Errors,
  correction: u64,
  effect: Errors,
  flags: [Bool],
  complexity: Int,
  predicted: Int,
) {
  spec wrong = complexity + predicted

  require 0 <= complexity,
    0 <= predicted,
    wrong < window,
    corrects(correction, effect, flags, complexity, predicted)
  require follows(taps, flags, complexity, wrong),
    is_wrong(taps, flags, wrong),
    errors.are_of(taps, flags, wrong + 1)

  claim follows(taps ^ correction, flags, max(complexity, predicted + 1), wrong + 1)
  claim errors.plus(effect).are_of(taps ^ correction, flags, wrong + 1)

  prove every at in 0..window {
    is_wrong(taps ^ correction, flags, at)
      == (is_wrong(taps, flags, at) != prediction(correction, flags, at))
  } by {
    predictions_add(taps, correction, flags, at)
  }
}

// Taps that have just gone wrong become the next correction.
proof fn the_taps_will_correct(
  taps: u64,
  errors: Errors,
  flags: [Bool],
  complexity: Int,
  predicted: Int,
) {
  spec wrong = complexity + predicted

  require taps.bit_width() <= complexity <= predicted, complexity < 64, wrong < window
  require follows(taps, flags, complexity, wrong),
    is_wrong(taps, flags, wrong),
    errors.are_of(taps, flags, wrong + 1)

  claim corrects(with_constant_term(taps), errors, flags, predicted + 1, complexity)
}

// What the first taps predict from the second's predictions.
spec fn through(first: u64, second: u64, flags: [Bool], at: Int) -> Bool {
  decreases first

  first != 0
    and (has_bit(first, 0) and prediction(second, flags, at - 1))
      != through(first >> 1, second, flags, at - 1)
}

proof fn through_the_nearest_tap(first: u64, second: u64, flags: [Bool], at: Int) {
  decreases first

  claim through(first, second, flags, at)
    == ((has_bit(second, 0) and prediction(first, flags, at - 1))
      != through(first, second >> 1, flags, at - 1))
  claim not through(first, 0, flags, at)

  if first != 0 { through_the_nearest_tap(first >> 1, second, flags, at - 1) }
}

proof fn either_way_round(first: u64, second: u64, flags: [Bool], at: Int) {
  decreases first

  claim through(first, second, flags, at) == through(second, first, flags, at)

  through_the_nearest_tap(second, first, flags, at)
  if first != 0 { either_way_round(first >> 1, second, flags, at - 1) }
}

proof fn through_right_predictions(first: u64, second: u64, flags: [Bool], from: Int, at: Int) {
  require from + first.bit_width() <= at, follows(second, flags, from, at)
  decreases first

  claim through(first, second, flags, at) == prediction(first, flags, at)

  if first != 0 {
    through_right_predictions(first >> 1, second, flags, from, at - 1)
  }
}

// Massey's theorem. Two registers that agree for as many bits as both lengths agree on the next.
proof fn the_register_has_to_grow(taps: u64, flags: [Bool], complexity: Int, wrong: Int) {
  require taps.bit_width() <= complexity,
    follows(taps, flags, complexity, wrong),
    is_wrong(taps, flags, wrong)

  claim needs(flags, wrong + 1 - complexity, wrong + 1)

  prove every other: u64 {
    every length in other.bit_width()..wrong + 1 - complexity {
      not follows(other, flags, length, wrong + 1)
    }
  } by {
    // Each register's prediction can be worked out through the other's, and the order doesn't
    // matter.
    through_right_predictions(other, taps, flags, complexity, wrong)
    through_right_predictions(taps, other, flags, length, wrong)
    either_way_round(taps, other, flags, wrong)
  }
}

pub proof fn more_bits_need_as_much(flags: [Bool], complexity: Int, seen: Int, more: Int) {
  require needs(flags, complexity, seen), seen <= more

  claim needs(flags, complexity, more)
}

proof fn a_prediction_is_a_parity(taps: u64, history: u64, flags: [Bool], at: Int) {
  require every k in 0..taps.bit_width() { has_bit(history, k) == flag_at(flags, at - 1 - k) }
  decreases taps

  claim prediction(taps, flags, at) == register.is_odd(taps & history)

  if taps != 0 {
    a_prediction_is_a_parity(taps >> 1, history >> 1, flags, at - 1)
    register.parity_by_lowest_bit(taps & history)
    prove (taps & history) >> 1 == (taps >> 1) & (history >> 1)
  }
}

// The taps of a register that plays the bits from `start` on predict those from `first` on.
pub proof fn what_plays_follows(
  other: register.Register,
  flags: [Bool],
  start: Int,
  first: Int,
  end: Int,
) {
  require start <= first, 0 <= first, end <= flags.size
  require every at in first..end { flags[at] == other.bit(at - start) }

  claim follows(other.taps, flags, first + other.length(), end)

  prove every at in first + other.length()..end { not is_wrong(other.taps, flags, at) } by {
    steps = at - start - other.length()
    history = register.stepped(other.taps, other.state, steps)

    a_prediction_is_a_parity(other.taps, history, flags, at)
    if other.taps != 0 { register.history_is_played(other, steps + 1, 0) }
  }
}
