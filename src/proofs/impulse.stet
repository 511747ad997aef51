// Why `impulse` is right. A polynomial over GF(2) has its constant term in bit 0 here, and products
// drop the terms from x^64 on.
part of stepper

spec fn product(first: u64, second: u64) -> u64 {
  decreases first

  if first == 0 { return 0 }
  (if has_bit(first, 0) { second } else { 0 }) ^ (product(first >> 1, second) <<% 1)
}

proof fn product_is_linear(first: u64, second: u64, third: u64) {
  decreases first

  claim product(first, second ^ third) == product(first, second) ^ product(first, third)

  if first != 0 { product_is_linear(first >> 1, second, third) }
}

proof fn product_shifts(first: u64, second: u64) {
  decreases first

  claim product(first, second <<% 1) == product(first, second) <<% 1

  if first != 0 { product_shifts(first >> 1, second) }
}

proof fn product_with_one(first: u64) {
  decreases first

  claim product(first, 1) == first and product(first, 0) == 0

  if first != 0 { product_with_one(first >> 1) }
}

proof fn product_by_lowest_term(first: u64, second: u64) {
  claim product(first, second)
    == (if has_bit(second, 0) { first } else { 0 }) ^ (product(first, second >> 1) <<% 1)

  product_is_linear(first, second & 1, (second >> 1) <<% 1)
  product_shifts(first, second >> 1)
  product_with_one(first)
}

proof fn product_commutes(first: u64, second: u64) {
  decreases first

  claim product(first, second) == product(second, first)

  if first != 0 {
    product_commutes(first >> 1, second)
    product_by_lowest_term(second, first)
  }
}

proof fn factors_swap(first: u64, second: u64, third: u64) {
  decreases first

  claim product(first, product(second, third)) == product(second, product(first, third))

  product_with_one(second)
  if first != 0 {
    factors_swap(first >> 1, second, third)
    rest = product(first >> 1, third)
    product_is_linear(second, if has_bit(first, 0) { third } else { 0 }, rest <<% 1)
    product_shifts(second, rest)
  }
}

proof fn spread_squares(polynomial: u64) {
  decreases polynomial

  claim product(polynomial, polynomial) == spread(polynomial)

  if polynomial != 0 {
    spread_squares(polynomial >> 1)
    product_by_lowest_term(polynomial >> 1, polynomial)
  }
}

proof fn twice_by(factor: u64, polynomial: u64) {
  claim product(factor, product(polynomial, factor)) == product(spread(factor), polynomial)

  factors_swap(factor, polynomial, factor)
  spread_squares(factor)
  product_commutes(polynomial, spread(factor))
}

proof fn product_shifts_by(first: u64, second: u64, count: Int) {
  require 0 <= count < 64

  claim product(first, second <<% count) == product(first, second) <<% count

  if count > 0 {
    product_shifts_by(first, second, count - 1)
    product_shifts(first, second <<% (count - 1))
  }
}

// In the integer product, each group of four bits counts the terms that meet there. Only the top
// group's count can reach 16, and its carry is dropped.
spec fn has_no_carries(counts: u64, class: Int) -> Bool {
  require 0 <= class < 4

  lowest(counts, class) == 0
    and every group in 0..15 { (counts >> (4 * group + class)) & 15 <= group + 1 }
}

proof fn one_more_count(counts: u64, term: u64, class: Int) {
  require 0 <= class < 4, has_no_carries(counts, class), term & ~(every_fourth << class) == 0

  claim has_no_carries(term +% (counts <<% 4), class)
  claim (term +% (counts <<% 4)) & (every_fourth << class)
    == term ^ ((counts & (every_fourth << class)) <<% 4)
}

proof fn carries_fall_in_the_gaps(sparse: u64, part: u64, class: Int) {
  require 0 <= class < 4, sparse & ~every_fourth == 0, part & ~(every_fourth << class) == 0
  decreases sparse

  claim has_no_carries(sparse *% part, class)
  claim (sparse *% part) & (every_fourth << class) == product(sparse, part)

  if sparse != 0 {
    rest = sparse >> 4
    term = if has_bit(sparse, 0) { part } else { u64(0) }
    carries_fall_in_the_gaps(rest, part, class)
    integer_product_by_lowest_group(sparse, part)
    one_more_count(rest *% part, term, class)
    product_by_lowest_group(sparse, part)
  }
}

proof fn integer_product_by_lowest_group(sparse: u64, part: u64) {
  require sparse & 14 == 0

  claim sparse *% part
    == (if has_bit(sparse, 0) { part } else { 0 }) +% (((sparse >> 4) *% part) <<% 4)
}

proof fn product_by_lowest_group(sparse: u64, part: u64) {
  require sparse & 14 == 0

  claim product(sparse, part)
    == (if has_bit(sparse, 0) { part } else { 0 }) ^ (product(sparse >> 4, part) <<% 4)

  prove sparse == (sparse & 1) ^ ((sparse >> 4) <<% 4)

  product_commutes(sparse, part)
  product_is_linear(part, sparse & 1, (sparse >> 4) <<% 4)
  product_shifts_by(part, sparse >> 4, 4)
  product_with_one(part)
}

proof fn four_classes(sparse: u64, polynomial: u64) {
  spec a = polynomial & every_fourth
  spec b = polynomial & (every_fourth << 1)
  spec c = polynomial & (every_fourth << 2)
  spec d = polynomial & (every_fourth << 3)
  claim product(sparse, polynomial)
    == product(sparse, a) ^ product(sparse, b) ^ product(sparse, c) ^ product(sparse, d)

  product_is_linear(sparse, a, b)
}

proof fn even_terms_split(even: u64, polynomial: u64) {
  require even & ~every_other == 0

  claim product(even, polynomial)
    == product(even & every_fourth, polynomial)
      ^ (product((even >> 2) & every_fourth, polynomial) <<% 2)

  (low, high) = (even & every_fourth, (even >> 2) & every_fourth)
  prove even == low ^ (high <<% 2)
  product_commutes(even, polynomial)
  product_is_linear(polynomial, low, high <<% 2)
  product_shifts_by(polynomial, high, 2)
}

// The build works this out.
const is_table_right: Bool = inverts_all()

fn inverts_all() -> Bool {
  claim if result {
    every near_taps in 0..128 { inverts(near_taps) }
  }

  for near_taps in 0..128 {
    if not inverts(near_taps) { return false }
  }

  true
}

fn inverts(near_taps: Int) -> Bool {
  (eighth_powers[near_taps] *% spread(spread(spread(u64(2 * near_taps + 1))))) & every_fourth == 1
}

proof fn the_table_inverts(near_taps: Int) {
  require 0 <= near_taps < 128

  spec entry = eighth_powers[near_taps]
  spec eighth_power = spread(spread(spread(u64(2 * near_taps + 1))))
  claim entry & ~every_fourth == 0
  claim product(entry, eighth_power) == 1

  prove is_table_right and inverts_all()
  carries_fall_in_the_gaps(entry, eighth_power, 0)
}

proof fn the_series_inverts(taps: u64) {
  spec polynomial = (taps <<% 1) | 1
  spec by_four = product(eighth_powers[Int(taps & 127)], spread(spread(polynomial)))
  spec by_two = product(by_four, spread(polynomial))
  claim product(polynomial, product(by_two, polynomial)) == 1

  entry = eighth_powers[Int(taps & 127)]

  // Each factor meets itself and is squared, until only C(x^8) is left to meet the table.
  twice_by(polynomial, by_two)
  twice_by(spread(polynomial), by_four)                                 // C(x^4)
  twice_by(spread(spread(polynomial)), eighth_powers[Int(taps & 127)])  // C(x^8)
  prove spread(spread(spread(polynomial)))
    == spread(spread(spread(u64(2 * Int(taps & 127) + 1)))) by bits
  the_table_inverts(Int(taps & 127))
  product_commutes(entry, spread(spread(spread(polynomial))))
}

// Multiplying by the taps' polynomial gives their errors.
proof fn product_has_the_errors(taps: u64, series: u64, count: Int) {
  require 0 <= count <= 64

  spec near = lowest(taps, count)
  claim register.are_errors(
    (series ^ (product(series, near) <<% 1)).reverse_bits(),
    near,
    0,
    series.reverse_bits(),
  )

  word = series.reverse_bits()
  product_with_one(series)
  if count == 0 {
    register.errors_of_no_taps(0, word)
    prove near == 0
    same_errors(word, 0, (series ^ (product(series, near) <<% 1)).reverse_bits(), near, word)
  } else {
    product_has_the_errors(taps, series, count - 1)
    nearer = lowest(taps, count - 1)
    bit = u64(1) <<% (count - 1)
    prove near == (if has_bit(taps, count - 1) { nearer ^ bit } else { nearer }) by bits
    if has_bit(taps, count - 1) {
      product_is_linear(series, nearer, bit)
      product_shifts_by(series, 1, count - 1)
      errors = (series ^ (product(series, nearer) <<% 1)).reverse_bits()
      register.errors_of_one_more_tap(errors, nearer, 0, word, count - 1)
      prove product(series, near) == product(series, nearer) ^ (series <<% (count - 1))
      more = (series ^ (product(series, near) <<% 1)).reverse_bits()
      same_errors(errors ^ register.delayed(0, word, count - 1), nearer ^ bit, more, near, word)
    }
  }
}

proof fn same_errors(errors: u64, taps: u64, other_errors: u64, other_taps: u64, word: u64) {
  require register.are_errors(errors, taps, 0, word), errors == other_errors, taps == other_taps

  claim register.are_errors(other_errors, other_taps, 0, word)
}

proof fn the_inverse_is_the_impulse(taps: u64, series: u64) {
  require product((taps <<% 1) | 1, series) == 1

  claim series.reverse_bits() == stepped(taps, 1, 63)

  product_commutes((taps <<% 1) | 1, series)
  prove (taps <<% 1) | 1 == 1 ^ (taps <<% 1)
  product_is_linear(series, 1, taps <<% 1)
  product_with_one(series)
  product_shifts(series, taps)
  product_has_the_errors(taps, series, 64)
  prove lowest(taps, 64) == taps
  prove series ^ (product(series, taps) <<% 1) == 1
  prove register.history_in(0, series.reverse_bits(), 1) == 1
  errors = (series ^ (product(series, lowest(taps, 64)) <<% 1)).reverse_bits()
  register.no_errors_are_steps(errors, lowest(taps, 64), 0, series.reverse_bits(), 1, 64)
}
