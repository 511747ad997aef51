// Stretches can be read one at a time, and joined.
part of meaning

pub proof fn one_stretch(body: [Bool]) {
  claim if first_in(body) is some(parsed) {
    decoded(body) == parsed.stored.sound() + decoded(body[parsed.size..])
      and leftover(body) == leftover(body[parsed.size..])
  } else {
    decoded(body).is_empty() and leftover(body) == body
  }
}

// A stretch reads the same whatever follows it.
pub proof fn whatever_follows(body: [Bool], rest: [Bool]) {
  require first_in(body) is not none

  claim first_in(body + rest) == first_in(body)

  unfold first_in(body)
  longer = body + rest
  start = header_size_in(body)
  (kind, count) = (kind_in(body), count_in(body))
  prove kind_in(longer) == kind and header_size_in(longer) == start and count_in(longer) == count
  if 97 <= kind <= 108 {
    whatever_follows_a_held_one(body, rest, start, kind - 96, count)
  }
}

proof fn whatever_follows_a_held_one(
  body: [Bool],
  rest: [Bool],
  start: Int,
  width: Int,
  count: Int,
) {
  require 0 <= start, 1 <= width <= 12, held_in(body, start, width, count) is not none

  claim held_in(body + rest, start, width, count) == held_in(body, start, width, count)

  prove (body + rest)[start..start + width] == body[start..start + width]
}

pub proof fn stretches_join(first: [Bool], second: [Bool]) {
  require leftover(first).is_empty()
  decreases first.size

  claim decoded(first + second) == decoded(first) + decoded(second)
  claim leftover(first + second) == leftover(second)

  if first_in(first) is some(parsed) {
    whatever_follows(first, second)
    stretches_join(first[parsed.size..], second)
  }
}

pub proof fn a_single_stretch(body: [Bool], stored: Stored) {
  require first_in(body) == Parsed { stored, size: body.size }

  claim plays(body, stored.sound())

  one_stretch(body)
}
