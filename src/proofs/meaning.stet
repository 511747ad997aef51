// Stretches can be read one at a time, and joined.
part of meaning

pub proof fn one_stretch(body: [Bool]) {
  claim if first_in(body) is some(parsed) {
    decoded(body) == parsed.stored.sound() + decoded(body[parsed.size..])
      and leftover(body) == leftover(body[parsed.size..])
  } else {
    decoded(body).is_empty() and leftover(body) == body
  }
}

pub proof fn no_stretch(body: [Bool]) {
  require body.size < 13

  claim decoded(body).is_empty() and leftover(body) == body

  one_stretch(body)
}

// A stretch reads the same whatever follows it.
pub proof fn whatever_follows(body: [Bool], rest: [Bool]) {
  require first_in(body) is not none

  claim first_in(body + rest) == first_in(body)

  unfold first_in(body)
  unfold first_in(body + rest)
  longer = body + rest
  prove longer[..7] == body[..7] and longer[7..13] == body[7..13]
  start = header_size_in(body)
  prove longer[13..start] == body[13..start]
  (kind, count) = (kind_in(body), count_in(body))
  prove kind_in(longer) == kind and header_size_in(longer) == start and count_in(longer) == count
  if kind == 127 {
    prove longer[start..start + count] == body[start..start + count]
  } else if kind > 0 {
    end = start + 2 * kind - 1
    prove longer[start..end - kind] == body[start..end - kind]
    prove longer[end - kind..end] == body[end - kind..end]
  }
}

pub proof fn stretches_join(first: [Bool], second: [Bool]) {
  require leftover(first).is_empty()
  decreases first.size

  claim decoded(first + second) == decoded(first) + decoded(second)
  claim leftover(first + second) == leftover(second)

  one_stretch(first)
  if first_in(first) is some(parsed) {
    whatever_follows(first, second)
    one_stretch(first + second)
    prove (first + second)[parsed.size..] == first[parsed.size..] + second
    stretches_join(first[parsed.size..], second)
  } else {
    prove first + second == second
  }
}

pub proof fn a_single_stretch(body: [Bool], stored: Stored) {
  require first_in(body) == Parsed { stored, size: body.size }

  claim plays(body, stored.sound())

  one_stretch(body)
  no_stretch(body[body.size..])
}

pub proof fn skips_add(body: [Bool], start: Int, middle: Int, end: Int, first: Int, second: Int) {
  claim if skips(body, start, middle, first) and skips(body, middle, end, second) {
    skips(body, start, end, first + second)
  }
}

pub proof fn skips_a_stretch(body: [Bool], at: Int) {
  require 0 <= at <= body.size

  claim if first_in(body[at..]) is some(parsed) {
    skips(body, at, at + parsed.size, parsed.stored.sound().size)
  }

  one_stretch(body[at..])
  if first_in(body[at..]) is some(parsed) {
    prove body[at..][parsed.size..] == body[at + parsed.size..]
  }
}
