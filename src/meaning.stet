// What a body means, for claims. This follows the table at the top of stretches.stet a bit at a
// time, and calls none of the code that reads or writes one.
part proofs/meaning

import ./bits { number }
import ./divider { Divider }

pub spec type Stored =
  | played(taps: u64, state: u64, count: Int, divider: Divider)
  | kept(List<Bool>)

// A stretch that takes `size` bits of a body.
pub spec data Parsed { stored: Stored, size: Int }

// Returns the stretch that the bits begin with, unless it breaks the rules.
pub spec fn first_in(body: [Bool]) -> Parsed? {
  opaque

  claim if result is some(parsed) { 13 <= parsed.size <= body.size }

  if body.size < 13 or body.size < header_size_in(body) { return none }
  (kind, start, count) = (kind_in(body), header_size_in(body), count_in(body))
  if count > 1 << 59 { return none }
  if kind == 127 {
    if start + count > body.size { return none }
    return Parsed { stored: :kept(body[start..start + count]), size: start + count }
  }

  if kind == 0 {
    return Parsed { stored: :played(0, 0, count, Divider {}), size: start }
  }

  if 97 <= kind <= 108 { return held_in(body, start, kind - 96, count) }
  register_in(body, start, kind, count, Divider {})
}

// Returns the held stretch whose three fields of `width` bits begin at `start`.
pub spec fn held_in(body: [Bool], start: Int, width: Int, count: Int) -> Parsed? {
  opaque

  require 0 <= start, 1 <= width <= 12

  claim if result is some(parsed) { start <= parsed.size <= body.size }

  if start + 3 * width > body.size { return none }
  length = Int(number(body[start..start + width])) + 1
  hold = Int(number(body[start + width..start + 2 * width])) + 1
  missed = Int(number(body[start + 2 * width..start + 3 * width]))
  if hold < 2 or hold > 4096 or missed >= hold { return none }
  register_in(body, start + 3 * width, length, count, Divider { hold, missed })
}

// Returns the stretch whose taps begin at `start`.
pub spec fn register_in(
  body: [Bool],
  start: Int,
  length: Int,
  count: Int,
  divider: Divider,
) -> Parsed? {
  require 0 <= start, 1 <= length

  end = start + 2 * length - 1
  if length > min(count, 64) or end > body.size { return none }
  taps = number([true] + body[start..end - length])
  Parsed { stored: :played(taps, number(body[end - length..end]), count, divider), size: end }
}

pub spec fn kind_in(body: [Bool]) -> Int {
  require body.size >= 13

  number(body[..7])
}

pub spec fn header_size_in(body: [Bool]) -> Int {
  require body.size >= 13

  claim 13 <= result < 13 + 64 by { bits.a_number_fits(body[7..13]) }

  13 + Int(number(body[7..13]))
}

pub spec fn count_in(body: [Bool]) -> Int {
  require body.size >= 13, body.size >= header_size_in(body)

  number([true] + body[13..header_size_in(body)])
}

pub spec fn Stored.sound(self) -> [Bool] {
  match self {
    :played(taps, state, count, divider) => divider.sound(taps, state, count)
    :kept(flags) => flags
  }
}

// What the stretches play, up to the first that breaks the rules.
pub spec fn decoded(body: [Bool]) -> [Bool] {
  opaque

  decreases body.size

  parsed = first_in(body) else return []
  parsed.stored.sound() + decoded(body[parsed.size..])
}

// What's left of the body then.
pub spec fn leftover(body: [Bool]) -> [Bool] {
  opaque

  decreases body.size

  parsed = first_in(body) else return body
  leftover(body[parsed.size..])
}

// Whether it's stretches that play no more than a recording can have, and then up to seven zeros.
pub spec fn is_well_formed(body: [Bool]) -> Bool {
  is_padding(leftover(body)) and decoded(body).size <= 1 << 59
}

// Whether these bytes are a body for just this recording.
pub spec fn is_body_for(bytes: [u8], recording: [Bool]) -> Bool {
  body = bits.flags_of(bytes, 0, 8 * bytes.size)
  is_well_formed(body) and decoded(body) == recording
}

pub spec fn is_padding(flags: [Bool]) -> Bool {
  flags.size < 8 and every flag in flags { not flag }
}

// Whether the body is whole stretches, which play just this recording.
pub spec fn plays(body: [Bool], recording: [Bool]) -> Bool {
  decoded(body) == recording and leftover(body).is_empty()
}

// Whether the body has whole stretches from `start` up to `end`, which play `count` bits.
pub spec fn skips(body: [Bool], start: Int, end: Int, count: Int) -> Bool {
  0 <= start <= end <= body.size
    and 0 <= count <= decoded(body[start..]).size
    and decoded(body[start..])[count..] == decoded(body[end..])
    and leftover(body[start..]) == leftover(body[end..])
}
