// Why the code that reads and writes a stretch follows meaning.stet.
part of stretches

// A register reads back as it was written, at any bit of a body and whatever comes after it.
pub fn a_register_reads_back(take body: Writer, played: Played, after: bits.Bits) -> Bool {
  claim succeeds and result

  var at: Count = body.size()
  put_played(edit body, played)
  end = body.size()
  spec written = body.flags()[at..]
  whole = finished(body, after)
  proof {
    rest = after.flags()
    meaning.whatever_follows(written, rest)
    prove whole.everything().all[at..] == written + rest
  }

  read(whole, edit at) == :played(played) and at == end
}

// So do kept bits.
pub fn kept_bits_read_back(
  take body: Writer,
  recording: Excerpt,
  start: Count,
  end: Count,
  after: bits.Bits,
) -> ProofOnly<Bool> {
  require start < end

  claim succeeds and result

  var at: Count = body.size()
  put_kept(edit body, recording, start, end)
  spec written = body.flags()[at..]
  whole = finished(body, after)
  proof {
    rest = after.flags()
    meaning.whatever_follows(written, rest)
    prove whole.everything().all[at..] == written + rest
  }

  :kept(kept) = (read(whole, edit at) else return proof_only(false)) else return proof_only(false)
  proof_only(whole.flags(kept.start, kept.start + kept.count) == recording.flags(start, end))
}

fn finished(take body: Writer, after: bits.Bits) -> Excerpt {
  claim result.start == 0 and result.end == result.size
  claim result.everything().all == body.flags() + after.flags()

  body.put_range(after, 0, after.size)
  Excerpt.of_written(body)
}

spec fn header_flags(kind: Int, count: Length) -> [Bool] {
  require 0 <= kind < 128

  width = count_width(count)
  digits(u64(kind), 7) + digits(u64(width), 6) + digits(u64(count), width)
}

proof fn a_header_reads_back(kind: Int, count: Length, rest: [Bool]) {
  require 0 <= kind < 128

  spec body = header_flags(kind, count) + rest
  claim meaning.kind_in(body) == kind and meaning.header_size_in(body) == header_size(count)
  claim meaning.count_in(body) == count

  width = count_width(count)
  bits.is_the_number(body[..7], u64(kind))
  bits.is_the_number(body[7..13], u64(width))
  bits.has_a_leading_one(body[13..13 + width], u64(count))
}

pub proof fn kept_bits_parse(count: Length, flags: [Bool]) {
  require flags.size == count

  spec body = kept_header_flags(count) + flags
  claim meaning.first_in(body) == Parsed { stored: :kept(flags), size: body.size }

  a_header_reads_back(kept_kind, count, flags)
}

spec fn register_flags(register: Register) -> [Bool] {
  digits(register.taps, taps_width(register.length())) + digits(register.state, register.length())
}

spec fn field_flags(played: Played) -> [Bool] {
  length = played.register.length()
  width = field_width(length, played.divider)
  digits(u64(taps_width(length)), width)
    + digits(u64(played.divider.hold - 1), width)
    + digits(u64(played.divider.missed), width)
}

spec fn played_header_flags(played: Played) -> [Bool] {
  length = played.register.length()
  if played.divider.hold == 1 { return header_flags(length, played.count) }
  header_flags(held_kind + field_width(length, played.divider), played.count) + field_flags(played)
}

proof fn a_register_parses(played: Played) {
  spec body = played_header_flags(played) + register_flags(played.register)
  claim meaning.first_in(body) == Parsed { stored: played.stored(), size: body.size }

  length = played.register.length()
  if played.divider.hold == 1 {
    a_header_reads_back(length, played.count, register_flags(played.register))
    if length > 0 {
      taps_and_state_read_back(header_flags(length, played.count), played)
    }
  } else {
    kind = held_kind + field_width(length, played.divider)
    rest = field_flags(played) + register_flags(played.register)
    a_header_reads_back(kind, played.count, rest)
    held_fields_read_back(header_flags(kind, played.count), played)
  }
}

proof fn held_fields_read_back(lead: [Bool], played: Played) {
  require played.divider.hold > 1

  spec width = field_width(played.register.length(), played.divider)
  spec body = lead + field_flags(played) + register_flags(played.register)
  claim meaning.held_in(body, lead.size, width, played.count)
    == Parsed { stored: played.stored(), size: body.size }

  start = lead.size
  bits.is_the_number(body[start..start + width], u64(played.register.length() - 1))
  bits.is_the_number(body[start + width..start + 2 * width], u64(played.divider.hold - 1))
  bits.is_the_number(body[start + 2 * width..start + 3 * width], u64(played.divider.missed))
  taps_and_state_read_back(lead + field_flags(played), played)
}

proof fn taps_and_state_read_back(lead: [Bool], played: Played) {
  require played.register.length() > 0

  spec length = played.register.length()
  spec body = lead + register_flags(played.register)
  claim meaning.register_in(body, lead.size, length, played.count, played.divider)
    == Parsed { stored: played.stored(), size: body.size }

  end = lead.size + 2 * length - 1
  bits.has_a_leading_one(body[lead.size..end - length], played.register.taps)
  bits.is_the_number(body[end - length..end], played.register.state)
}

proof fn a_held_stretch_begins(body: Excerpt, at: Int, kind: Int, width: Int, count: u64) {
  require body.start <= at <= body.end, states(body, at, kind, width, count)
  require is_held(kind), count <= bits.max_count

  claim every whole: Flags {
    if body.shows(whole) {
      meaning.first_in(whole.all[at..])
        == meaning.held_in(whole.all[at..], 13 + width, kind - held_kind, Int(count))
    }
  } by {
    the_fields_parse(body, whole, at, kind, width, count)
  }
}

proof fn held_fields_parse(
  body: Excerpt,
  at: Int,
  fields: Int,
  width: Int,
  count: Int,
  length: Int,
  hold: Int,
  missed: Int,
) {
  require body.start <= at <= body.end, at <= fields <= at + max_header_size
  require 1 <= width <= max_field_width
  require length == Int(number(body.flags(fields, fields + width))) + 1
  require hold == Int(number(body.flags(fields + width, fields + 2 * width))) + 1,
    hold <= divider.max_hold
  require missed == number(body.flags(fields + 2 * width, fields + 3 * width))

  spec start = fields - at
  claim every whole: Flags {
    if body.shows(whole) {
      if hold == 1 or missed >= hold {
        meaning.held_in(whole.all[at..], start, width, count) is none
      } else {
        meaning.held_in(whole.all[at..], start, width, count)
          == meaning.register_in(whole.all[at..], start + 3 * width, length, count, Divider {
            hold,
            missed,
          })
      }
    }
  } by {
    rest = whole.all[at..]
    if start + 3 * width <= rest.size {
      prove rest[start..start + width] == body.flags(fields, fields + width)
      prove rest[start + width..start + 2 * width] == body.flags(fields + width, fields + 2 * width)
      prove rest[start + 2 * width..start + 3 * width]
        == body.flags(fields + 2 * width, fields + 3 * width)
    }
  }
}

proof fn taps_and_state_parse(body: Excerpt, at: Int, header: Header) {
  require body.start <= at <= body.end, at < header.start <= at + max_header_size
  require 1 <= header.kind <= max_length, header.end <= body.size

  claim every whole: Flags {
    if body.shows(whole) {
      meaning.register_in(
        whole.all[at..],
        header.start - at,
        header.kind,
        header.count,
        header.divider,
      ) == Parsed { stored: header.stored(body, whole), size: header.end - at }
    }
  } by {
    (rest, state) = (whole.all[at..], header.end - header.kind)
    prove rest[header.start - at..state - at] == body.flags(header.start, state)
    prove rest[state - at..header.end - at] == body.flags(state, header.end)
  }
}

// What the fields at `at` say, given the words that `read_header` finds them in.
spec fn states(body: Excerpt, at: Int, kind: Int, width: Int, count: u64) -> Bool {
  0 <= kind < 128
    and 0 <= width < 64
    and count.bit_width() == width + 1
    and digits(u64(kind), 7) == body.flags(at, at + 7)
    and digits(u64(width), 6) == body.flags(at + 7, at + 13)
    and digits(count, width) == body.flags(at + 13, at + 13 + width)
}

proof fn the_fields_parse(body: Excerpt, whole: Flags, at: Int, kind: Int, width: Int, count: u64) {
  require body.shows(whole), body.start <= at <= body.end, states(body, at, kind, width, count)

  spec rest = whole.all[at..]
  claim if rest.size >= 13 {
    meaning.kind_in(rest) == kind and meaning.header_size_in(rest) == 13 + width
  }

  claim if rest.size >= 13 + width { meaning.count_in(rest) == count }

  if rest.size >= 13 {
    bits.is_the_number(rest[..7], u64(kind))
    bits.is_the_number(rest[7..13], u64(width))
  }

  if rest.size >= 13 + width { bits.has_a_leading_one(rest[13..13 + width], count) }
}

proof fn a_header_parses(body: Excerpt, whole: Flags, at: Int, header: Header) {
  require body.shows(whole), body.start <= at <= body.end, header.end <= body.size
  require header.is_stated(body, at)

  claim meaning.first_in(whole.all[at..])
    == Parsed { stored: header.stored(body, whole), size: header.end - at }

  rest = whole.all[at..]
  (start, end, kind) = (header.start - at, header.end - at, header.kind)
  the_fields_parse(body, whole, at, kind, start - 13, u64(header.count))
  if not header.is_kept() and kind > 0 {
    prove rest[start..end - kind] == body.flags(header.start, header.end - kind)
    prove rest[end - kind..end] == body.flags(header.end - kind, header.end)
  }
}

// A header that the code refuses is one that the format does.
proof fn a_refusal_is_right(
  body: Excerpt,
  whole: Flags,
  at: Int,
  kind: Int,
  width: Int,
  count: u64,
) {
  require body.shows(whole), body.start <= at <= body.end, states(body, at, kind, width, count)
  require not is_allowed(kind, count, body.size - (at + 13 + width))

  claim meaning.first_in(whole.all[at..]) is none

  the_fields_parse(body, whole, at, kind, width, count)
}

spec fn is_allowed(kind: Int, count: u64, room: Int) -> Bool {
  count <= bits.max_count
    and (if kind == kept_kind {
      count <= room
    } else {
      held_kind < kind <= held_kind + max_field_width
        or kind <= min(Int(count), 64) and max(2 * kind - 1, 0) <= room
    })
}

proof fn a_huge_count_is_refused(body: Excerpt, at: Int, kind: Int, width: Int, count: u64) {
  require body.start <= at <= body.end, states(body, at, kind, width, count), count > bits.max_count

  claim every whole: Flags {
    if body.shows(whole) { meaning.first_in(whole.all[at..]) is none }
  } by {
    a_refusal_is_right(body, whole, at, kind, width, count)
  }
}

proof fn padding_is_zero(flags: [Bool], value: u64) {
  require value.bit_width() <= flags.size < 8, flags == digits(value, flags.size)

  claim meaning.is_padding(flags) == (value == 0)

  bits.is_the_number(flags, value)
  if meaning.is_padding(flags) { bits.is_the_number(flags, 0) }
}
