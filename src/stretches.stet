// The body of a packed file, which is a series of stretches with no padding between them. Each has
//
//   7 bits      its register's length L, from 0 to 64, or 127 if its bits are kept as they are
//   6 bits      a width W
//   W bits      its count of bits, less 2^W. A register's count is at least L
//
// and then either the kept bits, or, unless L is 0,
//
//   L - 1 bits  the taps, without the furthest one, which is always set
//   L bits      the starting state
//
// A register with a hold of 2 or more has 96 + F in place of its length, where F is from 1 to 12.
// Its count is of samples, and between that and its taps it has
//
//   F bits      L, less 1
//   F bits      its hold, less 1
//   F bits      how many samples are missing from its first tick, which is less than the hold
//
// Up to seven zeros fill the last byte. That's too few to be mistaken for a stretch.
part proofs/stretches

import ./bits { Count, Flags, Width, Writer, digits, number }
import ./divider { Divider }
import ./excerpt { Excerpt }
import ./meaning { Parsed, Stored }
import ./register { Register, max_length }

const kind_width = 7
const kept_kind = 127
const held_kind = 96
const max_field_width = 12
const count_width_width = 6
const fixed_width = kind_width + count_width_width

// The number of bits that a stretch plays. No stretch is empty.
pub type Length = Count where it >= 1

pub data Played { register: Register, count: Length, divider: Divider = Divider {} }
  where divider.hold == 1 or register.length() > 0, count >= register.length()

// The `count` bits of the body that begin at `start`.
pub data Kept { start: Count, count: Length }

pub type Stretch = played(Played) | kept(Kept)

pub fn Stretch.count(self) -> Length {
  match self {
    :played(played) => played.count
    :kept(kept) => kept.count
  }
}

pub spec fn Played.stored(self) -> Stored {
  :played(@register.taps, @register.state, @count, @divider)
}

// What it stands for, in this body.
pub spec fn Stretch.stored(self, body: Flags) -> Stored {
  match self {
    :played(played) => played.stored()
    :kept(kept) => {
      end = min(kept.start + kept.count, body.all.size)
      :kept(body.all[min(kept.start, end)..end])
    }
  }
}

// The body breaks the format's rules in the stretch that begins at this bit.
pub data Malformed { at: Count }

// The number of bits that come before a stretch's register or its kept bits.
pub fn header_size(count: Length) -> Int { fixed_width + count_width(count) }

// The number of bits that a stretch takes in the body, if a register of this length plays it.
pub fn played_size(length: Width, count: Length) -> Int {
  header_size(count) + taps_width(length) + length
}

pub fn Played.packed_size(self) -> Int {
  played_size(@register.length(), @count) + 3 * field_width(@register.length(), @divider)
}

// The width of each of a held register's three fields. With a hold of 1, there are none.
inline fn field_width(length: Width, divider: Divider) -> Width {
  claim result <= max_field_width and (result == 0) == (divider.hold == 1)

  if divider.hold == 1 { return 0 }
  max(u64(taps_width(length)).bit_width(), u64(divider.hold - 1).bit_width())
}

// The number of bits that it takes to keep `count` bits as they are.
pub spec fn kept_size(count: Count) -> Int {
  if count == 0 { 0 } else { header_size(count) + count }
}

fn count_width(count: Length) -> Width { u64(count).bit_width() - 1 }

fn taps_width(length: Width) -> Width { max(length - 1, 0) }

// Whether the body is the earlier one and then just this stretch.
pub spec fn has_added(body: [Bool], earlier: [Bool], stored: Stored) -> Bool {
  earlier.is_prefix_of(body)
    and meaning.first_in(body[earlier.size..]) == Parsed { stored, size: body.size - earlier.size }
}

pub inline fn put_played(edit body: Writer, played: Played) {
  claim body.size() == old body.size() + played.packed_size()
  claim has_added(body.flags(), old body.flags(), played.stored())

  Register { taps, state } = played.register
  length = played.register.length()
  put_played_header(edit body, played)
  if length <= 32 {
    proof bits.digits_join(taps, taps_width(length), state, length)
    body.put((taps << length) | state, taps_width(length) + length)
  } else {
    body.put(taps, taps_width(length))
    body.put(state, length)
  }

  proof a_register_parses(played)
}

inline fn put_played_header(edit body: Writer, played: Played) {
  claim body.flags() == old body.flags() + played_header_flags(played)

  length = played.register.length()
  if played.divider.hold == 1 { return put_header(edit body, length, played.count) }
  width = field_width(length, played.divider)
  put_header(edit body, held_kind + width, played.count)
  body.put(u64(length - 1), width)
  body.put(u64(played.divider.hold - 1), width)
  body.put(u64(played.divider.missed), width)
}

// Writes the recording's bits from `start` up to `end` as they are, if there are any.
pub inline fn put_kept(edit body: Writer, recording: Excerpt, start: Count, end: Count) {
  require start <= end

  claim body.size() == old body.size() + kept_size(end - start)
  claim start == end
    or has_added(body.flags(), old body.flags(), :kept(recording.flags(start, end)))

  if start == end { return }
  put_kept_header(edit body, end - start)
  recording.copy_to(edit body, start, end)
  proof kept_bits_parse(end - start, recording.flags(start, end))
}

pub spec fn kept_header_flags(count: Length) -> [Bool] { header_flags(kept_kind, count) }

pub fn put_kept_header(edit body: Writer, count: Length) {
  claim body.flags() == old body.flags() + kept_header_flags(count)

  put_header(edit body, kept_kind, count)
}

inline fn put_header(edit body: Writer, kind: Size, count: Length) {
  proved require kind <= kept_kind

  claim body.flags() == old body.flags() + header_flags(kind, count)

  width = count_width(count)
  fixed = (u64(kind) << count_width_width) | u64(width)
  proof bits.digits_join(u64(kind), kind_width, u64(width), count_width_width)
  if width <= 64 - fixed_width {
    proof {
      rest = u64(count) ^ (u64(1) << width)
      prove rest.bit_width() <= width by bits
      prove digits(rest, width) == digits(u64(count), width)
    }

    body.put((fixed <<% width) | (u64(count) ^ (u64(1) << width)), fixed_width + width)
  } else {
    body.put(fixed, fixed_width)
    body.put(u64(count), width)
  }
}

// What a stretch's first fields say. The rest of it is the bits from `start` up to `end`. A
// register's `kind` is its length, whether it's held or not.
pub type Header {
  pub readonly kind: Int,
  pub readonly count: Length,
  pub readonly start: Count,
  pub readonly end: Count,
  pub readonly divider: Divider = Divider {},
}
  claim @divider.hold == 1 or 1 <= @kind <= max_length
  claim @kind == kept_kind or 0 <= @kind <= min(@count, max_length)
  claim @end == @start + if @kind == kept_kind { @count } else { max(2 * @kind - 1, 0) }

// A count is less than 2^60, so at most 59 bits of it are written.
pub const max_header_size = fixed_width + 59 + 3 * max_field_width

// Whether these are the fields at this bit of the body.
pub spec fn Header.is_stated(self, body: Excerpt, at: Int) -> Bool {
  @divider.hold == 1 and states(body, at, @kind, @start - at - fixed_width, u64(@count))
}

pub spec fn Header.stored(self, body: Excerpt, whole: Flags) -> Stored {
  if @is_kept() {
    return Stretch.kept(Kept { start: @start, count: @count }).stored(whole)
  }

  if @kind == 0 { return :played(0, 0, @count, @divider) }
  taps = number([true] + body.flags(@start, @end - @kind))
  :played(taps, number(body.flags(@end - @kind, @end)), @count, @divider)
}

// Checks the stretch that begins at `at`, and returns its header, or none at the body's end.
pub inline fn read_header(body: Excerpt, at: Count) -> Header? fails Malformed {
  require body.start <= at <= body.end

  claim never panics
  claim if succeeds and result is some(header) {
    at < header.start <= at + max_header_size and header.end <= body.size
  }

  claim if succeeds and result is none { body.size - at < 8 }

  claim every whole: Flags {
    if body.shows(whole) {
      (succeeds and result is none) == meaning.is_padding(whole.all[at..])
    }
  }

  // It finds a stretch just where the format has one.
  claim every whole: Flags {
    if body.shows(whole) {
      if succeeds and result is some(header) {
        meaning.first_in(whole.all[at..])
          == Parsed { stored: header.stored(body, whole), size: header.end - at }
      } else {
        meaning.first_in(whole.all[at..]) is none
      }
    }
  }

  // The fields are read before it's known that they end inside the body. If not, they're margin.
  word = body.short_word(at)
  left = body.size - at
  prove every whole: Flags {
    if body.shows(whole) and left < 8 {
      meaning.is_padding(whole.all[at..]) == (bits.top_bits(word, left) == 0)
    }
  } by {
    padding_is_zero(whole.all[at..], bits.top_bits(word, left))
  }

  if left < 8 and bits.top_bits(word, left) == 0 { return none }
  kind = Int(word >> (64 - kind_width))
  width = Int((word >> (64 - fixed_width)) & 63)
  prove digits(u64(kind), 7) == body.flags(at, at + 7)
  prove digits(u64(width), 6) == body.flags(at + 7, at + 13)
  if width > excerpt.short_word_size - fixed_width {
    return read_long_header(body, at, kind, width)
  }

  prove body.has_word(at + fixed_width - 1, word <<% (fixed_width - 1), width + 1)
  checked_header(body, at, kind, width, with_leading_one(word <<% (fixed_width - 1), width))
}

inline fn read_long_header(body: Excerpt, at: Count, kind: Size, width: Width) -> Header
    fails Malformed {
  proved require body.start <= at <= body.end and kind <= kept_kind and width < 64
  proved require digits(u64(kind), 7) == body.flags(at, at + 7)
  proved require digits(u64(width), 6) == body.flags(at + 7, at + 13)

  count = with_leading_one(body.word(at + fixed_width - 1), width)
  if count > bits.max_count {
    proof a_huge_count_is_refused(body, at, kind, width, count)

    fail Malformed { at }
  }

  checked_header(body, at, kind, width, count)
}

inline fn checked_header(body: Excerpt, at: Count, kind: Size, width: Width, stated: u64) -> Header
    fails Malformed {
  proved require body.start <= at <= body.end and stated <= bits.max_count
  proved require states(body, at, kind, width, stated)

  claim if succeeds {
    at < result.start <= at + max_header_size and result.end <= body.size
  }

  claim every whole: Flags {
    if body.shows(whole) {
      if succeeds {
        meaning.first_in(whole.all[at..])
          == Parsed { stored: result.stored(body, whole), size: result.end - at }
      } else {
        meaning.first_in(whole.all[at..]) is none
      }
    }
  }

  prove every whole: Flags {
    if body.shows(whole) and not is_allowed(kind, stated, body.size - (at + 13 + width)) {
      meaning.first_in(whole.all[at..]) is none
    }
  } by {
    a_refusal_is_right(body, whole, at, kind, width, stated)
  }

  count = Int(stated)
  start = at + fixed_width + width
  var end = start - 1 + 2 * kind
  if (kind == 0) | (kind > min(count, max_length)) {
    if is_held(kind) {
      proof a_held_stretch_begins(body, at, kind, width, stated)
      return held_header(body, at, start, kind - held_kind, count)
    }

    if kind != 0 and kind != kept_kind { fail Malformed { at } }
    end = if kind == 0 { start } else { start + count }
  }

  if end > body.size { fail Malformed { at } }
  header = Header { kind, count, start, end }
  prove every whole: Flags {
    if body.shows(whole) {
      meaning.first_in(whole.all[at..])
        == Parsed { stored: header.stored(body, whole), size: end - at }
    }
  } by {
    a_header_parses(body, whole, at, header)
  }

  header
}

inline fn is_held(kind: Int) -> Bool { held_kind < kind <= held_kind + max_field_width }

// Checks the rest of a held register's header, which is three fields that begin at `fields`.
inline fn held_header(body: Excerpt, at: Count, fields: Int, width: Width, count: Length) -> Header
    fails Malformed {
  proved require body.start <= at <= body.end and at < fields <= at + fixed_width + 59
  proved require 1 <= width <= max_field_width

  claim never panics
  claim if succeeds {
    result.start == fields + 3 * width and result.end <= body.size
  }

  claim every whole: Flags {
    if body.shows(whole) {
      if succeeds {
        meaning.held_in(whole.all[at..], fields - at, width, count)
          == Parsed { stored: result.stored(body, whole), size: result.end - at }
      } else {
        meaning.held_in(whole.all[at..], fields - at, width, count) is none
      }
    }
  }

  length = held_field(body, fields, width) + 1
  hold = held_field(body, fields + width, width) + 1
  missed = held_field(body, fields + 2 * width, width)
  start = fields + 3 * width
  end = start + 2 * length - 1
  proof held_fields_parse(body, at, fields, width, count, length, hold, missed)
  if hold == 1 or missed >= hold or length > min(count, max_length) or end > body.size {
    fail Malformed { at }
  }

  header = Header { kind: length, count, start, end, divider: Divider { hold, missed } }
  proof taps_and_state_parse(body, at, header)
  header
}

inline fn held_field(body: Excerpt, at: Int, width: Width) -> Size {
  proved require width <= max_field_width

  claim result < divider.max_hold and result == number(body.flags(at, at + width))

  field = body.field(at, width)
  proof bits.is_the_number(body.flags(at, at + width), field)
  Int(field)
}

pub inline fn Header.is_kept(self) -> Bool { @kind == kept_kind }

// Returns the taps of a stretch that isn't kept or silent, and then its state, on top of a word.
pub inline fn Header.taps(self, body: Excerpt) -> u64 {
  proved require 1 <= @kind <= max_length

  claim result.bit_width() == @kind and result == number([true] + body.flags(@start, @end - @kind))

  taps = with_leading_one(body.word(@start - 1), @kind - 1)
  proof bits.has_a_leading_one(body.flags(@start, @end - @kind), taps)
  taps
}

pub inline fn Header.opening(self, body: Excerpt) -> u64 {
  proved require @kind <= max_length

  claim bits.top_bits(result, @kind) == number(body.flags(@end - @kind, @end))

  word = body.word(@end - @kind)
  proof bits.is_the_number(body.flags(@end - @kind, @end), bits.top_bits(word, @kind))
  word
}

// Reads the stretch that begins at `at`, and moves `at` past it. Returns none at the body's end.
pub fn read(body: Excerpt, edit at: Count) -> Stretch? fails Malformed {
  require body.start <= at <= body.end

  claim never panics
  claim old at <= at <= body.size
  claim if succeeds and result is not none { at > old at }
  claim if succeeds and result is some(:kept(kept)) { kept.start + kept.count == at }
  claim every whole: Flags {
    if body.shows(whole) {
      if succeeds and result is some(stretch) {
        meaning.first_in(whole.all[old at..])
          == Parsed { stored: stretch.stored(whole), size: at - old at }
      } else {
        meaning.first_in(whole.all[old at..]) is none
      }
    }
  }

  header = try read_header(body, at)
  at = header.end
  header.stretch(body)
}

pub fn Header.stretch(self, body: Excerpt) -> Stretch {
  proved require body.start < @start <= body.end + max_header_size

  claim never panics
  claim result.count() == @count
  claim (result is :kept(_)) == @is_kept()
  claim if result is :kept(kept) { kept.start == @start }
  claim every whole: Flags { result.stored(whole) == @stored(body, whole) }

  if @is_kept() { return :kept(Kept { start: @start, count: @count }) }
  taps = if @kind == 0 { 0 } else { @taps(body) }
  :played(Played {
    register: Register { taps, state: bits.top_bits(@opening(body), @kind) },
    count: @count,
    divider: @divider,
  })
}

// Returns the `width` bits that follow the word's first, with a 1 in place of that.
inline fn with_leading_one(word: u64, width: Width) -> u64 {
  require width < 64

  claim result.bit_width() == width + 1 by bits
  claim every k in 0..width { has_bit(result, width - 1 - k) == has_bit(word, 62 - k) }

  (word | (1 << 63)) >> (63 - width)
}
