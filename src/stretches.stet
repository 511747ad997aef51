// The body of a packed file, which is a series of stretches with no padding between them. Each has
//
//   7 bits      its register's length L, from 0 to 64, or 127 if its bits are kept as they are
//   6 bits      a width W
//   W bits      its count of bits, less 2^W. A register's count is at least L
//
// and then either the kept bits, or, unless L is 0,
//
//   L - 1 bits  the taps, without the furthest one, which is always set
//   L bits      the starting state
//
// Up to seven zeros fill the last byte. That's too few to be mistaken for a stretch.
import ./bits { Bits, Count, Width, Writer }
import ./register { Register }

const kind_width = 7
const kept_kind = 127
const count_width_width = 6

// The number of bits that a stretch plays. No stretch is empty.
pub type Length = Count where it >= 1

pub data Played { register: Register, count: Length } where count >= register.length()

// The `count` bits of the body that begin at `start`.
pub data Kept { start: Count, count: Length }

pub type Stretch = played(Played) | kept(Kept)

pub fn Stretch.count(self) -> Length {
  match self {
    :played(played) => played.count
    :kept(kept) => kept.count
  }
}

// The body breaks the format's rules in the stretch that begins at this bit.
pub data Malformed { at: Count }

// The number of bits that come before a stretch's register or its kept bits.
pub fn header_size(count: Length) -> Int { kind_width + count_width_width + count_width(count) }

// The number of bits that the stretch takes in the body.
pub fn Played.packed_size(self) -> Int {
  header_size(@count) + taps_width(@register.length()) + @register.length()
}

// The number of bits that it takes to keep `count` bits as they are.
pub spec fn kept_size(count: Count) -> Int {
  if count == 0 { 0 } else { header_size(count) + count }
}

fn count_width(count: Length) -> Width { u64(count).bit_width() - 1 }

fn taps_width(length: Width) -> Width { max(length - 1, 0) }

pub fn put_played(edit body: Writer, played: Played) {
  claim body.size() == old body.size() + played.packed_size()

  length = played.register.length()
  put_header(edit body, length, played.count)
  body.put(played.register.taps, taps_width(length))
  body.put(played.register.state, length)
}

// Writes the recording's bits from `start` up to `end` as they are, if there are any.
pub fn put_kept(edit body: Writer, recording: Bits, start: Count, end: Count) {
  require start <= end <= recording.size

  claim body.size() == old body.size() + kept_size(end - start)

  if start == end { return }
  put_header(edit body, kept_kind, end - start)
  body.put_range(recording, start, end)
}

fn put_header(edit body: Writer, kind: Size, count: Length) {
  body.put(u64(kind), kind_width)
  body.put(u64(count_width(count)), count_width_width)
  body.put(u64(count), count_width(count))
}

// Reads the stretch that begins at `at`, and moves `at` past it. Returns none at the body's end.
pub fn read(body: Bits, edit at: Count) -> Stretch? fails Malformed {
  require at <= body.size

  claim never panics
  claim old at <= at <= body.size
  claim if succeeds and result is not none { at > old at }
  claim if succeeds and result is some(:kept(kept)) { kept.start + kept.count <= body.size }

  left = body.size - at
  if left < 8 and body.field(at, left) == 0 { return none }
  start = at
  read_fields(body, edit at) else fail Malformed { at: start }
}

fn read_fields(body: Bits, edit at: Count) -> Stretch? {
  require at <= body.size

  kind = try read_field(body, edit at, kind_width)
  width = try Width.of(try read_field(body, edit at, count_width_width))
  count = try Length.of(with_leading_one(try read_field(body, edit at, width), width))
  if kind == kept_kind {
    if count > body.size - at { return none }
    kept = Kept { start: at, count }
    at += count
    return :kept(kept)
  }

  length = try Width.of(kind)
  if count < length { return none }
  lower_taps = try read_field(body, edit at, taps_width(length))
  taps = if length == 0 { 0 } else { with_leading_one(lower_taps, length - 1) }
  state = try read_field(body, edit at, length)
  :played(Played { register: Register { taps, state }, count })
}

inline fn read_field(body: Bits, edit at: Count, width: Width) -> u64? {
  claim if result is some(field) { field.bit_width() <= width }

  if width > body.size - at { return none }
  field = body.field(at, width)
  at += width
  field
}

inline fn with_leading_one(lower: u64, width: Width) -> u64 {
  require width < 64, lower.bit_width() <= width

  claim result.bit_width() == width + 1 by bits

  lower | (u64(1) << width)
}
