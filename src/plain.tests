// Slow and obvious versions, a bit at a time, for the tests to compare the real code with. They
// call none of it.

pub fn to_bytes(flags: [Bool]) -> List<u8> {
  var bytes = List.filled((flags.size + 7) / 8, u8(0))
  for at, flag in flags {
    if flag { bytes[at / 8] |= u8(128) >> (at % 8) }
  }

  bytes
}

pub fn from_bytes(bytes: [u8]) -> List<Bool> {
  List.filled_by(8 * bytes.size, at => bytes[at / 8] & (u8(128) >> (at % 8)) != 0)
}

// Returns the lowest `width` bits of a number, highest first.
pub fn from_number(number: u64, width: Int) -> List<Bool> {
  List.filled_by(width, at => (number >> (width - 1 - at)) & 1 == 1)
}

pub fn to_number(flags: [Bool]) -> u64 {
  var number = u64(0)
  for flag in flags { number = 2 * number + u64(Int(flag)) }
  number
}

// Returns the first `count` bits of the register with these taps and this starting state.
pub fn play(taps: u64, state: u64, count: Int) -> List<Bool> {
  length = taps.bit_width()
  var flags = from_number(state, length)
  while flags.size < count {
    var next = false
    for k in 0..length {
      if (taps >> k) & 1 == 1 and flags[flags.size - 1 - k] { next = not next }
    }

    flags.push(next)
  }

  flags.truncate(count)
  flags
}

// Repeats each tick `hold` times.
pub fn held(ticks: [Bool], hold: Int) -> List<Bool> {
  List.filled_by(ticks.size * hold, at => ticks[at / hold])
}

// Whether each bit from `start` on is the XOR of the earlier ones that the taps select.
pub fn follows(flags: [Bool], taps: u64, start: Int) -> Bool {
  for at in start..flags.size {
    var next = false
    for k in 0..taps.bit_width() {
      if (taps >> k) & 1 == 1 and flags[at - 1 - k] { next = not next }
    }

    if next != flags[at] { return false }
  }

  true
}

// Finds the length of the shortest register that plays the bits, by trying every one.
pub fn shortest_length(flags: [Bool]) -> Int {
  for length in 0..flags.size {
    for taps in 0..1 << length {
      if follows(flags, u64(taps), length) { return length }
    }
  }

  flags.size
}

// Reads a text of 0s and 1s, which may have spaces between them.
pub fn from_digits(digits: Str) -> List<Bool> {
  digits.bytes.filter(digit => digit != ' ').map(digit => digit == '1')
}

pub fn to_digits(flags: [Bool]) -> Text {
  flags.map(flag => if flag { "1" } else { "0" }).join("")
}

// Unpacks a well-formed body, following the description at the top of stretches.stet.
pub fn unpack_body(body: [u8]) -> List<Bool> {
  flags = from_bytes(body)
  var recording = List<Bool>(), at = 0
  while flags.size - at >= 8 {
    kind = Int(to_number(flags[at..at + 7]))
    width = Int(to_number(flags[at + 7..at + 13]))
    count = Int(to_number([true] + flags[at + 13..at + 13 + width]))
    at += 13 + width
    if kind == 127 {
      recording += flags[at..at + count]
      at += count
    } else if kind == 0 {
      recording += List.filled(count, false)
    } else {
      var length = kind, hold = 1, missed = 0
      if kind > 96 {
        field = kind - 96
        length = Int(to_number(flags[at..at + field])) + 1
        hold = Int(to_number(flags[at + field..at + 2 * field])) + 1
        missed = Int(to_number(flags[at + 2 * field..at + 3 * field]))
        at += 3 * field
      }

      taps = to_number([true] + flags[at..at + length - 1])
      state = to_number(flags[at + length - 1..at + 2 * length - 1])
      recording += held(play(taps, state, count / hold + 2), hold)[missed..missed + count]
      at += 2 * length - 1
    }
  }

  recording
}

// Berlekamp-Massey as the textbooks give it. Bit k of a polynomial is its coefficient of x^(k + 1).
pub data Massey {
  taps: u64 = 0,
  complexity: Int = 0,
  seen: Int = 0,
  history: u64 = 0,
  correction: u64 = 1,
}

pub fn Massey.is_settled(self) -> Bool { @seen >= @complexity + 64 }

pub fn Massey.is_wrong(self, flag: Bool) -> Bool {
  ((@taps & @history).count_ones() % 2 == 1) != flag
}

pub fn Massey.push(edit self, flag: Bool) {
  before = @taps
  is_wrong = @is_wrong(flag)
  if is_wrong { @taps ^= @correction }
  if is_wrong and 2 * @complexity <= @seen {
    @complexity = @seen + 1 - @complexity
    @correction = (before <<% 1) | 1
  } else {
    @correction = @correction <<% 1
  }

  @history = (@history <<% 1) | u64(Int(flag))
  @seen += 1
}

// Returns the length and the hold of the shortest register that plays the bits, by trying every
// hold. A tie goes to the smallest.
pub fn shortest_at_any_hold(flags: [Bool]) -> (Int, Int) {
  edges = List.filled_by(flags.size, at => at).filter(at => at > 0 and flags[at] != flags[at - 1])
  first = edges.first() else 0
  var best = (65, 0)
  for hold in 1..=min(flags.size, 4096) {
    if edges.any(edge => (edge - first) % hold != 0) { continue }
    var massey = Massey {}
    for at, flag in flags {
      if at == 0 or (at - first) % hold == 0 { massey.push(flag) }
      if massey.complexity >= best.0 { break }
    }

    if massey.complexity < best.0 { best = (massey.complexity, hold) }
  }

  best
}

// These taps play the bits from `start` up to `end`.
data Found { taps: u64, start: Int, end: Int, hold: Int = 1, missed: Int = 0 }

fn header(kind: Int, count: Int) -> List<Bool> {
  width = u64(count).bit_width() - 1
  from_number(u64(kind), 7) + from_number(u64(width), 6) + from_number(u64(count), width)
}

fn kept(flags: [Bool]) -> List<Bool> {
  if flags.is_empty() { [] } else { header(127, flags.size) + flags }
}

fn played(flags: [Bool], found: Found) -> List<Bool> {
  length = found.taps.bit_width()
  Found { taps, start, end, hold, missed } = found
  state = List.filled_by(length, tick => flags[max(start, start - missed + tick * hold)])
  register = from_number(taps, max(length - 1, 0)) + state
  if hold == 1 { return header(length, end - start) + register }
  width = u64(max(length, hold) - 1).bit_width()
  fields = [length - 1, hold - 1, missed].flat_map(field => from_number(u64(field), width))
  header(96 + width, end - start) + fields + register
}

fn saving(flags: [Bool], found: Found, done: Int) -> Int {
  gap_header = if found.start > done { header(127, found.start - done).size } else { 0 }
  found.end - found.start - played(flags, found).size - gap_header
}

fn predicts(flags: [Bool], taps: u64, at: Int, hold: Int = 1) -> Bool {
  var next = false, left = taps
  while left != 0 {
    next = next != flags[at - (1 + left.trailing_zeros()) * hold]
    left &= left - 1
  }

  next == flags[at]
}

// Weighs the taps that `massey` holds at `at`, for as far as they predict in both directions.
fn weigh(flags: [Bool], done: Int, massey: Massey, at: Int, best: Found?) -> Found? {
  length = massey.taps.bit_width()
  var start = at - massey.seen + massey.complexity - length, end = at
  while end < flags.size and predicts(flags, massey.taps, end) { end += 1 }
  if end - start - 2 * length < 12 { return best }
  while start > done and predicts(flags, massey.taps, start - 1 + length) { start -= 1 }

  later = Found { taps: massey.taps, start, end }
  earlier = best else return if saving(flags, later, done) > 0 { later } else { none }
  to_beat = saving(flags, earlier, done)
  if to_beat > max(earlier.end - later.start, 0) { return earlier }
  if saving(flags, later, done) > to_beat { later } else { earlier }
}

// Finds the held register at `at`, as holds.stet describes.
fn held_at(flags: [Bool], done: Int, at: Int) -> Found? {
  if flags.size - at < 32 { return none }
  for k in at + 1..at + 31 {
    if flags[k] != flags[k - 1] and flags[k] != flags[k + 1] { return none }
  }

  furthest = min(flags.size, at + 128 * 4096)
  edge = next_edge(flags, at, furthest, _ => true)
  var needed = next_edge(flags, edge, furthest, _ => true), distance = needed - edge
  if needed == furthest { return none }
  loop {
    var hold = min(distance, 4096)
    while distance % hold != 0 { hold -= 1 }
    if hold == 1 { return none }
    limit = min(edge + 127 * hold, furthest)
    stray = next_edge(flags, edge, limit, next => (next - edge) % hold != 0)
    if with_hold(flags, done, at, hold, needed, stray) is some(found) and found.end > needed {
      as_a_part = found.taps.bit_width() * hold + 64 * (distance / (distance / hold + 1))
      by_chance = min(3 * distance, 160 * 4096 - 1)
      if hold == distance or found.end - at > max(as_a_part, by_chance) { return found }
    }

    if stray == limit { return none }
    (distance, needed) = (distance.gcd(stray - edge), stray)
  }
}

// Returns the first edge after `start` that's wanted, or else `limit`.
fn next_edge(flags: [Bool], start: Int, limit: Int, is_wanted: fn(Int) -> Bool) -> Int {
  for at in start + 1..limit {
    if flags[at] != flags[at - 1] and is_wanted(at) { return at }
  }

  limit
}

fn with_hold(flags: [Bool], done: Int, at: Int, hold: Int, needed: Int, stray: Int) -> Found? {
  var ticks: List<Bool> = [flags[at]]
  for next in at + hold - (at - needed).floor_mod(hold)..stray by hold { ticks.push(flags[next]) }
  for count in [128, 32, 3] {
    if count > ticks.size { continue }
    if count == 32 and ((stray - at).ceil_div(hold) < 56 or needed > at + 32 * hold) { continue }
    var massey = Massey {}
    while massey.seen < count and not massey.is_settled() { massey.push(ticks[massey.seen]) }
    (taps, length) = (massey.taps, massey.taps.bit_width())
    if length < 2 or length < massey.complexity or at + length * hold > stray { continue }
    if count == 3 and taps != 0b10 { continue }

    var start = at, end = at + length * hold
    while end < flags.size and predicts(flags, taps, end, hold) { end += 1 }
    earliest = max(at - max(56 * hold, 2048), 0)
    while start > earliest and predicts(flags, taps, start - 1 + length * hold, hold) { start -= 1 }
    if (end - start).ceil_div(hold) < max(2 * length + 32, 56) { continue }
    start = max(start, max(done, at - 2048))
    found = Found { taps, start, end, hold, missed: (start - needed).floor_mod(hold) }
    if saving(flags, found, done) > 0 { return found }
  }

  none
}

// Makes the run that begins at `at`, and moves `at` to where it settles.
fn run_from(flags: [Bool], done: Int, edit at: Int) -> Found? {
  var massey = Massey {}, best: Found? = none
  while at < flags.size and not massey.is_settled() {
    evidence = massey.seen - massey.complexity - massey.taps.bit_width()
    if evidence >= 12 and massey.is_wrong(flags[at]) { best = weigh(flags, done, massey, at, best) }

    massey.push(flags[at])
    at += 1
  }

  weigh(flags, done, massey, at, best)
}

fn match_from(flags: [Bool], done: Int, edit at: Int) -> Found? {
  began = at
  if held_at(flags, done, at) is some(found) { return found }
  found = try run_from(flags, done, edit at)
  if found.start <= began { return found }
  if held_at(flags, done, found.start) is some(with_a_hold) { return with_a_hold }
  var again = found.start
  if found.end - found.start < 128
      and run_from(flags, done, edit again) is some(long)
      and long.start <= found.start
      and long.end - long.start >= 400 {
    return long
  }

  found
}

// Chooses the cuts that search.stet describes, and returns the body of the packed file.
pub fn pack_body(flags: [Bool]) -> List<u8> {
  var body = List<Bool>(), done = 0, at = 0
  while at < flags.size {
    if match_from(flags, done, edit at) is some(found) {
      body += kept(flags[done..found.start]) + played(flags, found)
      (done, at) = (found.end, found.end)
    }
  }

  to_bytes(body + kept(flags[done..]))
}
