// Slow and obvious versions, a bit at a time, for the tests to compare the real code with. They
// call none of it.

pub fn to_bytes(flags: [Bool]) -> List<u8> {
  var bytes = List.filled((flags.size + 7) / 8, u8(0))
  for at, flag in flags {
    if flag { bytes[at / 8] |= u8(128) >> (at % 8) }
  }

  bytes
}

pub fn from_bytes(bytes: [u8]) -> List<Bool> {
  List.filled_by(8 * bytes.size, at => bytes[at / 8] & (u8(128) >> (at % 8)) != 0)
}

// Returns the lowest `width` bits of a number, highest first.
pub fn from_number(number: u64, width: Int) -> List<Bool> {
  List.filled_by(width, at => (number >> (width - 1 - at)) & 1 == 1)
}

pub fn to_number(flags: [Bool]) -> u64 {
  var number = u64(0)
  for flag in flags { number = 2 * number + u64(Int(flag)) }
  number
}

// Returns the first `count` bits of the register with these taps and this starting state.
pub fn play(taps: u64, state: u64, count: Int) -> List<Bool> {
  length = taps.bit_width()
  var flags = from_number(state, length)
  while flags.size < count {
    var next = false
    for k in 0..length {
      if (taps >> k) & 1 == 1 and flags[flags.size - 1 - k] { next = not next }
    }

    flags.push(next)
  }

  flags.truncate(count)
  flags
}

// Whether each bit from `start` on is the XOR of the earlier ones that the taps select.
pub fn follows(flags: [Bool], taps: u64, start: Int) -> Bool {
  for at in start..flags.size {
    var next = false
    for k in 0..taps.bit_width() {
      if (taps >> k) & 1 == 1 and flags[at - 1 - k] { next = not next }
    }

    if next != flags[at] { return false }
  }

  true
}

// Finds the length of the shortest register that plays the bits, by trying every one.
pub fn shortest_length(flags: [Bool]) -> Int {
  for length in 0..flags.size {
    for taps in 0..1 << length {
      if follows(flags, u64(taps), length) { return length }
    }
  }

  flags.size
}

// Reads a text of 0s and 1s, which may have spaces between them.
pub fn from_digits(digits: Str) -> List<Bool> {
  digits.bytes.filter(digit => digit != ' ').map(digit => digit == '1')
}

// Unpacks a well-formed body, following the description at the top of stretches.stet.
pub fn unpack_body(body: [u8]) -> List<Bool> {
  flags = from_bytes(body)
  var recording = List<Bool>(), at = 0
  while flags.size - at >= 8 {
    kind = Int(to_number(flags[at..at + 7]))
    width = Int(to_number(flags[at + 7..at + 13]))
    count = Int(to_number([true] + flags[at + 13..at + 13 + width]))
    at += 13 + width
    if kind == 127 {
      recording += flags[at..at + count]
      at += count
    } else if kind == 0 {
      recording += List.filled(count, false)
    } else {
      taps = to_number([true] + flags[at..at + kind - 1])
      recording += play(taps, to_number(flags[at + kind - 1..at + 2 * kind - 1]), count)
      at += 2 * kind - 1
    }
  }

  recording
}
