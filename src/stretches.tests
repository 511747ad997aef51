import ./bits { Bits }
import ./plain
import ./samples

fn body_of(digits: Str) -> List<u8> { plain.to_bytes(plain.from_digits(digits)) }

fn read_all(body: [u8]) -> List<Stretch> {
  var all = List<Stretch>(), at: Count = 0
  whole = Excerpt.of(Bits.of(body))
  while read(whole, edit at) is some(stretch) { all.push(stretch) }
  all
}

test "the format, worked by hand" {
  noise = Played { register: Register { taps: 0b1100, state: 0b1000 }, count: 21 }
  silence = Played { register: Register { taps: 0, state: 0 }, count: 1 }
  recording = body_of("0010 1000")
  var writer = Writer.new()
  put_played(edit writer, noise)
  put_kept(edit writer, Excerpt.of(Bits.of(recording)), 2, 5)
  put_kept(edit writer, Excerpt.of(Bits.of(recording)), 5, 5)
  put_played(edit writer, silence)

  body = body_of("0000100 000100 0101 100 1000   1111111 000001 1 101   0000000 000000")
  expect writer.finish() == body
  expect read_all(body) == [:played(noise), :kept(Kept { start: 38, count: 3 }), :played(silence)]
  expect read_all([]) == []
}

test "a held register, worked by hand" {
  held = Played {
    register: Register { taps: 0b1100, state: 0b1000 },
    count: 21,
    divider: Divider { hold: 5, missed: 2 },
  }

  var writer = Writer.new()
  put_played(edit writer, held)
  body = body_of("1100011 000100 0101  011 100 010  100 1000")
  expect writer.size() == held.packed_size()
  expect writer.finish() == body
  expect read_all(body) == [:played(held)]
}

test "registers read back as they were written" (drawn: List<(u64, u64, Width, Length)>) {
  var writer = Writer.new(), expected = List<Stretch>(), size = 0
  for (taps, state, length, count) in drawn {
    register = Register {
      taps: samples.with_length(taps, length),
      state: bits.top_bits(state, length),
    }

    played = Played { register, count: max(count, length) }
    put_played(edit writer, played)
    expected.push(:played(played))
    size += played.packed_size()
  }

  expect writer.size() == size
  expect read_all(writer.finish()) == expected
}

test "a stretch that breaks the rules is refused" {
  digits = each(
    "1000001 000111 0000000" + "1".repeat(129),  // a register of 65 bits
    "0000100 000001 1 100 1000",  // a count that's less than the length
    "0000000 111100" + "0".repeat(60),  // a count of 2^60
    "0000000 111111" + "1".repeat(63),  // the largest count that can be written
    "1111111 000100 0000 1010",  // too few kept bits
    "0100000 000110 000000 1010",  // too few taps
    "1100010 000011 000 01 00 00 0 10",  // a held register with a hold of 1
    "1100010 000011 000 01 10 11 0 10",  // a first tick with no samples
    "1100011 000011 000 001 010 111 0 10",  // or fewer than none
    "1101101 000011 000 0000000000001 1000000000000 0000000000000 0 10",  // a hold of 4,097
    "1100000 000011 000 1",  // fields with no bits
    "1100111 000111 0000000 1000000 0000001 0000000" + "1".repeat(129),  // 65 bits, held
    "1100010 000011 000 11 10 00",  // a held register with no taps
    "00000000",  // too much padding
  )

  expect read_all(body_of(digits)) fails Malformed { at: 0 }
}

test "padding has to be zeros" {
  expect read_all(body_of("0000000 000000 001")) fails Malformed { at: 13 }
}
