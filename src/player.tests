import random
import ./bits { Writer }
import ./plain
import ./samples
import ./stretches { Played }

// Plays `size` bits of a body, in pieces of `piece_size`.
fn played_in_pieces(body: [u8], size: Count, piece_size: Count) -> List<Bool> {
  whole = Excerpt.of(Bits.of(body))
  var player = Player.new()
  var cursor = Cursor.before(whole, 0)
  var bytes = List<u8>()
  var flags = List<Bool>()
  for start in 0..size by piece_size {
    count = min(size - start, piece_size)
    player.play(whole, edit cursor, count, edit bytes)
    piece = plain.from_bytes(bytes)[..count]
    expect bytes == plain.to_bytes(piece)
    flags += piece
  }

  flags
}

fn played(register: Register, count: Count) -> List<Bool> {
  var body = Writer.new()
  stretches.put_played(edit body, Played { register, count })
  played_in_pieces(body.finish(), count, count)
}

test "a register of four bits, worked by hand" {
  // Each bit is the XOR of those three and four steps back, which repeats after 15 steps.
  period = plain.from_number(0b100_0100_1101_0111, 15)
  expect played(Register { taps: 0b1100, state: 0b1000 }, 30) == period + period
}

test "no taps play silence, and one tap holds its bit" {
  expect played(Register { taps: 0, state: 0 }, 300) == List.filled(300, false)
  expect played(Register { taps: 1, state: 1 }, 300) == List.filled(300, true)
}

test "a register of every length plays what the plain version does" {
  var rng = random.new(1)
  for length in 1..=max_length {
    taps = samples.with_length(rng.next(), length)
    state = rng.next() >> (64 - length)

    // These lie on either side of a word's end.
    for extra in [0, 1, 63, 64, 65, 127, 128, 129, 191, 192, 500] {
      count = length + extra
      expect played(Register { taps, state }, count) == plain.play(taps, state, count)
    }
  }
}

test "playing can stop and go on at any bit" (parts: List<samples.Part>, piece_size: u8) {
  flags = samples.recording_of(parts) + [true]
  expect played_in_pieces(plain.pack_body(flags), flags.size, 1 + 3 * Int(piece_size)) == flags
}

test "it fails if the body ends too soon" {
  body = plain.to_bytes(plain.from_digits("0000000 000001 1"))
  expect played_in_pieces(body, 3, 8) == [false, false, false]
  expect played_in_pieces(body, 4, 8) fails Malformed { at: 14 }
}

test "a held register can begin, stop and go on anywhere in a tick" {
  var rng = random.new(2)
  for hold in List.filled_by(70, k => k + 2) + [127, 128, 129, 1000, 4095, 4096] {
    length = rng.between(1, 64)
    (taps, state) = (samples.with_length(rng.next(), length), rng.next() >> (64 - length))
    (missed, count) = (rng.below(hold), 70 * hold + rng.below(hold))
    sound = plain.held(plain.play(taps, state, 72), hold)[missed..missed + count]
    var body = Writer.new()
    for _ in 0..3 {
      stretches.put_played(edit body, Played {
        register: Register { taps, state },
        count,
        divider: Divider { hold, missed },
      })
    }

    bytes = body.finish()
    expected = sound + sound + sound
    expect plain.unpack_body(bytes) == expected
    for piece_size in [3 * count, rng.between(hold, 9 * hold)] {
      expect played_in_pieces(bytes, 3 * count, piece_size) == expected
    }
  }
}
