// Prints an archivist's raw dump of a cabinet, which is the load that the program is tuned for. Its
// five parts have 20 MB each.
import io
import random
import /src/bits { Writer }
import /src/cabinet
import /src/register

const part_bytes = 20_000_000

fn performed(sound: cabinet.Sound, seed: Int) -> List<u8> {
  var bytes = List<u8>()
  cabinet.perform(sound, seed, 8 * part_bytes, piece => bytes.extend(piece.bytes))
  bytes
}

// Stretches of 200 to 800 bits, from registers of 4 to 64 bits.
fn drawn_registers(edit rng: random.Rng) -> List<u8> {
  var output = Writer.new()
  while output.size() < 8 * part_bytes {
    taps = bits.top_bits(rng.next() | (1 << 63), rng.between(4, 64))
    var history = rng.next() | 1
    for _ in 0..min(rng.between(200, 800), 8 * part_bytes - output.size()) {
      history = (history <<% 1) | register.next_bit(taps, history)
      output.put(history, 1)
    }
  }

  output.finish()
}

// Flips about one bit in 1,000.
fn worn(take bytes: List<u8>, edit rng: random.Rng) -> List<u8> {
  for _ in 0..8 * bytes.size / 1000 { bytes[rng.below(bytes.size)] ^= u8(1) << rng.below(8) }
  bytes
}

fn main() {
  var rng = random.new(1)
  io.write_stdout(performed(:attract, 0))
  io.write_stdout(performed(:laser, 0))
  io.write_stdout(drawn_registers(edit rng))
  io.write_stdout(worn(performed(:attract, 1), edit rng))
  io.write_stdout(rng.bytes(part_bytes))
}
