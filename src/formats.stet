// The forms that a recording takes when it isn't packed.
import ./bits { Bits, Count, Writer }
import ./cabinet { sample_rate }

pub type Format =
  | raw   // eight bits to a byte, with the first on top
  | text  // a 0 or a 1 for each bit
  | wav   // for listening

// The text has something other than 0, 1 or white space at this byte.
pub data NotADigit { at: Size }

// A WAV file states its size in 32 bits.
pub data TooLongForWav {}

// Returns the bytes that hold a text's bits, and how many bits there are.
pub fn parse_text(text: [u8]) -> (List<u8>, Count) {
  var writer = Writer.new()
  for at, character in text {
    if character is '0' | '1' {
      writer.put(u64(character - '0'), 1)
    } else if not character.is_space() {
      fail NotADigit { at }
    }
  }

  size = writer.size()
  (writer.finish(), size)
}

// Returns what comes before the pieces of a recording of this size.
pub fn Format.header(self, size: Count) -> List<u8> {
  claim never panics

  match self {
    :raw | :text => []
    :wav => wav_header(size)
  }
}

pub fn Format.write<E>(self, piece: Bits, add: fn([u8]) fails E) {
  claim never panics

  match self {
    :raw => add(piece.bytes)
    :text => write_byte_per_bit(piece, '0', '1', add)

    // A 0 leaves the speaker at rest, so that silence doesn't click. A 1 is at half volume.
    :wav => write_byte_per_bit(piece, 128, 192, add)
  }
}

// Returns what comes after the pieces. A WAV file's samples are padded to an even size.
pub fn Format.trailer(self, size: Count) -> List<u8> {
  match self {
    :raw => []
    :text => ['\n']
    :wav => List.filled(size % 2, u8(0))
  }
}

fn write_byte_per_bit<E>(piece: Bits, zero: u8, one: u8, add: fn([u8]) fails E) {
  var block = [u8(0); 4096]
  for start in 0..piece.size by block.size {
    count = min(piece.size - start, block.size)
    for at in 0..count {
      block[at] = if piece.bit(start + at) == 1 { one } else { zero }
    }

    add(block[..count])
  }
}

fn wav_header(size: Count) -> List<u8> {
  riff_size = u32.of(36 + size + size % 2) else fail TooLongForWav {}
  var header = copy "RIFF".bytes
  header.put_le32(riff_size)
  header.extend("WAVEfmt ")
  header.put_le32(16)  // the size of this chunk
  header.put_le16(1)   // uncompressed
  header.put_le16(1)   // channels
  header.put_le32(sample_rate)
  header.put_le32(sample_rate)  // bytes in a second
  header.put_le16(1)            // bytes in a sample
  header.put_le16(8)            // bits in a sample
  header.extend("data")
  header.put_le32(u32(size))
  header
}
