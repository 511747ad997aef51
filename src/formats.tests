import codec
import ./plain

fn written(format: Format, flags: [Bool]) -> List<u8> {
  bytes = plain.to_bytes(flags)
  var output = format.header(flags.size)
  format.write(Bits { bytes, size: flags.size }, part => output.extend(part))
  output + format.trailer(flags.size)
}

test "text reads back as it was written" (flags: List<Bool>) {
  expect parse_text(written(:text, flags)) == (plain.to_bytes(flags), flags.size)
}

test "a text longer than a block is written whole" {
  expect written(:text, List.filled_by(9000, at => at % 3 == 0))
    == ("100".repeat(3000) + "\n").bytes
}

test "text may have white space, and nothing else" {
  expect parse_text(" 10\r\n1\t1 ") == ([0b1011_0000], 4)
  expect parse_text("10 2") fails NotADigit { at: 3 }
}

test "a WAV file is the same as one from Python's wave module" {
  expect codec.hex(written(:wav, [true, false, true, true]))
    == "524946462800000057415645666d74201000000001000100"
      + "401f0000401f0000010008006461746104000000c080c0c0"
}

test "a WAV file is padded to an even size, and can't pass 4 GiB" {
  file = written(:wav, [true])
  expect file.size == 46 and file.le32(4) == 38 and file.le32(40) == 1
  expect Format.wav.header((1 << 32) - 38).size == 44
  expect Format.wav.header((1 << 32) - 37) fails TooLongForWav {}
}
