// What the envelope protects against. These are about `sealed` and `is_intact`, which a Sealer and
// `unpacking.open` each claim to follow.
part of envelope

pub proof fn a_sealed_body_opens(body: [u8]) {
  require body.size <= 1 << 56

  claim is_intact(sealed(body)) and body_of(sealed(body)) == body

  varint_is_short(body.size, 9)
}

// Of a file that's intact, no shorter part is.
pub proof fn truncation_is_refused(file: [u8], size: Size) {
  require is_intact(file), size < file.size

  claim not is_intact(file[..size])

  // If the shorter part holds the whole varint, it states the same size, and has too few bytes.
  if size >= magic.size {
    whole = stated_size(file)
    part = stated_size(file[..size])
    varint_ends_alike(whole, part, 0)
    varint_reads_alike(whole, part, leb128.end(part, 0))
  }
}

// Whichever byte of a file is changed, in its header, its body or its checksum, it isn't intact.
pub proof fn a_changed_byte_is_refused(file: [u8], at: Size, byte: u8) {
  require is_intact(file), at < file.size, byte != file[at]

  claim not is_intact(file.with_item_at(at, byte))

  if at < file.size - checksum_size {
    crc.crc32_shows_change(0, file[..file.size - checksum_size], at, byte)
  }
}

proof fn varint_is_short(number: Int, size: Int) {
  require 1 <= size <= 9, 0 <= number < 1 << (7 * size)

  claim leb128.encoding(number).size <= size

  if number >= 128 { varint_is_short(number / 128, size - 1) }
}

proof fn varint_ends_alike(whole: [u8], part: [u8], at: Int) {
  require 0 <= at, part.size <= whole.size, part == whole[..part.size]

  claim if leb128.end(part, at) > 0 { leb128.end(whole, at) == leb128.end(part, at) }

  if at < part.size { varint_ends_alike(whole, part, at + 1) }
}

proof fn varint_reads_alike(whole: [u8], part: [u8], size: Int) {
  require 0 <= size <= part.size <= whole.size, part == whole[..part.size]

  claim leb128.value(whole, size) == leb128.value(part, size)

  if size > 0 { varint_reads_alike(whole, part, size - 1) }
}

spec fn stated_size(file: [u8]) -> [u8] {
  file[min(magic.size, file.size)..min(file.size, max_header_size)]
}
