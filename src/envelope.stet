// The outside of a packed file, which shows whether its body is all there and unchanged.
//
//   4 bytes   "ANC1"
//   a varint  the size of the body in bytes, as LEB128
//   the body
//   4 bytes   the CRC-32 of everything before it, lowest byte first
import crc
import leb128
import ./checksums

const magic: [u8; 4] = ['A', 'N', 'C', '1']
const checksum_size = 4
pub const max_header_size = magic.size + leb128.max_size

pub table Refusal | message: Str {
  not_packed      | "this isn't a packed recording"
  truncated       | "the file is truncated"
  trailing_bytes  | "the file is longer than its header says"
  bad_checksum    | "the file fails its checksum"
}

pub fn header(body_size: Size) -> List<u8> {
  var bytes = List<u8>()
  bytes.extend(magic)
  leb128.put(edit bytes, u64(body_size))
  bytes
}

// Returns what follows a body, given its size and its own CRC-32.
pub fn trailer(body_size: Size, body_checksum: u32) -> [u8; checksum_size] {
  checksums.joined(crc.crc32(0, header(body_size)), body_checksum, body_size).le_bytes()
}

// Returns the file for a body. This is what a Sealer writes in pieces.
pub fn seal(body: [u8]) -> List<u8> {
  claim result.size <= body.size + magic.size + leb128.max_size + checksum_size

  var file = header(body.size)
  file.extend(body)
  file.put_le32(crc.crc32(0, file))
  file
}

// Returns where the body starts and ends, in a file of this size that begins with `head`.
pub fn locate_body(head: [u8], file_size: Size) -> (Size, Size) fails Refusal {
  require head.size == min(file_size, max_header_size)

  claim never panics
  claim if succeeds {
    result.0 <= head.size and result.0 <= result.1 == file_size - checksum_size
  }

  if not magic.starts_with(head.first_items(magic.size)) { fail :not_packed }
  if head.size < magic.size { fail :truncated }
  var start = magic.size
  size = leb128.read(head, edit start) else {
    fail if head.size < max_header_size { :truncated } else { :not_packed }
  }

  end = file_size - checksum_size
  if end < start or u64(end - start) < size { fail :truncated }
  if u64(end - start) > size { fail :trailing_bytes }
  (start, end)
}

// Returns the body of an intact file. This is the check that `unpacking.open` makes in pieces.
pub fn open(file: [u8]) -> [u8] fails Refusal {
  claim never panics

  (start, end) = locate_body(file.first_items(max_header_size), file.size)
  if file.load_le32(end) != crc.crc32(0, file[..end]) { fail :bad_checksum }
  file[start..end]
}

pub proof fn a_sealed_body_opens(body: [u8]) {
  claim opened(seal(body)) is some(found) and found == body
}

// Of a file that opens, no shorter part does.
pub proof fn truncation_is_refused(file: [u8], size: Size) {
  require opened(file) is not none, size < file.size

  claim opened(file[..size]) is none

  // If the shorter part holds the whole varint, it states the same size, and has too few bytes.
  if size >= magic.size {
    whole = file.first_items(max_header_size)[magic.size..]
    part = file[..size].first_items(max_header_size)[magic.size..]
    varint_ends_alike(whole, part, 0)
    varint_reads_alike(whole, part, leb128.end(part, 0))
  }
}

// Whichever byte of a file is changed, in its header, its body or its checksum, it no longer opens.
pub proof fn a_changed_byte_is_refused(file: [u8], damaged: [u8], at: Size, byte: u8) {
  require opened(file) is not none, at < file.size, byte != file[at]
  require damaged == file.with_item_at(at, byte)

  claim opened(damaged) is none

  if at < file.size - checksum_size {
    crc.crc32_shows_change(0, file[..file.size - checksum_size], at, byte)
  }
}

proof fn varint_ends_alike(whole: [u8], part: [u8], at: Int) {
  require 0 <= at, part.size <= whole.size, part == whole[..part.size]

  claim if leb128.end(part, at) > 0 { leb128.end(whole, at) == leb128.end(part, at) }

  if at < part.size { varint_ends_alike(whole, part, at + 1) }
}

proof fn varint_reads_alike(whole: [u8], part: [u8], size: Int) {
  require 0 <= size <= part.size <= whole.size, part == whole[..part.size]

  claim leb128.value(whole, size) == leb128.value(part, size)

  if size > 0 { varint_reads_alike(whole, part, size - 1) }
}

fn opened(file: [u8]) -> [u8]? {
  open(file) catch _ { none }
}
