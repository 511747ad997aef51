// The outside of a packed file, which shows whether its body is all there and unchanged.
//
//   4 bytes   "ANC1"
//   a varint  the size of the body in bytes, as LEB128
//   the body
//   4 bytes   the CRC-32 of everything before it, lowest byte first
part proofs/envelope

import crc
import leb128
import ./checksums

const magic: [u8; 4] = ['A', 'N', 'C', '1']
const checksum_size = 4
pub const max_header_size = magic.size + leb128.max_size

pub table Refusal | message: Str {
  not_packed      | "this isn't a packed recording"
  truncated       | "the file is truncated"
  trailing_bytes  | "the file is longer than its header says"
  bad_checksum    | "the file fails its checksum"
}

// The file for a body, as the table above has it.
pub spec fn sealed(body: [u8]) -> [u8] {
  checked = header_for(body.size) + body
  checked + bytes_of(crc.crc32_of(0, checked))
}

pub spec fn header_for(body_size: Int) -> [u8] { magic + leb128.encoding(max(body_size, 0)) }

pub spec fn bytes_of(checksum: u32) -> [u8] {
  [u8.wrap(checksum), u8.wrap(checksum >> 8), u8.wrap(checksum >> 16), u8.wrap(checksum >> 24)]
}

// Whether the file has the size that it states, and passes its checksum.
pub spec fn is_intact(file: [u8]) -> Bool {
  end = file.size - checksum_size
  has_stated_size(file[..min(file.size, max_header_size)], file.size)
    and file[end..] == bytes_of(crc.crc32_of(0, file[..end]))
}

pub spec fn has_stated_size(head: [u8], file_size: Int) -> Bool {
  head.size >= magic.size
    and head[..magic.size] == magic
    and leb128.end(head[magic.size..], 0) > 0
    and file_size == body_start(head) + leb128.first(head[magic.size..]) + checksum_size
}

pub spec fn body_start(head: [u8]) -> Int {
  magic.size + leb128.end(head[min(magic.size, head.size)..], 0)
}

pub spec fn body_of(file: [u8]) -> [u8] {
  require is_intact(file)

  file[body_start(file[..min(file.size, max_header_size)])..file.size - checksum_size]
}

pub fn header(body_size: Size) -> List<u8> {
  claim result == header_for(body_size)

  var bytes = List<u8>()
  bytes.extend(magic)
  leb128.put(edit bytes, u64(body_size))
  bytes
}

// Returns what follows a body, given its size and its own CRC-32.
pub fn trailer(
  body_size: Size,
  body_checksum: u32,
  body: ProofOnly<List<u8>>,
) -> [u8; checksum_size] {
  proved require body_size == body.size and body_checksum == crc.crc32_of(0, body)

  claim sealed(body) == header_for(body_size) + body + result

  checksums.joined(crc.crc32(0, header(body_size)), body_checksum, body_size, body).le_bytes()
}

// Returns the file for a body. This is what a Sealer writes in pieces.
pub fn seal(body: [u8]) -> List<u8> {
  claim result == sealed(body)

  var file = header(body.size)
  file.extend(body)
  file.put_le32(crc.crc32(0, file))
  file
}

// Returns where the body starts and ends, in a file of this size that begins with `head`.
pub fn locate_body(head: [u8], file_size: Size) -> (Size, Size) fails Refusal {
  require head.size == min(file_size, max_header_size)

  claim never panics
  claim terminates
  claim succeeds == has_stated_size(head, file_size)
  claim if succeeds {
    result.0 == body_start(head)
      and result.0 <= head.size
      and result.0 <= result.1 == file_size - checksum_size
  }

  if not magic.starts_with(head.first_items(magic.size)) { fail :not_packed }
  if head.size < magic.size { fail :truncated }
  var start = magic.size
  size = leb128.read(head, edit start) else {
    fail if head.size < max_header_size { :truncated } else { :not_packed }
  }

  end = file_size - checksum_size
  if end < start or u64(end - start) < size { fail :truncated }
  if u64(end - start) > size { fail :trailing_bytes }
  (start, end)
}

// Returns the body of an intact file. This is the check that `unpacking.open` makes in pieces.
pub fn open(file: [u8]) -> [u8] fails Refusal {
  claim never panics
  claim succeeds == is_intact(file)
  claim if succeeds { result == body_of(file) }

  (start, end) = locate_body(file.first_items(max_header_size), file.size)
  if file.load_le32(end) != crc.crc32(0, file[..end]) { fail :bad_checksum }
  file[start..end]
}
