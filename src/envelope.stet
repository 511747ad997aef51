// The outside of a packed file, which shows whether its body is all there and unchanged.
//
//   4 bytes   "ANC1"
//   a varint  the size of the body in bytes, as LEB128
//   the body
//   4 bytes   the CRC-32 of everything before it, lowest byte first
import crc
import leb128

const magic: [u8; 4] = ['A', 'N', 'C', '1']
const checksum_size = 4

pub table Refusal | message: Str {
  not_packed      | "this isn't a packed recording"
  truncated       | "the file is truncated"
  trailing_bytes  | "the file is longer than its header says"
  bad_checksum    | "the file fails its checksum"
}

pub fn seal(body: [u8]) -> List<u8> {
  var file = List<u8>()
  file.extend(magic)
  leb128.put(edit file, u64(body.size))
  file.extend(body)
  file.put_le32(crc.crc32(0, file))
  file
}

// Returns the body of an intact file.
pub fn open(file: [u8]) -> [u8] fails Refusal {
  if not magic.starts_with(file.first_items(magic.size)) { fail :not_packed }
  if file.size < magic.size { fail :truncated }
  var start = magic.size
  size = leb128.read(file, edit start) else {
    fail if file.size - magic.size < leb128.max_size { :truncated } else { :not_packed }
  }

  end = file.size - checksum_size
  if end < start or u64(end - start) < size { fail :truncated }
  if u64(end - start) > size { fail :trailing_bytes }
  if file.load_le32(end) != crc.crc32(0, file[..end]) { fail :bad_checksum }
  file[start..end]
}
