// Puts a body in its envelope as it arrives, so that a packed file needn't be held in memory.
//
// The header gives the body's size, so it's written last, in room that was left for it. How much
// room it takes depends on that size, which has to be guessed. A small body is held until it's
// complete, so it does no harm to guess too high for one.
import crc
import file_changes
import ./envelope

// A body that outgrows this has a header of the same length until it has 256 MB.
pub const max_held = 1 << 21

// The body has `size` bytes, and its header doesn't fit the room that was left.
pub data WrongGuess { size: Size }

pub type Sealer {
  // With no file, all of the body is held.
  file: file_changes.Writer?,
  held: List<u8> = [],
  is_holding: Bool = true,

  header_room: Size,
  size: Size = 0,
  checksum: u32 = 0,
}

pub fn Sealer.in_memory() -> Sealer { Sealer { file: none, header_room: 0 } }

pub fn Sealer.onto(take file: file_changes.Writer, likely_size: Size) -> Sealer {
  Sealer { file, header_room: envelope.header(likely_size).size }
}

pub fn Sealer.add(edit self, bytes: [u8]) {
  @size += bytes.size
  @checksum = crc.crc32(@checksum, bytes)
  is_large = @size >= max_held or envelope.header(@size).size >= @header_room
  if is_large and edit @file is some(file) {
    if @is_holding {
      file.add(List.filled(@header_room, u8(0)))
      file.add(replace(edit @held, []))
      @is_holding = false
    }

    file.add(bytes)
  } else {
    @held.extend(bytes)
  }
}

// Passes on the whole of a packed file that has been held.
pub fn Sealer.write_held<E>(self, add: fn([u8]) fails E) {
  require @is_holding

  add(envelope.header(@size))
  add(@held)
  add(envelope.trailer(@size, @checksum))
}

// Completes the packed file, and gives back the writer that `onto` took.
pub fn Sealer.finish_file(take self) -> file_changes.Writer {
  var file = @file.take() else panic("this sealer has no file")
  if @is_holding {
    @write_held(bytes => file.add(bytes))
    return file
  }

  header = envelope.header(@size)
  if header.size != @header_room { fail WrongGuess { size: @size } }
  file.add(envelope.trailer(@size, @checksum))
  file.rewrite(0, header)
  file
}
