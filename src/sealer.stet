// Puts a body in its envelope as it arrives, so that a packed file needn't be held in memory.
//
// The header gives the body's size, so it's written last, in room that was left for it. How much
// room it takes depends on that size, which has to be guessed. A small body is held until it's
// complete, so it does no harm to guess too high for one.
import crc
import file_changes
import ./envelope
import ./output { Output }

// A body that outgrows this has a header of the same length until it has 256 MB.
pub const max_held = 1 << 21

// The body has `size` bytes, and its header doesn't fit the room that was left.
pub data WrongGuess { size: Size }

pub type Sealer {
  // With no file, all of the body is held.
  file: Output?,
  held: List<u8> = [],
  pub readonly is_holding: Bool = true,

  header_room: Size,
  pub readonly size: Size = 0,
  checksum: u32 = 0,

  // All that has been added.
  pub readonly body: ProofOnly<List<u8>> = proof_only([]),
}
  claim @size == @body.size and @checksum == crc.crc32_of(0, @body)
  claim if @is_holding { @held == @body }
  claim if @file is some(file) {
    file.contents == if @is_holding { [] } else { repeated_byte(0, @header_room) + @body }
  }

pub spec fn Sealer.has_file(self) -> Bool { @file is not none }

// Whether it still has its file, or is still in memory, as it was.
pub spec fn Sealer.goes_where(self, earlier: Sealer) -> Bool {
  @has_file() == earlier.has_file() and if earlier.is_in_memory() { @is_in_memory() } else { true }
}

pub spec fn Sealer.is_in_memory(self) -> Bool { @is_holding and not @has_file() }

pub fn Sealer.in_memory() -> Sealer { Sealer { file: none, header_room: 0 } }

pub fn Sealer.onto(take file: file_changes.Writer, likely_size: Size) -> Sealer {
  Sealer { file: Output.new(file), header_room: envelope.header(likely_size).size }
}

pub fn too_large_to_count() -> never { panic("a packed file has over 2^56 bytes") }

pub fn Sealer.add(edit self, bytes: [u8]) {
  claim if succeeds { @body == old @body + bytes and @goes_where(old self) }

  claim never panics except [too_large_to_count]

  size = Size.of(@size + bytes.size) else too_large_to_count()
  is_large = not @is_holding or size >= max_held or envelope.header(size).size >= @header_room

  // The file is only put back once it's up to date, so a failure can't leave it half written.
  if is_large and @file.take() is some(taken) {
    var file = taken
    if @is_holding {
      file.add(List.filled(@header_room, u8(0)))
      file.add(@held)
    }

    file.add(bytes)
    (@file, @held, @is_holding) = (file, [], false)
  } else {
    @held.extend(bytes)
  }

  @size = size
  @checksum = crc.crc32(@checksum, bytes)
  @body = proof_only(@body + bytes)
}

// Passes on the whole of a packed file that has been held.
pub fn Sealer.write_held<E>(self, add: fn([u8]) fails E) {
  require @is_holding

  add(envelope.header(@size))
  add(@held)
  add(envelope.trailer(@size, @checksum, @body))
}

// What `write_held` passes on is the right file. A claim can't name a closure's calls, so this
// collects them.
pub fn Sealer.held_file(self) -> List<u8> {
  require @is_holding

  claim result == envelope.sealed(@body)

  var file = List<u8>()
  @write_held(part => file.extend(part))
  file
}

// Completes the packed file, which has the writer that `onto` took.
pub fn Sealer.finish_file(take self) -> Output {
  proved require @has_file()

  claim never panics
  claim if succeeds { result.contents == envelope.sealed(@body) }

  var file = @file.take() else panic("this sealer has no file")
  if @is_holding {
    @write_held(bytes => file.add(bytes))
    return file
  }

  header = envelope.header(@size)
  if header.size != @header_room { fail WrongGuess { size: @size } }
  trailer = envelope.trailer(@size, @checksum, @body)
  file.add(trailer)
  file.overwrite_start(header)
  file
}
