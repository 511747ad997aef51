// An input that can be read a piece at a time, in any order and from several cores.
import file_details
import file_trees
import io
import system { Disk }
import ./bits

type Store = in_memory(List<u8>) | in_file(io.File, opened: io.Stat)

// It's the `size` bytes of the store that begin at `offset`.
pub type Source { store: Store, pub readonly offset: Size = 0, pub readonly size: Size }
  claim @offset + @size <= max_size
  claim if @store is :in_memory(bytes) { @offset + @size <= bytes.size }

// A sparse file can state a size whose bits couldn't be counted. This leaves room for a header.
pub const max_size = bits.max_count / 16

// The input no longer holds what was read from it earlier.
pub data Changed {}

// A small file is read whole. So is one under /proc or /sys, whose stated size isn't its real one.
const max_whole_size = 1 << 16

pub fn Source.of(take bytes: List<u8>) -> Source {
  size = bytes.size
  Source { store: :in_memory(bytes), size }
}

// Whether every read so far has agreed with these contents of the whole store. Another program may
// write to a file, so a claim about what's read has to suppose that.
pub spec fn reads_agree_with(contents: [u8]) -> Bool {
  every Source.read(from, start, _) returned bytes {
    appears_at(contents, bytes, from.offset + start)
  }
}

pub spec fn Source.holds(self, contents: [u8]) -> Bool {
  @offset == 0 and @size == contents.size and reads_agree_with(contents)
}

// Returns all of a file, or else of standard input. A file that's rewritten meanwhile is read
// again.
pub fn read_whole(path: Path?) -> List<u8> {
  if path is some(name) { return io.open(name).read_all() }
  if io.open_stdin() is some(file) { file.read_all() } else { io.read_stdin() }
}

// A save removes the hidden file that a killed one left, unless that has a lock on this byte.
const in_use_byte = 1 << 62

// If the input is such a file, no save removes it until the result is dropped.
pub fn protect_leftover(path: Path?) -> io.File? {
  input: Path = path else "/dev/stdin"

  // A pipe has no real path. If a file can't be looked at, opening it will say why.
  real_path = io.real_path(input) catch _ { return none }
  (_, name) = real_path.cut_last('/')
  if not file_trees.is_unfinished(system.raw_name_bytes(try name)) { return none }

  file = file_details.open_regular_file(input)
  if Disk.lock(file.handle, in_use_byte, 1, :shared) is :failed(reason) {
    // On a disk with no locks, a save removes nothing.
    if reason is not :unsupported { fail file.error(reason) }
  }

  file
}

// Opens a file, or else standard input. A stream can only be read once, so it's held in memory.
pub fn Source.open(path: Path?) -> Source {
  file = io.open(path else return Source.of(read_whole(none)))
  stat = file.stat()
  if stat.kind is not :file or stat.size <= max_whole_size { return Source.of(file.read_all()) }

  if stat.size > max_size { fail file.error(:too_large) }
  Source { store: :in_file(file, stat), size: stat.size }
}

pub fn Source.read(self, start: Size, end: Size) -> List<u8> {
  require start <= end <= @size

  claim if succeeds { result.size == end - start }
  claim if @store is :in_memory(bytes) { succeeds and appears_at(bytes, result, @offset + start) }
  claim every contents: List<u8> {
    if succeeds and @store is :in_file(file, _) and io.holds(file.name, contents) and start < end {
      appears_at(contents, result, @offset + start)
    }
  }

  match @store {
    :in_memory(bytes) => copy bytes[@offset + start..@offset + end]
    :in_file(file, _) => file.read_exact(@offset + start, end - start) else fail Changed {}
  }
}

// Fails if the file has been written to since it was opened.
pub fn Source.check_unchanged(self) {
  claim if succeeds and @store is :in_file(_, opened) {
    any io.File.stat returned now { now.size == opened.size and now.modified == opened.modified }
  }

  :in_file(file, opened) = @store else return
  now = file.stat()
  if now.modified != opened.modified or now.size != opened.size { fail Changed {} }
}

// Leaves out all but the bytes from `start` up to `end`.
pub fn Source.narrow(edit self, start: Size, end: Size) {
  require start <= end <= @size

  @offset += start
  @size = end - start
}
