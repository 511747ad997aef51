// The command line.
import cli
import file_changes { Writer }
import io
import system
import ./bits { Bits, Count }
import ./cabinet
import ./divider { Hold }
import ./envelope
import ./excerpt { Sequence }
import ./folders
import ./formats { Format }
import ./heir
import ./listing
import ./packing
import ./removal { Removal }
import ./reservation
import ./sealer { WrongGuess }
import ./section { Mismatch }
import ./source { Changed, Source }
import ./stretches
import ./unpacking

// A file is only written by the calls that put a finished one in place of the old, and only
// removed for --remove.
claim never uses files except [
  files.read,
  io.save_or_print,
  file_changes.save_by_writer,
  file_changes.Writer.add,
  file_changes.Writer.rewrite,
  folders.open_parent,
  heir.save,
  removal.check_removable,
  Removal.finish,
  system.Disk.lock,
]

// No command opens an input until it has seen that its output is another file.
claim before Source.open(_) { check_distinct returned _ }
claim before source.read_whole(_) { check_distinct returned _ }

// Packs one-bit recordings by finding the feedback registers that play them.
data Options { command: Command }

type Command =
  | pack(file: cli.FileOrDash, Pack)      // pack a recording
  | unpack(file: cli.FileOrDash, Unpack)  // play a packed file back
  | show(file: cli.FileOrDash)            // list a packed file's stretches
  | make(sound: cabinet.Sound, Make)      // make up a sound, such as thunder or engine

data Pack {
  out: cli.FileOrDash,  // where to write
  bits: Count?,         // the recording's length, if it ends partway through its last byte
  text: Bool,           // read a text of 0s and 1s
  remove: Bool,         // remove the recording once it's packed
} where not (text and bits is not none), "a text gives its own length, so leave out --bits"

data Unpack {
  out: cli.FileOrDash,  // where to write
  format: Format = :raw,
}

data Make {
  out: cli.FileOrDash,  // where to write
  format: Format = :raw,
  bits: Count?,    // repeat or cut the sound to this length
  seed: Int = 0,   // choose another variation
  hold: Hold = 1,  // slow the sound, by writing each sample this many times
}

Options is cli.Cli { command as "COMMAND" }
Pack is cli.Cli { out as "-o --out" }
Unpack is cli.Cli { out as "-o --out", format as "--format" }
Make is cli.Cli { out as "-o --out", format as "--format" }

// The command line asks for something that can't be done.
data Misuse { message: Text }

// Where there's no path, it's standard input or output, and either may be redirected to a file.
fn check_distinct(from: Path?, to: Path?) {
  input = look_at(from, "/dev/stdin") else return
  output = look_at(to, "/dev/stdout") else return
  if input.is_same_file(output) {
    fail Misuse { message: "the output would replace the input" }
  }
}

// Writing to a terminal, a pipe or a socket doesn't replace what's read from it.
fn look_at(path: Path?, stream: Path) -> io.Stat? {
  if path is some(name) { return io.stat(name) }
  stat = try io.stat(stream)
  if stat.kind is :file | :block_device { stat } else { none }
}

fn open_recording(file: cli.FileOrDash, options: Pack) -> Sequence {
  if options.text {
    (bytes, size) = formats.parse_text(source.read_whole(file.path()))
    return Sequence { source: Source.of(bytes), size }
  }

  input = Source.open(file.path())
  size = options.bits else (8 * input.size)

  // Packing just a part of the file would let a mistyped length lose the rest.
  needed = (size + 7) / 8
  if needed != input.size {
    byte_count = needed.with_noun("byte", "bytes")
    fail Misuse { message: "--bits {size} needs {byte_count}, but the input has {input.size}" }
  }

  Sequence { source: input, size }
}

// Returns the output's path if that very name is an ordinary file or a new one, and not a link to
// one. Only such a file can be written out of order, or without waiting.
fn direct_path(out: cli.FileOrDash) -> Path? {
  path = try out.path()

  // If the path can't be looked at, saving to it will say why.
  stat = io.stat_no_follow(path) catch _ { return none }
  if stat is some(found) and found.kind is not :file { none } else { path }
}

// Has `write` put a recording of `size` bits between its format's header and trailer. A recording
// that's too long for the format is refused before the output is opened.
fn write_framed<E>(format: Format, size: Count, write: fn([u8], [u8]) fails E) {
  write(format.header(size), format.trailer(size))
  if format is :raw and size % 8 != 0 {
    bit_count = size.with_noun("bit", "bits")
    io.print_error("anc: the recording has {bit_count}, so zeros fill its last byte")
  }
}

// Writes the `size` bits that `play` emits, to an output of any kind.
fn write_recording<E>(
  out: cli.FileOrDash,
  format: Format,
  size: Count,
  play: fn(fn(Bits) fails io.Error) fails E | io.Error,
) {
  write_framed(format, size, (header, trailer) => io.save_or_print(out.path(), add => {
    add(header)
    play(piece => format.write(piece, add))
    add(trailer)
  }))
}

// Writes to a file while the other cores go on playing. That takes a write that's known not to
// wait, so it can't go through the closures of `write_recording`.
fn write_overlapped(path: Path, format: Format, packed: unpacking.Packed) {
  write_framed(format, packed.size(), (header, trailer) => {
    file_changes.save_by_writer(path, (edit writer) => {
      writer.add(header)
      packed.play_overlapped(piece => format.write(piece, bytes => writer.add(bytes)))
      writer.add(trailer)
    })
  })
}

fn pack(file: cli.FileOrDash, options: Pack) {
  check_distinct(file.path(), options.out.path())
  _protection = source.protect_leftover(file.path())
  recording = open_recording(file, options)
  if direct_path(options.out) is some(path) {
    save_packed(recording, fill => file_changes.save_by_writer(path, fill))
  } else {
    packed = packing.pack_in_memory(recording) catch Mismatch(_) { stop_at_mismatch(recording) }
    io.save_or_print(options.out.path(), add => packed.write_held(add))
  }
}

fn pack_and_remove(file: cli.FileOrDash, options: Pack) {
  // A removal is planned before its input is read, and finished after its output is synced.
  claim before Removal.plan(_, _) { open_recording never called }
  claim before Removal.finish(plan) { heir.save(path: plan.output) returned _ }
  claim before Removal.finish(plan) { file.path() is some(path) and plan.input.bytes == path.bytes }
  claim before Removal.finish(_) { removal.check_padding returned _ }
  claim if succeeds { Removal.finish returned _ }

  check_distinct(file.path(), options.out.path())
  plan = Removal.plan(file.path(), options.out.path())
  _protection = source.protect_leftover(file.path())
  recording = open_recording(file, options)
  removal.check_padding(recording)
  save_packed(recording, fill => plan.save(fill))
  plan.finish()
}

// Packs the recording straight into a file. `save` makes that file, and has its argument fill it.
// The tests give their own guess at the size of its body.
fn save_packed<E>(
  recording: Sequence,
  save: fn(
    fn(edit Writer) fails WrongGuess | Mismatch | Changed | io.Error,
  ) fails E | WrongGuess | Mismatch,
  guess: Size? = none,
) {
  retry_wrong_guess(guess else packing.likely_body_size(recording), body_size => {
    save((edit writer) => {
      writer = packing.pack_onto(recording, writer.take(), body_size).into_writer()
    })
  }) catch Mismatch(_) {
    stop_at_mismatch(recording)
  }
}

// A wrong guess at the body's size gives the right one, unless the recording has changed.
fn retry_wrong_guess<E>(guess: Size, attempt: fn(Size) fails E | WrongGuess) {
  attempt(guess) catch WrongGuess(actual) {
    attempt(actual.size) catch WrongGuess(_) { fail Changed {} }
  }
}

// Parts of the input are read more than once, so the fault may not be ours.
fn stop_at_mismatch(recording: Sequence) -> never {
  recording.source.check_unchanged()
  panic("the packed file doesn't play the recording back")
}

fn open_packed(file: cli.FileOrDash) -> unpacking.Packed {
  claim never panics except [excerpt.parts_were_mixed_up]

  unpacking.open(Source.open(file.path()))
}

fn unpack(file: cli.FileOrDash, options: Unpack) {
  // Nothing is written until all of the file has been checked.
  claim before io.save_or_print(_, _) { unpacking.open returned _ }
  claim before file_changes.save_by_writer(_, _, _) { unpacking.open returned _ }

  check_distinct(file.path(), options.out.path())
  _protection = source.protect_leftover(file.path())
  packed = open_packed(file)
  if direct_path(options.out) is some(path) {
    write_overlapped(path, options.format, packed)
  } else {
    write_recording(options.out, options.format, packed.size(), emit => packed.play(emit))
  }
}

fn show(file: cli.FileOrDash) {
  claim never panics except [excerpt.parts_were_mixed_up]

  check_distinct(file.path(), none)
  packed = open_packed(file)
  io.with_stdout(add => listing.write(packed, add))
}

fn make(sound: cabinet.Sound, options: Make) {
  size = options.bits else (cabinet.natural_size(sound, options.seed) * options.hold)
  write_recording(options.out, options.format, size, emit => {
    divider.slow(
      options.hold,
      size,
      (count, add) => cabinet.perform(sound, options.seed, count, add),
      emit,
    )
  })
}

fn run(command: Command) {
  claim before Removal.finish(_) { command is :pack(_, options) and options.remove }
  claim before removal.check_removable(_) { command is :pack(_, options) and options.remove }
  claim if succeeds and command is :pack(_, options) and options.remove {
    Removal.finish returned _
  }

  match command {
    :pack(file, options) if options.remove => pack_and_remove(file, options)
    :pack(file, options) => pack(file, options)
    :unpack(file, options) => unpack(file, options)
    :show(file) => show(file)
    :make(sound, options) => make(sound, options)
  }
}

fn report(exit_code: u8, message: Str) -> u8 {
  io.report(exit_code, "anc: {system.unquoted_line(message)}")
}

fn main() -> u8 {
  options = cli.read<Options>("anc") catch e { return cli.report(e) }
  run(options.command) catch e {
    return match e {
      envelope.Refusal(refusal) => report(1, refusal.message)
      stretches.Malformed(malformed) => {
        report(1, "the stretch at bit {malformed.at} of the file's body is malformed")
      }
      formats.NotADigit(found) => report(1, "byte {found.at} of the text isn't 0, 1 or white space")
      formats.TooLongForWav(_) => report(2, "the recording is too long for a WAV file")
      Changed(_) => report(2, "the input changed while it was being read")
      removal.Refusal(refusal) => report(2, refusal.message)
      removal.NamesFolder(named) => {
        report(2, "the output has to be a file, but {named.output} names a folder")
      }
      removal.NotUndone(failed) => {
        report(2, "the input wasn't removed, and the output couldn't be put back: {failed.cause}")
      }
      reservation.Taken(taken) => report(2, "another run of --remove is using {taken.name}")
      reservation.FolderLocked(locked) => {
        report(2, "another program has locked the folder of {locked.name}")
      }
      Misuse(misuse) => report(2, misuse.message)
      io.Error(error) => report(2, "{error}")
    }
  }

  0
}
