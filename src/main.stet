// The command line. This is the only module that reads or writes files.
import cli
import io
import system
import ./bits { Bits, Count }
import ./cabinet
import ./envelope
import ./packing
import ./stretches

// Packs one-bit recordings by finding the feedback registers that play them.
data Options { command: Command }

type Command =
  | pack(file: cli.FileOrDash, Pack)      // pack a recording
  | unpack(file: cli.FileOrDash, Unpack)  // play a packed file back
  | make(sound: cabinet.Sound, Make)      // make up a sound, such as thunder or engine

data Pack {
  out: cli.FileOrDash,  // where to write
  bits: Count?,         // the recording's length, if it ends partway through its last byte
}

data Unpack {
  out: cli.FileOrDash,  // where to write
}

data Make {
  out: cli.FileOrDash,  // where to write
  bits: Count?,         // repeat or cut the sound to this length
  seed: Int = 0,        // choose another variation
}

Options is cli.Cli { command as "COMMAND" }
Pack is cli.Cli { out as "-o --out" }
Unpack is cli.Cli { out as "-o --out" }
Make is cli.Cli { out as "-o --out" }

// The command line asks for something that can't be done.
data Misuse { message: Text }

fn read_input(file: cli.FileOrDash) -> List<u8> { io.reader_or_stdin(file.path()).read_all() }

fn check_distinct(file: cli.FileOrDash, out: cli.FileOrDash) {
  if file.path() is some(from) and out.path() is some(to) and io.is_same_file(from, to) {
    fail Misuse { message: "the output would replace the input" }
  }
}

fn pack(file: cli.FileOrDash, options: Pack) {
  check_distinct(file, options.out)
  bytes = read_input(file)
  size = options.bits else (8 * bytes.size)

  // Packing just a part of the file would let a mistyped length lose the rest.
  needed = (size + 7) / 8
  if needed != bytes.size {
    byte_count = needed.with_noun("byte", "bytes")
    fail Misuse { message: "--bits {size} needs {byte_count}, but the input has {bytes.size}" }
  }

  packed = packing.pack(Bits { bytes, size })
  io.save_or_print(options.out.path(), add => add(packed))
}

fn unpack(file: cli.FileOrDash, options: Unpack) {
  check_distinct(file, options.out)
  bytes = read_input(file)
  packed = packing.open(bytes)
  io.save_or_print(options.out.path(), add => packed.play(piece => add(piece.bytes)))
  note_padding(packed.size)
}

fn make(sound: cabinet.Sound, options: Make) {
  size = options.bits else cabinet.natural_size(sound, options.seed)
  io.save_or_print(options.out.path(), add => {
    cabinet.perform(sound, options.seed, size, piece => add(piece.bytes))
  })

  note_padding(size)
}

fn note_padding(size: Count) {
  if size % 8 == 0 { return }
  bit_count = size.with_noun("bit", "bits")
  io.print_error("anc: the recording has {bit_count}, so zeros fill its last byte")
}

fn run(command: Command) {
  match command {
    :pack(file, options) => pack(file, options)
    :unpack(file, options) => unpack(file, options)
    :make(sound, options) => make(sound, options)
  }
}

fn report(exit_code: u8, message: Str) -> u8 {
  io.report(exit_code, "anc: {system.unquoted_line(message)}")
}

fn main() -> u8 {
  options = cli.read<Options>("anc") catch e { return cli.report(e) }
  run(options.command) catch e {
    return match e {
      envelope.Refusal(refusal) => report(1, refusal.message)
      stretches.Malformed(malformed) => {
        report(1, "the stretch at bit {malformed.at} of the file's body is malformed")
      }
      Misuse(misuse) => report(2, misuse.message)
      io.Error(error) => report(2, "{error}")
    }
  }

  0
}
