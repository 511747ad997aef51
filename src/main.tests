// These tests run the real main on a simulated machine. Those of `pack --remove` are in remove/.
import codec
import random
import server/scenarios {
  CommandResult, check_all_or_nothing, check_concurrent, read_file, read_file_bytes, run_command,
  write_file,
}
import ./machine { at_each_step, failure, packed_sample, run_paused, sample, snapshot }
import ./plain
import ./samples

// The machine has a recording called `in`, and another file called `old`.
pub fn with_tool(scene: fn()) {
  scenarios.run(main, autostart: false, files: [("in", sample), ("old", "precious")], scene)
}

fn from_hex(hex: Str) -> List<u8> { codec.from_hex(hex) else panic("it's hex") }

// Packing and unpacking

test "a file is packed and unpacked" with scenarios {
  with_tool(() => {
    expect run_command("pack in -o packed") == CommandResult {}
    expect read_file_bytes("packed") is some(packed) and packed.size < sample.size
    expect run_command("unpack packed -o back") == CommandResult {}
    expect read_file("back") == sample
  })
}

// A header grows a byte at a body of 128 bytes, and again at 16,384. An input of over 64 KB is read
// in pieces.
test "a file is sealed the same way, whenever its header's size becomes known" with scenarios {
  (noise_size, silence_size) = each(
    (0, 0),
    (100, 0),
    (100, 100),
    (200, 0),
    (200, 70_000),
    (16_379, 0),
    (16_381, 0),
    (70_000, 0),
  )
  var rng = random.new(1)
  bytes = List.filled(silence_size, u8(0)) + rng.bytes(noise_size)
  with_tool(() => {
    write_file("recording", bytes)
    expect run_command("pack recording -o packed") == CommandResult {}
    file = read_file_bytes("packed") else []
    expect file == envelope.seal(envelope.open(file))
    expect file == samples.packed_bytes(bytes, 8 * bytes.size)
    expect run_command("unpack packed -o back") == CommandResult {}
    expect read_file_bytes("back") == bytes
  })
}

test "a dash is standard input or output" (text: Text) with scenarios {
  with_tool(() => {
    expect run_command("pack - -o packed", input: text) == CommandResult {}
    expect run_command("unpack packed -o -") == CommandResult { stdout: text }
  })
}

test "a recording can end partway through a byte" with scenarios {
  with_tool(() => {
    expect run_command("pack - --bits 11 -o packed", input: [0xab, 0xff]) == CommandResult {}
    expect run_command("unpack packed -o back")
      == CommandResult { stderr: "anc: the recording has 11 bits, so zeros fill its last byte\n" }
    expect read_file_bytes("back") is some(back) and back == [0xab, 0xe0]
  })
}

test "a text of any length comes back the same" (flags: List<Bool>) with scenarios {
  text = plain.to_digits(flags) + "\n"
  with_tool(() => {
    expect run_command("pack --text - -o packed", input: text) == CommandResult {}
    expect run_command("unpack packed --format text -o -") == CommandResult { stdout: text }
  })
}

// An archive has to stay readable, so this file is written out. It has each kind of stretch.
test "a file that was packed earlier still plays" with scenarios {
  file = from_hex("414e43311b803cab00000000000000002468acf13579bde0068820e5e47f07402142e678")
  flags = plain.play(0xd800_0000_0000_0000, 0x0123_4567_89ab_cdef, 200)
  opening = plain.to_digits(flags)
  text = opening + "0".repeat(100) + "100010011010111".repeat(10) + "1101\n"
  with_tool(() => {
    expect run_command("unpack - --format text -o -", input: file) == CommandResult { stdout: text }
  })
}

// Showing

test "show lists each kind of stretch" with scenarios {
  text = "100010011010111".repeat(10) + "0".repeat(100) + "1101"
  listed = """
         start       bits  played by
             0        150  4-bit register, taps c, state 8
           150        100  silence
           250          4  no register: kept as it is

    """

  with_tool(() => {
    expect run_command("pack --text - -o packed", input: text) == CommandResult {}
    expect run_command("show packed") == CommandResult { stdout: listed }
  })
}

test "show lists a run of ones as a register of one bit" with scenarios {
  listed = """
         start       bits  played by
             0         40  1-bit register, taps 1, state 1
            40        100  silence
           140          4  no register: kept as it is

    """

  with_tool(() => {
    write_file("blip.txt", "1".repeat(40) + "\n" + "0".repeat(100) + "\n1011\n")
    expect run_command("pack --text blip.txt -o blip.anc") == CommandResult {}
    expect run_command("show blip.anc") == CommandResult { stdout: listed }
  })
}

test "show gives a held register's hold, and a first tick that's cut short" with scenarios {
  (flags, line) = each(
    (
      copy plain.held(plain.play(0x1_2000, 0x1_5a3c, 421), 5)[3..2103],
      "2100  17-bit register, taps 12000, state 15a3c, held for 5, the first for 2",
    ),
    (
      plain.held(plain.play(0x6000, 0x4d2b, 420), 4),
      "1680  15-bit register, taps 6000, state 4d2b, held for 4",
    ),
  )

  text = plain.to_digits(flags) + "\n"
  with_tool(() => {
    expect run_command("pack --text - -o packed", input: text) == CommandResult {}
    expect run_command("show packed").stdout
      == "     start       bits  played by\n         0       {line}\n"
    expect run_command("unpack packed --format text -o -") == CommandResult { stdout: text }
  })
}

test "a register whose runs are longer than any hold is one stretch" with scenarios {
  heading = "     start       bits  played by\n"
  with_tool(() => {
    expect run_command("make wind --hold 2048 -o wind.raw") == CommandResult {}
    expect run_command("pack wind.raw -o wind.anc") == CommandResult {}
    expect read_file_bytes("wind.anc") is some(packed) and packed.size <= 48
    expect run_command("show wind.anc").stdout
      == "{heading}         0   65536000  30-bit register, taps 28000000, state 033ff3ff, held for 4096\n"

    write_file("wave.raw", List.filled_by(204_800, at => if at % 2048 < 1024 {
      u8(0)
    } else {
      0xff
    }))

    expect run_command("pack wave.raw -o wave.anc") == CommandResult {}
    expect run_command("show wave.anc").stdout
      == "{heading}         0    1638400  3-bit register, taps 7, state 1, held for 4096\n"
  })
}

test "a file from before there were holds is shown as it was" with scenarios {
  file = from_hex("414e4331071e5556080000705d736f5b")
  with_tool(() => {
    expect run_command("show -", input: file).stdout
      == "     start       bits  played by\n         0       1707  15-bit register, taps 4100, state 0007\n"
  })
}

// Making sounds

test "a sound is made up, packed and unpacked" with scenarios {
  with_tool(() => {
    expect run_command("make wind --seed 5 -o wind") == CommandResult {}
    expect run_command("pack wind -o packed") == CommandResult {}
    expect run_command("unpack packed -o back") == CommandResult {}
    expect read_file_bytes("wind") is some(wind) and wind.size == 4000
    expect read_file_bytes("packed") is some(packed) and packed.size <= 28
    expect read_file_bytes("back") == read_file_bytes("wind")
    expect run_command("make kazoo -o kazoo").exit_code == 2
  })
}

test "--hold writes each sample several times, and --bits counts what's written" with scenarios {
  with_tool(() => {
    expect run_command("make coin --hold 3 --bits 40 --format text -o -")
      == CommandResult { stdout: "1111111111110000000000001111111111110000\n" }

    for (hold, size) in [(1, 800), (2, 1_200_000), (65, 8000), (4096, 600_000), (7, 0)] {
      expect run_command("make thunder --hold {hold} --bits {size} -o slow") == CommandResult {}
      ticks = samples.performed(:thunder, 0, size / hold + 1)
      expect read_file_bytes("slow") == plain.to_bytes(plain.held(ticks, hold)[..size])
    }

    expect run_command("make wind --hold 5 -o slow") == CommandResult {}
    expect read_file_bytes("slow")?.size == 20_000
  })
}

test "--bits gives the start of static" with scenarios {
  with_tool(() => {
    expect run_command("make static --format text -o -").stdout.starts_with("1001100111101100")
    expect run_command("make static --bits 16 --format text -o -")
      == CommandResult { stdout: "1001100111101100\n" }
    expect run_command("make static --hold 3 --bits 20 --format text -o -")
      == CommandResult { stdout: "11100000011111100000\n" }
  })
}

test "a sound that ends partway through a byte is filled out, with a warning" with scenarios {
  with_tool(() => {
    expect run_command("make silence --bits 11 -o -") == CommandResult {
      stdout: "\u{0}\u{0}",
      stderr: "anc: the recording has 11 bits, so zeros fill its last byte\n",
    }
  })
}

test "a hold that's out of range is refused" with scenarios {
  hold = each("0", "-1", "4097", "1.5")
  with_tool(() => {
    ended = run_command("make coin --hold {hold} -o -")
    expect ended.exit_code == 2 and ended.stdout == "" and ended.stderr.contains("hold")
  })
}

// Refusals

test "a command that's refused writes nothing, and leaves every file as it was" with scenarios {
  (arguments, exit_code, message) = each(
    ("unpack tone.anc -o ./tone.anc", 2, "the output would replace the input"),
    ("unpack cut.anc --format text -o -", 1, "the file is truncated"),
    ("show worn.anc", 1, "the file fails its checksum"),
    ("pack - --text -o typo.anc", 1, "byte 5 of the text isn't 0, 1 or white space"),
    ("pack hum.raw --bits 24 -o hum.anc", 2, "--bits 24 needs 3 bytes, but the input has 4"),
  )

  with_tool(() => {
    write_file("tone.anc", from_hex("414e4331071e5556080000705d736f5b"))
    write_file("cut.anc", from_hex("414e4331071e5556080000705d736f"))
    write_file("worn.anc", from_hex("414e4331071e5557080000705d736f5b"))
    write_file("hum.raw", "UUUP")
    earlier = snapshot()
    expect run_command(arguments, input: "0110 2\n") == failure(exit_code, message)
    expect snapshot() == earlier
  })
}

test "a damaged file is refused, and nothing is written" with scenarios {
  intact = packed_sample()
  var flipped = copy intact
  flipped[10] ^= 1
  (file, message) = each(
    (copy intact[..intact.size - 1], "the file is truncated"),
    (List<u8>(), "the file is truncated"),
    (flipped, "the file fails its checksum"),
    (intact + intact, "the file is longer than its header says"),
    (copy sample.bytes, "this isn't a packed recording"),
    (envelope.seal([0, 0, 0xff]), "the stretch at bit 13 of the file's body is malformed"),
  )

  with_tool(() => {
    expect run_command("unpack - -o -", input: file) == failure(1, message)
    expect run_command("unpack - -o old", input: file) == failure(1, message)
    expect run_command("show -", input: file) == failure(1, message)
    expect read_file("old") == "precious"
  })
}

test "--bits has to end in the input's last byte" with scenarios {
  with_tool(() => {
    expect run_command("pack - --bits 8 -o packed", input: "ab")
      == failure(2, "--bits 8 needs 1 byte, but the input has 2")
    expect run_command("pack - --bits 17 -o packed", input: "ab")
      == failure(2, "--bits 17 needs 3 bytes, but the input has 2")
    expect run_command("pack - --bits -1 -o packed").exit_code == 2
    expect read_file_bytes("packed") is none
  })
}

test "mistakes on the command line" with scenarios {
  with_tool(() => {
    expect run_command("pack x -o y") == failure(2, "\"x\": no such file or folder")
    expect run_command("pack in -o ./in") == failure(2, "the output would replace the input")
    expect run_command("unpack in -o in") == failure(2, "the output would replace the input")
    expect run_command("pack in").exit_code == 2
    expect read_file("in") == sample
  })
}

test "the formats, and what each refuses" with scenarios {
  with_tool(() => {
    expect run_command("make coin --bits 10 --format text -o -").stdout == "1111000011\n"
    expect run_command("make coin --bits 10 --format wav -o coin.wav") == CommandResult {}
    expect read_file_bytes("coin.wav") is some(wav) and wav.size == 54
    expect run_command("make coin --bits 5000000000 --format wav -o old")
      == failure(2, "the recording is too long for a WAV file")
    expect run_command("pack --text in -o old")
      == failure(1, "byte 0 of the text isn't 0, 1 or white space")
    expect run_command("pack --text --bits 1 - -o old", input: "1")
      == failure(2, "a text gives its own length, so leave out --bits (see --help)")
    expect read_file("old") == "precious"
  })
}

// Failures, and files that change

table Writing | arguments: Str {
  pack        | "pack in -o old"
  unpack      | "unpack packed -o old"
  make        | "make coin -o old"
}

test "whatever fails, the output is the old file or the new one" (command: Writing) with scenarios {
  with_tool(() => {
    write_file("packed", packed_sample())
    check_all_or_nothing(command.arguments)
  })
}

test "two commands with one output act as if one ran after the other" (
  first: Writing,
  second: Writing,
) with scenarios {
  with_tool(() => {
    write_file("packed", packed_sample())
    check_concurrent(first.arguments, second.arguments)
  })
}

test "packing starts again if it guessed the body's size wrongly"
    with Fs, Disk, FileInfo, FileControl = system.FakeDisk.new() {
  var rng = random.new(1)
  bytes = rng.bytes(300)
  save_packed(
    Sequence.of(Source.of(bytes)),
    fill => file_changes.save_by_writer("packed", fill),
    guess: 10,
  )
  expect io.read("packed") == samples.packed_bytes(bytes, 8 * bytes.size)
}

table Reading | arguments: Str {
  to_a_file   | "pack changing -o old"
  to_a_pipe   | "pack changing -o -"
  of_a_text   | "pack --text changing -o old"
}

test "an input that's overwritten during a pack is never saved half old and half new"
    with scenarios {
  command = each(Reading.all)

  // The two differ at both ends, which are read at different times if they're far enough apart.
  var rng = random.new(1)
  middle = List.filled_by(each(1, 3000), _ => "0".repeat(rng.between(50, 150)) + "1").join("")
  (earlier, later) = ("0{middle}0", "1{middle}1")
  var whole_versions = List<(CommandResult, List<u8>?)>()
  with_tool(
    () => for text in [earlier, later] {
      write_file("changing", text)
      whole_versions.push((run_command(command.arguments), read_file_bytes("old")))
    }
  )

  refusal = (failure(2, "the input changed while it was being read"), copy "precious".bytes)
  at_each_step(step => {
    write_file("changing", earlier)
    (ended, paused) = run_paused(command.arguments, step, _ => write_file("changing", later))
    outcome = (ended, read_file_bytes("old"))
    expect whole_versions.has(outcome) or outcome == refusal
    paused is not none
  })
}
