// These tests run the real main on a simulated machine.
import codec
import file_details
import random
import sim
import tasks
import unix
import server/scenarios {
  CommandResult, check_all_or_nothing, check_concurrent, read_file, read_file_bytes, run_command,
  write_file,
}
import ./machine {
  Details, at_each_step, details_of, failure, long_ago, names, ordinary_user, packed_sample,
  private_capture, run_paused, sample, second_user, set_details, snapshot,
}
import ./plain
import ./samples

// The machine has a recording called `in`, and another file called `old`.
pub fn with_tool(scene: fn()) {
  scenarios.run(main, autostart: false, files: [("in", sample), ("old", "precious")], scene)
}

test "a file is packed and unpacked" with scenarios {
  with_tool(() => {
    expect run_command("pack in -o packed") == CommandResult {}
    expect read_file_bytes("packed") is some(packed) and packed.size < sample.size
    expect run_command("unpack packed -o back") == CommandResult {}
    expect read_file("back") == sample
  })
}

// A header grows a byte at a body of 128 bytes, and again at 16,384. An input of over 64 KB is read
// in pieces.
test "a file is sealed the same way, whenever its header's size becomes known" with scenarios {
  (noise_size, silence_size) = each(
    (0, 0),
    (100, 0),
    (100, 100),
    (200, 0),
    (200, 70_000),
    (16_379, 0),
    (16_381, 0),
    (70_000, 0),
  )
  var rng = random.new(1)
  bytes = List.filled(silence_size, u8(0)) + rng.bytes(noise_size)
  with_tool(() => {
    write_file("recording", bytes)
    expect run_command("pack recording -o packed") == CommandResult {}
    file = read_file_bytes("packed") else []
    expect file == envelope.seal(envelope.open(file))
    expect file == samples.packed_bytes(bytes, 8 * bytes.size)
    expect run_command("unpack packed -o back") == CommandResult {}
    expect read_file_bytes("back") == bytes
  })
}

test "a dash is standard input or output" (text: Text) with scenarios {
  with_tool(() => {
    expect run_command("pack - -o packed", input: text) == CommandResult {}
    expect run_command("unpack packed -o -") == CommandResult { stdout: text }
  })
}

test "a recording can end partway through a byte" with scenarios {
  with_tool(() => {
    expect run_command("pack - --bits 11 -o packed", input: [0xab, 0xff]) == CommandResult {}
    expect run_command("unpack packed -o back")
      == CommandResult { stderr: "anc: the recording has 11 bits, so zeros fill its last byte\n" }
    expect read_file_bytes("back") is some(back) and back == [0xab, 0xe0]
  })
}

test "--bits has to end in the input's last byte" with scenarios {
  with_tool(() => {
    expect run_command("pack - --bits 8 -o packed", input: "ab")
      == failure(2, "--bits 8 needs 1 byte, but the input has 2")
    expect run_command("pack - --bits 17 -o packed", input: "ab")
      == failure(2, "--bits 17 needs 3 bytes, but the input has 2")
    expect run_command("pack - --bits -1 -o packed").exit_code == 2
    expect read_file_bytes("packed") is none
  })
}

test "a damaged file is refused, and nothing is written" with scenarios {
  intact = packed_sample()
  var flipped = copy intact
  flipped[10] ^= 1
  (file, message) = each(
    (copy intact[..intact.size - 1], "the file is truncated"),
    (List<u8>(), "the file is truncated"),
    (flipped, "the file fails its checksum"),
    (intact + intact, "the file is longer than its header says"),
    (copy sample.bytes, "this isn't a packed recording"),
    (envelope.seal([0, 0, 0xff]), "the stretch at bit 13 of the file's body is malformed"),
  )

  with_tool(() => {
    expect run_command("unpack - -o -", input: file) == failure(1, message)
    expect run_command("unpack - -o old", input: file) == failure(1, message)
    expect run_command("show -", input: file) == failure(1, message)
    expect read_file("old") == "precious"
  })
}

test "mistakes on the command line" with scenarios {
  with_tool(() => {
    expect run_command("pack x -o y") == failure(2, "\"x\": no such file or folder")
    expect run_command("pack in -o ./in") == failure(2, "the output would replace the input")
    expect run_command("unpack in -o in") == failure(2, "the output would replace the input")
    expect run_command("pack in").exit_code == 2
    expect read_file("in") == sample
  })
}

test "a sound is made up, packed and unpacked" with scenarios {
  with_tool(() => {
    expect run_command("make wind --seed 5 -o wind") == CommandResult {}
    expect run_command("pack wind -o packed") == CommandResult {}
    expect run_command("unpack packed -o back") == CommandResult {}
    expect read_file_bytes("wind") is some(wind) and wind.size == 4000
    expect read_file_bytes("packed") is some(packed) and packed.size <= 28
    expect read_file_bytes("back") == read_file_bytes("wind")
    expect run_command("make kazoo -o kazoo").exit_code == 2
  })
}

test "--hold writes each sample several times, and --bits counts what's written" with scenarios {
  with_tool(() => {
    expect run_command("make coin --hold 3 --bits 40 --format text -o -")
      == CommandResult { stdout: "1111111111110000000000001111111111110000\n" }

    for (hold, size) in [(1, 800), (2, 1_200_000), (65, 8000), (4096, 600_000), (7, 0)] {
      expect run_command("make thunder --hold {hold} --bits {size} -o slow") == CommandResult {}
      ticks = samples.performed(:thunder, 0, size / hold + 1)
      expect read_file_bytes("slow") == plain.to_bytes(plain.held(ticks, hold)[..size])
    }

    expect run_command("make wind --hold 5 -o slow") == CommandResult {}
    expect read_file_bytes("slow")?.size == 20_000
  })
}

test "a hold that's out of range is refused" with scenarios {
  hold = each("0", "-1", "4097", "1.5")
  with_tool(() => {
    ended = run_command("make coin --hold {hold} -o -")
    expect ended.exit_code == 2 and ended.stdout == "" and ended.stderr.contains("hold")
  })
}

test "a text of any length comes back the same" (flags: List<Bool>) with scenarios {
  text = flags.map(flag => if flag { "1" } else { "0" }).join("") + "\n"
  with_tool(() => {
    expect run_command("pack --text - -o packed", input: text) == CommandResult {}
    expect run_command("unpack packed --format text -o -") == CommandResult { stdout: text }
  })
}

test "the formats, and what each refuses" with scenarios {
  with_tool(() => {
    expect run_command("make coin --bits 10 --format text -o -").stdout == "1111000011\n"
    expect run_command("make coin --bits 10 --format wav -o coin.wav") == CommandResult {}
    expect read_file_bytes("coin.wav") is some(wav) and wav.size == 54
    expect run_command("make coin --bits 5000000000 --format wav -o old")
      == failure(2, "the recording is too long for a WAV file")
    expect run_command("pack --text in -o old")
      == failure(1, "byte 0 of the text isn't 0, 1 or white space")
    expect run_command("pack --text --bits 1 - -o old", input: "1")
      == failure(2, "a text gives its own length, so leave out --bits (see --help)")
    expect read_file("old") == "precious"
  })
}

test "show lists each kind of stretch" with scenarios {
  text = "100010011010111".repeat(10) + "0".repeat(100) + "1101"
  listed = """
         start       bits  played by
             0        150  4-bit register, taps c, state 8
           150        100  silence
           250          4  no register: kept as it is

    """

  with_tool(() => {
    expect run_command("pack --text - -o packed", input: text) == CommandResult {}
    expect run_command("show packed") == CommandResult { stdout: listed }
  })
}

test "show gives a held register's hold, and a first tick that's cut short" with scenarios {
  (flags, line) = each(
    (
      copy plain.held(plain.play(0x1_2000, 0x1_5a3c, 421), 5)[3..2103],
      "2100  17-bit register, taps 12000, state 15a3c, held for 5, the first for 2",
    ),
    (
      plain.held(plain.play(0x6000, 0x4d2b, 420), 4),
      "1680  15-bit register, taps 6000, state 4d2b, held for 4",
    ),
  )

  text = flags.map(flag => if flag { "1" } else { "0" }).join("") + "\n"
  with_tool(() => {
    expect run_command("pack --text - -o packed", input: text) == CommandResult {}
    expect run_command("show packed").stdout
      == "     start       bits  played by\n         0       {line}\n"
    expect run_command("unpack packed --format text -o -") == CommandResult { stdout: text }
  })
}

// An archive has to stay readable, so this file is written out. It has each kind of stretch.
test "a file that was packed earlier still plays" with scenarios {
  hex = "414e43311b803cab00000000000000002468acf13579bde0068820e5e47f07402142e678"
  file = codec.from_hex(hex) else panic("it's hex")
  flags = plain.play(0xd800_0000_0000_0000, 0x0123_4567_89ab_cdef, 200)
  opening = flags.map(flag => if flag { "1" } else { "0" }).join("")
  text = opening + "0".repeat(100) + "100010011010111".repeat(10) + "1101\n"
  with_tool(() => {
    expect run_command("unpack - --format text -o -", input: file) == CommandResult { stdout: text }
  })
}

test "a file from before there were holds is shown as it was" with scenarios {
  file = codec.from_hex("414e4331071e5556080000705d736f5b") else panic("it's hex")
  with_tool(() => {
    expect run_command("show -", input: file).stdout
      == "     start       bits  played by\n         0       1707  15-bit register, taps 4100, state 0007\n"
  })
}

table Writing | arguments: Str {
  pack        | "pack in -o old"
  unpack      | "unpack packed -o old"
  make        | "make coin -o old"
}

test "whatever fails, the output is the old file or the new one" (command: Writing) with scenarios {
  with_tool(() => {
    write_file("packed", packed_sample())
    check_all_or_nothing(command.arguments)
  })
}

test "two commands with one output act as if one ran after the other" (
  first: Writing,
  second: Writing,
) with scenarios {
  with_tool(() => {
    write_file("packed", packed_sample())
    check_concurrent(first.arguments, second.arguments)
  })
}

test "packing starts again if it guessed the body's size wrongly"
    with Fs, Disk, FileInfo, FileControl = system.FakeDisk.new() {
  var rng = random.new(1)
  bytes = rng.bytes(300)
  save_packed(Sequence.of(Source.of(bytes)), "packed", 10, none)
  expect io.read("packed") == samples.packed_bytes(bytes, 8 * bytes.size)
}

table Reading | arguments: Str {
  to_a_file   | "pack changing -o old"
  to_a_pipe   | "pack changing -o -"
  of_a_text   | "pack --text changing -o old"
}

test "an input that's overwritten during a pack is never saved half old and half new"
    with scenarios {
  command = each(Reading.all)

  // The two differ at both ends, which are read at different times if they're far enough apart.
  var rng = random.new(1)
  middle = List.filled_by(each(1, 3000), _ => "0".repeat(rng.between(50, 150)) + "1").join("")
  (earlier, later) = ("0{middle}0", "1{middle}1")
  var whole_versions = List<(CommandResult, List<u8>?)>()
  with_tool(
    () => for text in [earlier, later] {
      write_file("changing", text)
      whole_versions.push((run_command(command.arguments), read_file_bytes("old")))
    }
  )

  refusal = (failure(2, "the input changed while it was being read"), copy "precious".bytes)
  at_each_step(step => {
    write_file("changing", earlier)
    (ended, paused) = run_paused(command.arguments, step, _ => write_file("changing", later))
    outcome = (ended, read_file_bytes("old"))
    expect whole_versions.has(outcome) or outcome == refusal
    paused is not none
  })
}

test "--remove packs a text from another folder over an older file" with scenarios {
  with_tool(() => {
    write_file("captures/zap.txt", "1010 1011 111\n")
    expect run_command("pack captures/zap.txt --text --remove -o old") == CommandResult {}
    expect run_command("unpack old --format text -o -") == CommandResult { stdout: "10101011111\n" }
    expect run_command("pack captures/zap.txt --text -o again")
      == failure(2, "\"captures/zap.txt\": no such file or folder")
  })
}

test "--remove works with --bits, and gives the same packed file" with scenarios {
  with_tool(() => {
    write_file("hum.raw", "UUUP")
    expect run_command("pack hum.raw --bits 28 -o first.anc") == CommandResult {}
    expect run_command("pack hum.raw --bits 28 --remove -o hum.anc") == CommandResult {}
    expect read_file("hum.raw") is none
    expect read_file_bytes("hum.anc") == read_file_bytes("first.anc")
    expect run_command("unpack hum.anc --format text -o -").stdout == "01".repeat(14) + "\n"
  })
}

test "--remove leaves another hard link, and saves through a symbolic one" with scenarios {
  target: Path = if each(true, false) { "old" } else { "new" }
  with_tool(() => {
    scenarios.main_host().run_function(() => {
      file_details.make_hard_link("in", "twin")
      file_details.make_symlink(target, "link")
    })

    expect run_command("pack in -o link --remove") == CommandResult {}
    expect read_file("in") is none and read_file("twin") == sample
    expect read_file_bytes(target.display()) == packed_sample()
  })
}

test "what --remove refuses" with scenarios {
  (arguments, message) = each(
    ("pack in -o -", "--remove needs files, so neither FILE nor --out can be -"),
    ("pack - --text -o old", "--remove needs files, so neither FILE nor --out can be -"),
    ("pack link -o old", "--remove needs FILE to be an ordinary file"),
    ("pack pipe -o old", "--remove needs FILE to be an ordinary file"),
    ("pack /dev/null -o old", "--remove needs FILE to be an ordinary file"),
    ("pack . -o old", "--remove needs FILE to be an ordinary file"),
    ("pack in -o pipe", "--remove needs the output to be an ordinary file"),
    ("pack in -o /dev/null", "--remove needs the output to be an ordinary file"),
    ("pack in -o in", "the output would replace the input"),
    ("pack in -o link", "the output would replace the input"),
    ("pack x -o old", "\"x\": no such file or folder"),
    ("pack in -o x/y", "\"x/y\": no such file or folder"),
    ("pack in --bits 8 -o old", "--bits 8 needs 1 byte, but the input has 61"),
  )

  with_tool(() => {
    scenarios.main_host().run_function(() => {
      file_details.make_symlink("in", "link")
      file_details.make_pipe("pipe", 0o600)
    })

    expect run_command("{arguments} --remove") == failure(2, message)
    expect read_file("in") == sample and read_file("old") == "precious"
  })
}

test "only pack has --remove, and without it the input stays" with scenarios {
  with_tool(() => {
    expect run_command("pack --help").stdout.contains("--remove")
    expect run_command("pack in -o packed") == CommandResult {}
    for arguments in ["unpack packed -o old", "show packed", "make coin -o old"] {
      refused = run_command("{arguments} --remove")
      expect refused.exit_code == 2 and refused.stderr.contains("--remove")
      expect run_command(arguments).exit_code == 0
    }

    expect read_file("in") == sample and read_file_bytes("packed") == packed_sample()
  })
}

type Meddling = add_to | overwrite | replace

// Returns what the recording then holds, or none if it had been removed already. Only an addition
// changes its size or its modification time.
fn meddle(how: Meddling) -> List<u8>? {
  scenarios.main_host().run_function(() => {
    before = file_details.metadata("in", follow: false) else return none
    match how {
      :add_to => io.open_to_write("in").add("1")
      :overwrite => io.open_to_write("in").write_at(0, "1")
      :replace => io.save("in", "1".repeat(before.size))
    }

    if how is not :add_to {
      file_details.set_times("in", before.modified, before.accessed)
    }

    io.read("in")
  })
}

test "--remove keeps a recording that changes after it was read" with scenarios {
  how = each(Meddling.all)
  (size, option) = each((10, ""), (10, "--text"), (70_000, ""))
  var missed = List<Int>(), last_step = 0
  at_each_step(step => {
    write_file("in", "0".repeat(size))
    scenarios.wait(1s)
    (ended, meddled) = run_paused("pack in -o old --remove {option}", step, _ => meddle(how))
    some(some(latest)) = meddled else return false
    last_step = step
    if ended.exit_code == 0 {
      expect run_command("pack - -o latest {option}", input: latest) == CommandResult {}
      if read_file_bytes("old") != read_file_bytes("latest") { missed.push(step) }
    } else {
      expect ended == failure(2, "the input changed while it was being read")
      expect read_file_bytes("in") == latest and read_file("old") == "precious"
    }

    true
  })

  // No system call looks and removes in one step, so the last one can't be covered.
  expect missed == [last_step]
}

test "a recording that can't be removed leaves the output as it was" with scenarios {
  out = each("old", "new")
  with_tool(() => {
    write_file("locked/in", sample)
    scenarios.main_host().run_function(() => file_details.chmod("locked", 0o555))
    expect run_command("pack locked/in -o {out} --remove")
      == failure(2, "\"locked/in\": access is denied")
    expect read_file("locked/in") == sample
    expect read_file("old") == "precious" and read_file("new") is none
    expect scenarios.count_writes_containing("ANC1") == 0
  })
}

// /tmp is another disk, so a sync of one file's folder does nothing for the other's.
test "whatever fails, --remove leaves the recording or its packed file" with scenarios {
  path: Path = if each(true, false) { "old" } else { "/tmp/new" }
  out = path.display()
  with_tool(() => {
    set_details("in", private_capture)
    scenarios.main_host().run_function(() => io.sync("in"))
    earlier = read_file_bytes(out)
    ended = simulate(() => run_command("pack in -o {out} --remove"))
    if ended.exit_code == 2 { expect read_file("in") == sample }

    scenarios.power_loss()
    is_packed = read_file_bytes(out) == packed_sample()
    expect is_packed or (read_file("in") == sample and read_file_bytes(out) == earlier)
    if is_packed { expect details_of(path) == private_capture }
    if ended.exit_code == 0 {
      // It warns if the recording may come back, though a second fault can lose the warning.
      has_warned = Stderr.write.calls.size > 0
      expect sim.had_generated_fault() or not has_warned
      expect is_packed and (read_file("in") is none or has_warned)
    }
  })
}

test "two runs that remove one recording don't lose it" with scenarios {
  out = each("old", "new")
  at_each_step(step => {
    write_file("new", "precious")
    (first, paused) =
      run_paused("pack in -o old --remove", step, _ => run_command("pack in -o {out} --remove"))
    second = paused else return false
    expect read_file("in") is none and (first.exit_code == 0 or second.exit_code == 0)
    if first.exit_code == 0 { expect read_file_bytes("old") == packed_sample() }
    if second.exit_code == 0 { expect read_file_bytes(out) == packed_sample() }
    true
  })
}

test "--remove keeps a private recording private, and keeps its date" with scenarios {
  with_tool(() => {
    set_details("in", private_capture)
    expect run_command("pack in -o packed --remove") == CommandResult {}
    expect details_of("packed") == private_capture
  })
}

test "the packed file takes the recording's permissions, date, owner and group" (
  drawn_mode: u16,
  seconds: u32,
  old_mode: u16?,
) with scenarios {
  (user, group) = (each(0, ordinary_user), each(0, 50))
  (owner, old_owner) = (each(0, ordinary_user), each(user, second_user))
  (mode, modified) = ((Int(drawn_mode) & 0o7777) | 0o400, system.FileTime.from_seconds(seconds, 5))
  with_tool(() => {
    set_details("in", Details { mode, modified, user: owner, group })
    if old_mode is some(drawn) {
      write_file("out", "precious")
      set_details("out", Details {
        mode: (Int(drawn) & 0o777) | 0o600,
        modified: long_ago,
        user: old_owner,
      })
    }

    scenarios.main_host().edit_disk((edit disk) => { disk.user = user })
    expect run_command("pack in -o out --remove") == CommandResult {}
    expect details_of("out")
      == if user == 0 or group == 0 {
        Details { mode: mode & 0o777, modified, user: if user == 0 { owner } else { user }, group }
      } else {
        Details { mode: mode & (0o707 | ((mode & 7) << 3)), modified, user }
      }
  })
}

test "nobody else can read any of a private recording while it's packed" with scenarios {
  out = each("old", "new")
  at_each_step(step => {
    set_details("in", private_capture)
    (_, paused) = run_paused(
      "pack in -o {out} --remove",
      step,
      _ => for name in names() {
        if read_file_bytes(name) is some(bytes) and bytes.starts_with("ANC1") {
          expect details_of("./{name}")?.mode == 0o600
        }
      },
    )

    paused is not none
  })
}

fn open_as_second_user(path: Path) -> io.File? {
  details = try details_of(path)
  if details.user != second_user and details.mode & 0o077 == 0 { return none }
  scenarios.main_host().run_function(() => io.open(path))
}

// Whoever opens a file while it's empty can go on reading it, whatever its permissions become.
test "nobody else can open a private recording's packed file before it's written" with scenarios {
  (old_owner, old_mode) = each((0, 0o644), (second_user, 0o600), (ordinary_user, 0o666))
  at_each_step(step => {
    set_details("in", private_capture)
    set_details("old", Details { mode: old_mode, modified: long_ago, user: old_owner })
    (ended, paused) = run_paused(
      "pack in -o old --remove",
      step,
      _ => names().filter_map(name => open_as_second_user("./{name}")),
    )

    opened = paused else return false
    expect ended == CommandResult {}
    for file in opened {
      expect not scenarios.main_host().run_function(() => file.read_all()).starts_with("ANC1")
    }

    true
  })
}

test "the packed file is the recording's owner's from the moment that it has its name"
    with scenarios {
  out = each("old", "new")
  at_each_step(step => {
    set_details("in", private_capture)
    set_details("old", Details { mode: 0o644, modified: long_ago, user: second_user })
    (_, paused) = run_paused(
      "pack in -o {out} --remove",
      step,
      _ => if read_file_bytes(out) == packed_sample() {
        expect details_of("./{out}") == private_capture
      },
    )

    paused is not none
  })
}

test "it's no failure if the system won't give the packed file away, but a disk error is"
    with scenarios {
  reason: system.FsError = each(:denied, :invalid, :unsupported, :other, :full)
  with_tool(() => {
    set_details("in", private_capture)

    // The owner and the group are tried together, and then each alone.
    for _ in 0..3 { unix.FileControl.chown_in.answer_next(:failed(reason)) }
    ended = run_command("pack in -o new --remove")
    if reason is :other | :full {
      expect ended.exit_code == 2 and names() == ["in", "old"]
    } else {
      expect ended == CommandResult {} and names() == ["new", "old"]
      expect details_of("new") == Details { ..private_capture, user: 0 }
    }
  })
}

test "if the permissions or the date can't be set, both files stay as they were" with scenarios {
  out = each("old", "new")
  with_tool(() => {
    set_details("in", private_capture)
    earlier = (read_file_bytes(out), details_of("./{out}"))
    match each(0..3) {
      0 => scenarios.main_host().edit_disk((edit disk) => { disk.fixed_mode = 0o644 })
      1 => for _ in 0..9 { unix.FileControl.chmod_in.answer_next(:failed(:denied)) }
      else => unix.FileControl.set_times_in.answer_next(:failed(:denied))
    }

    expect run_command("pack in -o {out} --remove").exit_code == 2
    expect (read_file_bytes(out), details_of("./{out}")) == earlier
    expect read_file("in") == sample and details_of("in") == private_capture
  })
}

test "without --remove, and in unpack, the output takes nothing from the input" with scenarios {
  with_tool(() => {
    set_details("in", private_capture)
    expect run_command("pack in -o packed") == CommandResult {}
    expect details_of("packed") is some(out) and out.mode == 0o644 and out.modified != long_ago
    expect details_of("packed")?.user == 0
    set_details("packed", private_capture)
    expect run_command("unpack packed -o back") == CommandResult {}
    expect details_of("back") is some(back) and back.mode == 0o644 and back.modified != long_ago
    expect details_of("back")?.user == 0
  })
}

test "a run that fails doesn't take away the packed file of one that succeeded" with scenarios {
  out = each("old", "new")
  at_each_step(step => {
    (first, paused) = run_paused("pack in -o {out} --remove", step, _ => {
      second = run_command("pack in -o {out} --remove")
      if second.exit_code == 0 { write_file("in", "another capture") }
      second
    })

    if paused?.exit_code == 0 and first.exit_code != 0 {
      expect read_file_bytes(out) == packed_sample()
    }

    paused is not none
  })
}

// Each way for a run to share a name with `pack in -o out`.
table Rival    | input: Str | output: Str {
  same_names   | "in"       | "out"
  same_input   | "in"       | "elsewhere"
  same_output  | "other"    | "out"
  linked       | "other"    | "link"
  to_its_input | "other"    | "in"
  from_its_out | "out"      | "elsewhere"
  reversed     | "out"      | "in"
}

// Whether a recording is still in its own file, or is packed in another, perhaps more than once.
fn is_kept(recording: [u8]) -> Bool {
  once = samples.packed_bytes(recording, 8 * recording.size)
  forms = [copy recording, samples.packed_bytes(once, 8 * once.size), once]
  names().any(name => read_file_bytes(name) is some(found) and forms.has(found))
}

test "whenever a second run comes, it's refused and changes nothing, or nothing of it is lost"
    with scenarios {
  set_time_limit(120s)
  (rival, has_old_output) = (each(Rival.all), each(true, false))
  at_each_step(step => {
    write_file("other", "another recording")
    if has_old_output { write_file("out", "an older recording") }
    scenarios.main_host().run_function(() => file_details.make_symlink("out", "link"))
    (first, paused) = run_paused("pack in -o out --remove", step, _ => {
      (earlier, recording) = (snapshot(), read_file_bytes(rival.input))
      second = run_command("pack {rival.input} -o {rival.output} --remove")
      if second.exit_code != 0 {
        expect second.exit_code == 2 and snapshot() == earlier
        return none
      }

      if rival.output != "in" { write_file("in", "a new capture") }
      recording
    })

    if paused is some(some(recording)) {
      // A first run that hadn't looked at anything yet replaces its output, as any later run does.
      is_replaced = first.exit_code == 0 and rival.output is "out" | "link"
      expect is_replaced or is_kept(recording)
      if rival.output != "in" { expect is_kept("a new capture") }
    } else {
      expect first == CommandResult {} and read_file_bytes("out") == packed_sample()
    }

    paused is not none
  })
}

test "of three runs at once, just one removes the recording" with scenarios {
  with_tool(() => {
    ended = simulate(only: [], () => {
      tasks.map([1, 2, 3], _ => run_command("pack in -o old --remove").exit_code)
    })

    expect ended.sorted() == [0, 2, 2]
    expect names() == ["old"] and read_file_bytes("old") == packed_sample()
  })
}

test "a run doesn't hold up one with other names, or any run once it's killed" with scenarios {
  at_each_step(step => {
    write_file("other", sample)
    (_, paused) = run_paused("pack in -o out --remove", step, caller => {
      began = Clock.monotonic()
      expect run_command("pack other -o elsewhere --remove") == CommandResult {}
      expect Clock.monotonic() - began < 1s
      sim.kill(caller)
    })

    if paused is none { return false }
    write_file("in", sample)
    expect run_command("pack in -o out --remove") == CommandResult {}
    expect names() == ["elsewhere", "old", "out"]
    true
  })
}

test "in a folder that can't be read, --remove saves only to a name that's still free"
    with scenarios {
  at_each_step(step => {
    write_file("other", "another recording")
    scenarios.main_host().run_function(() => file_details.make_folder("drop", 0o333))
    (first, paused) = run_paused(
      "pack in -o drop/out --remove",
      step,
      _ => run_command("pack other -o drop/out --remove"),
    )

    second = paused else run_command("pack other -o drop/out --remove")
    expect [first.exit_code, second.exit_code].sorted() == [0, 2]
    expect read_file("in") == sample or read_file_bytes("drop/out") == packed_sample()
    expect (read_file("other") is none) == (second.exit_code == 0)
    paused is not none
  })
}

test "--remove refuses a --bits that would drop a set bit" with scenarios {
  with_tool(() => {
    write_file("hum.raw", "UUUQ")
    refused = run_command("pack hum.raw --bits 28 --remove -o hum.anc")
    expect refused.exit_code == 2 and refused.stdout == "" and refused.stderr.contains("--remove")
    expect read_file("hum.raw") == "UUUQ" and read_file("hum.anc") is none
    expect run_command("pack hum.raw --bits 32 --remove -o hum.anc") == CommandResult {}
    expect run_command("unpack hum.anc -o -") == CommandResult { stdout: "UUUQ" }
  })
}

// A recording of over 64 KB is read in pieces.
test "a recording that's removed unpacks to the very same bytes, whatever --bits says" (
  ending: List<u8>,
  last: u8,
) with scenarios {
  bytes = List.filled(each(0, 70_000), u8(0xff)) + ending + [last]
  with_tool(() => {
    for size in 8 * bytes.size - 7..=8 * bytes.size {
      write_file("in", bytes)
      expect run_command("pack in --bits {size} -o plain") == CommandResult {}
      expect run_command("unpack plain -o back").exit_code == 0
      earlier = snapshot()
      ended = run_command("pack in --bits {size} -o old --remove")
      if read_file_bytes("back") == bytes {
        expect ended == CommandResult {} and read_file_bytes("in") is none
        expect read_file_bytes("old") == read_file_bytes("plain")
      } else {
        expect ended.exit_code == 2 and ended.stderr.contains("--remove")
        expect snapshot() == earlier
      }
    }
  })
}

test "a register whose runs are longer than any hold is one stretch" with scenarios {
  heading = "     start       bits  played by\n"
  with_tool(() => {
    expect run_command("make wind --hold 2048 -o wind.raw") == CommandResult {}
    expect run_command("pack wind.raw -o wind.anc") == CommandResult {}
    expect read_file_bytes("wind.anc") is some(packed) and packed.size <= 48
    expect run_command("show wind.anc").stdout
      == "{heading}         0   65536000  30-bit register, taps 28000000, state 033ff3ff, held for 4096\n"

    write_file("wave.raw", List.filled_by(204_800, at => if at % 2048 < 1024 {
      u8(0)
    } else {
      0xff
    }))

    expect run_command("pack wave.raw -o wave.anc") == CommandResult {}
    expect run_command("show wave.anc").stdout
      == "{heading}         0    1638400  3-bit register, taps 7, state 1, held for 4096\n"
  })
}

test "--bits gives the start of static" with scenarios {
  with_tool(() => {
    expect run_command("make static --format text -o -").stdout.starts_with("1001100111101100")
    expect run_command("make static --bits 16 --format text -o -")
      == CommandResult { stdout: "1001100111101100\n" }
    expect run_command("make static --hold 3 --bits 20 --format text -o -")
      == CommandResult { stdout: "11100000011111100000\n" }
  })
}

test "--remove doesn't make a file of a missing folder" with scenarios {
  with_tool(() => {
    write_file("take.raw", "UUUQ")
    for out in ["archive/", "take.raw/"] {
      refused = run_command("pack take.raw -o {out} --remove")
      expect refused.exit_code == 2 and refused.stdout == "" and refused.stderr.contains(out)
      expect run_command("show archive") == failure(2, "\"archive\": no such file or folder")
    }

    expect run_command("pack take.raw -o archive --remove") == CommandResult {}
    expect run_command("unpack archive -o -") == CommandResult { stdout: "UUUQ" }
  })
}

// Returns the output to name, which leads to `target` through that many symbolic links.
fn linked_to(target: Str, link_count: Int) -> Text {
  var out: Text = target
  for number in 0..link_count {
    link = "link{number}"
    scenarios.main_host()
      .run_function(() => { file_details.make_symlink(system.any_path(out), "./{link}") })

    out = link
  }

  out
}

test "any output that pack refuses is refused with --remove too, and no file changes"
    with scenarios {
  name = each(
    "new",
    "old",
    "in",
    "protected",
    "shared",
    "folder",
    "folder/new",
    "nowhere/new",
    "/dev/new",
    "/sys/new",
  )

  (ending, link_count) = (each("", "/", "//", "/.", "/.."), each(0..3))
  with_tool(() => {
    for path in ["protected", "shared", "folder/old", "/dev/old", "/sys/old"] {
      write_file(path, "precious")
    }

    // This user can't write the first, or keep the second one's group.
    set_details("protected", Details { mode: 0o444, modified: long_ago, user: ordinary_user })
    set_details("shared", Details {
      mode: 0o660,
      modified: long_ago,
      user: ordinary_user,
      group: 50,
    })

    if name is "protected" | "shared" {
      scenarios.main_host().edit_disk((edit disk) => { disk.user = ordinary_user })
    }

    out = linked_to(name + ending, link_count)
    if run_command("pack in -o {out}").exit_code == 0 {
      expect ending == "" and name is "new" | "old" | "folder/new"
      return
    }

    earlier = snapshot()
    refused = run_command("pack in -o {out} --remove")
    expect refused.exit_code == 2 and snapshot() == earlier
    if ending.ends_with("/") { expect refused.stderr.contains(out) }
  })
}

test "when root packs a user's private recording, the packed file is that user's" with scenarios {
  out = each("new", "old")
  with_tool(() => {
    set_details("in", private_capture)
    set_details("old", Details { mode: 0o644, modified: long_ago, user: second_user })
    expect run_command("pack in -o {out} --remove") == CommandResult {}
    expect details_of("./{out}") == private_capture
  })
}

// These two names have the same CRC-32.
test "a run that's alone isn't refused because of another" with scenarios {
  with_tool(() => {
    write_file("plumless", "a take")
    expect run_command("pack plumless -o buckeroo --remove") == CommandResult {}
    expect run_command("unpack buckeroo -o -") == CommandResult { stdout: "a take" }
    expect run_command("pack plumless -o again.anc")
      == failure(2, "\"plumless\": no such file or folder")
  })
}

test "another program's lock on the whole folder isn't called another run" with scenarios {
  with_tool(() => {
    _folder = scenarios.main_host().run_function(() => {
      folder = heir.folder_of("in")
      expect Disk.lock(folder, 0, 1 << 61, :shared) is :done
      folder
    })

    // It hides any run's lock, so it isn't safe to go on.
    expect run_command("pack in -o old --remove")
      == failure(2, "another program has locked the folder of in")
    expect read_file("in") == sample and read_file("old") == "precious"
  })
}
