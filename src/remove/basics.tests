// What `pack --remove` does when nothing goes wrong.
import file_details
import server/scenarios { CommandResult, read_file, read_file_bytes, run_command, write_file }
import /src/machine { failure, packed_sample, sample }
import /src/main { with_tool }

test "--remove packs a text from another folder over an older file" with scenarios {
  with_tool(() => {
    write_file("captures/zap.txt", "1010 1011 111\n")
    expect run_command("pack captures/zap.txt --text --remove -o old") == CommandResult {}
    expect run_command("unpack old --format text -o -") == CommandResult { stdout: "10101011111\n" }
    expect run_command("pack captures/zap.txt --text -o again")
      == failure(2, "\"captures/zap.txt\": no such file or folder")
  })
}

test "--remove works with --bits, and gives the same packed file" with scenarios {
  (recording, size, ending) = each(("UUUP", 28, ""), ("UUUQ", 32, "0001"))
  with_tool(() => {
    write_file("hum.raw", recording)
    expect run_command("pack hum.raw --bits {size} -o first.anc") == CommandResult {}
    expect run_command("pack hum.raw --bits {size} --remove -o hum.anc") == CommandResult {}
    expect read_file("hum.raw") is none
    expect read_file_bytes("hum.anc") == read_file_bytes("first.anc")
    expect run_command("unpack hum.anc --format text -o -")
      == CommandResult { stdout: "01".repeat(14) + ending + "\n" }
  })
}

test "--remove leaves another hard link, and saves through a symbolic one" with scenarios {
  target: Path = if each(true, false) { "old" } else { "new" }
  with_tool(() => {
    scenarios.main_host().run_function(() => {
      file_details.make_hard_link("in", "twin")
      file_details.make_symlink(target, "link")
    })

    expect run_command("pack in -o link --remove") == CommandResult {}
    expect read_file("in") is none and read_file("twin") == sample
    expect read_file_bytes(target.display()) == packed_sample()
  })
}

test "only pack has --remove, and without it the input stays" with scenarios {
  with_tool(() => {
    expect run_command("pack --help").stdout.contains("--remove")
    expect run_command("pack in -o packed") == CommandResult {}
    for arguments in ["unpack packed -o old", "show packed", "make coin -o old"] {
      refused = run_command("{arguments} --remove")
      expect refused.exit_code == 2 and refused.stderr.contains("--remove")
      expect run_command(arguments).exit_code == 0
    }

    expect read_file("in") == sample and read_file_bytes("packed") == packed_sample()
  })
}
