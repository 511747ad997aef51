// What `pack --remove` refuses, leaving every file as it was.
import file_details
import system
import server/scenarios { CommandResult, read_file, read_file_bytes, run_command, write_file }
import /src/machine { Details, failure, long_ago, ordinary_user, sample, set_details, snapshot }
import /src/main { with_tool }

test "what --remove refuses" with scenarios {
  (arguments, message) = each(
    ("pack in -o -", "--remove needs files, so neither FILE nor --out can be -"),
    ("pack - --text -o old", "--remove needs files, so neither FILE nor --out can be -"),
    ("pack link -o old", "--remove needs FILE to be an ordinary file"),
    ("pack pipe -o old", "--remove needs FILE to be an ordinary file"),
    ("pack /dev/null -o old", "--remove needs FILE to be an ordinary file"),
    ("pack . -o old", "--remove needs FILE to be an ordinary file"),
    ("pack in -o pipe", "--remove needs the output to be an ordinary file"),
    ("pack in -o /dev/null", "--remove needs the output to be an ordinary file"),
    ("pack take.raw -o archive/", "the output has to be a file, but archive/ names a folder"),
    ("pack take.raw -o take.raw/", "the output has to be a file, but take.raw/ names a folder"),
    ("pack in -o in", "the output would replace the input"),
    ("pack in -o link", "the output would replace the input"),
    ("pack x -o old", "\"x\": no such file or folder"),
    ("pack in -o x/y", "\"x/y\": no such file or folder"),
    ("pack in --bits 8 -o old", "--bits 8 needs 1 byte, but the input has 61"),
    (
      "pack take.raw --bits 28 -o new",
      "--remove would lose a bit that's set after the length that --bits gives",
    ),
  )

  with_tool(() => {
    write_file("take.raw", "UUUQ")
    scenarios.main_host().run_function(() => {
      file_details.make_symlink("in", "link")
      file_details.make_pipe("pipe", 0o600)
    })

    earlier = snapshot()
    expect run_command("{arguments} --remove") == failure(2, message)
    expect snapshot() == earlier
  })
}

test "a recording that can't be removed leaves the output as it was" with scenarios {
  out = each("old", "new")
  with_tool(() => {
    write_file("locked/in", sample)
    scenarios.main_host().run_function(() => file_details.chmod("locked", 0o555))
    expect run_command("pack locked/in -o {out} --remove")
      == failure(2, "\"locked/in\": access is denied")
    expect read_file("locked/in") == sample
    expect read_file("old") == "precious" and read_file("new") is none
    expect scenarios.count_writes_containing("ANC1") == 0
  })
}

// A recording of over 64 KB is read in pieces.
test "a recording that's removed unpacks to the very same bytes, whatever --bits says" (
  ending: List<u8>,
  last: u8,
) with scenarios {
  bytes = List.filled(each(0, 70_000), u8(0xff)) + ending + [last]
  with_tool(() => {
    for size in 8 * bytes.size - 7..=8 * bytes.size {
      write_file("in", bytes)
      expect run_command("pack in --bits {size} -o plain") == CommandResult {}
      expect run_command("unpack plain -o back").exit_code == 0
      earlier = snapshot()
      ended = run_command("pack in --bits {size} -o old --remove")
      if read_file_bytes("back") == bytes {
        expect ended == CommandResult {} and read_file_bytes("in") is none
        expect read_file_bytes("old") == read_file_bytes("plain")
      } else {
        expect ended.exit_code == 2 and ended.stderr.contains("--remove")
        expect snapshot() == earlier
      }
    }
  })
}

// Returns the output to name, which leads to `target` through that many symbolic links.
fn linked_to(target: Str, link_count: Int) -> Text {
  var out: Text = target
  for number in 0..link_count {
    link = "link{number}"
    scenarios.main_host()
      .run_function(() => { file_details.make_symlink(system.any_path(out), "./{link}") })

    out = link
  }

  out
}

test "any output that pack refuses is refused with --remove too, and no file changes"
    with scenarios {
  name = each(
    "new",
    "old",
    "in",
    "protected",
    "shared",
    "folder",
    "folder/new",
    "nowhere/new",
    "/dev/new",
    "/sys/new",
  )

  (ending, link_count) = (each("", "/", "//", "/.", "/.."), each(0..3))
  with_tool(() => {
    for path in ["protected", "shared", "folder/old", "/dev/old", "/sys/old"] {
      write_file(path, "precious")
    }

    // This user can't write the first, or keep the second one's group.
    set_details("protected", Details { mode: 0o444, modified: long_ago, user: ordinary_user })
    set_details("shared", Details {
      mode: 0o660,
      modified: long_ago,
      user: ordinary_user,
      group: 50,
    })

    if name is "protected" | "shared" {
      scenarios.main_host().edit_disk((edit disk) => { disk.user = ordinary_user })
    }

    out = linked_to(name + ending, link_count)
    if run_command("pack in -o {out}").exit_code == 0 {
      expect ending == "" and name is "new" | "old" | "folder/new"
      return
    }

    earlier = snapshot()
    refused = run_command("pack in -o {out} --remove")
    expect refused.exit_code == 2 and snapshot() == earlier
    if ending.ends_with("/") { expect refused.stderr.contains(out) }
  })
}
