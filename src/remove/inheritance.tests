// With `--remove`, the packed file takes the recording's permissions, date, owner and group.
import io
import system
import unix
import server/scenarios { CommandResult, read_file, read_file_bytes, run_command, write_file }
import /src/machine {
  Details, at_each_step, details_of, long_ago, names, ordinary_user, packed_sample, private_capture,
  run_paused, sample, second_user, set_details,
}
import /src/main { with_tool }

test "the packed file takes the recording's permissions, date, owner and group" (
  drawn_mode: u16,
  seconds: u32,
  old_mode: u16?,
) with scenarios {
  (user, group) = (each(0, ordinary_user), each(0, 50))
  (owner, old_owner) = (each(0, ordinary_user), each(user, second_user))
  (mode, modified) = ((Int(drawn_mode) & 0o7777) | 0o400, system.FileTime.from_seconds(seconds, 5))
  with_tool(() => {
    set_details("in", Details { mode, modified, user: owner, group })
    if old_mode is some(drawn) {
      write_file("out", "precious")
      set_details("out", Details {
        mode: (Int(drawn) & 0o777) | 0o600,
        modified: long_ago,
        user: old_owner,
      })
    }

    scenarios.main_host().edit_disk((edit disk) => { disk.user = user })
    expect run_command("pack in -o out --remove") == CommandResult {}
    expect details_of("out")
      == if user == 0 or group == 0 {
        Details { mode: mode & 0o777, modified, user: if user == 0 { owner } else { user }, group }
      } else {
        Details { mode: mode & (0o707 | ((mode & 7) << 3)), modified, user }
      }
  })
}

test "a private recording's packed file is private, dated and its owner's as soon as it has a name"
    with scenarios {
  out = each("old", "new")
  at_each_step(step => {
    set_details("in", private_capture)
    set_details("old", Details { mode: 0o644, modified: long_ago, user: second_user })
    (ended, paused) = run_paused("pack in -o {out} --remove", step, _ => {
      if read_file_bytes(out) == packed_sample() { expect details_of("./{out}") == private_capture }
    })

    expect ended == CommandResult {} and details_of("./{out}") == private_capture
    paused is not none
  })
}

test "nobody else can read any of a private recording while it's packed" with scenarios {
  out = each("old", "new")
  at_each_step(step => {
    set_details("in", private_capture)
    (_, paused) = run_paused(
      "pack in -o {out} --remove",
      step,
      _ => for name in names() {
        if read_file_bytes(name) is some(bytes) and bytes.starts_with("ANC1") {
          expect details_of("./{name}")?.mode == 0o600
        }
      },
    )

    paused is not none
  })
}

fn open_as_second_user(path: Path) -> io.File? {
  details = try details_of(path)
  if details.user != second_user and details.mode & 0o077 == 0 { return none }
  scenarios.main_host().run_function(() => io.open(path))
}

// Whoever opens a file while it's empty can go on reading it, whatever its permissions become.
test "nobody else can open a private recording's packed file before it's written" with scenarios {
  (old_owner, old_mode) = each((0, 0o644), (second_user, 0o600), (ordinary_user, 0o666))
  at_each_step(step => {
    set_details("in", private_capture)
    set_details("old", Details { mode: old_mode, modified: long_ago, user: old_owner })
    (ended, paused) = run_paused(
      "pack in -o old --remove",
      step,
      _ => names().filter_map(name => open_as_second_user("./{name}")),
    )

    opened = paused else return false
    expect ended == CommandResult {}
    for file in opened {
      expect not scenarios.main_host().run_function(() => file.read_all()).starts_with("ANC1")
    }

    true
  })
}

test "it's no failure if the system won't give the packed file away, but a disk error is"
    with scenarios {
  reason: system.FsError = each(:denied, :invalid, :unsupported, :other, :full)
  with_tool(() => {
    set_details("in", private_capture)

    // The owner and the group are tried together, and then each alone.
    for _ in 0..3 { unix.FileControl.chown_in.answer_next(:failed(reason)) }
    ended = run_command("pack in -o new --remove")
    if reason is :other | :full {
      expect ended.exit_code == 2 and names() == ["in", "old"]
    } else {
      expect ended == CommandResult {} and names() == ["new", "old"]
      expect details_of("new") == Details { ..private_capture, user: 0 }
    }
  })
}

test "if the permissions or the date can't be set, both files stay as they were" with scenarios {
  out = each("old", "new")
  with_tool(() => {
    set_details("in", private_capture)
    earlier = (read_file_bytes(out), details_of("./{out}"))
    match each(0..3) {
      0 => scenarios.main_host().edit_disk((edit disk) => { disk.fixed_mode = 0o644 })
      1 => for _ in 0..9 { unix.FileControl.chmod_in.answer_next(:failed(:denied)) }
      else => unix.FileControl.set_times_in.answer_next(:failed(:denied))
    }

    expect run_command("pack in -o {out} --remove").exit_code == 2
    expect (read_file_bytes(out), details_of("./{out}")) == earlier
    expect read_file("in") == sample and details_of("in") == private_capture
  })
}

test "without --remove, and in unpack, the output takes nothing from the input" with scenarios {
  with_tool(() => {
    set_details("in", private_capture)
    expect run_command("pack in -o packed") == CommandResult {}
    expect details_of("packed") is some(out) and out.mode == 0o644 and out.modified != long_ago
    expect details_of("packed")?.user == 0
    set_details("packed", private_capture)
    expect run_command("unpack packed -o back") == CommandResult {}
    expect details_of("back") is some(back) and back.mode == 0o644 and back.modified != long_ago
    expect details_of("back")?.user == 0
  })
}
