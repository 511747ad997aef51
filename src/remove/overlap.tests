// Runs of `pack --remove` that overlap.
import file_details
import sim
import system { Disk }
import tasks
import server/scenarios { CommandResult, read_file, read_file_bytes, run_command, write_file }
import /src/folders
import /src/machine { at_each_step, failure, names, packed_sample, run_paused, sample, snapshot }
import /src/main { with_tool }
import /src/samples

test "two runs that remove one recording don't lose it" with scenarios {
  out = each("old", "new")
  at_each_step(step => {
    write_file("new", "precious")
    (first, paused) =
      run_paused("pack in -o old --remove", step, _ => run_command("pack in -o {out} --remove"))
    second = paused else return false
    expect read_file("in") is none and (first.exit_code == 0 or second.exit_code == 0)
    if first.exit_code == 0 { expect read_file_bytes("old") == packed_sample() }
    if second.exit_code == 0 { expect read_file_bytes(out) == packed_sample() }
    true
  })
}

// Each way for a run to share a name with `pack in -o out`.
table Rival    | input: Str | output: Str | saves_to: Str {
  same_names   | "in"       | "out"       | "out"
  same_input   | "in"       | "elsewhere" | "elsewhere"
  same_output  | "other"    | "out"       | "out"
  linked       | "other"    | "link"      | "out"
  to_its_input | "other"    | "in"        | "in"
  from_its_out | "out"      | "elsewhere" | "elsewhere"
  reversed     | "out"      | "in"        | "in"
}

fn packed(recording: [u8]) -> List<u8> { samples.packed_bytes(recording, 8 * recording.size) }

// Whether a recording is still in its own file, or is packed in another, perhaps more than once.
fn is_kept(recording: [u8]) -> Bool {
  forms = [copy recording, packed(recording), packed(packed(recording))]
  names().any(name => read_file_bytes(name) is some(found) and forms.has(found))
}

test "whenever a second run comes, it's refused and changes nothing, or nothing of it is lost"
    with scenarios {
  set_time_limit(120s)
  (rival, has_old_output) = (each(Rival.all), each(true, false))
  at_each_step(step => {
    write_file("other", "another recording")
    if has_old_output { write_file("out", "an older recording") }
    scenarios.main_host().run_function(() => file_details.make_symlink("out", "link"))
    (first, paused) = run_paused("pack in -o out --remove", step, _ => {
      (earlier, recording) = (snapshot(), read_file_bytes(rival.input))
      second = run_command("pack {rival.input} -o {rival.output} --remove")
      if second.exit_code != 0 {
        expect second.exit_code == 2 and snapshot() == earlier
        return none
      }

      if rival.output != "in" { write_file("in", "a new capture") }
      recording
    })

    if paused is some(some(recording)) {
      // A first run that hadn't looked at anything yet replaces its output, as any later run does.
      is_replaced = first.exit_code == 0 and rival.saves_to == "out"
      expect is_replaced or is_kept(recording)
      if rival.output != "in" { expect is_kept("a new capture") }
      if first.exit_code != 0 { expect read_file_bytes(rival.saves_to) == packed(recording) }
    } else {
      expect first == CommandResult {} and read_file_bytes("out") == packed_sample()
    }

    paused is not none
  })
}

test "of three runs at once, just one removes the recording" with scenarios {
  with_tool(() => {
    ended = simulate(only: [], () => {
      tasks.map([1, 2, 3], _ => run_command("pack in -o old --remove").exit_code)
    })

    expect ended.sorted() == [0, 2, 2]
    expect names() == ["old"] and read_file_bytes("old") == packed_sample()
  })
}

test "a run doesn't hold up one with other names, or any run once it's killed" with scenarios {
  at_each_step(step => {
    write_file("other", sample)
    (_, paused) = run_paused("pack in -o out --remove", step, caller => {
      began = Clock.monotonic()
      expect run_command("pack other -o elsewhere --remove") == CommandResult {}
      expect Clock.monotonic() - began < 1s
      sim.kill(caller)
    })

    if paused is none { return false }
    write_file("in", sample)
    expect run_command("pack in -o out --remove") == CommandResult {}
    expect names() == ["elsewhere", "old", "out"]
    true
  })
}

test "in a folder that can't be read, --remove saves only to a name that's still free"
    with scenarios {
  at_each_step(step => {
    write_file("other", "another recording")
    scenarios.main_host().run_function(() => file_details.make_folder("drop", 0o333))
    (first, paused) = run_paused(
      "pack in -o drop/out --remove",
      step,
      _ => run_command("pack other -o drop/out --remove"),
    )

    second = paused else run_command("pack other -o drop/out --remove")
    expect [first.exit_code, second.exit_code].sorted() == [0, 2]
    expect read_file("in") == sample or read_file_bytes("drop/out") == packed_sample()
    expect (read_file("other") is none) == (second.exit_code == 0)
    paused is not none
  })
}

// These two names have the same CRC-32.
test "a run that's alone isn't refused because of another" with scenarios {
  with_tool(() => {
    write_file("plumless", "a take")
    expect run_command("pack plumless -o buckeroo --remove") == CommandResult {}
    expect run_command("unpack buckeroo -o -") == CommandResult { stdout: "a take" }
    expect run_command("pack plumless -o again.anc")
      == failure(2, "\"plumless\": no such file or folder")
  })
}

test "another program's lock on the whole folder isn't called another run" with scenarios {
  with_tool(() => {
    _folder = scenarios.main_host().run_function(() => {
      folder = folders.open_parent("in")
      expect Disk.lock(folder, 0, 1 << 61, :shared) is :done
      folder
    })

    // It hides any run's lock, so it isn't safe to go on.
    expect run_command("pack in -o old --remove")
      == failure(2, "another program has locked the folder of in")
    expect read_file("in") == sample and read_file("old") == "precious"
  })
}
