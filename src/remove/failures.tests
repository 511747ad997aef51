// `pack --remove` keeps the recording if it changes meanwhile, or the machine fails.
import file_details
import io
import sim
import server/scenarios { CommandResult, read_file, read_file_bytes, run_command, write_file }
import /src/machine {
  at_each_step, details_of, failure, packed_sample, private_capture, run_paused, sample,
  set_details,
}
import /src/main { with_tool }

type Meddling = add_to | overwrite | replace

// Returns what the recording then holds, or none if it had been removed already. Only an addition
// changes its size or its modification time.
fn meddle(how: Meddling) -> List<u8>? {
  scenarios.main_host().run_function(() => {
    before = file_details.metadata("in", follow: false) else return none
    match how {
      :add_to => io.open_to_write("in").add("1")
      :overwrite => io.open_to_write("in").write_at(0, "1")
      :replace => io.save("in", "1".repeat(before.size))
    }

    if how is not :add_to {
      file_details.set_times("in", before.modified, before.accessed)
    }

    io.read("in")
  })
}

test "--remove keeps a recording that changes after it was read" with scenarios {
  how = each(Meddling.all)
  (size, option) = each((10, ""), (10, "--text"), (70_000, ""))
  var missed = List<Int>(), last_step = 0
  at_each_step(step => {
    write_file("in", "0".repeat(size))
    scenarios.wait(1s)
    (ended, meddled) = run_paused("pack in -o old --remove {option}", step, _ => meddle(how))
    some(some(latest)) = meddled else return false
    last_step = step
    if ended.exit_code == 0 {
      expect run_command("pack - -o latest {option}", input: latest) == CommandResult {}
      if read_file_bytes("old") != read_file_bytes("latest") { missed.push(step) }
    } else {
      expect ended == failure(2, "the input changed while it was being read")
      expect read_file_bytes("in") == latest and read_file("old") == "precious"
    }

    true
  })

  // No system call looks and removes in one step, so the last one can't be covered.
  expect missed == [last_step]
}

// /tmp is another disk, so a sync of one file's folder does nothing for the other's.
test "whatever fails, --remove leaves the recording or its packed file" with scenarios {
  path: Path = if each(true, false) { "old" } else { "/tmp/new" }
  out = path.display()
  with_tool(() => {
    set_details("in", private_capture)
    scenarios.main_host().run_function(() => io.sync("in"))
    earlier = read_file_bytes(out)
    ended = simulate(() => run_command("pack in -o {out} --remove"))
    if ended.exit_code == 2 { expect read_file("in") == sample }

    scenarios.power_loss()
    is_packed = read_file_bytes(out) == packed_sample()
    expect is_packed or (read_file("in") == sample and read_file_bytes(out) == earlier)
    if is_packed { expect details_of(path) == private_capture }
    if ended.exit_code == 0 {
      // It warns if the recording may come back, though a second fault can lose the warning.
      has_warned = Stderr.write.calls.size > 0
      expect sim.had_generated_fault() or not has_warned
      expect is_packed and (read_file("in") is none or has_warned)
    }
  })
}
