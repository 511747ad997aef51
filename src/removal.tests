import system { FakeDisk }
import tasks

with Fs, Disk, FileInfo, FileControl = FakeDisk.new()

// Returns a removal whose packed file has been saved.
fn saved_to(output: Path) -> Removal {
  io.save("in", "recording")
  file_details.chmod("in", 0o444)
  file_details.chown("in", 1000, none)
  plan = Removal.plan("in", output)
  _ = tasks.sleep(1s)
  plan.save((edit writer) => writer.add("packed"))
  plan
}

test "if the removal fails, the old output is put back with its mode, owner, group and time" {
  owner = each(0, 1000, 1001)
  io.save_private("out", "precious")
  file_details.chown("out", owner, 50)
  was = io.stat("out")?.modified
  _ = tasks.sleep(1s)
  plan = saved_to("out")
  Fs.remove.answer_next(:failed(:denied))
  expect plan.finish() fails io.Error { reason: :denied, .. }
  expect io.read_text("in") == "recording" and io.read_text("out") == "precious"
  now = file_details.metadata_of(io.open("out"))
  expect now.mode == 0o600 and now.user == owner and now.group == 50 and now.modified == was
}

test "an old output's attributes stay, whether it's replaced or put back" {
  io.save("out", "precious")
  expect FileControl.set_attribute(io.open_to_write("out").handle, "user.cabinet", "7") is :done
  plan = saved_to("out")
  if each(false, true) {
    Fs.remove.answer_next(:failed(:denied))
    expect plan.finish() fails io.Error { reason: :denied, .. }
  }

  expect FileInfo.get_attribute(io.open("out").handle, "user.cabinet") is :ok(value)
    and value == "7".bytes
}

test "a packed file that can't take the recording's group keeps the old output's" {
  io.save("in", "recording")
  file_details.chown("in", 1000, 50)

  // A new file in this folder gets the folder's group.
  io.make_folders("team")
  file_details.chown("team", 1000, 70)
  file_details.chmod("team", 0o2755)
  io.save("team/out", "precious")
  expect file_details.metadata_of(io.open("team/out")).group == 70
  file_details.chown("team/out", 1000, 0)

  Fs.user = 1000
  Removal.plan("in", "team/out").save((edit writer) => writer.add("packed"))
  expect file_details.metadata_of(io.open("team/out")).group == 0
}

test "a packed file that can't take the recording's owner keeps the old output's" {
  for (path, owner) in [("in", 1000), ("out", 1001)] {
    io.save("./{path}", "something")
    file_details.chown("./{path}", owner, none)
  }

  // The recording's owner and group are tried together, and then each alone.
  for _ in 0..3 { FileControl.chown_in.answer_next(:failed(:invalid)) }
  heir.save("out", :file(io.open("out")), io.open("in"), (edit writer) => writer.add("packed"))
  expect file_details.metadata_of(io.open("out")).user == 1001
}

test "if the removal fails, a new output is removed, but not a link to it" {
  file_details.make_symlink("out", "link")
  plan = saved_to("link")
  Fs.remove.answer_next(:failed(:denied))
  expect plan.finish() fails io.Error { reason: :denied, .. }
  expect io.list_names(".") == ["in", "link"]
}

test "an output that can't be put back is reported" {
  io.save("out", "precious")
  plan = saved_to("out")
  file_details.chmod("in", 0o644)
  io.save("in", "another")
  Fs.free_bytes = 0
  expect plan.finish() fails NotUndone { .. }
  expect io.read_text("in") == "another" and io.read_text("out") == "packed"
}

test "the packed file stays if something else has removed the recording" {
  plan = saved_to("out")
  io.remove("in")
  plan.finish()
  expect io.read_text("out") == "packed"
}

test "the packed file stays if the removal can't be synced" {
  plan = saved_to("out")
  Fs.failing_syncs = 1
  plan.finish()
  expect Fs.failing_syncs == 0 and not io.exists("in") and io.read_text("out") == "packed"
}

// Names with plumless and with buckeroo have the same CRC-32, whatever is put around those.
test "a run is never in its own way, and keeps others from both of its names" (
  before: u32,
  after: u32,
) {
  folder = each("", "sub/../", "here/", "sub/")
  middle = each("buckeroo", "plumless", "another")
  io.make_folders("sub")
  file_details.make_symlink(".", "here")
  input = system.any_path("{before}plumless{after}")
  output = system.any_path("{folder}{before}{middle}{after}")
  io.save(input, "recording")
  io.save("other", "another recording")
  if io.is_same_file(input, output) { return }

  {
    _plan = Removal.plan(input, output)
    for taken in [input, output] {
      expect Removal.plan("other", taken) fails reservation.Taken { .. }
    }

    expect Removal.plan(input, "elsewhere") fails reservation.Taken { .. }
  }

  for freed in [input, output] { _ = Removal.plan("other", freed) }
}
