import system { FakeDisk }
import tasks

with Fs, Disk, FileInfo, FileControl = FakeDisk.new()

fn large() -> List<u8> { List.filled_by(max_whole_size + 100, at => u8(at % 251)) }

test "a large file is read in pieces, and can be narrowed" {
  io.save("large", large())
  var source = Source.open("large")
  expect source.store is :in_file(_, _) and source.read(0, source.size) == large()
  source.narrow(10, 30)
  expect source.size == 20 and source.read(5, 8) == [15, 16, 17]
  source.check_unchanged()
}

test "a file that's cut short while it's open is noticed" {
  io.save("large", large())
  source = Source.open("large")
  _ = tasks.sleep(1s)
  io.open_to_write("large").resize(50)
  expect source.read(40, 60) fails Changed {}
  expect source.check_unchanged() fails Changed {}
}

test "a sparse file whose bits can't be counted is refused" {
  io.save("large", large())
  stat = io.open("large").stat()
  Disk.stat_file.answer_next(:ok(io.Stat { ..stat, size: each(max_size + 1, Int.max_value()) }))
  expect Source.open("large") fails io.Error { reason: :too_large, .. }
}
