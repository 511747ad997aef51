import io
import system { FakeDisk }

with Fs, Disk, FileInfo, FileControl = FakeDisk.new()

fn saved(body: [u8], likely_size: Size) -> List<u8> {
  file_changes.save_by_writer("file", (edit writer) => {
    var sealer = Sealer.onto(writer.take(), likely_size)
    for part in body.chunks(1 + body.size / 7) { sealer.add(part) }
    writer = sealer.finish_file().into_writer()
  })

  io.read("file")
}

test "a guess that's too high does no harm to a small body" (body: List<u8>, spare: u32) {
  expect saved(body, body.size + spare) == envelope.seal(body)
}

test "a guess that's too low, or too high for a large body, saves nothing and gives the right size" {
  (size, guess) = each((128, 127), (20_000, 200), (max_held, 1 << 28))
  body = List.filled(size, u8(7))
  expect saved(body, guess) fails WrongGuess { .. }
  expect not io.exists("file")
  _ = saved(body, guess) catch WrongGuess(actual) {
    expect saved(body, actual.size) == envelope.seal(body)
    return
  }
}
