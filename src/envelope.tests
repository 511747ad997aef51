test "the layout, with a checksum from zlib" {
  expect seal([7, 9]) == ['A', 'N', 'C', '1', 2, 7, 9, 0xff, 0x8d, 0x9f, 0x28]
}

test "a sealed body is opened unchanged" (body: List<u8>) {
  file = seal(body)
  expect open(file) == body
}

test "a file that's cut short anywhere is called truncated" {
  file = seal(List.filled(each(0, 5, 200), u8(0x80)))
  for size in 0..file.size { expect open(file[..size]) fails :truncated }
}

test "a flipped bit is refused wherever it is" {
  file = seal(List.filled_by(200, at => u8(at)))
  for at in 0..file.size {
    for bit in 0..8 {
      var damaged = copy file
      damaged[at] ^= u8(1) << bit
      expect open(damaged) fails _
      if at >= 6 { expect open(damaged) fails :bad_checksum }
    }
  }
}

test "other files are refused" {
  expect open("RIFF and more") fails :not_packed
  expect open("no") fails :not_packed
  expect open(concat(["ANC1", List.filled(20, u8(0xff))])) fails :not_packed
  expect open(seal([1]) + [0]) fails :trailing_bytes
}
