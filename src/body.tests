import ./source { Source }

test "a section has to begin where the body has got to" {
  recording = Sequence.of(Source.of([1, 2, 3]))
  empty_at_8 = Section.checked(Writer.new(), 8, 8, recording.excerpt(8, 8))
  var body = Body.new(Sealer.in_memory())
  expect body.add(empty_at_8) fails Mismatch {}
  body.keep(recording, 8)
  body.add(empty_at_8)
  body.keep(recording, 9)
  expect body.add(empty_at_8) fails Mismatch {}
}
