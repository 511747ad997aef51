// Why each mark is at the right place in the body.
part of index

spec fn Mark.end(self) -> Int { @start + @cursor.stretch.count() }

// The marks are in the same order in the body as in the recording.
spec fn are_in_order(marks: [Mark], at: Int, size: Int) -> Bool {
  (every mark in marks {
    mark.cursor.offset == 0 and mark.cursor.next <= at and mark.end() <= size
  })
    and every j in 0..marks.size {
      every i in 0..j {
        marks[i].end() <= marks[j].start and marks[i].cursor.next <= marks[j].cursor.body_position()
      }
    }
}

// No piece begins before the first mark, between two, or after the last.
spec fn mark_every_piece(marks: [Mark], size: Int, piece_size: Int) -> Bool {
  require piece_size > 0

  size <= piece_after(marks, marks.size, piece_size)
    and every k in 0..marks.size { marks[k].start <= piece_after(marks, k, piece_size) }
}

// Where the first piece begins that comes after the first `count` marks.
spec fn piece_after(marks: [Mark], count: Int, piece_size: Int) -> Int {
  require piece_size > 0, 0 <= count <= marks.size

  if count == 0 {
    0
  } else {
    (marks[count - 1].end() + piece_size - 1) / piece_size * piece_size
  }
}

spec fn are_right(marks: [Mark], body: Flags) -> Bool {
  every mark in marks { mark.cursor.is_at(mark.start, body) }
}

pub proof fn pieces_are_in_order(index: Index, first: Count, second: Count) {
  require first <= second < index.size
  require first % index.piece_size == 0, second % index.piece_size == 0

  claim index.cursor_at(first).body_position() <= index.cursor_at(second).body_position()
}

proof fn skips_one_more(
  part: Excerpt,
  header: stretches.Header,
  start: Int,
  at: Count,
  count: Int,
) {
  require at <= part.size, header.end <= part.size

  claim every body: Flags {
    if part.shows(body)
        and meaning.first_in(body.all[at..])
          == meaning.Parsed { stored: header.stored(part, body), size: header.end - at }
        and meaning.skips(body.all, start, at, count) {
      meaning.skips(body.all, start, header.end, count + header.count)
    }
  }
}

proof fn a_bad_stretch_spoils_the_body(at: Count, size: Count) {
  claim every body: Flags {
    if meaning.skips(body.all, 0, at, size) and meaning.first_in(body.all[at..]) is none {
      meaning.leftover(body.all) == body.all[at..]
    }
  }
}

proof fn a_mark_is_right(cursor: Cursor, at: Count, size: Count) {
  require cursor.offset == 0

  claim every body: Flags {
    if meaning.skips(body.all, 0, at, size)
        and meaning.first_in(body.all[at..])
          == meaning.Parsed { stored: cursor.stretch.stored(body), size: cursor.next - at } {
      cursor.is_at(size, body)
    }
  }
}
