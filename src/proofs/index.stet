// Why each mark is at the right place in the body.
part of index

pub proof fn pieces_are_in_order(index: Index, first: Count, second: Count) {
  require first <= second < index.size
  require first % index.piece_size == 0, second % index.piece_size == 0

  claim index.cursor_at(first).body_position() <= index.cursor_at(second).body_position()

  prove index.mark_at(first) <= index.mark_at(second)
}

pub proof fn all_is_counted(index: Index, body: Flags) {
  claim if index.is_of(body) and index.has_checked(index.body_size) {
    index.size == format.decoded(body.all).size
  } by {
    format.no_stretch(body.all[index.at..])
    prove body.all[0..] == body.all
  }
}

proof fn skips_one_more(
  part: Excerpt,
  header: stretches.Header,
  start: Int,
  at: Count,
  count: Int,
) {
  require at <= part.size, header.end <= part.size

  claim every body: Flags {
    if part.shows(body)
        and format.first_in(body.all[at..])
          == format.Parsed { stored: header.stored(part, body), size: header.end - at }
        and format.skips(body.all, start, at, count) {
      format.skips(body.all, start, header.end, count + header.count)
    }
  } by {
    format.skips_a_stretch(body.all, at)
    prove header.stored(part, body).sound().size == header.count
    format.skips_add(body.all, start, at, header.end, count, header.count)
  }
}

proof fn a_bad_stretch_spoils_the_body(at: Count, size: Count) {
  claim every body: Flags {
    if format.skips(body.all, 0, at, size) and format.first_in(body.all[at..]) is none {
      format.leftover(body.all) == body.all[at..]
    }
  } by {
    format.one_stretch(body.all[at..])
    prove body.all[0..] == body.all
  }
}

proof fn a_mark_is_right(cursor: Cursor, at: Count, size: Count) {
  require cursor.offset == 0

  claim every body: Flags {
    if format.skips(body.all, 0, at, size)
        and format.first_in(body.all[at..])
          == format.Parsed { stored: cursor.stretch.stored(body), size: cursor.next - at } {
      cursor.is_at(size, body)
    }
  } by {
    format.one_stretch(body.all[at..])
    prove body.all[0..] == body.all
      and body.all[at..][cursor.next - at..] == body.all[cursor.next..]
  }
}

proof fn a_cursor_moves_on(mark: Mark, cursor: Cursor) {
  require mark.cursor.offset == 0,
    cursor.stretch == mark.cursor.stretch,
    cursor.next == mark.cursor.next

  claim every body: Flags {
    if mark.cursor.is_at(mark.start, body) { cursor.is_at(mark.start + cursor.offset, body) }
  } by {
    prove cursor.stretch.stored(body).sound().size == cursor.stretch.count()
    prove cursor.rest(body) == mark.cursor.rest(body)[cursor.offset..]
  }
}
