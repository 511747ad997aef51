// Packs a whole recording into a file, and plays it back from one.
import ./bits { Bits, Count, Writer }
import ./envelope
import ./excerpt { Excerpt }
import ./player { Cursor, Player }
import ./stretches { Malformed, Stretch }
import ./survey { Survey }

// An archivist may throw the original away. So the file is played back before it's returned.
pub fn pack(recording: Bits) -> List<u8> {
  claim plays_back(result, recording)

  // Whatever the recording holds, it grows by only a few bytes.
  tested claim result.size <= recording.bytes.size + 27

  file = envelope.seal(pack_body(recording))
  if not plays_back(file, recording) { panic("the packed file doesn't play the recording back") }
  file
}

fn pack_body(recording: Bits) -> List<u8> {
  tested claim never panics

  // Only the last stretch's header can make the body larger than the recording.
  tested claim result.size <= recording.bytes.size + 9

  whole = Excerpt.of(recording)
  var body = Writer.new(), survey = Survey.new(), done: Count = 0, at: Count = 0
  while survey.next_match(whole, done, edit at) is some(found) {
    stretches.put_kept(edit body, recording, done, found.start)
    stretches.put_played(edit body, found.played)
    (done, at) = (found.end(), found.end())
  }

  stretches.put_kept(edit body, recording, done, recording.size)
  body.finish()
}

type Mismatch {}

fn plays_back(file: [u8], recording: Bits) -> Bool {
  packed = open(file) catch _ { return false }
  var at: Count = 0
  packed.play(piece => {
    if at % 8 != 0 or not recording.has_at(at, piece) { fail Mismatch {} }
    at += piece.size
  }) catch _ {
    return false
  }

  at == recording.size
}

// A file that has passed every check, so that playing it can't stop halfway. `size` is the number
// of bits that it plays.
pub type Packed { body: Excerpt, pub readonly size: Count }

pub fn open(file: [u8]) -> Packed fails envelope.Refusal | Malformed {
  tested claim never panics

  body = Excerpt.of(Bits.of(envelope.open(file)))
  var size: Count = 0, at: Count = 0
  loop {
    start = at
    stretch = stretches.read(body, edit at) else break
    size = Count.of(size + stretch.count()) else fail Malformed { at: start }
  }

  Packed { body, size }
}

pub inline fn Packed.each_stretch<E>(self, visit: fn(Stretch) fails E) {
  var at: Count = 0
  loop {
    next = stretches.read(@body, edit at) catch _ { second_reading_failed() }
    visit(next else break)
  }
}

fn second_reading_failed() -> never { panic("a stretch that `open` accepted can't be read again") }

// Passes the recording to `emit` in pieces. Only the last may end partway through a byte.
pub fn Packed.play<E>(self, emit: fn(Bits) fails E) {
  tested claim never panics except [second_reading_failed]

  if @size == 0 { return }
  var player = Player.new(), bytes = List<u8>()
  var cursor = Cursor.before(@body, 0) catch _ { second_reading_failed() }
  for start in 0..@size by 8 * bits.piece_bytes {
    size = min(@size - start, 8 * bits.piece_bytes)
    player.play(@body, edit cursor, size, edit bytes) catch _ { second_reading_failed() }
    emit(Bits { bytes, size })
  }
}
