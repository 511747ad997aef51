// Packs a whole recording into a file.
import ./bits { Bits, Count, Writer }
import ./envelope
import ./excerpt { Excerpt }
import ./source { Source }
import ./stretches
import ./survey { Survey }
import ./unpacking

// An archivist may throw the original away. So the file is played back before it's returned.
pub fn pack(recording: Bits) -> List<u8> {
  claim if succeeds { plays_back returned true }

  // Whatever the recording holds, it grows by only a few bytes.
  tested claim result.size <= recording.bytes.size + 27

  file = envelope.seal(pack_body(recording))
  if not plays_back(file, recording) { panic("the packed file doesn't play the recording back") }
  file
}

fn pack_body(recording: Bits) -> List<u8> {
  tested claim never panics

  // Only the last stretch's header can make the body larger than the recording.
  tested claim result.size <= recording.bytes.size + 9

  whole = Excerpt.of(recording)
  var body = Writer.new(), survey = Survey.new(), done: Count = 0, at: Count = 0
  while survey.next_match(whole, done, edit at) is some(found) {
    stretches.put_kept(edit body, recording, done, found.start)
    stretches.put_played(edit body, found.played)
    (done, at) = (found.end(), found.end())
  }

  stretches.put_kept(edit body, recording, done, recording.size)
  body.finish()
}

type Mismatch {}

fn plays_back(file: [u8], recording: Bits) -> Bool {
  packed = unpacking.open(Source.of(file)) catch _ { return false }
  var at: Count = 0
  packed.play(piece => {
    if at % 8 != 0 or not recording.has_at(at, piece) { fail Mismatch {} }
    at += piece.size
  }) catch _ {
    return false
  }

  at == recording.size
}
