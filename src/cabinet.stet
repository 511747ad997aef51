// Makes up the cabinet's sounds. Its sound board has a few shift registers, and a divider that
// holds each of their bits for several samples to lower the pitch.
import random
import ./bits { Bits, Count, Writer }
import ./divider { Hold }
import ./register

pub const sample_rate = 8000

pub type Sound =
  | thunder
  | engine
  | explosion
  | laser
  | coin
  | siren
  | wind
  | static
  | silence
  | attract

// Apart from `mute` and `square`, each goes through every state but zero before it repeats.
table Circuit | taps: u64 {
  mute        | 0
  square      | 0b10
  poly4       | 0b1100
  poly5       | 0b1_0100
  poly6       | 0b11_0000
  poly7       | 0b110_0000
  poly9       | 0x110
  poly10      | 0x240
  poly15      | 0x6000
  poly21      | 0x14_0000
  poly31      | 0x4800_0000
  poly64      | 0xd800_0000_0000_0000
}

type Milliseconds = Int where 0 <= it <= 10_000

// Static comes from a noisy transistor, and no register explains it.
type Voice = clocked(Circuit, Hold) | transistor
data Note { voice: Voice, duration: Milliseconds }

fn Note.size(self) -> Count { @duration * sample_rate / 1000 }

fn note(circuit: Circuit, hold: Hold, duration: Milliseconds) -> Note {
  Note { voice: :clocked(circuit, hold), duration }
}

fn rest(duration: Milliseconds) -> Note { note(:mute, 1, duration) }

// Returns the notes of one playing of a sound. They vary a little each time.
fn score(sound: Sound, edit rng: random.Rng) -> List<Note> {
  match sound {
    :thunder => thunder(edit rng)
    :engine => engine(edit rng)
    :explosion => explosion(edit rng)
    :laser => List.filled_by(22, step => note(:square, 2 + step, 11 + step / 2)) + [rest(200)]
    :coin => [note(:square, 4, 80), note(:square, 3, 400), rest(200)]
    :siren => List.filled_by(6, turn => note(:square, if turn % 2 == 0 { 6 } else { 8 }, 450))
    :wind => [note(:poly15, 4, 4000)]
    :static => [Note { voice: :transistor, duration: 500 }]
    :silence => [rest(1000)]
    :attract => attract(edit rng)
  }
}

// A double crack, a roll that sinks, and echoes that get shorter and further apart.
fn thunder(edit rng: random.Rng) -> List<Note> {
  var notes: List<Note> = [
    note(:poly64, 1, rng.between(40, 70)),
    rest(rng.between(20, 50)),
    note(:poly31, 2, rng.between(120, 200)),
    note(:poly15, 4, rng.between(250, 400)),
    note(:poly10, 6, rng.between(350, 500)),
    note(:poly9, 7, rng.between(400, 600)),
    note(:poly7, 9, rng.between(500, 700)),
  ]

  for echo in 1..=3 {
    notes.push(rest(echo * rng.between(30, 70)))
    notes.push(note(:poly6, 10, rng.between(300, 400) / echo))
  }

  notes + [rest(300)]
}

// It idles, and then revs higher in each of three gears.
fn engine(edit rng: random.Rng) -> List<Note> {
  var notes: List<Note> = [note(:poly5, 12, rng.between(600, 900))]
  for gear in 0..3 {
    for hold in reverse 7 - gear..=12 - 2 * gear {
      notes.push(note(:poly4, hold, rng.between(140, 180) + 60 * gear))
    }
  }

  notes + [note(:poly4, 4, rng.between(900, 1300))]
}

fn explosion(edit rng: random.Rng) -> List<Note> {
  [
    note(:poly21, 3, rng.between(100, 160)),
    note(:poly10, 6, rng.between(200, 300)),
    note(:poly7, 9, rng.between(300, 400)),
    note(:poly5, 12, rng.between(150, 250)),
    rest(300),
  ]
}

// What the cabinet plays while it waits for a player: a coin, and then its effects in any order.
fn attract(edit rng: random.Rng) -> List<Note> {
  var effects: List<Sound> = [:thunder, :engine, :explosion, :laser, :siren, :wind, :static]
  rng.shuffle(edit effects)
  var notes = score(:coin, edit rng)
  for effect in effects {
    notes += score(effect, edit rng) + [rest(rng.between(200, 600))]
  }

  notes
}

// Returns the number of bits in one playing of the sound.
pub fn natural_size(sound: Sound, seed: Int) -> Count {
  var rng = random.new(seed)
  score(sound, edit rng).sum(each_note => each_note.size())
}

// Passes `emit` the first `size` bits of the sound, played as many times as that takes.
pub fn perform<E>(sound: Sound, seed: Int, size: Count, emit: fn(Bits) fails E) {
  var rng = random.new(seed), output = Writer.new(), left = size
  while output.size() < left {
    output.drain_if_full(piece => {
      left -= piece.size
      emit(piece)
    })

    for next in score(sound, edit rng) { play(next, edit rng, edit output) }
  }

  // Each playing is whole until it's cut here, so its bits can't depend on `size`.
  var last = Writer.new()
  last.put_range(Bits.of(output.finish()), 0, left)
  last.drain(emit)
}

fn play(played: Note, edit rng: random.Rng, edit output: Writer) {
  count = played.size()
  match played.voice {
    :transistor => for at in 0..count by 64 { output.put(rng.next(), min(count - at, 64)) }
    :clocked(circuit, hold) => {
      // A state of all zeros would be silent, and the square wave's two bits have to differ.
      var history = if circuit is :square { 0b10 } else { rng.next() | 1 }
      for at in 0..count by hold {
        bit = register.next_bit(circuit.taps, history)
        history = (history <<% 1) | bit
        output.put(u64(0) -% bit, min(count - at, hold))
      }
    }
  }
}
