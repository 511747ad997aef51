// Linear feedback shift registers of up to 64 bits, each held in one word.
//
// A register's next bit is the XOR of some of the bits that it played before. Bit k of `taps`
// selects the one that it played k + 1 steps ago, which is bit k of its `history`.
import ./bits { Count, Width }

pub const max_length = 64

// A register is as long as its furthest tap reaches. It begins by playing the bits of `state`,
// highest first. The register with no taps plays silence.
pub data Register { taps: u64, state: u64 } where state.bit_width() <= taps.bit_width()

pub fn Register.length(self) -> Width { @taps.bit_width() }

pub inline fn next_bit(taps: u64, history: u64) -> u64 { u64((taps & history).count_ones() & 1) }

// Building a Stepper takes about as long as playing this many bits one at a time.
const stepper_cost = 128

// Passes the register's first `count` bits to `put`, in the low bits of one word after another.
pub inline fn Register.play<E>(self, count: Count, put: fn(u64, Width) fails E) {
  require count >= @length()

  put(@state, @length())
  var history = @state, left: Int = count - @length()
  if left < stepper_cost {
    for _ in 0..left {
      history = (history <<% 1) | next_bit(@taps, history)
      put(history, 1)
    }

    return
  }

  stepper = Stepper.new(@taps)
  while left >= 64 {
    history = stepper.next_word(history)
    put(history, 64)
    left -= 64
  }

  put(bits.top_bits(stepper.next_word(history), left), left)
}

// Advances a register 64 steps at once. The next 64 bits are a linear function of the last 64, so
// they're the XOR of what each group of four bits would lead to by itself.
type Stepper { by_nibble: [[u64; 16]; 16] }

fn Stepper.new(taps: u64) -> Stepper {
  // This is what plays after a single 1 is fed into a silent register, starting with that 1.
  var impulse = u64(1)
  for _ in 1..64 { impulse = (impulse <<% 1) | next_bit(taps, impulse) }

  // A 1 in bit k of the history feeds an impulse in at once if it's tapped. From the next step on,
  // it acts as a 1 in bit k + 1 does.
  var by_bit = [u64(0); 65]
  for k in reverse 0..64 {
    by_bit[k] = (((taps >> k) & 1) * impulse) ^ (by_bit[k + 1] >> 1)
  }

  var by_nibble = [[u64(0); 16]; 16]
  for place in 0..16 {
    for k in 0..4 {
      for lower in 0..1 << k {
        by_nibble[place][(1 << k) + lower] = by_nibble[place][lower] ^ by_bit[4 * place + k]
      }
    }
  }

  Stepper { by_nibble }
}

inline fn Stepper.next_word(self, history: u64) -> u64 {
  var word = u64(0)
  for place in 0..16 {
    word ^= @by_nibble[place][Int((history >> (4 * place)) & 15)]
  }

  word
}
