// Sequences of bits, read and written a machine word at a time.
//
// The first bit of a sequence is the highest bit of its first byte. So a word that's loaded
// big-endian has the earliest bit on top and the latest at the bottom, just as a shift register
// holds them.
part proofs/bits

// A number of bits, or a position among them. The limit is what the largest list of bytes holds.
pub const max_count = 1 << 59
pub type Count = Int where 0 <= it <= max_count

// A number of bits that fits in a word.
pub type Width = Int where 0 <= it <= 64

// The lowest `width` bits of a word.
pub spec fn lowest(word: u64, width: Int) -> u64 {
  if width >= 64 { word } else { word & ~(~u64(0) <<% max(width, 0)) }
}

pub spec fn bit_at(bytes: [u8], at: Int) -> Bool {
  0 <= at < 8 * bytes.size and has_bit(bytes[at / 8], 7 - at % 8)
}

// Whether the top `count` bits of `word` are those that start at `at`.
pub spec fn begins_with(word: u64, count: Int, bytes: [u8], at: Int) -> Bool {
  every k in 0..count { has_bit(word, 63 - k) == bit_at(bytes, at + k) }
}

// Claims see a sequence of bits as a list of flags. This lets one be about every such list.
pub spec data Flags { all: List<Bool> }

// The bits from `start` up to `end`. Any that are outside the bytes are zeros.
pub spec fn flags_of(bytes: [u8], start: Int, end: Int) -> [Bool] {
  opaque

  claim result.size == max(end - start, 0)
  claim every k in 0..result.size { result[k] == bit_at(bytes, start + k) }

  range_list(start, end).map(at => bit_at(bytes, at))
}

pub spec fn zeros(count: Int) -> [Bool] {
  opaque

  claim result.size == max(count, 0) and every k in 0..result.size { not result[k] }

  range_list(0, count).map(_ => false)
}

// The lowest `width` bits of a number, highest first.
pub spec fn digits(value: u64, width: Int) -> [Bool] {
  opaque

  claim result.size == max(width, 0)
  claim every k in 0..result.size { result[k] == has_bit(value, width - 1 - k) }

  range_list(0, width).map(k => has_bit(value, width - 1 - k))
}

// The number that has these digits.
pub spec fn number(flags: [Bool]) -> u64 {
  opaque

  require flags.size <= 64

  claim every place in 0..64 {
    has_bit(result, place) == (place < flags.size and flags[flags.size - 1 - place])
  }

  last = flags.last() else return 0
  (number(flags[..flags.size - 1]) <<% 1) | (if last { 1 } else { 0 })
}

// The first `size` bits of `bytes`. Any others in the last byte aren't part of the sequence.
pub data Bits { bytes: [u8], size: Count } where bytes.size == (size + 7) / 8

pub spec fn Bits.flags(self) -> [Bool] { flags_of(@bytes, 0, @size) }

pub fn Bits.of(bytes: [u8]) -> Bits { Bits { bytes, size: 8 * bytes.size } }

pub inline fn Bits.bit(self, at: Int) -> u64 {
  require 0 <= at < @size

  u64((@bytes[at / 8] >> (7 - at % 8)) & 1)
}

// Returns the `width` bits that start at `at`, as a number whose lowest bit is the last of them.
pub inline fn Bits.field(self, at: Int, width: Width) -> u64 {
  require 0 <= at, at <= @size - width

  claim result.bit_width() <= width and digits(result, width) == flags_of(@bytes, at, at + width)

  top_bits(word_at(@bytes, at), width)
}

pub inline fn top_bits(word: u64, width: Width) -> u64 {
  claim result.bit_width() <= width by bits
  claim every k in 0..width { has_bit(result, width - 1 - k) == has_bit(word, 63 - k) }

  if width == 0 { 0 } else { word >> (64 - width) }
}

// Returns the 64 bits that start at bit `at`, with zeros for any past the end.
inline fn word_at(bytes: [u8], at: Int) -> u64 {
  require 0 <= at, at / 8 <= bytes.size

  claim begins_with(result, 64, bytes, at)

  first = at / 8
  if first + 9 <= bytes.size { return shifted_word(bytes[first..first + 9], at % 8) }
  var padded = [u8(0); 9]
  padded[..bytes.size - first].copy_from(bytes[first..])
  shifted_word(padded, at % 8)
}

// Returns the 64 bits that start `shift` bits into the nine bytes.
pub inline fn shifted_word(bytes: [u8], shift: Int) -> u64 {
  require bytes.size == 9, 0 <= shift < 8

  claim begins_with(result, 64, bytes, shift)

  proof a_load_has_its_bits(bytes, 0)
  (bytes.load_be64(0) <<% shift) | (u64(bytes[8]) >> (8 - shift))
}

// Fills `target` with the bits that start `shift` bits into `source`.
pub simd fn copy_shifted(source: [u8], shift: Int, edit target: [u8]) {
  require source.size == target.size + 1, 0 <= shift < 8

  claim every k in 0..8 * target.size { bit_at(target, k) == bit_at(source, shift + k) }

  for at in 0..target.size { target[at] = shifted_byte(source[at], source[at + 1], shift) }
  proof shifted_bytes_have_shifted_bits(source, shift, target)
}

// Whether `target` is the same as the bits that start `shift` bits into `source`.
pub simd fn is_shifted(source: [u8], shift: Int, target: [u8]) -> Bool {
  require source.size == target.size + 1, 0 <= shift < 8

  claim if result {
    every k in 0..8 * target.size { bit_at(target, k) == bit_at(source, shift + k) }
  }

  if shift == 0 { return source[..target.size] == target }
  var differences: u8 = 0
  for at in 0..target.size {
    differences |= target[at] ^ shifted_byte(source[at], source[at + 1], shift)
  }

  proof if differences == 0 { shifted_bytes_have_shifted_bits(source, shift, target) }
  differences == 0
}

inline fn shifted_byte(first: u8, second: u8, shift: Int) -> u8 {
  require 0 <= shift < 8

  (first <<% shift) | ((second >> 1) >> (7 - shift))
}

// Collects bits. Those that don't yet fill a word wait at the top of `pending`.
pub type Writer { bytes: List<u8> = [], pending: u64 = 0, pending_size: Int = 0 }
  where 0 <= pending_size < 64
  claim every k in @pending_size..64 { not has_bit(@pending, 63 - k) }

// All that has been written.
pub spec fn Writer.flags(self) -> [Bool] {
  claim result.size == 8 * @bytes.size + @pending_size

  flags_of(@bytes, 0, 8 * @bytes.size) + digits(@pending, 64)[..@pending_size]
}

pub fn Writer.new() -> Writer {
  claim result.size() == 0

  Writer {}
}

pub fn Writer.size(self) -> Int { 8 * @bytes.size + @pending_size }

// Appends the lowest `width` bits of `value`, highest first.
pub inline fn Writer.put(edit self, value: u64, width: Width) {
  claim @size() == old @size() + width
  claim @flags() == old @flags() + digits(value, width)

  if width == 0 { return }
  aligned = value <<% (64 - width)
  room = 64 - @pending_size
  proof a_field_is_added(@pending, @pending_size, value, width)
  @pending |= aligned >> @pending_size
  if width < room {
    @pending_size += width
    return
  }

  spec earlier = @bytes
  @bytes.put_be64(@pending)
  proof a_word_is_appended(earlier, @bytes, @pending)
  @pending = if room == 64 { 0 } else { aligned <<% room }
  @pending_size = width - room
}

// Appends the bits of `source` from `start` up to `end`.
pub fn Writer.put_range(edit self, source: Bits, start: Count, end: Count) {
  require start <= end <= source.size

  claim @size() == old @size() + (end - start)
  claim @flags() == old @flags() + flags_of(source.bytes, start, end)

  var at: Int = start
  if end - start >= long_range {
    // Once the pending word is full, whole bytes can be copied straight into the list.
    lead = 64 - @pending_size
    @put(source.field(at, lead), lead)
    at += lead
    size = (end - at) / 8 - 1
    @put_bytes(source.bytes, at, size)
    at += 8 * size
  }

  while end - at >= 64 {
    invariant start <= at <= end and @flags() == old @flags() + flags_of(source.bytes, start, at)

    @put(source.field(at, 64), 64)
    at += 64
  }

  @put(source.field(at, end - at), end - at)
}

const long_range = 256

// Appends `size` bytes' worth of bits, from bit `at` of `source`.
inline fn Writer.put_bytes(edit self, source: [u8], at: Count, size: Size) {
  proved require @pending_size == 0 and at / 8 + size < source.size

  claim @flags() == old @flags() + flags_of(source, at, at + 8 * size)

  filled = @bytes.size
  @bytes.grow_by(size, 0)
  copy_shifted(source[at / 8..][..size + 1], at % 8, edit @bytes[filled..])
  proof a_slice_has_its_bits(source, at / 8, at / 8 + size + 1)
}

// Returns what was written, with zeros filling the last byte.
pub fn Writer.finish(take self) -> List<u8> {
  claim result.size == (old @size() + 7) / 8
  claim flags_of(result, 0, @size()) == @flags()

  proof the_last_bytes(
    @bytes,
    @pending,
    @pending.be_bytes()[..(@pending_size + 7) / 8],
    @pending_size,
  )
  var bytes = take @bytes
  bytes.extend(@pending.be_bytes()[..(@pending_size + 7) / 8])
  bytes
}

// A stream is passed on in pieces of about this many bytes, so that it never has to fit in memory.
const piece_bytes = 1 << 16

// Passes on the whole words that have been written and forgets them, if they make up a piece.
pub inline fn Writer.drain_if_full<E>(edit self, emit: fn(Bits) fails E) {
  if @bytes.size < piece_bytes { return }
  emit(Bits.of(@bytes))
  @bytes.clear()
}

// Passes on the last piece of a stream, which is the only one that may end partway through a byte.
pub fn Writer.drain<E>(take self, emit: fn(Bits) fails E) {
  size = @size()
  bytes = @finish()
  emit(Bits { bytes, size })
}
