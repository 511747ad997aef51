// Turns ticks into samples, up to a word at a time.
import ./divider { Hold }

// Up to this hold, a table spreads several ticks at once.
pub const max_tabled_hold = 16

// For each hold, the first 64 samples of each byte of ticks.
type Table { words: [[u64; 256]; max_tabled_hold] }
  claim every row in 0..max_tabled_hold { is_row(@words[row], row + 1) }

spec fn is_row(row: [u64; 256], hold: Int) -> Bool {
  every ticks in 0..256 { is_spread(row[ticks], u8(ticks), hold) }
}

spec fn is_spread(word: u64, ticks: u8, hold: Int) -> Bool {
  opaque
  hold > 0 and every k in 0..64 { has_bit(word, 63 - k) == has_bit(ticks, 7 - k / hold) }
}

const spreads: Table = Table.new()

fn Table.new() -> Table {
  var words = [[u64(0); 256]; max_tabled_hold]
  for row in 0..max_tabled_hold {
    invariant every built in 0..row { is_row(words[built], built + 1) }

    words[row] = row_for(row + 1)
  }

  Table { words }
}

fn row_for(hold: Hold) -> [u64; 256] {
  claim is_row(result, hold)

  var row = [u64(0); 256]
  for ticks in 0..256 { row[ticks] = spread_slowly(u8(ticks), hold) }

  row
}

fn spread_slowly(ticks: u8, hold: Hold) -> u64 {
  claim is_spread(result, ticks, hold)

  var word = u64(0)
  for at in 0..64 {
    tick = at / hold
    if tick < 8 and (ticks >> (7 - tick)) & 1 == 1 { word |= u64(1) << (63 - at) }
  }

  word
}

// Returns the first 64 samples of eight ticks, with the first on top.
pub inline fn spread(ticks: u8, hold: Hold) -> u64 {
  require hold <= max_tabled_hold

  claim every k in 0..64 { has_bit(result, 63 - k) == has_bit(ticks, 7 - k / hold) }

  spreads.word(ticks, hold)
}

inline fn Table.word(self, ticks: u8, hold: Hold) -> u64 {
  require hold <= max_tabled_hold

  claim is_spread(result, ticks, hold)

  @words[hold - 1][ticks]
}
