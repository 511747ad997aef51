// Describes a packed file's stretches, one on each line.
import ./divider { Divider }
import ./register { Register }
import ./stretches { Stretch }
import ./unpacking { Packed }

pub fn write<E>(packed: Packed, add: fn([u8]) fails E) {
  add(row("start", "bits", "played by"))
  packed.each_stretch((start, stretch) => {
    add(row("{start}", "{stretch.count()}", describe(stretch)))
  })
}

fn row(start: Str, count: Str, source: Str) -> Text {
  "{start.pad_start(10)} {count.pad_start(10)}  {source}\n"
}

fn describe(stretch: Stretch) -> Text {
  match stretch {
    :kept(_) => "no register: kept as it is"
    :played(played) => describe_register(played.register) + describe_divider(played.divider)
  }
}

fn describe_register(register: Register) -> Text {
  length = register.length()
  if length == 0 { return "silence" }
  digits = length.ceil_div(4)
  "{length}-bit register, taps {register.taps.hex(digits)}, state {register.state.hex(digits)}"
}

fn describe_divider(divider: Divider) -> Text {
  Divider { hold, missed } = divider
  if hold == 1 { return "" }
  if missed == 0 { ", held for {hold}" } else { ", held for {hold}, the first for {hold - missed}" }
}
