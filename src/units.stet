// Metric units of length.
import ./exact { Exact }

// One of a unit is 10^`power` millimeters.
pub table Unit | symbol: Str | power: Int {
  mm           | "mm"        | 0
  cm           | "cm"        | 1
  dm           | "dm"        | 2
  m            | "m"         | 3
  km           | "km"        | 6
  um           | "µm"        | -3
}

// The sizes that the metric system gives them.
spec fn micrometers(unit: Unit) -> Int {
  meter = 1_000_000
  match unit {
    :km => meter * 1000
    :m => meter
    :dm => meter / 10
    :cm => meter / 100
    :mm => meter / 1000
    :um => 1
  }
}

claim every unit: Unit { 10.power(unit.power + 3) == micrometers(unit) }
claim every unit: Unit { unit_named(unit.symbol) == unit }

// The unit that a word in lower case stands for.
pub table unit_named(word: Str) -> Unit? {
  "mm" or "millimeter" or "millimeters" or "millimetre" or "millimetres" => :mm
  "cm" or "centimeter" or "centimeters" or "centimetre" or "centimetres" => :cm
  "dm" => :dm
  "m" or "mtr" or "meter" or "meters" or "metre" or "metres" => :m
  "km" => :km
  "um" or "\u{b5}m" or "\u{3bc}m" or "micron" or "microns" => :um
  else => none
}

pub fn to_millimeters(amount: Exact, unit: Unit) -> Exact { amount.shifted(unit.power) }

pub fn from_millimeters(millimeters: Exact, unit: Unit) -> Exact {
  millimeters.shifted(-unit.power)
}

// A conversion keeps every digit, and moves each by the difference between the units.
pub proof fn converts_exactly(amount: Exact, from: Unit, to: Unit, place: Int) {
  claim from_millimeters(to_millimeters(amount, from), to).digit_at(place + from.power - to.power)
    == amount.digit_at(place)
}
