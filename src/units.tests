import big

fn converted(numeral: Str, from: Unit, to: Unit) -> Text {
  amount = Exact.read(numeral, ',') else panic("that's a numeral")
  from_millimeters(to_millimeters(amount, from), to).numeral('.')
}

test "conversions that a float would get wrong" {
  expect converted("1,1", :cm, :mm) == "11"
  expect converted("0,07", :m, :cm) == "7"
  expect converted("1,005", :m, :mm) == "1005"
  expect converted("0,5", :um, :km) == "0.0000000005"
  expect converted("123456789012345678901234567890,1", :dm, :mm)
    == "12345678901234567890123456789010"
}

test "zeros at either end make no difference" {
  expect converted("012,500", :mm, :mm) == "12.5"
  expect converted("0,00", :km, :mm) == "0"
  expect Exact.read("1,50", ',') == Exact.read("01.5", '.')
}

test "only digits and one mark are a number" {
  expect Exact.read(each("", ",", "1,2,3", "1.5", "-1", "1e3"), ',') is none
}

table micrometers_in(unit: Unit) -> u64 {
  :um => 1
  :mm => 1000
  :cm => 10_000
  :dm => 100_000
  :m  => 1_000_000
  :km => 1_000_000_000
}

// Returns the length in micrometers, as a numerator and a denominator.
fn as_fraction(numeral: Str, mark: Ascii, unit: Unit) -> (big.Nat, big.Nat) {
  (whole, rest) = numeral.cut(mark)
  fraction = rest else ""
  digits = big.Nat.parse_decimal("{whole}{fraction}") else panic("those are digits")
  (digits.mul(big.Nat.from_u64(micrometers_in(unit))), big.Nat.from_u64(10).pow(fraction.size))
}

test "a converted length is the same fraction" (whole: u64, fraction: u64, from: Unit, to: Unit) {
  numeral = "{whole},{each("", "00")}{fraction}"
  (a, b) = as_fraction(numeral, ',', from)
  (c, d) = as_fraction(converted(numeral, from, to), '.', to)
  expect a.mul(d) == c.mul(b)
}
