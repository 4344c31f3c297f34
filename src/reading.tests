import unicode
import ./description { Description }

fn split(text: Str) -> Text {
  description = Description(text)
  List.filled_by(description.pieces.size, at => copy description.excerpt(at, at)).join("|")
}

// Describes each number, with a ? after one that could be in thousands.
fn numbers(text: Str) -> Text {
  Description(text).pieces
    .filter_map(piece => match piece.kind {
      :number(number) => {
        doubt = if number.doubtful_mark is none { "" } else { "?" }
        "{number.amount.numeral('.')}{doubt}{number.unit?.name else ""}"
      }
      :inches | :other_number => "other"
      :word | :separator => none
    })
    .join(" ")
}

test "words, numbers and separators are pieces" {
  expect split("HEX BOLT M8x40, A2-70") == "HEX|BOLT|M|8|x|40|,|A|2|-|70"
  expect split(" Röhre Ø12,5 mm×2m ") == "Röhre|Ø|12,5 mm|×|2m"
  expect split("") == ""
}

test "a comma or a point between digits is a decimal mark" {
  expect numbers("12,5 x 0.75, 3, 4.") == "12.5 0.75 3 4"
  expect numbers("L .5 8x.25 D=.1 DIA.5 1...5") == "0.5 8 0.25 0.1 5 1 5"
}

test "a mark before three digits may separate thousands" {
  expect numbers("1,250 12.000 0,125 1234,567 1,2500") == "1.25? 12? 0.125 1234.567 1.25"
  expect numbers("1.250,5 1,250.5 1.000.000") == "1250.5 1250.5 1000000"
  expect numbers("1.2.3 8,40,2 1.25,5 1,2.000,5") == "other other other other"
}

test "a space after a comma, or an exponent, makes two numbers" {
  expect numbers("Ø2, 5") == "2 5" and numbers("Ø1e3") == "1 3"
}

// The last number in a text, as a person would write it with a point.
fn last_number(text: Str) -> Text { copy numbers(text).cut_last(' ').1 else numbers(text) }

test "a comma that can only be a decimal mark begins a number, and no other does" {
  (digits, unit) = (each("5", "05", "125"), each("", "m", "cm"))
  labels = ["L=", "L =", "L:", "ROD (", "Ø", "ø", "⌀", "∅", "RODØ", "8xØ", "8mmxL="]
  runs = ["8x", "8X", "8×", "8 x", "8mmx", "M8x", "8 OD x", `2"x`, `½"x`, "2-inch x", "8x,5x"]
  for before in labels[..] + runs {
    expect (before, last_number("{before},{digits}{unit}")) == (before, "0.{digits}{unit}")
  }

  for before in ["", "BRASS", "BOX", "TYPE X", "8 ", "L= ", "8 x ", "8mm", "8*", ")", ";", ","] {
    expect (before, last_number("{before},{digits}{unit}")) == (before, numbers("{digits}{unit}"))
  }
}

test "a unit belongs to its number" {
  expect numbers("8MM 4 cm 2 Metres 5µm 7 μm 1km 3 M") == "8mm 4cm 2m 5um 7um 1km 3m"
  expect split("8mmx40mm 5mx2 8MMXL40 2cmx 3") == "8mm|x|40mm|5m|x|2|8MM|XL|40|2cm|x|3"
  expect numbers("5 m 3x1 5M 3x1") == "5m 3 1 5m 3 1"
}

test "each name of a unit has that unit's size, in any case" {
  (names, unit) = each(
    ("um \u{b5}m \u{3bc}m micron microns", "um"),
    ("mm millimeter millimeters millimetre millimetres", "mm"),
    ("cm centimeter centimeters centimetre centimetres", "cm"),
    ("dm", "dm"),
    ("m mtr meter meters metre metres", "m"),
    ("km", "km"),
  )
  for name in names.words() {
    expect numbers("2,5{name}, 3 {name.upper_ascii()}, 4{name}x5") == "2.5{unit} 3{unit} 4{unit} 5"
  }
}

test "a word that only begins like a unit and an x is a word" {
  expect numbers("100 MXL 25 A2 MxL=8x40 5 INOX=3") == "100 25 2 8 40 5 3"
}

test "a thread isn't a length in meters" {
  expect numbers("DIN 933 M8 DIN 934 M 10 6m6x30") == "933 8 934 10 6 6 30"
  expect numbers("40 MS58 12 max") == "40 58 12"
}

test "inches, weights and areas aren't metric lengths" {
  expect split(`1/2" x 3 in 2ftx5 kg 1,5mm²`) == `1/2"|x|3 in|2ft|x|5 kg|1,5mm²`
  expect numbers(`1/2" x 3 in 2ftx5 kg 1,5mm² 8/40`) == "other other other other other 8 40"
}

test "the usual inch marks are in their number's piece, and the others are left to later ones" {
  expect split(`2" 2'' 2′ 1/2” 2 in`) == `2"|2''|2′|1/2”|2 in`
  expect split(`2“ 2 " 2-inch 2inNPT`) == `2|“|2|"|2|-|inch|2|inNPT`
  expect split("1\u{2044}2\"") == "1|\u{2044}|2\""
}

const fragments = [
  "1",
  "250",
  "0",
  ",",
  ".",
  " ",
  "m",
  "M",
  "x",
  "/",
  "\"",
  "Ø",
  "in",
  "×",
  "\u{a0}",
]

fn expect_nothing_lost(text: Str) {
  var end = 0
  for piece in Description(text).pieces {
    expect end <= piece.start < piece.end and unicode.trim(text[end..piece.start]).is_empty()
    end = piece.end
  }

  expect unicode.trim(text[end..]).is_empty()
}

test "everything but spaces is in exactly one piece" (text: Text, picks: List<u8>) {
  expect_nothing_lost(text)
  expect_nothing_lost(picks.map(pick => fragments[pick % fragments.size]).join(""))
}
