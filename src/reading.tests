import unicode
import ./description { Description }

fn split(text: Str) -> Text {
  description = Description(text)
  List.filled_by(description.pieces.size, at => copy description.excerpt(at, at)).join("|")
}

// Describes each number, with a ? after one that could be in thousands.
fn numbers(text: Str) -> Text {
  Description(text).pieces
    .filter_map(piece => match piece.kind {
      :number(number) => {
        doubt = if number.doubtful_mark is none { "" } else { "?" }
        "{number.amount.numeral('.')}{doubt}{number.unit?.name else ""}"
      }
      :inches | :other_number => "other"
      :word | :separator => none
    })
    .join(" ")
}

test "words, numbers and separators are pieces" {
  expect split("HEX BOLT M8x40, A2-70") == "HEX|BOLT|M|8|x|40|,|A|2|-|70"
  expect split(" Röhre Ø12,5 mm×2m ") == "Röhre|Ø|12,5 mm|×|2m"
  expect split("") == ""
}

test "a comma or a point between digits is a decimal mark" {
  expect numbers("12,5 x 0.75, 3, 4.") == "12.5 0.75 3 4"
  expect numbers("L .5 8x.25 D=.1 DIA.5 1...5") == "0.5 8 0.25 0.1 5 1 5"
}

test "a mark before three digits may separate thousands" {
  expect numbers("1,250 12.000 0,125 1234,567 1,2500") == "1.25? 12? 0.125 1234.567 1.25"
  expect numbers("1.250,5 1,250.5 1.000.000") == "1250.5 1250.5 1000000"
  expect numbers("1.2.3 8,40,2 1.25,5 1,2.000,5") == "other other other other"
}

test "a unit belongs to its number" {
  expect numbers("8MM 4 cm 2 Metres 5µm 7 μm 1km 3 M") == "8mm 4cm 2m 5um 7um 1km 3m"
  expect split("8mmx40mm 5mx2 8MMXL40 2cmx 3") == "8mm|x|40mm|5m|x|2|8MM|XL|40|2cm|x|3"
  expect numbers("5 m 3x1 5M 3x1") == "5m 3 1 5m 3 1"
}

test "a thread isn't a length in meters" {
  expect numbers("DIN 933 M8 DIN 934 M 10 6m6x30") == "933 8 934 10 6 6 30"
  expect numbers("40 MS58 12 max") == "40 58 12"
}

test "inches, weights and areas aren't metric lengths" {
  expect split(`1/2" x 3 in 2ftx5 kg 1,5mm²`) == `1/2"|x|3 in|2ft|x|5 kg|1,5mm²`
  expect numbers(`1/2" x 3 in 2ftx5 kg 1,5mm² 8/40`) == "other other other other other 8 40"
}

test "the usual inch marks are in their number's piece, and the others are left to later ones" {
  expect split(`2" 2'' 2′ 1/2” 2 in`) == `2"|2''|2′|1/2”|2 in`
  expect split(`2“ 2 " 2-inch 2inNPT`) == `2|“|2|"|2|-|inch|2|inNPT`
  expect split("1\u{2044}2\"") == "1|\u{2044}|2\""
}

const fragments = [
  "1",
  "250",
  "0",
  ",",
  ".",
  " ",
  "m",
  "M",
  "x",
  "/",
  "\"",
  "Ø",
  "in",
  "×",
  "\u{a0}",
]

fn expect_nothing_lost(text: Str) {
  var end = 0
  for piece in Description(text).pieces {
    expect end <= piece.start < piece.end and unicode.trim(text[end..piece.start]).is_empty()
    end = piece.end
  }

  expect unicode.trim(text[end..]).is_empty()
}

test "everything but spaces is in exactly one piece" (text: Text, picks: List<u8>) {
  expect_nothing_lost(text)
  expect_nothing_lost(picks.map(pick => fragments[pick % fragments.size]).join(""))
}

// The text of each piece that could be a metric measurement. No pattern, key or saved answer can
// make one of any other piece.
fn measurable(text: Str) -> List<Text> {
  Description(text).pieces.filter(piece => piece.kind is :number(_)).map(piece => copy piece.key)
}

const inch_marks: List<Text> = [
  "in",
  " in",
  " IN.",
  "-in",
  "inch",
  " inch",
  "-inch",
  " inches",
  "-Inches",
  " Zoll",
  "-Zoll",
  "ft",
  " feet",
  "-foot",
] + quote_signs.flat_map(sign => typed_marks(sign))

// What keyboards and word processors make of an inch mark or a foot mark.
const quote_signs = [
  "\"",
  "'",
  "\u{2033}",
  "′",
  "”",
  "“",
  "’",
  "‘",
  "´",
  "`",
  "\u{ff02}",
  "\u{02ba}",
  "\u{02dd}",
]

fn typed_marks(sign: Str) -> List<Text> {
  ["{sign}", "{sign}{sign}", " {sign}", " {sign}{sign}", "\u{a0}{sign}"]
}

const fraction_signs = ["¼", "½", "¾", "⅓", "⅛", "⅞"]
const gaps = [" ", "  ", "\u{a0}", "-", "\u{2011}", "–", "\u{2212}"]

// Every way of writing the number of a size in inches.
fn inch_amounts(whole: Int) -> List<Text> {
  var amounts: List<Text> = ["{whole}", "{whole}.5", "{whole},25"]
  for fraction in ["1/2", "15/16", "3\u{2044}4", "3\u{2215}4"] {
    amounts.push(fraction)
    for gap in gaps { amounts.push("{whole}{gap}{fraction}") }
  }

  for sign in fraction_signs {
    amounts += ["{sign}", "{whole}{sign}"]
    for gap in gaps { amounts.push("{whole}{gap}{sign}") }
  }

  amounts
}

test "no part of a size in inches is a measurement, and the numbers around it still are" {
  (before, after, expected) = each(
    ("", "", ""),
    ("PIPE Ø", " L=2m", "2m"),
    ("SCREW 4x", " BOX 200", "4 200"),
    ("ID 13mm ", ", 5 m", "13mm 5 m"),
    ("13 mm-", " 40", "13 mm 40"),
    ("Ø12,5 x ", " x 40", "12,5 40"),
  )
  for amount in inch_amounts(each(1, 20)) {
    for mark in inch_marks {
      text = "{before}{amount}{mark}{after}"
      expect (text, measurable(text).join(" ")) == (text, copy expected)
    }
  }
}

test "a whole number is never read without the fraction sign after it" {
  (sign, unit) = (fraction_signs[each(0..fraction_signs.size)], each("", "mm", " cm", "x"))
  for gap in gaps { expect measurable("Ø1{gap}{sign}{unit}").is_empty() }
  expect measurable("Ø1{sign}{unit}").is_empty()
}

test "a number that only looks like the start of a size in inches is a measurement" {
  expect measurable("M8x60/22 M8 10/12 40-INOX 32-1/2").join(" ") == "8 60 22 8 10 12 40 32 1 2"
  expect measurable(`12,5 1/2" 32 - 1/2" 20 1/2 kg 40 2" 8-"A"`).join(" ") == "12,5 32 20 40 8"
}

test "each name of a unit has that unit's size, in any case" {
  (names, unit) = each(
    ("um \u{b5}m \u{3bc}m micron microns", "um"),
    ("mm millimeter millimeters millimetre millimetres", "mm"),
    ("cm centimeter centimeters centimetre centimetres", "cm"),
    ("dm", "dm"),
    ("m mtr meter meters metre metres", "m"),
    ("km", "km"),
  )
  for name in names.words() {
    expect numbers("2,5{name}, 3 {name.upper_ascii()}, 4{name}x5") == "2.5{unit} 3{unit} 4{unit} 5"
  }
}

test "a unit is still a unit before an x, whatever size comes next" {
  next = each("3", " 3", ".5", "Ø3", "L3", "L=3", "L: 3", "Ø 3", `½"`, `1/2"`)
  for mark in inch_marks {
    text = "2{mark}x{next}"
    expect (text, measurable(text).has("2")) == (text, false)
  }

  expect measurable("2cmx{next}")[0] == "2cm"
}

test "a word that only begins like a unit and an x is a word" {
  expect numbers("100 MXL 25 A2 MxL=8x40 5 INOX=3") == "100 25 2 8 40 5 3"
}

test "a word for inches counts when it runs into a word in capitals" {
  (unit, next) = (each("in", " in", "-in", "inch", "INCH", " ZOLL", "ft"), each("NPT", "L=", "OD"))
  for amount in inch_amounts(2) { expect measurable("Ø{amount}{unit}{next}").is_empty() }
}

test "a quotation or a word that begins with in isn't an inch mark" {
  next = each(` "HEAVY"`, " 'A'", " “XL”", " Inox", "INOX", " innen")
  expect measurable("L=40{next}") == ["40"]
}

test "a code ends at a space, whatever word for inches or feet follows" {
  code = each("A2", "PA66", "MS58", "C45", "S235")
  for unit in ["in", "IN", "inch", "Zoll", "FT", "foot", "feet"] {
    description = Description("{code} {unit} BOX")
    expect description.excerpt(0, description.code_end(0)) == code
    expect measurable(description.text).is_empty()
  }
}

test "a size in inches is one of the joined pieces, and takes in none of its neighbors" {
  (before, after) =
    each(("", ""), ("PIPE Ø", " L=2m"), ("4x", ", 200"), ("L=", " x 40"), (`3" x `, " IN"))
  for amount in inch_amounts(each(1, 20)) {
    for mark in inch_marks {
      size = "{amount}{mark.trim_suffix(".")}"
      text = "{before}{size}{after}"
      joined = Description(text).joined_pieces else panic("it has inches")
      found =
        joined.first_where(piece => piece.start == before.size) else panic("none starts there")
      expect (text, found.kind, text[found.start..found.end]) == (text, :inches, size[..])
    }
  }
}

test "a space after a comma, or an exponent, makes two numbers" {
  expect numbers("Ø2, 5") == "2 5" and numbers("Ø1e3") == "1 3"
}

// The last number in a text, as a person would write it with a point.
fn last_number(text: Str) -> Text { copy numbers(text).cut_last(' ').1 else numbers(text) }

test "a comma that can only be a decimal mark begins a number, and no other does" {
  (digits, unit) = (each("5", "05", "125"), each("", "m", "cm"))
  labels = ["L=", "L =", "L:", "ROD (", "Ø", "ø", "⌀", "∅", "RODØ", "8xØ", "8mmxL="]
  runs = ["8x", "8X", "8×", "8 x", "8mmx", "M8x", "8 OD x", `2"x`, `½"x`, "2-inch x", "8x,5x"]
  for before in labels[..] + runs {
    expect (before, last_number("{before},{digits}{unit}")) == (before, "0.{digits}{unit}")
  }

  for before in ["", "BRASS", "BOX", "TYPE X", "8 ", "L= ", "8 x ", "8mm", "8*", ")", ";", ","] {
    expect (before, last_number("{before},{digits}{unit}")) == (before, numbers("{digits}{unit}"))
  }
}

test "a comma before a size in inches makes no part of it a measurement" {
  for amount in inch_amounts(1) { expect measurable(`Ø,{amount}"`).is_empty() }
}
