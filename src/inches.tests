// Sizes in inches are known however they're written, and never exported. See also pattern.tests for
// each rule that can land on one, doubts.tests for the numbers beside one, and absence.tests for
// answers of nothing.
import ./description { Description }
import ./helpers { bolts_and_studs, cells, confirmed, says, taught, workbook_of }

// ---- How inches are written ----

// The text of each piece that could be a metric measurement. No pattern, key or saved answer can
// make one of any other piece.
fn measurable(text: Str) -> List<Text> {
  Description(text).pieces.filter(piece => piece.kind is :number(_)).map(piece => copy piece.key)
}

const inch_marks: List<Text> = [
  "in",
  " in",
  " IN.",
  "-in",
  "inch",
  " inch",
  "-inch",
  " inches",
  "-Inches",
  " Zoll",
  "-Zoll",
  "ft",
  " feet",
  "-foot",
] + quote_signs.flat_map(sign => typed_marks(sign))

// What keyboards and word processors make of an inch mark or a foot mark.
const quote_signs = [
  "\"",
  "'",
  "\u{2033}",
  "′",
  "”",
  "“",
  "’",
  "‘",
  "´",
  "`",
  "\u{ff02}",
  "\u{02ba}",
  "\u{02dd}",
]

fn typed_marks(sign: Str) -> List<Text> {
  ["{sign}", "{sign}{sign}", " {sign}", " {sign}{sign}", "\u{a0}{sign}"]
}

const fraction_signs = ["¼", "½", "¾", "⅓", "⅛", "⅞"]
const gaps = [" ", "  ", "\u{a0}", "-", "\u{2011}", "–", "\u{2212}"]

// Every way of writing the number of a size in inches.
fn inch_amounts(whole: Int) -> List<Text> {
  var amounts: List<Text> = ["{whole}", "{whole}.5", "{whole},25"]
  for fraction in ["1/2", "15/16", "3\u{2044}4", "3\u{2215}4"] {
    amounts.push(fraction)
    for gap in gaps { amounts.push("{whole}{gap}{fraction}") }
  }

  for sign in fraction_signs {
    amounts += ["{sign}", "{whole}{sign}"]
    for gap in gaps { amounts.push("{whole}{gap}{sign}") }
  }

  amounts
}

test "no part of a size in inches is a measurement, and the numbers around it still are" {
  (before, after, expected) = each(
    ("", "", ""),
    ("PIPE Ø", " L=2m", "2m"),
    ("SCREW 4x", " BOX 200", "4 200"),
    ("ID 13mm ", ", 5 m", "13mm 5 m"),
    ("13 mm-", " 40", "13 mm 40"),
    ("Ø12,5 x ", " x 40", "12,5 40"),
  )
  for amount in inch_amounts(each(1, 20)) {
    for mark in inch_marks {
      text = "{before}{amount}{mark}{after}"
      expect (text, measurable(text).join(" ")) == (text, copy expected)
    }
  }
}

test "a whole number is never read without the fraction sign after it" {
  (sign, unit) = (fraction_signs[each(0..fraction_signs.size)], each("", "mm", " cm", "x"))
  for gap in gaps { expect measurable("Ø1{gap}{sign}{unit}").is_empty() }
  expect measurable("Ø1{sign}{unit}").is_empty()
}

test "a number that only looks like the start of a size in inches is a measurement" {
  expect measurable("M8x60/22 M8 10/12 40-INOX 32-1/2").join(" ") == "8 60 22 8 10 12 40 32 1 2"
  expect measurable(`12,5 1/2" 32 - 1/2" 20 1/2 kg 40 2" 8-"A"`).join(" ") == "12,5 32 20 40 8"
}

test "a comma before a size in inches makes no part of it a measurement" {
  for amount in inch_amounts(1) { expect measurable(`Ø,{amount}"`).is_empty() }
}

test "a unit is still a unit before an x, whatever size comes next" {
  next = each("3", " 3", ".5", "Ø3", "L3", "L=3", "L: 3", "Ø 3", `½"`, `1/2"`)
  for mark in inch_marks {
    text = "2{mark}x{next}"
    expect (text, measurable(text).has("2")) == (text, false)
  }

  expect measurable("2cmx{next}")[0] == "2cm"
}

test "a word for inches counts when it runs into a word in capitals" {
  (unit, next) = (each("in", " in", "-in", "inch", "INCH", " ZOLL", "ft"), each("NPT", "L=", "OD"))
  for amount in inch_amounts(2) { expect measurable("Ø{amount}{unit}{next}").is_empty() }
}

test "a quotation or a word that begins with in isn't an inch mark" {
  next = each(` "HEAVY"`, " 'A'", " “XL”", " Inox", "INOX", " innen")
  expect measurable("L=40{next}") == ["40"]
}

test "a code ends at a space, whatever word for inches or feet follows" {
  code = each("A2", "PA66", "MS58", "C45", "S235")
  for unit in ["in", "IN", "inch", "Zoll", "FT", "foot", "feet"] {
    description = Description("{code} {unit} BOX")
    expect description.excerpt(0, description.code_end(0)) == code
    expect measurable(description.text).is_empty()
  }
}

test "a size in inches is one of the joined pieces, and takes in none of its neighbors" {
  (before, after) =
    each(("", ""), ("PIPE Ø", " L=2m"), ("4x", ", 200"), ("L=", " x 40"), (`3" x `, " IN"))
  for amount in inch_amounts(each(1, 20)) {
    for mark in inch_marks {
      size = "{amount}{mark.trim_suffix(".")}"
      text = "{before}{size}{after}"
      joined = Description(text).joined_pieces else panic("it has inches")
      found =
        joined.first_where(piece => piece.start == before.size) else panic("none starts there")
      expect (text, found.kind, text[found.start..found.end]) == (text, :inches, size[..])
    }
  }
}

test "one and a half inches isn't filled in as 1 mm" {
  sizes = [`1½"`, `1 1/2"`, `1-1/4"`, `1 ½"`, "2 1/2 in", "2-inch", "1½"]
  book = workbook_of(
    sizes.map(size => "PIPE PVC Ø{size} L=2m"),
    confirmed(`PIPE (PVC) Ø[32] L={2m}`) + confirmed(`PIPE (PVC) Ø[40] PN16 L={3m}`),
  )
  expect cells(book, :diameter) == List<Text>.filled(sizes.size, "review")
}

test "two inches isn't filled in as 2 mm, however it's marked" {
  sizes = ["2’’", "2“", `2 "`, `1 1/2 "`, "1/2inNPT"]
  book = workbook_of(
    sizes.map(size => "PIPE PVC Ø{size} L=2m"),
    confirmed(`PIPE (PVC) Ø[32] L={2m}`) + confirmed(`PIPE (PVC) Ø[40] PN16 L={3m}`),
  )
  expect cells(book, :diameter) == List<Text>.filled(sizes.size, "review")
}

// ---- A pattern doesn't pass over inches to another number ----

test "a thread's pitch isn't filled in as the length, beside a length in inches" {
  metric: List<Text> = ["BOLT M12x50 A2", "STUD M12 L=60 A2"]
  in_inches = [`2"`, `1 1/2"`, "2 ft", `½"`].map(size => "STUD M8x1 L={size} A2")
  expect cells(workbook_of(metric + in_inches, bolts_and_studs()), :length)
    == ["50 filled", "60 filled", "review", "review", "review", "review"]

  later = workbook_of(
    metric + [`STUD M10x1 L=3" A2`],
    bolts_and_studs() + confirmed(`STUD M[8]x1 L=2" (A2)`),
  )
  expect later.findings(later.row_parts[0], :length).contradiction() is none
  expect cells(later, :length) == ["50 filled", "60 filled", "absent"]
}

test "a pitch isn't filled in beside a length in inches that's given twice" {
  studs: List<Text> = [`STUD M8x1 L=2" (L=50.8) A2`, `STUD M8x1 L=2 ft (L=24") A2`]
  expect cells(workbook_of(studs, bolts_and_studs()), :length) == ["review", "review"]
}

test "no length for a stud in inches is no contradiction, wherever its pitch stands" {
  stud = each(`STUD M$x1 L=2" A2`, `STUD L=2" M$x1 A2`, `STUD L=1½" M$x1 A2 BOX 50`)
  book = workbook_of(
    ["BOLT M12x50 A2", "STUD M12 L=60 A2", stud.replace("$", "10")],
    bolts_and_studs() + confirmed(stud.replace("$", "[8]").replace("A2", "(A2)")),
  )
  expect cells(book, :length) == ["50 filled", "60 filled", "absent"]
}

test "a number that's chosen beside a size in inches contradicts no metric example" {
  lesson = taught(:diameter, [`PIPE Ø1/2" L=2m DN<15>`, "PIPE Ø<20> L=2m"])
  expect says(lesson, `PIPE Ø3/4" L=5m DN20`) == "20 mm"
    and says(lesson, "PIPE Ø32 L=5m") == "32 mm"
  expect says(lesson, "PIPE Ø2 mtrs L=5m") == "disputed"
}

test "a rule that lands on inches in an example still disputes other descriptions" {
  lesson = taught(:diameter, [`PIPE Ø1/2" DN<15>`, "PIPE Ø<20>"])
  expect says(lesson, "PIPE Ø20 PN16") == "disputed"
}
