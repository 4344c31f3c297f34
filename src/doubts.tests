// The numbers that wait for the editor. For what a doubt means for `absent`, see absence.tests.
import ./description { Description }
import ./helpers {
  answer, bolts_and_studs, cells, cells_after, confirmed, inch_sizes, marked, says, taught,
  taught_formats, workbook_of,
}
import ./lesson { Lesson }
import ./search { Example }
import ./workbook { Answer }

// These leave only "the number after [l =]" and its like, which look at nothing that follows.
const loosely_labeled: List<Text> = ["L=<40>", "7 ROD L=<2m> 8", "3 4 BAR L=<50> ZN 5 6"]

// These also rule out the rules that go by another number's unit, so only a doubt can hold up a
// length.
fn by_label_alone(label: Str = "L=") -> List<Example> {
  (loosely_labeled + ["L=<9> 3m", "1m 2m L=<9> 3m 4m", "4m 5 L=<9>"]).map(
    text => marked(text.replace("L=", label), :length)
  )
}

// A person reads `size` as `truth`. The patterns may give that or leave it to her.
fn expect_true_or_asked(lesson: Lesson, size: Str, truth: Str) {
  said = says(lesson, "ROD L={size}")
  expect ["nothing", "disputed", truth].map(right => "{size} is {right}").has("{size} is {said}")
}

// Each size has a word for each doubt that a person has about its marked number. Whichever of them
// has been chosen, another is filled in just when it has no doubt that the chosen one lacked.
fn expect_settled_just_by_like(sizes: [(Str, Str)]) {
  for (chosen, settled) in sizes {
    // The second rules out the rules that go by what follows the chosen number.
    examples = ["BAR L={chosen}", "L=<7> AND {chosen.replace("<", "").replace(">", "")}"]
    lesson = Lesson(by_label_alone() + examples.map(text => marked(text, :length)))
    for (size, doubts) in sizes {
      part = marked("ROD L={size}", :length)
      is_settled = doubts.words().all(doubt => settled.words().has(doubt))
      expect "after {chosen}, {size} is {says(lesson, part.description.text)}"
        == "after {chosen}, {size} is {if is_settled { part.value().text('.') } else { "disputed" }}"
    }
  }
}

fn is_settled_by(chosen: Str, text: Str) -> Bool {
  numbers = [chosen, text].map(size => {
    example = marked(size, :length)
    span = example.choice.span() else panic("a number is marked")
    copy example.description.doubted_at(span.first) else panic("it's in doubt")
  })

  numbers[1].is_settled_by(numbers[0])
}

// ---- What settles a doubt of any kind ----

test "a size that's only half understood isn't filled in from its first digits" {
  sizes = ["1/2", "1 1/2", "3/4 NPT", "2cmPN6", "2-cm", "2 mtrs", "2 M 316", "1 250", "5cm²"]
  book = workbook_of(
    sizes.map(size => "PIPE PVC Ø{size} L=2m"),
    confirmed(`PIPE (PVC) Ø[32] L={2m}`) + confirmed(`PIPE (PVC) Ø[40] PN16 L={3m}`),
  )
  expect cells(book, :diameter) == List<Text>.filled(sizes.size, "review")
}

test "an ordinary word or number after a size doesn't hold it up" {
  lesson = Lesson(loosely_labeled.map(text => marked(text, :length)))
  next = each("", " MESSING", " INOX", " M8", "-M8", "A2", "LG", "/22", " 50", " 1.4301", ", 100")
  expect says(lesson, "ROD L=40{next}") == "40 mm"
}

test "once a number in doubt is confirmed, its like are filled in" {
  pins = taught(:diameter, ["PIN <8>/40", "PIN <3>/16"])
  expect says(pins, "PIN 3/16") == "3 mm" and says(pins, "PIN 3/4") == "disputed"
  expect says(taught(:length, ["M8x<40> 100 PCS"]), "M6x20 500 PCS") == "20 mm"
  rods = Lesson([marked("ROD L=<40>", :length), marked("ROD L=<2> mtrs", :length, :m)])
  expect_true_or_asked(rods, "3 mtrs", "3000 mm")
  expect says(Lesson([marked("ROD L=<2> mtrs", :length, :m)]), "ROD L=3 mtrs") == "3000 mm"
}

test "a number in doubt still waits if a rule found an example's value in another piece" {
  lesson = taught(:length, ["L=<40>", "7 ROD L=<50> 8", "3 4 D=<20> L=20 100 PCS 5 6"])
  expect says(lesson, "BAR L=2 mtrs") == "disputed"
}

test "a number in doubt isn't settled by one that only has the chosen number's value" {
  lesson = taught(:length, ["L=<40>", "7 ROD L=<50> 8", "3 4 D=<20> L=20 M/F 5 6"])
  expect says(lesson, "BAR L=12 M/F") == "disputed"
}

// All of its numbers have one value, so a rule can give an answer from a piece that wasn't chosen.
data TwinPart { endings: [Ending; 3], is_first_chosen: Bool }

table Ending   | written: Str {
  plain        | ""
  abbreviation | " M/F"
  unknown_unit | " mtrs"
}

fn TwinPart.example(self) -> Example {
  (first, last) = if @is_first_chosen { ("<20>", "20") } else { ("20", "<20>") }
  endings = @endings.map(ending => ending.written)
  marked("A {first}{endings[0]} B 20{endings[1]} C {last}{endings[2]}", :length)
}

fn TwinPart.chosen_ending(self) -> Ending {
  @endings[if @is_first_chosen { 0 } else { 2 }]
}

test "whatever the examples are, a number in doubt waits until its like has been chosen" (
  parts: [TwinPart; 3],
) {
  lesson = Lesson(parts.map(part => part.example()))
  for part in parts {
    expect says(lesson, part.example().description.text) == "20 mm"
  }

  for ending in [Ending.abbreviation, :unknown_unit] {
    text = ["A", "B", "C"].map(label => "{label} 7{ending.written}").join(" ")
    expect says(lesson, text) != "7 mm" or parts.any(part => part.chosen_ending() == ending)
  }
}

test "a number in doubt waits, though another rule finds the same value" (are_taught: [Bool; 8]) {
  var examples = List<Example>()
  for at, is_taught in are_taught {
    if is_taught { examples.push(marked(taught_formats[at], :length)) }
  }

  lesson = Lesson(examples)
  simplest = lesson.patterns.first() else return
  for (plain, doubtful) in [("M8x1", "L=1 250"), ("L=1", "M8x1/2"), ("1 LONG", "L=1 yd")] {
    for text in ["STUD {plain} ZN {doubtful} ZN", "STUD {doubtful} ZN {plain} ZN"] {
      description = Description(text)
      finds_doubtful = simplest.rules.any(rule => {
        rule.choose(description, simplest.conventions.value) is :measure(measure)
          and description.doubted_at(measure.at) is not none
      })

      if finds_doubtful { expect (text, says(lesson, text)) == (text, "disputed") }
    }
  }
}

test "a pitch isn't filled in beside a number in doubt that begins with the same digit" {
  studs = ["1 250", "1/2", "1 1/2", "1 yd", "1 mtrs"].map(size => "STUD M8x1 L={size} A2")
  expect cells(workbook_of(studs, bolts_and_studs()), :length)
    == List<Text>.filled(studs.size, "review")
}

test "one doubt doesn't hide another" {
  lesson =
    taught(:length, ["<40> x 5 LONG 7m", "1 2 D=<50> x 6 LONG", "4 5 6 PIN 1/<2> x 7 LONG 8 9"])
  expect says(lesson, "PIN 1/2 x 7 LONG") == "2 mm"
  expect says(lesson, "PIN 1/2 x 7cm LONG") == "disputed"
}

test "of the guesses at what a number is part of, only the first counts" {
  expect is_settled_by("1/<2>", "1/<2> mtrs") and not is_settled_by("1/<2>", "1/<2> M/F")
  expect is_settled_by("<1>/5m", "<1>/7m") and not is_settled_by("<1>/5m", "<1>/2m")
}

test "a size that runs into a fraction or 0in is like a number in that fraction, or before inches" {
  expect is_settled_by(`<1> / 2"`, `<13mm>1/2"`) and not is_settled_by(`<1> / 4"`, `<13mm>1/2"`)
  expect is_settled_by(`<40> 2"`, "<5mm>0in") and not is_settled_by(`<40> 2"`, "<5mm>2in")
}

// ---- Fractions, and two numbers that may be one ----

test "a number in several pieces is never filled in from one of them" {
  first = Lesson(loosely_labeled.map(text => marked(text, :length)))
  last = taught(:length, ["L=<40>", "ROD 7 8 <2m>", "BAR 3x<50>"])
  var sizes = List<Text>()
  for gap in [" ", "\u{a0}", "\u{2009}", "\u{202f}", "'", "’"] { sizes.push("1{gap}250") }

  for denominator in [2, 4, 8, 16, 32, 64] {
    for numerator in 1..denominator by 2 {
      for whole in ["", "1 ", "12-"] { sizes.push("{whole}{numerator}/{denominator}") }
    }
  }

  unit = each("", "mm", " m", " NPT")
  for size in sizes + ["1 / 2", `1"1/2`, "2/3", "2·5", "1¹\u{2044}₂"] {
    for lesson in [first, last] { expect_true_or_asked(lesson, "{size}{unit}", "all of it") }
  }
}

test "a fraction with no mark is still in doubt after a decimal comma" {
  expect says(Lesson(by_label_alone()), "ROD L=,{each("3/4", "1 1/2")}") == "disputed"
}

test "choosing the 40 of 40 100 PCS doesn't fill in 1 250 as 1 mm" {
  book = workbook_of(
    ["BAR Ø8 L=1 250 STEEL", "BAR Ø8 L=1 250", "BAR Ø8 L=50 200 PCS STEEL"],
    confirmed(`BAR Ø[10] L={40} 100 PCS (STEEL)`) + confirmed(`BAR L={300} Ø[12] (STEEL)`),
  )
  expect cells(book, :length) == ["review", "review", "50 filled"]
}

// What may follow two numbers. The texts in each list begin with the same word, or with none.
const sequels: List<List<Text>> = [
  ["", ",", " 7", " 7 PCS"],
  [" PCS", "pcs", " PCS STEEL", ", PCS", " (PCS)"],
  [" STEEL", " STEEL PCS"],
  [" A", " A 2"],
  [" A2", " A4"],
  [" kg", "kg STEEL", " KG PCS"],
]

test "choosing from two numbers that may be one settles just the pairs before the same word" {
  (gap, chosen) = (each(" ", "\u{a0}", "\u{202f}", "·"), each(0..sequels.size))
  examples = loosely_labeled + ["L=<40>{gap}100{sequels[chosen][0]}"]
  lesson = Lesson(examples.map(text => marked(text, :length)))
  for at, texts in sequels {
    for sequel in texts {
      text = "ROD L=1{gap}250{sequel}"
      expect "{text}: {says(lesson, text)}"
        == "{text}: {if at == chosen { "1 mm" } else { "disputed" }}"
    }
  }
}

test "the word after a pair counts for its second number too, and for one in two pairs" {
  second = taught(:length, ["D=8 <100> LONG", "7 x 12 <20> ZN 4", "4 x 5 x 6 <30> 1.2.3"])
  expect says(second, "D=6 250 LONG") == "250 mm" and says(second, "D=1 250 ZN") == "disputed"

  first =
    taught(:length, ["1 2 BAR <40> 100 PCS", "3 4 5 ROD <50> 200 PCS ZN 9", "6 7 <60> 8 ZN 1 x 2"])
  expect says(first, "1 2 BAR 250 100 PCS") == "250 mm"
    and says(first, "1 2 250 100 PCS") == "disputed"
}

test "a pair isn't settled by a lone number that has another of its doubts" {
  lesson = Lesson(
    ["L=<2> mtrs", "7 ROD <3> mtrs", "4 x 5 x <6> mtrs 1 x 2"].map(
      text => marked(text, :length, :m)
    )
  )
  expect says(lesson, "L=250 mtrs") == "250000 mm" and says(lesson, "L=1 250 mtrs") == "disputed"
}

// ---- Units that weren't recognized, and the M of M/F ----

test "a metric unit is never dropped, however it's joined to its neighbors" {
  lesson = Lesson(loosely_labeled.map(text => marked(text, :length)))
  (names, truth) = each(
    ("\u{b5}m um micron micrometre Mikrometer", "0.002 mm"),
    ("cm cms centimetre Zentimeter \u{339d} \u{441}\u{43c}", "20 mm"),
    ("dm decimeter Dezimeter", "200 mm"),
    ("m mt mts mtr mtrs metre Metern lfm", "2000 mm"),
    ("km kilometres", "2000000 mm"),
  )
  (gap, next) = (each("", " ", "-", "\u{200b}"), each("", " LG", " 316", "L=3", "PN6"))
  for name in names.words() {
    expect_true_or_asked(lesson, "2{gap}{name}{next}", truth)
    expect_true_or_asked(lesson, "2{name.upper_ascii()}{next}", truth)
    expect_true_or_asked(lesson, "2{gap}{name.upper_ascii()} 316", truth)
  }
}

test "a number isn't filled in if it may not be a metric length at all" {
  lesson = Lesson(loosely_labeled.map(text => marked(text, :length)))
  size = each("2INNPT", "2 ins", "2FTLG", "2 yd", "5cm²", "5m³", "2,5mm2", "90 °", `2 "NPT 3 "`)
  expect_true_or_asked(lesson, size, "no length")
}

fn spacer_answers() -> List<Answer> {
  confirmed(`SPACER M[3] L={10} (BRASS)`) + confirmed(`SPACER M[4] L={20} F/F (BRASS)`)
}

test "a male/female spacer isn't 12 meters long" {
  waiting =
    ["12 M/F", "12M/F", "12 m-f", "12 M/M", "12 M.S."].map(size => "SPACER M3 L={size} BRASS")
  expect cells_after(spacer_answers(), :length, waiting) == List<Text>.filled(5, "review")

  clear = ["15 F/F", "12mm M/F", "2 M", "2 M/ROLL"].map(size => "SPACER M3 L={size} BRASS")
  expect cells_after(spacer_answers(), :length, clear)
    == ["15 filled", "12 filled", "2000 filled", "2000 filled"]
}

test "an M after a number is meters, unless it may be the first letter of an abbreviation" {
  lesson = Lesson(by_label_alone())
  (start, sign) =
    (each("12M", "12 M", "12m", "12\u{a0}m"), each("/", "-", ".", "–", " / ", ",", " "))
  for letter in "FMSfmsAaLlRrÉ".chars {
    for rest in ["", ".", " BRASS", ")", "/F", " 8", "8", "S", "OLL", "é"] {
      text = "ROD L={start}{sign}{letter}{rest}"
      is_abbreviation = sign is "/" | "-" | "." | "–"
        and letter.lower_ascii() is 'f' | 'm' | 's'
        and rest is not "8" | "S" | "OLL" | "é"
      expect "{text}: {says(lesson, text)}"
        == "{text}: {if is_abbreviation { "disputed" } else { "12000 mm" }}"
    }
  }
}

test "a number before M/F is only like another before the same two letters" {
  expect_settled_just_by_like([
    ("<12> F/F", ""),
    ("<12mm> M/F", ""),
    ("<12> M/F", "mf"),
    ("<25>m-f", "mf"),
    ("<25>-M.F.", "mf"),
    ("<12> M/M", "mm"),
    ("<12> M.S.", "ms"),
    ("<12>M/s", "ms"),
    ("<2> M 316", "spaced-m"),
    ("<2>-M", "hyphened-m"),
  ])
}

// ---- Sizes that may share a later unit ----

test "the 2 in 2x30cm isn't filled in as 2 mm after an example with no units" {
  expect says(taught(:diameter, ["ROD <8>x40"]), "ROD 2x30cm") == "disputed"
}

test "a number that may share the next one's unit has that unit, or is asked about" {
  lesson =
    Lesson(loosely_labeled.map(text => marked(text, :length)) + [marked("L=<9> 3m", :length)])
  sign = each("x", " X ", "×", "-", "–", "/")
  (unit, truth) = each(("cm", "20 mm"), (" m", "2000 mm"), ("dm", "200 mm"))
  expect_true_or_asked(lesson, "2{sign}30{unit}", truth)
  expect_true_or_asked(lesson, `2-3"`, "no length")
  expect says(lesson, "ROD L=2{sign}30mm") == "2 mm" and says(lesson, `ROD L=4x2"`) == "4 mm"
}

test "a tube of 3 cm isn't filled in as 3 mm" {
  starred = ["3*50cm", "30*500mm", "3cm*50cm"].map(size => "TUBE {size} PVC")
  expect cells_after(confirmed(`TUBE [20]*{500} (PVC)`), :diameter, starred)
    == ["review", "30 filled", "30 filled"]

  labeled = workbook_of(["TUBE Ø3xL50cm PVC"], confirmed(`TUBE Ø[20]xL{500} (PVC)`))
  expect cells(labeled, :diameter) == ["review"] and cells(labeled, :length) == ["500 filled"]

  walled = ["3x0.2x50cm", "32x3x3m"].map(size => "TUBE {size} PVC")
  answers = confirmed(`TUBE [20]x2x{500} (PVC)`)
  expect cells_after(answers, :diameter, walled) == ["review", "review"]
  expect cells_after(answers + confirmed(`TUBE [25]x2x{6m} (PVC)`), :diameter, walled)
    == ["review", "32 filled"]
}

// A later size in a run, with the sign and the labels that lead to it.
data RunSize { label_before: u8, sign: u8, label: u8, gaps: [Bool; 3], unit: RunUnit }

table RunUnit | written: Str | is_shared: Bool {
  bare        | ""           | false
  millimeters | "mm"         | false
  centimeters | "cm"         | true
  meters      | " m"         | true
  microns     | "µm"         | true
  inches      | `"`          | false
  weight      | " kg"        | false
}

const run_signs = ["x", "X", "×", "*"]
const run_labels = ["", "", "L", "L=", "l: ", "Ø", "⌀", "ØD=", "LG.", "DIA", "Länge", "WALL="]
const trailing_labels = ["", "", "", "D", "OD", "Ø", "DIA."]

fn RunSize.text(self, is_after_unit: Bool) -> Text {
  gaps = @gaps.map(has_gap => if has_gap { " " } else { "" })
  trailing = if is_after_unit { "" } else { trailing_labels[@label_before % trailing_labels.size] }
  sign = run_signs[@sign % run_signs.size]
  label = run_labels[@label % run_labels.size]
  "{gaps[0]}{trailing}{gaps[0]}{sign}{gaps[1]}{label}{gaps[2]}50{@unit.written}"
}

test "the first size of any run waits just if the next unit is metric, and isn't mm" (
  later: [RunSize; 3],
) {
  lesson = Lesson(by_label_alone("Q~"))
  var text = "ROD Q~3", next_unit = RunUnit.bare

  // With no letter before them, as in 3*50", inches put the first size in doubt too.
  is_beside_inches =
    later[0].unit is :inches and not later[0].text(false).chars.any(unicode.is_letter)
  for size in later {
    text.add(size.text(next_unit is not :bare))
    if next_unit is :bare { next_unit = size.unit }
    expect "{text}: {says(lesson, text)}"
      == "{text}: {if next_unit.is_shared or is_beside_inches { "disputed" } else { "3 mm" }}"
  }
}

test "a word with an x in it doesn't join sizes" {
  between = each("BOX", "HEX", "INOX", "MAX.", "XLPE", "PVC", "x 2 PCS", "x 2,", "LONG FLEX PIPE x")
  expect says(Lesson(by_label_alone()), "ROD L=3 {between} 50cm") == "3 mm"
}

test "a size in a run is like another that may share the same unit" {
  expect_settled_just_by_like([
    ("<3>x50mm", ""),
    ("<3>x2mmx50cm", ""),
    ("<3>x50cm", "cm"),
    ("<4> * 2 * 30 CM", "cm"),
    ("<5>×Ø2xH20cmx3m", "cm"),
    ("<6>x50cmL", "cm"),
    ("<3>x2x6m", "m"),
    ("<3>x50 mxLG.50", "m"),
    ("<3>x50 M8", ""),
    ("<3>x50 M/F", ""),
    ("<3>x6 mtrs", "mtrs"),
    ("<3>-6m", "range"),
  ])
}

test "a short unit may be a number's own and not a run's, or the other way round" {
  (text, doubted) = each(("3x6 mxLG", "3"), ("3x6MLG", "6"), ("3x6 mtrs", "3 6"), ("3x6 M8", ""))
  description = Description(text)
  expect description.doubted.map(number => description.pieces[number.at].key).join(" ") == doubted
}

// ---- A comma before a number ----

test "half a meter isn't filled in as five" {
  answers = confirmed(`ROD Ø[8] L={2m} (BRASS)`) + confirmed(`(BRASS) ROD {3m} Ø[20]`)
  rods = ["L=,5m BRASS", "L=,250m BRASS", "BRASS,5m", ",5m BRASS"].map(rest => "ROD Ø8 {rest}")
  expect cells_after(answers, :length, rods)
    == ["500 filled", "250 filled", "5000 filled", "review"]
  expect cells_after(answers, :diameter, ["ROD Ø,8 L=1m BRASS"]) == ["0.8 filled"]
}

test "a number after a space and a comma waits until one like it has been chosen" {
  examples = ["ROD <2m>", "<3m> BAR 8", "7 8 PIN,<4m> 5 6 7"].map(text => marked(text, :length))
  space = each(" ", "  ", "\u{a0}", "\t")
  for before in ["ROD", "ROD 8", "ROD L=", "ROD 8 x"] {
    text = "{before}{space},5m"
    expect says(Lesson(examples), text) == "disputed"
    expect says(Lesson(examples), "{before}{space}, 5m") == "5000 mm"
    expect says(Lesson(examples + [marked("2 3 4 BAR ,<6m>", :length)]), text) == "5000 mm"
  }
}

// ---- Numbers beside a size in inches ----

test "a pipe of an inch and a half isn't filled in as 1 mm" {
  answers = [
    "PIPE Ø[20] (PVC)",
    "DIN 8061 PIPE Ø[32] PN 10 (PVC)",
    "PIPE Ø[32] GREY (PVC) 5 PCS",
  ].flat_map(text => confirmed(text))
  metric = [`20mm + 1/2"`, `20 THREAD 1/2"`].map(size => "PIPE Ø{size} BLUE PVC")
  expect cells_after(answers, :diameter, metric) == ["20 filled", "20 filled"]

  pipes = [`20 (1/2")`, `1 - ½"`, `1.½"`, `1+1/2"`, `1_1/2"`, `1 & 1/2"`, `1 to 2"`, `1 ¹/₂"`].map(
    size => "PIPE Ø{size} BLUE PVC"
  )
  expect cells_after(answers, :diameter, pipes) == List<Text>.filled(8, "review")

  more = [
    answer(`PIPE Ø<25> (3/4") BLUE PVC`, :diameter),
    answer(`PIPE Ø25 (3/4") BLUE PVC`, :length),
    answer(`PIPE Ø25 (3/4") BLUE <PVC>`, :material),
  ]
  expect cells_after(answers + more, :diameter, pipes)
    == ["20 filled"] + List<Text>.filled(7, "review")
}

// Whatever isn't a letter or a digit may join a number to a size in inches.
test "a number with no unit is never filled in if only signs part it from inches" (
  drawn: [Char; 2],
  ascii: [u8; 2],
  gaps: [Bool; 2],
) {
  lesson = Lesson(by_label_alone("Q~"))
  (left, right) = (if gaps[0] { " " } else { "" }, if gaps[1] { " " } else { "" })
  signs = (drawn[..] + ascii.map(byte => Char(byte % 128))).filter(unicode.is_punctuation_or_symbol)
  for link in signs.map(sign => "{sign}") + [signs.map(sign => "{sign}").join(" "), "to", "TO"] {
    for size in inch_sizes {
      text = "ROD Q~7{left}{link}{right}{size}"

      // In .1 1/2" the sign is a decimal point, and another number stands between.
      has_whole_part = size.starts_with("1") and not size.starts_with("1/")
      if has_whole_part and text.ends_with(".{size}") { continue }
      expect "{text}: {says(lesson, text)}" != "{text}: 7 mm"
    }
  }
}

test "a number after inches waits too, but a unit or another word clears it on either side" {
  size = inch_sizes[each(0..inch_sizes.size)]
  last = taught(:length, ["<40> LONG", "7 x 8 <2m> LONG 9 9 9", "3m 4m 5m BAR (<50> LONG 6m 7m"])
  for link in [" ", " - ", "+", " (", " to "] {
    expect says(last, "{size}{link}7 LONG") == "disputed"
    expect says(last, "{size}{link}7mm LONG") == "7 mm"
    expect says(Lesson(by_label_alone()), "L=7mm{link}{size}") == "7 mm"
  }

  for link in [" THREAD ", " x ", " to fit ", " - NPT - "] {
    expect says(last, "{size}{link}7 LONG") == "7 mm"
    expect says(Lesson(by_label_alone()), "L=7{link}{size}") == "7 mm"
  }
}

test "a number beside inches is only like another with the same signs or word between" {
  expect_settled_just_by_like([
    (`<20> THREAD 1/2"`, ""),
    (`<20> - 1/2"`, "hyphen"),
    (`<1> – ½"`, "hyphen"),
    (`<1>-2 in`, "hyphen"),
    (`<20> (1/2")`, "bracket"),
    (`<25>(¾")`, "bracket"),
    (`<20> - (1/2")`, "both"),
    (`<1>+1/2"`, "plus"),
    (`<1> to 2"`, "to"),
    (`<3>TO½"`, "to"),
    (`<1> ¹/₂"`, "spaces"),
    (`<40> 2"`, "spaces"),
  ])
}
