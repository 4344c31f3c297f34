import unicode
import ./choice { Field, Measure, Span }
import ./helpers { inch_sizes, marked, says, taught, taught_formats }

test "with no examples, nothing is filled in" {
  expect says(taught(:length, []), "BOLT M8x40") == "no patterns"
}

test "one example settles only descriptions that are like it" {
  lesson = taught(:diameter, ["BOLT M<8>x40 STEEL"])
  expect says(lesson, "BOLT M2,5x16 BRASS") == "2.5 mm"
  expect says(lesson, "SCREW M6x20 STEEL") == "disputed"
}

test "a second example rules out what was a coincidence" {
  lesson = taught(:diameter, ["BOLT M<8>x40 STEEL", "DIN 912 SCREW M<6>x20"])
  expect says(lesson, "STUD M12x100 BRASS") == "12 mm"
  expect says(lesson, "STUD M12x100 A2") == "disputed"  // It was the 2nd-last number in both.
  expect lesson.patterns[0].text() == "the number after [m], in mm by default"
}

test "a group may have several formats" {
  lesson = taught(:length, ["M8x<40>", "BOLT M6x<20> A2", "D=8 L=<30>", "L=<25> D=4 BRASS"])
  expect says(lesson, "STUD M10x60 STEEL") == "60 mm"
  expect says(lesson, "D=3 L=12") == "12 mm"
  expect lesson.patterns[0].rules.size == 2
}

test "a position that fits every example doesn't settle an unfamiliar description" {
  lesson = taught(:diameter, ["M<8>x40", "PIN D=<6> L=30", "ROD Ø<5> 100 LONG"])
  expect says(lesson, "PIN L=40 D=8") == "disputed"
  expect says(lesson, "ISO 4017 8/40") == "disputed"
}

test "units tell numbers apart, and are converted" {
  lesson = taught(:length, ["HOSE 12mm <5m> RED", "TUBE <2,5 m> 8mm"])
  expect says(lesson, "PIPE 20mm PVC 0,75 m") == "750 mm"
}

test "a number with no unit takes the one that was confirmed" {
  lesson = Lesson([marked("ROD L=<12>", :length, :cm)])
  expect says(lesson, "ROD L=3,5") == "35 mm"
  expect says(taught(:length, ["ROD L=<12mm>"]), "ROD L=3,5") == "nothing"
  expect says(taught(:diameter, ["ROD <8>x40mm"]), "ROD 2x30cm") == "disputed"
}

test "1,250 is disputed until one like it is confirmed" {
  plain = marked("ROD L=<40>", :length)
  expect says(Lesson([plain]), "ROD L=1,250") == "disputed"
  decimal = Lesson([plain, marked("ROD L=<3,175>", :length)])
  expect says(decimal, "ROD L=1,250") == "1.25 mm" and says(decimal, "ROD L=1.250") == "disputed"
  thousands = Lesson([plain, marked("ROD L=<2.000>", :length, is_in_thousands: true)])
  expect says(thousands, "ROD L=1.250") == "1250 mm" and says(thousands, "ROD L=1.25") == "1.25 mm"
}

test "a word in a material's place isn't taken for one until it's confirmed" {
  lesson =
    taught(:material, ["PIN 8x40 <STEEL>", "BOLT M6x20 <A2>", "STUD M4x10 <STAINLESS STEEL>"])
  expect says(lesson, "STUD M5x30 Stainless Steel") == "Stainless Steel"
  expect says(lesson, "STUD M5x30 BLACK") == "disputed"
}

test "a material can be picked out of the middle of a code" {
  expect says(taught(:material, ["M M 8 A2 A<2 A2>"]), "M M 8 A2 A2 A2") == "2 A2"
}

test "an example may say that a field isn't given" {
  expect says(taught(:length, ["WASHER 8x1,6"]), "WASHER 10x2") == "nothing"
  lesson = taught(:length, ["WASHER 8x1,6", "PIN 8x<40>"])
  expect says(lesson, "WASHER 10x2") != "2 mm"
}

test "examples that contradict each other leave no patterns" {
  lesson = taught(:diameter, ["PIN <8>x40", "PIN 40x<8>"])
  expect says(lesson, "PIN 6x20") == "no patterns" and lesson.unexplained == 0
}

test "opinions say who wants what" {
  lesson = taught(:diameter, ["BOLT M<8>x40"])
  opinions = lesson.opinions(Description("933 BOLT M6x20"))
  expect opinions.map(opinion => opinion.value.text('.')) == ["6 mm", "933 mm"]
  expect opinions[1].reason == "the first number, in mm by default"
  expect opinions.sum(opinion => opinion.votes) == lesson.patterns.size
}

// These leave only "the number after [l =]" and its like, which look at nothing that follows.
const loosely_labeled: List<Text> = ["L=<40>", "7 ROD L=<2m> 8", "3 4 BAR L=<50> ZN 5 6"]

// A person reads `size` as `truth`. The patterns may give that or leave it to her.
fn expect_true_or_asked(lesson: Lesson, size: Str, truth: Str) {
  said = says(lesson, "ROD L={size}")
  expect ["nothing", "disputed", truth].map(right => "{size} is {right}").has("{size} is {said}")
}

test "a metric unit is never dropped, however it's joined to its neighbors" {
  lesson = Lesson(loosely_labeled.map(text => marked(text, :length)))
  (names, truth) = each(
    ("\u{b5}m um micron micrometre Mikrometer", "0.002 mm"),
    ("cm cms centimetre Zentimeter \u{339d} \u{441}\u{43c}", "20 mm"),
    ("dm decimeter Dezimeter", "200 mm"),
    ("m mt mts mtr mtrs metre Metern lfm", "2000 mm"),
    ("km kilometres", "2000000 mm"),
  )
  (gap, next) = (each("", " ", "-", "\u{200b}"), each("", " LG", " 316", "L=3", "PN6"))
  for name in names.words() {
    expect_true_or_asked(lesson, "2{gap}{name}{next}", truth)
    expect_true_or_asked(lesson, "2{name.upper_ascii()}{next}", truth)
    expect_true_or_asked(lesson, "2{gap}{name.upper_ascii()} 316", truth)
  }
}

test "a number in several pieces is never filled in from one of them" {
  first = Lesson(loosely_labeled.map(text => marked(text, :length)))
  last = taught(:length, ["L=<40>", "ROD 7 8 <2m>", "BAR 3x<50>"])
  var sizes = List<Text>()
  for gap in [" ", "\u{a0}", "\u{2009}", "\u{202f}", "'", "’"] { sizes.push("1{gap}250") }

  for denominator in [2, 4, 8, 16, 32, 64] {
    for numerator in 1..denominator by 2 {
      for whole in ["", "1 ", "12-"] { sizes.push("{whole}{numerator}/{denominator}") }
    }
  }

  unit = each("", "mm", " m", " NPT")
  for size in sizes + ["1 / 2", `1"1/2`, "2/3", "2·5", "1¹\u{2044}₂"] {
    for lesson in [first, last] { expect_true_or_asked(lesson, "{size}{unit}", "all of it") }
  }
}

test "nor is a number filled in that may not be a metric length at all" {
  lesson = Lesson(loosely_labeled.map(text => marked(text, :length)))
  size = each("2INNPT", "2 ins", "2FTLG", "2 yd", "5cm²", "5m³", "2,5mm2", "90 °", `2 "NPT 3 "`)
  expect_true_or_asked(lesson, size, "no length")
}

test "an ordinary word or number after a size doesn't hold it up" {
  lesson = Lesson(loosely_labeled.map(text => marked(text, :length)))
  next = each("", " MESSING", " INOX", " M8", "-M8", "A2", "LG", "/22", " 50", " 1.4301", ", 100")
  expect says(lesson, "ROD L=40{next}") == "40 mm"
}

test "once one such number is confirmed, its like are filled in" {
  pins = taught(:diameter, ["PIN <8>/40", "PIN <3>/16"])
  expect says(pins, "PIN 3/16") == "3 mm" and says(pins, "PIN 3/4") == "disputed"
  expect says(taught(:length, ["M8x<40> 100 PCS"]), "M6x20 500 PCS") == "20 mm"
  rods = Lesson([marked("ROD L=<40>", :length), marked("ROD L=<2> mtrs", :length, :m)])
  expect_true_or_asked(rods, "3 mtrs", "3000 mm")
  expect says(Lesson([marked("ROD L=<2> mtrs", :length, :m)]), "ROD L=3 mtrs") == "3000 mm"
}

const words = ["M", "x", "8", "40", "1,250", "2 cm", "1/2\"", "steel", "A2", "=", "L", ","]

// Returns an example of any valid choice, in a description made of `words`.
fn any_example(field: Field, picks: [u8], place: u8) -> Example {
  description = Description(picks.map(pick => words[pick % words.size]).join(" "))
  at = place % 8
  choice: Choice = if field.is_length {
    :measure(Measure {
      at,
      unit: if place < 128 { :mm } else { :cm },
      is_in_thousands: place % 3 == 1,
    })
  } else {
    :words(Span { first: at, last: at + place % 3 })
  }

  Example {
    description,
    choice: if choice.is_valid(field, description) { choice } else { :nothing },
  }
}

test "the search finds patterns or names an obstacle" (field: Field, drawn: List<([u8; 6], u8)>) {
  lesson = Lesson(drawn.first_items(6).map(((picks, place)) => any_example(field, picks, place)))
  if not drawn.is_empty() {
    expect lesson.patterns.is_empty() == (lesson.unexplained is not none)
  }

  if drawn.size == 1 { expect not lesson.patterns.is_empty() }
}

test "a thread's pitch isn't filled in as the length, beside an L= that was taught too" {
  lesson = taught(:length, ["M8x<40>", "BOLT M6x<20> A2", "D=8 L=<30>", "L=<25> D=4 BRASS"])
  expect says(lesson, "STUD M8x1 L=40 ZN BOX 50") == "disputed"
}

const length_phrases = ["M8x1", "L=40", "70 LONG", "3m"]

test "nothing is filled in while any rule in use finds another value" (are_taught: [Bool; 8]) {
  var examples = List<Example>()
  for at, is_taught in are_taught {
    if is_taught { examples.push(marked(taught_formats[at], :length)) }
  }

  lesson = Lesson(examples)
  for first in length_phrases {
    for second in length_phrases {
      description = Description("STUD {first} ZN {second} ZN")
      :agreed(value) = lesson.verdict(description) else continue
      for pattern in lesson.patterns {
        for rule in pattern.rules {
          found = rule.choose(description, pattern.conventions.value).value(description)
          expect found is :nothing or found == value
        }
      }
    }
  }
}

test "a color isn't filled in as a material where examples name several materials" {
  lesson = taught(:material, ["BRUSH/STEEL/<STEEL>/BRASS/RED", "BRUSH/RED/<BRASS>/SOFT/ROUND"])
  expect says(lesson, "BRUSH/RED/BLACK/RED/RED") == "disputed"
}

test "whatever stands around the examples' materials, only a confirmed one is filled in" {
  others: List<Text> = ["RED", "STEEL"]
  (first, second) = (each(0..8), each(0..8))
  lesson = Lesson(
    [first, second].map(bits => {
      marked(
        "BRUSH/{others[bits % 2]}/<BRASS>/{others[bits / 2 % 2]}/{others[bits / 4]}/X",
        :material,
      )
    }) + [marked("SOFT/<STEEL>/ROUND/SOFT/X", :material)]
  )
  for neighbor in others + ["BIG"] {
    said = says(lesson, "BRUSH/{neighbor}/BLACK/{neighbor}/BIG/X")
    expect said is "disputed" | "nothing" | "STEEL" | "BRASS"
  }
}

test "a number in doubt still waits if a rule found an example's value in another piece" {
  lesson = taught(:length, ["L=<40>", "7 ROD L=<50> 8", "3 4 D=<20> L=20 100 PCS 5 6"])
  expect says(lesson, "BAR L=2 mtrs") == "disputed"
}

test "the 2 in 2x30cm isn't filled in as 2 mm after an example with no units" {
  expect says(taught(:diameter, ["ROD <8>x40"]), "ROD 2x30cm") == "disputed"
}

test "a number that may share the next one's unit has that unit, or is asked about" {
  lesson =
    Lesson(loosely_labeled.map(text => marked(text, :length)) + [marked("L=<9> 3m", :length)])
  sign = each("x", " X ", "×", "-", "–", "/")
  (unit, truth) = each(("cm", "20 mm"), (" m", "2000 mm"), ("dm", "200 mm"))
  expect_true_or_asked(lesson, "2{sign}30{unit}", truth)
  expect_true_or_asked(lesson, `2-3"`, "no length")
  expect says(lesson, "ROD L=2{sign}30mm") == "2 mm" and says(lesson, `ROD L=4x2"`) == "4 mm"
}

test "a number that's chosen beside a size in inches contradicts no metric example" {
  lesson = taught(:diameter, [`PIPE Ø1/2" L=2m DN<15>`, "PIPE Ø<20> L=2m"])
  expect says(lesson, `PIPE Ø3/4" L=5m DN20`) == "20 mm"
    and says(lesson, "PIPE Ø32 L=5m") == "32 mm"
  expect says(lesson, "PIPE Ø2 mtrs L=5m") == "disputed"
}

test "a rule that lands on inches in an example still disputes other descriptions" {
  lesson = taught(:diameter, [`PIPE Ø1/2" DN<15>`, "PIPE Ø<20>"])
  expect says(lesson, "PIPE Ø20 PN16") == "disputed"
}

// The lesson would drop one that doesn't, and with it the disputes that it was there for.
test "every pattern that's proposed fits the examples" (drawn: List<([u8; 6], u8)>) {
  examples = drawn.first_items(4).map(((picks, place)) => any_example(:length, picks, place))
  for pattern in search.propose(examples).patterns {
    for example in examples { expect pattern.value(example.description) == example.value() }
  }
}

// What may follow two numbers. The texts in each list begin with the same word, or with none.
const sequels: List<List<Text>> = [
  ["", ",", " 7", " 7 PCS"],
  [" PCS", "pcs", " PCS STEEL", ", PCS", " (PCS)"],
  [" STEEL", " STEEL PCS"],
  [" A", " A 2"],
  [" A2", " A4"],
  [" kg", "kg STEEL", " KG PCS"],
]

test "choosing from two numbers that may be one settles just the pairs before the same word" {
  (gap, chosen) = (each(" ", "\u{a0}", "\u{202f}", "·"), each(0..sequels.size))
  examples = loosely_labeled + ["L=<40>{gap}100{sequels[chosen][0]}"]
  lesson = Lesson(examples.map(text => marked(text, :length)))
  for at, texts in sequels {
    for sequel in texts {
      text = "ROD L=1{gap}250{sequel}"
      expect "{text}: {says(lesson, text)}"
        == "{text}: {if at == chosen { "1 mm" } else { "disputed" }}"
    }
  }
}

test "that holds for the second of the two, and for a number that's in two pairs" {
  second = taught(:length, ["D=8 <100> LONG", "7 x 12 <20> ZN 4", "4 x 5 x 6 <30> 1.2.3"])
  expect says(second, "D=6 250 LONG") == "250 mm" and says(second, "D=1 250 ZN") == "disputed"

  first =
    taught(:length, ["1 2 BAR <40> 100 PCS", "3 4 5 ROD <50> 200 PCS ZN 9", "6 7 <60> 8 ZN 1 x 2"])
  expect says(first, "1 2 BAR 250 100 PCS") == "250 mm"
    and says(first, "1 2 250 100 PCS") == "disputed"
}

test "nor is a pair settled by a lone number that has another of its doubts" {
  lesson = Lesson(
    ["L=<2> mtrs", "7 ROD <3> mtrs", "4 x 5 x <6> mtrs 1 x 2"].map(
      text => marked(text, :length, :m)
    )
  )
  expect says(lesson, "L=250 mtrs") == "250000 mm" and says(lesson, "L=1 250 mtrs") == "disputed"
}

test "a number in doubt waits, though another rule finds the same value" (are_taught: [Bool; 8]) {
  var examples = List<Example>()
  for at, is_taught in are_taught {
    if is_taught { examples.push(marked(taught_formats[at], :length)) }
  }

  lesson = Lesson(examples)
  simplest = lesson.patterns.first() else return
  for (plain, doubtful) in [("M8x1", "L=1 250"), ("L=1", "M8x1/2"), ("1 LONG", "L=1 yd")] {
    for text in ["STUD {plain} ZN {doubtful} ZN", "STUD {doubtful} ZN {plain} ZN"] {
      description = Description(text)
      finds_doubtful = simplest.rules.any(rule => {
        rule.choose(description, simplest.conventions.value) is :measure(measure)
          and description.doubted_at(measure.at) is not none
      })

      if finds_doubtful { expect (text, says(lesson, text)) == (text, "disputed") }
    }
  }
}

// These also rule out the rules that go by another number's unit, so only a doubt can hold up a
// length.
fn by_label_alone(label: Str = "L=") -> List<Example> {
  (loosely_labeled + ["L=<9> 3m", "1m 2m L=<9> 3m 4m", "4m 5 L=<9>"]).map(
    text => marked(text.replace("L=", label), :length)
  )
}

test "an M after a number is meters, unless it may be the first letter of an abbreviation" {
  lesson = Lesson(by_label_alone())
  (start, sign) =
    (each("12M", "12 M", "12m", "12\u{a0}m"), each("/", "-", ".", "–", " / ", ",", " "))
  for letter in "FMSfmsAaLlRrÉ".chars {
    for rest in ["", ".", " BRASS", ")", "/F", " 8", "8", "S", "OLL", "é"] {
      text = "ROD L={start}{sign}{letter}{rest}"
      is_abbreviation = sign is "/" | "-" | "." | "–"
        and letter.lower_ascii() is 'f' | 'm' | 's'
        and rest is not "8" | "S" | "OLL" | "é"
      expect "{text}: {says(lesson, text)}"
        == "{text}: {if is_abbreviation { "disputed" } else { "12000 mm" }}"
    }
  }
}

// Each size has a word for each doubt that a person has about its marked number. Whichever of them
// has been chosen, another is filled in just when it has no doubt that the chosen one lacked.
fn expect_settled_just_by_like(sizes: [(Str, Str)]) {
  for (chosen, settled) in sizes {
    // The second rules out the rules that go by what follows the chosen number.
    examples = ["BAR L={chosen}", "L=<7> AND {chosen.replace("<", "").replace(">", "")}"]
    lesson = Lesson(by_label_alone() + examples.map(text => marked(text, :length)))
    for (size, doubts) in sizes {
      part = marked("ROD L={size}", :length)
      is_settled = doubts.words().all(doubt => settled.words().has(doubt))
      expect "after {chosen}, {size} is {says(lesson, part.description.text)}"
        == "after {chosen}, {size} is {if is_settled { part.value().text('.') } else { "disputed" }}"
    }
  }
}

test "a number before M/F is only like another before the same two letters" {
  expect_settled_just_by_like([
    ("<12> F/F", ""),
    ("<12mm> M/F", ""),
    ("<12> M/F", "mf"),
    ("<25>m-f", "mf"),
    ("<25>-M.F.", "mf"),
    ("<12> M/M", "mm"),
    ("<12> M.S.", "ms"),
    ("<12>M/s", "ms"),
    ("<2> M 316", "spaced-m"),
    ("<2>-M", "hyphened-m"),
  ])
}

test "a number in doubt isn't settled by one that only has the chosen number's value" {
  lesson = taught(:length, ["L=<40>", "7 ROD L=<50> 8", "3 4 D=<20> L=20 M/F 5 6"])
  expect says(lesson, "BAR L=12 M/F") == "disputed"
}

// All of its numbers have one value, so a rule can give an answer from a piece that wasn't chosen.
data TwinPart { endings: [Ending; 3], is_first_chosen: Bool }

table Ending   | written: Str {
  plain        | ""
  abbreviation | " M/F"
  unknown_unit | " mtrs"
}

fn TwinPart.example(self) -> Example {
  (first, last) = if @is_first_chosen { ("<20>", "20") } else { ("20", "<20>") }
  endings = @endings.map(ending => ending.written)
  marked("A {first}{endings[0]} B 20{endings[1]} C {last}{endings[2]}", :length)
}

fn TwinPart.chosen_ending(self) -> Ending {
  @endings[if @is_first_chosen { 0 } else { 2 }]
}

test "whatever the examples are, a number in doubt waits until its like has been chosen" (
  parts: [TwinPart; 3],
) {
  lesson = Lesson(parts.map(part => part.example()))
  for part in parts {
    expect says(lesson, part.example().description.text) == "20 mm"
  }

  for ending in [Ending.abbreviation, :unknown_unit] {
    text = ["A", "B", "C"].map(label => "{label} 7{ending.written}").join(" ")
    expect says(lesson, text) != "7 mm" or parts.any(part => part.chosen_ending() == ending)
  }
}

// A later size in a run, with the sign and the labels that lead to it.
data RunSize { label_before: u8, sign: u8, label: u8, gaps: [Bool; 3], unit: RunUnit }

table RunUnit | written: Str | is_shared: Bool {
  bare        | ""           | false
  millimeters | "mm"         | false
  centimeters | "cm"         | true
  meters      | " m"         | true
  microns     | "µm"         | true
  inches      | `"`          | false
  weight      | " kg"        | false
}

const run_signs = ["x", "X", "×", "*"]
const run_labels = ["", "", "L", "L=", "l: ", "Ø", "⌀", "ØD=", "LG.", "DIA", "Länge", "WALL="]
const trailing_labels = ["", "", "", "D", "OD", "Ø", "DIA."]

fn RunSize.text(self, is_after_unit: Bool) -> Text {
  gaps = @gaps.map(has_gap => if has_gap { " " } else { "" })
  trailing = if is_after_unit { "" } else { trailing_labels[@label_before % trailing_labels.size] }
  sign = run_signs[@sign % run_signs.size]
  label = run_labels[@label % run_labels.size]
  "{gaps[0]}{trailing}{gaps[0]}{sign}{gaps[1]}{label}{gaps[2]}50{@unit.written}"
}

test "the first size of any run waits just if the next unit is metric, and isn't mm" (
  later: [RunSize; 3],
) {
  lesson = Lesson(by_label_alone("Q~"))
  var text = "ROD Q~3", next_unit = RunUnit.bare

  // With no letter before them, as in 3*50", inches put the first size in doubt too.
  is_beside_inches =
    later[0].unit is :inches and not later[0].text(false).chars.any(unicode.is_letter)
  for size in later {
    text.add(size.text(next_unit is not :bare))
    if next_unit is :bare { next_unit = size.unit }
    expect "{text}: {says(lesson, text)}"
      == "{text}: {if next_unit.is_shared or is_beside_inches { "disputed" } else { "3 mm" }}"
  }
}

test "a word with an x in it doesn't join sizes" {
  between = each("BOX", "HEX", "INOX", "MAX.", "XLPE", "PVC", "x 2 PCS", "x 2,", "LONG FLEX PIPE x")
  expect says(Lesson(by_label_alone()), "ROD L=3 {between} 50cm") == "3 mm"
}

test "a size in a run is like another that may share the same unit" {
  expect_settled_just_by_like([
    ("<3>x50mm", ""),
    ("<3>x2mmx50cm", ""),
    ("<3>x50cm", "cm"),
    ("<4> * 2 * 30 CM", "cm"),
    ("<5>×Ø2xH20cmx3m", "cm"),
    ("<6>x50cmL", "cm"),
    ("<3>x2x6m", "m"),
    ("<3>x50 mxLG.50", "m"),
    ("<3>x50 M8", ""),
    ("<3>x50 M/F", ""),
    ("<3>x6 mtrs", "mtrs"),
    ("<3>-6m", "range"),
  ])
}

test "one doubt doesn't hide another" {
  lesson =
    taught(:length, ["<40> x 5 LONG 7m", "1 2 D=<50> x 6 LONG", "4 5 6 PIN 1/<2> x 7 LONG 8 9"])
  expect says(lesson, "PIN 1/2 x 7 LONG") == "2 mm"
  expect says(lesson, "PIN 1/2 x 7cm LONG") == "disputed"
}

test "a fraction with no mark is still in doubt after a decimal comma" {
  expect says(Lesson(by_label_alone()), "ROD L=,{each("3/4", "1 1/2")}") == "disputed"
}

test "a number after a space and a comma waits until one like it has been chosen" {
  examples = ["ROD <2m>", "<3m> BAR 8", "7 8 PIN,<4m> 5 6 7"].map(text => marked(text, :length))
  space = each(" ", "  ", "\u{a0}", "\t")
  for before in ["ROD", "ROD 8", "ROD L=", "ROD 8 x"] {
    text = "{before}{space},5m"
    expect says(Lesson(examples), text) == "disputed"
    expect says(Lesson(examples), "{before}{space}, 5m") == "5000 mm"
    expect says(Lesson(examples + [marked("2 3 4 BAR ,<6m>", :length)]), text) == "5000 mm"
  }
}

// Whatever isn't a letter or a digit may join a number to a size in inches.
test "a number with no unit is never filled in if only signs part it from inches" (
  drawn: [Char; 2],
  ascii: [u8; 2],
  gaps: [Bool; 2],
) {
  lesson = Lesson(by_label_alone("Q~"))
  (left, right) = (if gaps[0] { " " } else { "" }, if gaps[1] { " " } else { "" })
  signs = (drawn[..] + ascii.map(byte => Char(byte % 128))).filter(unicode.is_punctuation_or_symbol)
  for link in signs.map(sign => "{sign}") + [signs.map(sign => "{sign}").join(" "), "to", "TO"] {
    for size in inch_sizes {
      text = "ROD Q~7{left}{link}{right}{size}"

      // In .1 1/2" the sign is a decimal point, and another number stands between.
      has_whole_part = size.starts_with("1") and not size.starts_with("1/")
      if has_whole_part and text.ends_with(".{size}") { continue }
      expect "{text}: {says(lesson, text)}" != "{text}: 7 mm"
    }
  }
}

test "nor is one that follows inches, but a unit or another word clears it on either side" {
  size = inch_sizes[each(0..inch_sizes.size)]
  last = taught(:length, ["<40> LONG", "7 x 8 <2m> LONG 9 9 9", "3m 4m 5m BAR (<50> LONG 6m 7m"])
  for link in [" ", " - ", "+", " (", " to "] {
    expect says(last, "{size}{link}7 LONG") == "disputed"
    expect says(last, "{size}{link}7mm LONG") == "7 mm"
    expect says(Lesson(by_label_alone()), "L=7mm{link}{size}") == "7 mm"
  }

  for link in [" THREAD ", " x ", " to fit ", " - NPT - "] {
    expect says(last, "{size}{link}7 LONG") == "7 mm"
    expect says(Lesson(by_label_alone()), "L=7{link}{size}") == "7 mm"
  }
}

test "a number beside inches is only like another with the same signs or word between" {
  expect_settled_just_by_like([
    (`<20> THREAD 1/2"`, ""),
    (`<20> - 1/2"`, "hyphen"),
    (`<1> – ½"`, "hyphen"),
    (`<1>-2 in`, "hyphen"),
    (`<20> (1/2")`, "bracket"),
    (`<25>(¾")`, "bracket"),
    (`<20> - (1/2")`, "both"),
    (`<1>+1/2"`, "plus"),
    (`<1> to 2"`, "to"),
    (`<3>TO½"`, "to"),
    (`<1> ¹/₂"`, "spaces"),
    (`<40> 2"`, "spaces"),
  ])
}
