// When a field is `absent`, and when it has to be asked about.
import ./choice { Choice, Measure }
import ./findings { Findings, Outcome }
import ./helpers { cells, confirmed, inch_sizes, marked, summary, unanswered, workbook_of }

// What becomes of a description after the examples have been confirmed.
fn outcome_after(field: Field, examples: [Example], description: Description) -> Outcome {
  descriptions = examples.map(example => example.description) + [description]
  answers: List<Choice?> = examples.map(example => some(example.choice)) + [none]
  Findings(field, Frozen.of(descriptions), answers).outcome(examples.size)
}

// What becomes of the field in `text`, once it's confirmed that each of `empty` doesn't give it.
// For a size, the text's words have been seen too, so that its numbers decide.
fn after_nothing(field: Field, empty: [Str], text: Str) -> Outcome {
  description = Description(text)
  var examples = empty.map(example => marked(example, field))
  for at, piece in description.pieces {
    if piece.kind is not :word or not field.is_length { continue }
    examples.push(
      marked(piece.key + if description.continues_code(at + 1) { "1kg" } else { "" }, field)
    )
  }

  outcome_after(field, examples, description)
}

// ---- Numbers ----

test "a metric part that has no length still makes its like absent" {
  book = workbook_of(["HEX NUT M10 STEEL"], confirmed("HEX NUT M[8] (STEEL)"))
  expect Field.all.flat_map(field => cells(book, field)) == ["10 filled", "absent", "STEEL filled"]
}

test "a field is absent only if nothing new in the description could be it" {
  var lengths = unanswered(:length, ["NUT M8", "NUT M10", "WING NUT M10", "NUT M8/40"])
  lengths.set_answer(0, Choice.nothing)
  expect summary(lengths) == "confirmed nothing, absent, not_found, not_found"

  var materials = unanswered(:material, ["HEX NUT M8", "NUT M10", "NUT M8 BRASS"])
  materials.set_answer(0, Choice.nothing)
  expect summary(materials) == "confirmed nothing, absent, not_found"
}

test "turning down D= says nothing about L=, whatever the sign is" {
  sign = each("=", ":", ".", " = ", ".: ", "-", "/", "(", "~", "_", " ", "")
  nut = "NUT D{sign}8 A2"
  expect after_nothing(:length, [nut], "PIN D{sign}8 L{sign}40 A2") == :review(:not_found)
  expect after_nothing(:length, [nut], "PIN L{sign}40 A2") == :review(:not_found)
  expect after_nothing(:length, [nut], "WING NUT D{sign}10 A4") == :absent
}

test "one number that's turned down doesn't speak for two" {
  (short, long) = each(
    ("NUT M8x1", "BOLT M8x1x40"),
    ("NUT/8/A2", "PIN/8/40/A2"),
    ("8 NUT", "8 40 PIN"),
    ("DIN 934 8", "DIN 933 8 40"),
  )
  expect after_nothing(:length, [short, short.replace("8", "6")], long) == :review(:not_found)
  expect after_nothing(:length, [long.replace("PIN", "NUT")], short) == :absent
}

test "no field is absent from a description that has one more number than the example" {
  (field, more) = (each(Field.all), each(" 13", "/13", "x13", " L=13", " 13mm"))
  example = "NUT 8{more.repeat(each(0..4))}"
  expect after_nothing(field, [example], "{example}{more}") == :review(:not_found)
  expect after_nothing(field, ["{example}{more}"], example) == :absent
}

test "no length for a hose of 12mm doesn't lose the length of a hose of 5m" {
  book = workbook_of(["HOSE 5m PVC", "HOSE 19mm PVC"], confirmed("HOSE [12mm] (PVC)"))
  expect cells(book, :length) == ["review", "absent"]
}

test "a weight or an angle says nothing about its own place, but the rest of its part does" {
  var lengths = unanswered(:length, ["ELBOW 90° Ø32", "ELBOW 45° Ø40", "ELBOW Ø40", "ELBOW 90 Ø40"])
  lengths.set_answer(0, Choice.nothing)
  expect summary(lengths) == "confirmed nothing, absent, absent, not_found"
}

test "a number that's in doubt is turned down only by one with the same doubt" {
  expect after_nothing(:length, ["HOSE 12"], "HOSE 5 mtrs") == :review(:not_found)
  expect after_nothing(:length, ["NUT M8 100 PCS"], "NUT M10 200 PCS") == :absent
  expect after_nothing(:diameter, ["PIPE G3/4 L=2m"], "PIPE G3/4 L=5m") == :absent
}

// ---- Words and materials ----

test "no length for a hex nut doesn't lose the length of a coupling nut" {
  book = workbook_of(
    [
      "COUPLING NUT M8x24 A2",
      "HEX BOLT M8x40 A2",
      "HEX NUT M12x1,5 A2",
      "hex nut M10x1 A2",
      "SPACER",
    ],
    confirmed("HEX NUT M[8]x1 (A2)"),
  )
  expect cells(book, :length) == ["review", "review", "absent", "absent", "absent"]
  expect book.next_question(Set()) is not none
}

test "a size is absent only if each word was in some part that lacks it" {
  rods = workbook_of(["ROD 40 LONG STEEL", "ROD 10 DIA STEEL"], confirmed("ROD [8] DIA (STEEL)"))
  expect cells(rods, :length) == ["review", "absent"]

  nuts = workbook_of(
    ["WING NUT M10 STEEL", "CAP NUT M10 STEEL"],
    confirmed("HEX NUT M[8] (STEEL)") + confirmed("WING NUT M[6] (BRASS)"),
  )
  expect cells(nuts, :length) == ["absent", "review"]
}

test "words compare for a size as they do for a material, wherever they stand" {
  (field, example) = (each(Field.all), "Mütze A2 8")
  (text, is_absent) = each(
    ("MÜTZE A4 10", true),
    ("A4 10 MÜTZE", true),
    ("MÜTZE A4 10 LONG", false),
    ("MÜTZE A4 10 A", false),
  )
  expect (outcome_after(field, [marked(example, field)], Description(text)) is :absent) == is_absent
}

test "a material that's a code or a number isn't absent because its letters were seen" {
  (bare, with_material) = each(
    ("WASHER DIN 125 A M8", "WASHER DIN 125 A M8 A2"),
    ("WASHER A 8", "WASHER A2"),
    ("NUT M8", "NUT M8 316"),
    ("NUT M8", "NUT M8 (1.4301)"),
  )
  expect after_nothing(:material, [bare], with_material) == :review(:not_found)
  expect after_nothing(:material, [bare], bare.replace("8", "10")) == :absent
}

test "no material for a nut doesn't lose the 316 after its other numbers" {
  book = workbook_of(["NUT M8 13 316", "NUT M10 17"], confirmed("NUT M[8] 13"))
  expect cells(book, :material) == ["review", "absent"]
}

// ---- Parts in inches, and those that may be ----

const screws: List<Text> = [
  `WOOD SCREW 4x2" STEEL`,
  "WOOD SCREW 4x40 STEEL",
  "WOOD SCREW 5x30 STEEL",
]

test "a length in inches doesn't make the metric lengths absent" {
  in_inches = confirmed(`WOOD SCREW [4]x2" (STEEL)`)
  book = workbook_of(screws, in_inches)
  expect cells(book, :length) == ["confirmed", "review", "review"]
  expect book.next_question(Set()) is some(id) and id != book.row_parts[0]

  later = workbook_of(
    screws + [`WOOD SCREW 5x3" STEEL`],
    in_inches + confirmed(`WOOD SCREW [4]x{40} (STEEL)`),
  )
  expect cells(later, :length) == ["confirmed", "40 confirmed", "30 filled", "absent"]
}

test "a diameter in inches doesn't make the metric diameters absent" {
  book = workbook_of(
    [`HOSE 1/2" 15m PVC`, "HOSE 12mm 5m PVC", "HOSE 19mm 25m PVC"],
    confirmed(`HOSE 1/2" {15m} (PVC)`),
  )
  expect cells(book, :diameter) == ["confirmed", "review", "review"]
  expect book.next_question(Set()) is not none
}

test "the other numbers of parts in inches make no metric length absent" {
  book = workbook_of(
    ["WOOD SCREW 10x40 BRASS"],
    confirmed(`COACH SCREW [10]x3/4" (BRASS) BOX 200`)
      + confirmed(`WOOD SCREW [8]x1-1/4" (BRASS) BOX 200`)
      + confirmed(`WOOD SCREW [4]x{20} (STEEL)`),
  )
  expect cells(book, :length) == ["review"] or cells(book, :length) == ["40 filled"]
}

test "an inch mark after a space doesn't make the metric lengths absent" {
  book = workbook_of(["SCREW 4x40 A2"], confirmed(`SCREW [4]x2 " (A2)`))
  expect cells(book, :length) == ["review"]
}

test "a fraction with no mark doesn't make the metric lengths absent" {
  book = workbook_of(["SCREW 4x40 A2"], confirmed("SCREW [4]x3/4 (A2)"))
  expect cells(book, :length) == ["review"]
}

test "an answer for a part that only may be in inches makes no metric size absent" {
  pipes = workbook_of(["PIPE PVC 25"], confirmed(`PIPE 3/4 (PVC) {2000}`))
  expect cells(pipes, :diameter) == ["review"]

  ropes = workbook_of(["ROPE 500 PP"], confirmed("ROPE [8] (PP) 10 yd"))
  expect cells(ropes, :length) == ["review"]
}

test "what only may be in inches speaks for no metric part, and what's metric still does" {
  field = each(Field.diameter, Field.length)
  for size in ["3/4", "1 1/2", "10 yd", "10 yards", "2 ins", "2FTLG", "2INNPT", `2 "NPT 3 "`] {
    expect (size, after_nothing(field, ["ROPE 8 PP {size}"], "ROPE 500 PP"))
      == (size, :review(:not_found))
  }

  for size in ["3/4 mm", "10 mtrs", "10 INOX", "1 250"] {
    expect (size, after_nothing(field, ["ROPE 8 PP {size}"], "ROPE 500 PP")) == (size, :absent)
  }
}

// In these, $D and $L are the diameter and the length.
const formats = [
  "SCREW $Dx$L STEEL",
  "SCREW $Dx$L BOX 200",
  "SCREW $D x $L x 100",
  "SCREW $D",
  "PLATE $Dx20x$L",
  "PLATE $Dx$Lx5",
  "PIPE D=$D L=$L",
  "PIPE L=$L D=$D",
  "PIPE $L LONG D=$D",
  "HOSE $D 15m",
  "HOSE $D",
  "HOSE 15m $D",
  "ELBOW 90° Ø$D",
]

// The true example, with each size in inches if it's given, and else in mm.
fn true_example(format: Str, field: Field, diameter: Str?, length: Str?) -> Example {
  metric = if field is :diameter { ("<12>", "40") } else { ("12", "<40>") }
  marked(format.replace("$D", diameter else metric.0).replace("$L", length else metric.1), field)
}

test "true answers for parts in inches never make a metric size absent" {
  (field, inches) = (each(Field.diameter, Field.length), inch_sizes[each(0..inch_sizes.size)])
  var parts = List<Example>()
  for format in formats {
    for diameter in [none, some(inches)] {
      for length in [none, some(inches)] {
        parts.push_unique(true_example(format, field, diameter, length))
      }
    }
  }

  descriptions = Frozen.of(parts.map(part => part.description))
  answers = parts.map(part => {
    is_in_inches = part.description.text.contains(inches)
    if is_in_inches and part.choice is :nothing { some(part.choice) } else { none }
  })

  findings = Findings(field, descriptions, answers)
  lost = List
    .filled_by(parts.size, at => at)
    .filter(at => parts[at].choice is not :nothing and findings.outcome(at) is :absent)
  expect lost.map(at => parts[at].description.text) == []
}

// A part such as "HOSE 12mm 5m", made from so few words that parts are often alike.
data DrawnPart { is_hose: Bool, first: DrawnSize, second: DrawnSize?, answer: DrawnAnswer }
type DrawnAnswer = nothing | first | second

table DrawnSize | written: Str | is_in_inches: Bool {
  bare          | "40"         | false
  millimeters   | "12mm"       | false
  meters        | "5m"         | false
  angle         | "90°"        | false
  inches        | `2"`         | true
  sign          | `¾"`         | true
}

fn DrawnPart.is_in_inches(self) -> Bool { @first.is_in_inches or @second?.is_in_inches == true }

fn DrawnPart.example(self) -> Example {
  name = if @is_hose { "HOSE" } else { "TUBE" }
  description = Description("{name} {@first.written} x {@second?.written else ""}")
  at = match @answer {
    :nothing => 0
    :first => 1
    :second => description.pieces.size - 1
  }

  :number(number) = description.pieces[at].kind
    else return Example { description, choice: :nothing }
  Example { description, choice: :measure(Measure { at, unit: number.unit else :mm }) }
}

test "a metric part's size that's absent stays so without the answers for parts in inches" (
  answered: [DrawnPart; 4],
) {
  all = answered.map(part => part.example())
  metric = answered.filter(part => not part.is_in_inches()).map(part => part.example())
  for name in ["HOSE", "TUBE"] {
    for sizes in ["30 x", "19mm x", "2m x", "19mm x 2m", "2m x 19mm", "45° x 30", "45° x 19mm"] {
      description = Description("{name} {sizes}")
      if outcome_after(:diameter, all, description) is :absent {
        expect outcome_after(:diameter, metric, description) is :absent
      }
    }
  }
}

test "a size isn't absent because a part in inches ruled out the pattern that finds it" {
  examples = ["TUBE <12mm> 5m", "HOSE 5m", `PIPE 1/2" 500mm`].map(text => marked(text, :diameter))
  expect outcome_after(:diameter, examples, Description("HOSE 19mm")) == :review(:not_found)
}

test "a part in inches speaks for those that have the same numbers in the same places" {
  var lengths = unanswered(:length, [
    `SCREW 4x2" STEEL`,
    `BIG SCREW 5x1½" BRASS`,
    `SCREW 5x3/4"`,
    `SCREW 3"`,
    "SCREW",
    `SCREW 1/4"x40`,
    "SCREW 4",
    `BIG BRASS ½"`,
  ])
  lengths.set_answer(0, Choice.nothing)
  expect lengths.outcome(1) == :review(:not_found)
  lengths.set_answer(7, Choice.nothing)
  expect summary(lengths)
    == "confirmed nothing, absent, absent, absent, absent, not_found, not_found, confirmed nothing"

  var diameters = unanswered(:diameter, [
    `PIPE 1/2" L=2m`,
    `PIPE 3/4" L=5m`,
    `PIPE 1/2" D=1m`,
    `PIPE 1/2" L=20mm`,
    "D",
  ])
  for part in [0, 4] { diameters.set_answer(part, Choice.nothing) }
  expect summary(diameters) == "confirmed nothing, absent, not_found, not_found, confirmed nothing"
}

test "a part in inches doesn't stop metric parts from being absent, or speak less for a material" {
  var lengths = unanswered(:length, [`NUT 1/2"`, "NUT M8", "NUT M10"])
  for part in 0..2 { lengths.set_answer(part, Choice.nothing) }
  expect summary(lengths) == "confirmed nothing, confirmed nothing, absent"

  var materials = unanswered(:material, [`NUT 1/2"`, "NUT 8"])
  materials.set_answer(0, Choice.nothing)
  expect summary(materials) == "confirmed nothing, absent"
}

test "a word counts from any part that lacks the size, but from one in inches only for its like" {
  (other, text, outcome) = each(
    ("WING", "WING NUT M10", Outcome.absent),
    ("WING 1 2 L=<5m> 3 4", "WING NUT M10", Outcome.review(:not_found)),
    (`WING 2"`, "WING NUT M10", Outcome.review(:not_found)),
    (`WING NUT M8 x 2"`, `WING NUT M10 x 3"`, Outcome.absent),
  )
  examples = ["NUT M8", other].map(example => marked(example, :length))
  expect outcome_after(:length, examples, Description(text)) == outcome
}
