// What tests share. A test marks a choice in a description, as in "BOLT M<8>x40", or draws one.
import csv
import random
import ./catalog { Catalog }
import ./choice { Choice, Field, Measure, Span }
import ./description { Description }
import ./export { to_csv }
import ./findings { Findings }
import ./lesson { Lesson }
import ./search { Example }
import ./units { Unit }
import ./workbook { Answer, Workbook }

// A number with no unit is in `bare_unit`. With no marks, the choice is nothing.
pub fn marked(
  text: Str,
  field: Field,
  bare_unit: Unit = :mm,
  is_in_thousands: Bool = false,
) -> Example {
  description = Description(text.replace("<", "").replace(">", ""))
  start = text.find('<') else return Example { description, choice: :nothing }
  end = (text.find('>') else panic("the marks come in pairs")) - 1
  first =
    description.pieces.find_where(piece => piece.start == start) else panic("no piece starts there")
  last = description.pieces.find_where(piece => piece.end == end) else panic("no piece ends there")
  choice: Choice = if field.is_length {
    :measure(Measure {
      at: first,
      unit: description.number_at(first).unit else bare_unit,
      is_in_thousands,
    })
  } else {
    :words(Span { first, last })
  }

  Example { description, choice }
}

// Returns any choice that can fill the field.
pub fn random_choice(field: Field, description: Description, edit rng: random.Rng) -> Choice {
  for _ in 0..description.pieces.size * 3 {
    at = rng.below(description.pieces.size)
    choice: Choice = if not field.is_length {
      :words(Span { first: at, last: at + rng.below(3) })
    } else if description.pieces[at].kind is :number(number) {
      unit = number.unit else Unit.all[rng.below(Unit.all.size)]
      :measure(Measure { at, unit, is_in_thousands: rng.below(2) == 0 })
    } else {
      continue
    }

    if choice.is_valid(field, description) {
      return if rng.below(6) == 0 { :nothing } else { choice }
    }
  }

  :nothing
}

pub fn answer(text: Str, field: Field) -> Answer {
  example = marked(text, field)
  Answer { group: "", description: example.description.text, field, choice: example.choice }
}

// Answers all three fields of a part, whose marks are [diameter], {length} and (material).
pub fn confirmed(text: Str) -> List<Answer> {
  marks = [("[", "]"), ("\{", "}"), ("(", ")")]
  Field.all.map(field => {
    var only_this = copy text
    for at, (open, close) in marks {
      (new_open, new_close) = if at == Int(field) { ("<", ">") } else { ("", "") }
      only_this = only_this.replace(open, new_open).replace(close, new_close)
    }

    answer(only_this, field)
  })
}

// Each row has a cell for each of the headings, with semicolons between them. The catalog itself
// has commas, so its export has decimal points.
pub fn workbook_of(
  rows: [Text],
  answers: [Answer] = [],
  headings: Str = "description",
) -> Workbook {
  var writer = csv.Writer.for_programs(',')
  writer.write_row("id;{headings}".split(';').map(cell => copy cell))
  for row in rows {
    writer.write_row("1;{row}".split(';').map(cell => copy cell))
  }

  Workbook(Catalog.read(writer.take_text()), answers)
}

pub fn taught(field: Field, texts: [Str]) -> Lesson {
  Lesson(texts.map(text => marked(text, field)))
}

// What the lesson makes of a description: a value, "nothing", "disputed" or "no patterns".
pub fn says(lesson: Lesson, text: Str) -> Text {
  match lesson.verdict(Description(text)) {
    :no_patterns => "no patterns"
    :disputed => "disputed"
    :agreed(value) => value.text('.')
  }
}

pub fn unanswered(field: Field, texts: [Str]) -> Findings {
  Findings(field, Frozen.of(texts.map(text => Description(text))), texts.map(_ => none))
}

// Each part's outcome, in a word or two.
pub fn summary(findings: Findings) -> Text {
  List
    .filled_by(findings.answers.size, part => match findings.outcome(part) {
      :confirmed(value) => "confirmed {value.text('.')}"
      :filled(value) => value.text('.')
      :absent => "absent"
      :review(reason) => copy reason.name
    })
    .join(", ")
}

pub fn column(text: Str, name: Str) -> List<Text> {
  separator = csv.guess_separator(text.cut('\n').0)
  var reader = csv.named_reader(text, separator), cells = List<Text>()
  while reader.next() {
    cells.push(reader.get(name) else panic("there's no such column"))
  }

  cells
}

// Each row's exported cell for the field, followed by its status.
pub fn cells(book: Workbook, field: Field) -> List<Text> {
  text = to_csv(book)
  values = column(text, if field.is_length { "{field.name}_mm" } else { copy field.name })
  statuses = column(text, "{field.name}_status")
  List.filled_by(values.size, row => copy "{values[row]} {statuses[row]}".trim())
}

// The field's cell and status for each description, in one group with these answers.
pub fn cells_after(answers: [Answer], field: Field, descriptions: [Text]) -> List<Text> {
  cells(workbook_of(descriptions, answers), field)
}

// ---- Samples ----

pub const nut_catalog = """
  group,description
  nuts,HEX NUT M8x1 A2
  nuts,"HEX NUT M10x1,25 A2"
  nuts,COUPLING NUT M8x24 A2
  nuts,COUPLING NUT M10x30 A2
  nuts,Coupling nut M12x36 A2
  nuts,HEX COUPLING NUT M6x18 A2
  nuts,WING NUT M6 A2
  bolts,COUPLING BOLT M8x40 A2
  """

pub const rod_catalog = """
  description
  ROD Ø8 L=2m BRASS
  ROD Ø12.5 L=750mm BRASS
  ROD Ø6.35 L=1.5m BRASS
  ROD Ø0.5 L=30cm BRASS
  ROD Ø10.500 L=1m BRASS
  """

pub const inch_sizes: List<Text> = [
  `2"`,
  `2 "`,
  "2’’",
  "2 in",
  "2-inch",
  "2 ft",
  "3 ft",
  "2-foot",
  `1/2"`,
  `1/2 "`,
  "1/2-inch",
  `1 1/2"`,
  `1-1/4"`,
  "1-1/4 in",
  "3\u{2044}4\"",
  `½"`,
  `1½"`,
  `1 ½ "`,
  "1-½in",
  "½ inch",
  "1½",
  `¹/₂"`,
  "¹⁵\u{2044}₁₆ in",
  "¹⁵\u{2044}₁₆in",
]

// Lengths in four formats, with two examples of each.
pub const taught_formats: List<Text> = [
  "M8x<40>", "BOLT M6x<20> A2", "D=8 L=<30>", "L=<25> D=4 BRASS", "<50> LONG 7", "ROD 5, <60> LONG",
  "HOSE 12mm <5m>", "<2m> TUBE 8mm",
]

pub fn bolts_and_studs() -> List<Answer> {
  [
    `BOLT M[8]x{40} (A2)`,
    `BOLT M[6]x{20} (A2) BOX 50`,
    `STUD M[8] L={30} (A2)`,
    `STUD L={25} M[10] (A2) BOX 50`,
    `BOLT DIN 933 M[12]x{60} ZN (A2)`,
  ].flat_map(text => confirmed(text))
}
