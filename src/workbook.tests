import random
import ./helpers { marked, workbook_of }
import ./search { Example }

const headings = "group;description;diameter;material"

fn Workbook.asks(self, skipped: [PartId] = []) -> Text {
  copy @description(@next_question(Set.of(skipped)) else return "nothing").text
}

fn Workbook.teach(edit self, row: Size, text: Str) {
  @set_answer(@row_parts[row], :length, marked(text, :length).choice)
}

test "the commonest layout is asked first, and then a disagreement before a new group" {
  var book = workbook_of(
    [
      "a;ROD 5;1;x", "a;ROD 6;1;x", "b;PIN 4x9 A2;1;x", "b;PIN 8x40;1;x", "b;PIN 6x20;1;x",
      "b;PIN 5x9;1;x",
    ],
    headings: headings,
  )
  expect book.asks() == "PIN 8x40"
  book.teach(3, "PIN 8x<40>")
  expect book.asks() == "PIN 4x9 A2"
  expect book.tally() == Tally { settled: 3, disputed: 1, other: 2 }
  expect book.asks(skipped: [book.row_parts[2]]) == "ROD 5"
}

test "an example teaches only its own group" {
  var book = workbook_of(["a;PIN 8x40;;", "b;PIN 8x40;;"], headings: headings)
  book.teach(0, "PIN 8x<40>")
  expect book.outcome(book.row_parts[1], :length) is :review(:untaught)
}

test "rows with the same description are one question, and a blank one is none" {
  var book = workbook_of(["a;PIN 8x40;8;steel", "a;;;", "a;PIN 8x40;8;steel"], headings: headings)
  book.teach(0, "PIN 8x<40>")
  expect book.asks() == "nothing" and book.tally() == Tally { settled: 2, other: 3 }
}

test "answers carry over to another catalog" {
  var book = workbook_of(["a;PIN 8x40;8;steel"], headings: headings)
  book.teach(0, "PIN 8x<40>")
  later = workbook_of(["a;PIN 6x20;6;steel"], book.answers(), headings)
  expect later.asks() == "nothing" and later.answers() == book.answers()
}

// Each group's formats. $D, $L and $S are the diameter, length and material, and $N is a name.
const formats: List<List<Text>> = [
  ["$N M$Dx$L $S", "DIN 933 $N M$Dx$L $S", "$N,M$D X $L,$S,ZN"],
  ["$N D=$D L=$L $S", "$S $N L=$L D=$D", "$N Ø$Dx$L ($S)"],
  ["$N $D mm x $L m $S", "$N $S $Lm $Dmm"],
  ["$N M$D $S", "$N M$Dx$L $S"],
]

const names = ["BOLT", "HEX SCREW", "PIN", "STUD"]
const materials = ["STEEL", "STAINLESS STEEL", "BRASS", "A2", "PA66"]

// Returns a part's true example for each field.
fn made_up_part(format: Str, edit rng: random.Rng) -> List<Example> {
  name = rng.choice(names) else panic("there are names")
  material = rng.choice(materials) else panic("there are materials")
  diameter = "{2 + rng.below(20)}{if rng.below(3) == 0 { ",5" } else { "" }}"
  length = "{25 + rng.below(200)}"
  slots = [("$D", "$D mm", "$Dmm"), ("$L", "$L m", "$Lm"), ("$S", "$S", "$S")]
  Field.all.map(field => {
    (bare, spaced, joined) = slots[Int(field)]
    slot = if format.contains(spaced) {
      spaced
    } else if format.contains(joined) {
      joined
    } else {
      bare
    }

    text = format.replace(slot, "<{slot}>")
    marked(
      text
        .replace("$D", diameter)
        .replace("$L", length)
        .replace("$S", material)
        .replace("$N", name),
      field,
    )
  })
}

// Answers every question truly, checks every field, and returns how many questions there were.
fn work_through(group_formats: [Text], seed: u64, size: Size) -> Int {
  var rng = random.new(seed), truth = Map<Text, List<Example>>()
  for _ in 0..size {
    part = made_up_part(rng.choice(group_formats) else panic("there are formats"), edit rng)
    truth[part[0].description.text] = part
  }

  var book = workbook_of(truth.keys()), questions = 0
  while book.next_question(Set()) is some(id) {
    questions += 1
    examples = truth.get(book.description(id).text) else panic("it's in the catalog")
    for field in Field.all { book.set_answer(id, field, examples[Int(field)].choice) }
  }

  for id in book.ids {
    examples = truth.get(book.description(id).text) else panic("it's in the catalog")
    for field in Field.all {
      value = examples[Int(field)].value()
      expect book.outcome(id, field) == :confirmed(value)
        or book.outcome(id, field) == if value is :nothing { :absent } else { :filled(value) }
    }
  }

  questions
}

test "a few answers fill in every part correctly" {
  set_time_limit(120s)
  group_formats = formats[each(0..formats.size)]

  // A name that stands just after a material is asked about once more.
  extra = if group_formats.any(format => format.contains("$S $N")) { names.size } else { 0 }
  expect work_through(group_formats, each(1, 2), 300) <= 12 + extra
}

// Each of the four names may be asked about once with inches first, and once with inches second.
test "parts in inches don't take a question each" {
  set_time_limit(120s)
  mixed: List<Text> = ["$N $Dx$L $S", `$N $Dx2" $S`, `$N $Dx1-1/4" $S`, `$N 1½"x$L $S`]
  expect work_through(mixed, each(1, 2), 300) <= 16
}

const by_pin = Split { group: "a", word: "pin" }

test "a split's groups don't teach each other, until it's removed" {
  var book =
    workbook_of(["a;PIN 8x40;;", "a;ROD 6x20;;", "a;PIN 5x9;;", "b;PIN 5x9;;"], headings: headings)
  book.teach(0, "PIN 8x<40>")
  whole = copy book
  book.set_splits([by_pin])
  expect book.row_parts.map(id => book.group_name(id)) == ["a / pin", "a", "a / pin", "b"]
  expect book.outcome(book.row_parts[1], :length) is :review(:untaught)
  expect book.outcome(book.row_parts[2], :length) is :filled(_)
  expect book.answers() == whole.answers()
  book.set_splits([])
  expect book == whole
}

test "the commonest layout is counted in each of a split's groups" {
  var book =
    workbook_of(["a;ROD 5;;", "a;PIN 4x9 A2;;", "a;PIN 8x40;;", "a;PIN 6x20;;"], headings: headings)
  book.set_splits([by_pin])
  expect book.asks() == "PIN 8x40"
}
