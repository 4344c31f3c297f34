import random
import ./description { Description }
import ./helpers { answer, random_choice, workbook_of }
import ./splits { Split }
import ./workbook { Answer }

fn offers_at(book: Workbook, row: Size) -> List<Offer> { offers_for(book, book.row_parts[row]) }

fn listed(book: Workbook, row: Size) -> Text {
  offers_at(book, row)
    .map(offer => "{offer.word} {offer.parts}{if offer.is_marked { "*" } else { "" }}")
    .join(", ")
}

test "this part's words come first, then the commonest, then the alphabet" {
  book = workbook_of(["NUT ZINC", "NUT WING wing", "NUT WING CAP", "NUT ÖSE PIN OVAL", "NUT ZINC"])
  expect listed(book, 0) == "zinc 1, wing 2, cap 1, öse 1, oval 1, pin 1"
}

test "a part that has left the catalog counts for as long as its answer does" {
  var book = workbook_of(
    ["HEX NUT M10x1", "CAP NUT M6"],
    [answer("HEX NUT M8x1", :length), answer("COUPLING NUT M8x<24>", :length)],
  )
  expect listed(book, 1) == "hex 2*, coupling 1*, cap 1"
  book.set_answer(book.ids[3], :length, none)
  expect listed(book, 1) == "cap 1, hex 2"
}

test "a word isn't marked if it leaves another field that no pattern fits" {
  book = workbook_of(
    ["NUT M6"],
    [
      answer("HEX NUT M8x1", :length),
      answer("LONG THIN NUT M8x<24>", :length),
      answer("HEX NUT M<8>x1", :diameter),
      answer("THIN NUT M8x1", :diameter),
    ],
  )
  expect listed(book, 0) == "thin 2*, hex 1*, long 1"
}

fn has_unfit_field(book: Workbook) -> Bool {
  book.ids.any(id => Field.all.any(field => {
    lesson = book.findings(id, field).lesson
    lesson.patterns.size == 0 and lesson.examples.size > 0
  }))
}

const slots: List<List<Text>> = [
  ["", "HEX ", "Wing ", "LONG "],
  ["NUT ", "BOLT ", "nut hex "],
  ["M8x1", "M8x24", "8 x 2cm", "L=4cm", `M8x2"`],
  ["", " A2", " BRASS", " RED BRASS"],
]

test "a word's count and mark are what splitting by it shows" (seed: u64) {
  var rng = random.new(seed), descriptions = List<Text>(), answers = List<Answer>()
  for _ in 0..10 {
    descriptions.push_unique(slots.map(texts => copy texts[rng.below(texts.size)]).join(""))
  }

  for description in descriptions.first_items(2 + rng.below(4)) {
    for field in Field.all {
      choice = random_choice(field, Description(description), edit rng)
      if rng.below(3) > 0 {
        answers.push(Answer { group: "", description, field, choice })
      }
    }
  }

  book = workbook_of(descriptions, answers)
  var expected = Set<Offer>()
  for word in ["hex", "wing", "long", "nut", "bolt", "x", "m", "l", "cm", "a", "brass", "red"] {
    after = Workbook(book.catalog, answers, [Split { group: "", word }])
    parts = after.ids.count(id => after.group_name(id) == word)
    is_marked = has_unfit_field(book) and not has_unfit_field(after)
    if 0 < parts < descriptions.size { expected.add(Offer { word, parts, is_marked }) }
  }

  expect Set.of(offers_at(book, 0)) == expected
}
