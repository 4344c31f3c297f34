import io
import system { FakeDisk }
import ./helpers { marked }

with Fs, Disk, FileInfo, FileControl = FakeDisk.new()

const rod = "Röhre 1,250 x 4 cm, cast iron"

fn rod_answer(field: Field, choice: Choice) -> Answer {
  Answer { group: "rods", description: rod, field, choice }
}

fn some_answers() -> List<Answer> {
  [
    rod_answer(:length, marked("Röhre <1,250> x 4 cm, cast iron", :length, :dm, true).choice),
    rod_answer(:material, marked("Röhre 1,250 x 4 cm, <cast iron>", :material).choice),
    rod_answer(:diameter, :nothing),
  ]
}

test "answers are read back as they were saved" {
  var (file, none_yet) = AnswerFile.open("answers.json")
  expect none_yet == Contents {}
  file.save([], [])
  file.save(some_answers(), [])
  expect AnswerFile.open("answers.json").1 == Contents { answers: some_answers() }
}

test "splits are read back as they were saved, in their order" (splits: List<Split>) {
  expect decode(encode(some_answers(), splits)) == Contents { answers: some_answers(), splits }
}

test "a file from before there were splits has none" {
  earlier =
    `{"answers": [{"group": "rods", "description": "ROD", "field": "length", "pick": null}]}`
  expect decode(earlier) == Contents {
    answers: [Answer { group: "rods", description: "ROD", field: :length, choice: :nothing }],
  }
}

test "one session can't overwrite another's answers" {
  var first = AnswerFile.open("answers.json").0, second = AnswerFile.open("answers.json").0
  first.save(some_answers(), [])
  expect second.save([], []) fails io.Error { reason: :changed, .. }
  expect AnswerFile.open("answers.json").1.answers == some_answers()
}

test "a pick is accepted only if it's a valid choice" (
  field: Field,
  start: u8,
  end: u8,
  unit: Unit?,
) {
  pick = Pick { start: start % 32, end: end % 32, unit }
  saved = Saved { answers: [SavedAnswer { group: "rods", description: rod, field, pick }] }
  Contents { answers, .. } = decode(json.encode(saved)) catch BadAnswer(_) { return }
  expect answers[0].choice.is_valid(field, Description(rod))
  expect decode(encode(answers, [])).answers == answers
}

test "a damaged file is refused" {
  expect decode("[]") fails json.Error { .. }
  expect decode(encode(some_answers(), []).replace("cast iron", "tin")) fails BadAnswer {
    number: 2,
  }
}

// ---- Picks that earlier versions saved (earlier_readings.stet) ----

fn decoded_pick(text: Str, field: Field, pick: Pick) -> List<Answer> {
  decode(json.encode(Saved {
    answers: [SavedAnswer { group: "", description: text, field, pick }],
  })).answers
}

test "only a measure of a part of an inch size is dropped" {
  text = each(`A2 1/2"`, `A2½"`, "A2-inch", "A2/3-inch")
  two = Pick { start: 1, end: 2, unit: :mm }
  expect decoded_pick(text, each(Field.diameter, Field.length), two).is_empty()
  material = decoded_pick(text, :material, Pick { start: 0, end: 2 })
  expect material[0].choice.value(Description(text)) == :words("A2")
  expect decoded_pick(text, :material, two) fails BadAnswer { number: 1 }
  expect decoded_pick(`A2"`, :length, Pick { ..two, end: 3 }) fails BadAnswer { number: 1 }
}

test "a number that was saved without the unit before its x is dropped" {
  two = Pick { start: 0, end: 1, unit: :mm }
  text = each("2inxL=3", "2-inchxL=3", "1/2inxL=3", `2cmx½"`, "2 cmxØ 3")
  expect decoded_pick(text, :diameter, two).is_empty()
  expect decoded_pick(each("2cmx3", "2cm XL", "2cm"), :diameter, two) fails BadAnswer { number: 1 }
}

test "a size that took the M of an abbreviation for meters is dropped, but a material isn't" {
  (text, end) = each(("12 M/F", 4), ("12m-f", 3), ("12 M.S. 5", 4))
  meters = Pick { start: 0, end, unit: :m }
  expect decoded_pick(text, each(Field.diameter, Field.length), meters).is_empty()
  material = decoded_pick(text, :material, Pick { start: 0, end })
  expect material[0].choice.value(Description(text)) == :words(text[..end])
  expect decoded_pick(text, :length, Pick { ..meters, end: 2 }).size == 1
  expect decoded_pick(text, :length, Pick { ..meters, unit: :mm }) fails BadAnswer { number: 1 }
}

test "a size that left out its decimal comma is dropped, but a material after one isn't" {
  text = each("L=,316 A", "8x,316 A", "Ø,316 A")
  digits = Pick { start: 3, end: 6 }
  expect decoded_pick(text, each(Field.diameter, Field.length), Pick { ..digits, unit: :mm })
    .is_empty()
  material = decoded_pick(text, :material, digits)
  expect material[0].choice.value(Description(text)) == :words("316")
  expect decode(encode(material, [])).answers == material
  expect decoded_pick(text, :material, Pick { start: 0, end: 3 }).is_empty()
  expect decoded_pick("L ,316", :length, Pick { ..digits, unit: :mm }).size == 1
}
