import io
import system { FakeDisk }
import ./helpers { marked }

with Fs, Disk, FileInfo, FileControl = FakeDisk.new()

const rod = "Röhre 1,250 x 4 cm, cast iron"

fn rod_answer(field: Field, choice: Choice) -> Answer {
  Answer { group: "rods", description: rod, field, choice }
}

fn some_answers() -> List<Answer> {
  [
    rod_answer(:length, marked("Röhre <1,250> x 4 cm, cast iron", :length, :dm, true).choice),
    rod_answer(:material, marked("Röhre 1,250 x 4 cm, <cast iron>", :material).choice),
    rod_answer(:diameter, :nothing),
  ]
}

test "answers are read back as they were saved" {
  var (file, none_yet) = AnswerFile.open("answers.json")
  expect none_yet.is_empty()
  file.save([])
  file.save(some_answers())
  expect AnswerFile.open("answers.json").1 == some_answers()
}

test "one session can't overwrite another's answers" {
  var first = AnswerFile.open("answers.json").0, second = AnswerFile.open("answers.json").0
  first.save(some_answers())
  expect second.save([]) fails io.Error { reason: :changed, .. }
  expect AnswerFile.open("answers.json").1 == some_answers()
}

test "a pick is accepted only if it's a valid choice" (
  field: Field,
  start: u8,
  end: u8,
  unit: Unit?,
) {
  pick = Pick { start: start % 32, end: end % 32, unit }
  saved = Saved { answers: [SavedAnswer { group: "rods", description: rod, field, pick }] }
  answers = decode(json.encode(saved)) catch BadAnswer(_) { return }
  expect answers[0].choice.is_valid(field, Description(rod))
  expect decode(encode(answers)) == answers
}

test "a damaged file is refused" {
  expect decode("[]") fails json.Error { .. }
  expect decode(encode(some_answers()).replace("cast iron", "tin")) fails BadAnswer { number: 2 }
}
