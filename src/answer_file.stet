// Keeps the editor's answers and splits in a JSON file. Patterns aren't saved, since they follow
// from these. `Saved` is the file's format.
part earlier_readings

import file_changes { Snapshot }
import io
import json { Json }
import ./choice { Choice, Field, Measure, Span }
import ./description { Description }
import ./inches { is_open_inches }
import ./splits { Split }
import ./unit_words { abbreviation_at }
import ./units { Unit }
import ./workbook { Answer }

// `start` and `end` are byte offsets and not positions of pieces, so that a later way of splitting
// descriptions can't silently move a choice.
data Pick { start: Size, end: Size, unit: Unit? = none, is_in_thousands: Bool = false }

// An answer of nothing has no pick. Only a diameter's or a length's pick has a unit.
data SavedAnswer { group: Text, description: Text, field: Field, pick: Pick? = none }
data Saved { answers: List<SavedAnswer>, splits: List<Split> = [] }
Saved is Json { is_saved = true }

pub data BadAnswer { number: Int }

pub BadAnswer is Shown {
  fn text(self) -> LogLine { "answer {@number} doesn't fit its description" }
}

// An answer names the catalog's own group, whatever the splits are.
pub data Contents { answers: List<Answer> = [], splits: List<Split> = [] }

pub type AnswerFile { path: Path, last_seen: Snapshot }

// A file that's missing has no answers yet.
pub fn AnswerFile.open(take path: Path) -> (AnswerFile, Contents) {
  last_seen = file_changes.snapshot(path)
  contents = if last_seen.bytes is some(bytes) { decode(bytes) } else { Contents {} }
  (AnswerFile { path, last_seen }, contents)
}

pub fn AnswerFile.is_at(self, path: Path) -> Bool { io.is_same_file(@path, path) }

// Fails with `changed` instead of overwriting what another session has saved.
pub fn AnswerFile.save(edit self, answers: [Answer], splits: [Split]) {
  text = encode(answers, splits)
  @last_seen.replace_if_unchanged(@path, text)
  @last_seen = Snapshot { bytes: text.into_bytes() }
}

fn encode(answers: [Answer], splits: [Split]) -> Text {
  saved = answers.map(answer => SavedAnswer {
    group: answer.group,
    description: answer.description,
    field: answer.field,
    pick: pick_of(answer.choice, Description(answer.description)),
  })

  "{json.pretty(json.encode(Saved { answers: saved, splits }))}\n"
}

fn pick_of(choice: Choice, description: Description) -> Pick? {
  span = try choice.span()
  pick = Pick {
    start: description.pieces[span.first].start,
    end: description.pieces[span.last].end,
  }

  :measure(measure) = choice else return pick
  Pick { ..pick, unit: measure.unit, is_in_thousands: measure.is_in_thousands }
}

fn decode(bytes: [u8]) -> Contents {
  file = json.decode_saved<Saved>(bytes)
  var answers = List<Answer>()
  for at, saved in file.answers {
    description = Description(saved.description)
    var pick = saved.pick
    if saved.pick is some(earlier) {
      pick = carried_over(earlier, saved.field, description) else continue
    }

    choice = choice_of(pick, saved.field, description) else fail BadAnswer { number: at + 1 }
    answers.push(Answer {
      group: saved.group,
      description: saved.description,
      field: saved.field,
      choice,
    })
  }

  Contents { answers, splits: file.splits }
}

fn choice_of(saved: Pick?, field: Field, description: Description) -> Choice? {
  pick = saved else return Choice.nothing
  first = try description.pieces.find_where(piece => piece.start == pick.start)
  last = try description.pieces.find_where(piece => piece.end == pick.end)
  choice: Choice = if pick.unit is some(unit) and first == last {
    :measure(Measure { at: first, unit, is_in_thousands: pick.is_in_thousands })
  } else {
    :words(Span { first, last })
  }

  if choice.is_valid(field, description) { choice } else { none }
}
