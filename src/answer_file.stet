// Keeps the editor's answers and splits in a JSON file. Patterns aren't saved, since they follow
// from these.
import file_changes { Snapshot }
import io
import json { Json }
import ./choice { Choice, Field, Measure, Span }
import ./description { Description }
import ./inches { is_open_inches }
import ./pieces { Piece }
import ./splits { Split }
import ./unit_words { abbreviation_at }
import ./units { Unit }
import ./workbook { Answer }

// `start` and `end` are byte offsets and not positions of pieces, so that a later way of splitting
// descriptions can't silently move a choice.
data Pick { start: Size, end: Size, unit: Unit? = none, is_in_thousands: Bool = false }

data SavedAnswer { group: Text, description: Text, field: Field, pick: Pick? = none }
data Saved { answers: List<SavedAnswer>, splits: List<Split> = [] }
Saved is Json { is_saved = true }

pub data BadAnswer { number: Int }

pub BadAnswer is Shown {
  fn text(self) -> LogLine { "answer {@number} doesn't fit its description" }
}

// An answer names the catalog's own group, whatever the splits are.
pub data Contents { answers: List<Answer> = [], splits: List<Split> = [] }

pub type AnswerFile { path: Path, last_seen: Snapshot }

// A file that's missing has no answers yet.
pub fn AnswerFile.open(take path: Path) -> (AnswerFile, Contents) {
  last_seen = file_changes.snapshot(path)
  contents = if last_seen.bytes is some(bytes) { decode(bytes) } else { Contents {} }
  (AnswerFile { path, last_seen }, contents)
}

pub fn AnswerFile.is_at(self, path: Path) -> Bool { io.is_same_file(@path, path) }

// Fails with `changed` instead of overwriting what another session has saved.
pub fn AnswerFile.save(edit self, answers: [Answer], splits: [Split]) {
  text = encode(answers, splits)
  @last_seen.replace_if_unchanged(@path, text)
  @last_seen = Snapshot { bytes: text.into_bytes() }
}

fn encode(answers: [Answer], splits: [Split]) -> Text {
  saved = answers.map(answer => SavedAnswer {
    group: answer.group,
    description: answer.description,
    field: answer.field,
    pick: pick_of(answer.choice, Description(answer.description)),
  })

  "{json.pretty(json.encode(Saved { answers: saved, splits }))}\n"
}

fn pick_of(choice: Choice, description: Description) -> Pick? {
  span = try choice.span()
  pick = Pick {
    start: description.pieces[span.first].start,
    end: description.pieces[span.last].end,
  }

  :measure(measure) = choice else return pick
  Pick { ..pick, unit: measure.unit, is_in_thousands: measure.is_in_thousands }
}

fn decode(bytes: [u8]) -> Contents {
  file = json.decode_saved<Saved>(bytes)
  var answers = List<Answer>()
  for at, saved in file.answers {
    description = Description(saved.description)
    if was_misread(saved, description) { continue }
    choice = choice_of(saved, description) else fail BadAnswer { number: at + 1 }
    answers.push(Answer {
      group: saved.group,
      description: saved.description,
      field: saved.field,
      choice,
    })
  }

  Contents { answers, splits: file.splits }
}

// An answer counts as none if it chose a size that an earlier version read differently.
fn was_misread(saved: SavedAnswer, description: Description) -> Bool {
  measures_part_of_inches(saved, description)
    or leaves_out_unit(saved, description)
    or takes_abbreviation_for_meters(saved, description)
    or cuts_off_decimal_comma(saved, description)
}

// Earlier versions let a number such as the 1 in 1 1/2" be chosen. They never allowed a piece that
// has its own inch mark, so such a pick still means a damaged file.
fn measures_part_of_inches(saved: SavedAnswer, description: Description) -> Bool {
  pick = saved.pick else return false
  saved.field.is_length and pick.unit is not none and description.pieces.any(piece => {
    (piece.start, piece.end) == (pick.start, pick.end) and is_open_inches(piece)
  })
}

// Earlier versions took the "inxL" of "2inxL=3" for a word, so the 2 could be chosen without its
// unit.
fn leaves_out_unit(saved: SavedAnswer, description: Description) -> Bool {
  pick = saved.pick else return false
  at = description.pieces.find_where(piece => piece.start < pick.end < piece.end) else return false
  next = description.pieces.get(at + 1) else return false
  description.continues_code(at + 1) and next.key.starts_with("x") and next.key != "x"
}

// Earlier versions read the "12 M" of "12 M/F" as one piece, in meters.
fn takes_abbreviation_for_meters(saved: SavedAnswer, description: Description) -> Bool {
  pick = saved.pick else return false
  at = description.pieces.find_where(piece => piece.start == pick.start) else return false
  next = description.pieces.get(at + 1) else return false
  saved.field.is_length
    and pick.unit is :m
    and next.end == pick.end
    and abbreviation_at(description.text, next.start) is not none
}

// Earlier versions took the comma of "L=,5m" for a separator. A material that began after it still
// stands, but one that ended with it can't.
fn cuts_off_decimal_comma(saved: SavedAnswer, description: Description) -> Bool {
  pick = saved.pick else return false
  cut = if saved.field.is_length { pick.start } else { pick.end }
  description.pieces.any(piece => is_just_after_comma(piece, cut))
}

fn is_just_after_comma(piece: Piece, offset: Size) -> Bool {
  piece.is_numeric() and piece.key.starts_with(",") and offset == piece.start + 1
}

fn choice_of(saved: SavedAnswer, description: Description) -> Choice? {
  pick = saved.pick else return Choice.nothing
  first = try description.pieces.find_where(
    piece => piece.start == pick.start or is_just_after_comma(piece, pick.start)
  )
  last = try description.pieces.find_where(piece => piece.end == pick.end)
  choice: Choice = if pick.unit is some(unit) and first == last {
    :measure(Measure { at: first, unit, is_in_thousands: pick.is_in_thousands })
  } else {
    :words(Span { first, last })
  }

  if choice.is_valid(saved.field, description) { choice } else { none }
}
