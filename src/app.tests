import csv
import file_details
import random
import system { FakeDisk }
import ./catalog { Catalog }
import ./choice { Choice }

with Fs, Disk, FileInfo, FileControl = FakeDisk.new()

const pins = "description;material\nPIN 8x40;steel\nPIN 6x2,5;steel\nPIN 40x8;steel\n"

fn started() -> App { started_on(pins) }

fn App.asks(self) -> Text {
  if @form is some(form) { form.description.text } else { "nothing" }
}

test "a confirmation is saved at once, and so is undoing it" {
  var app = started()
  app.confirm()
  expect app.asks() == "nothing" and app.notice.text == "Confirmed. That settled 6 fields."
  expect started().tally == Tally { settled: 6 }
  app.undo()
  expect app.asks() == "PIN 8x40" and started().tally == Tally { other: 6 }
  app.undo()
  expect app.notice.text == "There's nothing to undo."
}

test "an answer that can't be saved isn't accepted, and can be tried again" {
  var app = started()
  Fs.free_bytes = 0
  app.confirm()
  expect app.notice.is_problem and app.book.answers().is_empty() and app.asks() == "PIN 8x40"
  app.export()
  expect app.notice.text.starts_with("Not exported")
  Fs.free_bytes = 1 << 20
  app.confirm()
  expect started().book.answers().size == 2
}

test "skipped parts wait until they're asked for" {
  var app = started()
  app.skip()
  expect app.asks() == "PIN 6x2,5"
  for _ in 0..2 { app.skip() }
  expect app.asks() == "nothing"
  app.ask_skipped()
  expect app.asks() == "PIN 8x40"
}

test "an answer that no pattern can fit is pointed out" {
  var app = started()
  app.confirm()
  app.open(app.book.ids[2])
  if edit app.form is some(form) { form.move_choice(1) }
  app.confirm()
  expect app.notice.is_problem
    and app.notice.text.starts_with(`No diameter pattern fits both "PIN 8x40"`)
  expect app.asks() == "PIN 6x2,5"
}

const two_groups = """
  group,description,diameter,length,material
  a,PIN 8x40 A2,,,
  b,PIN 8x40 A2,,,
  a,PIN 6x1.250 BRASS,,,
  b,NUT D=8,,,steel
   a ,PIN 8x40 A2,,41,
  """

fn started_on(text: Str) -> App {
  (file, saved) = AnswerFile.open("answers.json")
  App(Workbook(Catalog.read(text), saved.answers, saved.splits), file, "filled.csv")
}

// The value of each answer that was accepted, by group, description and field.
type Accepted = Map<(Text, Text, Field), Text>

fn record(edit accepted: Accepted, book: Workbook, id: PartId, choices: [Choice?]) {
  for field in Field.all {
    key = (copy book.group_name(id), copy book.description(id).text, field)
    _ = accepted.swap_remove(key)
    if choices[Int(field)] is some(choice) {
      accepted[key] = choice.value(book.description(id)).text('.')
    }
  }
}

fn expect_exported(text: Str, accepted: Accepted) {
  given = csv.rows(two_groups, ',')
  for at, row in csv.rows(text, ',')[1..] {
    for field in Field.all {
      (cell, status) = (row[2 + Int(field)], row[5 + 2 * Int(field)])
      own = given[at + 1][2 + Int(field)]
      if not own.is_empty() {
        expect cell == own and status == "given"
      } else if accepted.get((copy row[0].trim(), copy row[1], field)) is some(value) {
        expect cell == value.replace("nothing", "") and status == "confirmed"
      } else {
        expect status is "filled" | "absent" | "review"
      }
    }
  }
}

test "just the answers that were accepted are saved and exported, even if the disk fills" (
  seed: u64,
) {
  var app = started_on(two_groups), rng = random.new(seed)
  var accepted: Accepted = Map(), history = List<Accepted>()
  for _ in 0..12 {
    id = app.book.ids[rng.below(app.book.ids.size)]
    is_full = rng.below(4) == 0
    Fs.free_bytes = if is_full { 0 } else { 1 << 20 }
    before = copy accepted
    match rng.below(4) {
      0 => {
        app.undo()
        if not is_full { accepted = history.pop() else before }
      }
      1 => {
        app.withdraw(id)
        if not is_full { record(edit accepted, app.book, id, [none; 3]) }
        if accepted != before { history.push(before) }
      }
      else => {
        var form = Form(app.book, id)
        for _ in 0..4 { press_any_key(edit form, edit rng) }
        app.form = form
        app.confirm()
        if not is_full {
          record(edit accepted, app.book, id, form.choices)
          history.push(before)
        }
      }
    }

    text = export.to_csv(app.book)
    expect_exported(text, accepted)
    expect export.to_csv(started_on(two_groups).book) == text
  }
}

fn press_any_key(edit form: Form, edit rng: random.Rng) {
  match rng.below(5) {
    0 => form.switch_field(1)
    1 => form.move_choice(1)
    2 => form.next_unit()
    3 => form.toggle_thousands()
    else => form.choose_nothing()
  }
}

test "an export can't overwrite answers that weren't there when the session began" {
  file_details.make_symlink("answers.json", "filled.csv")
  var app = started()
  app.confirm()
  app.export()
  expect app.notice.is_problem and started().book.answers() == app.book.answers()
}

test "undoing is offered just when it would remove a contradiction" (seed: u64) {
  var app = started(), rng = random.new(seed)
  for _ in 0..6 {
    app.open(app.book.ids[rng.below(app.book.ids.size)])
    if edit app.form is some(form) {
      for _ in 0..2 { press_any_key(edit form, edit rng) }
    }

    before = copy app.book
    app.confirm()
    id = app.book.ids[0]
    expect app.notice.text.contains("Press z") == Field.all.any(field => {
      app.book.findings(id, field).lesson.unexplained is not none
        and before.findings(id, field).lesson.unexplained is none
    })
  }
}

const nuts_and_bolts = """
  group,description
  nuts,HEX NUT M8x1 A2
  nuts,COUPLING NUT M8x24 A2
  bolts,COUPLING BOLT M8x40 A2
  nuts,HEX COUPLING NUT M6x18 BRASS
  nuts,WING NUT M6 A2
  bolts,HEX BOLT M6x20 A2
  """

// Two of the answered parts have left the catalog.
fn started_with_departed_parts() -> App {
  var earlier = started_on("{nuts_and_bolts}\nnuts,COUPLING NUT L=9 M5\nnuts,CAP NUT M4x7 A2")
  for id in copy earlier.book.row_parts[6..] {
    earlier.open(id)
    earlier.confirm()
  }

  started_on(nuts_and_bolts)
}

test "splits and answers are saved, exported and undone in turn, even if the disk fills" (
  seed: u64,
) {
  var app = started_with_departed_parts(), rng = random.new(seed), history = List<Workbook>()
  for _ in 0..10 {
    id = app.book.ids[rng.below(app.book.ids.size)]
    is_full = rng.below(5) == 0
    Fs.free_bytes = if is_full { 0 } else { 1 << 20 }
    before = copy app.book
    match rng.below(6) {
      0 => {
        app.undo()
        if not is_full { expect app.book == (history.pop() else before) }
      }
      1 | 2 => {
        word = ["hex", "coupling", "nut"][rng.below(3)]
        app.split(id, word)
        expect app.book.answers() == before.answers()
        if not is_full {
          expect app.book.splits.size == before.splits.size + 1
          history.push(before)
        }
      }
      3 => {
        split = rng.choice(before.splits) else continue
        app.remove_split(split)
        expect app.book.answers() == before.answers()
        if not is_full {
          expect not app.book.splits.has(split)
          history.push(before)
        }
      }
      4 => {
        app.withdraw(id)
        if app.book != before { history.push(before) }
      }
      else => {
        app.open(id)
        if edit app.form is some(form) { press_any_key(edit form, edit rng) }
        app.confirm()
        if not is_full { history.push(before) }
      }
    }

    if is_full { expect app.book == before }
    reopened = started_on(nuts_and_bolts)
    expect reopened.book.splits == app.book.splits and reopened.tally == app.tally
    expect export.to_csv(reopened.book) == export.to_csv(app.book)
  }
}

test "a split whose parts have all gone is kept, and sorts them when they're back" {
  var app = started_on(nuts_and_bolts)
  app.split(app.book.row_parts[0], "wing")
  expect app.notice.text == "Moved 1 part to nuts / wing."
  var without_wings = started_on(each("group,description\nnuts,HEX NUT M8\n", pins))
  without_wings.confirm()
  book = started_on(nuts_and_bolts).book
  expect book.group_name(book.row_parts[4]) == "nuts / wing"
}
