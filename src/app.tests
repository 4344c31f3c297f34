import system { FakeDisk }
import ./catalog { Catalog }

with Fs, Disk, FileInfo, FileControl = FakeDisk.new()

const pins = "description;material\nPIN 8x40;steel\nPIN 6x2,5;steel\nPIN 40x8;steel\n"

fn started() -> App {
  (file, answers) = AnswerFile.open("answers.json")
  App(Workbook(Catalog.read(pins), answers), file, "filled.csv")
}

fn App.asks(self) -> Text {
  if @form is some(form) { form.description.text } else { "nothing" }
}

test "a confirmation is saved at once, and so is undoing it" {
  var app = started()
  app.confirm()
  expect app.asks() == "nothing" and app.notice.text == "Confirmed. That settled 6 fields."
  expect started().tally == Tally { settled: 6 }
  app.undo()
  expect app.asks() == "PIN 8x40" and started().tally == Tally { other: 6 }
  app.undo()
  expect app.notice.text == "There's nothing to undo."
}

test "an answer that can't be saved isn't accepted, and can be tried again" {
  var app = started()
  Fs.free_bytes = 0
  app.confirm()
  expect app.notice.is_problem and app.book.answers().is_empty() and app.asks() == "PIN 8x40"
  app.export()
  expect app.notice.text.starts_with("Not exported")
  Fs.free_bytes = 1 << 20
  app.confirm()
  expect started().book.answers().size == 2
}

test "skipped parts wait until they're asked for" {
  var app = started()
  app.skip()
  expect app.asks() == "PIN 6x2,5"
  for _ in 0..2 { app.skip() }
  expect app.asks() == "nothing"
  app.ask_skipped()
  expect app.asks() == "PIN 8x40"
}

test "an answer that no pattern can fit is pointed out" {
  var app = started()
  app.confirm()
  app.open(app.book.ids[2])
  if edit app.form is some(form) { form.move_choice(1) }
  app.confirm()
  expect app.notice.is_problem
    and app.notice.text.starts_with(`No diameter pattern fits both "PIN 8x40"`)
  expect app.asks() == "PIN 6x2,5"
}
