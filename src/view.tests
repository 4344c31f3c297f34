// A Session runs the view with no terminal.
import csv
import io
import system { FakeDisk }
import ./answer_file { AnswerFile }
import ./catalog { Catalog }
import ./choice { Field }
import ./helpers { nut_catalog }
import ./workbook { Workbook }

with Fs, Disk, FileInfo, FileControl = FakeDisk.new()

const parts = """
  group;description;material
  bolts;BOLT M8x40 A2;
  bolts;BOLT M2,5x16 A2;
  bolts;DIN 933 BOLT M6x20 A2;
  rods;ROD 1,250 x 4cm 1/2";brass
  rods;;
  """

type Screen { app: App, session: ui.Session }

fn Screen.new(size: (Int, Int) = (80, 24), catalog: Str = parts) -> Screen {
  (file, saved) = AnswerFile.open("answers.json")
  Screen {
    app: App(Workbook(Catalog.read(catalog), saved.answers, saved.splits), file, "filled.csv"),
    session: ui.Session.new(size),
  }
}

fn Screen.frame(edit self) -> tui.Frame {
  @session.render((edit provider) => with ui.View = edit provider { show(edit @app) })
}

// Returns the text on the screen after these keys, with single spaces between its words.
fn Screen.press(edit self, keys: Str) -> Text {
  @session.send_keys(keys)
  @frame().text().words().list().join(" ")
}

test "a part is shown in pieces, with a proposal for each field" {
  var screen = Screen()
  text = screen.press("")
  expect text.contains("BOLT │ M │ 8 │ x │ 40 │ A │ 2 │") and text.contains("D L M M")
  expect text.contains("> Diameter 8 mm")
    and text.contains("Length 40 mm")
    and text.contains("Material A2")
  expect ui.highlighted_text(screen.frame()).trim() == "8"
}

test "keys move the choice" {
  var screen = Screen()
  expect screen.press("\x1b[C").contains("> Diameter 40 mm")
  expect screen.press("\x1b[Bh").contains("> Length 8 mm")
  expect screen.press("u").contains("> Length 80 mm (8 cm)")
  expect screen.press("\t-").contains("> Material A no examples")
  expect screen.press("n").contains("> Material nothing")
}

test "k goes round to the field above, and = takes in a piece as + does" {
  var screen = Screen(catalog: "description\nBOLT M8x40 A2-70\n")
  longer = each("=", "+")
  expect screen.press("k").contains("> Material A2 ")
  expect screen.press(longer).contains("> Material A2- ")
  expect screen.press(longer).contains("> Material A2-70 ")
  expect screen.press("-").contains("> Material A2- ")
  expect screen.press("k").contains("> Length 40 mm")
}

test "the next question is one where patterns disagree, and it shows how" {
  var screen = Screen()
  text = screen.press("\r")
  expect text.contains("DIN 933 BOLT M6x20 A2")
    and text.contains("> Diameter 6 mm patterns disagree")
  expect text.contains("933 mm the first number") and text.contains("That settled 6 fields")
  expect not screen.press("l").contains("That settled")
}

const every_kind_of_question = """
  group;description;diameter;material
  a;PIN 8x40;8;steel
  a;PIN 40x8;8;steel
  a;PIN 6x20;6;steel
  b;ROD L=40;8;steel
  b;ROD;8;steel
  c;BAR 5;5;steel
  d;BOLT M8x40;8;steel
  d;BOLT M6x20 A2;6;steel
  """

test "disputes come first, then new groups, then what no pattern finds, then what none fits" {
  var screen = Screen(catalog: every_kind_of_question)
  for part in [1, 2, 4, 7] {
    screen.open(part)
    for _ in 0..2 {
      if not screen.press("").contains("> Length 40 mm") { _ = screen.press("l") }
    }

    expect screen.press("").contains("> Length 40 mm")
    _ = screen.press("\r")
  }

  for (description, reason) in [
    ("BOLT M6x20 A2", "patterns disagree"),
    ("BAR 5", "no examples in this group yet"),
    ("ROD", "no pattern finds it"),
    ("PIN 6x20", "no pattern fits all the examples"),
  ] {
    expect screen.app.form?.description.text == description and screen.press("").contains(reason)
    _ = screen.press("s")
  }

  expect screen.press("").contains("Only the parts that you skipped")
}

test "a group's case counts and its spaces don't, and a restart forgets skips and undoing" {
  catalog = "group;description\nNuts;NUT M8 A2\n nuts ;NUT M6 A2\nnuts;NUT M5 A2\n"
  var screen = Screen(catalog: catalog)
  text = screen.press("")
  expect text.contains("NUT M6 A2") and text.contains("Diameter 6 mm")
  expect text.contains("Length nothing") and text.contains("Material A2")
  expect screen.press("\r").contains("Confirmed. That settled 6 fields.")
  expect screen.press("").contains("NUT M8 A2") and not screen.press("s").contains("NUT M8 A2")

  var later = Screen(catalog: catalog)
  expect later.press("").contains("NUT M8 A2")
  undone = later.press("z")
  expect undone.contains("There's nothing to undo.") and undone.contains("6/9 fields settled")
}

test "a number that may be in thousands can be read either way" {
  var screen = Screen()
  text = screen.press("\r\r")
  expect text.contains("1.25 mm (1,250 mm, a decimal)") and text.contains("Material not missing")
  expect screen.press("t").contains("1250 mm (1,250 mm, in thousands)")
  expect screen.press("s").contains("Only the parts that you skipped")
  expect screen.press("\r\r").contains("No questions are left")
}

test "any part can be opened from the list, and corrected" {
  var screen = Screen()
  text = screen.press("\rb")
  expect text.contains("BOLT M8x40 A2 ✓ 8 mm ✓ 40 mm ✓ A2") and text.contains("A2 2.5 mm 16 mm A2")
  expect text.contains("M6x20 A2 ? ? ?") and text.contains(`1/2" ? ? ·`)
  expect screen.press("\x1b[A\r").contains("> Diameter 2.5 mm all patterns agree")
  expect screen.press("u").contains("25 mm (2,5 cm) your correction")
}

test "an answer can be withdrawn, and brought back" {
  var screen = Screen()
  expect not screen.press("\ra").contains("M2,5")
  expect screen.press("x").contains("0/14 fields settled")
  expect screen.press("z").contains("6/14 fields settled")
}

test "the patterns in use can be read" {
  var screen = Screen()
  expect screen.press("p").contains("There are none")
  _ = screen.press("\x1b")
  expect screen.press("\rp").contains("6 mm the number after [m], in mm by default")
}

test "after any keys, the saved answers give what the screen has" (
  picks: List<u8>,
  columns: u8,
  rows: u8,
) {
  var screen = Screen((columns % 100, rows % 40))
  _ = screen.frame()
  for pick in picks.first_items(40) {
    events = screen.session.active_events()
    screen.session.send_event(events[pick % events.size])
    _ = screen.frame()
  }

  reopened = Screen().app
  expect reopened.book.answers() == screen.app.book.answers() and reopened.tally == screen.app.tally
  expect reopened.book.splits == screen.app.book.splits
}

fn contradicted() -> Screen {
  var screen = Screen()
  expect screen.press("\rb\x1b[A\rl\r").contains("Press z to undo")
  screen
}

test "a later answer isn't blamed for an earlier contradiction" {
  var screen = contradicted()
  expect not screen.press("\r").contains("Press z to undo")
}

test "the example that's in the way is still named after a restart" {
  _ = contradicted()
  var screen = Screen()
  expect screen.press("").contains(`No diameter pattern fits both "BOLT M8x40 A2"`)
}

const up = "\x1b[A"
const down = "\x1b[B"

// Parts are numbered from 1, in the catalog's order.
fn Screen.open(edit self, part: Int) { @app.open(@app.book.row_parts[part - 1]) }

// Confirms the part with these values, by moving each choice until it shows one.
fn Screen.answer(edit self, part: Int, values: [Str]) {
  @open(part)
  for field in Field.all {
    while @app.form?.field != field { _ = @press("j") }
    var text = @press("n")
    for _ in 0..10 {
      if not text.contains("> {field.title} {values[Int(field)]} ") { text = @press("l") }
    }

    expect text.contains("> {field.title} {values[Int(field)]} ")
  }

  expect not @press("\r").contains("Not saved")
}

fn at_odds() -> Screen {
  var screen = Screen(catalog: nut_catalog)
  screen.answer(1, ["8 mm", "nothing", "A2"])
  screen.answer(3, ["8 mm", "24 mm", "A2"])
  screen
}

// Returns the rows of the list of words.
fn Screen.words_at(edit self, part: Int) -> Text {
  @open(part)
  _ = @press("g")
  @frame()
    .text()
    .lines()
    .filter(line => line.contains(" part"))
    .map(line => { line.replace("│", "").words().list().join(" ") })
    .join(", ")
}

// Splits the part's group, and returns what the screen then shows.
fn Screen.split(edit self, part: Int, word: Str) -> Text {
  rows = @words_at(part)
  at = rows.split(',').list().find_where(row => row.words().has(word))
    else panic("it's not offered")
  @press("{down.repeat(at)}\r")
}

fn Screen.exported(edit self) -> Text {
  expect @press("e").contains("Exported")
  io.read_text("filled.csv")
}

// Each row's exported cells under these headings.
fn Screen.columns(edit self, headings: [Str]) -> List<Text> {
  rows = csv.rows(@exported(), @app.book.catalog.dialect.separator)
  places = headings.map(heading => rows[0].find(heading) else panic("there's no such column"))
  rows[1..].map(row => copy places.map(at => copy row[at]).join(" ").trim())
}

fn Screen.lengths(edit self) -> List<Text> { @columns(["length_mm", "length_status"]) }

fn Screen.groups(edit self) -> List<Text> { @columns(["pattern_group"]) }

test "g lists the words that some of the group's parts have, and Esc changes nothing" {
  var screen = at_odds()
  saved = io.read_text("answers.json")
  expect screen.words_at(4) == "* coupling 4 parts, * hex 3 parts, wing 1 part"
  expect screen.words_at(2) == "* hex 3 parts, * coupling 4 parts, wing 1 part"
  expect screen.words_at(7) == "* coupling 4 parts, * hex 3 parts, wing 1 part"
  _ = screen.press("{down}{down}{up}")
  expect ui.highlighted_text(screen.frame()).contains("hex")
  expect screen.press("\x1b").contains("Part in nuts") and io.read_text("answers.json") == saved
  screen.open(8)
  expect screen.press("g\rx").contains("There's no word to split by")
  expect io.read_text("answers.json") == saved
}

test "a split lets patterns fit each of its groups" {
  var screen = at_odds()
  expect screen.split(4, "coupling").contains("Moved 4 parts to nuts / coupling.")
  expect screen.app.page is :queue and screen.app.form?.id == screen.app.book.next_question(Set())
  expect screen.lengths() == [
    "confirmed", "absent", "24 confirmed", "30 filled", "36 filled", "18 filled", "review",
    "review",
  ]
  moved = List<Text>.filled(4, "nuts / coupling")
  expect screen.groups() == ["nuts", "nuts"] + moved + ["nuts", "bolts"]
  expect screen.columns(["group"]) == List<Text>.filled(7, "nuts") + ["bolts"]
  screen.open(4)
  expect screen.press("").contains("Part in nuts / coupling")
}

const statuses = ["diameter_status", "length_status", "material_status"]

test "either group can be split again, and a split is removed with those inside it" {
  var screen = at_odds()
  _ = screen.split(4, "coupling")
  expect screen.split(7, "hex").contains("Moved 2 parts to nuts / hex.")
  expect screen.groups()[5] == "nuts / coupling"
  expect screen.split(4, "hex").contains("Moved 1 part to nuts / coupling / hex.")
  (hex, coupling) = ("nuts / hex", "nuts / coupling")
  expect screen.groups()
    == [hex, hex, coupling, coupling, coupling, "nuts / coupling / hex", "nuts", "bolts"]
  expect screen.columns(statuses)[5] == "review review review"
  before = screen.exported()

  screen.open(8)
  expect not screen.press("g").contains("nuts")
  screen.open(7)
  expect screen.press("g").contains("nuts / coupling │ │ nuts / hex │ │ nuts / coupling / hex")
  expect screen.press("x").contains("Removed nuts / coupling, and 1 split inside it.")
  expect screen.groups() == [hex, hex, "nuts", "nuts", "nuts", hex, "nuts", "bolts"]
  expect screen.lengths()[3..5] == ["30 filled", "36 filled"]
  _ = screen.press("z")
  expect screen.exported() == before
}

test "x removes a split only once it's selected, and Enter doesn't split there" {
  var screen = at_odds()
  _ = screen.split(4, "coupling")
  _ = screen.split(4, "hex")
  screen.open(7)
  _ = screen.press("g")
  expect screen.press("x\t\r").contains("Splits made") and screen.app.book.splits.size == 2
  expect screen.press("{down}x").contains("Removed nuts / coupling / hex.")
  _ = screen.split(7, "wing")
  expect screen.app.book.splits.map(split => split.name()) == ["nuts / coupling", "nuts / wing"]
}

test "a skipped part stays skipped, and z undoes splits in turn with answers" {
  var screen = at_odds()
  screen.open(6)
  _ = screen.press("s")
  first = screen.exported()
  _ = screen.split(4, "coupling")
  expect screen.columns(statuses)[5].ends_with("review")
  var rest = copy screen.app
  while rest.form is some(form) {
    expect form.id != rest.book.row_parts[5]
    rest.skip()
  }

  screen.answer(4, ["10 mm", "30 mm", "A2"])
  _ = screen.press("z")
  expect screen.lengths()[3] == "30 filled" and screen.groups()[3] == "nuts / coupling"
  _ = screen.press("z")
  expect screen.exported() == first and not first.contains("pattern_group")
  _ = screen.press("z")
  expect screen.columns(statuses).map(row => row.contains("confirmed"))[..3] == [true, false, false]
}

fn washers_and_pins() -> Screen {
  var screen = Screen(
    catalog: "id;description\n1;WASHER 8x16 A2\n2;WASHER 6x12 A2\n3;PIN 8x16 A2\n4;PIN 6x30 A2\n"
  )
  screen.answer(1, ["8 mm", "nothing", "A2"])
  screen.answer(3, ["8 mm", "16 mm", "A2"])
  screen
}

test "with no group column, the new group is named by just the word" {
  var screen = washers_and_pins()
  _ = screen.split(2, "washer")
  expect screen.lengths() == ["confirmed", "absent", "16 confirmed", "30 filled"]
  expect screen.groups() == ["washer", "washer", "", ""]
}

test "a split isn't made once another session has saved" {
  var screen = washers_and_pins(), other = Screen()
  _ = other.press("\r")
  (saved, exported) = (io.read_text("answers.json"), screen.exported())
  expect screen.split(2, "washer").contains("Not saved")
  expect screen.exported() == exported and io.read_text("answers.json") == saved
}

test "a material isn't learned from across a split" {
  var screen = Screen(
    catalog: "id;description\n1;ROD Ø8 L=2m BRASS\n2;BAR Ø10 L=3m STEEL\n3;BAR Ø12 L=1m BRASS\n"
  )
  screen.answer(1, ["8 mm", "2000 mm", "BRASS"])
  screen.answer(2, ["10 mm", "3000 mm", "STEEL"])
  material = ["material", "material_status"]
  expect screen.columns(material)[2] == "BRASS filled" and not screen.words_at(3).contains("*")
  _ = screen.split(3, "bar")
  expect screen.columns(material)[2] == "review"
  _ = screen.press("g\tx")
  expect screen.columns(material)[2] == "BRASS filled"
}

test "a question points to g while no pattern fits, whichever field it's at" {
  var screen = at_odds()
  screen.open(4)
  for keys in ["", "j", "j"] { expect screen.press(keys).contains("g splits the group") }
  _ = screen.split(4, "coupling")
  screen.open(7)
  expect not screen.press("").contains("g splits the group")
}

test "the list of parts has each group's parts together, under its whole name" {
  var screen = at_odds()
  _ = screen.split(4, "coupling")
  _ = screen.split(4, "hex")
  text = screen.press("b")
  expect text.contains("nuts WING NUT M6 A2 ? ? ? nuts / coupling COUPLING NUT M8x24 A2")
  expect text.contains("nuts / coupling HEX COUPLING NUT M6x18 ? ? ? / hex A2 bolts")
}
