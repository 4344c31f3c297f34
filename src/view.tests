// A Session runs the view with no terminal.
import system { FakeDisk }
import ./answer_file { AnswerFile }
import ./catalog { Catalog }
import ./workbook { Workbook }

with Fs, Disk, FileInfo, FileControl = FakeDisk.new()

const parts = """
  group;description;material
  bolts;BOLT M8x40 A2;
  bolts;BOLT M2,5x16 A2;
  bolts;DIN 933 BOLT M6x20 A2;
  rods;ROD 1,250 x 4cm 1/2";brass
  rods;;
  """

type Screen { app: App, session: ui.Session }

fn Screen.new(size: (Int, Int) = (80, 24)) -> Screen {
  (file, saved) = AnswerFile.open("answers.json")
  Screen {
    app: App(Workbook(Catalog.read(parts), saved.answers, saved.splits), file, "filled.csv"),
    session: ui.Session.new(size),
  }
}

fn Screen.frame(edit self) -> tui.Frame {
  @session.render((edit provider) => with ui.View = edit provider { show(edit @app) })
}

// Returns the text on the screen after these keys, with single spaces between its words.
fn Screen.press(edit self, keys: Str) -> Text {
  @session.send_keys(keys)
  @frame().text().words().list().join(" ")
}

test "a part is shown in pieces, with a proposal for each field" {
  var screen = Screen()
  text = screen.press("")
  expect text.contains("BOLT │ M │ 8 │ x │ 40 │ A │ 2 │") and text.contains("D L M M")
  expect text.contains("> Diameter 8 mm")
    and text.contains("Length 40 mm")
    and text.contains("Material A2")
  expect ui.highlighted_text(screen.frame()).trim() == "8"
}

test "keys move the choice" {
  var screen = Screen()
  expect screen.press("\x1b[C").contains("> Diameter 40 mm")
  expect screen.press("\x1b[Bh").contains("> Length 8 mm")
  expect screen.press("u").contains("> Length 80 mm (8 cm)")
  expect screen.press("\t-").contains("> Material A no examples")
  expect screen.press("n").contains("> Material nothing")
}

test "the next question is one where patterns disagree, and it shows how" {
  var screen = Screen()
  text = screen.press("\r")
  expect text.contains("DIN 933 BOLT M6x20 A2")
    and text.contains("> Diameter 6 mm patterns disagree")
  expect text.contains("933 mm the first number") and text.contains("That settled 6 fields")
  expect not screen.press("l").contains("That settled")
}

test "a number that may be in thousands can be read either way" {
  var screen = Screen()
  text = screen.press("\r\r")
  expect text.contains("1.25 mm (1,250 mm, a decimal)") and text.contains("Material not missing")
  expect screen.press("t").contains("1250 mm (1,250 mm, in thousands)")
  expect screen.press("s").contains("Only the parts that you skipped")
  expect screen.press("\r\r").contains("No questions are left")
}

test "any part can be opened from the list, and corrected" {
  var screen = Screen()
  text = screen.press("\rb")
  expect text.contains("BOLT M8x40 A2 ✓ 8 mm ✓ 40 mm ✓ A2") and text.contains("A2 2.5 mm 16 mm A2")
  expect text.contains("M6x20 A2 ? ? ?") and text.contains(`1/2" ? ? ·`)
  expect screen.press("\x1b[A\r").contains("> Diameter 2.5 mm all patterns agree")
  expect screen.press("u").contains("25 mm (2,5 cm) your correction")
}

test "an answer can be withdrawn, and brought back" {
  var screen = Screen()
  expect not screen.press("\ra").contains("M2,5")
  expect screen.press("x").contains("0/14 fields settled")
  expect screen.press("z").contains("6/14 fields settled")
}

test "the patterns in use can be read" {
  var screen = Screen()
  expect screen.press("p").contains("There are none")
  _ = screen.press("\x1b")
  expect screen.press("\rp").contains("6 mm the number after [m], in mm by default")
}

test "after any keys, the saved answers give what the screen has" (
  picks: List<u8>,
  columns: u8,
  rows: u8,
) {
  var screen = Screen((columns % 100, rows % 40))
  _ = screen.frame()
  for pick in picks.first_items(40) {
    events = screen.session.active_events()
    screen.session.send_event(events[pick % events.size])
    _ = screen.frame()
  }

  reopened = Screen().app
  expect reopened.book.answers() == screen.app.book.answers() and reopened.tally == screen.app.tally
}

fn contradicted() -> Screen {
  var screen = Screen()
  expect screen.press("\rb\x1b[A\rl\r").contains("Press z to undo")
  screen
}

test "a later answer isn't blamed for an earlier contradiction" {
  var screen = contradicted()
  expect not screen.press("\r").contains("Press z to undo")
}

test "the example that's in the way is still named after a restart" {
  _ = contradicted()
  var screen = Screen()
  expect screen.press("").contains(`No diameter pattern fits both "BOLT M8x40 A2"`)
}
