// These tests run the real main on a simulated machine.
import csv
import extra/tui
import server/scenarios {
  CommandResult, HostProcess, becomes_true, read_file, run_command, start_command, write_file,
}
import ./helpers { nut_catalog, rod_catalog }

const pins = "id,description\n1,PIN 8x40 STEEL\n2,\"PIN 2,5x16 STEEL\"\n"

fn with_catalog(scene: fn()) {
  scenarios.run(main, autostart: false, files: [("pins.csv", pins)], scene)
}

fn screen(app: HostProcess) -> Text {
  var pane = tui.Pane.new(80, 24, 0)
  _ = pane.push(app.terminal_output().bytes)
  pane.frame(0).text()
}

// Types the keys, and waits for the screen to show the text.
fn press(app: HostProcess, keys: Str, expected: Str) {
  app.type_text(keys)
  expect becomes_true(5s, () => screen(app).contains(expected))
}

fn started(expected: Str) -> HostProcess {
  app = start_command("pins.csv", has_terminal: true)
  press(app, "", expected)
  app
}

test "one confirmation fills in the catalog" with scenarios {
  with_catalog(() => {
    app = started("PIN 8x40 STEEL")
    press(app, "\r", "No questions are left")
    press(app, "e", "Exported to filled.csv")
    app.type_text("q")
    expect app.wait_for_exit(5s) == 0
    expect (read_file("filled.csv") else "").contains(`2,"PIN 2,5x16 STEEL",2.5,16,STEEL,filled,`)
    expect read_file("pins.csv") == pins
  })
}

const readme: Str = embed "../README.md"
const sample: Str = embed "../sample/parts.csv"

// The lines of the README's block that has this text.
fn shown_in_readme(text: Str) -> List<Text> {
  block =
    readme.split_text("\n\n").first_where(lines => lines.contains(text)) else panic("it's gone")
  block.lines().map(line => copy line.trim())
}

test "the README's first run goes as it's shown" with scenarios {
  with_catalog(() => {
    write_file("parts.csv", sample)
    app = start_command("parts.csv", has_terminal: true)
    for line in shown_in_readme("Part in rods") { press(app, "", line) }
    press(app, "\r", "That settled 11 fields")
    expect screen(app).contains("ROD Ø20 L=75cm BRASS")
      and screen(app).contains("> Length    750 mm")
    press(app, "\re", "Exported to filled.csv")
    exported = read_file("filled.csv") else ""
    for row in shown_in_readme("id,group,description") { expect exported.lines().has(row) }
  })
}

test "an accepted answer survives a power cut" with scenarios {
  with_catalog(() => {
    press(started("0/6 fields"), "\r", "Confirmed")
    scenarios.power_loss()
    _ = started("6/6 fields")
  })
}

test "of two sessions, the second is told that its answer wasn't saved" with scenarios {
  with_catalog(() => {
    (first, second) = (started("0/6 fields"), started("0/6 fields"))
    first.type_text("\r")
    second.type_text("n\r")
    expect becomes_true(
      5s,
      () => [first, second].count(app => screen(app).contains("Not saved")) == 1,
    )
    expect [first, second].count(app => screen(app).contains("Confirmed")) == 1
  })
}

test "Ctrl-C isn't a success" with scenarios {
  with_catalog(() => {
    app = started("0/6 fields")
    app.type_text("\x03")
    expect app.wait_for_exit(5s) == 130
  })
}

fn refusal(message: Str) -> CommandResult {
  CommandResult { exit_code: 1, stderr: "dimensions: {message}\n" }
}

test "--export needs no terminal, and uses the saved answers" with scenarios {
  with_catalog(() => {
    app = started("0/6 fields")
    press(app, "\r", "Confirmed")
    press(app, "q", "aren't exported")
    expect app.wait_for_exit(5s) == 0
    expect run_command("pins.csv --export --out done.csv") == CommandResult {
      stdout: "Exported to done.csv: 6 of 6 missing fields settled, 0 for review.\n",
    }

    expect (read_file("done.csv") else "").contains(",2.5,16,STEEL,filled,")
    expect run_command("pins.csv --export --out no/folder.csv").exit_code == 1
  })
}

test "an export is never left half written" with scenarios {
  with_catalog(() => scenarios.check_all_or_nothing("pins.csv --export"))
}

test "the export can't overwrite the catalog or the answers" with scenarios {
  with_catalog(() => {
    out = each("pins.csv", "./pins.csv", "answers.json", "./answers.json")
    expect run_command("pins.csv --export --out {out}")
      == refusal("the export would overwrite the catalog or the answers, so choose another --out")
    expect read_file("pins.csv") == pins and read_file("answers.json") is none
  })
}

test "it says why it can't start" with scenarios {
  with_catalog(() => {
    expect run_command("x.csv")
      == refusal(`can't read the catalog: "x.csv": no such file or folder`)
    expect run_command("pins.csv --group-column kind")
      == refusal("can't read the catalog: there's no column named kind")
    expect run_command("pins.csv").stderr.contains("can't use the terminal")
    write_file("answers.json", "shopping list")
    expect run_command("pins.csv").stderr.contains("can't read the answers")
    expect read_file("answers.json") == "shopping list"
  })
}

const answers_with_inches_as_millimeters = """
  \{"answers": [
    \{"group": "", "description": "PIPE PVC Ø1 1/2\\" L=2m", "field": "diameter",
      "pick": \{"start": 11, "end": 12, "unit": "mm", "is_in_thousands": false}},
    \{"group": "", "description": "PIPE PVC Ø1 1/2\\" L=2m", "field": "length",
      "pick": \{"start": 20, "end": 22, "unit": "m", "is_in_thousands": false}},
    \{"group": "", "description": "PIPE PVC Ø1 1/2\\" L=2m", "field": "material",
      "pick": \{"start": 5, "end": 8, "unit": null, "is_in_thousands": false}}
  ]}
  """

test "a saved answer that took inches for millimeters counts as unanswered" with scenarios {
  with_catalog(() => {
    write_file("pipes.csv", "id,description\n1,\"PIPE PVC Ø1 1/2\"\" L=2m\"\n")
    write_file("answers.json", answers_with_inches_as_millimeters)
    expect run_command("pipes.csv --export").exit_code == 0
    row = (read_file("filled.csv") else "").lines()[1]
    expect row.contains(`L=2m",,2000,PVC,review,no examples in this group yet,confirmed,`)
    expect row.ends_with(",confirmed,the known material")
  })
}

test "--answers and --group-column are obeyed" with scenarios {
  with_catalog(() => {
    write_file("kinds.csv", "kind,description\na,PIN 8x40 STEEL\nb,PIN 6x20 STEEL\n")
    app = start_command("kinds.csv --answers mine.json --group-column kind", has_terminal: true)
    press(app, "", "0/6 fields")
    press(app, "\r", "3/6 fields")
    expect read_file("answers.json") is none
    expect run_command("kinds.csv --answers mine.json --group-column kind --export").stdout
      .contains("3 of 6")
    expect run_command("kinds.csv --answers mine.json --out mine.json --export").exit_code == 1
    expect run_command("pins.csv --answers pins.csv --export").exit_code == 1
    expect run_command("pins.csv --answer-file mine.json").exit_code == 2
  })
}

const german_bolts = """
  Gruppe|Text|diameter_mm
  b|BOLT M8x40 A2|
  b|933 BOLT M2.5x16 A2|
  b|BOLT M1x5 A2|1,6
  """

test "other headings can be named, and a dispute has the catalog's decimal mark" with scenarios {
  with_catalog(() => {
    write_file("bolts.csv", german_bolts)
    command = "bolts.csv --description-column text --group-column GRUPPE"
    app = start_command(command, has_terminal: true)
    press(app, "", "0/8 fields")
    press(app, "b\x1b[H\r", "Length    40 mm")
    press(app, "\r", "Confirmed")
    expect run_command("{command} --export").stdout.contains("5 of 8 missing fields settled")
    rows = csv.rows(read_file("filled.csv") else "", '|')
    expect rows[2][rows[0].find("diameter_pattern") else panic("it's added")]
      == "patterns disagree: 2,5 mm by the number after [m], in mm by default"
        + " | 933 mm by the first number, in mm by default"
    expect run_command("bolts.csv --export")
      == refusal("can't read the catalog: there's no column named description")
  })
}

test "a catalog with no rows has no questions, and exports just a header" with scenarios {
  with_catalog(() => {
    write_file("empty.csv", "id,description\n")
    app = start_command("empty.csv", has_terminal: true)
    press(app, "", "0/0 fields settled")
    press(app, "gp", "No questions are left")
    press(app, "bx\r", "Description")
    press(app, "\x1b", "No questions are left")
    app.type_text("q")
    expect app.wait_for_exit(5s) == 0
    expect read_file("answers.json") is none and read_file("filled.csv") is none

    expect run_command("empty.csv --export").exit_code == 0
    expect read_file("filled.csv")
      == "id,description,diameter_mm,length_mm,material,diameter_status,diameter_pattern,"
        + "length_status,length_pattern,material_status,material_pattern\n"
  })
}

test "a split survives a power cut, and sorts a later catalog's rows" with scenarios {
  with_catalog(() => {
    write_file("nuts.csv", nut_catalog)
    app = start_command("nuts.csv", has_terminal: true)
    press(app, "", "0/24 fields")
    press(app, "b\x1b[H\rjn\r", "Confirmed")
    press(app, "b\x1b[H\x1b[B\x1b[B\r", "Length    24 mm")
    press(app, "\r", "No length pattern fits")
    press(app, "b\x1b[H\x1b[B\x1b[B\x1b[B\rg\r", "Moved 4 parts")
    scenarios.power_loss()

    write_file(
      "nuts.csv",
      [
        nut_catalog.replace("nuts,COUPLING NUT M8x24 A2\n", ""),
        "nuts,COUPLING NUT M16x48 A2",
        "nuts,COUPLINGS M8x24 A2",
        "nuts / coupling,COUPLING NUT M20x60 A2",
      ].join("\n"),
    )
    expect run_command("nuts.csv --export").exit_code == 0
    rows = csv.rows(read_file("filled.csv") else "", ',')
    expect rows[8..].map(row => [3, 5, 7, 9, 11].map(at => copy row[at]).join(",")) == [
      "48,filled,filled,filled,nuts / coupling",
      ",review,review,review,nuts",
      ",review,review,review,nuts / coupling",
    ]
  })
}

// Confirms the first two rods as they're proposed.
fn with_rods(scene: fn()) {
  with_catalog(() => {
    write_file("rods.csv", rod_catalog)
    app = start_command("rods.csv", has_terminal: true)
    press(app, "", "0/15 fields")
    press(app, "b\x1b[H\r\r", "Confirmed")
    press(app, "b\x1b[H\x1b[B\r\r", "14/15 fields")
    app.type_text("q")
    expect app.wait_for_exit(5s) == 0
    scene()
  })
}

// Each rod's diameter and length in the export.
fn exported_sizes() -> List<Text> {
  csv.rows(read_file("filled.csv") else "", ',')[1..].map(row => row[1..3].join(" x "))
}

test "--decimals pads the exported sizes, and never rounds one" with scenarios {
  with_rods(() => {
    expect run_command("rods.csv --export --decimals 2").exit_code == 0
    expect exported_sizes()
      == ["8.00 x 2000.00", "12.50 x 750.00", "6.35 x 1500.00", "0.50 x 300.00", " x 1000.00"]
    expect run_command("rods.csv --export --decimals 6").exit_code == 0
    expect exported_sizes()[2] == "6.350000 x 1500.000000"
    expect run_command("rods.csv --export --decimals 1").exit_code == 0
    expect exported_sizes()[2] == "6.35 x 1500.0"
  })
}

test "--decimals holds for e, but not for the screen or a later run" with scenarios {
  with_rods(() => {
    answers = read_file("answers.json")
    expect run_command("rods.csv --export --decimals 2 --out padded.csv").exit_code == 0

    app = start_command("rods.csv --decimals 2", has_terminal: true)
    press(app, "", "14/15 fields")
    press(app, "b", "✓ 12.5 mm")
    expect screen(app).contains("✓ 750 mm")
    press(app, "e", "Exported to filled.csv")
    app.type_text("q")
    expect app.wait_for_exit(5s) == 0
    expect read_file("filled.csv") == read_file("padded.csv")

    expect run_command("rods.csv --export").exit_code == 0
    expect exported_sizes()[1] == "12.5 x 750"
    expect read_file("answers.json") == answers and read_file("rods.csv") == rod_catalog
  })
}

test "a wrong --decimals is named, and nothing is written or shown" with scenarios {
  with_rods(() => {
    expect run_command("rods.csv --export --decimals 2").exit_code == 0
    before = (read_file("filled.csv"), read_file("answers.json"))
    for wrong in ["0", "7", "-1", "2.5", "two", ""] {
      result = run_command("rods.csv --export --decimals {wrong}".trim())
      expect result.exit_code == 2 and result.stderr.contains("--decimals")
    }

    app = start_command("rods.csv --decimals 7", has_terminal: true)
    expect app.wait_for_exit(5s) == 2
    expect app.terminal_output().contains("--decimals") and not app.terminal_output().has('\x1b')
    expect (read_file("filled.csv"), read_file("answers.json")) == before
  })
}

test "--help describes --decimals" with scenarios {
  with_catalog(() => expect run_command("--help").stdout.contains("--decimals N"))
}

// The value and the status of a field, in each row of the export.
fn exported_cells(value_column: Str, status_column: Str) -> List<Text> {
  rows = csv.rows(read_file("filled.csv") else "", ',')
  columns = [value_column, status_column].map(name => rows[0].find(name) else panic("it's added"))
  rows[1..].map(row => copy "{row[columns[0]]} {row[columns[1]]}".trim())
}

const spacers = """
  description
  SPACER M3 L=10 BRASS
  SPACER M4 L=20 F/F BRASS
  SPACER M3 L=12 M/F BRASS
  SPACER M4 L=25 M/F BRASS
  SPACER M3 L=12 M.S. BRASS
  SPACER M3 L=2 M 316 BRASS
  """

test "keys can make a male/female spacer 12 mm long, which settles just its like" with scenarios {
  with_catalog(() => {
    write_file("spacers.csv", spacers)
    app = start_command("spacers.csv", has_terminal: true)
    press(app, "", "0/18 fields")
    for row, length in [10, 20, 12] {
      press(app, "b\x1b[H{"\x1b[B".repeat(row)}\r", "Length    {length} mm")
      press(app, "\r", "Confirmed")
    }

    press(app, "e", "Exported to filled.csv")
    expect exported_cells("length_mm", "length_status")[2..]
      == ["12 confirmed", "25 filled", "review", "review"]
  })
}

const misread_spacers = ["SPACER M3 L=12 M/F BRASS", "SPACER M3 L=,5m BRASS"]

// The lengths were saved as 12 m and 5 m.
const answers_with_misread_lengths = """
  \{"answers": [
    \{"group": "", "description": "SPACER M3 L=12 M/F BRASS", "field": "diameter",
      "pick": \{"start": 8, "end": 9, "unit": "mm", "is_in_thousands": false}},
    \{"group": "", "description": "SPACER M3 L=12 M/F BRASS", "field": "length",
      "pick": \{"start": 12, "end": 16, "unit": "m", "is_in_thousands": false}},
    \{"group": "", "description": "SPACER M3 L=12 M/F BRASS", "field": "material",
      "pick": \{"start": 19, "end": 24, "unit": null, "is_in_thousands": false}},
    \{"group": "", "description": "SPACER M3 L=,5m BRASS", "field": "diameter",
      "pick": \{"start": 8, "end": 9, "unit": "mm", "is_in_thousands": false}},
    \{"group": "", "description": "SPACER M3 L=,5m BRASS", "field": "length",
      "pick": \{"start": 13, "end": 15, "unit": "m", "is_in_thousands": false}},
    \{"group": "", "description": "SPACER M3 L=,5m BRASS", "field": "material",
      "pick": \{"start": 16, "end": 21, "unit": null, "is_in_thousands": false}}
  ], "splits": [\{"group": "", "within": [], "word": "spacer"}]}
  """

test "a saved size that's now read differently counts as unanswered" with scenarios {
  with_catalog(() => {
    write_file("spacers.csv", "description\n\"{misread_spacers.join("\"\n\"")}\"\n")
    write_file("answers.json", answers_with_misread_lengths)
    expect run_command("spacers.csv --export").exit_code == 0
    expect exported_cells("diameter_mm", "diameter_status") == ["3 confirmed", "3 confirmed"]
    expect exported_cells("length_mm", "length_status") == ["review", "review"]
    expect exported_cells("material", "material_status") == ["BRASS confirmed", "BRASS confirmed"]
    expect (read_file("filled.csv") else "").ends_with(",spacer\n")
  })
}
