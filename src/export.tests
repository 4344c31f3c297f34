import random
import ./by_hand
import ./catalog { Catalog }
import ./description { Description }
import ./helpers { answer, column, confirmed, random_choice, rod_catalog, workbook_of }
import ./splits { Split }
import ./workbook { Answer }

fn exported(text: Str, answers: [Answer], min_places: Size = 0) -> Text {
  to_csv(Workbook(Catalog.read(text), answers), min_places)
}

test "each field comes with its status and its pattern" {
  text = exported("id,description,diameter\n1,M8x40 A2,\n2,\"M2,5x16 A2\",\n3,M6x20 A2,6.1\n", [
    answer("M<8>x40 A2", :diameter),
    answer("M8x40 <A2>", :material),
  ])
  rule = `"the number after [m], in mm by default"`
  rest = "review,no examples in this group yet"
  expect text.lines() == [
    "id,description,diameter,length_mm,material,diameter_status,diameter_pattern,length_status,length_pattern,material_status,material_pattern",
    "1,M8x40 A2,8 mm,,A2,confirmed,{rule},{rest},confirmed,the known material",
    "2,\"M2,5x16 A2\",2.5 mm,,A2,filled,{rule},{rest},filled,the known material",
    "3,M6x20 A2,6.1,,A2,given,,{rest},filled,the known material",
  ]
}

test "a disputed field stays empty, with the competing values beside it" {
  text = exported("id;description\n1;933 M6x20\n", [answer("M<8>x40", :diameter)])
  expect column(text, "diameter_mm") == [""] and column(text, "diameter_status") == ["review"]
  expect column(text, "diameter_pattern")[0]
    .starts_with("patterns disagree: 6 mm by the number after [m]")
  expect column(text, "diameter_pattern")[0].contains(" | 933 mm by the first number")
}

test "the catalog's own cells come through unchanged" (rows: List<(Text, Text, Text)>) {
  var writer = csv.Writer.for_programs(',')
  writer.write_row(["note", "description", "length"])
  for (note, description, length) in rows { writer.write_row([note, description, length]) }

  text = exported(writer.take_text(), [answer("<8>", :length)])
  expect column(text, "note") == rows.map(row => row.0)
  expect column(text, "description") == rows.map(row => row.1)
  for at, length in column(text, "length") { expect rows[at].2.is_blank() or length == rows[at].2 }
}

// ---- The rule beside a value ----

// Follows each rule that the export names, and returns how many there were.
fn check_rules(descriptions: [Text], answers: [Answer]) -> Int {
  text = to_csv(workbook_of(descriptions, answers))
  materials = answers.filter_map(answer => {
    :words(span) = answer.choice else return none
    (Description(answer.description), span)
  })

  var count = 0
  for field in Field.all {
    values = column(text, if field.is_length { "{field.name}_mm" } else { copy field.name })
    statuses = column(text, "{field.name}_status")
    for row, source in column(text, "{field.name}_pattern") {
      named = match statuses[row] {
        "review" => copy (source.strip_prefix("patterns disagree: ") else continue)
        "confirmed" | "absent" if source.is_empty() => continue
        else => "{values[row]}{if field.is_length { " mm" } else { "" }} by {source}"
      }

      for opinion in named.split_text(" | ") {
        (value, some(rule)) = opinion.cut_text(" by ") else panic("it names no rule")

        // Where nothing was found, each of the pattern's rules is named.
        for each_rule in rule.split_text("; or else ") {
          found = by_hand.follow(each_rule, Description(descriptions[row]), materials).text('.')
          expect "{descriptions[row]}: {found} by {each_rule}"
            == "{descriptions[row]}: {value} by {each_rule}"
          count += 1
        }
      }
    }
  }

  count
}

// A description has one text from each of these, so that many are alike.
const slots: List<List<Text>> = [
  ["", "PIN ", "DIN 933 ", "STEEL PIN, "],
  ["", "M", "D=", "#"],
  ["8", "2,5", "12mm", "1.250", `1/2"`],
  ["x", " L=", " "],
  ["40", "3cm", "1,250", "1,250 m", `1 1/2"`, `½"`, ""],
  ["", " STEEL", " STAINLESS STEEL", " A2", " (A2) 100"],
]

test "each rule in the export gives the value beside it, when it's followed by hand" (seed: u64) {
  var rng = random.new(seed), descriptions = List<Text>(), answers = List<Answer>()
  for _ in 0..12 {
    descriptions.push_unique(slots.map(texts => copy texts[rng.below(texts.size)]).join(""))
  }

  for description in descriptions.first_items(1 + rng.below(3)) {
    for field in Field.all {
      choice = random_choice(field, Description(description), edit rng)
      answers.push(Answer { group: "", description, field, choice })
    }
  }

  _ = check_rules(descriptions, answers)
}

test "a rule tells the sign # from any number" {
  expect check_rules(["SCREW #4 40", "SCREW #6 30"], [answer("SCREW #<4> 40", :diameter)]) == 2
}

test "a dispute about a number that's in doubt can be followed" {
  expect check_rules(["L=2 mtrs"], [answer("L=<40>", :length), answer("L=<5> ZN", :length)]) == 2
}

test "a rule that lands on inches in one of its two matches can be followed" {
  expect check_rules([`D=8 L=½" (A2) 100`], [answer("PIN D=<6> 40", :diameter)]) >= 2
}

test "a rule for a part of a code can be followed" {
  expect check_rules(["A2 A2 A2"], [answer("A<2 A2> A2", :material)]) == 1
}

// ---- The columns' units and the decimal mark ----

test "a length is in its column's unit, and the file is written as the catalog was" {
  text = exported("\u{feff}description;Length (m)\r\nL=1,1cm;\r\nL=0,07 km;\r\nL=3,1750mm;\r\n", [
    answer("L=<5mm>", :length),
    answer("L=<2m>", :length),
  ])
  expect column(text, "Length (m)") == ["0,011", "70", "0,003175"]
  expect text.starts_with("\u{feff}description;") and text.ends_with("\r\n")
}

test "a heading's unit is that of its own column, with any separator" {
  (separator, mark) = each((",", "."), (";", ","), ("\t", "."), ("|", "."))
  (heading, length) = each(
    ("length", "1250.5 mm"),
    ("Length [µm]", "1250500"),
    ("length_mm", "1250.5"),
    ("LENGTH-CM", "125.05"),
    ("length dm", "12.505"),
    ("Length (Metres)", "1.2505"),
    ("length_km", "0.0012505"),
  )
  text = exported(
    "material;{heading};description;diameter_cm\n;;ROD D=8 L=1250.5 A2;\n".replace(";", separator),
    confirmed(`ROD D=[6] L={40} (A2)`),
  )
  expect csv.rows(text, csv.Separator(separator[0]))[1][..4].join("/")
    == "A2/{length.replace(".", mark)}/ROD D=8 L=1250.5 A2/0{mark}8"
}

test "a column headed Length in m is the one that's filled" {
  text = exported(
    "description,Length in m\nROD Ø12 L=3m STEEL,3\nROD Ø8 L=200cm STEEL,\n",
    confirmed(`ROD Ø[8] L={200cm} (STEEL)`),
  )
  expect column(text, "Length in m") == ["3", "2"]
  expect column(text, "length_status") == ["given", "confirmed"] and not text.contains("length_mm")

  expect Catalog.read("description,Length in inches\n").header.has("length_mm")
  expect Catalog.read("description,Length in mm,length_mm\n") fails catalog.Problem.two_columns(
    "length"
  )
}

// A catalog that has these diameters, lengths and notes, and then a part that has none.
fn catalog_above(rows: [List<Text>], description: Str, separator: csv.Separator) -> Text {
  var writer = csv.Writer.for_programs(separator)
  writer.write_row(["description", "diameter_mm", "length_mm", "note"])
  for row in rows { writer.write_row(["PIN", row[0], row[1], row[2]]) }
  writer.write_row([description, "", "", ""])
  writer.take_text()
}

test "the export has the decimal mark that the catalog's own sizes have" {
  (separator, diameters, length, cell) = each(
    ("\t", "12,5", "", "\t1,25\t"),
    (",", "12,5", "", `,"1,25",`),
    (";", "12.5", "", ";1.25;"),
    ("\t", "1,250", "", "\t1.25\t"),
    (";", "12.5 8,5", "", ";1,25;"),
    ("\t", "12", "40,5", "\t1,25\t"),
  )
  rows: List<List<Text>> = diameters.words().map(diameter => [copy diameter, copy length, ""])
  text = exported(
    catalog_above(rows, "ROD Ø1,25 L=2m STEEL", csv.Separator(separator[0])),
    confirmed(`ROD Ø[1,25] L={2m} (STEEL)`),
  )
  expect text.contains("{cell}2000")
  expect column(text, "diameter_mm")[..rows.size].join(" ") == diameters
}

// Cells that a catalog may have, each with the decimal mark that it shows.
table DrawnCell | written: Str | mark: Str {
  blank         | ""           | ""
  whole         | "12"         | ""
  comma         | "12,5"       | ","
  point         | "12.5"       | "."
  with_unit     | "0,25 m"     | ","
  abbreviated   | "ca. 8,5"    | ","
  four_places   | "3.1750"     | "."
  three_places  | "0.125"      | ""
  thousands     | "1,250 mm"   | ""
  two_marks     | "1.250,5"    | ""
  range         | "1,5-2,5"    | ""
  no_whole      | ".5"         | ""
  list          | "8, 10."     | ""
}

test "both columns get the one mark that either shows, or else the separator's" (
  drawn: [(DrawnCell, DrawnCell, DrawnCell); 2],
) {
  rows: List<List<Text>> =
    drawn.map(row => [copy row.0.written, copy row.1.written, copy row.2.written])
  shown = Set.of(drawn.flat_map(row => [row.0.mark, row.1.mark]).filter(mark => mark != "")).keys()
  for separator in [",", ";", "\t", "|"] {
    mark = if shown is [only] { only } else if separator == ";" { "," } else { "." }
    text = exported(
      catalog_above(rows, "ROD Ø1,25 L=40.5 STEEL", csv.Separator(separator[0])),
      confirmed(`ROD Ø[1,25] L={40.5} (STEEL)`),
    )
    written = csv.rows(text, csv.Separator(separator[0]))
    expect written[3][1..3] == ["1{mark}25", "40{mark}5"]
    for at, row in rows { expect written[at + 1][1..4] == row }
  }
}

// ---- Splits ----

test "a split adds pattern_group, even beside a column of that name, or if it moves no part" {
  text = "group,description,pattern_group\n nuts ,HEX NUT,mine\nnuts,CAP NUT,\n"
  (split, added) = each(
    (Split { group: "nuts", word: "hex" }, "nuts / hex"),
    (Split { group: "nuts", word: "wing" }, "nuts"),
    (Split { group: "gone", word: "hex" }, "nuts"),
  )
  usual = exported(text, []).lines().map(line => copy line)
  expect to_csv(Workbook(Catalog.read(text), [], [split])).lines()
    == ["{usual[0]},pattern_group", "{usual[1]},{added}", "{usual[2]},nuts"]
}

// A part as the plain model has it. `key` tells its group from any other with the same name.
data SortedPart { group: Text, description: Text, key: Text, name: Text }

const drawn_words: List<Text> = ["hex", "coupling", "nut"]

fn drawn_part(edit rng: random.Rng) -> SortedPart {
  group = ["", "hex", "nuts", "nuts", "nuts", "nuts / hex"][rng.below(6)]
  description = [
    ["", "HEX ", "Hex ", "HEX2 "][rng.below(4)],
    ["", "COUPLING ", "COUPLINGS "][rng.below(3)],
    ["NUT ", "BOLT "][rng.below(2)],
    ["M8x1", "M10x30", "D=6 L=2m", `M8x2"`][rng.below(4)],
    ["", " A2", " BRASS"][rng.below(3)],
  ].join("")
  SortedPart { group, description, key: "<{group}>", name: group }
}

// Moves the parts as the editor would by hand.
fn split_by_hand(edit parts: List<SortedPart>, key: Str, word: Str) {
  for edit part in parts {
    if part.key == key and part.description.lower_ascii().words().has(word) {
      part.key.add(" {word}")
      part.name = if part.name.is_empty() { copy word } else { "{part.name} / {word}" }
    }
  }
}

fn catalog_of(parts: [SortedPart], group: fn(SortedPart) -> Text) -> Catalog {
  lines = parts.map(part => "{group(part)};{part.description}\n")
  Catalog.read("group;description\n{lines.join("")}")
}

test "after any splits, the export is that of a catalog that had those groups" (seed: u64) {
  var rng = random.new(seed), parts = List.filled_by(30, _ => drawn_part(edit rng))

  // Parts from the 24th on have left the catalog.
  var answered = List<(Int, Answer)>()
  for _ in 0..10 {
    at = rng.below(parts.size)
    SortedPart { group, description, .. } = parts[at]
    for field in Field.all {
      choice = random_choice(field, Description(description), edit rng)
      answered.push((at, Answer { group, description, field, choice }))
    }
  }

  rows = catalog_of(parts[..24], part => part.group)
  var book = Workbook(rows, answered.map(pair => pair.1))
  unsplit = copy book
  for _ in 0..1 + rng.below(5) {
    at = rng.below(24)
    word = drawn_words[rng.below(drawn_words.size)]
    within = copy book.product_group(book.row_parts[at]).trail
    book.set_splits(book.splits + [Split { group: parts[at].group, within, word }])
    split_by_hand(edit parts, copy parts[at].key, word)
  }

  by_hand_answers = answered.map(((at, answer)) => Answer { ..answer, group: parts[at].key })
  expected =
    csv.rows(to_csv(Workbook(catalog_of(parts[..24], part => part.key), by_hand_answers)), ';')
  for at, row in csv.rows(to_csv(book), ';')[1..] {
    expect row == [copy parts[at].group] + expected[at + 1][1..] + [copy parts[at].name]
  }

  expect book.answers() == unsplit.answers()
  expect to_csv(Workbook(rows, book.answers(), book.splits)) == to_csv(book)
  book.set_splits([])
  expect to_csv(book) == to_csv(unsplit)
}

// ---- --decimals ----

fn rod_answers() -> List<Answer> {
  confirmed(`ROD Ø[8] L={2m} (BRASS)`) + confirmed(`ROD Ø[12.5] L={750mm} (BRASS)`)
}

test "sizes are padded to a number of decimals, and no other column changes" {
  text = exported(rod_catalog, rod_answers(), min_places: 2)
  expect column(text, "diameter_mm") == ["8.00", "12.50", "6.35", "0.50", ""]
  expect column(text, "length_mm") == ["2000.00", "750.00", "1500.00", "300.00", "1000.00"]
  expect csv.rows(text, ',').map(row => row[..1] + row[3..])
    == csv.rows(exported(rod_catalog, rod_answers()), ',').map(row => row[..1] + row[3..])
  expect column(text, "diameter_status")[4] == "review"
  dispute = copy column(text, "diameter_pattern")[4]
  expect dispute.contains(" 10.5 mm by ") and dispute.contains(" 10500 mm by ")

  expect csv.rows(exported(rod_catalog, rod_answers(), min_places: 6), ',')[3][1..3]
    == ["6.350000", "1500.000000"]
}

test "decimals are counted in the column's unit, with the catalog's mark, and not in its cells" {
  mark = each(",", ".")
  rows = rod_catalog.lines()[1..].map(description => "{description};;\n").join("")
  text = exported(
    "description;Diameter;Length (m)\n{rows}ROD Ø20 L=3m BRASS;20;3{mark}0\n",
    rod_answers(),
    min_places: 2,
  )
  expect column(text, "Diameter")
    == ["8,00 mm", "12,50 mm", "6,35 mm", "0,50 mm", "", "20"].map(cell => cell.replace(",", mark))
  expect column(text, "Length (m)")
    == ["2,00", "0,75", "1,50", "0,30", "1,00", "3,0"].map(cell => cell.replace(",", mark))
}

test "an empty cell gets no decimals, and nor does a material that's a number" {
  text = exported(
    "description\nROD Ø8 L=2m 1.4301\nROD Ø10 L=3m 1.4301\nBALL Ø12 1.4301\nBALL Ø5 1.4301\n",
    [`ROD Ø[8] L={2m} (1.4301)`, `ROD Ø[10] L={3m} (1.4301)`, "BALL Ø[12] (1.4301)"].flat_map(
      part => confirmed(part)
    ),
    min_places: 5,
  )
  expect column(text, "diameter_mm") == ["8.00000", "10.00000", "12.00000", "5.00000"]
  expect column(text, "length_mm") == ["2000.00000", "3000.00000", "", ""]
  expect column(text, "length_status") == ["confirmed", "confirmed", "confirmed", "absent"]
  expect column(text, "material") == List<Text>.filled(4, "1.4301")
}

test "a size that needs more decimals than were asked for isn't rounded" {
  expect column(exported(rod_catalog, rod_answers(), min_places: 1), "diameter_mm")
    == ["8.0", "12.5", "6.35", "0.5", ""]

  text = exported(
    "description,Diameter,Length (m)\nROD Ø3.1750 L=1255mm BRASS,,\nROD Ø0 L=4mm BRASS,,\n",
    rod_answers() + confirmed(`ROD Ø[3.1750] L={1255mm} (BRASS)`),
    min_places: 2,
  )
  expect column(text, "Diameter") == ["3.175 mm", "0.00 mm"]
  expect column(text, "Length (m)") == ["1.255", "0.004"]
}
