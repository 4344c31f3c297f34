import ./helpers { cells_after, confirmed, marked, says, taught }
import ./lesson { Lesson }
import ./search { Example }

test "stainless steel isn't filled in as steel, nor PA66-GF30 as PA66" {
  answers = [
    `BOLT M[8]x{40} (STEEL)`,
    `BOLT M[10]x{60} (PA66) WHITE`,
    `BOLT M[6]x{20} HEX (STEEL)`,
  ].flat_map(text => confirmed(text))
  familiar = ["STEEL", "STEEL WHITE", "HEX PA66"].map(ending => "BOLT M8x50 {ending}")
  expect cells_after(answers, :material, familiar)
    == ["STEEL filled", "STEEL filled", "PA66 filled"]

  new = [
    "STAINLESS STEEL", "STEEL ZN", "S/STEEL", "STEEL (STAINLESS)", "PA66-GF30", "PA66 GF30",
  ].map(ending => "BOLT M8x50 {ending}")
  expect cells_after(answers, :material, new) == List<Text>.filled(6, "review")

  more = confirmed(`BOLT M[8]x{55} (STAINLESS STEEL)`) + confirmed(`BOLT M[8]x{55} (STEEL) ZN`)
  expect cells_after(answers + more, :material, new)
    == ["STAINLESS STEEL filled", "STEEL filled", "review", "review", "review", "review"]
}

test "a code such as GF30 is a word after a material, but not before one" {
  answers = confirmed(`BOLT M[8]x{40} (PA66)`) + confirmed("(PA66) NUT M[6]")
  nuts: List<Text> = ["NUT M8 GF30 PA66", "NUT M8 PA66 GF30", "NUT M8 GF PA66"]
  expect cells_after(answers, :material, nuts) == ["PA66 filled", "review", "review"]
}

test "a known material with a word in front of it may be another material" {
  lesson = taught(:material, ["PIN 8x40 <STEEL>", "<BRASS> ROD L=5", "NUT, <STEEL>, M8"])
  expect says(lesson, "NUT (STEEL) 4") == "STEEL" and says(lesson, "RIVET (STEEL) 4") == "disputed"
  expect says(lesson, "NUT (STAINLESS STEEL) 4") == "disputed"
  expect says(lesson, "RIVET (STAINLESS STEEL) 4") == "disputed"
}

// What may stand on one side of a material, with the word that a person sees next to it there.
table Side   | before: Str      | after: Str       | word: Str {
  edge       | ""               | ""               | ""
  number     | "SOFT 8 "        | " 8 SOFT"        | ""
  metric     | "SOFT 8 mm, "    | ", 8 mm SOFT"    | ""
  inches     | "SOFT 2-inch "   | " ½ inch SOFT"   | ""
  hex        | "HEX "           | " HEX"           | "hex"
  signed_hex | "SOFT hex - "    | " (Hex) SOFT"    | "hex"
  soft       | "SOFT/"          | "-SOFT"          | "soft"
  far_soft   | "SOFT \u{200b} " | " \u{200b} SOFT" | "soft"
  letter     | "8 A "           | " A 8"           | "a"
  code       | "A8 "            | " A8"            | "a0"
}

data MaterialPart { before: Side, is_steel: Bool, after: Side }

fn MaterialPart.example(self) -> Example {
  marked("{@before.before}<{if @is_steel { "STEEL" } else { "PA66" }}>{@after.after}", :material)
}

// A code ends in a number, so it's no word to what follows it.
fn MaterialPart.words(self) -> (Str, Str) {
  (if @before is :code { "" } else { @before.word }, @after.word)
}

fn MaterialPart.has_new_word(self, answered: [MaterialPart]) -> Bool {
  (before, after) = @words()
  before != "" and not answered.any(part => part.words().0 == before)
    or after != "" and not answered.any(part => part.words().1 == after)
}

test "whatever the examples are, no material is filled in beside a new word" (
  answered: [MaterialPart; 5],
) {
  lesson = Lesson(answered.map(part => part.example()))
  for before in Side.all {
    for after in Side.all {
      part = MaterialPart { before, is_steel: answered[0].is_steel, after }
      text = copy part.example().description.text
      if part.has_new_word(answered) { expect (text, says(lesson, text)) == (text, "disputed") }
    }
  }
}

test "a material waits just while a word beside it hasn't stood on that side of one" {
  chosen = MaterialPart { before: each(Side.all), is_steel: true, after: each(Side.all) }

  // These rule out every pattern that needs more than a known material, or that finds another word.
  examples = ["<STEEL>", "<PA66>", "RED", "ZN8", "BIG <STEEL>", "BIG RED"].flat_map(middle => [
    "{chosen.before.before}{middle}{chosen.after.after}",
    ";{middle};",
  ])
  lesson = Lesson(examples.map(text => marked(text, :material)))
  for before in Side.all {
    for after in Side.all {
      part = MaterialPart { before, is_steel: false, after }
      text = copy part.example().description.text
      expect "{text}: {says(lesson, text)}"
        == "{text}: {if part.has_new_word([chosen]) { "disputed" } else { "PA66" }}"
    }
  }
}

test "a word isn't made familiar by a piece that only has the chosen material's name" {
  lesson =
    taught(:material, ["<STEEL> PIN 8 STEEL", "<STEEL> 6 CAP STEEL 5", "STEEL ZN 4 <STEEL> 3 2"])
  expect says(lesson, "STEEL PIN 7 STEEL") == "STEEL"
  expect says(lesson, "STEEL ZN 7 STEEL") == "disputed"
}
