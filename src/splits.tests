fn words(text: Str) -> Text { words_of(Description(text)).join(" ") }

test "only whole words count, once each and in any case" {
  expect words("HEX Coupling NUT, hex-head (RÖHRE)") == "hex coupling nut head röhre"
  expect has_word(Description("Coupling nut"), "coupling")
  expect not has_word(Description("COUPLINGS M8x24"), "coupling")
}

test "letters that run into a digit aren't a word" {
  expect words("NUT M8x1 A2 316L 2cmxL=40 Ø.5") == "nut"
  expect words(`PIN 8 x½ ½"`) == "pin"
  expect words(`90°ELBOW 1/2"NPT L=40 M 8 A`) == "elbow npt l m a"
}

test "a number's unit isn't a word" { expect words("HOSE 12 mm 5m 2 in") == "hose" }

test "a part has just the words that are listed for it" (text: Text) {
  description = Description(text)
  for piece in description.pieces {
    expect has_word(description, piece.key) == words_of(description).has(piece.key)
  }
}

const by_coupling = Split { group: "nuts", word: "coupling" }
const by_hex = Split { group: "nuts", word: "hex" }
const couplings_by_hex = Split { group: "nuts", within: ["coupling"], word: "hex" }

test "a new group is named after the old one, if that has a name" {
  expect couplings_by_hex.name() == "nuts / coupling / hex" and group_name("nuts", []) == "nuts"
  expect group_name("", ["washer"]) == "washer" and group_name("", []) == ""
  expect group_name("", ["washer", "flat"]) == "washer / flat"
}

test "a part that has moved isn't taken by a later split of the group that it left" {
  nut = Description("HEX COUPLING NUT M6x18 A2")
  expect trail_of([by_coupling, by_hex], nut) == ["coupling"]
  expect trail_of([by_hex, by_coupling], nut) == ["hex"]
  expect trail_of([by_coupling, by_hex, couplings_by_hex], nut) == ["coupling", "hex"]
  expect trail_of([by_coupling, couplings_by_hex], Description("HEX NUT M8")).is_empty()
}

test "a split is removed with those inside it, and no others" {
  of_bolts = Split { ..by_coupling, group: "bolts" }
  namesake = Split { group: "nuts / coupling", word: "hex" }
  all: List<Split> = [by_coupling, of_bolts, by_hex, couplings_by_hex, namesake]
  expect without(all, by_coupling) == [of_bolts, by_hex, namesake]
  expect without(all, by_hex) == [by_coupling, of_bolts, couplings_by_hex, namesake]
  expect without(all, couplings_by_hex) == [by_coupling, of_bolts, by_hex, namesake]
}
