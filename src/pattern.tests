import ./helpers { inch_sizes }

const known = Conventions { materials: [["stainless", "steel"], ["a", "2"], ["steel"]] }

fn found(rule: Rule, text: Str, conventions: Conventions = known) -> Text {
  description = Description(text)
  rule.choose(description, conventions).value(description).text('.')
}

const after_m = Rule { target: :number(:fixed(:mm)), before: [:text("m")] }
const any_number = Rule { target: :number(:fixed(:mm)) }

test "a number is found by its neighbors, in any case" {
  expect found(after_m, "DIN 933 M8x40") == "8 mm"
  expect found(after_m, "nut m 2,5") == "2.5 mm"
  expect found(after_m, "PIN 8x40") == "nothing"
  last = Rule { ..any_number, before: [:text("x"), :number], after: [:edge] }
  expect found(last, "BOX 3 8x40") == "40 mm" and found(last, "8x40 A") == "nothing"
}

test "a rule that matches twice has to say which" {
  expect found(after_m, "M8 to M10") == "nothing"
  expect found(Rule { ..after_m, occurrence: :from_start(0) }, "M8 to M10") == "8 mm"
  expect found(Rule { ..after_m, occurrence: :from_end(0) }, "M8 to M10") == "10 mm"
  expect found(Rule { ..after_m, occurrence: :from_end(2) }, "M8 to M10") == "nothing"
}

test "a written unit comes before a rule's own" {
  expect found(any_number, "ROD 1,5 m") == "1500 mm"
  expect found(any_number, "ROD 2\"") == "nothing"
  expect found(Rule { target: :number(:refused) }, "ROD 15") == "nothing"
  expect found(Rule { target: :number(:next_written), after: [:text("x")] }, "2x30cm") == "20 mm"
  expect found(Rule { target: :number_in(:m) }, "HOSE 12mm 5m") == "5000 mm"
}

test "the conventions say what 1,250 means" {
  commas = Conventions { thousands_marks: [','] }
  expect found(any_number, "1,250") == "1.25 mm"
  expect found(any_number, "1,250", commas) == "1250 mm"
  expect found(any_number, "1.250", commas) == "1.25 mm"
  expect found(any_number, "1,25", commas) == "1.25 mm"
}

test "a material may be several pieces" {
  material = Rule { target: :known_material }
  expect found(material, "PIN Stainless Steel 8") == "Stainless Steel"
  expect found(material, "PIN A2") == "A2" and found(material, "PIN A2K") == "nothing"
  expect found(Rule { target: :word, after: [:edge] }, "PIN PA66") == "PA66"
  between = Rule { target: :stretch, before: [:text("(")], after: [:text(")")] }
  expect found(between, "PIN (cast iron) 8 (") == "cast iron"
}

test "a pattern takes its first rule that finds something, and can say which" {
  pattern = Pattern {
    rules: [after_m, Rule { ..any_number, after: [:edge] }],
    conventions: Frozen.of(known),
  }

  expect pattern.value(Description("M8x40")).text('.') == "8 mm"
  expect pattern.value(Description("8x40")).text('.') == "40 mm"
  expect pattern.reason(Description("8x40")) == "the number at the end, in mm by default"
  expect pattern.text()
    == "the number after [m], in mm by default; or else the number at the end, in mm by default"
}

test "a rule is put into words" {
  expect Rule { ..any_number, before: [:text("x"), :number], occurrence: :from_end(1) }.text()
    == "the 2nd-last number after [# x], in mm by default"
  expect Rule { target: :word, before: [:text("pin"), :edge], after: [:text(",")] }.text()
    == "the word after [pin] at the start and before [,]"
}

test ordinal {
  2  => "2nd"
  3  => "3rd"
  4  => "4th"
  11 => "11th"
  13 => "13th"
  21 => "21st"
}

// Each rule that finds the number at `at` by its position and up to two neighbors on each side.
fn rules_that_find(description: Description, at: Size) -> List<Rule> {
  var rules = List<Rule>()
  sides = [-1, 1].map(step => [1, 2].map(distance => {
    piece = description.pieces.get(at + step * distance) else return Neighbor.edge
    if piece.is_numeric() { Neighbor.number } else { Neighbor.text(piece.key) }
  }))

  for before in 0..=2 {
    for after in 0..=2 {
      for count in 0..4 {
        for occurrence in [Occurrence.only, :from_start(count), :from_end(count)] {
          rules.push_unique(Rule {
            ..any_number,
            before: copy sides[0][..before],
            after: copy sides[1][..after],
            occurrence,
          })
        }
      }
    }
  }

  rules.filter(rule => found(rule, description.text) == "77 mm")
}

test "where a rule would find a metric size, its pattern finds nothing if that's in inches" {
  format = each("M8x1 L=$ A2", "M8x1 L$", "Ø$ M8 BOX 50", "$ LONG M8x1", "M8 4x$x30", "M8 ($), 5m")
  metric = Description(format.replace("$", "77"))
  rules = rules_that_find(
    metric,
    metric.pieces.find_where(piece => piece.key == "77") else panic("it's there"),
  )
  expect rules.size >= 9
  for size in inch_sizes {
    description = Description(format.replace("$", size))
    for rule in rules {
      pattern = Pattern { rules: [rule, after_m], conventions: Frozen.of(known) }
      expect "{description.text}: {pattern.value(description).text('.')} by {pattern.reason(description)}"
        == "{description.text}: nothing by {rule.text()}"
    }
  }
}

test "a size in inches ends no pattern that doesn't land on it, nor one for a material" {
  size = inch_sizes[each(0..inch_sizes.size)]
  description = Description("STUD M8 L={size} STEEL")
  (rules, value) = each(
    ([Rule { ..any_number, before: [:text("x")] }, after_m], "8 mm"),
    (
      [Rule { target: :known_material, before: [:text("=")] }, Rule { target: :known_material }],
      "STEEL",
    ),
  )
  expect Pattern { rules, conventions: Frozen.of(known) }.value(description).text('.') == value
}

test "a rule that can't tell a size in inches from another match doesn't pass over it" {
  size = inch_sizes[each(0..inch_sizes.size)]
  rules = [Rule { ..any_number, before: [:text("="), :text("l")] }, after_m]
  pattern = Pattern { rules, conventions: Frozen.of(known) }
  for other in inch_sizes + ["50", "5cm", "2 kg"] {
    for text in ["M8 L={size}, L={other}", "M8 L={other}, L={size}"] {
      expect (text, pattern.value(Description(text))) == (text, :nothing)
    }
  }
}
