import ./choice { Field, Measure, Span }
import ./helpers { marked, says, taught, taught_formats }

test "with no examples, nothing is filled in" {
  expect says(taught(:length, []), "BOLT M8x40") == "no patterns"
}

test "one example settles only descriptions that are like it" {
  lesson = taught(:diameter, ["BOLT M<8>x40 STEEL"])
  expect says(lesson, "BOLT M2,5x16 BRASS") == "2.5 mm"
  expect says(lesson, "SCREW M6x20 STEEL") == "disputed"
}

test "a second example rules out what was a coincidence" {
  lesson = taught(:diameter, ["BOLT M<8>x40 STEEL", "DIN 912 SCREW M<6>x20"])
  expect says(lesson, "STUD M12x100 BRASS") == "12 mm"
  expect says(lesson, "STUD M12x100 A2") == "disputed"  // It was the 2nd-last number in both.
  expect lesson.patterns[0].text() == "the number after [m], in mm by default"
}

test "a group may have several formats" {
  lesson = taught(:length, ["M8x<40>", "BOLT M6x<20> A2", "D=8 L=<30>", "L=<25> D=4 BRASS"])
  expect says(lesson, "STUD M10x60 STEEL") == "60 mm"
  expect says(lesson, "D=3 L=12") == "12 mm"
  expect lesson.patterns[0].rules.size == 2
}

test "a position that fits every example doesn't settle an unfamiliar description" {
  lesson = taught(:diameter, ["M<8>x40", "PIN D=<6> L=30", "ROD Ø<5> 100 LONG"])
  expect says(lesson, "PIN L=40 D=8") == "disputed"
  expect says(lesson, "ISO 4017 8/40") == "disputed"
}

test "an example may say that a field isn't given" {
  expect says(taught(:length, ["WASHER 8x1,6"]), "WASHER 10x2") == "nothing"
  lesson = taught(:length, ["WASHER 8x1,6", "PIN 8x<40>"])
  expect says(lesson, "WASHER 10x2") != "2 mm"
}

test "examples that contradict each other leave no patterns" {
  lesson = taught(:diameter, ["PIN <8>x40", "PIN 40x<8>"])
  expect says(lesson, "PIN 6x20") == "no patterns" and lesson.unexplained == 0
}

test "opinions say who wants what" {
  lesson = taught(:diameter, ["BOLT M<8>x40"])
  opinions = lesson.opinions(Description("933 BOLT M6x20"))
  expect opinions.map(opinion => opinion.value.text('.')) == ["6 mm", "933 mm"]
  expect opinions[1].reason == "the first number, in mm by default"
  expect opinions.sum(opinion => opinion.votes) == lesson.patterns.size
}

test "a thread's pitch isn't filled in as the length, beside an L= that was taught too" {
  lesson = taught(:length, ["M8x<40>", "BOLT M6x<20> A2", "D=8 L=<30>", "L=<25> D=4 BRASS"])
  expect says(lesson, "STUD M8x1 L=40 ZN BOX 50") == "disputed"
}

const length_phrases = ["M8x1", "L=40", "70 LONG", "3m"]

test "nothing is filled in while any rule in use finds another value" (are_taught: [Bool; 8]) {
  var examples = List<Example>()
  for at, is_taught in are_taught {
    if is_taught { examples.push(marked(taught_formats[at], :length)) }
  }

  lesson = Lesson(examples)
  for first in length_phrases {
    for second in length_phrases {
      description = Description("STUD {first} ZN {second} ZN")
      :agreed(value) = lesson.verdict(description) else continue
      for pattern in lesson.patterns {
        for rule in pattern.rules {
          found = rule.choose(description, pattern.conventions.value).value(description)
          expect found is :nothing or found == value
        }
      }
    }
  }
}

// ---- Units and thousands ----

test "units tell numbers apart, and are converted" {
  lesson = taught(:length, ["HOSE 12mm <5m> RED", "TUBE <2,5 m> 8mm"])
  expect says(lesson, "PIPE 20mm PVC 0,75 m") == "750 mm"
}

test "a number with no unit takes the one that was confirmed" {
  lesson = Lesson([marked("ROD L=<12>", :length, :cm)])
  expect says(lesson, "ROD L=3,5") == "35 mm"
  expect says(taught(:length, ["ROD L=<12mm>"]), "ROD L=3,5") == "nothing"
  expect says(taught(:diameter, ["ROD <8>x40mm"]), "ROD 2x30cm") == "disputed"
}

test "1,250 is disputed until one like it is confirmed" {
  plain = marked("ROD L=<40>", :length)
  expect says(Lesson([plain]), "ROD L=1,250") == "disputed"
  decimal = Lesson([plain, marked("ROD L=<3,175>", :length)])
  expect says(decimal, "ROD L=1,250") == "1.25 mm" and says(decimal, "ROD L=1.250") == "disputed"
  thousands = Lesson([plain, marked("ROD L=<2.000>", :length, is_in_thousands: true)])
  expect says(thousands, "ROD L=1.250") == "1250 mm" and says(thousands, "ROD L=1.25") == "1.25 mm"
}

// ---- Materials ----

test "a word in a material's place isn't taken for one until it's confirmed" {
  lesson =
    taught(:material, ["PIN 8x40 <STEEL>", "BOLT M6x20 <A2>", "STUD M4x10 <STAINLESS STEEL>"])
  expect says(lesson, "STUD M5x30 Stainless Steel") == "Stainless Steel"
  expect says(lesson, "STUD M5x30 BLACK") == "disputed"
}

test "a material can be picked out of the middle of a code" {
  expect says(taught(:material, ["M M 8 A2 A<2 A2>"]), "M M 8 A2 A2 A2") == "2 A2"
}

test "a color isn't filled in as a material where examples name several materials" {
  lesson = taught(:material, ["BRUSH/STEEL/<STEEL>/BRASS/RED", "BRUSH/RED/<BRASS>/SOFT/ROUND"])
  expect says(lesson, "BRUSH/RED/BLACK/RED/RED") == "disputed"
}

test "whatever stands around the examples' materials, only a confirmed one is filled in" {
  others: List<Text> = ["RED", "STEEL"]
  (first, second) = (each(0..8), each(0..8))
  lesson = Lesson(
    [first, second].map(bits => {
      marked(
        "BRUSH/{others[bits % 2]}/<BRASS>/{others[bits / 2 % 2]}/{others[bits / 4]}/X",
        :material,
      )
    }) + [marked("SOFT/<STEEL>/ROUND/SOFT/X", :material)]
  )
  for neighbor in others + ["BIG"] {
    said = says(lesson, "BRUSH/{neighbor}/BLACK/{neighbor}/BIG/X")
    expect said is "disputed" | "nothing" | "STEEL" | "BRASS"
  }
}

// ---- The search, on any examples ----

const words = ["M", "x", "8", "40", "1,250", "2 cm", "1/2\"", "steel", "A2", "=", "L", ","]

// Returns an example of any valid choice, in a description made of `words`.
fn any_example(field: Field, picks: [u8], place: u8) -> Example {
  description = Description(picks.map(pick => words[pick % words.size]).join(" "))
  at = place % 8
  choice: Choice = if field.is_length {
    :measure(Measure {
      at,
      unit: if place < 128 { :mm } else { :cm },
      is_in_thousands: place % 3 == 1,
    })
  } else {
    :words(Span { first: at, last: at + place % 3 })
  }

  Example {
    description,
    choice: if choice.is_valid(field, description) { choice } else { :nothing },
  }
}

test "the search finds patterns or names an obstacle" (field: Field, drawn: List<([u8; 6], u8)>) {
  lesson = Lesson(drawn.first_items(6).map(((picks, place)) => any_example(field, picks, place)))
  if not drawn.is_empty() {
    expect lesson.patterns.is_empty() == (lesson.unexplained is not none)
  }

  if drawn.size == 1 { expect not lesson.patterns.is_empty() }
}

// The lesson would drop one that doesn't, and with it the disputes that it was there for.
test "every pattern that's proposed fits the examples" (drawn: List<([u8; 6], u8)>) {
  examples = drawn.first_items(4).map(((picks, place)) => any_example(:length, picks, place))
  for pattern in search.propose(examples).patterns {
    for example in examples { expect pattern.value(example.description) == example.value() }
  }
}
