import ./helpers { marked }

fn unanswered(field: Field, texts: [Str]) -> Findings {
  Findings(field, Frozen.of(texts.map(text => Description(text))), texts.map(_ => none))
}

fn Findings.summary(self) -> Text {
  List
    .filled_by(@answers.size, part => match @outcome(part) {
      :confirmed(value) => "confirmed {value.text('.')}"
      :filled(value) => value.text('.')
      :absent => "absent"
      :review(doubt) => copy doubt.name
    })
    .join(", ")
}

test "an answer settles other parts, until it's withdrawn" {
  var lengths = unanswered(:length, ["PIN 8x40", "PIN 6x2,5", "PIN 4x10 A2", "PIN"])
  expect lengths.summary() == "untaught, untaught, untaught, untaught"
  lengths.set_answer(0, marked("PIN 8x<40>", :length).choice)
  expect lengths.summary() == "confirmed 40 mm, 2.5 mm, disputed, not_found"
  lengths.set_answer(0, none)
  expect lengths.summary() == "untaught, untaught, untaught, untaught"
}

test "a field is absent only if nothing new in the description could be it" {
  var lengths = unanswered(:length, ["NUT M8", "WING NUT M10", "STUD M8x40"])
  lengths.set_answer(0, Choice.nothing)
  expect lengths.summary() == "confirmed nothing, absent, not_found"

  var materials = unanswered(:material, ["HEX NUT M8", "NUT M10", "NUT M8 BRASS"])
  materials.set_answer(0, Choice.nothing)
  expect materials.summary() == "confirmed nothing, absent, not_found"
}

test "answers that contradict each other stand, but fill nothing" {
  var diameters = unanswered(:diameter, ["PIN 8x40", "PIN 40x8", "PIN 6x20"])
  diameters.set_answer(0, marked("PIN <8>x40", :diameter).choice)
  diameters.set_answer(1, marked("PIN 40x<8>", :diameter).choice)
  expect diameters.summary() == "confirmed 8 mm, confirmed 8 mm, unexplained"
}
