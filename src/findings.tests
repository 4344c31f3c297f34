import ./helpers { marked, summary, unanswered }

test "an answer settles other parts, until it's withdrawn" {
  var lengths = unanswered(:length, ["PIN 8x40", "PIN 6x2,5", "PIN 4x10 A2", "PIN"])
  expect summary(lengths) == "untaught, untaught, untaught, untaught"
  lengths.set_answer(0, marked("PIN 8x<40>", :length).choice)
  expect summary(lengths) == "confirmed 40 mm, 2.5 mm, disputed, not_found"
  lengths.set_answer(0, none)
  expect summary(lengths) == "untaught, untaught, untaught, untaught"
}

test "answers that contradict each other stand, but fill nothing" {
  var diameters = unanswered(:diameter, ["PIN 8x40", "PIN 40x8", "PIN 6x20"])
  diameters.set_answer(0, marked("PIN <8>x40", :diameter).choice)
  diameters.set_answer(1, marked("PIN 40x<8>", :diameter).choice)
  expect summary(diameters) == "confirmed 8 mm, confirmed 8 mm, unexplained"
}

test "an answer that's replaced or withdrawn teaches nothing more" {
  var lengths = unanswered(:length, ["PIN 8x40", "PIN 6x20"])
  lengths.set_answer(0, Choice.nothing)
  expect summary(lengths) == "confirmed nothing, absent"
  lengths.set_answer(0, marked("PIN <8>x40", :length, :cm).choice)
  expect summary(lengths) == "confirmed 80 mm, 60 mm"
  lengths.set_answer(0, marked("PIN 8x<40>", :length).choice)
  expect summary(lengths) == "confirmed 40 mm, 20 mm"

  var materials = unanswered(:material, ["PIN 8 STEEL", "PIN 8 BRASS", "PIN 6 BRASS"])
  materials.set_answer(0, marked("PIN 8 <STEEL>", :material).choice)
  materials.set_answer(1, marked("PIN 8 <BRASS>", :material).choice)
  expect summary(materials) == "confirmed STEEL, confirmed BRASS, BRASS"
  materials.set_answer(1, none)
  expect summary(materials) == "confirmed STEEL, disputed, disputed"
}
