import ./helpers { marked, workbook_of }

fn form_for(text: Str) -> Form { Form(workbook_of([text]), PartId { group: 0, part: 0 }) }

fn Form.values(self) -> Text {
  @choices.map(choice => choice?.value(@description).text('.') else "given").join(", ")
}

test "before any examples, the proposal is a guess" {
  expect form_for("DIN 933 M8x40 A2").values() == "8 mm, 40 mm, A2"
  expect form_for("Stainless steel pin L=2,5cm D=3").values() == "3 mm, 25 mm, Stainless steel"
  expect form_for("HOSE 12mm 5m").values() == "12 mm, 5000 mm, nothing"
  expect form_for("HOSE 1/2\" 15m").values() == "nothing, 15000 mm, nothing"
}

test "a disputed material is proposed by its whole name" {
  var book = workbook_of(["PIN 8 BRASS", "PIN 6 STAINLESS STEEL"])
  book.set_answer(book.ids[0], :material, marked("PIN 8 <BRASS>", :material).choice)
  expect Form(book, book.ids[1]).values().ends_with(", STAINLESS STEEL")
}

test "patterns propose once there are some, and a field that's given isn't asked" {
  var book = workbook_of(["PIN 40x8;8", "PIN 30x6;6"], headings: "description;diameter")
  book.set_answer(book.ids[0], :length, marked("PIN <40>x8", :length, :cm).choice)
  var form = Form(book, book.ids[1])
  expect form.values() == "given, 300 mm, nothing" and form.field == :material
  form.switch_field(1)
  form.move_choice(1)
  expect form.values() == "given, 60 mm, nothing"
}

test "a length moves between the numbers that can be read" {
  var form = form_for("M8 x 1/2\" 3 cm 40"), seen = List<Text>()
  for step in [1, 1, 1, -1] {
    form.move_choice(Step(step))
    seen.push(form.values().cut(',').0)
  }

  expect seen == ["30 mm", "40 mm", "8 mm", "40 mm"]
}

test "a unit can be changed unless it's written, and so can the reading of 1,250" {
  var bare = form_for("D=1,250"), written = form_for("D=1,25mm")
  bare.next_unit()
  expect bare.values().starts_with("12.5 mm")
  bare.toggle_thousands()
  expect bare.values().starts_with("12500 mm")
  written.next_unit()
  written.toggle_thousands()
  expect written.values().starts_with("1.25 mm")
}

test "a material can grow and shrink" {
  var form = form_for("M8 A2-70")
  form.switch_field(-1)
  for _ in 0..3 { form.resize_choice(1) }
  expect form.values().ends_with("A2-70")
  for _ in 0..9 { form.resize_choice(-1) }
  expect form.values().ends_with(", A")
  form.choose_nothing()
  expect form.values().ends_with("nothing")
}

test "no key puts a diameter on a part of a size in inches" {
  size = each(`1½"`, `1 1/2"`, `1-1/4"`, `1 ½"`, "2 1/2 in", "2-inch", "1½")
  var form = form_for("PIPE PVC Ø{size} L=2m")
  expect form.values() == "nothing, 2000 mm, PVC"
  step = Step(each(-1, 1))
  for _ in form.description.pieces {
    form.move_choice(step)
    expect form.values() == "2000 mm, 2000 mm, PVC"
  }
}

test "what stands next to a size in inches can still be chosen" {
  expect form_for(`HOSE PVC ID 13mm 1/2" L=5m`).values() == "13 mm, 5000 mm, PVC"
  expect form_for(`WASHER A2 1/2"`).values() == "nothing, nothing, A2"
  expect form_for("HEX BOLT M8x60/22 A2").values() == "8 mm, 60 mm, A2"
}

test "a fraction with no mark isn't proposed, but can be chosen" {
  var form = form_for("PIN D=3/16")
  expect form.values() == "nothing, nothing, nothing"
  form.move_choice(1)
  expect form.values() == "3 mm, nothing, nothing"

  var book = workbook_of(["PIN D=8", "PIN D=3/16"])
  book.set_answer(book.ids[0], :diameter, marked("PIN D=<8>", :diameter).choice)
  expect Form(book, book.ids[1]).values() == "nothing, nothing, nothing"
}

test "the material A2 can be confirmed before FT or IN" {
  expect form_for(each("BOLT M8x40 A2 FT", "BOLT M8x40 A2 IN BOX")).values() == "8 mm, 40 mm, A2"
}
