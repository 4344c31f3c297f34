import ./helpers { marked }

fn is_settled_by(chosen: Str, text: Str) -> Bool {
  numbers = [chosen, text].map(size => {
    example = marked(size, :length)
    span = example.choice.span() else panic("a number is marked")
    copy example.description.doubted_at(span.first) else panic("it's in doubt")
  })

  numbers[1].is_settled_by(numbers[0])
}

test "of the guesses at what a number is part of, only the first counts" {
  expect is_settled_by("1/<2>", "1/<2> mtrs") and not is_settled_by("1/<2>", "1/<2> M/F")
  expect is_settled_by("<1>/5m", "<1>/7m") and not is_settled_by("<1>/5m", "<1>/2m")
}

test "a size that runs into a fraction or 0in is like a number in that fraction, or before inches" {
  expect is_settled_by(`<1> / 2"`, `<13mm>1/2"`) and not is_settled_by(`<1> / 4"`, `<13mm>1/2"`)
  expect is_settled_by(`<40> 2"`, "<5mm>0in") and not is_settled_by(`<40> 2"`, "<5mm>2in")
}
