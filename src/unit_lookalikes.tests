import ./description { Description }

test "a short unit may be a number's own and not a run's, or the other way round" {
  (text, doubted) = each(("3x6 mxLG", "3"), ("3x6MLG", "6"), ("3x6 mtrs", "3 6"), ("3x6 M8", ""))
  description = Description(text)
  expect description.doubted.map(number => description.pieces[number.at].key).join(" ") == doubted
}
