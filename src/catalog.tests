test "columns are found however they're written, and missing ones are added" {
  catalog =
    Catalog.read("id,Product Group,DESCRIPTION,Length (m)\n1, bolts ,M8x40,\n2,rods,ROD,2\n")
  expect catalog.header
    == ["id", "Product Group", "DESCRIPTION", "Length (m)", "diameter_mm", "material"]
  expect catalog.group(0) == "bolts" and catalog.description(0) == "M8x40"
  expect catalog.column(:length) == Column { at: 3, unit: :m }
  expect catalog.column(:diameter) == Column { at: 4, unit: :mm }
  expect catalog.is_missing(0, :length) and not catalog.is_missing(1, :length)
  expect catalog.is_missing(1, :material)
}

test "a spreadsheet's semicolons, line endings and byte-order mark are noticed" {
  catalog = Catalog.read("\u{feff}description;diameter\r\nPIN 2,5x10; \r\n")
  expect catalog.dialect
    == Dialect { separator: ';', line_ending: :crlf, has_byte_order_mark: true }
  expect catalog.description(0) == "PIN 2,5x10" and catalog.group(0) == ""
  expect catalog.column(:diameter).unit is none and catalog.is_missing(0, :diameter)
}

test "an inch mark needn't be quoted" {
  expect Catalog.read("id,description\n1,PIPE 1/2\" x 30\n").description(0) == `PIPE 1/2" x 30`
}

test "punctuation in the cells isn't taken for the separator" {
  expect Catalog.read("note,description,length\r\n,,\";\n;\n;a\"\r\n").dialect.separator == ','
  expect Catalog.read("description\nPIN 2,5x10\nBOLT,M8\n").description(0) == "PIN 2,5x10"
}

test "other headings can be named" {
  catalog =
    Catalog.read("Gruppe;Text\nStifte;PIN\n", Headings { description: "text", group: "Gruppe" })
  expect catalog.group(0) == "Stifte" and catalog.description(0) == "PIN"
  expect Catalog.read("description\n", Headings { group: "kind" }) fails Problem.no_column("kind")
}

test "a file that could be misread is refused" {
  expect Catalog.read("id,name\n1,PIN\n") fails Problem.no_column("description")
  expect Catalog.read("description,length,length_cm\n") fails Problem.two_columns("length")
  expect Catalog.read("description,length_status\n") fails Problem.is_an_export("length_status")
  expect Catalog.read("id,description\n1,PIN 2,5x10\n") fails csv.ParseError { line: 2, .. }
}

test "a spreadsheet's heading may be wrapped, or end in a no-break space" {
  catalog = Catalog.read("Group\u{a0},description,\"Length\n(m)\"\r\nrods,ROD L=2m,3\r\n")
  expect (catalog.group(0), catalog.is_missing(0, :length), catalog.dialect.line_ending)
    == ("rods", false, :crlf)
}

test "any space in a heading reads as a plain one does" {
  space = each("\u{a0}", "\u{202f}", "\u{200b}", "\t", "\n", "\r\n")
  text = `"_Product_Group_";"description_";"Length_(m)";"_material"$a;PIPE 1/2";3;$`.replace(
    "$",
    each("\n", "\r\n"),
  )
  (odd, usual) = (Catalog.read(text.replace("_", space)), Catalog.read(text.replace("_", " ")))
  expect odd.rows == usual.rows and odd.dialect == usual.dialect and odd.group(0) == "a"
  expect odd.field_columns == usual.field_columns
}

test "a size's heading means the same with an in before its unit" {
  field = each(Field.diameter, Field.length)
  for word in Unit.all.map(unit => unit.symbol)
      + ["MM", "Metres", "microns", "inches", "in", "kg"] {
    usual = Catalog.read("description;{field.title} ({word})\n")
    for heading in [
      "{field.title} in {word}",
      "{field.name}_in_{word}",
      "{field.title} (IN {word})",
    ] {
      catalog = Catalog.read("description;{heading}\n")
      expect (heading, catalog.column(field), catalog.header[2..])
        == (heading, usual.column(field), usual.header[2..])
    }
  }
}
