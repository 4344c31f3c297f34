// Writes the catalog with its missing fields filled in, and says where each came from.
import csv
import ./catalog
import ./choice { Choice, Field, Measure, Value }
import ./exact { Mark, far_place, is_padded_to, written_digit }
import ./findings { Outcome }
import ./units { Unit }
import ./workbook { Workbook }

// Each size that's filled in has at least `min_places` decimal places. One that needs more keeps
// them, since a measurement is never rounded.
pub fn to_csv(book: Workbook, min_places: Size = 0) -> Text {
  // The header is written first, and then each of the catalog's rows, once and in its order.
  claim csv.Writer.write_row.calls.size == 1 + book.catalog.rows.size
  claim before csv.Writer.write_row(_, cells) {
    written = csv.Writer.write_row.calls.size
    if written == 0 {
      cells == exported_header(book)
    } else {
      written <= book.catalog.rows.size and cells == exported_row(book, written - 1, min_places)
    }
  }

  dialect = book.catalog.dialect

  // The writer for people would put quote marks into the catalog's own cells.
  var writer = csv.Writer.for_programs(dialect.separator, dialect.line_ending)
  writer.write_row(exported_header(book))
  for row in 0..book.catalog.rows.size { writer.write_row(exported_row(book, row, min_places)) }

  if dialect.has_byte_order_mark { "\u{feff}{writer.take_text()}" } else { writer.take_text() }
}

fn exported_header(book: Workbook) -> List<Text> {
  spec usual = book.catalog.header + catalog.added_headings()
  claim result == if book.splits.is_empty() { usual } else { usual + ["pattern_group"] }

  var headings = book.catalog.header + catalog.added_headings()
  if not book.splits.is_empty() { headings.push("pattern_group") }
  headings
}

// The numeral in a length's cell, which is followed by mm unless the heading has a unit.
spec fn numeral_in(cell: [u8], unit: Unit?) -> [u8]? {
  if unit is not none { return cell }
  if cell.size >= 3 and cell[cell.size - 3..] == " mm" { cell[..cell.size - 3] } else { none }
}

spec fn shows(cell: Str, outcome: Outcome, unit: Unit?, mark: Mark, min_places: Size) -> Bool {
  opaque
  match outcome {
    :confirmed(:millimeters(amount)) | :filled(:millimeters(amount)) => numeral_in(cell.bytes, unit)
        is some(numeral)
      and is_padded_to(numeral, mark, min_places)
      and every place in -far_place..far_place {
        written_digit(numeral, mark, place) == amount.digit_at(place + (unit else :mm).power)
      }
    :confirmed(:words(words)) | :filled(:words(words)) => cell == words
    :confirmed(:nothing) | :filled(:nothing) | :absent | :review(_) => cell.is_empty()
  }
}

fn exported_row(book: Workbook, row: Size, min_places: Size) -> List<Text> {
  spec width = book.catalog.header.size
  claim result.size == width + 2 * Field.all.size + if book.splits.is_empty() { 0 } else { 1 }
  claim result[..width] == filled_row(book, row, min_places)
  claim book.splits.is_empty() or result.last() == book.group_name(book.row_parts[row])
  claim every field: Field {
    result[width + 2 * Int(field)] == source(book, row, field).status
      and result[width + 2 * Int(field) + 1] == source(book, row, field).pattern
  }

  var cells = filled_row(book, row, min_places)
  for field in Field.all {
    Source { status, pattern } = source(book, row, field)
    cells += [status, pattern]
  }

  if not book.splits.is_empty() { cells.push(book.group_name(book.row_parts[row])) }
  cells
}

fn filled_row(book: Workbook, row: Size, min_places: Size) -> List<Text> {
  // Nothing that the catalog already says is changed or lost.
  claim result.size == book.catalog.rows[row].size
  claim every at, cell in book.catalog.rows[row] { cell.is_blank() or result[at] == cell }
  claim every at, cell in book.catalog.rows[row] {
    result[at] == cell or any field in Field.all { book.catalog.column(field).at == at }
  }

  // A missing field's own cell shows the value of this row's part, in that column's unit.
  claim every field in Field.all {
    column = book.catalog.column(field)
    if book.catalog.rows[row][column.at].is_blank() {
      shows(
        result[column.at],
        book.outcome(book.row_parts[row], field),
        column.unit,
        book.catalog.decimal_mark,
        min_places,
      )
    }
  }

  var cells = copy book.catalog.rows[row]
  for field in Field.all {
    column = book.catalog.column(field)
    if book.catalog.is_missing(row, field) {
      outcome = book.outcome(book.row_parts[row], field)
      cells[column.at] = cell_text(outcome, column.unit, book.catalog.decimal_mark, min_places)
    }
  }

  cells
}

// A length is a bare number if its column's heading has the unit.
fn cell_text(outcome: Outcome, unit: Unit?, mark: Mark, min_places: Size) -> Text {
  claim if outcome is :review(_) { result.is_empty() }
  claim shows(result, outcome, unit, mark, min_places)

  value = match outcome {
    :confirmed(value) | :filled(value) => value
    :absent | :review(_) => Value.nothing
  }

  match value {
    :nothing => ""
    :millimeters(amount) if unit is some(known) =>
      units.from_millimeters(amount, known).numeral(mark, min_places)
    :millimeters(_) | :words(_) => value.text(mark, min_places)
  }
}

// A field's status, and the pattern behind it.
data Source { status: Text, pattern: Text = "" }

spec fn status_of(outcome: Outcome) -> Str {
  match outcome {
    :confirmed(_) => "confirmed"
    :filled(_) => "filled"
    :absent => "absent"
    :review(_) => "review"
  }
}

fn source(book: Workbook, row: Size, field: Field) -> Source {
  claim result.status
    == if book.catalog.is_missing(row, field) {
      status_of(book.outcome(book.row_parts[row], field))
    } else {
      "given"
    }

  // The rule that's named belongs to a pattern in use, and finds the value by itself.
  claim if book.catalog.is_missing(row, field)
      and book.outcome(book.row_parts[row], field) is :confirmed(value) | :filled(value)
      and value is not :nothing
      and book.findings(book.row_parts[row], field).lesson.patterns.first() is some(pattern) {
    pattern.is_reason_for(book.description(book.row_parts[row]), result.pattern, value)
  }

  if not book.catalog.is_missing(row, field) { return Source { status: "given" } }
  id = book.row_parts[row]
  lesson = book.findings(id, field).lesson
  description = book.description(id)
  reason = lesson.patterns.first()?.reason(description) else ""
  match book.outcome(id, field) {
    :confirmed(:nothing) => Source { status: "confirmed" }
    :confirmed(_) => Source { status: "confirmed", pattern: reason }
    :filled(_) => Source { status: "filled", pattern: reason }
    :absent => Source { status: "absent" }
    :review(:disputed) => {
      opinions = lesson.opinions(description).map(opinion => {
        "{opinion.value.text(book.catalog.decimal_mark)} by {opinion.reason}"
      })

      Source { status: "review", pattern: "patterns disagree: {opinions.join(" | ")}" }
    }
    :review(why) => Source { status: "review", pattern: why.explanation }
  }
}

// From end to end: if the editor or the patterns chose a number for a missing field, its cell has
// the digits that are written there in the row's own description, moved only by the units.
pub proof fn cell_is_exact(
  book: Workbook,
  row: Size,
  field: Field,
  measure: Measure,
  min_places: Size,
) {
  require row < book.catalog.rows.size, book.catalog.is_missing(row, field)

  spec id = book.row_parts[row]
  spec column = book.catalog.column(field)

  require book.outcome(id, field) returns _
  require book.answer(id, field) == Choice.measure(measure)
    or book.outcome(id, field) is :filled(_)
      and book.findings(id, field).lesson.patterns[0].choose(book.description(id))
        == :measure(measure)

  claim book.description(id).text == book.catalog.description(row)
  claim if filled_row(book, row, min_places) returns cells {
    numeral_in(cells[column.at].bytes, column.unit) is some(numeral)
      and every place in -far_place..far_place {
        written_digit(numeral, book.catalog.decimal_mark, place)
          == measure.digit_at(book.description(id), place + (column.unit else :mm).power)
      }
  }

  // The value has the description's digits, and the cell has the value's.
  prove book.outcome(id, field) is :confirmed(value) | :filled(value)
    and value.has_digits_of(measure, book.description(id))
  prove if filled_row(book, row, min_places) returns cells {
    shows(
      cells[column.at],
      book.outcome(id, field),
      column.unit,
      book.catalog.decimal_mark,
      min_places,
    )
  }
}
