// Writes the catalog with its missing fields filled in, and says where each came from.
import csv
import ./catalog
import ./choice { Field, Value }
import ./exact { Mark }
import ./findings { Outcome }
import ./units { Unit }
import ./workbook { Workbook }

pub fn to_csv(book: Workbook) -> Text {
  dialect = book.catalog.dialect

  // The writer for people would put quote marks into the catalog's own cells.
  var writer = csv.Writer.for_programs(dialect.separator, dialect.line_ending)
  writer.write_row(book.catalog.header + catalog.added_headings())
  for row in 0..book.catalog.rows.size {
    writer.write_row(filled_row(book, row) + Field.all.flat_map(field => sources(book, row, field)))
  }

  if dialect.has_byte_order_mark { "\u{feff}{writer.take_text()}" } else { writer.take_text() }
}

// Spreadsheets that use semicolons expect a decimal comma.
pub fn decimal_mark(book: Workbook) -> Mark {
  if book.catalog.dialect.separator == ';' { ',' } else { '.' }
}

fn filled_row(book: Workbook, row: Size) -> List<Text> {
  // Nothing that the catalog already says is changed or lost.
  claim result.size == book.catalog.rows[row].size
  claim every at, cell in book.catalog.rows[row] { cell.is_blank() or result[at] == cell }

  var cells = copy book.catalog.rows[row]
  for field in Field.all {
    column = book.catalog.column(field)
    if book.catalog.is_missing(row, field) {
      outcome = book.outcome(book.row_parts[row], field)
      cells[column.at] = cell_text(outcome, column.unit, decimal_mark(book))
    }
  }

  cells
}

// A length is a bare number if its column's heading has the unit.
fn cell_text(outcome: Outcome, unit: Unit?, mark: Mark) -> Text {
  claim if outcome is :review(_) { result.is_empty() }

  value = match outcome {
    :confirmed(value) | :filled(value) => value
    :absent | :review(_) => Value.nothing
  }

  match value {
    :nothing => ""
    :millimeters(amount) if unit is some(known) =>
      units.from_millimeters(amount, known).numeral(mark)
    :millimeters(_) | :words(_) => value.text(mark)
  }
}

// Returns the field's status, and the pattern behind it.
fn sources(book: Workbook, row: Size, field: Field) -> List<Text> {
  if not book.catalog.is_missing(row, field) { return ["given", ""] }
  id = book.row_parts[row]
  lesson = book.findings(id, field).lesson
  description = book.description(id)
  reason = lesson.patterns.first()?.reason(description) else ""
  match book.outcome(id, field) {
    :confirmed(:nothing) => ["confirmed", ""]
    :confirmed(_) => ["confirmed", reason]
    :filled(_) => ["filled", reason]
    :absent => ["absent", ""]
    :review(:disputed) => {
      opinions = lesson.opinions(description).map(opinion => {
        "{opinion.value.text(decimal_mark(book))} by {opinion.reason}"
      })

      ["review", "patterns disagree: {opinions.join(" | ")}"]
    }
    :review(doubt) => ["review", copy doubt.explanation]
  }
}
