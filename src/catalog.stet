// Reads a catalog from CSV, and finds its columns.
import csv
import unicode
import ./choice { Field }
import ./exact { Mark }
import ./units { Unit }

// `unit` is the one in the column's heading, as in "Length (m)".
pub data Column { at: Size, unit: Unit? }

// How the file was written, so that the export can be written the same way.
pub data Dialect {
  separator: csv.Separator,
  line_ending: csv.LineEnding,
  has_byte_order_mark: Bool,
}

pub data Headings { description: Text = "description", group: Text? = none }

pub type Catalog {
  pub readonly dialect: Dialect,
  // The one for the export to use.
  pub readonly decimal_mark: Mark,
  // These include an empty column for each field that the file has none for.
  pub readonly header: List<Text>,
  pub readonly rows: List<List<Text>>,
  description_at: Size,
  group_at: Size?,
  field_columns: List<Column>,
}
  // Each field has a column of its own, and every row has a cell there.
  claim every row in @rows { row.size == @header.size }
  claim @description_at < @header.size and (@group_at else 0) < @header.size
  claim @field_columns.size == Field.all.size
  claim every column in @field_columns { column.at < @header.size }
  claim @field_columns.all_distinct(column => column.at)

pub type Problem = no_column(Text) | two_columns(Text) | is_an_export(Text)

pub Problem is Shown {
  fn text(self) -> LogLine {
    match self {
      :no_column(name) => "there's no column named {name}"
      :two_columns(name) => "there's more than one column for {name}"
      :is_an_export(name) => "it has a column {name}, as an export does, so open the original"
    }
  }
}

pub fn Catalog.read(text: Str, headings: Headings = Headings {}) -> Catalog {
  separator = find_separator(text, headings.description)
  repaired = repair(text, separator)
  dialect = Dialect {
    separator,
    line_ending: first_row_ending(repaired),
    has_byte_order_mark: text.starts_with("\u{feff}"),
  }

  var reader = csv.named_reader(repaired, separator)
  var header = copy reader.names
  if header.first_where(name => added_headings().has(plain(name))) is some(name) {
    fail Problem.is_an_export(name)
  }

  description_at = named_column(header, headings.description)
  group_at = if headings.group is some(name) {
    named_column(header, name)
  } else {
    only_column(header, "group", name => name is "group" | "product_group")
  }

  var field_columns = List<Column>()
  for field in Field.all {
    field_columns.push(field_column(edit header, reader.names, field))
  }

  var rows = List<List<Text>>()
  while reader.next() {
    rows.push(reader.row + List.filled(header.size - reader.row.size, Text()))
  }

  decimal_mark = find_decimal_mark(rows, field_columns, separator)
  Catalog { dialect, decimal_mark, header, rows, description_at, group_at, field_columns }
}

fn find_decimal_mark(
  rows: [List<Text>],
  field_columns: [Column],
  separator: csv.Separator,
) -> Mark {
  var shown = List<Mark>()
  for field in Field.all {
    if not field.is_length { continue }
    for row in rows {
      shown.push_unique(shown_mark(row[field_columns[Int(field)].at]) else continue)
    }
  }

  if shown is [only] { return only }

  // Spreadsheets that use semicolons expect a decimal comma.
  if separator == ';' { ',' } else { '.' }
}

// A mark before exactly three digits may separate thousands, and so may one of several.
fn shown_mark(cell: Str) -> Mark? {
  var marks = List<Size>()
  for at, byte in cell.bytes {
    if byte is ',' | '.' and cell.get(at - 1) is '0'..='9' and cell.get(at + 1) is '0'..='9' {
      marks.push(at)
    }
  }

  [at] = marks else return none
  places = cell.skip(at + 1, ascii_set("0123456789")) - (at + 1)
  if places == 3 { none } else { Mark(cell[at]) }
}

// Inch marks are common in descriptions, and not every program quotes them.
fn repair(text: Str, separator: csv.Separator) -> Text {
  csv.repair(text, separator, csv.Leniency { quotes: :allow_bare })
}

// A line break between quotes is part of a heading.
fn first_row_ending(strict_csv: Str) -> csv.LineEnding {
  var is_quoted = false
  for byte in strict_csv.bytes {
    match byte {
      '"' => is_quoted = not is_quoted
      '\r' if not is_quoted => return :crlf
      '\n' if not is_quoted => break
      else => {}
    }
  }

  :lf
}

const separators: List<csv.Separator> = [',', ';', '\t', '|']

// Descriptions are full of punctuation, so this goes by the header. If several separators suit
// that, as when there's just one column, the rows decide.
fn find_separator(text: Str, description_heading: Str) -> csv.Separator {
  var likeliest: csv.Separator? = none
  for separator in separators {
    repaired = repair(text, separator)
    var reader = csv.named_reader(repaired, separator) catch _ { continue }
    if not reader.names.any(name => plain(name) == plain(description_heading)) { continue }
    likeliest = likeliest else separator
    {
      while reader.next() {}
    } catch _ {
      continue
    }

    return separator
  }

  // Reading with this one will say what's wrong.
  likeliest else csv.guess_separator(text)
}

// The columns that an export adds after the catalog's own.
pub fn added_headings() -> List<Text> {
  var names = List<Text>()
  for field in Field.all { names += ["{field.name}_status", "{field.name}_pattern"] }
  names
}

pub fn Catalog.description(self, row: Size) -> Str { @rows[row][@description_at] }

// With no column for it, the whole catalog is one group.
pub fn Catalog.group(self, row: Size) -> Str { unicode.trim(@rows[row][@group_at else return ""]) }

pub fn Catalog.column(self, field: Field) -> Column { @field_columns[Int(field)] }

pub fn Catalog.is_missing(self, row: Size, field: Field) -> Bool {
  @rows[row][@column(field).at].is_blank()
}

// Turns a heading such as "Length (mm)" into length_mm.
fn plain(heading: Str) -> Text {
  unicode.split_where(unicode.lower(heading), is_between_words)
    .filter(word => not word.is_empty())
    .join("_")
}

fn is_between_words(char: Char) -> Bool {
  char.is_space() or char is '\u{200b}' | '_' | '-' | '(' | ')' | '[' | ']'
}

fn only_column(header: [Text], name: Str, is_match: fn(Str) -> Bool) -> Size? {
  if header.count(heading => is_match(plain(heading))) > 1 { fail Problem.two_columns(name) }
  header.find_where(heading => is_match(plain(heading)))
}

fn named_column(header: [Text], name: Str) -> Size {
  only_column(header, name, heading => heading == plain(name)) else fail Problem.no_column(name)
}

// Adds the column to `header` if it's not among the file's own `names`.
fn field_column(edit header: List<Text>, names: [Text], field: Field) -> Column {
  claim if succeeds {
    header.size == old header.size
        and result.at < names.size
        and plain(names[result.at]).starts_with(field.name)
      or header.size == old header.size + 1 and result.at == old header.size
  }

  found = only_column(
    names,
    field.name,
    name => name == field.name or heading_unit(name, field) is not none,
  )
  if found is none {
    header.push(if field.is_length { "{field.name}_mm" } else { copy field.name })
  }

  at = found else header.size - 1
  Column { at, unit: heading_unit(plain(header[at]), field) }
}

// As in length_mm or length_in_mm.
fn heading_unit(name: Str, field: Field) -> Unit? {
  if not field.is_length { return none }
  rest = try name.strip_prefix("{field.name}_")
  units.unit_named(rest.trim_prefix("in_"))
}
