// Shows one part's pieces and the choice for each field, and lets keys move those.
import unicode
import extra/term_ui as ui
import extra/tui { Color, Run, Style }
import ./choice { Choice, Field }
import ./form { Form }
import ./workbook { Workbook }

const muted = Style { dim: true }

// A longer description scrolls, so that there's room for the fields.
const max_piece_rows = 3

table color_of(field: Field) -> Color {
  :diameter => :cyan
  :length   => :yellow
  :material => :magenta
}

pub fn show(book: Workbook, edit form: Form) {
  group = book.group_name(form.id)
  ui.panel(if group.is_empty() { "Part" } else { "Part in {group}" }, padding: (1, 0), () => {
    ui.label(form.description.text, style: Style { bold: true })
    ui.label("")
    ui.with_size(height: :fit, (columns, _) => piece_rows(form, columns))
  })

  for field in Field.all { field_row(book, form, field) }
  key_hints(form)
  split_hint(book, form)
  ui.column(height: :fill, () => opinions(book, form))
  keys(edit form)
}

fn keys(edit form: Form) {
  if ui.is_pressed(:left) or ui.is_pressed(:char('h')) { form.move_choice(-1) }
  if ui.is_pressed(:right) or ui.is_pressed(:char('l')) { form.move_choice(1) }
  if ui.is_pressed(:up) or ui.is_pressed(:char('k')) { form.switch_field(-1) }
  if ui.is_pressed(:down) or ui.is_pressed(:char('j')) or ui.is_pressed(:tab) {
    form.switch_field(1)
  }

  if ui.is_pressed(:char('n')) { form.choose_nothing() }
  if ui.is_pressed(:char('u')) { form.next_unit() }
  if ui.is_pressed(:char('t')) { form.toggle_thousands() }
  if ui.is_pressed(:char('+')) or ui.is_pressed(:char('=')) { form.resize_choice(1) }
  if ui.is_pressed(:char('-')) { form.resize_choice(-1) }
}

// Lists just the keys that would change the current choice.
fn key_hints(form: Form) {
  var hints: List<(Str, Str)> = [("←→", "move the choice"), ("↑↓", "field"), ("n", "nothing")]
  if form.number() is some(number) {
    if number.unit is none { hints.push(("u", "unit")) }
    if number.doubtful_mark is not none { hints.push(("t", "thousands")) }
  }

  if form.choice() is :words(_) { hints += [("+", "longer"), ("-", "shorter")] }
  ui.styled_text(hints.flat_map(((key, help)) => [
    Run { text: "  {key} ", style: Style { bold: true } },
    Run { text: help, style: muted },
  ]))
}

// The row is blank unless no pattern fits one of the fields.
fn split_hint(book: Workbook, form: Form) {
  if not Field.all.any(field => book.findings(form.id, field).lesson.has_no_fit()) {
    return ui.label("")
  }

  ui.styled_text([
    Run { text: "  g ", style: Style { bold: true } },
    Run { text: "splits the group by a word, which may let patterns fit", style: muted },
  ])
}

// Draws the pieces in a line, with the initial of a field under each piece that fills it.
fn piece_rows(form: Form, columns: Size) {
  var rows: List<(List<Run>, List<Run>)> = [([], [])], used = 0, chosen_row = 0
  for at in 0..form.description.pieces.size {
    text = form.description.excerpt(at, at)
    fields = Field.all.filter(field => covers(form.choices[Int(field)], at))
    width = max(unicode.display_width(text), fields.size) + 2
    if used > 0 and used + width + 1 > columns {
      rows.push(([], []))
      used = 0
    }

    used += width + 1
    is_current = fields.has(form.field)
    if is_current { chosen_row = rows.size - 1 }
    style = if fields.first() is some(field) {
      Style { color: color_of(if is_current { form.field } else { field }), bold: true }
    } else {
      Style {}
    }

    initials = fields.map(field => field.title[..1]).join("")
    edit row = rows[rows.size - 1]
    row.0 += [
      Run { text: unicode.center(text, width), style: Style { ..style, reverse: is_current } },
      Run { text: "│", style: muted },
    ]
    row.1.push(Run { text: "{unicode.center(initials, width)} ", style })
  }

  for (texts, initials) in rows[max(chosen_row + 1 - max_piece_rows, 0)..].first_items(
    max_piece_rows
  ) {
    ui.styled_text(texts, wraps: false)
    ui.styled_text(initials, wraps: false)
  }
}

fn covers(choice: Choice?, at: Size) -> Bool {
  choice?.span() is some(span) and span.first <= at <= span.last
}

fn field_row(book: Workbook, form: Form, field: Field) {
  choice = form.choices[Int(field)]
  is_current = field == form.field and choice is not none
  style = Style { color: color_of(field), bold: is_current }
  ui.row(gap: 1, () => {
    ui.label("{if is_current { ">" } else { " " }} {field.title}", style: style, width: :fixed(11))
    if choice is some(chosen) {
      ui.label(choice_text(form, chosen), style: style, width: :fill)
      ui.label(standing(book, form, field, chosen), style: muted, width: :fill)
    } else {
      ui.label("not missing from the catalog", style: muted)
    }
  })
}

// Shows how a number was read, unless that's obvious.
fn choice_text(form: Form, choice: Choice) -> Text {
  value = choice.value(form.description).text('.')
  :measure(measure) = choice else return value
  number = form.description.number_at(measure.at)
  written = form.description.excerpt(measure.at, measure.at)
  quantity = if number.unit is none { "{written} {measure.unit.symbol}" } else { copy written }
  if number.doubtful_mark is not none {
    "{value} ({quantity}, {if measure.is_in_thousands { "in thousands" } else { "a decimal" }})"
  } else if measure.unit is :mm {
    value
  } else {
    "{value} ({quantity})"
  }
}

fn standing(book: Workbook, form: Form, field: Field, choice: Choice) -> Str {
  value = choice.value(form.description)
  match book.outcome(form.id, field) {
    :confirmed(known) if known == value => "confirmed"
    :filled(known) if known == value => "all patterns agree"
    :absent if value is :nothing => "not in this description"
    :confirmed(_) | :filled(_) | :absent => "your correction"
    :review(reason) => reason.explanation
  }
}

// Lists what the patterns make of the current field.
fn opinions(book: Workbook, form: Form) {
  findings = book.findings(form.id, form.field)
  if findings.contradiction() is some(text) { ui.text(text, style: muted) }

  lesson = findings.lesson
  if form.choice() is none or lesson.patterns.is_empty() { return }
  patterns = lesson.patterns.size.with_noun("pattern", "patterns")
  examples = lesson.examples.size.with_noun("example", "examples")
  ui.styled_text([
    Run {
      text: "{form.field.title}: {patterns} from {examples}",
      style: Style { underline: true },
    },
    Run { text: "  p ", style: Style { bold: true } },
    Run { text: "list them", style: muted },
  ])
  for opinion in lesson.opinions(form.description) {
    ui.row(gap: 1, () => {
      ui.label("{opinion.votes} ×", style: muted, align: :right, width: :fixed(6))
      ui.label(opinion.value.text('.'), width: :fixed(15))
      ui.text(opinion.reason, style: muted, width: :fill)
    })
  }
}
