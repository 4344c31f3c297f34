// The screens for looking back: the parts with their values, and a group's patterns.
import extra/term_ui as ui
import extra/tui { Style }
import ./app { App }
import ./choice { Field }
import ./workbook { PartId, Workbook }

const part_columns = [
  ui.TableColumn { title: "Group", width: :at_most(10) },
  ui.TableColumn { title: "Description", width: :fill },
  ui.TableColumn { title: "Diameter", width: :fixed(11) },
  ui.TableColumn { title: "Length", width: :fixed(11) },
  ui.TableColumn { title: "Material", width: :fixed(12) },
]

pub fn show_parts(edit app: App, ids: [PartId]) {
  // It's their ends that tell a split's groups apart, so their names get more room. They wrap,
  // and so do the descriptions that give up that room.
  has_splits = not app.book.splits.is_empty()
  var columns = part_columns
  if has_splits { columns[0].width = :at_most(16) }
  app.selected = ui.table_list("parts", columns, ids.size, app.selected, (row, column) => {
    match column {
      0 if has_splits => ui.text(app.book.group_name(ids[row]))
      0 => ui.label(app.book.group_name(ids[row]))
      1 if has_splits => ui.text(app.book.description(ids[row]).text)
      1 => ui.label(app.book.description(ids[row]).text)
      else => value_cell(app.book, ids[row], Field.all[column - 2])
    }
  })

  ui.label("✓ confirmed by you   ? left for review   · not missing from the catalog", style: Style {
    dim: true,
  })

  id = ids.get(app.selected) else return
  if ui.is_pressed(:enter, help: "open") { app.open(id) }
  if ui.is_pressed(:char('x'), help: "withdraw answers") { app.withdraw(id) }
}

fn value_cell(book: Workbook, id: PartId, field: Field) {
  match book.outcome(id, field) {
    :confirmed(value) => ui.label("✓ {value.text('.')}", style: Style { color: :green })
    _ if not book.is_missing(id, field) => ui.label("·")
    :filled(value) => ui.label("  {value.text('.')}")
    :absent => ui.label("  nothing", style: Style { dim: true })
    :review(_) => ui.label("?", style: Style { color: :yellow, bold: true })
  }
}

pub fn show_patterns(book: Workbook, id: PartId, field: Field) {
  patterns = book.findings(id, field).lesson.patterns
  description = book.description(id)
  ui.label("{field.title} patterns, and what each finds in {description.text}", style: Style {
    bold: true,
  })

  if patterns.is_empty() { ui.label("There are none.") }
  ui.scroll_list("patterns", patterns.size, at => ui.row(gap: 1, () => {
    ui.label(patterns[at].value(description).text('.'), width: :fixed(15))
    ui.text(patterns[at].text(), width: :fill)
  }))
}
