// What the screen shows, and what each key does.
import extra/term_ui as ui
import extra/tui { Style }
import ./app { App, Notice }
import ./lists_view
import ./question_view
import ./splits_view

// This runs again after every key, so change the state only inside a handler.
pub fn show(edit app: App) {
  // A notice lasts until the next key.
  ui.intercept_keys(_ => {
    app.notice = Notice {}
    false
  })

  ui.column(padding: (1, 0), () => {
    progress(app)
    ui.column(height: :fill, () => page(edit app))
    ui.text(app.notice.text, style: Style {
      color: if app.notice.is_problem { :red } else { :green },
    })

    if ui.is_pressed(:char('z'), help: "undo") { app.undo() }
    if ui.is_pressed(:char('e'), help: "export") { app.export() }
    if ui.is_pressed(:char('q'), help: "quit") { ui.quit() }
    ui.key_help()
  })
}

fn progress(app: App) {
  tally = app.tally
  ui.row(gap: 2, () => {
    ui.label("{tally.settled}/{tally.total()} fields settled", style: Style { bold: true })
    ui.progress_bar(tally.settled, tally.total(), style: Style { color: :green })
    ui.label("{tally.disputed} disputed, {tally.other} unknown")
  })
}

fn page(edit app: App) {
  match copy app.page {
    :queue => queue(edit app)
    :parts(ids) => lists_view.show_parts(edit app, ids)
    :splits(id, offers) => splits_view.show(edit app, id, offers)
    :patterns => if app.form is some(form) {
      lists_view.show_patterns(app.book, form.id, form.field)
    }
  }

  if app.page is :queue {
    if ui.is_pressed(:char('b'), help: "browse") { app.list_parts(only_answered: false) }
    if ui.is_pressed(:char('a'), help: "answers") { app.list_parts(only_answered: true) }
  } else if ui.is_pressed(:escape, help: "back") {
    app.back_to_queue()
  }
}

fn queue(edit app: App) {
  if edit app.form is some(form) {
    question_view.show(app.book, edit form)
    if ui.is_pressed(:enter, help: "confirm") { app.confirm() }
    if ui.is_pressed(:char('s'), help: "skip") { app.skip() }
    if ui.is_pressed(:char('g'), help: "split") { app.list_words() }
    if ui.is_pressed(:char('p')) { app.list_patterns() }
  } else if app.skipped.is_empty() {
    ui.panel("Done", padding: (1, 1), () => ui.text("No questions are left. Press e to export."))
  } else {
    ui.panel(
      "Nearly done",
      padding: (1, 1),
      () => ui.text("Only the parts that you skipped are left."),
    )
    if ui.is_pressed(:enter, help: "ask them again") { app.ask_skipped() }
  }
}
