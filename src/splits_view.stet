// The screen for splitting a part's product group by a word, and for removing splits.
import extra/term_ui as ui
import extra/tui { Style }
import ./app { App }
import ./offers { Offer }
import ./splits { Split, made_in }
import ./workbook { PartId }

const muted = Style { dim: true }

// A longer list of splits scrolls, so that there's room for the words.
const max_split_rows = 5

pub fn show(edit app: App, id: PartId, offers: [Offer]) {
  ui.label(app.book.description(id).text, style: Style { bold: true })
  word_panel(edit app, id, offers)
  made = made_in(app.book.splits, app.book.catalog_group(id))
  if made.is_empty() { return }
  split_panel(edit app, made)
  if not offers.is_empty() {
    ui.label("Tab goes between the words and the splits.", style: muted)
  }
}

fn word_panel(edit app: App, id: PartId, offers: [Offer]) {
  group = app.book.group_name(id)
  title = if group.is_empty() { "Split by a word" } else { "Split {group} by a word" }
  ui.panel(title, padding: (1, 0), () => {
    if offers.is_empty() {
      ui.text("There's no word to split by: none is in some, but not all, of this group's parts.")
      return
    }

    app.selected = ui.list("words", offers.size, app.selected, at => offer_row(offers[at]))
    if offers.any(offer => offer.is_marked) {
      ui.label("* leaves no field that no pattern fits, in either group", style: muted)
    }

    if ui.is_pressed(:enter, help: "split") { app.split(id, offers[app.selected].word) }
  })
}

fn offer_row(offer: Offer) {
  ui.row(gap: 1, () => {
    ui.label(if offer.is_marked { "*" } else { " " }, style: Style { color: :green, bold: true })
    ui.label(offer.word, width: :fixed(30))
    ui.label(offer.parts.with_noun("part", "parts"))
  })
}

fn split_panel(edit app: App, made: [Split]) {
  ui.panel("Splits made", padding: (1, 0), () => {
    height = ui.Length.fixed(min(made.size, max_split_rows))
    app.selected_split = ui.list(
      "splits",
      made.size,
      app.selected_split,
      height: height,
      at => ui.label(made[at].name()),
    )
    if ui.is_pressed(:char('x'), help: "remove") { app.remove_split(made[app.selected_split]) }
  })
}
