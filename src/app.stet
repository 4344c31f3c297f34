// An editing session: which part is in front of the editor, and what she can do about it.
import io
import ./answer_file { AnswerFile }
import ./choice { Answers, Field }
import ./export
import ./form { Form }
import ./offers { Offer, offers_for }
import ./splits { Split }
import ./workbook { PartId, Tally, Workbook }

pub data Notice { text: Text = "", is_problem: Bool = false }

pub type Page = queue | parts(List<PartId>) | patterns | splits(PartId, List<Offer>)

// New answers for one part, or a new list of all the splits.
type Change = answers(PartId, Answers) | splits(List<Split>)

pub type App {
  pub readonly book: Workbook,
  pub readonly tally: Tally,
  pub readonly page: Page = :queue,
  // The row that's selected in a list of parts or words.
  pub selected: Size = 0,
  pub selected_split: Size = 0,
  // This is none when there's nothing left to ask.
  pub form: Form? = none,
  pub readonly skipped: Set<PartId> = Set(),
  pub notice: Notice = Notice {},
  pub readonly export_path: Path,
  pub readonly has_unexported_changes: Bool = false,
  answer_file: AnswerFile,
  // How many decimal places the export pads its sizes to.
  min_places: Size,
  undo_steps: List<Change> = [],
}

pub fn App.new(
  take book: Workbook,
  take answer_file: AnswerFile,
  take export_path: Path,
  min_places: Size = 0,
) -> App {
  var app = App { tally: book.tally(), book, answer_file, export_path, min_places }
  app.ask_next()
  app
}

pub fn App.ask_next(edit self) {
  @form = @book.next_question(@skipped).map(id => Form(@book, id))
}

pub fn App.open(edit self, id: PartId) {
  @form = Form(@book, id)
  @page = :queue
}

pub fn App.list_parts(edit self, only_answered: Bool) {
  var ids = @book.ids.filter(
    id => not only_answered or @book.part_answers(id).any(answer => answer is not none)
  )
  ids.sort_by(id => (id.group, @book.place(id).group))
  @selected = ids.find_where(id => id == @form?.id) else 0
  @page = :parts(ids)
}

pub fn App.list_patterns(edit self) { @page = :patterns }

pub fn App.list_words(edit self) {
  id = @form?.id else return
  (@selected, @selected_split) = (0, 0)
  @page = :splits(id, offers_for(@book, id))
}

pub fn App.back_to_queue(edit self) { @page = :queue }

pub fn App.withdraw(edit self, id: PartId) {
  if @book.part_answers(id).all(answer => answer is none) or not @change(:answers(id, [none; 3])) {
    return
  }

  @notice = Notice { text: "Withdrawn." }
  @ask_next()
}

pub fn App.confirm(edit self) {
  (id, choices) = if @form is some(form) { (form.id, form.choices) } else { return }
  settled_before = @tally.settled
  sound_fields = Field.all.filter(field => @book.findings(id, field).contradiction() is none)
  if not @change(:answers(id, choices)) { return }
  @skipped.retain(other => other != id)
  gain = @tally.settled - settled_before
  @notice = @contradiction(id, sound_fields) else Notice {
    text: if gain >= 0 {
      "Confirmed. That settled {gain.with_noun("field", "fields")}."
    } else {
      "Confirmed. That put {(-gain).with_noun("field", "fields")} back in doubt."
    },
  }

  @ask_next()
}

fn App.contradiction(self, id: PartId, fields: [Field]) -> Notice? {
  for field in fields {
    text = @book.findings(id, field).contradiction() else continue
    return Notice { text: "{text} Press z to undo.", is_problem: true }
  }

  none
}

pub fn App.skip(edit self) {
  if @form is some(form) { @skipped.add(form.id) }
  @ask_next()
}

pub fn App.ask_skipped(edit self) {
  @skipped.clear()
  @ask_next()
}

// Splits this part's product group.
pub fn App.split(edit self, id: PartId, word: Str) {
  split = Split { group: @book.catalog_group(id), within: @book.product_group(id).trail, word }
  moved = @book.parts_beside(id).count(other => splits.has_word(@book.description(other), word))
  if not @change(:splits(@book.splits + [split])) { return }
  @notice = Notice { text: "Moved {moved.with_noun("part", "parts")} to {split.name()}." }
  @resume_queue()
}

pub fn App.remove_split(edit self, split: Split) {
  kept = splits.without(@book.splits, split)
  inside = @book.splits.size - kept.size - 1
  if not @change(:splits(kept)) { return }
  others = if inside > 0 { ", and {inside.with_noun("split", "splits")} inside it" } else { "" }
  @notice = Notice { text: "Removed {split.name()}{others}." }
  @resume_queue()
}

fn App.resume_queue(edit self) {
  @back_to_queue()
  @ask_next()
}

pub fn App.undo(edit self) {
  step = copy @undo_steps.last() else {
    @notice = Notice { text: "There's nothing to undo." }
    return
  }

  if not @save_change(step) { return }
  _ = @undo_steps.pop()
  match step {
    :answers(id, _) => @open(id)
    :splits(_) => @resume_queue()
  }

  @notice = Notice { text: "Undone." }
}

pub fn App.export(edit self) {
  {
    // A link may lead to the answers now, though it led nowhere when the session began.
    if @answer_file.is_at(@export_path) {
      @notice = Notice { text: "Not exported: it would overwrite the answers.", is_problem: true }
      return
    }

    io.save(@export_path, export.to_csv(@book, @min_places))
  } catch e {
    @notice = Notice { text: "Not exported: {e}", is_problem: true }
    return
  }

  @has_unexported_changes = false
  @notice = Notice { text: "Exported to {@export_path.display()}: {@tally}." }
}

// Like `save_change`, but it can be undone.
fn App.change(edit self, change: Change) -> Bool {
  step = change.reverse(@book)
  if not @save_change(change) { return false }
  @undo_steps.push(step)
  true
}

// A change that can't be saved isn't made, so the screen never shows work that could be lost.
fn App.save_change(edit self, change: Change) -> Bool {
  claim if result {
    last AnswerFile.save(_, saved, saved_splits) returned _
      and saved == @book.answers()
      and saved_splits == @book.splits
  }

  reverse = change.reverse(@book)
  change.apply(edit @book)
  @answer_file.save(@book.answers(), @book.splits) catch e {
    reverse.apply(edit @book)
    text = if e.reason is :changed {
      "Not saved: something else has changed the answers file. Quit, and start again."
    } else {
      "Not saved: {e}"
    }

    @notice = Notice { text, is_problem: true }
    return false
  }

  @tally = @book.tally()
  @has_unexported_changes = true
  true
}

fn Change.apply(self, edit book: Workbook) {
  match self {
    :answers(id, answers) => book.set_part_answers(id, answers)
    :splits(splits) => book.set_splits(splits)
  }
}

// Returns the change that would take this one back, given the book as it is before.
fn Change.reverse(self, book: Workbook) -> Change {
  match self {
    :answers(id, _) => :answers(id, book.part_answers(id))
    :splits(_) => :splits(book.splits)
  }
}
