// The choices for one part, as they're proposed and while the editor adjusts them.
import ./choice { Answers, Choice, Field, Measure, Span }
import ./description { Description }
import ./guess
import ./numerals { Number }
import ./units { Unit }
import ./workbook { PartId, Workbook }

pub type Form {
  pub readonly id: PartId,
  pub readonly description: Description,
  // A field has none if the catalog already gives it, so that it isn't asked about.
  pub readonly choices: Answers,
  // The field that keys act on.
  pub readonly field: Field,
  // For each field, the unit that a number starts with if it has none of its own.
  bare_units: [Unit; 3],
}

// Begins at the first field that's left for review.
pub fn Form.new(book: Workbook, id: PartId) -> Form {
  var choices: Answers = [none; 3], bare_units = [Unit.mm; 3]
  for at, field in Field.all {
    bare_units[at] = usual_bare_unit(book, id, field)
    choices[at] = book.answer(id, field)
    if choices[at] is none and book.is_missing(id, field) {
      choices[at] = proposal(book, id, field, bare_units[at])
    }
  }

  asked = Field.all.filter(field => choices[Int(field)] is not none)
  field = asked.first_where(field => book.outcome(id, field) is :review(_))
    else asked.first()
    else Field.diameter
  Form { id, description: book.description(id), choices, field, bare_units }
}

fn usual_bare_unit(book: Workbook, id: PartId, field: Field) -> Unit {
  for example in book.findings(id, field).lesson.examples {
    :measure(measure) = example.choice else continue
    if example.description.number_at(measure.at).unit is none { return measure.unit }
  }

  :mm
}

// What the simplest pattern that finds anything finds, or else a guess.
fn proposal(book: Workbook, id: PartId, field: Field, bare_unit: Unit) -> Choice {
  description = book.description(id)
  if book.outcome(id, field) is :absent { return :nothing }
  is_for_review = book.outcome(id, field) is :review(_)
  for pattern in book.findings(id, field).lesson.patterns {
    choice = pattern.choose(description)
    if choice is :measure(measure) and is_for_review and description.may_be_inches(measure.at) {
      continue
    }

    if choice is :words(span) and is_for_review {
      return :words(guess.whole_material(description, span))
    }

    if choice is not :nothing { return choice }
  }

  span = guess.guess(field, description) else return :nothing
  if field.is_length { offered_measure(description, span.first, bare_unit) } else { :words(span) }
}

// The number as it's first offered, before any key has changed its unit or its thousands.
fn offered_measure(description: Description, at: Size, bare_unit: Unit) -> Choice {
  :measure(Measure { at, unit: description.number_at(at).unit else bare_unit })
}

pub fn Form.choice(self) -> Choice? { @choices[Int(@field)] }

// Ignores a choice that can't fill the field.
fn Form.choose(edit self, choice: Choice) {
  if @choice() is not none and choice.is_valid(@field, @description) {
    @choices[Int(@field)] = choice
  }
}

pub type Step = Int where it == -1 or it == 1

// Goes to the next or the previous field that's asked about.
pub fn Form.switch_field(edit self, step: Step) {
  for distance in 1..Field.all.size {
    field = Field.all[(Int(@field) + step * distance).floor_mod(Field.all.size)]
    if @choices[Int(field)] is not none {
      @field = field
      return
    }
  }
}

// Moves the choice to the next or the previous piece that could fill the field, going round at the
// ends.
pub fn Form.move_choice(edit self, step: Step) {
  count = @description.pieces.size
  from = @choice()?.span()?.first else if step > 0 { -1 } else { count }
  for distance in 1..=count {
    at = (from + step * distance).floor_mod(count)
    kind = @description.pieces[at].kind
    if @field.is_length and kind is :number(_) {
      return @choose(offered_measure(@description, at, @bare_units[Int(@field)]))
    }

    if not @field.is_length and kind is not :separator {
      return @choose(:words(Span { first: at, last: @description.code_end(at) }))
    }
  }
}

pub fn Form.choose_nothing(edit self) { @choose(:nothing) }

// Takes one more piece into a material, or one fewer.
pub fn Form.resize_choice(edit self, step: Step) {
  :words(span) = @choice() else return
  @choose(:words(Span { ..span, last: Size.of(span.last + step) else return }))
}

pub fn Form.number(self) -> Number? {
  :measure(measure) = @choice() else return none
  @description.number_at(measure.at)
}

pub fn Form.next_unit(edit self) {
  :measure(measure) = @choice() else return
  @choose(:measure(Measure { ..measure, unit: Unit.all[(Int(measure.unit) + 1) % Unit.all.size] }))
}

pub fn Form.toggle_thousands(edit self) {
  :measure(measure) = @choice() else return
  @choose(:measure(Measure { ..measure, is_in_thousands: not measure.is_in_thousands }))
}
