// Tells a description that doesn't give a field from one in which no pattern has found it yet.
//
// For a part in inches, an answer of nothing may only mean that the size couldn't be chosen. So it
// speaks for other parts in inches, and never for a metric one.
import ./choice { Field }
import ./lesson { Lesson }
import ./pieces { Description, Piece }
import ./search { Example }
import ./units { Unit }

// What could be a sign of the field: the piece before a number, or for a material any word.
data Cue { key: Text, is_before_measure: Bool = false }

// Where a number that can be chosen stands, and where the sizes in inches around it do. Positions
// count a description's numbers and sizes.
data Place { label: Text, unit: Unit?, position: Size, inch_positions: List<Size> }

// An example is empty if its answer is nothing, and metric if it has no size in inches.
pub type Absence {
  field: Field,
  // The cues of the empty examples, or none if there are no such examples.
  false_cues: Set<Cue>?,
  // The same, for just the metric ones.
  metric_false_cues: Set<Cue>?,
  // What the metric examples teach by themselves, if that's needed and there are others.
  metric_lesson: Lesson?,
  // The places of the empty examples that are in inches.
  false_places: Set<Place>,
}

pub spec fn is_metric(description: Description) -> Bool {
  not description.has_inches() and any piece in description.pieces { piece.kind is :number(_) }
}

pub spec fn has_empty_metric_example(examples: [Example]) -> Bool {
  any example in examples {
    example.choice is :nothing and not example.description.has_inches()
  }
}

pub fn Absence.new(field: Field, examples: [Example]) -> Absence {
  metric = examples.filter(example => not example.description.has_inches())
  metric_false_cues = cues_of_empty_examples(field, metric)
  is_relearned = field.is_length and metric_false_cues is not none and metric.size < examples.size
  empty_in_inches =
    examples.filter(example => example.choice is :nothing and example.description.has_inches())
  Absence {
    field,
    false_cues: cues_of_empty_examples(field, examples),
    metric_false_cues,
    metric_lesson: if is_relearned { Lesson(metric) } else { none },
    false_places: Set.of(empty_in_inches.flat_map(example => places(example.description))),
  }
}

// Whether the editor has turned down all that could be the field, in a description where no pattern
// finds it.
pub fn Absence.is_known(self, description: Description) -> Bool {
  found = cues(@field, description)
  if not are_turned_down(found, @false_cues) { return false }
  if not (@field.is_length and description.has_measure()) { return true }
  if description.has_inches() and places(description).all(place => @false_places.has(place)) {
    return true
  }

  // An answer in inches may have ruled out the very pattern that would find the field here.
  are_turned_down(found, @metric_false_cues)
    and (@metric_lesson is none or @metric_lesson?.verdict(description) is :agreed(:nothing))
}

fn are_turned_down(found: [Cue], false_cues: Set<Cue>?) -> Bool {
  false_cues is some(known) and found.all(cue => known.has(cue))
}

// A number that can be chosen has a second cue, so that turning down one that can't be says nothing
// about it.
fn cues(field: Field, description: Description) -> List<Cue> {
  var found = List<Cue>()
  for at, piece in description.pieces {
    if not field.is_length and piece.kind is :word { found.push(Cue { key: piece.key }) }
    if field.is_length and piece.is_numeric() {
      key = cue_key(description.pieces.get(at - 1))
      found.push(Cue { key })
      if piece.kind is :number(_) { found.push(Cue { key, is_before_measure: true }) }
    }
  }

  found
}

fn cue_key(previous: read Piece?) -> Text {
  if previous is some(piece) and not piece.is_numeric() { copy piece.key } else { "" }
}

fn cues_of_empty_examples(field: Field, examples: [Example]) -> Set<Cue>? {
  empty = examples.filter(example => example.choice is :nothing)
  if empty.is_empty() { return none }
  Set.of(empty.flat_map(example => cues(field, example.description)))
}

fn places(description: Description) -> List<Place> {
  var starts = List<Size>(), inch_positions = List<Size>()
  for at, piece in description.pieces {
    if description.continues_inches(at) { continue }
    if piece.is_in_inches() { inch_positions.push(starts.size) }
    if piece.is_in_inches() or piece.is_numeric() { starts.push(at) }
  }

  var found = List<Place>()
  for position, at in starts {
    :number(number) = description.pieces[at].kind else continue
    label = cue_key(description.label_of(at))
    found.push(Place { label, unit: number.unit, position, inch_positions })
  }

  found
}
