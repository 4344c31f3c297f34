// Tells a description that doesn't give a field from one in which no pattern has found it yet.
//
// For a part in inches, an answer of nothing may only mean that the size couldn't be chosen. So it
// speaks for other parts in inches, and never for a metric one.
import ./choice { Field }
import ./lesson { Lesson }
import ./pattern { Neighbor }
import ./pieces { Description, Piece }
import ./search { Example }
import ./units { Unit }

// What could be the field: a number, or for a material also a word. A number is known by the piece
// before it and by the nearest that isn't a separator, which in "L=40" are the = and the L. A word
// that begins a code, as A does in A2, isn't that word by itself.
type Cue = number(sign: Neighbor, label: Neighbor) | word(key: Text, begins_code: Bool)

// Some cues, each with how many numbers that can be chosen as a size have it in one description.
type Cues = Map<Cue, Size>

// Where a number that can be chosen stands, and where the sizes in inches around it do. Positions
// count a description's numbers and sizes.
data Place { label: Neighbor, unit: Unit?, position: Size, inch_positions: List<Size> }

// An example is empty if its answer is nothing, and metric if it has no size in inches.
pub type Absence {
  field: Field,
  // The cues of the empty examples, or none if there are no such examples.
  false_cues: Cues?,
  // The same, for just the metric ones.
  metric_false_cues: Cues?,
  // What the metric examples teach by themselves, if that's needed and there are others.
  metric_lesson: Lesson?,
  // The places of the empty examples that are in inches.
  false_places: Set<Place>,
}

pub spec fn is_metric(description: Description) -> Bool {
  not description.has_inches() and any piece in description.pieces { piece.kind is :number(_) }
}

pub spec fn has_empty_metric_example(examples: [Example]) -> Bool {
  any example in examples {
    example.choice is :nothing and not example.description.has_inches()
  }
}

pub fn Absence.new(field: Field, examples: [Example]) -> Absence {
  metric = examples.filter(example => not example.description.has_inches())
  metric_false_cues = cues_of_empty_examples(field, metric)
  is_relearned = field.is_length and metric_false_cues is not none and metric.size < examples.size
  empty_in_inches =
    examples.filter(example => example.choice is :nothing and example.description.has_inches())
  Absence {
    field,
    false_cues: cues_of_empty_examples(field, examples),
    metric_false_cues,
    metric_lesson: if is_relearned { Lesson(metric) } else { none },
    false_places: Set.of(empty_in_inches.flat_map(example => places(example.description))),
  }
}

// Whether the editor has turned down all that could be the field, in a description where no pattern
// finds it.
pub fn Absence.is_known(self, description: Description) -> Bool {
  found = cues(@field, description)
  if not are_turned_down(found, @false_cues) { return false }
  if not (@field.is_length and description.has_measure()) { return true }
  if description.has_inches() and places(description).all(place => @false_places.has(place)) {
    return true
  }

  // An answer in inches may have ruled out the very pattern that would find the field here.
  are_turned_down(found, @metric_false_cues)
    and (@metric_lesson is none or @metric_lesson?.verdict(description) is :agreed(:nothing))
}

// Turning down one number says nothing about a second with the same cue, and turning down one that
// can't be chosen says nothing about one that can.
fn are_turned_down(found: Cues, false_cues: Cues?) -> Bool {
  false_cues is some(known)
    and found.all((cue, measures) => known.get(cue) is some(most) and measures <= most)
}

fn cues(field: Field, description: Description) -> Cues {
  var found: Cues = Map()
  for at, piece in description.pieces {
    cue = cue_at(field, description, at) else continue
    found.get_or_insert(cue, 0) += if field.is_length and piece.kind is :number(_) { 1 } else { 0 }
  }

  found
}

fn cue_at(field: Field, description: Description, at: Size) -> Cue? {
  piece = description.pieces[at]
  if piece.kind is :word and not field.is_length {
    return Cue.word(piece.key, description.continues_code(at + 1))
  }

  if not piece.is_numeric() { return none }
  earlier = description.pieces[..at]
  Cue.number(
    as_neighbor(earlier.last()),
    as_neighbor(earlier.last_where(other => other.kind is not :separator)),
  )
}

fn as_neighbor(found: read Piece?) -> Neighbor {
  piece = found else return :edge
  if piece.is_numeric() { :number } else { :text(piece.key) }
}

fn cues_of_empty_examples(field: Field, examples: [Example]) -> Cues? {
  if not examples.any(example => example.choice is :nothing) { return none }
  var most: Cues = Map()
  for example in examples {
    if example.choice is not :nothing { continue }
    for cue, measures in cues(field, example.description) {
      most[cue] = max(most.get(cue) else 0, measures)
    }
  }

  most
}

fn places(description: Description) -> List<Place> {
  var starts = List<Size>(), inch_positions = List<Size>()
  for at, piece in description.pieces {
    if description.continues_inches(at) { continue }
    if piece.is_in_inches() { inch_positions.push(starts.size) }
    if piece.is_in_inches() or piece.is_numeric() { starts.push(at) }
  }

  var found = List<Place>()
  for position, at in starts {
    :number(number) = description.pieces[at].kind else continue
    label = as_neighbor(description.label_of(at))
    found.push(Place { label, unit: number.unit, position, inch_positions })
  }

  found
}
