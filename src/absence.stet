// Tells a description that doesn't give a field from one in which no pattern has found it yet.
//
// For a part in inches, an answer of nothing may only mean that the size couldn't be chosen. So it
// speaks for other parts in inches, and never for a metric one.
import ./choice { Field }
import ./description { Description }
import ./doubts { Doubt }
import ./inches { continues_inches, is_in_inches }
import ./lesson { Lesson }
import ./pattern { Neighbor }
import ./pieces { Piece, Word }
import ./search { Example }
import ./units { Unit }

// What could be the field, or show that a number is. A number is known by its unit, its doubts, the
// piece before it and the nearest that isn't a separator, which in "L=40" are the = and the L.
pub type Cue =
  | number(sign: Neighbor, label: Neighbor, unit: Unit?, doubts: List<Doubt>?)
  | word(Word)

// Some cues, each with how many numbers that can be chosen for the field have it in one
// description.
type Cues = Map<Cue, Size>

// Where a number that can be chosen stands, and where the sizes in inches around it do. Positions
// count a description's numbers and sizes.
data Spot { label: Neighbor, unit: Unit?, position: Size, inch_positions: List<Size> }

// An example is empty if its answer is nothing, and metric if it has no size in inches.
pub type Absence {
  pub readonly field: Field,
  pub readonly examples: List<Example>,
  // The cues of the empty examples, or none if there are no such examples.
  false_cues: Cues?,
  // The same, for just the metric ones.
  metric_false_cues: Cues?,
  // What the metric examples teach by themselves, if that's needed and there are others.
  metric_lesson: Lesson?,
  // The spots of the empty examples that are in inches.
  false_spots: Set<Spot>,
}
  claim sums_up(@false_cues, @field, @examples)
  claim sums_up(@metric_false_cues, @field, metric_only(@examples))
  claim (@metric_lesson is not none)
    == (@field.is_length and @metric_false_cues is not none and metric_only(@examples) != @examples)
  claim if @metric_lesson is some(lesson) { lesson == Lesson(metric_only(@examples)) }

pub spec fn is_metric(description: Description) -> Bool {
  not description.has_inches() and any piece in description.pieces { piece.kind is :number(_) }
}

pub spec fn has_empty_metric_example(examples: [Example]) -> Bool {
  any example in examples {
    example.choice is :nothing and not example.description.has_inches()
  }
}

spec fn has_cue(description: Description, cue: Cue) -> Bool {
  any at in 0..description.pieces.size { cue_at(description, at) == cue }
}

// How many numbers with this cue can be chosen for the field, among the pieces before `end`.
spec fn measure_count(field: Field, description: Description, cue: Cue, end: Int) -> Int {
  claim result >= 0

  if not (0 < end <= description.pieces.size) { return 0 }
  is_counted =
    is_choosable_number(field, description.pieces[end - 1]) and cue_at(description, end - 1) == cue
  measure_count(field, description, cue, end - 1) + if is_counted { 1 } else { 0 }
}

// Whether one empty example has the cue, on at least this many numbers that could have been chosen.
spec fn is_cue_turned_down(field: Field, examples: [Example], cue: Cue, measures: Int) -> Bool {
  any example in examples {
    example.choice is :nothing
      and has_cue(example.description, cue)
      and measures
        <= measure_count(field, example.description, cue, example.description.pieces.size)
  }
}

// Whether the editor has turned down the like of each piece that matters.
pub spec fn is_turned_down(field: Field, examples: [Example], description: Description) -> Bool {
  opaque
  (any example in examples { example.choice is :nothing }) and every cue: Cue {
    if has_cue(description, cue) and (cue is not :word(_) or do_words_matter(field, description)) {
      is_cue_turned_down(
        field,
        examples,
        cue,
        measure_count(field, description, cue, description.pieces.size),
      )
    }
  }
}

// The word that a number comes after, with any separators between them.
pub spec fn is_number_after(description: Description, at: Int, word: Str) -> Bool {
  0 <= at < description.pieces.size
    and description.pieces[at].kind is :number(_) | :inches | :other_number
    and description.pieces[..at].last_where(piece => piece.kind is not :separator) is some(label)
    and label.kind is :word
    and label.key == word
}

// However cues are told apart, a number after L is turned down only by one that's after L too.
pub proof fn new_label_is_not_turned_down(
  field: Field,
  examples: [Example],
  description: Description,
  at: Size,
  word: Str,
) {
  require is_turned_down(field, examples, description), is_number_after(description, at, word)
  claim any example in examples {
    example.choice is :nothing and any other in 0..example.description.pieces.size {
      is_number_after(example.description, other, word)
    }
  }

  if cue_at(description, at) is some(cue) { prove has_cue(description, cue) }
}

// And a number in meters only by one that's in meters too, or a bare one by a bare one.
pub proof fn new_unit_is_not_turned_down(
  field: Field,
  examples: [Example],
  description: Description,
  at: Size,
) {
  require is_turned_down(field, examples, description)
  require description.pieces.get(at)?.kind is :number(_)
  claim any example in examples {
    example.choice is :nothing and any piece in example.description.pieces {
      piece.is_numeric() and piece.unit() == description.pieces[at].unit()
    }
  }

  if cue_at(description, at) is some(cue) { prove has_cue(description, cue) }
}

// Nor is a field turned down if the description has a word that no empty example had, unless it's a
// size and there's no number to choose.
pub proof fn new_word_is_not_turned_down(
  field: Field,
  examples: [Example],
  description: Description,
  at: Size,
) {
  require is_turned_down(field, examples, description)
  require not field.is_length or any piece in description.pieces { piece.kind is :number(_) }
  require description.pieces.get(at)?.kind is :word
  claim any example in examples {
    example.choice is :nothing
      and any piece in example.description.pieces { piece.key == description.pieces[at].key }
  }
}

spec fn sums_up(false_cues: Cues?, field: Field, examples: [Example]) -> Bool {
  opaque
  (false_cues is not none) == (any example in examples { example.choice is :nothing })
    and if false_cues is some(most) { has_the_most(most, field, examples) } else { true }
}

spec fn has_the_most(most: Cues, field: Field, examples: [Example]) -> Bool {
  every cue: Cue {
    if most.get(cue) is some(measures) {
      is_cue_turned_down(field, examples, cue, measures)
        and not is_cue_turned_down(field, examples, cue, measures + 1)
    } else {
      not is_cue_turned_down(field, examples, cue, 0)
    }
  }
}

pub fn metric_only(examples: [Example]) -> List<Example> {
  examples.filter(example => not example.description.has_inches())
}

pub fn Absence.new(field: Field, examples: [Example]) -> Absence {
  claim result.field == field and result.examples == examples

  metric = metric_only(examples)
  metric_false_cues = cues_of_empty_examples(field, metric)
  is_relearned = field.is_length and metric_false_cues is not none and metric.size < examples.size
  empty_in_inches =
    examples.filter(example => example.choice is :nothing and example.description.has_inches())
  Absence {
    field,
    examples,
    false_cues: cues_of_empty_examples(field, examples),
    metric_false_cues,
    metric_lesson: if is_relearned { Lesson(metric) } else { none },
    false_spots: Set.of(empty_in_inches.flat_map(example => spots(example.description))),
  }
}

// Whether the editor has turned down all that could be the field, in a description where no pattern
// finds it.
pub fn Absence.is_known(self, description: Description) -> Bool {
  claim if result { is_turned_down(@field, @examples, description) }
  claim if not @field.is_length or metric_only(@examples) == @examples {
    result == is_turned_down(@field, @examples, description)
  }

  spec is_metric_size = @field.is_length and is_metric(description)
  claim if result and is_metric_size { is_turned_down(@field, metric_only(@examples), description) }
  claim if result and is_metric_size and metric_only(@examples) != @examples {
    Lesson(metric_only(@examples)).verdict(description) is :agreed(:nothing)
  }

  var found = cues(@field, description)
  if not do_words_matter(@field, description) { found.retain((cue, _) => cue is not :word(_)) }
  if not are_turned_down(found, @false_cues) { return false }
  if not (@field.is_length and description.has_measure()) { return true }
  if description.has_inches() and spots(description).all(spot => @false_spots.has(spot)) {
    return true
  }

  // An answer in inches may have ruled out the very pattern that would find the field here.
  are_turned_down(found, @metric_false_cues)
    and (@metric_lesson is none or @metric_lesson?.verdict(description) is :agreed(:nothing))
}

// A word can't give a size by itself, but it can make one of a number, as LONG does in "40 LONG".
fn do_words_matter(field: Field, description: Description) -> Bool {
  not field.is_length or description.has_measure()
}

// Turning down one number says nothing about a second with the same cue, and turning down one that
// can't be chosen says nothing about one that can.
fn are_turned_down(found: Cues, false_cues: Cues?) -> Bool {
  false_cues is some(known)
    and found.all((cue, measures) => known.get(cue) is some(most) and measures <= most)
}

fn cues(field: Field, description: Description) -> Cues {
  claim every cue: Cue { result.has(cue) == has_cue(description, cue) }
  claim every cue: Cue {
    (result.get(cue) else 0) == measure_count(field, description, cue, description.pieces.size)
  }

  var found: Cues = Map()
  for at, piece in description.pieces {
    invariant every cue: Cue {
      found.has(cue) == any done in 0..at { cue_at(description, done) == cue }
    }

    invariant every cue: Cue {
      (found.get(cue) else 0) == measure_count(field, description, cue, at)
    }

    cue = cue_at(description, at) else continue
    found.get_or_insert(cue, 0) += if is_choosable_number(field, piece) { 1 } else { 0 }
  }

  found
}

fn is_choosable_number(field: Field, piece: Piece) -> Bool {
  if field.is_length { piece.kind is :number(_) } else { piece.is_numeric() }
}

fn cue_at(description: Description, at: Size) -> Cue? {
  piece = description.pieces[at]
  if piece.kind is :word { return Cue.word(Word(piece, description.pieces.get(at + 1))) }

  if not piece.is_numeric() { return none }
  earlier = description.pieces[..at]
  Cue.number(
    Neighbor(earlier.last()),
    Neighbor(earlier.last_where(other => other.kind is not :separator)),
    piece.unit(),
    description.doubted_at(at)?.doubts,
  )
}

fn cues_of_empty_examples(field: Field, examples: [Example]) -> Cues? {
  claim sums_up(result, field, examples)

  if not examples.any(example => example.choice is :nothing) { return none }
  var most: Cues = Map()
  for at, example in examples {
    invariant has_the_most(most, field, examples[..at])

    if example.choice is :nothing { keep_most(edit most, cues(field, example.description)) }
  }

  most
}

fn keep_most(edit most: Cues, more: Cues) {
  claim every cue: Cue { most.has(cue) == ((old most).has(cue) or more.has(cue)) }
  claim every cue: Cue {
    (most.get(cue) else 0) == max((old most).get(cue) else 0, more.get(cue) else 0)
  }

  for cue, measures in more { most[cue] = max(most.get(cue) else 0, measures) }
}

fn spots(description: Description) -> List<Spot> {
  var starts = List<Size>(), inch_positions = List<Size>()
  for at, piece in description.pieces {
    if continues_inches(description.pieces, at) { continue }
    if is_in_inches(piece) { inch_positions.push(starts.size) }
    if is_in_inches(piece) or piece.is_numeric() { starts.push(at) }
  }

  var found = List<Spot>()
  for position, at in starts {
    :number(number) = description.pieces[at].kind else continue
    label = Neighbor(description.label_of(at))
    found.push(Spot { label, unit: number.unit, position, inch_positions })
  }

  found
}
