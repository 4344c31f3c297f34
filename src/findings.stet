// What's known about one field of every part in a product group: the editor's answers, the patterns
// that were learned from them, and what those say about the other parts.
import ./choice { Choice, Field, Value }
import ./lesson { Lesson, Verdict }
import ./pieces { Description }
import ./search { Example }

// Each list has an item for each part.
pub type Findings {
  field: Field,
  pub readonly descriptions: Frozen<List<Description>>,
  pub readonly answers: List<Choice?>,
  pub readonly lesson: Lesson,
  verdicts: List<Verdict>,
  // The cues of the examples that don't give the field, or none if there are no such examples.
  false_cues: Set<Text>?,
}
  claim @answers.size == @descriptions.value.size and @verdicts.size == @answers.size

  // The patterns were learned from all of the answers, and no verdict is out of date.
  claim every part, answer in @answers {
    if answer is some(choice) {
      @lesson.examples.has(Example { description: @descriptions.value[part], choice })
    }
  }
  claim every part, verdict in @verdicts { verdict == @lesson.verdict(@descriptions.value[part]) }

pub fn Findings.new(
  field: Field,
  take descriptions: Frozen<List<Description>>,
  take answers: List<Choice?>,
) -> Findings {
  require answers.size == descriptions.value.size
  claim result.answers == old answers

  var examples = List<Example>()
  for part, answer in answers {
    if answer is some(choice) {
      examples.push(Example { description: descriptions.value[part], choice })
    }
  }

  lesson = Lesson(examples)
  verdicts = descriptions.value.map(description => lesson.verdict(description))
  false_cues = cues_of_empty_examples(field, lesson.examples)
  Findings { field, descriptions, answers, lesson, verdicts, false_cues }
}

// What could be a sign of the field: the piece before each number, or for a material any word.
fn cues(field: Field, description: Description) -> List<Text> {
  var found = List<Text>()
  for at, piece in description.pieces {
    if not field.is_length and piece.kind is :word { found.push(piece.key) }
    if field.is_length and piece.is_numeric() {
      previous = description.pieces.get(at - 1)
      found.push(if previous is some(cue) and not cue.is_numeric() { copy cue.key } else { "" })
    }
  }

  found
}

fn cues_of_empty_examples(field: Field, examples: [Example]) -> Set<Text>? {
  empty = examples.filter(example => example.choice is :nothing)
  if empty.is_empty() { return none }
  Set.of(empty.flat_map(example => cues(field, example.description)))
}

// Replaces or withdraws an answer, and learns again from the start.
pub fn Findings.set_answer(edit self, part: Size, answer: Choice?) {
  if @answers[part] == answer { return }
  var answers = copy @answers
  answers[part] = answer
  self = Findings(@field, @descriptions, answers)
}

// Why a field needs the editor, with the most urgent first.
pub table Doubt | explanation: Str {
  disputed      | "patterns disagree"
  untaught      | "no examples in this group yet"
  not_found     | "no pattern finds it"
  unexplained   | "no pattern fits all the examples"
}

// `absent` means that no pattern finds the field, and that the editor has turned down every
// cue that the description has.
pub type Outcome = confirmed(Value) | filled(Value) | absent | review(Doubt)

pub fn Findings.outcome(self, part: Size) -> Outcome {
  require part < @answers.size

  // The editor's own answer always stands.
  claim (result is :confirmed(_)) == (@answers[part] is not none)
  claim if result is :confirmed(value) and @answers[part] is some(choice) {
    value == choice.value(@descriptions.value[part])
  }

  // A value that's filled in is the one that every pattern gives, and there is a pattern.
  claim if result is :filled(value) {
    not @lesson.patterns.is_empty()
      and every pattern in @lesson.patterns { pattern.value(@descriptions.value[part]) == value }
  }

  // An unanswered field is left for review if two patterns disagree, and filled if all find one
  // value.
  claim (result is :review(:disputed))
    == (@answers[part] is none and @lesson.verdict(@descriptions.value[part]) is :disputed)
  claim if @answers[part] is none and @lesson.verdict(@descriptions.value[part]) is :agreed(value) {
    value is :nothing or result == :filled(value)
  }

  // Answers for parts in inches are never enough to make a metric part's size absent.
  claim if result is :absent and @field.is_length and is_metric(@descriptions.value[part]) {
    any example in @lesson.examples {
      example.choice is :nothing and not example.description.has_inches()
    }
  }

  description = @descriptions.value[part]
  if @answers[part] is some(choice) { return :confirmed(choice.value(description)) }
  match @verdicts[part] {
    :no_patterns => :review(if @lesson.examples.is_empty() { :untaught } else { :unexplained })
    :disputed => :review(:disputed)
    :agreed(:nothing) => if @is_known_absent(description) { :absent } else { :review(:not_found) }
    :agreed(value) => :filled(value)
  }
}

spec fn is_metric(description: Description) -> Bool {
  not description.has_inches() and any piece in description.pieces { piece.kind is :number(_) }
}

fn Findings.is_known_absent(self, description: Description) -> Bool {
  @false_cues is some(known) and cues(@field, description).all(cue => known.has(cue))
}
