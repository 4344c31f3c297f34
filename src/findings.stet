// What's known about one field of every part in a product group: the editor's answers, the patterns
// that were learned from them, and what those say about the other parts.
import ./absence { Absence, has_empty_metric_example, is_metric, is_turned_down, metric_only }
import ./choice { Choice, Field, Value }
import ./description { Description }
import ./lesson { Lesson, Verdict }
import ./search { Example }

// Each list has an item for each part.
pub type Findings {
  pub readonly field: Field,
  pub readonly descriptions: Frozen<List<Description>>,
  pub readonly answers: List<Choice?>,
  pub readonly lesson: Lesson,
  verdicts: List<Verdict>,
  are_absent: List<Bool>,
}
  claim @answers.size == @descriptions.value.size and @verdicts.size == @answers.size
  claim @are_absent.size == @answers.size
  claim are_valid(@field, @descriptions.value, @answers)

  // Every answer is an example, and every example is a part's present answer.
  claim every part, answer in @answers {
    if answer is some(choice) {
      @lesson.examples.has(Example { description: @descriptions.value[part], choice })
    }
  }
  claim every example in @lesson.examples {
    any part, answer in @answers {
      answer == example.choice and @descriptions.value[part] == example.description
    }
  }

  // The patterns are just what those examples teach, and no verdict is out of date.
  claim @lesson == Lesson(@lesson.examples)
  claim every part, verdict in @verdicts { verdict == @lesson.verdict(@descriptions.value[part]) }

  // `outcome` says what these mean.
  claim every part, is_absent in @are_absent {
    looks_absent = @verdicts[part] is :agreed(:nothing)
      and is_turned_down(@field, @lesson.examples, @descriptions.value[part])
    if not @field.is_length or metric_only(@lesson.examples) == @lesson.examples {
      is_absent == looks_absent
    } else {
      looks_absent or not is_absent
    }
  }
  claim every part, is_absent in @are_absent {
    if is_absent and @field.is_length and is_metric(@descriptions.value[part]) {
      is_turned_down(@field, metric_only(@lesson.examples), @descriptions.value[part])
    }
  }
  claim every part, is_absent in @are_absent {
    if is_absent
        and @field.is_length
        and is_metric(@descriptions.value[part])
        and metric_only(@lesson.examples) != @lesson.examples {
      Lesson(metric_only(@lesson.examples)).verdict(@descriptions.value[part]) is :agreed(:nothing)
    }
  }

fn are_valid(field: Field, descriptions: [Description], answers: [Choice?]) -> Bool {
  every part, description in descriptions {
    if answers.get(part) is some(some(choice)) { choice.is_valid(field, description) } else { true }
  }
}

pub fn Findings.new(
  field: Field,
  take descriptions: Frozen<List<Description>>,
  take answers: List<Choice?>,
) -> Findings {
  require answers.size == descriptions.value.size, are_valid(field, descriptions.value, answers)
  claim result.answers == old answers
  claim result.field == field and result.descriptions == old descriptions

  var examples = List<Example>()
  for part, answer in answers {
    if answer is some(choice) {
      examples.push(Example { description: descriptions.value[part], choice })
    }
  }

  lesson = Lesson(examples)
  verdicts = descriptions.value.map(description => lesson.verdict(description))
  absence = Absence(field, lesson.examples)
  are_absent = List.filled_by(verdicts.size, part => {
    verdicts[part] is :agreed(:nothing) and absence.is_known(descriptions.value[part])
  })

  Findings { field, descriptions, answers, lesson, verdicts, are_absent }
}

// Replaces or withdraws an answer, and learns again from the start.
pub fn Findings.set_answer(edit self, part: Size, answer: Choice?) {
  require part < @answers.size
  claim @answers == (old @answers).with_item_at(part, answer)
  claim @field == old @field and @descriptions == old @descriptions

  if @answers[part] == answer { return }
  var answers = copy @answers
  answers[part] = answer
  self = Findings(@field, @descriptions, answers)
}

// If no pattern fits all the examples, this names one that's in the way.
pub fn Findings.contradiction(self) -> Text? {
  example = @lesson.examples[try @lesson.unexplained]
  "No {@field.name} pattern fits both \"{example.description.text}\" and the group's other examples."
}

// Why a field needs the editor, with the most urgent first.
pub table ReviewReason | explanation: Str {
  disputed             | "patterns disagree"
  untaught             | "no examples in this group yet"
  not_found            | "no pattern finds it"
  unexplained          | "no pattern fits all the examples"
}

// `absent` means that no pattern finds the field, and that the editor has turned down all in the
// description that could be it.
pub type Outcome = confirmed(Value) | filled(Value) | absent | review(ReviewReason)

pub fn Findings.outcome(self, part: Size) -> Outcome {
  require part < @answers.size

  // The editor's own answer always stands.
  claim (result is :confirmed(_)) == (@answers[part] is not none)
  claim if result is :confirmed(value) and @answers[part] is some(choice) {
    value == choice.value(@descriptions.value[part])
  }

  // A value that's filled in is the one that every pattern gives, and there is a pattern.
  claim if result is :filled(value) {
    not @lesson.patterns.is_empty()
      and every pattern in @lesson.patterns { pattern.value(@descriptions.value[part]) == value }
  }

  // Either way, a measurement has the digits of the number that was chosen.
  claim if @answers[part] is :measure(measure) {
    result is :confirmed(value) and value.has_digits_of(measure, @descriptions.value[part])
  }

  claim if result is :filled(value)
      and @lesson.patterns[0].choose(@descriptions.value[part]) is :measure(measure) {
    value.has_digits_of(measure, @descriptions.value[part])
  }

  // An unanswered field is left for review if two patterns disagree, and filled if all find one
  // value.
  claim (result is :review(:disputed))
    == (@answers[part] is none and @lesson.verdict(@descriptions.value[part]) is :disputed)
  claim if @answers[part] is none and @lesson.verdict(@descriptions.value[part]) is :agreed(value) {
    value is :nothing or result == :filled(value)
  }

  // A field is absent only if no pattern finds it, and the editor has turned down the like of all
  // that could be it. For a material that's enough, and so it is in a group with no inches.
  spec is_unfound =
    @answers[part] is none and @lesson.verdict(@descriptions.value[part]) is :agreed(:nothing)
  spec looks_absent =
    is_unfound and is_turned_down(@field, @lesson.examples, @descriptions.value[part])
  claim if result is :absent { looks_absent }
  claim if not @field.is_length or metric_only(@lesson.examples) == @lesson.examples {
    (result is :absent) == looks_absent
  }

  // Answers for parts in inches are never enough to make a metric part's size absent.
  claim if result is :absent and @field.is_length and is_metric(@descriptions.value[part]) {
    has_empty_metric_example(@lesson.examples)
      and is_turned_down(@field, metric_only(@lesson.examples), @descriptions.value[part])
  }

  description = @descriptions.value[part]
  if @answers[part] is some(choice) { return :confirmed(choice.value(description)) }
  match @verdicts[part] {
    :no_patterns => :review(if @lesson.examples.is_empty() { :untaught } else { :unexplained })
    :disputed => :review(:disputed)
    :agreed(:nothing) => if @are_absent[part] { :absent } else { :review(:not_found) }
    :agreed(value) => :filled(value)
  }
}

// A metric size is never absent because of an answer for a part in inches: it's still absent once
// all of those are withdrawn.
pub proof fn inches_make_nothing_absent(all: Findings, metric: Findings, part: Size) {
  require all.field.is_length, metric.field == all.field, metric.descriptions == all.descriptions
  require metric.lesson.examples == metric_only(all.lesson.examples)
  require part < all.answers.size, is_metric(all.descriptions.value[part])
  require metric.answers[part] == all.answers[part]
  claim if all.outcome(part) returns :absent {
    if metric.outcome(part) returns outcome { outcome is :absent }
  }

  prove metric_only(metric.lesson.examples) == metric.lesson.examples

  prove if all.are_absent[part] { metric.verdicts[part] is :agreed(:nothing) }
}
