// What has been learned about one field of one product group, and what that says of a description.
import ./choice { Choice, Value }
import ./description { Description }
import ./pattern { Pattern }
import ./search { Example }

pub type Lesson {
  pub readonly examples: List<Example> = [],
  // The simplest is first.
  pub readonly patterns: List<Pattern> = [],
  // An example that no rule could fit, which is why there are no patterns.
  pub readonly unexplained: Size? = none,
}
  // Every pattern in use agrees with all confirmed examples.
  claim every pattern in @patterns {
    every example in @examples { pattern.value(example.description) == example.value() }
  }

pub fn Lesson.new(take examples: List<Example>) -> Lesson {
  claim result.examples == old examples

  // A pattern that fits is never dropped, since it may be the one that disagrees.
  claim every pattern in search.propose(old examples).patterns {
    if every example in old examples { pattern.value(example.description) == example.value() } {
      result.patterns.has(pattern)
    }
  }

  proposal = search.propose(examples)
  patterns = proposal.patterns.filter(pattern => {
    examples.all(example => pattern.value(example.description) == example.value())
  })

  Lesson { examples, patterns, unexplained: proposal.unexplained }
}

// Whether there are examples, and no pattern fits them all.
pub fn Lesson.has_no_fit(self) -> Bool { @patterns.is_empty() and not @examples.is_empty() }

// Patterns may agree that a description gives nothing.
pub type Verdict = no_patterns | disputed | agreed(Value)

pub fn Lesson.verdict(self, description: Description) -> Verdict {
  claim (result is :no_patterns) == @patterns.is_empty()
  claim (result is :disputed) == any one in @patterns {
    any other in @patterns { one.value(description) != other.value(description) }
  }

  claim if result is :agreed(value) {
    every pattern in @patterns { pattern.value(description) == value }
  }

  first = @patterns.first() else return :no_patterns
  value = first.value(description)
  if @patterns.all(pattern => pattern.value(description) == value) {
    :agreed(value)
  } else {
    :disputed
  }
}

// What's learned never contradicts the editor: if a part is described as one of her examples is,
// any patterns agree on her answer.
pub proof fn examples_are_reproduced(lesson: Lesson, example: Example) {
  require lesson.examples.has(example), not lesson.patterns.is_empty()
  claim if lesson.verdict(example.description) returns verdict {
    if example.value() returns value { verdict == :agreed(value) }
  }
}

// The patterns that give one value. `choice` and `reason` come from the simplest of them.
pub data Opinion { value: Value, choice: Choice, reason: Text, votes: Int }

// Returns an opinion for each value that some pattern gives, with the simplest pattern's first.
pub fn Lesson.opinions(self, description: Description) -> List<Opinion> {
  claim every pattern in @patterns {
    any opinion in result { opinion.value == pattern.value(description) }
  }

  claim every opinion in result {
    any pattern in @patterns {
      opinion.value == pattern.value(description) and opinion.reason == pattern.reason(description)
    }
  }

  var opinions = List<Opinion>()
  for pattern in @patterns {
    choice = pattern.choose(description)
    value = choice.value(description)
    if edit opinions.first_where(opinion => opinion.value == value) is some(opinion) {
      opinion.votes += 1
    } else {
      opinions.push(Opinion { value, choice, reason: pattern.reason(description), votes: 1 })
    }
  }

  opinions
}
