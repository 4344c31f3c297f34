// What makes a pattern wary. A wary pattern doesn't give a match that's unlike all that the editor
// has chosen, so it disagrees with the others there, and she's asked.
import ./choice { Choice, Span }
import ./description { Description }
import ./doubts { DoubtedNumber }
import ./material_words { word_after, word_before }
import ./pieces { Word }

// What a wary pattern asks of a rule's match.
//
// If a material isn't a confirmed one, the rule gives way to the next. That one can only find a
// confirmed material, which is another value, so the dispute stands and shows what else it may be.
// After the other two conditions, the next rule could find the very same value in another piece, as
// in "M8x1 L=1/2", and there'd be no dispute. So there the pattern ends, and finds nothing.
pub table Condition | phrase: Str                        | gives_way: Bool {
  confirmed         | ", if it's been confirmed"         | true
  no_doubt          | ", unless it's in doubt"           | false
  no_new_word       | ", unless a word beside it is new" | false
}

// What the editor's choices have made familiar. It has no Sets, for the same reason as Conventions.
pub type Familiar {
  // The numbers in doubt that she chose.
  settled: List<DoubtedNumber> = [],
  // The words just before and just after the materials that she chose.
  words_before: List<Word> = [],
  words_after: List<Word> = [],
  // The examples' descriptions. Nothing in one is unfamiliar, since a rule may find her answer in
  // another piece than she chose.
  answered: List<Text> = [],
}

pub fn Familiar.new() -> Familiar { Familiar {} }

// Only the pieces that she chose make others familiar.
pub fn Familiar.add(edit self, description: Description, choice: Choice) {
  @answered.push(description.text)
  match choice {
    :nothing => {}
    :measure(measure) => if description.doubted_at(measure.at) is some(number) {
      @settled.push(number)
    }
    :words(span) => {
      if word_before(description, span.first) is some(word) { @words_before.push_unique(word) }
      if word_after(description, span.last) is some(word) { @words_after.push_unique(word) }
    }
  }
}

fn Familiar.is_settled(self, description: Description, at: Size) -> Bool {
  number = description.doubted_at(at) else return true
  @settled.any(chosen => number.is_settled_by(chosen))
}

fn Familiar.has_new_word(self, description: Description, span: Span) -> Bool {
  (word_before(description, span.first) is some(before) and not @words_before.has(before))
    or (word_after(description, span.last) is some(after) and not @words_after.has(after))
}

pub data Wariness { condition: Condition, familiar: Frozen<Familiar> }

// `materials` are the confirmed ones, as Conventions has them.
pub fn Wariness.accepts(
  self,
  description: Description,
  span: Span,
  materials: [List<Text>],
) -> Bool {
  familiar = @familiar.value
  is_met = match @condition {
    :confirmed => materials.has(description.keys(span.first, span.last))
    :no_doubt => familiar.is_settled(description, span.first)
    :no_new_word => not familiar.has_new_word(description, span)
  }

  is_met or familiar.answered.has(description.text)
}
