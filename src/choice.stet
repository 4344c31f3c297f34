// The fields, the choice of pieces that fills one, and the value that results.
import ./description { Description }
import ./exact { Exact, Mark, far_place }
import ./numerals { read_digit, without_leading_comma, written_numeral }
import ./units { Unit }

pub table Field | title: Str | is_length: Bool {
  diameter      | "Diameter" | true
  length        | "Length"   | true
  material      | "Material" | false
}

// `at`, `first` and `last` are positions among a description's pieces.
pub data Measure { at: Size, unit: Unit, is_in_thousands: Bool = false }
pub data Span { first: Size, last: Size }

// `nothing` means that the description doesn't give the field.
pub type Choice = nothing | measure(Measure) | words(Span)

pub type Value = nothing | millimeters(Exact) | words(Text)

pub fn Choice.span(self) -> Span? {
  match self {
    :nothing => none
    :measure(measure) => Span { first: measure.at, last: measure.at }
    :words(span) => span
  }
}

// Whether this can fill the field. A unit that's written can't be overruled, and a material can't
// begin with a separator.
pub fn Choice.is_valid(self, field: Field, description: Description) -> Bool {
  match self {
    :nothing => true
    :measure(measure) => field.is_length
      and description.pieces.get(measure.at)?.kind is :number(number)
      and (number.unit is none or number.unit == measure.unit)
      and (number.doubtful_mark is not none or not measure.is_in_thousands)
    :words(span) => not field.is_length
      and span.first <= span.last < description.pieces.size
      and description.pieces[span.first].kind is not :separator
  }
}

// The digit that counts 10^`place` millimeters, as a person reads it from the description.
pub spec fn Measure.digit_at(self, description: Description, place: Int) -> Int {
  piece = description.pieces.get(@at) else return '0'
  read_digit(
    written_numeral(description.text.bytes, piece.start),
    @is_in_thousands,
    place - @unit.power,
  )
}

pub spec fn Value.has_digits_of(self, measure: Measure, description: Description) -> Bool {
  self is :millimeters(amount) and every place in -2 * far_place..2 * far_place {
    amount.digit_at(place) == measure.digit_at(description, place)
  }
}

pub fn Choice.value(self, description: Description) -> Value {
  claim (result is :nothing) == (self is :nothing)
  claim if self is :measure(measure) and @is_valid(:length, description) {
    result.has_digits_of(measure, description)
  }

  claim if self is :words(span) {
    result is :words(words)
      and words
        == description.text[
          description.pieces[span.first].start..description.pieces[span.last].end
        ].trim_prefix(",")
  }

  match self {
    :nothing => :nothing
    :measure(measure) => {
      amount = description.number_at(measure.at).amount
      prove description.number_at(measure.at)
        .is_read_from(written_numeral(description.text.bytes, description.pieces[measure.at].start))
      :millimeters(
        units.to_millimeters(
          if measure.is_in_thousands { amount.shifted(3) } else { amount },
          measure.unit,
        )
      )
    }
    :words(span) => :words(without_leading_comma(description.excerpt(span.first, span.last)))
  }
}

pub fn Value.text(self, mark: Mark, min_places: Size = 0) -> Text {
  match self {
    :nothing => "nothing"
    :millimeters(amount) => "{amount.numeral(mark, min_places)} mm"
    :words(words) => words
  }
}

// A part's answer for each Field.
pub type Answers = [Choice?; 3]
