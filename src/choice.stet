// The fields, the choice of pieces that fills one, and the value that results.
import ./exact { Exact, Mark }
import ./pieces { Description }
import ./units { Unit }

pub table Field | title: Str | is_length: Bool {
  diameter      | "Diameter" | true
  length        | "Length"   | true
  material      | "Material" | false
}

// `at`, `first` and `last` are positions among a description's pieces.
pub data Measure { at: Size, unit: Unit, is_in_thousands: Bool = false }
pub data Span { first: Size, last: Size }

// `nothing` means that the description doesn't give the field.
pub type Choice = nothing | measure(Measure) | words(Span)

pub type Value = nothing | millimeters(Exact) | words(Text)

pub fn Choice.span(self) -> Span? {
  match self {
    :nothing => none
    :measure(measure) => Span { first: measure.at, last: measure.at }
    :words(span) => span
  }
}

// Whether this can fill the field. A unit that's written can't be overruled, and a material can't
// begin with a separator.
pub fn Choice.is_valid(self, field: Field, description: Description) -> Bool {
  match self {
    :nothing => true
    :measure(measure) => field.is_length
      and description.pieces.get(measure.at)?.kind is :number(number)
      and (number.unit is none or number.unit == measure.unit)
      and (number.doubtful_mark is not none or not measure.is_in_thousands)
    :words(span) => not field.is_length
      and span.first <= span.last < description.pieces.size
      and description.pieces[span.first].kind is not :separator
  }
}

pub fn Choice.value(self, description: Description) -> Value {
  match self {
    :nothing => :nothing
    :measure(measure) => {
      amount = description.number_at(measure.at).amount
      :millimeters(
        units.to_millimeters(
          if measure.is_in_thousands { amount.shifted(3) } else { amount },
          measure.unit,
        )
      )
    }
    :words(span) => :words(description.excerpt(span.first, span.last))
  }
}

pub fn Value.text(self, mark: Mark) -> Text {
  match self {
    :nothing => "nothing"
    :millimeters(amount) => "{amount.numeral(mark)} mm"
    :words(words) => words
  }
}
