// Lets a test mark a choice in a description, as in "BOLT M<8>x40".
import ./choice { Choice, Field, Measure, Span }
import ./pieces { Description }
import ./search { Example }
import ./units { Unit }

// A number with no unit is in `bare_unit`. With no marks, the choice is nothing.
pub fn marked(
  text: Str,
  field: Field,
  bare_unit: Unit = :mm,
  is_in_thousands: Bool = false,
) -> Example {
  description = Description(text.replace("<", "").replace(">", ""))
  start = text.find('<') else return Example { description, choice: :nothing }
  end = (text.find('>') else panic("the marks come in pairs")) - 1
  first =
    description.pieces.find_where(piece => piece.start == start) else panic("no piece starts there")
  last = description.pieces.find_where(piece => piece.end == end) else panic("no piece ends there")
  choice: Choice = if field.is_length {
    :measure(Measure {
      at: first,
      unit: description.number_at(first).unit else bare_unit,
      is_in_thousands,
    })
  } else {
    :words(Span { first, last })
  }

  Example { description, choice }
}
