// Lets a test mark a choice in a description, as in "BOLT M<8>x40", or draw one.
import random
import ./choice { Choice, Field, Measure, Span }
import ./description { Description }
import ./search { Example }
import ./units { Unit }

// A number with no unit is in `bare_unit`. With no marks, the choice is nothing.
pub fn marked(
  text: Str,
  field: Field,
  bare_unit: Unit = :mm,
  is_in_thousands: Bool = false,
) -> Example {
  description = Description(text.replace("<", "").replace(">", ""))
  start = text.find('<') else return Example { description, choice: :nothing }
  end = (text.find('>') else panic("the marks come in pairs")) - 1
  first =
    description.pieces.find_where(piece => piece.start == start) else panic("no piece starts there")
  last = description.pieces.find_where(piece => piece.end == end) else panic("no piece ends there")
  choice: Choice = if field.is_length {
    :measure(Measure {
      at: first,
      unit: description.number_at(first).unit else bare_unit,
      is_in_thousands,
    })
  } else {
    :words(Span { first, last })
  }

  Example { description, choice }
}

// Returns any choice that can fill the field.
pub fn random_choice(field: Field, description: Description, edit rng: random.Rng) -> Choice {
  for _ in 0..description.pieces.size * 3 {
    at = rng.below(description.pieces.size)
    choice: Choice = if not field.is_length {
      :words(Span { first: at, last: at + rng.below(3) })
    } else if description.pieces[at].kind is :number(number) {
      unit = number.unit else Unit.all[rng.below(Unit.all.size)]
      :measure(Measure { at, unit, is_in_thousands: rng.below(2) == 0 })
    } else {
      continue
    }

    if choice.is_valid(field, description) {
      return if rng.below(6) == 0 { :nothing } else { choice }
    }
  }

  :nothing
}
