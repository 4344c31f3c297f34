// First guesses, for when the patterns have nothing to propose. They're only ever shown to the
// editor, and never fill a field by themselves.
import ./choice { Field, Span }
import ./description { Description }
import ./labels { diameter_labels, length_labels }
import ./pattern

// A name comes before any that it begins with.
const material_names = [
  "stainless steel", "cast iron", "steel", "stainless", "brass", "bronze", "copper", "aluminium",
  "aluminum", "alu", "titanium", "nylon", "rubber", "silicone", "a2", "a4", "pa6", "pa66", "pom",
  "ptfe", "pvc", "epdm", "nbr", "stahl", "edelstahl", "messing", "kupfer",
]

const materials = material_names.map(name => Description(name).pieces.map(piece => copy piece.key))

pub fn guess(field: Field, description: Description) -> Span? {
  at = match field {
    :diameter => labeled(description, diameter_labels)
      else find_number(description, at => description.number_at(at).unit is not :m)
    :length => labeled(description, length_labels)
      else labeled(description, ["x"])
      else find_number(description, at => description.number_at(at).unit is :m)
    :material => return find_material(description)
  }

  Span { first: try at, last: try at }
}

fn find_number(description: Description, is_wanted: fn(Size) -> Bool) -> Size? {
  for at, piece in description.pieces {
    if description.may_be_inches(at) { continue }
    if piece.kind is :number(_) and is_wanted(at) { return at }
  }

  none
}

// Finds a number that follows one of the labels, as in "L40" or "L=40".
fn labeled(description: Description, labels: [Str]) -> Size? {
  find_number(description, at => description.label_of(at) is some(label) and labels.has(label.key))
}

fn find_material(description: Description) -> Span? {
  for first in 0..description.pieces.size {
    if pattern.material_end(description, first, materials) is some(last) {
      return Span { first, last }
    }
  }

  none
}

// Widens a material to a common name that it's part of, as from "steel" to "stainless steel".
pub fn whole_material(description: Description, span: Span) -> Span {
  for first in 0..=span.first {
    if pattern.material_end(description, first, materials) is some(last) and last >= span.last {
      return Span { first, last }
    }
  }

  span
}
