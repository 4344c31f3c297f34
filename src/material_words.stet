// Finds the words beside a material, which may make it another one, as STAINLESS does STEEL.
import unicode
import ./description { Description }
import ./inches { join_inches }
import ./pieces { Piece, Word }

// The word just before a piece, unless a number or its unit is there.
pub fn word_before(description: Description, at: Size) -> Word? {
  earlier = join_inches(description.text, description.pieces[..at])
  as_word(description, try earlier.last_where(piece => not piece.is_sign()))
}

pub fn word_after(description: Description, at: Size) -> Word? {
  later = join_inches(description.text, description.pieces[at + 1..])
  as_word(description, try later.first_where(piece => not piece.is_sign()))
}

// Only a piece with a letter can change a material's name. For `absent` and for the word after a
// pair of numbers, one such as ½ or ² counts too, since it's still something that may be new.
fn as_word(description: Description, piece: Piece) -> Word? {
  if piece.kind is not :word or not piece.key.chars.any(unicode.is_letter) { return none }
  Word(piece, description.pieces.first_where(next => next.start >= piece.end))
}
