// The pieces that a description is made of: words, separators, and numbers together with their
// units.
import unicode
import ./numerals { Number, written_numeral }
import ./units { Unit }

// Only a `number` can be read as a metric length. `inches` is a size in inches or feet, or a part
// of one, such as either piece of 1 1/2". Examples of an `other_number` are 5 kg and 1.2.3.
pub type Kind = word | separator | number(Number) | inches | other_number

// `start` and `end` are byte offsets in the description. `key` is the text to compare by.
pub data Piece { kind: Kind, start: Size, end: Size, key: Text }

pub fn Piece.is_numeric(self) -> Bool { @kind is :number(_) | :inches | :other_number }

// A character that can't be seen counts as one too.
pub fn Piece.is_sign(self) -> Bool {
  @kind is :separator or @key.chars.all(unicode.is_default_ignorable)
}

// The metric unit that's written in it.
pub fn Piece.unit(self) -> Unit? {
  if @kind is :number(number) { number.unit } else { none }
}

pub spec fn Piece.is_true_to(self, text: [u8]) -> Bool {
  opaque
  :number(number) = @kind else return true
  number.is_read_from(written_numeral(text, @start))
}

// One that begins a code, as A does in A2, isn't that word by itself.
pub data Word { key: Text, begins_code: Bool }

// `next` is the piece after this one.
pub fn Word.new(piece: Piece, next: read Piece?) -> Word {
  begins_code = next is some(other) and other.start == piece.end and other.is_numeric()
  Word { key: piece.key, begins_code }
}
