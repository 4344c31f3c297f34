// A part's description, with its pieces and what's known about them.
import ./doubts { DoubtedNumber }
import ./inches { is_in_inches, join_inches }
import ./numerals { Number }
import ./pieces { Piece }
import ./reading { pieces_of }

pub type Description {
  pub readonly text: Text,
  pub readonly pieces: List<Piece>,
  // This is the same for all descriptions that differ only in their numbers.
  pub readonly layout: Text,
  pub readonly doubted: List<DoubtedNumber>,
  // The pieces again, with each size in inches as a single one, or none if there's no such size.
  pub readonly joined_pieces: List<Piece>?,
}
  // A number has the digits of all of the numeral that's written where it starts.
  claim every piece in @pieces { piece.is_true_to(@text.bytes) }

pub fn Description.new(text: Str) -> Description {
  claim result.text == text

  pieces = pieces_of(text)
  layout = pieces.map(piece => if piece.is_numeric() { "0" } else { copy piece.key }).join(" ")
  joined_pieces = if pieces.any(piece => is_in_inches(piece)) {
    some(join_inches(text, pieces))
  } else {
    none
  }

  doubted = doubts.find(text, pieces, joined_pieces)
  Description { text, doubted, pieces, layout, joined_pieces }
}

// The text of the pieces from `first` to `last`, as it's written.
pub fn Description.excerpt(self, first: Size, last: Size) -> Str {
  @text[@pieces[first].start..@pieces[last].end]
}

pub fn Description.keys(self, first: Size, last: Size) -> List<Text> {
  @pieces[first..last + 1].map(piece => copy piece.key)
}

pub fn Description.number_at(self, at: Size) -> Number {
  :number(number) = @pieces[at].kind else panic("only a number is chosen as a measure")
  number
}

pub fn Description.doubted_at(self, at: Size) -> read DoubtedNumber? {
  @doubted.first_where(number => number.at == at)
}

pub fn Description.may_be_inches(self, at: Size) -> Bool { @doubted_at(at)?.may_be_inches == true }

// What only may be in inches counts too, such as 3/4 with no mark.
pub fn Description.has_inches(self) -> Bool {
  @pieces.any(piece => is_in_inches(piece)) or @doubted.any(number => number.may_be_inches)
}

// Whether it has a number that can be chosen as a diameter or a length.
pub fn Description.has_measure(self) -> Bool { @pieces.any(piece => piece.kind is :number(_)) }

// The piece that introduces this one, such as the L in "L40" or "L=40".
pub fn Description.label_of(self, at: Size) -> read Piece? {
  @pieces[..at].last_where(piece => piece.key is not "=" | ":" | ".")
}

// Whether a piece carries on a code such as A2 or PA66, with no space or separator before it.
pub fn Description.continues_code(self, at: Size) -> Bool {
  previous = @pieces.get(at - 1) else return false
  piece = @pieces.get(at) else return false
  previous.end == piece.start and previous.kind is not :separator and piece.kind is not :separator
}

// The last piece of the word or code that this piece is in.
pub fn Description.code_end(self, from: Size) -> Size {
  var last = from
  while @continues_code(last + 1) { last += 1 }
  last
}
