// Splits a description into pieces: words, separators, and numbers together with their units.
import ./chars { has_digit_at, is_word_char, key_of, word_end }
import ./inches { join_inches }
import ./labels { leads_to_next_size }
import ./numerals { Number, numeral_end, written_numeral }
import ./pieces { Kind, Piece }
import ./unit_words { metric_unit, other_number_end }

pub fn pieces_of(text: Str) -> List<Piece> {
  claim every piece in result { piece.is_true_to(text.bytes) }

  var pieces = List<Piece>(), at = 0
  while text.bytes.decode_char(at) is some((char, size)) {
    if char.is_space() {
      at += size
      continue
    }

    (kind, end) = if starts_number(text, at, pieces) {
      read_number(text, at)
    } else if is_word_char(char) {
      (Kind.word, word_end(text, at))
    } else {
      (Kind.separator, at + size)
    }

    pieces.push(Piece { kind, start: at, end, key: key_of(text[at..end]) })
    at = end
  }

  pieces
}

// A point begins a number in "L .5" and "8x.5", but it ends an abbreviation in "DIA.5".
fn starts_number(text: Str, at: Size, earlier: [Piece]) -> Bool {
  if has_digit_at(text, at) { return true }
  if text[at] is not '.' | ',' or not has_digit_at(text, at + 1) { return false }
  if text[at] == ',' { return is_decimal_comma(text, at, earlier) }
  previous = earlier.last() else return true
  previous.end < at
    or previous.key is "x" | "ø"
    or (previous.kind is :separator and previous.key != ".")
}

// A comma begins a number only where it can't be a separator, as in "L=,5", "Ø,5" and "8x,5".
fn is_decimal_comma(text: Str, at: Size, earlier: [Piece]) -> Bool {
  previous = earlier.last() else return false
  if previous.end < at { return false }
  if previous.key is "=" | ":" | "(" or previous.key.ends_with("ø") { return true }
  if not previous.key.ends_with("x") { return false }
  from = earlier.find_last_where(piece => piece.is_numeric()) else 0
  joined = join_inches(text, earlier[from..])
  size = joined.find_last_where(piece => piece.is_numeric()) else return false
  joined.last()?.key == "x" and leads_to_next_size(joined[size], joined[size + 1..])
}

// Returns the kind of the piece that begins at `start`, and where it ends.
fn read_number(text: Str, start: Size) -> (Kind, Size) {
  claim if result.0 is :number(number) { number.is_read_from(written_numeral(text.bytes, start)) }

  end = numeral_end(text, start)
  if other_number_end(text, end) is some(piece_end) { return (:other_number, piece_end) }
  if inches.piece_end(text, start, end) is some(piece_end) { return (:inches, piece_end) }
  number = numerals.read_numeral(text[start..end]) else return (:other_number, end)
  (unit, unit_end) = metric_unit(text, end) else return (:number(number), end)
  (:number(Number { ..number, unit }), unit_end)
}
