// Splits a description into pieces: words, separators, and numbers together with their units.
import unicode
import ./chars {
  char_end, has_digit_at, is_fraction_sign, is_hyphen, is_lowered_digit, is_raised_digit, is_slash,
  is_word_char, key_of, skip_chars, spaces_end, word_end,
}
import ./labels { leads_to_next_size }
import ./numerals { Number, denominator_end, fraction_end, numeral_end, written_numeral }
import ./unit_words { kind_with_unit, metric_unit, other_number_end, unit_word_end }
import ./units { Unit }

// Only a `number` can be read as a metric length. `inches` is a size in inches or feet, or a part
// of one, such as either piece of 1 1/2". Examples of an `other_number` are 5 kg and 1.2.3.
pub type Kind = word | separator | number(Number) | inches | other_number

// `start` and `end` are byte offsets in the description. `key` is the text to compare by.
pub data Piece { kind: Kind, start: Size, end: Size, key: Text }

pub fn Piece.is_numeric(self) -> Bool { @kind is :number(_) | :inches | :other_number }

// A character that can't be seen counts as one too.
pub fn Piece.is_sign(self) -> Bool {
  @kind is :separator or @key.chars.all(unicode.is_default_ignorable)
}

// The metric unit that's written in it.
pub fn Piece.unit(self) -> Unit? {
  if @kind is :number(number) { number.unit } else { none }
}

// A fraction sign is in a word, as in x½. The ₂ of ¹/₂ begins one.
pub fn Piece.is_in_inches(self) -> Bool {
  @kind is :inches
    or @kind is :word
      and (@key.chars.any(is_fraction_sign) or char_end(@key, 0, is_lowered_digit) is not none)
}

// Whether it's a number such as the 1 in 1 1/2" or 1-inch, whose size goes on in later pieces.
pub fn Piece.is_open_inches(self) -> Bool { @kind is :inches and @key[@key.size - 1].is_digit() }

pub spec fn Piece.is_true_to(self, text: [u8]) -> Bool {
  opaque
  :number(number) = @kind else return true
  number.is_read_from(written_numeral(text, @start))
}

// One that begins a code, as A does in A2, isn't that word by itself.
pub data Word { key: Text, begins_code: Bool }

pub fn pieces_of(text: Str) -> List<Piece> {
  claim every piece in result { piece.is_true_to(text.bytes) }

  var pieces = List<Piece>(), at = 0
  while text.bytes.decode_char(at) is some((char, size)) {
    if char.is_space() {
      at += size
      continue
    }

    (kind, end) = if starts_number(text, at, pieces) {
      read_number(text, at)
    } else if is_word_char(char) {
      (Kind.word, word_end(text, at))
    } else {
      (Kind.separator, at + size)
    }

    pieces.push(Piece { kind, start: at, end, key: key_of(text[at..end]) })
    at = end
  }

  pieces
}

// A point begins a number in "L .5" and "8x.5", but it ends an abbreviation in "DIA.5".
fn starts_number(text: Str, at: Size, earlier: [Piece]) -> Bool {
  if has_digit_at(text, at) { return true }
  if text[at] is not '.' | ',' or not has_digit_at(text, at + 1) { return false }
  if text[at] == ',' { return is_decimal_comma(text, at, earlier) }
  previous = earlier.last() else return true
  previous.end < at
    or previous.key is "x" | "ø"
    or (previous.kind is :separator and previous.key != ".")
}

// A comma begins a number only where it can't be a separator, as in "L=,5", "Ø,5" and "8x,5".
fn is_decimal_comma(text: Str, at: Size, earlier: [Piece]) -> Bool {
  previous = earlier.last() else return false
  if previous.end < at { return false }
  if previous.key is "=" | ":" | "(" or previous.key.ends_with("ø") { return true }
  if not previous.key.ends_with("x") { return false }
  from = earlier.find_last_where(piece => piece.is_numeric()) else 0
  joined = join_inches(text, earlier[from..])
  size = joined.find_last_where(piece => piece.is_numeric()) else return false
  joined.last()?.key == "x" and leads_to_next_size(joined[size], joined[size + 1..])
}

// Returns the kind of the piece that begins at `start`, and where it ends.
fn read_number(text: Str, start: Size) -> (Kind, Size) {
  claim if result.0 is :number(number) { number.is_read_from(written_numeral(text.bytes, start)) }

  end = numeral_end(text, start)
  if other_number_end(text, end) is some(piece_end) { return (:other_number, piece_end) }
  if inch_piece_end(text, start, end) is some(piece_end) { return (:inches, piece_end) }
  number = numerals.read_numeral(text[start..end]) else return (:other_number, end)
  (unit, unit_end) = metric_unit(text, end) else return (:number(number), end)
  (:number(Number { ..number, unit }), unit_end)
}

// Whether this numeral is like the 2 in "A2 FT", which has to end a piece for A2 to be chosen.
fn ends_code(text: Str, start: Size, end: Size) -> Bool {
  text.get(start - 1) is some(before)
    and before.is_letter()
    and before is not 'x' | 'X'
    and char_end(text, end, char => char.is_space()) is not none
}

// If this numeral is a size in inches or begins one, returns the end of its piece.
fn inch_piece_end(text: Str, start: Size, end: Size) -> Size? {
  marking = marking_after(text, denominator_end(text, end) else end) else {
    return if is_whole_part(text, start, end) { end } else { none }
  }

  has_other_slash = denominator_end(text, end) != fraction_end(text, end)
  match marking {
    :in_piece(mark_end) if not (has_other_slash or ends_code(text, start, end)) => mark_end
    :in_piece(_) | :apart => end
  }
}

// Whether this numeral is like the 1 in 1 1/2". The 1 in 1½ counts whatever follows, since it would
// lose its half.
fn is_whole_part(text: Str, start: Size, end: Size) -> Bool {
  if not text[start..end].trim_prefix(",").bytes.all(byte => byte.is_digit()) { return false }
  next = hyphen_end(text, end) else spaces_end(text, end)
  char_end(text, next, is_fraction_sign) is not none
    or has_digit_at(text, next)
      and denominator_end(text, numeral_end(text, next)) is some(number_end)
      and marking_after(text, number_end) is not none
}

// The usual marks, as in 2" and 2 in, are in their number's piece, which ends at this offset. The
// others, as in 2“, 2 " and 2-inch, are left to later pieces. Both mean inches, but the screen,
// a rule's neighbors and the saved answers all go by where pieces end.
type Marking = in_piece(Size) | apart

// A stand-in is what a keyboard or a word processor makes of an inch mark or a foot mark.
type QuoteSign = usual | stand_in

table quote_sign(char: Char) -> QuoteSign? {
  '"' or '\'' or '\u{2033}' or '′' or '”' => :usual
  '`' or '´' or '‘' or '’' or '“'         => :stand_in
  '\u{ff02}' or '\u{2ba}' or '\u{2dd}'    => :stand_in
  else                                    => none
}

// Finds the sign or the word for inches or feet, if one follows the number that ends here.
fn marking_after(text: Str, number_end: Size) -> Marking? {
  next = spaces_end(text, number_end)
  if text.bytes.decode_char(next) is some((char, size)) and quote_sign(char) is some(sign) {
    if next > number_end and opens_quotation(text, next) { return none }
    if next > number_end or sign is :stand_in { return Marking.apart }
    return Marking.in_piece(next + if text[next..].starts_with("''") { 2 } else { size })
  }

  start = hyphen_end(text, number_end) else next
  end = unit_word_end(text, start)
  if not names_inches(text[start..end]) { return none }
  is_usual = start == next and kind_with_unit(key_of(text[start..end])) is :inches
  if is_usual { Marking.in_piece(end) } else { Marking.apart }
}

// The unit may run into another word, as in "inNPT" and "INCHOD", but INOX has none.
fn names_inches(word: Str) -> Bool {
  key = key_of(word)
  kind_with_unit(key) is :inches
    or kind_with_unit(word[..skip_chars(word, 0, unicode.is_lower)]) is :inches
    or key.starts_with("inch")
    or key.starts_with("zoll")
}

pub fn is_quote_sign(char: Char) -> Bool { quote_sign(char) is not none }

// Whether the sign here is like the first in `40 "HEAVY"`, and not like that in `2 "x3"`.
fn opens_quotation(text: Str, at: Size) -> Bool {
  start = skip_chars(text, at, is_quote_sign)
  end = skip_chars(text, start, unicode.is_letter)
  (end > start or has_digit_at(text, start))
    and text[start..end] is not "x" | "X"
    and text[start..].chars.any(is_quote_sign)
}

// Makes one piece of a size such as 1 1/2", 2-inch or the ½" in x½".
pub fn join_inches(text: Str, pieces: [Piece]) -> List<Piece> {
  var joined = List<Piece>()
  for piece in pieces.flat_map(piece => split_word(text, piece)) {
    if edit joined.last() is some(size) and size.kind is :inches and is_more_of(text, size, piece) {
      size.end = piece.end
      size.key = key_of(text[size.start..size.end])
    } else {
      joined.push(piece)
    }
  }

  joined
}

// Sets apart the fraction signs and the unit in a word such as x½inx, and likewise the digits of
// ¹/₂.
fn split_word(text: Str, piece: Piece) -> List<Piece> {
  if piece.kind is not :word { return [piece] }
  denominator_end = skip_chars(text, piece.start, is_lowered_digit)
  numerator = numerator_start(text, piece) else piece.end
  var parts = List<Piece>(), start = piece.start
  while start < piece.end {
    sign_end = if start < denominator_end {
      some(denominator_end)
    } else if start == numerator {
      some(piece.end)
    } else {
      char_end(text, start, is_fraction_sign)
    }

    kind: Kind = if sign_end is none { :word } else { :inches }
    end = sign_end else min(
      min(unit_word_end(text, start), numerator),
      skip_chars(text, start, char => not is_fraction_sign(char)),
    )
    parts.push(Piece { kind, start, end, key: key_of(text[start..end]) })
    start = end
  }

  parts
}

// If a word ends in the ¹ of ¹/₂, returns where that begins.
fn numerator_start(text: Str, word: Piece) -> Size? {
  _ = try char_end(text, try char_end(text, word.end, is_slash), is_lowered_digit)
  word.start + unicode.split_suffix_where(text[word.start..word.end], is_raised_digit).0.size
}

// A size in inches goes on until it has its unit, which may be two quote signs.
fn is_more_of(text: Str, size: Piece, piece: Piece) -> Bool {
  is_quote = piece.key.chars.all(is_quote_sign)
  if size.key.chars.any(char => is_quote_sign(char) or unicode.is_letter(char)) {
    return is_quote and piece.start == size.end
  }

  is_quote
    or piece.kind is :inches
    or piece.key.chars.all(char => is_hyphen(char) or is_slash(char))
    or names_inches(text[piece.start..piece.end])
}

fn hyphen_end(text: Str, at: Size) -> Size? { char_end(text, at, is_hyphen) }
