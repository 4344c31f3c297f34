// Sizes in inches or feet: how they're marked, and which pieces make one up. They're never
// converted, so they only have to be told from metric sizes.
import unicode
import ./chars {
  char_end, has_digit_at, is_fraction_sign, is_hyphen, is_lowered_digit, is_raised_digit, is_slash,
  key_of, skip_chars, spaces_end,
}
import ./numerals { denominator_end, fraction_end, numeral_end, without_leading_comma }
import ./pieces { Kind, Piece }
import ./unit_words { kind_with_unit, unit_word_end }

// A fraction sign is in a word, as in x½. The ₂ of ¹/₂ begins one.
pub fn is_in_inches(piece: Piece) -> Bool {
  piece.kind is :inches
    or piece.kind is :word
      and (piece.key.chars.any(is_fraction_sign)
        or char_end(piece.key, 0, is_lowered_digit) is not none)
}

// Whether it's a number such as the 1 in 1 1/2" or 1-inch, whose size goes on in later pieces.
pub fn is_open_inches(piece: Piece) -> Bool {
  piece.kind is :inches and piece.key[piece.key.size - 1].is_digit()
}

// Whether a piece carries on a size in inches, as the fraction does in 1-1/2".
pub fn continues_inches(pieces: [Piece], at: Size) -> Bool {
  is_in_inches(pieces[at])
    and pieces[..at].last_where(piece => piece.kind is not :separator) is some(previous)
    and is_open_inches(previous)
}

// If this numeral is a size in inches or begins one, returns the end of its piece.
pub fn piece_end(text: Str, start: Size, end: Size) -> Size? {
  marking = marking_after(text, denominator_end(text, end) else end) else {
    return if is_whole_part(text, start, end) { end } else { none }
  }

  has_other_slash = denominator_end(text, end) != fraction_end(text, end)
  match marking {
    :in_piece(mark_end) if not (has_other_slash or ends_code(text, start, end)) => mark_end
    :in_piece(_) | :apart => end
  }
}

// Whether this numeral is like the 2 in "A2 FT", which has to end a piece for A2 to be chosen.
fn ends_code(text: Str, start: Size, end: Size) -> Bool {
  text.get(start - 1) is some(before)
    and before.is_letter()
    and before is not 'x' | 'X'
    and char_end(text, end, char => char.is_space()) is not none
}

// Whether this numeral is like the 1 in 1 1/2". The 1 in 1½ counts whatever follows, since it would
// lose its half.
fn is_whole_part(text: Str, start: Size, end: Size) -> Bool {
  if not without_leading_comma(text[start..end]).bytes.all(byte => byte.is_digit()) { return false }
  next = hyphen_end(text, end) else spaces_end(text, end)
  char_end(text, next, is_fraction_sign) is not none
    or has_digit_at(text, next)
      and denominator_end(text, numeral_end(text, next)) is some(number_end)
      and marking_after(text, number_end) is not none
}

// The usual marks, as in 2" and 2 in, are in their number's piece, which ends at this offset. The
// others, as in 2“, 2 " and 2-inch, are left to later pieces. Both mean inches, but the screen,
// a rule's neighbors and the saved answers all go by where pieces end.
type Marking = in_piece(Size) | apart

// A stand-in is what a keyboard or a word processor makes of an inch mark or a foot mark.
type QuoteSign = usual | stand_in

table quote_sign(char: Char) -> QuoteSign? {
  '"' or '\'' or '\u{2033}' or '′' or '”' => :usual
  '`' or '´' or '‘' or '’' or '“'         => :stand_in
  '\u{ff02}' or '\u{2ba}' or '\u{2dd}'    => :stand_in
  else                                    => none
}

// Finds the sign or the word for inches or feet, if one follows the number that ends here.
fn marking_after(text: Str, number_end: Size) -> Marking? {
  next = spaces_end(text, number_end)
  if text.bytes.decode_char(next) is some((char, size)) and quote_sign(char) is some(sign) {
    if next > number_end and opens_quotation(text, next) { return none }
    if next > number_end or sign is :stand_in { return Marking.apart }
    return Marking.in_piece(next + if text[next..].starts_with("''") { 2 } else { size })
  }

  start = hyphen_end(text, number_end) else next
  end = unit_word_end(text, start)
  if not names_inches(text[start..end]) { return none }
  is_usual = start == next and kind_with_unit(key_of(text[start..end])) is :inches
  if is_usual { Marking.in_piece(end) } else { Marking.apart }
}

// The unit may run into another word, as in "inNPT" and "INCHOD", but INOX has none.
fn names_inches(word: Str) -> Bool {
  key = key_of(word)
  kind_with_unit(key) is :inches
    or kind_with_unit(word[..skip_chars(word, 0, unicode.is_lower)]) is :inches
    or key.starts_with("inch")
    or key.starts_with("zoll")
}

pub fn is_quote_sign(char: Char) -> Bool { quote_sign(char) is not none }

// Whether the sign here is like the first in `40 "HEAVY"`, and not like that in `2 "x3"`.
fn opens_quotation(text: Str, at: Size) -> Bool {
  start = skip_chars(text, at, is_quote_sign)
  end = skip_chars(text, start, unicode.is_letter)
  (end > start or has_digit_at(text, start))
    and text[start..end] is not "x" | "X"
    and text[start..].chars.any(is_quote_sign)
}

// Makes one piece of a size such as 1 1/2", 2-inch or the ½" in x½".
pub fn join_inches(text: Str, pieces: [Piece]) -> List<Piece> {
  var joined = List<Piece>()
  for piece in pieces.flat_map(piece => split_word(text, piece)) {
    if edit joined.last() is some(size) and size.kind is :inches and is_more_of(text, size, piece) {
      size.end = piece.end
      size.key = key_of(text[size.start..size.end])
    } else {
      joined.push(piece)
    }
  }

  joined
}

// Sets apart the fraction signs and the unit in a word such as x½inx, and likewise the digits of
// ¹/₂.
fn split_word(text: Str, piece: Piece) -> List<Piece> {
  if piece.kind is not :word { return [piece] }
  denominator_end = skip_chars(text, piece.start, is_lowered_digit)
  numerator = numerator_start(text, piece) else piece.end
  var parts = List<Piece>(), start = piece.start
  while start < piece.end {
    sign_end = if start < denominator_end {
      some(denominator_end)
    } else if start == numerator {
      some(piece.end)
    } else {
      char_end(text, start, is_fraction_sign)
    }

    kind: Kind = if sign_end is none { :word } else { :inches }
    end = sign_end else min(
      min(unit_word_end(text, start), numerator),
      skip_chars(text, start, char => not is_fraction_sign(char)),
    )
    parts.push(Piece { kind, start, end, key: key_of(text[start..end]) })
    start = end
  }

  parts
}

// If a word ends in the ¹ of ¹/₂, returns where that begins.
fn numerator_start(text: Str, word: Piece) -> Size? {
  _ = try char_end(text, try char_end(text, word.end, is_slash), is_lowered_digit)
  word.start + unicode.split_suffix_where(text[word.start..word.end], is_raised_digit).0.size
}

// A size in inches goes on until it has its unit, which may be two quote signs.
fn is_more_of(text: Str, size: Piece, piece: Piece) -> Bool {
  is_quote = piece.key.chars.all(is_quote_sign)
  if size.key.chars.any(char => is_quote_sign(char) or unicode.is_letter(char)) {
    return is_quote and piece.start == size.end
  }

  is_quote
    or piece.kind is :inches
    or piece.key.chars.all(char => is_hyphen(char) or is_slash(char))
    or names_inches(text[piece.start..piece.end])
}

fn hyphen_end(text: Str, at: Size) -> Size? { char_end(text, at, is_hyphen) }
