// The classes of characters in a description, and ways to step over them by byte offsets.
import unicode

// The text to compare a piece by.
pub fn key_of(text: Str) -> Text {
  match text {
    "×" => "x"
    "⌀" | "∅" => "ø"
    else => unicode.lower(text)
  }
}

pub fn is_word_char(char: Char) -> Bool {
  not (char.is_digit() or char.is_space() or unicode.is_punctuation_or_symbol(char))
}

pub fn skip_chars(text: Str, from: Size, is_skipped: fn(Char) -> Bool) -> Size {
  var at = from
  while text.bytes.decode_char(at) is some((char, size)) and is_skipped(char) { at += size }
  at
}

// Returns the end of the character that begins here, if it's one that's wanted.
pub fn char_end(text: Str, at: Size, is_wanted: fn(Char) -> Bool) -> Size? {
  (char, size) = try text.bytes.decode_char(at)
  if is_wanted(char) { at + size } else { none }
}

pub fn word_end(text: Str, from: Size) -> Size { skip_chars(text, from, is_word_char) }

pub fn spaces_end(text: Str, from: Size) -> Size { skip_chars(text, from, char => char.is_space()) }

pub fn has_digit_at(text: Str, at: Int) -> Bool { text.get(at) is some(byte) and byte.is_digit() }

pub fn is_hyphen(char: Char) -> Bool { char is '-' | '\u{2010}'..='\u{2013}' | '\u{2212}' }

pub fn is_slash(char: Char) -> Bool { char is '/' | '\u{2044}' | '\u{2215}' }

pub fn is_fraction_sign(char: Char) -> Bool { char is '¼'..='¾' | '⅐'..='⅟' }

pub fn is_raised_digit(char: Char) -> Bool { char is '⁰' | '¹' | '²' | '³' | '⁴'..='⁹' }

pub fn is_lowered_digit(char: Char) -> Bool { char is '₀'..='₉' }

// Spells out signs such as ² and the single one for cm, and drops characters that can't be seen.
pub fn plain_letters(word: Str) -> Text {
  var plain = ""
  for char in unicode.nfkc(word).chars {
    if not unicode.is_default_ignorable(char) { plain.push_char(char) }
  }

  plain
}
