// Recognizes the unit after a number, and finds where it ends. Inch marks are in inches.stet.
import unicode
import ./chars {
  char_end, has_digit_at, is_fraction_sign, is_hyphen, is_slash, key_of, spaces_end, word_end,
}
import ./numerals { fraction_end }
import ./pieces { Kind }
import ./units { Unit }

// What a number is if it has this word for a unit, for those that aren't metric lengths.
pub table kind_with_unit(word: Str) -> Kind? {
  "in" or "inch" or "inches" or "zoll" or "ft" or "foot" or "feet" => :inches
  "kg" or "mm²" or "m²" => :other_number
  else                  => none
}

// If the numeral that ends here begins a number such as 5 kg, 90° or 1/2%, returns that one's end.
pub fn other_number_end(text: Str, digits_end: Size) -> Size? {
  end = fraction_end(text, digits_end) else digits_end
  if char_end(text, end, char => char is '%' | '°') is some(sign_end) { return sign_end }
  start = spaces_end(text, end)
  unit_end = unit_word_end(text, start)
  if kind_with_unit(key_of(text[start..unit_end])) is :other_number { unit_end } else { none }
}

// Returns the unit after the number that ends here, and where the unit ends.
pub fn metric_unit(text: Str, number_end: Size) -> (Unit, Size)? {
  start = spaces_end(text, number_end)
  end = unit_word_end(text, start)
  unit = try units.unit_named(key_of(text[start..end]))

  // An M before a number is a thread or a fit, as in "933 M8", "933 M 8" and "6m6".
  is_thread = if start > number_end and text[start..end] == "M" {
    has_digit_at(text, spaces_end(text, end))
  } else {
    unit is :m and has_digit_at(text, end)
  }

  if is_thread or abbreviation_at(text, start) is not none { none } else { (unit, end) }
}

// If an abbreviation such as M/F (male/female) or M.S. (mild steel) begins here, returns its
// second letter, in lower case.
pub fn abbreviation_at(text: Str, start: Size) -> Text? {
  sign = try char_end(text, start, char => char is 'M' | 'm')
  letter = try char_end(text, sign, char => is_slash(char) or is_hyphen(char) or char == '.')
  end = try char_end(text, letter, char => char.lower_ascii() is 'f' | 'm' | 's')
  goes_on = has_digit_at(text, end) or char_end(text, end, unicode.is_letter) is not none
  if goes_on { none } else { key_of(text[letter..end]) }
}

// Like `word_end`, but a unit stops before the x in "8mmx40", "8mmxL=40" and "2inx½in".
pub fn unit_word_end(text: Str, start: Size) -> Size {
  end = word_end(text, start)
  times = start + (text[start..end].find_in(ascii_set("xX")) else return end)
  word = key_of(text[start..times])
  is_unit = units.unit_named(word) is not none or kind_with_unit(word) is not none
  if not is_unit { return end }
  if times + 1 == end or has_digit_at(text, end) { return times }
  is_before_size = text.get(end) is '=' | ':'
    or char_end(text, times + 1, char => char is 'Ø' | 'ø' or is_fraction_sign(char)) is not none

  // The M in "A2 MxL=8x40" is a thread.
  if is_before_size and text[start..times] != "M" { times } else { end }
}
