// Decides what looks like a unit after a number, though it wasn't recognized as one.
import unicode
import ./chars { plain_letters }
import ./inches { is_quote_sign }
import ./pieces { Piece }
import ./unit_words { abbreviation_at }

// A metric one is named by how it begins. Examples of `other` are in 90 °, 2,5mm2 and 10³.
pub type Lookalike = metric(Str) | inches | other

// A word that begins with one of these is probably that unit, misspelled or run into another word.
const metric_stems = [
  "mm",
  "cm",
  "dm",
  "km",
  "\u{3bc}m",
  "mt",
  "meter",
  "metr",
  "lfm",
  "millim",
  "centim",
  "zentim",
  "decim",
  "dezim",
  "kilom",
  "microm",
  "mikrom",
  "micron",
  "\u{43c}\u{43c}",
  "\u{441}\u{43c}",
]

const inch_stems = ["ft", "feet", "foot", "yd", "yard"]

// Too many words begin with these for that to be enough.
const short_metric_units = ["m", "um", "\u{43c}"]
const short_inch_units = ["in", "ins"]

// Whether this is what mm is named, either as a Unit or as a Lookalike.
pub fn is_millimeters(name: Str) -> Bool { name is "mm" | "millim" | "\u{43c}\u{43c}" }

// What `next` may be to the number just before it. That number's own unit may run into any word, so
// a short one counts wherever the spaces or the capitals suggest it, as in 2MLG and "2 mL".
pub fn for_number(text: Str, number: Piece, next: Piece) -> Lookalike? {
  word = plain_letters(text[next.start..next.end])
  is_joined = number.end == next.start
  if is_joined and word.get(0) is '0'..='9' { return Lookalike.other }
  if number.unit() is not none { return none }
  if word is "°" | "%" { return Lookalike.other }
  if next.key.chars.all(is_quote_sign) { return Lookalike.inches }

  // The M of "40 M8" is a thread.
  if word == "M" and not is_joined and text.get(next.end) is '0'..='9' { return none }
  key = unicode.lower(word)
  (before_capitals, _) = unicode.split_prefix_where(word, unicode.is_lower)
  word_lookalike(text, next, key, unit => {
    key == unit or before_capitals == unit or is_joined and key.starts_with(unit)
  })
}

// The metric unit that `next` may give to the earlier sizes of a run, as in 3x50cmL and 3x6 mtrs.
// Here a short one has to be all of the word up to any x, with no digit after it. So "3x6 mxLG"
// puts the 3 in doubt and not the 6, while 3x6MLG puts the 6 in doubt and not the 3.
pub fn for_run(text: Str, next: Piece) -> Str? {
  key = unicode.lower(plain_letters(next.key))
  found = word_lookalike(text, next, key, unit => {
    unit == key.cut('x').0 and text.get(next.end) is not '0'..='9'
  })

  if found is :metric(name) { name } else { none }
}

// `key` is the word in plain, small letters. The M of M/F is no unit, and nor is INOX.
fn word_lookalike(text: Str, word: Piece, key: Str, has_short_unit: fn(Str) -> Bool) -> Lookalike? {
  from text  // and not `key`, which the callers drop

  if abbreviation_at(text, word.start) is not none or word.key == "inox" { return none }
  metric = metric_stems.first_where(stem => key.starts_with(stem))
    else short_metric_units.first_where(unit => has_short_unit(unit))
  if metric is some(name) { return Lookalike.metric(name) }
  is_inches = inch_stems.any(stem => key.starts_with(stem))
    or short_inch_units.any(unit => has_short_unit(unit))
  if is_inches { Lookalike.inches } else { none }
}
