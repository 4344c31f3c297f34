// Finds the numbers that may not be what they seem, such as those in 3/4, 1 250 and 2cmL. Only the
// editor can tell, so she can choose one, but none is filled in until she has chosen its like.
import unicode
import ./chars { is_hyphen, is_slash, plain_letters }
import ./inches { is_in_inches }
import ./labels { leads_to_next_size }
import ./numerals { without_leading_comma }
import ./pieces { Piece, Word }
import ./unit_lookalikes
import ./unit_words { abbreviation_at }
import ./units { Unit }

// One reason to doubt a number. Two doubts are alike just when they're equal.
pub type Doubt =
  // Either number of 3/4.
  | in_fraction(Fraction)
  // The 1 of 1 3/4.
  | before_fraction(whole: Int, fraction: Fraction)
  // The 2 of "2 mtrs". This and the next hold all from the number to that word's end.
  | before_unit(Text)
  // The 2 of "2 yd".
  | before_inch_unit(Text)
  // Either number of 1 250, 1'250 or 2·5.
  | in_pair(Joint)
  // The 2 of 2-3m or 2/30cm.
  | sharing_unit(sign: Text, unit: Unit)
  // The 12 of 12 M/F, which may be in meters all the same.
  | before_abbreviation(second_letter: Text)
  // The 5 of "Ø8 ,5m", whose comma may be a decimal one.
  | after_loose_comma
  // The 3 of 3x0.2xL50cm. A unit that wasn't recognized is named by how it begins.
  | in_run(unit_name: Text)
  // The 1 of 1 - ½" or 1 to 2". This and the next hold the signs or the word between.
  | before_inches(link: Text)
  // The 20 of 1/2"-20.
  | after_inches(link: Text)

// It's metric if its denominator has a metric unit, as in 3/4mm.
pub data Fraction { written: Text, is_metric: Bool }

// What's between the digits of two numbers that may be one numeral, and the second's unit.
pub data Joint { gap: Text, unit: Unit? }

fn Doubt.suggests_inches(self) -> Bool {
  match self {
    :in_fraction(fraction) | :before_fraction(_, fraction) => not fraction.is_metric
    :before_inch_unit(_) | :before_inches(_) | :after_inches(_) => true
    :before_unit(_) | :in_pair(_) | :sharing_unit(_, _) | :before_abbreviation(_) => false
    :after_loose_comma | :in_run(_) => false
  }
}

// A number that's in doubt. `at` is its position among the pieces.
pub data DoubtedNumber {
  at: Size,
  doubts: List<Doubt>,
  may_be_inches: Bool,
  // The word, if any, after each pair that this number is in and that may be one numeral.
  sequels: List<Word?>,
}

// It's the PCS that shows 40 100 PCS to be two numbers, so that says nothing about 1 250 STEEL.
pub fn DoubtedNumber.is_settled_by(self, chosen: DoubtedNumber) -> Bool {
  @doubts.all(doubt => chosen.doubts.has(doubt)) and @sequels == chosen.sequels
}

// `joined_pieces` are as a Description has them.
pub fn find(text: Str, pieces: [Piece], joined_pieces: List<Piece>?) -> List<DoubtedNumber> {
  var found = List<DoubtedNumber>()
  run_units = next_units_in_runs(text, pieces)
  for at, piece in pieces {
    :number(number) = piece.kind else continue
    pairs = numeral_pairs(text, pieces, at)

    // Each of these counts whatever the others are, so the 2 of 1/2 M/F has two doubts.
    doubts = [
      as_part_of_more(text, pieces, at, pairs),
      before_abbreviation(text, pieces, at),
      after_loose_comma(pieces, at),
      run_units[at].map(unit => Doubt.in_run(unit)),
      link_to_inches(piece, joined_pieces, -1).map(link => Doubt.after_inches(link)),
      link_to_inches(piece, joined_pieces, 1).map(link => Doubt.before_inches(link)),
    ].filter_map(doubt => doubt)
    if doubts.is_empty() { continue }
    may_be_inches = number.unit is none and doubts.any(doubt => doubt.suggests_inches())
    found.push(DoubtedNumber { at, doubts, may_be_inches, sequels: pairs.map(pair => pair.sequel) })
  }

  found
}

// These four are guesses at the larger size that a number is part of, and only the first that fits
// counts, since one sign can suggest two of them: the / of 1/2m makes a fraction, and not a shared
// unit. It also hides a guess that's no rival, so the 2 of "1/2 mtrs" is like that of 1/2. A hidden
// pair still counts through its sequel. Add a new kind of doubt in `find`, where none is hidden.
fn as_part_of_more(text: Str, pieces: [Piece], at: Size, pairs: [Pair]) -> Doubt? {
  in_fraction(pieces, at)
    else before_unit(text, pieces, at)
    else pairs.first().map(pair => Doubt.in_pair(pair.joint))
    else sharing_unit(pieces, at)
}

// Any of the numbers in 1 3/4.
fn in_fraction(pieces: [Piece], at: Size) -> Doubt? {
  if (fraction_at(pieces, at) else fraction_at(pieces, at - 2)) is some(fraction) {
    return Doubt.in_fraction(fraction)
  }

  whole = try without_leading_comma(pieces[at].key).parse_digits(10)
  Doubt.before_fraction(whole, try fraction_at(pieces, next_piece(pieces, at)))
}

// Only a fraction that someone would write counts, so 60/22 and 6/8 are just two sizes each.
fn fraction_at(pieces: [Piece], first: Int) -> Fraction? {
  at = try Size.of(first)
  [above, slash, below, ..] = pieces[at..] else return none
  if not slash.key.chars.all(is_slash) { return none }
  numerator = try without_leading_comma(above.key).to_int()
  denominator = try leading_digits(below).to_int()
  is_usual = denominator is 2 | 3 | 4 | 8 | 16 | 32 | 64
    and numerator < denominator
    and numerator.gcd(denominator) == 1
  if not is_usual { return none }
  Fraction { written: "{above.key}/{below.key}", is_metric: below.unit() is not none }
}

// A number before something that may be a unit, though it wasn't recognized as one.
fn before_unit(text: Str, pieces: [Piece], at: Size) -> Doubt? {
  number = pieces[at]
  next_at = next_piece(pieces, at)
  next = try pieces.get(next_at)
  lookalike = try unit_lookalikes.for_number(text, number, next)
  written = unicode.lower(text[number.end..next.end])
  match lookalike {
    :metric(_) => Doubt.before_unit(written)
    :inches => Doubt.before_inch_unit(written)
    :other => before_other(written)
  }
}

// A size that runs into a fraction, as in 13mm1/2", is like a number in that fraction, and one that
// runs into 0in is like a number just before inches. Neither likeness was designed, but both decide
// what's filled in.
fn before_other(written: Str) -> Doubt {
  if written.has('/') { return :in_fraction(Fraction { written, is_metric: false }) }
  if written == "0in" { :before_inches("") } else { :before_unit(written) }
}

fn before_abbreviation(text: Str, pieces: [Piece], at: Size) -> Doubt? {
  if pieces[at].unit() is not none { return none }
  next = try pieces.get(next_piece(pieces, at))
  Doubt.before_abbreviation(try abbreviation_at(text, next.start))
}

fn after_loose_comma(pieces: [Piece], at: Size) -> Doubt? {
  comma = try pieces.get(at - 1)
  is_loose = comma.key == ","
    and comma.start > (pieces.get(at - 2)?.end else 0)
    and comma.end == pieces[at].start
    and pieces[at].key[0].is_digit()
  if is_loose { Doubt.after_loose_comma } else { none }
}

// If just spaces, signs or "to" part a number from a size in inches, returns all but the spaces.
// `step` is -1 to look to its left, and 1 to look to its right.
fn link_to_inches(number: Piece, joined_pieces: List<Piece>?, step: Int) -> Text? {
  joined = try joined_pieces
  if number.unit() is not none { return none }
  var at = joined.partition_point(piece => piece.start < number.start) + step, link = ""
  while joined.get(at) is some(piece) and is_link(piece) {
    link.add(if piece.key.chars.all(is_hyphen) { "-" } else { piece.key })
    at += step
  }

  if joined.get(at)?.kind is :inches { link } else { none }
}

fn is_link(piece: Piece) -> Bool { piece.is_sign() or piece.key == "to" }

fn sharing_unit(pieces: [Piece], at: Size) -> Doubt? {
  [number, sign, next, ..] = pieces[at..] else return none
  if number.unit() is not none { return none }
  unit = try next.unit()
  if unit is :mm or not (sign.key.chars.all(is_hyphen) or sign.key == "/") { return none }
  Doubt.sharing_unit(sign.key, unit)
}

// For each number with no unit in a run such as 3x0.2xL50cm, the next unit in that run, if it's
// metric and isn't mm. So the 4 in 4x2" is in no doubt.
fn next_units_in_runs(text: Str, pieces: [Piece]) -> List<Str?> {
  var units = List<Str?>.filled(pieces.size, none), next_unit: Str? = none, end = pieces.size
  for at, piece in reverse pieces {
    if not (piece.is_numeric() or is_in_inches(piece)) { continue }
    if next_unit is not none and not leads_to_next_size(piece, pieces[at + 1..end]) {
      next_unit = none
    }

    end = at
    if piece.kind is :number(number) and number.unit is none {
      units[at] = next_unit
      if pieces.get(next_piece(pieces, at)) is some(next) {
        next_unit = unit_lookalikes.for_run(text, next) else next_unit
      }
    } else {
      next_unit = piece.unit()?.name
    }

    if next_unit is some(name) and unit_lookalikes.is_millimeters(name) { next_unit = none }
  }

  units
}

// Two numbers that may be one numeral, as in 1 250, 1'250 or 2·5.
data Pair { joint: Joint, sequel: Word? }

fn numeral_pairs(text: Str, pieces: [Piece], at: Size) -> List<Pair> {
  [(at, at + 1), (at - 1, at), (at, at + 2), (at - 2, at)].filter_map(((first, second)) => {
    Pair { joint: try joint(text, pieces, first, second), sequel: sequel_of(pieces[second..]) }
  })
}

// The word after the number that these begin with, not counting separators or a metric unit.
fn sequel_of(pieces: [Piece]) -> Word? {
  (number, rest) = (pieces[0], pieces[1..])
  (_, other_unit) = unicode.split_prefix_where(number.key, char => not unicode.is_letter(char))
  if number.unit() is none and not other_unit.is_empty() {
    return Word { key: other_unit, begins_code: false }
  }

  at = try rest.find_where(piece => piece.kind is not :separator)
  if rest[at].kind is :word { Word(rest[at], rest.get(at + 1)) } else { none }
}

// Returns none unless the two pieces may be one numeral.
fn joint(text: Str, pieces: [Piece], first: Int, second: Int) -> Joint? {
  left = try pieces.get(first)
  right = try pieces.get(second)
  (left_size, right_size) = (leading_digits(left).size, leading_digits(right).size)
  if left_size == 0 or right_size == 0 { return none }
  gap = text[left.start + left_size..right.start]
  may_be_thousands = left_size <= 3
    and right_size == 3
    and gap.char_count() == 1
    and (gap.is_blank() or gap is "'" | "’")
  if may_be_thousands or gap == "·" { Joint { gap, unit: right.unit() } } else { none }
}

const digits = ascii_set("0123456789")

fn leading_digits(piece: Piece) -> Str { piece.key[..piece.key.skip(0, digits)] }

// The position of the next piece, not counting a hyphen or an invisible sign that joins them.
fn next_piece(pieces: [Piece], at: Size) -> Size {
  has_link = pieces.get(at + 1) is some(next)
    and next.start == pieces[at].end
    and plain_letters(next.key).chars.all(is_hyphen)
  if has_link { at + 2 } else { at + 1 }
}
