// Splits a description into pieces: words, separators, and numbers together with their units.
import unicode
import ./exact { Exact, Mark }
import ./units { Unit }

pub data Number {
  // The number with its mark read as a decimal one.
  amount: Exact,
  // The mark, if it could also be separating thousands, as in 1,250.
  doubtful_mark: Mark? = none,
  unit: Unit? = none,
}

// An `other_number` can't be read as a metric length. Examples are 1/2", 5 kg and 1.2.3.
pub type Kind = word | separator | number(Number) | other_number

// `start` and `end` are byte offsets in the description. `key` is the text to compare by.
pub data Piece { kind: Kind, start: Size, end: Size, key: Text }

pub fn Piece.is_numeric(self) -> Bool { @kind is :number(_) | :other_number }

pub type Description {
  pub readonly text: Text,
  pub readonly pieces: List<Piece>,
  // This is the same for all descriptions that differ only in their numbers.
  pub readonly layout: Text,
}

pub fn Description.new(text: Str) -> Description {
  var pieces = List<Piece>(), at = 0
  while text.bytes.decode_char(at) is some((char, size)) {
    if char.is_space() {
      at += size
      continue
    }

    (kind, end) = if starts_number(text, at, pieces) {
      read_number(text, at)
    } else if is_word_char(char) {
      (Kind.word, word_end(text, at))
    } else {
      (Kind.separator, at + size)
    }

    pieces.push(Piece { kind, start: at, end, key: key_of(text[at..end]) })
    at = end
  }

  layout = pieces.map(piece => if piece.is_numeric() { "0" } else { copy piece.key }).join(" ")
  Description { text, pieces, layout }
}

// The text of the pieces from `first` to `last`, as it's written.
pub fn Description.excerpt(self, first: Size, last: Size) -> Str {
  @text[@pieces[first].start..@pieces[last].end]
}

pub fn Description.number_at(self, at: Size) -> Number {
  :number(number) = @pieces[at].kind else panic("only a number is chosen as a measure")
  number
}

// Whether a piece carries on a code such as A2 or PA66, with no space or separator before it.
pub fn Description.continues_code(self, at: Size) -> Bool {
  previous = @pieces.get(at - 1) else return false
  piece = @pieces.get(at) else return false
  previous.end == piece.start and previous.kind is not :separator and piece.kind is not :separator
}

// The last piece of the word or code that this piece is in.
pub fn Description.code_end(self, from: Size) -> Size {
  var last = from
  while @continues_code(last + 1) { last += 1 }
  last
}

fn key_of(text: Str) -> Text {
  match text {
    "×" => "x"
    "⌀" | "∅" => "ø"
    else => unicode.lower(text)
  }
}

fn is_word_char(char: Char) -> Bool {
  not (char.is_digit() or char.is_space() or unicode.is_punctuation_or_symbol(char))
}

fn skip_chars(text: Str, from: Size, is_skipped: fn(Char) -> Bool) -> Size {
  var at = from
  while text.bytes.decode_char(at) is some((char, size)) and is_skipped(char) { at += size }
  at
}

fn word_end(text: Str, from: Size) -> Size { skip_chars(text, from, is_word_char) }

fn has_digit_at(text: Str, at: Int) -> Bool { text.get(at) is some(byte) and byte.is_digit() }

// A point begins a number in "L .5" and "8x.5", but it ends an abbreviation in "DIA.5".
fn starts_number(text: Str, at: Size, earlier: [Piece]) -> Bool {
  if has_digit_at(text, at) { return true }
  if text[at] != '.' or not has_digit_at(text, at + 1) { return false }
  previous = earlier.last() else return true
  previous.end < at
    or previous.key is "x" | "ø"
    or (previous.kind is :separator and previous.key != ".")
}

fn numeral_end(text: Str, from: Size) -> Size {
  var at = from
  while has_digit_at(text, at) or (text.get(at) is '.' | ',' and has_digit_at(text, at + 1)) {
    at += 1
  }

  at
}

// Returns the kind of the piece that begins at `start`, and where it ends.
fn read_number(text: Str, start: Size) -> (Kind, Size) {
  end = numeral_end(text, start)
  fraction_end = if text.get(end) == '/' and has_digit_at(text, end + 1) {
    numeral_end(text, end + 1)
  } else {
    end
  }

  if other_unit_end(text, fraction_end) is some(unit_end) { return (:other_number, unit_end) }
  number = read_numeral(text[start..end]) else return (:other_number, end)
  (unit, unit_end) = metric_unit(text, end) else return (:number(number), end)
  (:number(Number { ..number, unit }), unit_end)
}

fn read_numeral(numeral: Str) -> Number? {
  mark: Mark = if (numeral.find_last(',') else -1) > (numeral.find_last('.') else -1) {
    ','
  } else {
    '.'
  }

  if Exact.read(numeral, mark) is some(amount) {
    return Number {
      amount,
      doubtful_mark: if is_in_thousands(numeral, mark) { mark } else { none },
    }
  }

  // With several marks there's no doubt, as in 1.000.000 and 1.250,5.
  if is_in_thousands(numeral, mark) {
    return Number { amount: try Exact.read(without(numeral, mark), mark) }
  }

  other_mark: Mark = if mark == ',' { '.' } else { ',' }
  (whole, _) = numeral.cut_last(mark)
  if not is_in_thousands(whole, other_mark) { return none }
  Number { amount: try Exact.read(without(numeral, other_mark), mark) }
}

fn without(numeral: Str, mark: Mark) -> List<u8> { numeral.bytes.filter(byte => byte != mark) }

// Whether this could be a whole number with `mark` between its groups of three digits.
fn is_in_thousands(numeral: Str, mark: Mark) -> Bool {
  (first, some(rest)) = numeral.cut(mark) else return false
  1 <= first.size <= 3
    and first[0] != '0'
    and rest.split(mark).all(group => group.size == 3)
    and without(numeral, mark).all(byte => byte.is_digit())
}

const other_unit_signs = ["\"", "''", "'", "\u{2033}", "′", "”", "%", "°"]

// Returns the end of a unit that isn't a metric length, if one follows the number that ends here.
fn other_unit_end(text: Str, number_end: Size) -> Size? {
  if other_unit_signs.first_where(sign => text[number_end..].starts_with(sign)) is some(sign) {
    return number_end + sign.size
  }

  start = skip_chars(text, number_end, char => char.is_space())
  end = unit_word_end(text, start)
  if is_other_unit(key_of(text[start..end])) { end } else { none }
}

fn is_other_unit(word: Str) -> Bool {
  word is "in" | "inch" | "inches" | "zoll" | "ft" | "foot" | "feet" | "kg" | "mm²" | "m²"
}

// Returns the unit after the number that ends here, and where the unit ends.
fn metric_unit(text: Str, number_end: Size) -> (Unit, Size)? {
  start = skip_chars(text, number_end, char => char.is_space())
  end = unit_word_end(text, start)
  unit = try units.unit_named(key_of(text[start..end]))

  // An M before a number is a thread or a fit, as in "933 M8", "933 M 8" and "6m6".
  is_thread = if start > number_end and text[start..end] == "M" {
    has_digit_at(text, skip_chars(text, end, char => char.is_space()))
  } else {
    unit is :m and has_digit_at(text, end)
  }

  if is_thread { none } else { (unit, end) }
}

// Like `word_end`, but a unit stops before the x in "8mmx40" and "8mmxL40".
fn unit_word_end(text: Str, start: Size) -> Size {
  end = word_end(text, start)
  times = start + (text[start..end].find_in(ascii_set("xX")) else return end)
  word = key_of(text[start..times])
  is_unit = units.unit_named(word) is not none or is_other_unit(word)
  if is_unit and (times + 1 == end or has_digit_at(text, end)) { times } else { end }
}
