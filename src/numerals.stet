// Finds where a numeral ends, and reads it. Its commas and points may be decimal marks or thousands
// marks.
import ./chars { char_end, has_digit_at, is_slash }
import ./exact { Exact, Mark, written_digit }
import ./units { Unit }

pub data Number {
  // The number with its mark read as a decimal one.
  amount: Exact,
  // The mark, if it could also be separating thousands, as in 1,250.
  doubtful_mark: Mark? = none,
  unit: Unit? = none,
}

// The digits from `start` on, with each comma or point that has a digit after it.
pub spec fn written_numeral(text: [u8], start: Int) -> [u8] {
  decreases text.size - start

  byte = text.get(start) else return []
  is_inside = byte.is_digit() or byte is ',' | '.' and text.get(start + 1) is '0'..='9'
  if is_inside { [byte] + written_numeral(text, start + 1) } else { [] }
}

pub fn numeral_end(text: Str, from: Size) -> Size {
  claim if from <= text.size {
    from <= result <= text.size and text.bytes[from..result] == written_numeral(text.bytes, from)
  }

  var at = from
  while has_digit_at(text, at) or (text.get(at) is '.' | ',' and has_digit_at(text, at + 1)) {
    invariant if from <= text.size {
      from <= at <= text.size
        and text.bytes[from..at] + written_numeral(text.bytes, at)
          == written_numeral(text.bytes, from)
    }

    at += 1
  }

  at
}

// If the numeral that ends here is a fraction's numerator, returns the end of the fraction.
pub fn denominator_end(text: Str, numerator_end: Size) -> Size? {
  start = try char_end(text, numerator_end, is_slash)
  if has_digit_at(text, start) { numeral_end(text, start) } else { none }
}

// Like `denominator_end`, but for a fraction that can be one piece, which takes the plain slash.
pub fn fraction_end(text: Str, numerator_end: Size) -> Size? {
  if text.get(numerator_end) == '/' { denominator_end(text, numerator_end) } else { none }
}

// The comma in "L=,5" is read as part of its number, but it may be a separator after all. So it's
// left out wherever that number isn't taken as an amount: in the material of "MAT:,316", and in the
// fractions of "L=,3/4" and "L=,1 1/2".
pub fn without_leading_comma(text: Str) -> Str { text.trim_prefix(",") }

spec fn is_mark(byte: u8) -> Bool { byte == ',' or byte == '.' }

spec fn opposite(mark: u8) -> u8 {
  if mark == ',' { '.' } else { ',' }
}

// Whether this is a whole number such as 12,500,000, with `mark` before every three digits.
spec fn is_grouped(numeral: [u8], mark: u8) -> Bool {
  numeral.size > 4 and numeral.size % 4 != 0 and numeral[0] != '0' and every at, byte in numeral {
    if (numeral.size - at) % 4 == 0 { byte == mark } else { byte.is_digit() }
  }
}

spec fn has_several_marks(numeral: [u8]) -> Bool {
  numeral.find_where(byte => is_mark(byte)) is some(first)
    and any later in first + 1..numeral.size { is_mark(numeral[later]) }
}

spec fn first_mark(numeral: [u8]) -> u8 {
  if numeral.find_where(byte => is_mark(byte)) is some(at) { numeral[at] } else { '.' }
}

// The digit that counts 10^`place`, as a person reads it. The first mark separates thousands if
// there's another after it, or if she's told that it does.
pub spec fn read_digit(numeral: [u8], has_thousands: Bool, place: Int) -> Int {
  mark = first_mark(numeral)
  if has_thousands or has_several_marks(numeral) {
    written_digit(numeral.filter(byte => byte != mark), opposite(mark), place)
  } else {
    written_digit(numeral, mark, place)
  }
}

// Whether this has the numeral's digits, in each way that it can be read.
pub spec fn Number.is_read_from(self, numeral: [u8]) -> Bool {
  (every place: Int { @amount.digit_at(place) == read_digit(numeral, false, place) })
    and (@doubtful_mark is none or every place: Int {
      @amount.digit_at(place - 3) == read_digit(numeral, true, place)
    })
}

// Several marks make sense only between thousands, so 8,40,2 is no number.
spec fn is_well_formed(numeral: [u8]) -> Bool {
  if not has_several_marks(numeral) {
    return numeral.any(byte => byte.is_digit())
      and every byte in numeral { byte.is_digit() or is_mark(byte) }
  }

  (whole, fraction) = numeral.cut(opposite(first_mark(numeral)))
  is_grouped(whole, first_mark(numeral)) and every byte in (fraction else []) { byte.is_digit() }
}

pub fn read_numeral(numeral: Str) -> Number? {
  claim (result is not none) == is_well_formed(numeral.bytes)
  claim if result is some(number) { number.is_read_from(numeral.bytes) and number.unit is none }

  // There's doubt just when a lone mark could separate thousands.
  claim if result is some(number) {
    every mark: Mark {
      (number.doubtful_mark == mark)
        == (is_grouped(numeral.bytes, mark) and not has_several_marks(numeral.bytes))
    }
  }

  mark: Mark = if (numeral.find_last(',') else -1) > (numeral.find_last('.') else -1) {
    ','
  } else {
    '.'
  }

  if Exact.read(numeral, mark) is some(amount) {
    proof lone_thousands_mark(numeral.bytes, mark)
    return Number {
      amount,
      doubtful_mark: if is_in_thousands(numeral, mark) { mark } else { none },
    }
  }

  // With several marks there's no doubt, as in 1.000.000 and 1.250,5.
  if is_in_thousands(numeral, mark) {
    return Number { amount: try Exact.read(without(numeral, mark), mark) }
  }

  other_mark: Mark = if mark == ',' { '.' } else { ',' }
  (whole, _) = numeral.cut_last(mark)
  if not is_in_thousands(whole, other_mark) { return none }
  Number { amount: try Exact.read(without(numeral, other_mark), mark) }
}

fn without(numeral: Str, mark: Mark) -> List<u8> { numeral.bytes.filter(byte => byte != mark) }

// Whether this could be a whole number with `mark` between its groups of three digits.
fn is_in_thousands(numeral: Str, mark: Mark) -> Bool {
  claim result == is_grouped(numeral.bytes, mark)

  (first, some(rest)) = numeral.cut(mark) else return false
  proof groups_of_three(rest.bytes, mark)
  1 <= first.size <= 3
    and first[0] != '0'
    and rest.split(mark).all(group => group.size == 3)
    and without(numeral, mark).all(byte => byte.is_digit())
}

proof fn groups_of_three(bytes: [u8], mark: u8) {
  decreases bytes.size
  claim (every group in bytes.parts(mark) { group.size == 3 })
    == (bytes.size % 4 == 3 and every at, byte in bytes { (byte == mark) == (at % 4 == 3) })

  end = bytes.find_or_end(mark)
  if end < bytes.size { groups_of_three(bytes[end + 1..], mark) }
}

proof fn lone_thousands_mark(numeral: [u8], mark: Mark) {
  claim if is_grouped(numeral, mark) and not has_several_marks(numeral) {
    every place: Int {
      written_digit(numeral, mark, place - 3) == read_digit(numeral, true, place)
    }
  }

  if is_grouped(numeral, mark) and not has_several_marks(numeral) {
    point = numeral.size - 4
    (whole, rest) = (numeral[..point], numeral[point + 1..])
    prove numeral[point] == mark
    prove numeral.filter(byte => byte != mark) == whole + rest
    prove (whole + rest).find(opposite(mark)) is none
  }
}
