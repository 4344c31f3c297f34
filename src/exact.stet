// Decimal numbers of any length. A change of metric unit only moves the decimal mark, so a number
// is kept as its digits, and there's no arithmetic that could round or overflow.

pub type Mark = Ascii where it == '.' or it == ','

// The number `digits` × 10^`exponent`. There are no zeros at either end of `digits`, so two equal
// numbers compare equal.
pub type Exact { digits: List<u8>, exponent: Int }
  claim every digit in @digits { digit.is_digit() }
  claim if @digits.is_empty() { @exponent == 0 } else { @digits[@digits.size - 1] != '0' }

// No text is long enough to have a digit this far from its decimal mark.
pub const far_place = 1 << 57

// The digit that counts 10^`place`.
pub spec fn Exact.digit_at(self, place: Int) -> Int {
  index = @digits.size - 1 - (place - @exponent)
  if 0 <= index < @digits.size { @digits[index] } else { '0' }
}

// The digit that counts 10^`place`, as a person reads it from a numeral such as 12,5.
pub spec fn written_digit(numeral: [u8], mark: u8, place: Int) -> Int {
  point = numeral.find(mark) else numeral.size
  index = if place >= 0 { point - 1 - place } else { point - place }
  if 0 <= index < numeral.size { numeral[index] } else { '0' }
}

// Whether a numeral has just `places` decimal places, or else has more and ends in a digit that
// can't be left out.
pub spec fn is_padded_to(numeral: [u8], mark: u8, places: Int) -> Bool {
  point = numeral.find(mark) else return places == 0
  written = numeral.size - 1 - point
  written > 0 and (written == places or written > places and numeral[numeral.size - 1] != '0')
}

// Reads digits that have at most one decimal mark among them.
pub fn Exact.read(numeral: [u8], mark: Mark) -> Exact? {
  claim (result is not none)
    == (numeral.any(byte => byte.is_digit())
      and every at, byte in numeral { byte.is_digit() or numeral.find(mark) == at })
  claim if result is some(number) {
    every place: Int {
      number.digit_at(place) == written_digit(numeral, mark, place)
    }
  }

  point = numeral.find(mark) else numeral.size
  fraction = numeral[min(point + 1, numeral.size)..]
  digits = numeral[..point] + fraction
  if digits.is_empty() or not digits.all(byte => byte.is_digit()) { return none }
  trimmed(digits, -fraction.size)
}

fn trimmed(digits: [u8], exponent: Int) -> Exact {
  proved require every digit in digits { digit.is_digit() }
  claim every place: Int {
    index = digits.size - 1 - (place - exponent)
    result.digit_at(place) == if 0 <= index < digits.size { digits[index] } else { '0' }
  }

  first = digits.find_where(digit => digit != '0') else return Exact { digits: [], exponent: 0 }
  last = digits.find_last_where(digit => digit != '0') else panic("one was just found")
  Exact { digits: digits[first..last + 1], exponent: exponent + (digits.size - 1 - last) }
}

// Multiplies by 10^`places`.
pub fn Exact.shifted(self, places: Int) -> Exact {
  claim every place: Int { result.digit_at(place + places) == @digit_at(place) }

  Exact { digits: @digits, exponent: if @digits.is_empty() { 0 } else { @exponent + places } }
}

fn Exact.digit(self, place: Int) -> Ascii {
  claim result == @digit_at(place) and result.is_digit()

  Ascii(@digits.get(@digits.size - 1 - (place - @exponent)) else '0')
}

// Writes every digit, with no exponent. Zeros that could be left out are only written to make up
// `min_places` decimal places.
pub fn Exact.numeral(self, mark: Mark, min_places: Size = 0) -> Text {
  claim every place: Int { written_digit(result.bytes, mark, place) == @digit_at(place) }
  claim is_padded_to(result.bytes, mark, min_places)

  whole_size = max(@digits.size + @exponent, 1)
  places = max(-@exponent, min_places)
  size = if places > 0 { whole_size + 1 + places } else { whole_size }
  var text = ""
  for at in 0..size { text.push(@numeral_byte(at, whole_size, mark)) }

  prove (text.bytes.find(mark) else text.size) == whole_size
  text
}

fn Exact.numeral_byte(self, at: Int, point: Int, mark: Mark) -> Ascii {
  if at == point {
    mark
  } else {
    @digit(if at < point { point - 1 - at } else { point - at })
  }
}
