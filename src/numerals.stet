// Reads a numeral whose commas and points may be decimal marks or thousands marks.
import ./exact { Exact, Mark }
import ./units { Unit }

pub data Number {
  // The number with its mark read as a decimal one.
  amount: Exact,
  // The mark, if it could also be separating thousands, as in 1,250.
  doubtful_mark: Mark? = none,
  unit: Unit? = none,
}

pub fn read_numeral(numeral: Str) -> Number? {
  mark: Mark = if (numeral.find_last(',') else -1) > (numeral.find_last('.') else -1) {
    ','
  } else {
    '.'
  }

  if Exact.read(numeral, mark) is some(amount) {
    return Number {
      amount,
      doubtful_mark: if is_in_thousands(numeral, mark) { mark } else { none },
    }
  }

  // With several marks there's no doubt, as in 1.000.000 and 1.250,5.
  if is_in_thousands(numeral, mark) {
    return Number { amount: try Exact.read(without(numeral, mark), mark) }
  }

  other_mark: Mark = if mark == ',' { '.' } else { ',' }
  (whole, _) = numeral.cut_last(mark)
  if not is_in_thousands(whole, other_mark) { return none }
  Number { amount: try Exact.read(without(numeral, other_mark), mark) }
}

fn without(numeral: Str, mark: Mark) -> List<u8> { numeral.bytes.filter(byte => byte != mark) }

// Whether this could be a whole number with `mark` between its groups of three digits.
fn is_in_thousands(numeral: Str, mark: Mark) -> Bool {
  (first, some(rest)) = numeral.cut(mark) else return false
  1 <= first.size <= 3
    and first[0] != '0'
    and rest.split(mark).all(group => group.size == 3)
    and without(numeral, mark).all(byte => byte.is_digit())
}
