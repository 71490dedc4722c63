// Shortens a JSON number for the tables. It works on the exact decimal, and never on a float.
import ./decimals { Form, Scientific, are_equal, shortest_form }

part proofs/digits

// How many significant digits a number is rounded to.
pub type Digits = Int where 1 <= it <= 17, "must be a whole number from 1 to 17"

// The number rounded to these digits, written as a whole number and an exponent.
spec fn rounded_number(exact: Form, digits: Digits) -> [u8] {
  written(exact.is_negative, nearest_whole(exact.digits, digits), exact.power + 1 - digits)
}

spec fn written(is_negative: Bool, whole: Int, exponent: Int) -> [u8] {
  (if is_negative { "-".bytes } else { [] })
    + signed_decimal(whole)
    + ['e']
    + signed_decimal(exponent)
}

// The whole number that's nearest to these digits, with a point after the kept ones. Of two that
// are as near, it's the larger.
spec fn nearest_whole(all: [u8], kept: Digits) -> Int {
  unit = Int(10).power(all.size - kept)
  (2 * value_of_digits(all, 10) + unit) / (2 * unit)
}

spec fn are_digits(bytes: [u8]) -> Bool {
  every byte in bytes { '0' <= byte <= '9' }
}

pub fn shorten(number: [u8], digits: Digits) -> List<u8> {
  // A number with few enough digits keeps its spelling, and any other is correctly rounded.
  spec form = shortest_form(number)
  claim if form.digits.size <= digits { result == number }
  claim if form.digits.size > digits and are_digits(form.digits) {
    are_equal(result, rounded_number(form, digits))
  }

  exact = decimals.scientific(number)
  if exact.digits.size <= digits { return copy number }
  sign = if exact.is_negative { "-" } else { "" }
  whole = round_to_whole(exact.digits, digits)
  rounded = "{sign}{whole}e{exact.power + 1 - digits}"
  proof has_digits(rounded, exact.is_negative, whole, exact.power + 1 - digits)
  spell(decimals.scientific(rounded))
}

// Puts a point after this many of the digits, and rounds to a whole number. A half goes up.
fn round_to_whole(all: [u8], kept: Digits) -> Int {
  require kept < all.size
  claim result > 0 or all[0] == '0' or not are_digits(all)
  claim if are_digits(all) { result == nearest_whole(all, kept) }

  // It's never off by more than half of its last digit's unit.
  spec unit = Int(10).power(all.size - kept)
  claim if are_digits(all) {
    -unit < 2 * (result * unit - value_of_digits(all, 10)) <= unit
  }

  proof digits_split(all, kept + 1)
  proof valued_on(all[..kept], 10, 1)
  whole = all[..kept].parse_digits(10) else panic("17 digits fit in an Int")
  if all[kept] >= '5' { whole + 1 } else { whole }
}

fn spell(number: Scientific) -> List<u8> {
  // The spelling has the number's value.
  claim if are_digits(number.digits)
      and number.digits.size > 0
      and number.digits.first() != '0'
      and number.digits.last() != '0' {
    shortest_form(result)
      == Form { is_negative: number.is_negative, digits: number.digits, power: number.power }
  }

  sign = if number.is_negative { "-" } else { "" }
  match number.power {
    -3..=-1 => concat([sign, with_point(zeros(-number.power) + number.digits, 1)])
    0..=5 => concat([sign, with_point(number.digits, number.power + 1)])
    else => concat([sign, with_point(number.digits, 1), "e{number.power}"])
  }
}

// Puts a point after the whole part. If the digits don't go past that, it's filled with zeros.
fn with_point(digits: [u8], whole_size: Size) -> List<u8> {
  if digits.size <= whole_size { return digits + zeros(whole_size - digits.size) }
  concat([digits[..whole_size], ".", digits[whole_size..]])
}

fn zeros(count: Size) -> List<u8> { List.filled(count, '0') }
