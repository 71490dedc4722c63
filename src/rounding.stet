// Shortens a JSON number for the tables. It works on the exact decimal, and never on a float.
import ./decimals { Scientific }

// How many significant digits a number is rounded to.
pub type Digits = Int where 1 <= it <= 17, "must be a whole number from 1 to 17"

// A number that has no more than these digits keeps its spelling.
pub fn shorten(number: [u8], digits: Digits) -> List<u8> {
  exact = decimals.scientific(number)
  if exact.digits.size <= digits { return copy number }
  sign = if exact.is_negative { "-" } else { "" }
  rounded = "{sign}{round_to_whole(exact.digits, digits)}e{exact.power + 1 - digits}"
  spell(decimals.scientific(rounded))
}

// Puts a point after this many of the digits, and rounds to a whole number. A half goes up.
fn round_to_whole(all: [u8], kept: Digits) -> Int {
  whole = all[..kept].parse_digits(10) else panic("17 digits fit in an Int")
  if all[kept] >= '5' { whole + 1 } else { whole }
}

fn spell(number: Scientific) -> List<u8> {
  sign = if number.is_negative { "-" } else { "" }
  match number.power {
    -3..=-1 => concat([sign, with_point(zeros(-number.power) + number.digits, 1)])
    0..=5 => concat([sign, with_point(number.digits, number.power + 1)])
    else => concat([sign, with_point(number.digits, 1), "e{number.power}"])
  }
}

// Puts a point after the whole part. If the digits don't go past that, it's filled with zeros.
fn with_point(digits: [u8], whole_size: Size) -> List<u8> {
  if digits.size <= whole_size { return digits + zeros(whole_size - digits.size) }
  concat([digits[..whole_size], ".", digits[whole_size..]])
}

fn zeros(count: Size) -> List<u8> { List.filled(count, '0') }
