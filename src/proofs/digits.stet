// Facts about decimal digits, which show that rounding is exact.
part of rounding

// The digits from `at` on are worth less than one unit of the digit before them.
proof fn digits_split(all: [u8], at: Int) {
  spec unit = Int(10).power(all.size - at)
  claim if are_digits(all) and 0 <= at <= all.size {
    0 <= value_of_digits(all, 10) - value_of_digits(all[..at], 10) * unit < unit
  }

  if 0 <= at < all.size { digits_split(all[..all.size - 1], at) }
}

// A whole number above zero has significant digits, whatever its sign and exponent.
proof fn has_digits(number: [u8], is_negative: Bool, whole: Int, exponent: Int) {
  claim if whole > 0 and number == written(is_negative, whole, exponent) {
    are_digits(shortest_form(number).digits) and shortest_form(number).digits.size > 0
  }

  if whole <= 0 or number != written(is_negative, whole, exponent) { return }
}
