// Decides when two JSON numbers are equal, however they're spelled. Nothing is rounded.

// Two numbers are equal if they have the same digit at every power of ten, and the same sign unless
// they're zero.
pub spec fn are_equal(first: [u8], second: [u8]) -> Bool {
  every power: Power {
    digit_at(first, power.value) == digit_at(second, power.value)
      and (digit_at(first, power.value) == '0' or first.starts_with("-") == second.starts_with("-"))
  }
}

spec data Power { value: Int }

// The digit that counts this power of ten.
spec fn digit_at(number: [u8], power: Int) -> u8 {
  written = as_written(number)
  written.digits.get(written.power - power) else '0'
}

// The first digit counts ten to the `power`, so -12.5e3 has the digits 125 and a power of 4.
pub spec data Form { is_negative: Bool, digits: List<u8>, power: Int }

spec fn as_written(number: [u8]) -> Form {
  end = number.find_where(byte => byte is 'e' | 'E') else number.size
  exponent = if end == number.size { 0 } else { parsed_int(number[end + 1..]) else 0 }
  is_negative = number.starts_with("-")
  (whole, fraction) = number[Int(is_negative)..end].cut('.')
  Form { is_negative, digits: whole + (fraction else []), power: whole.size - 1 + exponent }
}

// The form that has no zero at either end of its digits.
pub spec fn shortest_form(number: [u8]) -> Form {
  claim is_form_of(result, number)

  written = as_written(number)
  first = written.digits.find_where(digit => digit != '0')
    else return Form { is_negative: false, digits: [], power: 0 }
  last = written.digits.find_last_where(digit => digit != '0') else never
  Form { ..written, digits: written.digits[first..=last], power: written.power - first }
}

// A number's shortest form. Any zero has no digits, no sign and a power of 0.
pub data Scientific { is_negative: Bool, digits: List<u8>, power: Int }

pub fn scientific(number: [u8]) -> Scientific {
  claim shortest_form(number)
    == Form { is_negative: result.is_negative, digits: result.digits, power: result.power }

  end = number.find_where(byte => byte is 'e' | 'E') else number.size
  exponent = if end == number.size {
    0
  } else {
    number[end + 1..].to_int() else panic("parse refuses an exponent that's too long")
  }

  is_negative = number.starts_with("-")
  (whole, fraction) = number[Int(is_negative)..end].cut('.')
  var digits = concat([whole, fraction else []])
  first = digits.find_where(digit => digit != '0')
    else return Scientific { is_negative: false, digits: [], power: 0 }
  last = digits.find_last_where(digit => digit != '0') else panic("there's a first")
  digits.truncate(last + 1)
  digits.remove_range(0, first)
  Scientific { is_negative, digits, power: whole.size - 1 + exponent - first }
}

spec fn is_form_of(form: Form, number: [u8]) -> Bool {
  (every power: Power {
    digit_at(number, power.value) == (form.digits.get(form.power - power.value) else '0')
  })
    and if form.digits.is_empty() {
      not form.is_negative and form.power == 0
    } else {
      form.is_negative == number.starts_with("-")
        and form.digits.first() != '0'
        and form.digits.last() != '0'
    }
}

pub proof fn just_equal_numbers_share_a_form(first: [u8], second: [u8]) {
  claim (shortest_form(first) == shortest_form(second)) == are_equal(first, second)
}
