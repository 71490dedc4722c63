fn shortened(number: Str, digits: Digits) -> Text { shorten(number, digits).utf8_lossy() }

test shortened {
  "31622776601.683792", 3  => "3.16e10"
  "0.30000000000000004", 3 => "0.3"
  "0.125", 2               => "0.13"
  "-0.285", 2              => "-0.29"
  "2.45", 2                => "2.5"
  "1.449", 2               => "1.4"
  "9.96", 2                => "10"
  "0.70049", 2             => "0.7"
  "-25", 1                 => "-30"
  "4.5678e2", 3            => "457"
  "1.23456E+400", 3        => "1.23e400"
}

test "a number with few enough significant digits keeps its spelling" {
  number = each("5.0000", "200000000000", "7.250E+09", "-0.000", "0e7", "0.000000123", "1.23e0")
  expect shortened(number, 3) == number
}

test "it's the rounded size that decides whether there's an exponent" {
  expect shortened("999499.9", 3) == "999000" and shortened("999500", 3) == "1e6"
  expect shortened("0.00099949", 3) == "9.99e-4" and shortened("0.0009995", 3) == "0.001"
  expect shortened("-0.00012345", 3) == "-1.23e-4" and shortened("1234e-6", 3) == "0.00123"
}

test "the most digits and the longest exponents are rounded exactly" {
  expect shortened("3.14159265358979323846", 17) == "3.1415926535897932"
  expect shortened("999999999999999994", 17) == "9.9999999999999999e17"
  expect shortened("999999999999999995", 17) == "1e18"
  expect shortened("0.14" + "9".repeat(1000), 1) == "0.1"
  expect shortened("9.96e999999999999999", 2) == "1e1000000000000000"
  expect shortened("-0.0123e-999999999999999", 2) == "-1.2e-1000000000000001"
}

// A whole number times a power of ten. Its digits lean toward those that make halves and carries.
data Drawn { is_negative: Bool, picks: Picks, exponent: Exponent }
type Picks = List<u8> where it.size <= 24
type Exponent = Int where -30 <= it <= 10

fn Drawn.whole(self) -> i128 {
  choices = [0, 9, 5, 4, 0, 9, 9, 1, 2, 3, 6, 7, 8]
  var whole: i128 = 0
  for pick in @picks { whole = whole * 10 + choices[Int(pick) % choices.size] }
  whole
}

fn Drawn.sign(self) -> Str {
  if @is_negative { "-" } else { "" }
}

fn Drawn.source(self) -> Text { "{@sign()}{@whole()}E{@exponent}" }

// Rounds by division, and then moves the point one place at a time.
fn Drawn.modeled(self, digits: Digits) -> Text {
  var unit: i128 = 1, exponent: Int = @exponent
  while "{@whole() / unit}".size > digits {
    unit *= 10
    exponent += 1
  }

  if @whole() % unit == 0 { return @source() }
  rounded = "{(2 * @whole() + unit) / (2 * unit)}"
  power = rounded.size - 1 + exponent
  is_plain = -3 <= power < 6
  var whole = copy rounded, fraction = ""
  for _ in 0..(if is_plain { exponent } else { 0 }) { whole.add("0") }
  for _ in 0..(if is_plain { -exponent } else { rounded.size - 1 }) {
    fraction = "{whole.pop() else '0'}{fraction}"
  }

  var text = "{@sign()}{whole.pad_start(1, '0')}.{fraction}"
  while text.ends_with("0") { _ = text.pop() }
  text.trim_suffix(".") + if is_plain { "" } else { "e{power}" }
}

test "numbers are rounded and spelled as a model does it" (number: Drawn) {
  for digits in 1..=17 {
    expect shortened(number.source(), digits) == number.modeled(digits)
  }
}
