import ./values

fn are_one(first: Str, second: Str) -> Bool {
  identity(values.parse(first)) == identity(values.parse(second))
}

test "key order, decimal spelling and escapes make no difference" {
  expect are_one(`{"a": 1, "b": [{"c": 2, "d": 3}]}`, `{"b": [{"d": 3.0, "c": 2}], "a": 1}`)
  expect are_one("0.5", each("0.50", "5e-1", "5E-01", "0.05e+1", "500e-3"))
  expect are_one("1e11", each("100000000000", "100000000000.000", "0.1e12"))
  expect are_one("0", each("-0", "0.0", "-0.0e7"))
  expect are_one(`"é"`, `"\u00e9"`)
}

test "values that differ are never merged" {
  expect not are_one("0.1", "0.10000000000000000000001")
  expect not are_one("9007199254740992", "9007199254740993")
  expect not are_one("1e400", "1e401")
  expect not are_one("0", "1e-400")
  expect not are_one("1", each("-1", "10", `"1"`, "true", "[1]"))
  expect not are_one("[1, 2]", "[2, 1]")
  expect not are_one(`{}`, each("[]", "null", `{"a": null}`))
}

// A number that's spelled as its digits times a power of ten, with zeros after a point.
data Spelling { digits: Digits, zeros: Zeros, exponent: Exponent }
type Digits = Int where -20 <= it <= 20
type Zeros = Int where 0 <= it <= 3
type Exponent = Int where -2 <= it <= 2

fn Spelling.source(self) -> Text {
  fraction = if @zeros == 0 { "" } else { "." + "0".repeat(@zeros) }
  "{@digits}{fraction}e{@exponent}"
}

fn Spelling.hundredths(self) -> Int { @digits * Int(10).pow(@exponent + 2) }

test "numbers are equal exactly when arithmetic says so" (first: Spelling, second: Spelling) {
  expect are_one(first.source(), second.source()) == (first.hundredths() == second.hundredths())
  expect are_one(first.source(), "{first.hundredths()}e-2")
}

// A number such as 1.989e30 or 0.000125. Its last digit counts 10 to the power of `exponent`.
data Measurement { is_negative: Bool, digits: Digits25, exponent: WideExponent }
type Digits25 = List<Digit> where 1 <= it.size <= 25
type Digit = Int where 0 <= it <= 9
type WideExponent = Int where -400 <= it <= 400

// One way to write a measurement. The written exponent makes up for where the point is put.
data Notation { zeros: Padding, decimals: Padding, mark: ExponentMark }
type Padding = Int where 0 <= it <= 35
type ExponentMark = omitted | lower | upper | signed | padded

fn Measurement.source(self, notation: Notation) -> Text {
  var zeros: Int = notation.zeros, decimals: Int = notation.decimals
  if notation.mark is :omitted {
    zeros += max(@exponent, 0)
    decimals = zeros - @exponent
  }

  digits =
    (@digits.map(digit => "{digit}").join("") + "0".repeat(zeros)).pad_start(decimals + 1, '0')
  var whole = digits[..digits.size - decimals]
  while whole.size > 1 and whole.starts_with("0") { whole = whole[1..] }

  sign = if @is_negative { "-" } else { "" }
  fraction = if decimals == 0 { "" } else { ".{digits[digits.size - decimals..]}" }
  exponent = @exponent - zeros + decimals
  "{sign}{whole}{fraction}" + match notation.mark {
    :omitted => ""
    :lower => "e{exponent}"
    :upper => "E{exponent}"
    :signed => if exponent > 0 { "e+{exponent}" } else { "e-{-exponent}" }
    :padded => "e{exponent.zero_pad(20)}"
  }
}

// The digits from the highest power of ten to the lowest, each with the number's sign. Two such
// lists are ordered as their numbers are.
fn Measurement.signed_digits(self) -> List<Int> {
  sign = if @is_negative { -1 } else { 1 }
  List.filled_by(850, index => sign * (@digits.get(index + @digits.size + @exponent - 431) else 0))
}

// Two numbers that are drawn separately are seldom close, so each is also compared with these.
fn Measurement.neighbors(self, digit: Digit) -> List<Measurement> {
  var found = [self, Measurement { ..self, is_negative: not @is_negative }] + List<Measurement>()
  if @exponent > -400 {
    found.push(Measurement { ..self, exponent: @exponent - 1 })
    if @digits.size < 25 {
      found.push(Measurement { ..self, digits: @digits + [digit], exponent: @exponent - 1 })
    }
  }

  for index in 0..@digits.size {
    var changed = self
    changed.digits[index] = digit
    found.push(changed)
  }

  found
}

// The order that rules use is tested here too, since it has to agree with equality.
test "measurements are equal, or in order, exactly when their digits say so" (
  first: Measurement,
  unrelated: Measurement,
  digit: Digit,
  notations: (Notation, Notation),
) {
  for second in first.neighbors(digit) + [unrelated] {
    (left, right) = (first.source(notations.0), second.source(notations.1))
    (left_digits, right_digits) = (first.signed_digits(), second.signed_digits())
    order = if left_digits < right_digits { -1 } else if left_digits > right_digits { 1 } else { 0 }
    expect are_one(left, right) == (order == 0)
    expect values.compare(number_of(left), number_of(right)) == order
    expect values.parse(left).json() == left
  }
}

fn number_of(source: Str) -> json.Number { json.Number.of(source) else panic("not a number") }

test "the sun's mass and a small time step are known in any notation" {
  expect are_one("1.989e30", each("1989e27", "0.01989E+32", "1989" + "0".repeat(27) + ".0"))
  expect are_one("0.000125", each("1.25e-4", "125E-06", "0.00012500", "0.000000125e3"))
  expect not are_one("1.989e30", each("1.989e3", "1.989e300", "1.989e-30", "1.9089e30"))
  expect not are_one("0.000125", each("0.00125", "0.0001205", "1.25e4", "0.125"))
}

test "the longest exponents are compared exactly" {
  expect are_one("10e999999999999999", "100e999999999999998")
  expect are_one("0.1e-999999999999999", "0.01e-999999999999998")
  expect not are_one("1e999999999999999", "10e999999999999999")
}

fn agrees_with_std(first: Tree, second: Tree) -> Bool {
  (identity(first) == identity(second))
    == (json.normalize(first.json()) == json.normalize(second.json()))
}

test "values are equal exactly when the JSON library's normal forms are" (
  first: json.Sample,
  second: json.Sample,
) {
  expect agrees_with_std(first.tree(), second.tree())

  var sorted = first.tree()
  sorted.sort()
  expect identity(sorted) == identity(first.tree())
}

// Some of these are equal, and the others would look so if their parts simply ran together.
const lookalikes: List<Text> = [
  `{"a": "b", "c": 1}`,
  `{"c": 10e-1, "a": "b"}`,
  `{"a": 1, "c": "b"}`,
  `{"a\"b": "", "c": 1}`,
  `["a", "b"]`,
  `["a2:\"b"]`,
  `[["a"], "b"]`,
  `[["a", "b"]]`,
  `[11, 1]`,
  `[1, 11]`,
  "1e11",
  "11e0",
  "1.1e1",
  `"n"`,
  "null",
]

test "values that look alike are told apart" {
  expect agrees_with_std(json.parse(each(lookalikes)).tree(), json.parse(each(lookalikes)).tree())
}
