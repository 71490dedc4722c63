import ./identities

fn are_equal(first: Str, second: Str) -> Bool {
  identities.identity(parse(first)) == identities.identity(parse(second))
}

test "key order, decimal spelling and escapes make no difference" {
  expect are_equal(`{"a": 1, "b": [{"c": 2, "d": 3}]}`, `{"b": [{"d": 3.0, "c": 2}], "a": 1}`)
  expect are_equal("0.5", each("0.50", "5e-1", "5E-01", "0.05e+1", "500e-3"))
  expect are_equal("1e11", each("100000000000", "100000000000.000", "0.1e12"))
  expect are_equal("0", each("-0", "0.0", "-0.0e7"))
  expect are_equal(`"é"`, `"\u00e9"`)
}

test "values that differ are never merged" {
  expect not are_equal("0.1", "0.10000000000000000000001")
  expect not are_equal("9007199254740992", "9007199254740993")
  expect not are_equal("1e400", "1e401")
  expect not are_equal("0", "1e-400")
  expect not are_equal("1", each("-1", "10", `"1"`, "true", "[1]"))
  expect not are_equal("[1, 2]", "[2, 1]")
  expect not are_equal(`{}`, each("[]", "null", `{"a": null}`))
}

// A number that's spelled as its digits times a power of ten, with zeros after a point.
data Spelling { digits: Digits, zeros: Zeros, exponent: Exponent }
type Digits = Int where -20 <= it <= 20
type Zeros = Int where 0 <= it <= 3
type Exponent = Int where -2 <= it <= 2

fn Spelling.source(self) -> Text {
  fraction = if @zeros == 0 { "" } else { "." + "0".repeat(@zeros) }
  "{@digits}{fraction}e{@exponent}"
}

fn Spelling.hundredths(self) -> Int { @digits * Int(10).pow(@exponent + 2) }

test "numbers are equal exactly when arithmetic says so" (first: Spelling, second: Spelling) {
  expect are_equal(first.source(), second.source()) == (first.hundredths() == second.hundredths())
  expect are_equal(first.source(), "{first.hundredths()}e-2")
}

// A number such as 1.989e30 or 0.000125. Its last digit counts 10 to the power of `exponent`.
data Measurement { is_negative: Bool, digits: Digits25, exponent: WideExponent }
type Digits25 = List<Digit> where 1 <= it.size <= 25
type Digit = Int where 0 <= it <= 9
type WideExponent = Int where -400 <= it <= 400

// One way to write a measurement. The written exponent makes up for where the point is put.
data Notation { zeros: Padding, decimals: Padding, mark: ExponentMark }
type Padding = Int where 0 <= it <= 35
type ExponentMark = omitted | lower | upper | signed | padded

fn Measurement.source(self, notation: Notation) -> Text {
  var zeros: Int = notation.zeros, decimals: Int = notation.decimals
  if notation.mark is :omitted {
    zeros += max(@exponent, 0)
    decimals = zeros - @exponent
  }

  digits =
    (@digits.map(digit => "{digit}").join("") + "0".repeat(zeros)).pad_start(decimals + 1, '0')
  var whole = digits[..digits.size - decimals]
  while whole.size > 1 and whole.starts_with("0") { whole = whole[1..] }

  sign = if @is_negative { "-" } else { "" }
  fraction = if decimals == 0 { "" } else { ".{digits[digits.size - decimals..]}" }
  exponent = @exponent - zeros + decimals
  "{sign}{whole}{fraction}" + match notation.mark {
    :omitted => ""
    :lower => "e{exponent}"
    :upper => "E{exponent}"
    :signed => if exponent > 0 { "e+{exponent}" } else { "e-{-exponent}" }
    :padded => "e{exponent.zero_pad(20)}"
  }
}

// The digits from the highest power of ten to the lowest, each with the number's sign. Two such
// lists are ordered as their numbers are.
fn Measurement.signed_digits(self) -> List<Int> {
  sign = if @is_negative { -1 } else { 1 }
  List.filled_by(850, index => sign * (@digits.get(index + @digits.size + @exponent - 431) else 0))
}

// Two numbers that are drawn separately are seldom close, so each is also compared with these.
fn Measurement.neighbors(self, digit: Digit) -> List<Measurement> {
  var found = [self, Measurement { ..self, is_negative: not @is_negative }] + List<Measurement>()
  if @exponent > -400 {
    found.push(Measurement { ..self, exponent: @exponent - 1 })
    if @digits.size < 25 {
      found.push(Measurement { ..self, digits: @digits + [digit], exponent: @exponent - 1 })
    }
  }

  for index in 0..@digits.size {
    var changed = self
    changed.digits[index] = digit
    found.push(changed)
  }

  found
}

test "measurements are equal, or in order, exactly when their digits say so" (
  first: Measurement,
  unrelated: Measurement,
  digit: Digit,
  notations: (Notation, Notation),
) {
  for second in first.neighbors(digit) + [unrelated] {
    (left, right) = (first.source(notations.0), second.source(notations.1))
    (left_digits, right_digits) = (first.signed_digits(), second.signed_digits())
    order = if left_digits < right_digits { -1 } else if left_digits > right_digits { 1 } else { 0 }
    expect are_equal(left, right) == (order == 0)
    expect compare(number_of(left), number_of(right)) == order
    expect parse(left).json() == left
  }
}

fn number_of(source: Str) -> json.Number { json.Number.of(source) else panic("not a number") }

test "the sun's mass and a small time step are known in any notation" {
  expect are_equal("1.989e30", each("1989e27", "0.01989E+32", "1989" + "0".repeat(27) + ".0"))
  expect are_equal("0.000125", each("1.25e-4", "125E-06", "0.00012500", "0.000000125e3"))
  expect not are_equal("1.989e30", each("1.989e3", "1.989e300", "1.989e-30", "1.9089e30"))
  expect not are_equal("0.000125", each("0.00125", "0.0001205", "1.25e4", "0.125"))
}

test "the longest exponents are compared exactly" {
  expect are_equal("10e999999999999999", "100e999999999999998")
  expect are_equal("0.1e-999999999999999", "0.01e-999999999999998")
  expect not are_equal("1e999999999999999", "10e999999999999999")
}

test "comments are dropped, keys are sorted and numbers keep their spelling" {
  expect parse(`{"b": 1.0, /* \ud83d */ "a": [1e11,],}`).json() == `{"a":[1e11],"b":1.0}`
}

test "text that's broken or ambiguous is refused" {
  expect parse("[1,\n 2 3]") fails Mistake {
    message: "must be JSON, but has a syntax error at line 2, column 4",
  }

  expect parse(`{"a": {"b": 1, "b": 2}}`) fails Mistake {
    message: "a.b: this key is written twice",
  }

  expect parse(each(`["\ud83d"]`, `{"a": {"\ud83d": 1}}`)) fails Mistake {
    message: "a string or a key has half of a surrogate pair",
  }

  expect parse(`{"a": 1e1234567890123456}`) fails Mistake { message: "a: the exponent is too long" }
}

fn refusal(source: Str) -> Text? {
  _ = parse(source) catch e { return e.message }
  none
}

// What settings may have between any two tokens.
table Filler | text: Str {
  nothing    | ""
  space      | " "
  line_end   | "\r\n"
  line       | "// 1/3 /* é\n"
  block      | "/* \"é\n// */"
}

const tokens: List<Text> = [
  `{`,
  `"ic/a"`,
  ":",
  "[",
  "1.5",
  ",",
  "true",
  ",",
  `"// é /*"`,
  ",",
  "]",
  ",",
  `}`,
]

test "a stray slash or an unclosed comment is refused just as a * in its place is" (
  fillers: [Filler; 13],
  has_byte_order_mark: Bool,
) {
  start = if has_byte_order_mark { "\u{feff}" } else { "" }
  pieces = List.filled_by(tokens.size, at => tokens[at] + fillers[at].text)
  expect refusal(start + pieces.join("")) is none
  for at in 0..=tokens.size {
    (before, after) = (start + pieces[..at].join(""), tokens[at..].join(""))
    wanted = refusal("{before}*{after}") else ""
    expect wanted.starts_with("must be JSON, but has a syntax error at ")
    for stray in ["/", "/ /", "/*", "/*/"] { expect refusal(before + stray + after) == wanted }
  }
}

test "no text is refused for its comments or its trailing commas" (picks: List<u8>) {
  choices = tokens + Filler.all.map(filler => "{filler.text}") + ["/", "*", `"`, `\u`]
  reason = refusal(picks.map(pick => choices[Int(pick) % choices.size]).join("")) else ""
  expect not reason.contains("comment") and not reason.contains("comma")
}
