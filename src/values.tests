fn are_equal(first: Str, second: Str) -> Bool { identity(parse(first)) == identity(parse(second)) }

test "key order, decimal spelling and escapes make no difference" {
  expect are_equal(`{"a": 1, "b": [{"c": 2, "d": 3}]}`, `{"b": [{"d": 3.0, "c": 2}], "a": 1}`)
  expect are_equal("0.5", each("0.50", "5e-1", "5E-01", "0.05e+1", "500e-3"))
  expect are_equal("1e11", each("100000000000", "100000000000.000", "0.1e12"))
  expect are_equal("0", each("-0", "0.0", "-0.0e7"))
  expect are_equal(`"é"`, `"\u00e9"`)
}

test "values that differ are never merged" {
  expect not are_equal("0.1", "0.10000000000000000000001")
  expect not are_equal("9007199254740992", "9007199254740993")
  expect not are_equal("1e400", "1e401")
  expect not are_equal("0", "1e-400")
  expect not are_equal("1", each("-1", "10", `"1"`, "true", "[1]"))
  expect not are_equal("[1, 2]", "[2, 1]")
  expect not are_equal(`{}`, each("[]", "null", `{"a": null}`))
}

// A number that's spelled as its digits times a power of ten, with zeros after a point.
data Spelling { digits: Digits, zeros: Zeros, exponent: Exponent }
type Digits = Int where -20 <= it <= 20
type Zeros = Int where 0 <= it <= 3
type Exponent = Int where -2 <= it <= 2

fn Spelling.source(self) -> Text {
  fraction = if @zeros == 0 { "" } else { "." + "0".repeat(@zeros) }
  "{@digits}{fraction}e{@exponent}"
}

fn Spelling.hundredths(self) -> Int { @digits * Int(10).pow(@exponent + 2) }

test "numbers are equal exactly when arithmetic says so" (first: Spelling, second: Spelling) {
  expect are_equal(first.source(), second.source()) == (first.hundredths() == second.hundredths())
  expect are_equal(first.source(), "{first.hundredths()}e-2")
}

test "comments are dropped, keys are sorted and numbers keep their spelling" {
  expect parse(`{"b": 1.0, /* \ud83d */ "a": [1e11,],}`).json() == `{"a":[1e11],"b":1.0}`
}

test "text that's broken or ambiguous is refused" {
  expect parse("[1,\n 2 3]") fails Mistake {
    message: "must be JSON, but has a syntax error at line 2, column 4",
  }

  expect parse(`{"a": {"b": 1, "b": 2}}`) fails Mistake {
    message: "a.b: this key is written twice",
  }

  expect parse(each(`["\ud83d"]`, `{"a": {"\ud83d": 1}}`)) fails Mistake {
    message: "a string or a key has half of a surrogate pair",
  }

  expect parse(`{"a": 1e1234567890123456}`) fails Mistake { message: "a: the exponent is too long" }
}
