test "comments are dropped, keys are sorted and numbers keep their spelling" {
  expect parse(`{"b": 1.0, /* \ud83d */ "a": [1e11,],}`).json() == `{"a":[1e11],"b":1.0}`
}

test "text that's broken or ambiguous is refused" {
  expect parse("[1,\n 2 3]") fails Mistake {
    message: "must be JSON, but has a syntax error at line 2, column 4",
  }

  expect parse(`{"a": {"b": 1, "b": 2}}`) fails Mistake {
    message: "a.b: this key is written twice",
  }

  expect parse(each(`["\ud83d"]`, `{"a": {"\ud83d": 1}}`)) fails Mistake {
    message: "a string or a key has half of a surrogate pair",
  }

  expect parse(`{"a": 1e1234567890123456}`) fails Mistake { message: "a: the exponent is too long" }
}

fn refusal(source: Str) -> Text? {
  _ = parse(source) catch e { return e.message }
  none
}

// What settings may have between any two tokens.
table Filler | text: Str {
  nothing    | ""
  space      | " "
  line_end   | "\r\n"
  line       | "// 1/3 /* é\n"
  block      | "/* \"é\n// */"
}

const tokens: List<Text> = [
  `{`,
  `"ic/a"`,
  ":",
  "[",
  "1.5",
  ",",
  "true",
  ",",
  `"// é /*"`,
  ",",
  "]",
  ",",
  `}`,
]

test "a stray slash or an unclosed comment is refused just as a * in its place is" (
  fillers: [Filler; 13],
  has_byte_order_mark: Bool,
) {
  start = if has_byte_order_mark { "\u{feff}" } else { "" }
  pieces = List.filled_by(tokens.size, at => tokens[at] + fillers[at].text)
  expect refusal(start + pieces.join("")) is none
  for at in 0..=tokens.size {
    (before, after) = (start + pieces[..at].join(""), tokens[at..].join(""))
    wanted = refusal("{before}*{after}") else ""
    expect wanted.starts_with("must be JSON, but has a syntax error at ")
    for stray in ["/", "/ /", "/*", "/*/"] { expect refusal(before + stray + after) == wanted }
  }
}

test "no text is refused for its comments or its trailing commas" (picks: List<u8>) {
  choices = tokens + Filler.all.map(filler => "{filler.text}") + ["/", "*", `"`, `\u`]
  reason = refusal(picks.map(pick => choices[Int(pick) % choices.size]).join("")) else ""
  expect not reason.contains("comment") and not reason.contains("comma")
}
