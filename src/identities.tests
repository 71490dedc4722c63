fn agrees_with_std(first: Tree, second: Tree) -> Bool {
  (identity(first) == identity(second))
    == (json.normalize(first.json()) == json.normalize(second.json()))
}

test "values are equal exactly when the JSON library's normal forms are" (
  first: json.Sample,
  second: json.Sample,
) {
  expect agrees_with_std(first.tree(), second.tree())

  var sorted = first.tree()
  sorted.sort()
  expect identity(sorted) == identity(first.tree())
}

// Some of these are equal, and the others would look so if their parts simply ran together.
const lookalikes: List<Text> = [
  `{"a": "b", "c": 1}`,
  `{"c": 10e-1, "a": "b"}`,
  `{"a": 1, "c": "b"}`,
  `{"a\"b": "", "c": 1}`,
  `["a", "b"]`,
  `["a2:\"b"]`,
  `[["a"], "b"]`,
  `[["a", "b"]]`,
  `[11, 1]`,
  `[1, 11]`,
  "1e11",
  "11e0",
  "1.1e1",
  `"n"`,
  "null",
]

test "values that look alike are told apart" {
  expect agrees_with_std(json.parse(each(lookalikes)).tree(), json.parse(each(lookalikes)).tree())
}
