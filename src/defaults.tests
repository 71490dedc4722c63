import ./helpers { declaring }

fn refusal(source: Str) -> Text? {
  _ = declaring(source) catch e { return e.message.trim_prefix("$defaults: ") }
  none
}

test "defaults are written back in sorted order, with their numbers as they were spelled" {
  expect declaring(`{}`).json() == `{}`
  expect declaring(`{"rates[\"H.a\"]": null, "gas2": [{"b": 1}], "gas": 1e-1, "g[1].gas": "x"}`)
      .json()
    == `{"g[1].gas":"x","gas":1e-1,"gas2":[{"b":1}],"rates[\"H.a\"]":null}`
}

test "the defaults have to be an object" {
  expect refusal(each("[]", "null", "0", `"gas"`)) == "must be an object of paths and values"
}

test "a path that's malformed or ends in a list item is refused" {
  name = each("", "gas..fraction", "$vary", "[0].gas")
  expect refusal("\{\"{name}\": 0}")
    == "\"{name}\" isn't a parameter's path, such as "
      + `gas.fraction, galaxies[1].gas or rates["H.alpha"]`
  expect refusal(`{"at[1]": 0}`) == "at[1] ends in a list item, so give the whole list a default"
}

test "a path inside another is refused, even with a third between them" {
  inner = each("gas.fraction", "gas[0].mass", "gas.a.b", `gas["a.b"]`)
  expect refusal("\{{json.quote(inner)}: 0, \"gas-2\": 0, \"gas\": []}")
    == "{inner} is inside gas, which has a default too"
  expect refusal(`{"a.b": 0, "a.bc": 0, "a[1].b": 0, "a[10].b": 0, "[\"a.b\"].c": 0}`) is none
}

test "a value that's an object or has a mark is refused" {
  expect refusal(each(`{"gas": {"fraction": 0}}`, `{"gas": {}}`))
    == "gas can't be an object, so use its parameters' paths"
  expect refusal(each(`{"gas": {"$vary": [0]}}`, `{"gas": [1, {"a": {"$vary": [0]}}]}`))
    == `gas has the mark "$vary", but needs just one value`
}
