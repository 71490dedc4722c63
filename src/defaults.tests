import random
import ./helpers { declaring }
import ./sketches
import ./values

fn refusal(source: Str) -> Text? {
  _ = declaring(source) catch e { return e.message.trim_prefix("$defaults: ") }
  none
}

test "defaults are written back in sorted order, with their numbers as they were spelled" {
  expect declaring(`{}`).json() == `{}`
  expect declaring(`{"rates[\"H.a\"]": null, "gas2": [{"b": 1}], "gas": 1e-1, "g[1].gas": "x"}`)
      .json()
    == `{"g[1].gas":"x","gas":1e-1,"gas2":[{"b":1}],"rates[\"H.a\"]":null}`
}

test "the defaults have to be an object" {
  expect refusal(each("[]", "null", "0", `"gas"`)) == "must be an object of paths and values"
}

test "a path that's malformed or ends in a list item is refused" {
  name = each("", "gas..fraction", "$vary", "[0].gas")
  expect refusal("\{\"{name}\": 0}")
    == "\"{name}\" isn't a parameter's path, such as "
      + `gas.fraction, galaxies[1].gas or rates["H.alpha"]`
  expect refusal(`{"at[1]": 0}`) == "at[1] ends in a list item, so give the whole list a default"
}

test "a path inside another is refused, even with a third between them" {
  inner = each("gas.fraction", "gas[0].mass", "gas.a.b", `gas["a.b"]`)
  expect refusal("\{{json.quote(inner)}: 0, \"gas-2\": 0, \"gas\": []}")
    == "{inner} is inside gas, which has a default too"
  expect refusal(`{"a.b": 0, "a.bc": 0, "a[1].b": 0, "a[10].b": 0, "[\"a.b\"].c": 0}`) is none
}

test "a value that's an object or has a mark is refused" {
  expect refusal(each(`{"gas": {"fraction": 0}}`, `{"gas": {}}`))
    == "gas can't be an object, so use its parameters' paths"
  expect refusal(each(`{"gas": {"$vary": [0]}}`, `{"gas": [1, {"a": {"$vary": [0]}}]}`))
    == `gas has the mark "$vary", but needs just one value`
}

fn are_one_run(defaults: Str, first: Str, second: Str) -> Bool {
  declared = declaring(defaults)
  declared.identity(values.parse(first)) == declared.identity(values.parse(second))
}

test "a run that lacks a parameter, or the objects on its way, counts as having its default" {
  gas = `{"gas.fraction": 0, "gas.model": "cold"}`
  expect are_one_run(gas, `{}`, each(`{"gas": {}}`, `{"gas": {"fraction": 0.0, "model": "cold"}}`))
  expect are_one_run(gas, `{"gas": {"fraction": 1}}`, `{"gas": {"fraction": 1, "model": "cold"}}`)
  expect are_one_run(`{"g[1].gas.mass": 0}`, `{"g": [1, {}]}`, `{"g": [1, {"gas": {"mass": 0}}]}`)
}

test "a run that sets anything else is another run" {
  fraction = each("0.2", `"0"`, "null", "[0]", `{}`)
  expect not are_one_run(`{"gas.fraction": 0}`, `{}`, `{"gas": {"fraction": ` + fraction + `}}`)
  expect not are_one_run(`{"gas.fraction": 0}`, `{}`, each(`{"halo": {}}`, `{"gas": {"mass": 0}}`))
}

test "a list is compared whole" {
  expect are_one_run(`{"at": [0, 1]}`, `{}`, `{"at": [0.0, 1]}`)
  expect not are_one_run(`{"at": [0, 1]}`, `{}`, each(`{"at": [0]}`, `{"at": []}`))
}

test "a default that doesn't apply adds nothing" {
  (defaults, run) = each(
    (`{"gas.fraction": 0}`, `{"gas":null}`),
    (`{"gas.fraction": 0}`, `{"gas":[]}`),
    (`{"gas.0.mass": 0}`, `{"gas":[{}]}`),
    (`{"gas[0].mass": 0}`, `{"gas":{"0":{}}}`),
    (`{"gas[1].mass": 0}`, `{"gas":[{}]}`),
    (`{"gas.clouds[0].mass": 0}`, `{}`),
  )
  expect declaring(defaults).fill_in(values.parse(run)).json() == run
}

test "drawn runs count as having just what the model says" (seed: u64) {
  var rng = random.new(seed)
  whole = sketches.combinations(sketches.draw(edit rng, most_runs: 12))
  drawn = sketches.draw_defaults(edit rng, whole)
  declared = declaring(sketches.write_defaults(drawn, edit rng))
  runs = whole + whole.map(run => sketches.draw_omissions(run, drawn, edit rng))
  parsed = runs.map(run => values.parse(sketches.source_of(run, edit rng)))
  counted = runs.map(run => sketches.counts_as(run, drawn))
  found = parsed.map(run => declared.identity(run))
  for index, run in parsed {
    expect sketches.counts_as(sketches.run_in(declared.fill_in(run).json()), []) == counted[index]
    for other in 0..index {
      expect (found[index] == found[other]) == (counted[index] == counted[other])
    }
  }
}
