import random
import ./helpers { declaring, wanting }
import ./sketches

test "a list reads back as it was written" (samples: List<json.Sample>, written: u8) {
  sources = samples.map(sample => `{"value":` + sample.tree().json() + `}`)
  var list = RunList.new()
  list.add_new(wanting(sources))
  list.mark_written(wanting(sources.first_items(written)))
  if samples.any(sample => has_reserved_key(sample.tree())) {
    expect decode(encode(list)) fails Mistake { .. }  // No study expands to such a run.
  } else {
    expect decode(encode(list)) == list
  }
}

fn has_reserved_key(value: json.Tree) -> Bool {
  match value {
    :list(items) => items.any(item => has_reserved_key(item))
    :object(fields) => fields.names.any(key => key.starts_with("$"))
      or fields.values.any(inner => has_reserved_key(inner))
    else => false
  }
}

test "a list that was written by hand is understood" {
  var list = decode(
    `{"runs": [{"number": 9, "settings": {"b": 0.50, "a": 1}}, {"settings": {}, "number": 4}]}`
  )
  list.add_new(wanting([`{"a": 1, "b": 0.5}`, `{"a": 2}`]))
  expect encode(list) == `
    {"runs": [
      {"number":4,"settings":{}},
      {"number":9,"settings":{"a":1,"b":0.50}},
      {"number":10,"batch":1,"pending":true,"settings":{"a":2}}
    ]}

    `
}

test "a list that's cut short is never taken for a shorter one" {
  source = `{"runs": [{"number": 1, "settings": {}}, {"number": 2, "settings": {"a": 1}}]}`
  expect decode(source[..each(0..source.size)]) fails Mistake { .. }
}

test "a list that's unclear is refused" {
  (second, message) = each(
    (`{"number": 1, "settings": {"a": 2}}`, "run 1 is listed twice"),
    (`{"number": 2, "settings": {"a": 1.0}}`, "runs 1 and 2 have equal settings"),
    (`{"number": 2, "settings": {"a": 2, "a": 3}}`, "run 2: a: this key is written twice"),
    (`{"number": 2, "settings": 5}`, "run 2: the settings must be an object"),
    (`{"number": -2, "settings": {}}`, `"runs[1].number": must be at least 0`),
    (
      `{"number": 2, "settings": {}, "note": ""}`,
      `"runs[1].note": isn't known to this version of the program, so a newer one may have saved it`,
    ),
  )
  source = `{"runs": [{"number": 1, "settings": {"a": 1}}, ` + second + `]}`
  expect (encode(decode(source)) catch e { e.message }) == message
}

test "an earlier run can't have a mark in place of a value" {
  source = `{"runs": [{"number": 7, "settings": {"mass": {"$vary": [1, 2]}}}]}`
  expect decode(source) fails Mistake {
    message: `run 7: "$vary" is a mark, so write this run's own values`,
  }
}

test "settings can be listed as a run exactly when they expand to themselves" (seed: u64) {
  var rng = random.new(seed)
  study = sketches.draw(edit rng, most_runs: 12)
  for sketch in [study] + sketches.combinations(study) {
    runs = sketches.combinations(sketch)
    var rules = sketches.draw_rules(edit rng, runs)
    rules.truncate(rng.below(2))
    settings = sketches.source_of(sketch, edit rng, rules)
    source = `{"runs": [{"number": 7, "settings": ` + settings + `}]}`
    if runs == [sketch] and rules.is_empty() {
      expect decode(source).runs.map((_, run) => sketches.run_in(run.json)) == runs
    } else {
      expect decode(source) fails Mistake { .. }
    }
  }
}

const with_gas = `{"defaults": {"gas": 0.0}, "runs": [{"number": 4, "settings": {"a": 1}}]}`

test "new defaults are added to the recorded ones, which keep their spelling, as the runs do" {
  list = decode(with_gas).with_defaults(declaring(`{"gas": -0, "a": 10e-1, "b.c": [1]}`), [])
  expect encode(list) == `
    {"defaults": {"a":10e-1,"b.c":[1],"gas":0.0}, "runs": [
      {"number":4,"settings":{"a":1}}
    ]}

    `
  expect decode(encode(list)) == list
  expect list.runs.has(list.defaults.identity(values.parse(`{"gas": 0, "b": {}}`)))
}

test "a recorded default can't be dropped or changed" {
  declared = declaring(each(`{}`, `{"a": 0}`, `{"gas": "0"}`, `{"gas": 1e-400}`, `{"gas.a": 0}`))
  expect decode(with_gas).with_defaults(declared, []) fails Mistake {
    message: "gas is recorded in the folder as 0.0, and can't be dropped or changed",
  }
}

test "defaults can't make two listed runs equal, whether they're new or recorded by hand" {
  runs = `"runs": [{"number": 10, "settings": {}}, {"number": 9, "settings": {"gas": 0}}]}`
  twins = "runs 9 and 10 have equal settings once the defaults are counted"
  expect (encode(decode(`{` + runs).with_defaults(declaring(`{"gas": 0}`), [])) catch e {
    e.message
  }) == twins

  expect (encode(decode(`{"defaults": {"gas": 0}, ` + runs)) catch e { e.message }) == twins
}

test "malformed defaults in a list are refused" {
  (written, message) = each(
    ("null", "must be an object of paths and values"),
    (`{"a": 0, "a": 0}`, "a: this key is written twice"),
    (`{"a": 0, "a.b": 0}`, "a.b is inside a, which has a default too"),
    (`{"a[0]": 0}`, "a[0] ends in a list item, so give the whole list a default"),
    (`{"a": {}}`, "a can't be an object, so use its parameters' paths"),
  )
  source = `{"defaults": ` + written + `, "runs": []}`
  expect (encode(decode(source)) catch e { e.message }) == "defaults: {message}"
}
