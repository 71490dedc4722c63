test "equal combinations are one run, spelled as the first was" {
  study = expand(settings.parse(`{"a": {"$vary": [1.0, 2, 1, 10e-1]}}`))
  expect study.runs.values() == [`{"a":1.0}`, `{"a":2}`]
  expect study.duplicate_count == 2 and study.excluded_count == 0
}

test "any rule excludes a run, and only a rule that matches nothing is idle" {
  source = `{"a": {"$vary": [1, 2, 3]}, "$exclude": [{"a": {"$above": 1}}, {"a": 3}, {"a": 4}]}`
  study = expand(settings.parse(source))
  expect study.runs.values() == [`{"a":1}`]
  expect study.duplicate_count == 0 and study.excluded_count == 2
  expect study.idle_rules.map(rule => rule.place.name) == ["$exclude[2]"]
}

test "an unchosen alternative creates no duplicates either" {
  study = expand(settings.parse(`{"m": {"$choose": {"a": {}, "b": {"x": {"$vary": [1, 2, 3]}}}}}`))
  expect study.runs.size == 4 and study.duplicate_count == 0
}
