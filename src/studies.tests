import random
import ./sketches

fn idle_rules_of(study: Study) -> List<Text> {
  study.warnings.filter_map(warning => if warning is :idle_rule(rule) {
    some(rule.name)
  } else {
    none
  })
}

test "equal combinations are one run, spelled as the first was" {
  study = expand(settings.parse(`{"a": {"$vary": [1.0, 2, 1, 10e-1]}}`))
  expect study.runs.values() == [`{"a":1.0}`, `{"a":2}`]
  expect study.duplicate_count == 2 and study.excluded_count == 0
}

test "any rule excludes a run, and only a rule that matches nothing is idle" {
  source = `{"a": {"$vary": [1, 2, 3]}, "$exclude": [{"a": {"$above": 1}}, {"a": 3}, {"a": 4}]}`
  study = expand(settings.parse(source))
  expect study.runs.values() == [`{"a":1}`]
  expect study.duplicate_count == 0 and study.excluded_count == 2
  expect idle_rules_of(study) == ["$exclude[2]"]
}

test "an unchosen alternative creates no duplicates either" {
  study = expand(settings.parse(`{"m": {"$choose": {"a": {}, "b": {"x": {"$vary": [1, 2, 3]}}}}}`))
  expect study.runs.size == 4 and study.duplicate_count == 0
}

test "drawn rules exclude just the runs that the model's do" (seed: u64) {
  var rng = random.new(seed)
  sketch = sketches.draw(edit rng, most_runs: 40)
  combinations = sketches.combinations(sketch)
  rules = sketches.draw_rules(edit rng, combinations)
  parsed = settings.parse(sketches.source_of(sketch, edit rng, rules))

  // Each rule is tried alone, since another may exclude the same runs.
  expect Combinations(parsed.template).map(run => parsed.rules.map(rule => rule.matches(run)))
    == combinations.map(run => rules.map(rule => sketches.matches(rule, run)))

  study = expand(parsed)
  runs = sketches.runs_of(sketch, rules)
  expect study.runs.values().map(run => sketches.run_in(run)) == runs
  expect study.excluded_count == combinations.count(run => not runs.has(run))
  expect study.duplicate_count == combinations.size - study.excluded_count - runs.size

  var idle = List<Text>()
  for index, rule in rules {
    if not combinations.any(run => sketches.matches(rule, run)) { idle.push("$exclude[{index}]") }
  }

  expect idle_rules_of(study) == idle
  expect study.warnings.map(warning => sketches.respell_warning(warning.message()))
    == sketches.warnings_of(sketch, rules)
}
