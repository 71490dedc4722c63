import ./expansion { Combinations }
import ./mistakes { Mistake }
import ./settings

// Its five runs have the ids a to e.
const source = `
  {
    "id": {"$vary": ["a", "b", "c", "d", "e"], "$link": "all"},
    "orbit": {"angle": {"$vary": [-30, 0.1, 45, 90, "random"], "$link": "all"}},
    "masses": [2, {"$vary": [1, 2, 3, 2.0, null], "$link": "all"}],
    "disk": {"$vary": [{}, {}, {"gas": 1}, {"gas": 2}, {"m": {"$choose": {"x": {"y": 1}}}}], "$link": "all"},
    "$exclude": [RULE]
  }
  `

fn excluded_by(rule: Str) -> Text {
  study = settings.parse(source.replace("RULE", rule))
  var ids = ""
  for run in Combinations(study.template) {
    if study.rules[0].matches(run) { ids.add(run.at("id").text()) }
  }

  ids
}

test "a value matches however it's spelled" {
  expect excluded_by(`{"orbit.angle": 4.50e1}`) == "c"
  expect excluded_by(`{"orbit.angle": "45"}`) == ""
  expect excluded_by(`{"masses": [2.0, 2]}`) == "bd"
  expect excluded_by(`{"disk": {}}`) == "ab"
  expect excluded_by(`{"masses[1]": null}`) == "e"
  expect excluded_by(`{"orbit.angle": {"$in": [0.10, "random"]}}`) == "be"
}

test "numbers are compared exactly, and nothing else is" {
  expect excluded_by(`{"orbit.angle": {"$above": 45.0}}`) == "d"
  expect excluded_by(`{"orbit.angle": {"$at_least": 45.0}}`) == "cd"
  expect excluded_by(`{"orbit.angle": {"$below": 0.1}}`) == "a"
  expect excluded_by(`{"orbit.angle": {"$at_most": 0.1}}`) == "ab"
  expect excluded_by(`{"orbit.angle": {"$below": 0.10000000000000000000001}}`) == "ab"
}

test "a bound can be another parameter" {
  expect excluded_by(`{"masses[1]": {"$above": "masses[0]"}}`) == "c"
  expect excluded_by(`{"masses[0]": {"$at_least": "disk.gas"}}`) == "cd"
}

test "every condition of a rule has to hold" {
  expect excluded_by(`{"masses[1]": 2, "orbit.angle": 90}`) == "d"
  expect excluded_by(`{"orbit.angle": {"$above": 0, "$below": 90}}`) == "bc"
}

test "a condition never matches a run that lacks its parameter" {
  expect excluded_by(`{"disk.gas": {"$not_in": [1]}}`) == "d"
  expect excluded_by(`{"disk.gas": null}`) == ""
  expect excluded_by(`{"disk.m": "x", "disk.y": 1}`) == "e"
}

fn listed_by(rule: Str) -> List<Text> {
  study = settings.parse(source.replace("RULE", rule))
  study.rules[0].listed_values().map(value => "{value.parameter.name} {value.json}")
}

test "a rule lists its plain values and those in its lists, but not its bounds" {
  expect listed_by(`{"masses": [2, 2.0], "id": "a"}`) == [`id "a"`, "masses [2,2.0]"]
  expect listed_by(`{"id": {"$not_in": [3, 1], "$above": 5, "$in": [2, 1]}}`)
    == ["id 2", "id 1", "id 3", "id 1"]
  expect listed_by(`{"id": {"$in": [], "$at_most": "disk.gas"}}`).is_empty()
}

test "equal values in a list are listed once, with the first spelling" {
  expect listed_by(`{"id": {"$in": [4.5e1, "45", 45, 45.0]}}`) == ["id 4.5e1", `id "45"`]
}

test "a malformed rule is refused" {
  (rule, reason) = each(
    (`{"orbit.angel": 1}`, `no run has a parameter "orbit.angel"`),
    (`{"id": {"$above": "60"}}`, `no run has a parameter "60"`),
    (`{"id": {"$above": []}}`, "$above needs a number or a parameter's name"),
    (`{"id": {"$in": 1}}`, "$in needs a list of values"),
    (
      `{"id": {"$over": 1}}`,
      `expected $in, $not_in, $above, $at_least, $below or $at_most, but found "$over"`,
    ),
    (`{}`, "an empty rule would exclude every run"),
    ("1", "must be an object of conditions"),
  )
  expect (excluded_by(rule) catch Mistake(e) { e.message }) == "$exclude[0]: {reason}"
}

test "a mark inside a value is refused, since it could match nothing" {
  rule = each(
    `{"orbit": {"angle": {"$above": 45}}}`,
    `{"masses": [2, {"$above": 1}]}`,
    `{"orbit.angle": {"$in": [0.1, {"$above": 45}]}}`,
    `{"orbit": {"$not_in": [{"angle": {"$above": 45}}]}}`,
  )
  expect excluded_by(rule) fails Mistake {
    message: `$exclude[0]: "$above" can't be inside a value, so name its parameter by its whole path`,
  }
}

test "the rules are one list, at the top" {
  expect settings.parse(`{"$exclude": {}}`) fails Mistake {
    message: "$exclude: must be a list of rules",
  }

  expect settings.parse(`{"a": {"$exclude": []}}`) fails Mistake {
    message: "a.$exclude: this mark has to be at the top of the file",
  }
}
