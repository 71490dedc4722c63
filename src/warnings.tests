import ./settings
import ./studies

fn warnings_of(parameters: Str, rules: Str) -> List<Text> {
  study = studies.expand(settings.parse("\{{parameters}, \"$exclude\": [{rules}]}"))
  study.warnings.map(warning => warning.message())
}

const angles = `"angle": {"$vary": [0, 45]}, "steps": 90`

test "warnings go rule by rule and in each list's order, and an idle rule's comes last" {
  rules = `{"steps": 0, "angle": {"$in": [9, 0, 7]}}, {"angle": {"$not_in": [7, 45]}}`
  expect warnings_of(angles, rules) == [
    "$exclude[0]: angle is never 9",
    "$exclude[0]: angle is never 7",
    "$exclude[0]: steps is never 0",
    "$exclude[0] matches no run",
    "$exclude[1]: angle is never 7",
  ]
}

test "a value that's in two lists is warned about in each" {
  expect warnings_of(angles, `{"angle": {"$not_in": [7.0], "$in": [0, 7]}}`)
    == ["$exclude[0]: angle is never 7", "$exclude[0]: angle is never 7.0"]
}

test "a value counts even if it's excluded, or never meets the rule's other conditions" {
  linked = `"a": {"$vary": [1, 2], "$link": "x"}, "b": {"$vary": [3, 4], "$link": "x"}`
  expect warnings_of(linked, `{"a": 1}, {"a": 1, "b": 4}`) == ["$exclude[1] matches no run"]
}

test "a value doesn't count if a link keeps it out of every combination" {
  nested = `"a": {"$vary": [{"$vary": [1, 2], "$link": "x"}, 3], "$link": "x"}`
  expect warnings_of(nested, `{"a": {"$in": [1, 2, 3]}}`) == ["$exclude[0]: a is never 2"]
}

test "a parameter that's missing isn't null" {
  choice = `"model": {"$choose": {"none": {}, "thick": {"height": 1}}}`
  expect warnings_of(choice, `{"height": {"$in": [1, null]}}`)
    == ["$exclude[0]: height is never null"]
}

test "a list or an object is compared whole, and shown on one line" {
  disk = `"disk": {"gas": [1, {"$vary": [2, 3]}], "bar": true}`
  rule = `
    {"disk": {"$in": [
      {"bar": true, "gas": [1.0, 3]},
      {"gas": [3,
        1.0], "bar": true}
    ]}}
    `
  expect warnings_of(disk, rule) == [`$exclude[0]: disk is never {"bar":true,"gas":[3,1.0]}`]
}

test "hidden characters in the path and the value are shown as escapes" {
  expect warnings_of(`"a\u200b": 1`, `{"a\u200b": {"$in": [1, "é\n\u00a0\u001b\udb40\udc41"]}}`)
    == [`$exclude[0]: a\u200b is never "é\n\u00a0\u001b\udb40\udc41"`]
}
