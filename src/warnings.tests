import random { Rng }
import ./settings
import ./studies

fn warnings_of(parameters: Str, rules: Str) -> List<Text> {
  study = studies.expand(settings.parse("\{{parameters}, \"$exclude\": [{rules}]}"))
  study.warnings.map(warning => warning.message())
}

const angles = `"angle": {"$vary": [0, 45]}, "steps": 90`

test "warnings go rule by rule and in each list's order, and an idle rule's comes last" {
  rules = `{"steps": 0, "angle": {"$in": [9, 0, 7]}}, {"angle": {"$not_in": [7, 45]}}`
  expect warnings_of(angles, rules) == [
    "$exclude[0]: angle is never 9",
    "$exclude[0]: angle is never 7",
    "$exclude[0]: steps is never 0",
    "$exclude[0] matches no run",
    "$exclude[1]: angle is never 7",
  ]
}

test "a value that's in two lists is warned about in each" {
  expect warnings_of(angles, `{"angle": {"$not_in": [7.0], "$in": [0, 7]}}`)
    == ["$exclude[0]: angle is never 7", "$exclude[0]: angle is never 7.0"]
}

test "a value counts even if it's excluded, or never meets the rule's other conditions" {
  linked = `"a": {"$vary": [1, 2], "$link": "x"}, "b": {"$vary": [3, 4], "$link": "x"}`
  expect warnings_of(linked, `{"a": 1}, {"a": 1, "b": 4}`) == ["$exclude[1] matches no run"]
}

test "a value doesn't count if a link keeps it out of every combination" {
  nested = `"a": {"$vary": [{"$vary": [1, 2], "$link": "x"}, 3], "$link": "x"}`
  expect warnings_of(nested, `{"a": {"$in": [1, 2, 3]}}`) == ["$exclude[0]: a is never 2"]
}

test "a parameter that's missing isn't null" {
  choice = `"model": {"$choose": {"none": {}, "thick": {"height": 1}}}`
  expect warnings_of(choice, `{"height": {"$in": [1, null]}}`)
    == ["$exclude[0]: height is never null"]
}

test "a list or an object is compared whole, and shown on one line" {
  disk = `"disk": {"gas": [1, {"$vary": [2, 3]}], "bar": true}`
  rule = `
    {"disk": {"$in": [
      {"bar": true, "gas": [1.0, 3]},
      {"gas": [3,
        1.0], "bar": true}
    ]}}
    `
  expect warnings_of(disk, rule) == [`$exclude[0]: disk is never {"bar":true,"gas":[3,1.0]}`]
}

test "hidden characters in the path and the value are shown as escapes" {
  expect warnings_of(`"a\u200b": 1`, `{"a\u200b": {"$in": [1, "é\n\u00a0\u001b\udb40\udc41"]}}`)
    == [`$exclude[0]: a\u200b is never "é\n\u00a0\u001b\udb40\udc41"`]
}

const drawn_keys: List<Text> = [
  "exclude",
  "defaults",
  "vary",
  "choose",
  "link",
  "Vary",
  "ovary",
  "a.vary",
  "b\u{200b}",
]

// Writes settings, and notes the last key of each path that it gives a parameter.
type Drawing { rng: Rng, last_keys: Map<Text, Text> = Map() }

fn Drawing.value(edit self, path: Str, depth: Int) -> Text {
  match if depth <= 0 { 0 } else { @rng.below(5) } {
    0 => `"vary"`
    1 => "[{@value("{path}[0]", depth - 1)}, {@value("{path}[1]", depth - 1)}]"
    2 => "\{\"$vary\": [{@value(path, depth - 1)}, {@value(path, depth - 1)}]}"
    else => "\{{@members(@rng.sample(drawn_keys, @rng.below(4)), path, depth - 1)}}"
  }
}

// If a key is a choice's, its alternatives bring the keys after it.
fn Drawing.members(edit self, keys: [Text], parent: Str, depth: Int) -> Text {
  [key, ..] = keys else return ""
  step: Text = if key.has('.') { "[\"{key}\"]" } else if parent == "" { key } else { ".{key}" }
  @last_keys[parent + step] = key
  if @rng.chance(0.75) {
    return "\"{key}\": {@value(parent + step, depth)}, {@members(keys[1..], parent, depth)}"
  }

  var alternatives = ""
  for name in @rng.sample(drawn_keys, 2) {
    alternatives.add("\"{name}\": \{{@members(keys[1..], parent, depth)}}, ")
  }

  "\"{key}\": \{\"$choose\": \{{alternatives}}}, "
}

test "just the parameters that are named like a mark get warnings, before the rules" (seed: u64) {
  var drawing = Drawing { rng: random.new(seed) }, expected = List<Text>()
  members = drawing.members(drawing.rng.sample(drawn_keys, 3), "", depth: 2)
  for path in drawing.last_keys.keys().sorted() {
    key = drawing.last_keys[path]
    if path is "exclude" | "defaults" or key is "vary" | "choose" {
      expected.push("{path.replace("\u{200b}", `\u200b`)} is a parameter: did you mean ${key}?")
    }
  }

  expect warnings_of(members + `"z": 0`, `{"z": {"vary": 1}}`)
    == expected + [`$exclude[0]: z is never {"vary":1}`, "$exclude[0] matches no run"]
}
