// Reads JSON, and puts its numbers in order.
import json { Tree }
import ./mistakes { Mistake, json_mistake, mistake }
import ./places { Place }

// Returns -1, 0 or 1 if the first number is below, equal to or above the second.
pub fn compare(first: json.Number, second: json.Number) -> Int {
  first.compare(second) else panic("parse refuses numbers that can't be compared")
}

// Reads JSON that may have comments and trailing commas. Numbers keep their spelling. Keys are
// sorted, so that nothing after this can depend on the order that they were written in.
pub fn parse(source: Str) -> Tree {
  // Repeated keys are refused below, where the message can say which one it is.
  options = json.Options {
    allow_comments: true,
    allow_duplicates: true,
    max_depth: places.max_depth,
  }

  doc = json.parse_with(source, options) catch e {
    // The parser says this of any stray slash or unclosed comment, even when comments are allowed.
    false_reason = "which doesn't allow comments, but has a '/'"
    fail Mistake { message: e.public_message().replace(false_reason, "but has a syntax error") }
  }

  // Each such half would become U+FFFD, and so two different strings or keys could look equal.
  if json.has_lone_surrogate(doc.json()) {
    fail Mistake { message: "a string or a key has half of a surrogate pair" }
  }

  check_comparable(doc.root(), Place.top())
  var value = doc.tree() catch e { fail json_mistake(e) }
  value.sort()
  value
}

// Refuses the JSON whose value is unclear, or can't be compared exactly.
fn check_comparable(node: json.Node, place: Place) {
  match node.value() {
    :number(digits) => {
      number = json.Number.of(digits) else panic("the parser accepted an invalid number")
      if number.compare(number) is none { fail mistake(place, "the exponent is too long") }
    }
    :list(items) => for index, item in items.list() { check_comparable(item, place.item(index)) }
    :object(members) => {
      var keys = Set<Text>()
      for member in members {
        inner = place.member(member.name)
        if keys.has(member.name) { fail mistake(inner, "this key is written twice") }
        keys.add(member.name)
        check_comparable(member.value, inner)
      }
    }
    else => {}
  }
}
