// Finds the likely slips in the rules. They only warn, since a study may shrink away from a rule.
import json { Tree }
import ./exclusions { ListedValue, Rule }
import ./identities { Identity }
import ./places { Place }
import ./values

pub type Warning = absent_value(rule: Place, value: ListedValue) | idle_rule(Place)

pub fn Warning.message(self) -> Text {
  match self {
    :absent_value(rule, value) =>
      values.escape_hidden("{rule.name}: {value.parameter.name} is never {value.json}")
    :idle_rule(rule) => "{rule.name} matches no run"
  }
}

// The rules' values that no combination has had so far. They're kept by parameter, so that a
// combination takes one lookup for each, however many values and rules there are.
pub type UnseenValues { by_parameter: Map<Place, Set<Identity>> }

pub fn UnseenValues.new(rules: [Rule]) -> UnseenValues {
  var unseen = UnseenValues { by_parameter: Map() }
  for value in rules.flat_map(rule => rule.listed_values()) {
    unseen.by_parameter.get_or_insert(value.parameter, Set()).add(value.identity)
  }

  unseen
}

pub fn UnseenValues.has(self, value: ListedValue) -> Bool {
  @by_parameter.get(value.parameter) is some(unseen) and unseen.has(value.identity)
}

pub fn UnseenValues.cross_off(edit self, combination: Tree) {
  for parameter, edit unseen in @by_parameter {
    if not unseen.is_empty() and parameter.value_in(combination) is some(found) {
      unseen.swap_remove(identities.identity(found))
    }
  }
}

// Goes rule by rule, once every combination has been seen. An idle rule is one that matched none.
pub fn collect(rules: [Rule], unseen: UnseenValues, idle_rules: [Rule]) -> List<Warning> {
  idle_places = Set.of(idle_rules.map(rule => rule.place))
  var warnings = List<Warning>()
  for rule in rules {
    for value in rule.listed_values() {
      if unseen.has(value) { warnings.push(:absent_value(rule.place, value)) }
    }

    if idle_places.has(rule.place) { warnings.push(:idle_rule(rule.place)) }
  }

  warnings
}
