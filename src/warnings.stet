// Finds the likely slips in the settings. They only warn, since a study may shrink away from a
// rule, and a simulator may have a parameter that's named like a mark.
import json { Tree }
import ./exclusions { ListedValue, Rule }
import ./identities { Identity }
import ./places { Place }
import ./templates { Template }
import ./terminal_text { escape_hidden }

pub type Warning =
  | missing_dollar(parameter: Place, word: Text)
  | absent_value(rule: Place, value: ListedValue)
  | idle_rule(Place)

pub fn Warning.message(self) -> Text {
  match self {
    :missing_dollar(parameter, word) =>
      escape_hidden("{parameter.name} is a parameter: did you mean ${word}?")
    :absent_value(rule, value) =>
      escape_hidden("{rule.name}: {value.parameter.name} is never {value.json}")
    :idle_rule(rule) => "{rule.name} matches no run"
  }
}

pub fn missing_dollars(template: Template) -> List<Warning> {
  claim every warning in result { warning is :missing_dollar(_, _) }

  parameters = template.possible_places().values().sorted_by(place => place.name[..])
  parameters.filter_map(parameter => missing_dollar_at(parameter))
}

fn missing_dollar_at(parameter: Place) -> Warning? {
  :member(key) = try parameter.steps.last() else return none
  is_like_mark = parameter.name is "exclude" | "defaults" or key is "vary" | "choose"
  if is_like_mark { :missing_dollar(parameter, key) } else { none }
}

// The rules' values that no combination has had so far. They're kept by parameter, so that a
// combination takes one lookup for each, however many values and rules there are.
pub type UnseenValues { by_parameter: Map<Place, Set<Identity>> }

pub fn UnseenValues.new(rules: [Rule]) -> UnseenValues {
  claim every value: ListedValue {
    if rules.any(rule => rule.lists(value)) { result.has(value) }
  }

  var unseen = UnseenValues { by_parameter: Map() }
  for value in rules.flat_map(rule => rule.listed_values()) {
    unseen.by_parameter.get_or_insert(value.parameter, Set()).add(value.identity)
  }

  unseen
}

pub fn UnseenValues.has(self, value: ListedValue) -> Bool {
  @by_parameter.get(value.parameter) is some(unseen) and unseen.has(value.identity)
}

pub fn UnseenValues.cross_off(edit self, combination: Tree) {
  claim every value: ListedValue {
    @has(value) == ((old self).has(value) and not value.is_in(combination))
  }

  for parameter, edit unseen in @by_parameter {
    invariant every value: ListedValue {
      @has(value)
        == ((old self).has(value) and (_rest.has(value.parameter) or not value.is_in(combination)))
    }

    if not unseen.is_empty() and parameter.value_in(combination) is some(found) {
      unseen.swap_remove(identities.identity(found))
    }
  }
}

// The rules that have matched no combination so far.
pub type IdleRules { rules: List<Rule> }

pub fn IdleRules.new(rules: [Rule]) -> IdleRules { IdleRules { rules } }

pub fn IdleRules.cross_off(edit self, combination: Tree) {
  @rules.retain(rule => not rule.matches(combination))
}

// Goes rule by rule, once every combination has been seen.
pub fn collect(rules: [Rule], unseen: UnseenValues, idle: IdleRules) -> List<Warning> {
  claim every place: Place, value: ListedValue {
    result.has(:absent_value(place, value))
      == (unseen.has(value) and any rule in rules { rule.place == place and rule.lists(value) })
  }

  idle_places = Set.of(idle.rules.map(rule => rule.place))
  rules.flat_map(rule => warnings_about(rule, unseen, idle_places.has(rule.place)))
}

fn warnings_about(rule: Rule, unseen: UnseenValues, is_idle: Bool) -> List<Warning> {
  claim every place: Place, value: ListedValue {
    result.has(:absent_value(place, value))
      == (unseen.has(value) and rule.place == place and rule.lists(value))
  }

  absent = rule.listed_values().filter(value => unseen.has(value))
  var warnings = absent.map(value => Warning.absent_value(rule.place, value))
  if is_idle { warnings.push(:idle_rule(rule.place)) }
  warnings
}
