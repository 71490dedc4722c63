// The rules under $exclude, which leave combinations out of a study.
import json { Tree }
import ./identities { Identity }
import ./marks
import ./mistakes { mistake }
import ./places { Place }
import ./values

// A rule excludes the runs that meet all of its conditions. Its place is where it was written.
pub type Rule { pub readonly place: Place, conditions: List<Condition> }

type Condition { parameter: Place, check: Check }

type Check = one_of(Spellings) | none_of(Spellings) | compared(Comparison, Bound)

// The distinct values of a list, in its order, each with the JSON that first spelled it.
type Spellings = Map<Identity, Text>

type Comparison = above | at_least | below | at_most
type Bound = number(json.Number) | parameter(Place)

// This runs for every rule on every combination, where a call would add about 2%.
pub inline fn Rule.matches(self, run: Tree) -> Bool {
  @conditions.all(condition => condition.holds(run))
}

// No condition holds of a parameter that the run doesn't have, and only numbers are compared.
fn Condition.holds(self, run: Tree) -> Bool {
  value = @parameter.value_in(run) else return false
  match @check {
    :one_of(listed) => listed.has(identities.identity(value))
    :none_of(listed) => not listed.has(identities.identity(value))
    :compared(comparison, bound) => value is :number(number)
      and bound.number_in(run) is some(limit)
      and comparison.accepts(values.compare(number, limit))
  }
}

fn Bound.number_in(self, run: Tree) -> json.Number? {
  match self {
    :number(number) => number
    :parameter(place) => if place.value_in(run) is some(:number(number)) { number } else { none }
  }
}

fn Comparison.accepts(self, order: Int) -> Bool {
  match self {
    :above => order > 0
    :at_least => order >= 0
    :below => order < 0
    :at_most => order <= 0
  }
}

// A value that a rule gives for a parameter, by itself or in $in or $not_in.
pub data ListedValue { parameter: Place, identity: Identity, json: Text }

pub spec fn ListedValue.is_in(self, run: Tree) -> Bool {
  @parameter.value_in(run) is some(found) and identities.identity(found) == @identity
}

pub spec fn Rule.lists(self, value: ListedValue) -> Bool {
  any condition in @conditions { condition.lists(value) }
}

spec fn Condition.lists(self, value: ListedValue) -> Bool {
  @parameter == value.parameter
    and @check is :one_of(listed) | :none_of(listed)
    and listed.get(value.identity) == value.json
}

pub fn Rule.listed_values(self) -> List<ListedValue> {
  claim every value: ListedValue { result.has(value) == @lists(value) }

  @conditions.flat_map(condition => condition.listed_values())
}

fn Condition.listed_values(self) -> List<ListedValue> {
  claim every value: ListedValue { result.has(value) == @lists(value) }

  match @check {
    :one_of(listed) | :none_of(listed) => listed.map((identity, spelled) => ListedValue {
      parameter: @parameter,
      identity,
      json: spelled,
    })
    :compared(_, _) => []
  }
}

// The places that some run has, by name.
type Parameters = Map<Text, Place>

pub fn read_rules(written: Tree, place: Place, parameters: Parameters) -> List<Rule> {
  :list(items) = written else fail mistake(place, "must be a list of rules")
  var rules = List<Rule>()
  for index, item in items { rules.push(read_rule(item, place.item(index), parameters)) }
  rules
}

fn read_rule(written: Tree, place: Place, parameters: Parameters) -> Rule {
  :object(fields) = written else fail mistake(place, "must be an object of conditions")
  if fields.names.is_empty() { fail mistake(place, "an empty rule would exclude every run") }
  var conditions = List<Condition>()
  for index, name in fields.names {
    parameter = find_parameter(name, place, parameters)
    for check in read_checks(fields.values[index], place, parameters) {
      conditions.push(Condition { parameter, check })
    }
  }

  Rule { place, conditions }
}

fn find_parameter(name: Str, place: Place, parameters: Parameters) -> Place {
  parameters.get(name) else fail mistake(place, "no run has a parameter {json.quote(name)}")
}

// An object of marks has a check for each. Any other value is one that the parameter has to equal.
fn read_checks(written: Tree, place: Place, parameters: Parameters) -> List<Check> {
  if written is :object(fields) and fields.names.any(key => key.starts_with("$")) {
    var checks = List<Check>()
    for index, mark in fields.names {
      checks.push(read_check(mark, fields.values[index], place, parameters))
    }

    return checks
  }

  [:one_of(read_values([written], place))]
}

fn read_values(items: [Tree], place: Place) -> Spellings {
  var listed = Spellings()
  for item in items {
    _ = listed.get_or_insert(read_value(item, place), item.json())
  }

  listed
}

// No run has a mark in it, so the runs that such a value was meant to exclude would get numbers.
fn read_value(written: Tree, place: Place) -> Identity {
  if marks.mark_inside(written) is some(mark) {
    advice = "so name its parameter by its whole path"
    fail mistake(place, "{json.quote(mark)} can't be inside a value, {advice}")
  }

  identities.identity(written)
}

fn read_check(mark: Str, operand: Tree, place: Place, parameters: Parameters) -> Check {
  if mark is "$in" | "$not_in" {
    :list(items) = operand else fail mistake(place, "{mark} needs a list of values")
    listed = read_values(items, place)
    return if mark == "$in" { :one_of(listed) } else { :none_of(listed) }
  }

  comparison = Comparison.all.first_where(known => mark == "${known.name}") else {
    expected = "$in, $not_in, $above, $at_least, $below or $at_most"
    fail mistake(place, "expected {expected}, but found {json.quote(mark)}")
  }

  match operand {
    :number(number) => :compared(comparison, :number(number))
    :text(name) => :compared(comparison, :parameter(find_parameter(name, place, parameters)))
    else => fail mistake(place, "{mark} needs a number or a parameter's name")
  }
}
