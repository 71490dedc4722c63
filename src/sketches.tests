// Draws studies, writes them as settings files, and works out their runs with none of sweep's code.
import json { Tree }
import random { Rng }

// Each value's spellings. The numbers come first, from the lowest to the highest.
const atoms: List<List<Text>> = [
  ["-30", "-3e1", "-30.00"],
  ["0", "-0", "0.0e5"],
  ["0.000125", "1.25e-4", "125E-06"],
  ["1", "1.0", "10e-1"],
  ["1.989e30", "1989E+27", "1989000000000000000000000000000.0"],
  ["1.9890000000000000001e30", "19890000000000000001e11"],
  [`"1"`, `"\u0031"`],
  [`"thin"`, `"\u0074hin"`],
  [`"thick"`],
  [`"warped"`],
  ["null"],
  ["true"],
]

const number_count = 6
const first_name = 7  // This atom and the next two are also the names of alternatives.
const link_count = 3

// A run is a sketch with no marks. Entries and branches are in sorted order.
pub type Sketch =
  | atom(Int)
  | list(List<Sketch>)
  | object(List<Entry>)
  | vary(values: List<Sketch>, link: Int?)

pub type Entry = parameter(key: Text, value: Sketch) | choice(key: Text, branches: List<Branch>)
pub data Branch { name: Int, entries: List<Entry> }

fn Entry.key(self) -> Text {
  match self {
    :parameter(key, _) | :choice(key, _) => key
  }
}

// Draws a study that has from 2 to `most_runs` combinations.
pub fn draw(edit rng: Rng, most_runs: Int) -> Sketch {
  loop {
    link_sizes = List.filled_by(link_count, _ => rng.between(1, 4))
    sketch = Sketch.object(draw_entries(edit rng, link_sizes, depth: 3, suffix: ""))
    if outcomes(sketch, most_runs) is some(found) and found.size > 1 { return sketch }
  }
}

fn draw_value(edit rng: Rng, link_sizes: [Int], depth: Int) -> Sketch {
  link = rng.below(link_count)
  match if depth <= 0 { 0 } else { rng.below(7) } {
    0 | 1 => :atom(rng.below(atoms.size))
    2 => :list(draw_values(rng.below(4), edit rng, link_sizes, depth))
    3 => :object(draw_entries(edit rng, link_sizes, depth - 1, suffix: ""))
    4 => :vary(draw_values(rng.between(1, 4), edit rng, link_sizes, depth), none)
    else => :vary(draw_values(link_sizes[link], edit rng, link_sizes, depth), link)
  }
}

fn draw_values(count: Int, edit rng: Rng, link_sizes: [Int], depth: Int) -> List<Sketch> {
  List.filled_by(count, _ => draw_value(edit rng, link_sizes, depth - rng.between(1, 2)))
}

// An alternative's keys end with its choice's key, so they can only repeat those of its siblings.
fn draw_entries(edit rng: Rng, link_sizes: [Int], depth: Int, suffix: Str) -> List<Entry> {
  var entries = List<Entry>()
  for start in ["a", "b", "c.d"] {
    key = "{start}{suffix}"
    if rng.chance(0.3) { continue }
    if depth <= 0 or rng.chance(0.75) {
      entries.push(:parameter(key, draw_value(edit rng, link_sizes, depth)))
      continue
    }

    names = [first_name + 1, first_name, first_name + 2].first_items(rng.between(1, 3))
    entries.push(:choice(key, names.map(name => Branch {
      name,
      entries: draw_entries(edit rng, link_sizes, depth - 1, key),
    })))
  }

  entries
}

// Returns a version of the study with some of each list's values, in any order, and some of each
// choice's alternatives. Linked lists all change in the same way.
pub fn draw_version(sketch: Sketch, edit rng: Rng) -> Sketch {
  var link_orders = Map<Int, List<Int>>()
  version_of(sketch, edit link_orders, edit rng)
}

fn version_of(sketch: Sketch, edit link_orders: Map<Int, List<Int>>, edit rng: Rng) -> Sketch {
  match sketch {
    :atom(_) => sketch
    :list(items) => :list(items.map(item => version_of(item, edit link_orders, edit rng)))
    :object(entries) => :object(entry_versions(entries, edit link_orders, edit rng))
    :vary(values, link) => {
      var order = draw_positions(values.size, edit rng)
      if link is some(name) { order = link_orders.get_or_insert(name, order) }
      :vary(order.map(position => version_of(values[position], edit link_orders, edit rng)), link)
    }
  }
}

fn entry_versions(
  entries: [Entry],
  edit link_orders: Map<Int, List<Int>>,
  edit rng: Rng,
) -> List<Entry> {
  entries.map(entry => match entry {
    :parameter(key, value) => Entry.parameter(key, version_of(value, edit link_orders, edit rng))
    :choice(key, branches) => :choice(
      key,
      draw_positions(branches.size, edit rng).sorted().map(kept => {
        Branch {
          ..branches[kept],
          entries: entry_versions(branches[kept].entries, edit link_orders, edit rng),
        }
      }),
    )
  })
}

fn draw_positions(size: Size, edit rng: Rng) -> List<Int> {
  var positions = List.filled_by(size, position => Int(position))
  rng.shuffle(edit positions)
  positions.truncate(max(rng.between(1, size), rng.between(1, size)))
  positions
}

// The model multiplies out each part's outcomes, and drops the products whose links disagree.
data Outcome<T> { value: T, positions: List<(Int, Int)> = [] }

// Returns every combination in the order of numbering, with any repeats.
pub fn combinations(sketch: Sketch) -> List<Sketch> {
  found = outcomes(sketch, Int.max_value()) else panic("there's no limit")
  found.map(outcome => outcome.value)
}

// Returns none if there are more than `limit`.
fn outcomes(sketch: Sketch, limit: Int) -> List<Outcome<Sketch>>? {
  var found = List<Outcome<Sketch>>()
  match sketch {
    :atom(_) => found.push(Outcome { value: sketch })
    :list(items) => {
      var lists: List<Outcome<List<Sketch>>> = [Outcome { value: [] }]
      for item in items {
        lists = try product(lists, as_lists(try outcomes(item, limit)), limit)
      }

      for list in lists {
        found.push(Outcome { value: :list(list.value), positions: list.positions })
      }
    }
    :object(entries) => for outcome in try entry_outcomes(entries, limit) {
      sorted = outcome.value.sorted_by(entry => entry.key())
      found.push(Outcome { value: :object(sorted), positions: outcome.positions })
    }
    :vary(values, link) => for position, value in values {
      var inner = try outcomes(value, limit)
      for edit outcome in inner {
        if link is some(name) { outcome.positions.push((name, position)) }
        if is_in_step(outcome.positions) { found.push(outcome) }
      }
    }
  }

  if found.size > limit { none } else { found }
}

fn entry_outcomes(entries: [Entry], limit: Int) -> List<Outcome<List<Entry>>>? {
  var found: List<Outcome<List<Entry>>> = [Outcome { value: [] }]
  for entry in entries {
    var options = List<Outcome<List<Entry>>>()
    match entry {
      :parameter(key, value) => for outcome in try outcomes(value, limit) {
        options.push(Outcome {
          value: [:parameter(key, outcome.value)],
          positions: outcome.positions,
        })
      }
      :choice(key, branches) => for branch in branches {
        named = [Entry.parameter(key, :atom(branch.name))] + branch.entries
        options.append(try entry_outcomes(named, limit))
      }
    }

    found = try product(found, options, limit)
  }

  found
}

fn as_lists(found: [Outcome<Sketch>]) -> List<Outcome<List<Sketch>>> {
  found.map(outcome => Outcome<List<Sketch>> {
    value: [outcome.value],
    positions: outcome.positions,
  })
}

fn product<T: Copy>(
  firsts: [Outcome<List<T>>],
  seconds: [Outcome<List<T>>],
  limit: Int,
) -> List<Outcome<List<T>>>? {
  var found = List<Outcome<List<T>>>()
  for first in firsts {
    for second in seconds {
      positions = first.positions + second.positions
      if is_in_step(positions) {
        found.push(Outcome { value: first.value + second.value, positions })
      }

      if found.size > limit { return none }
    }
  }

  found
}

fn is_in_step(positions: [(Int, Int)]) -> Bool {
  positions.all(first => positions.all(second => first.0 != second.0 or first.1 == second.1))
}

// Writes a settings file, with its keys in any order and its values in any of their spellings.
pub fn source_of(
  sketch: Sketch,
  edit rng: Rng,
  rules: [Rule] = [],
  defaults: [Default] = [],
) -> Text {
  :object(entries) = sketch else panic("a study is an object")
  var members = entries.map(entry => write_entry(entry, edit rng))
  if not rules.is_empty() {
    members.push("\"$exclude\": [{rules.map(rule => write_rule(rule, edit rng)).join(", ")}]")
  }

  if not defaults.is_empty() {
    members.push("\"$defaults\": {write_defaults(defaults, edit rng)}")
  }

  var source = write_object(members, edit rng)

  // A link needs two lists, and one that has no partner varies by itself anyway.
  for link in 0..link_count {
    mark = "\"$link\": \"link {link}\""
    if source.count(mark) == 1 {
      source = source.replace("{mark}, ", "").replace(", {mark}", "")
    }
  }

  source
}

fn write(sketch: Sketch, edit rng: Rng) -> Text {
  match sketch {
    :atom(atom) => atoms[atom][rng.below(atoms[atom].size)]
    :list(items) => "[{items.map(item => write(item, edit rng)).join(", ")}]"
    :object(entries) => write_object(entries.map(entry => write_entry(entry, edit rng)), edit rng)
    :vary(values, link) => {
      var marks: List<Text> = ["\"$vary\": {write(:list(values), edit rng)}"]
      if link is some(name) { marks.push("\"$link\": \"link {name}\"") }
      write_object(marks, edit rng)
    }
  }
}

fn write_entry(entry: Entry, edit rng: Rng) -> Text {
  "{json.quote(entry.key())}: " + match entry {
    :parameter(_, value) => write(value, edit rng)
    :choice(_, branches) => {
      written = branches.map(branch => {
        "{write(:atom(branch.name), edit rng)}: {write(:object(branch.entries), edit rng)}"
      })

      `{"$choose": ` + write_object(written, edit rng) + `}`
    }
  }
}

fn write_object(take members: List<Text>, edit rng: Rng) -> Text {
  rng.shuffle(edit members)
  `{` + members.join(", ") + `}`
}

// Reads back a run that sweep wrote. Each value has to have one of the spellings above.
pub fn run_in(source: Str) -> Sketch { run_of(Tree.read_json(source) else panic("not JSON")) }

fn run_of(tree: Tree) -> Sketch {
  match tree {
    :list(items) => :list(items.map(item => run_of(item)))
    :object(fields) => :object(
      List
        .filled_by(fields.names.size, index => {
          Entry.parameter(fields.names[index], run_of(fields.values[index]))
        })
        .sorted_by(entry => entry.key())
    )
    else => :atom(atoms.find_where(spellings => spellings.has(tree.json())) else panic("unknown"))
  }
}

// A rule has a check for each parameter that it names.
pub type Rule = Map<Text, Check>

pub type Check =
  | equals(Sketch)
  | among(List<Sketch>)
  | not_among(List<Sketch>)
  | compared(Map<Comparison, Bound>)

pub type Comparison = above | at_least | below | at_most
pub type Bound = number(Int) | parameter(Text)

// Draws up to six rules on the parameters that these runs have, mostly with their own values.
pub fn draw_rules(edit rng: Rng, runs: [Sketch]) -> List<Rule> {
  var seen = Map<Text, List<Sketch>>()
  for run in runs {
    for name, value in parameters_of(run) { _ = seen.get_or_insert(name, []).push_unique(value) }
  }

  // A parameter that never changes matches all runs or none, so those that do are drawn more often.
  names = seen.keys().flat_map(name => List.filled(if seen[name].size > 1 { 6 } else { 1 }, name))
  if names.is_empty() { return [] }
  strays =
    seen.values().flat_map(values => values) + List.filled_by(atoms.size, atom => Sketch.atom(atom))
  List.filled_by(rng.below(7), _ => {
    // Many conditions seldom hold together by chance, so each is drawn a few times, to suit one
    // run.
    aim = runs[rng.below(runs.size)]
    var rule = Rule()
    for name in rng.sample(names, rng.between(1, 6)) {
      for _ in 0..3 {
        rule[name] = draw_check(edit rng, seen[name], strays, names)
        if matches(rule, aim) { break }
      }
    }

    rule
  })
}

fn draw_check(edit rng: Rng, seen: [Sketch], strays: [Sketch], names: [Text]) -> Check {
  match rng.below(if seen.any(value => number_in(value) is not none) { 7 } else { 4 }) {
    0 if rng.chance(0.2) => :equals(strays[rng.below(strays.size)])
    0 => :equals(seen[rng.below(seen.size)])
    1 => :among(draw_listed(edit rng, seen, strays))
    2 => :not_among(draw_listed(edit rng, seen, strays))
    else => :compared(Map.of(rng.sample(Comparison.all, rng.between(1, 3)), comparison => {
      other = names[rng.below(names.size)]
      (
        comparison,
        if rng.chance(0.3) { Bound.parameter(other) } else { :number(rng.below(number_count)) },
      )
    }))
  }
}

// A stray value may be another parameter's, or none's, or repeat one that's in the list.
fn draw_listed(edit rng: Rng, seen: [Sketch], strays: [Sketch]) -> List<Sketch> {
  var listed = rng.sample(seen, rng.below(6)) + rng.sample(strays, rng.below(4))
  rng.shuffle(edit listed)
  listed
}

// Every value inside a run, by the name that README.md gives it.
fn parameters_of(value: Sketch, name: Str = "") -> Map<Text, Sketch> {
  var parts = List<(Text, Sketch)>()
  if value is :list(items) {
    for index, item in items { parts.push(("{name}[{index}]", item)) }
  } else if value is :object(entries) {
    for entry in entries {
      :parameter(key, inner) = entry else panic("a run has no choices")
      step: Text = if key.has('.') { "[\"{key}\"]" } else { ".{key}" }
      parts.push(("{name}{step}".trim_prefix("."), inner))
    }
  }

  var found = Map.of_pairs(parts)
  for (part_name, part) in parts {
    for inner_name, inner in parameters_of(part, part_name) { found[inner_name] = inner }
  }

  found
}

fn number_in(value: Sketch?) -> Int? {
  if value is some(:atom(atom)) and atom < number_count { atom } else { none }
}

pub fn matches(rule: Rule, run: Sketch) -> Bool {
  parameters = parameters_of(run)
  rule.all(
    (name, check) => parameters.get(name) is some(value) and match check {
      :equals(wanted) => value == wanted
      :among(listed) => listed.has(value)
      :not_among(listed) => not listed.has(value)
      :compared(bounds) => bounds.all((comparison, bound) => {
        limit = match bound {
          :number(number) => some(number)
          :parameter(other) => number_in(parameters.get(other))
        }

        number_in(value) is some(left) and limit is some(right) and match comparison {
          :above => left > right
          :at_least => left >= right
          :below => left < right
          :at_most => left <= right
        }
      })
    }
  )
}

// Returns the distinct runs that no rule excludes, in the order of numbering.
pub fn runs_of(sketch: Sketch, rules: [Rule]) -> List<Sketch> {
  var runs = List<Sketch>()
  for run in combinations(sketch) {
    if not rules.any(rule => matches(rule, run)) { _ = runs.push_unique(run) }
  }

  runs
}

// Returns the warnings that the rules should get, with each value in its usual spelling.
pub fn warnings_of(sketch: Sketch, rules: [Rule]) -> List<Text> {
  runs = combinations(sketch)
  parameters = runs.map(run => parameters_of(run))
  var warnings = List<Text>()
  for index, rule in rules {
    for name in rule.keys().sorted() {
      listed: List<Sketch> = match rule[name] {
        :equals(value) => [value]
        :among(values) | :not_among(values) => values
        :compared(_) => []
      }

      for at, value in listed {
        if not listed[..at].has(value) and parameters.all(run => run.get(name) != value) {
          warnings.push("$exclude[{index}]: {name} is never {usual_spelling(value)}")
        }
      }
    }

    if not runs.any(run => matches(rule, run)) { warnings.push("$exclude[{index}] matches no run") }
  }

  warnings
}

// Gives the value in one of sweep's warnings its usual spelling.
pub fn respell_warning(warning: Str) -> Text {
  (start, some(value)) = warning.cut_text(" is never ") else return warning
  "{start} is never {usual_spelling(run_in(value))}"
}

fn usual_spelling(value: Sketch) -> Text {
  var rng = random.new(0)
  write(value, edit rng)
}

fn write_rule(rule: Rule, edit rng: Rng) -> Text {
  write_object(
    rule.map((name, check) => "{json.quote(name)}: {write_check(check, edit rng)}"),
    edit rng,
  )
}

fn write_check(check: Check, edit rng: Rng) -> Text {
  marks: List<Text> = match check {
    :equals(value) => return write(value, edit rng)
    :among(listed) => ["\"$in\": {write(:list(listed), edit rng)}"]
    :not_among(listed) => ["\"$not_in\": {write(:list(listed), edit rng)}"]
    :compared(bounds) => bounds.map(
      (comparison, bound) => "\"${comparison.name}\": " + match bound {
        :number(number) => write(:atom(number), edit rng)
        :parameter(name) => json.quote(name)
      }
    )
  }

  write_object(marks, edit rng)
}

// `way` has the name of each value that the parameter is inside, from the outermost, and then its
// own.
pub data Default { name: Text, way: List<Text>, value: Sketch }

// Draws up to four defaults on the parameters that these runs have, with one of their values.
pub fn draw_defaults(edit rng: Rng, runs: [Sketch]) -> List<Default> {
  var candidates = List<Default>(), drawn = List<Default>()
  for run in runs {
    parameters = parameters_of(run)
    for name, value in parameters {
      if value is :object(_) or is_item(name) { continue }
      outer =
        parameters.keys().filter(other => [".", "["].any(next => name.starts_with(other + next)))
      _ = candidates.push_unique(Default { name, way: outer.sorted() + [name], value })
    }
  }

  for default in rng.sample(candidates, rng.between(1, 4)) {
    if not drawn.any(other => other.way.has(default.name) or default.way.has(other.name)) {
      drawn.push(default)
    }
  }

  drawn.sorted_by(default => default.name[..])
}

fn is_item(name: Str) -> Bool { name.ends_with("]") and not name.ends_with(`"]`) }

// Leaves out some of the parameters, at any depth, and most often those that have a default.
pub fn draw_omissions(sketch: Sketch, defaults: [Default], edit rng: Rng) -> Sketch {
  match sketch {
    :atom(_) => sketch
    :list(items) => :list(items.map(item => draw_omissions(item, defaults, edit rng)))
    :vary(values, link) =>
      :vary(values.map(value => draw_omissions(value, defaults, edit rng)), link)
    :object(entries) => :object(entries_left(entries, defaults, edit rng))
  }
}

fn entries_left(entries: [Entry], defaults: [Default], edit rng: Rng) -> List<Entry> {
  kept = entries.filter(entry => {
    has_default = defaults.any(default => default.name.trim_suffix(`"]`).ends_with(entry.key()))
    not rng.chance(if has_default { 0.4 } else { 0.05 })
  })

  kept.map(entry => match entry {
    :parameter(key, value) => Entry.parameter(key, draw_omissions(value, defaults, edit rng))
    :choice(key, branches) => :choice(key, branches.map(branch => Branch {
      ..branch,
      entries: entries_left(branch.entries, defaults, edit rng),
    }))
  })
}

pub fn write_defaults(defaults: [Default], edit rng: Rng) -> Text {
  write_object(
    defaults.map(default => "{json.quote(default.name)}: {write(default.value, edit rng)}"),
    edit rng,
  )
}

// What a run counts as having, by name. A list or an object is emptied, as its parts have names
// too.
pub fn counts_as(run: Sketch, defaults: [Default]) -> Map<Text, Sketch> {
  written = parameters_of(run)
  var counted = written
  for default in defaults {
    if written.has(default.name) or not applies(default, written) { continue }
    for name in default.way { counted[name] = written.get(name) else :object([]) }
    counted[default.name] = default.value
    for name, part in parameters_of(default.value, default.name) { counted[name] = part }
  }

  for _, edit value in counted {
    if value is :list(_) { value = :list([]) } else if value is :object(_) { value = :object([]) }
  }

  counted
}

fn applies(default: Default, written: Map<Text, Sketch>) -> Bool {
  for index, name in default.way {
    if written.has(name) { continue }
    if is_item(name) { return false }
    if index > 0 and written.get(default.way[index - 1]) is some(:atom(_) | :list(_)) {
      return false
    }
  }

  true
}
