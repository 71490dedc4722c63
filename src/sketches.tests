// Draws studies, writes them as settings files, and works out their runs with none of sweep's code.
import json { Tree }
import random { Rng }

// Each value's spellings. The numbers come first, from the lowest to the highest.
const atoms: List<List<Text>> = [
  ["-30", "-3e1", "-30.00"],
  ["0", "-0", "0.0e5"],
  ["0.000125", "1.25e-4", "125E-06"],
  ["1", "1.0", "10e-1"],
  ["1.989e30", "1989E+27", "1989000000000000000000000000000.0"],
  ["1.9890000000000000001e30", "19890000000000000001e11"],
  [`"1"`, `"\u0031"`],
  [`"thin"`, `"\u0074hin"`],
  [`"thick"`],
  [`"warped"`],
  ["null"],
  ["true"],
]

const number_count = 6
const first_name = 7  // This atom and the next two are also the names of alternatives.
const link_count = 3

// A run is a sketch with no marks. Entries and branches are in sorted order.
pub type Sketch =
  | atom(Int)
  | list(List<Sketch>)
  | object(List<Entry>)
  | vary(values: List<Sketch>, link: Int?)

pub type Entry = parameter(key: Text, value: Sketch) | choice(key: Text, branches: List<Branch>)
pub data Branch { name: Int, entries: List<Entry> }

fn Entry.key(self) -> Text {
  match self {
    :parameter(key, _) | :choice(key, _) => key
  }
}

// Draws a study that has from 2 to `most_runs` combinations.
pub fn draw(edit rng: Rng, most_runs: Int) -> Sketch {
  loop {
    link_sizes = List.filled_by(link_count, _ => rng.between(1, 4))
    sketch = Sketch.object(draw_entries(edit rng, link_sizes, depth: 3, suffix: ""))
    if outcomes(sketch, most_runs) is some(found) and found.size > 1 { return sketch }
  }
}

fn draw_value(edit rng: Rng, link_sizes: [Int], depth: Int) -> Sketch {
  link = rng.below(link_count)
  match if depth <= 0 { 0 } else { rng.below(7) } {
    0 | 1 => :atom(rng.below(atoms.size))
    2 => :list(draw_values(rng.below(4), edit rng, link_sizes, depth))
    3 => :object(draw_entries(edit rng, link_sizes, depth - 1, suffix: ""))
    4 => :vary(draw_values(rng.between(1, 4), edit rng, link_sizes, depth), none)
    else => :vary(draw_values(link_sizes[link], edit rng, link_sizes, depth), link)
  }
}

fn draw_values(count: Int, edit rng: Rng, link_sizes: [Int], depth: Int) -> List<Sketch> {
  List.filled_by(count, _ => draw_value(edit rng, link_sizes, depth - rng.between(1, 2)))
}

// An alternative's keys end with its choice's key, so they can only repeat those of its siblings.
fn draw_entries(edit rng: Rng, link_sizes: [Int], depth: Int, suffix: Str) -> List<Entry> {
  var entries = List<Entry>()
  for start in ["a", "b", "c.d"] {
    key = "{start}{suffix}"
    if rng.chance(0.3) { continue }
    if depth <= 0 or rng.chance(0.75) {
      entries.push(:parameter(key, draw_value(edit rng, link_sizes, depth)))
      continue
    }

    names = [first_name + 1, first_name, first_name + 2].first_items(rng.between(1, 3))
    entries.push(:choice(key, names.map(name => Branch {
      name,
      entries: draw_entries(edit rng, link_sizes, depth - 1, key),
    })))
  }

  entries
}

// The model multiplies out each part's outcomes, and drops the products whose links disagree.
data Outcome<T> { value: T, positions: List<(Int, Int)> = [] }

// Returns every combination in the order of numbering, with any repeats.
pub fn combinations(sketch: Sketch) -> List<Sketch> {
  found = outcomes(sketch, Int.max_value()) else panic("there's no limit")
  found.map(outcome => outcome.value)
}

// Returns none if there are more than `limit`.
fn outcomes(sketch: Sketch, limit: Int) -> List<Outcome<Sketch>>? {
  var found = List<Outcome<Sketch>>()
  match sketch {
    :atom(_) => found.push(Outcome { value: sketch })
    :list(items) => {
      var lists: List<Outcome<List<Sketch>>> = [Outcome { value: [] }]
      for item in items {
        lists = try product(lists, as_lists(try outcomes(item, limit)), limit)
      }

      for list in lists {
        found.push(Outcome { value: :list(list.value), positions: list.positions })
      }
    }
    :object(entries) => for outcome in try entry_outcomes(entries, limit) {
      sorted = outcome.value.sorted_by(entry => entry.key())
      found.push(Outcome { value: :object(sorted), positions: outcome.positions })
    }
    :vary(values, link) => for position, value in values {
      var inner = try outcomes(value, limit)
      for edit outcome in inner {
        if link is some(name) { outcome.positions.push((name, position)) }
        if is_in_step(outcome.positions) { found.push(outcome) }
      }
    }
  }

  if found.size > limit { none } else { found }
}

fn entry_outcomes(entries: [Entry], limit: Int) -> List<Outcome<List<Entry>>>? {
  var found: List<Outcome<List<Entry>>> = [Outcome { value: [] }]
  for entry in entries {
    var options = List<Outcome<List<Entry>>>()
    match entry {
      :parameter(key, value) => for outcome in try outcomes(value, limit) {
        options.push(Outcome {
          value: [:parameter(key, outcome.value)],
          positions: outcome.positions,
        })
      }
      :choice(key, branches) => for branch in branches {
        named = [Entry.parameter(key, :atom(branch.name))] + branch.entries
        options.append(try entry_outcomes(named, limit))
      }
    }

    found = try product(found, options, limit)
  }

  found
}

fn as_lists(found: [Outcome<Sketch>]) -> List<Outcome<List<Sketch>>> {
  found.map(outcome => Outcome<List<Sketch>> {
    value: [outcome.value],
    positions: outcome.positions,
  })
}

fn product<T: Copy>(
  firsts: [Outcome<List<T>>],
  seconds: [Outcome<List<T>>],
  limit: Int,
) -> List<Outcome<List<T>>>? {
  var found = List<Outcome<List<T>>>()
  for first in firsts {
    for second in seconds {
      positions = first.positions + second.positions
      if is_in_step(positions) {
        found.push(Outcome { value: first.value + second.value, positions })
      }

      if found.size > limit { return none }
    }
  }

  found
}

fn is_in_step(positions: [(Int, Int)]) -> Bool {
  positions.all(first => positions.all(second => first.0 != second.0 or first.1 == second.1))
}

// Writes a settings file, with its keys in any order and its values in any of their spellings.
pub fn source_of(sketch: Sketch, edit rng: Rng) -> Text {
  var source = write(sketch, edit rng)

  // A link needs two lists, and one that has no partner varies by itself anyway.
  for link in 0..link_count {
    mark = "\"$link\": \"link {link}\""
    if source.count(mark) == 1 {
      source = source.replace("{mark}, ", "").replace(", {mark}", "")
    }
  }

  source
}

fn write(sketch: Sketch, edit rng: Rng) -> Text {
  match sketch {
    :atom(atom) => atoms[atom][rng.below(atoms[atom].size)]
    :list(items) => "[{items.map(item => write(item, edit rng)).join(", ")}]"
    :object(entries) => write_object(entries.map(entry => write_entry(entry, edit rng)), edit rng)
    :vary(values, link) => {
      var marks: List<Text> = ["\"$vary\": {write(:list(values), edit rng)}"]
      if link is some(name) { marks.push("\"$link\": \"link {name}\"") }
      write_object(marks, edit rng)
    }
  }
}

fn write_entry(entry: Entry, edit rng: Rng) -> Text {
  "{json.quote(entry.key())}: " + match entry {
    :parameter(_, value) => write(value, edit rng)
    :choice(_, branches) => {
      written = branches.map(branch => {
        "{write(:atom(branch.name), edit rng)}: {write(:object(branch.entries), edit rng)}"
      })

      `{"$choose": ` + write_object(written, edit rng) + `}`
    }
  }
}

fn write_object(take members: List<Text>, edit rng: Rng) -> Text {
  rng.shuffle(edit members)
  `{` + members.join(", ") + `}`
}

// Reads back a run that sweep wrote. Each value has to have one of the spellings above.
pub fn run_in(source: Str) -> Sketch { run_of(Tree.read_json(source) else panic("not JSON")) }

fn run_of(tree: Tree) -> Sketch {
  match tree {
    :list(items) => :list(items.map(item => run_of(item)))
    :object(fields) => :object(
      List
        .filled_by(fields.names.size, index => {
          Entry.parameter(fields.names[index], run_of(fields.values[index]))
        })
        .sorted_by(entry => entry.key())
    )
    else => :atom(atoms.find_where(spellings => spellings.has(tree.json())) else panic("unknown"))
  }
}
