// The table of what distinguishes each run from the others.
import csv
import json { Tree }
import unicode
import ./defaults { Defaults }
import ./identities { Identity }
import ./places { Place }
import ./rounding { Digits }
import ./run_lists { Run, RunList, file_name }
import ./terminal_text { escape_hidden }

part table_layout, table_rounding

// A row for each run in the list, and a column for each parameter on which some two of them differ.
pub type Table { rows: List<Row>, columns: List<Column> }

type Row { number: run_lists.Number, batch: Int, is_wanted: Bool }

type Column {
  name: Text,
  // Each distinct value as it was first spelled, so that equal values look the same. Any
  // abbreviations come after those, and then rounding adds the shorter spellings.
  spellings: List<Text> = [],
  positions: Map<Identity, Size> = Map(),
  // Each row's position in `spellings`, or none if its run doesn't have this parameter.
  cells: List<Size?>,
}

pub fn Table.new(list: RunList, wanted: Map<Identity, Text>) -> Table {
  var rows = List<Row>(), columns = Map<Text, Column>(), containers = Set<Text>()
  for identity, run in list.runs {
    for_each_parameter(run, list.defaults, (place, value) => {
      if abbreviation(value) is not none {
        containers.add(place.name)
        return
      }

      edit column = columns.get_or_insert_by(place.name, () => Column {
        name: place.name,
        cells: List.filled(list.runs.size, none),
      })

      column.set(rows.size, value)
    })

    rows.push(Row { number: run.number, batch: run.batch, is_wanted: wanted.has(identity) })
  }

  // Few studies need this second pass, which saves giving every list and object a column.
  if columns.any((name, _) => containers.has(name)) { add_abbreviations(edit columns, list) }

  Table {
    rows,
    columns: columns.values()
      .filter(column => column.varies())
      .sorted_by(column => column.name[..]),
  }
}

// A nonempty list or object makes no column, but has a cell if another run's value has made one.
fn add_abbreviations(edit columns: Map<Text, Column>, list: RunList) {
  var row: Size = 0
  for _, run in list.runs {
    for_each_parameter(run, list.defaults, (place, value) => {
      text = abbreviation(value) else return
      if edit columns.get(place.name) is some(column) { column.set_abbreviation(row, text) }
    })

    row += 1
  }
}

// Visits all that the run has, even by default, including the lists and objects that hold the rest.
pub fn for_each_parameter(run: Run, defaults: Defaults, visit: fn(Place, Tree)) {
  for_each_value(defaults.fill_in(run.settings()), Place.top(), visit)
}

fn for_each_value(value: Tree, place: Place, visit: fn(Place, Tree)) {
  if not place.name.is_empty() { visit(place, value) }
  match value {
    :list(items) => for index, item in items { for_each_value(item, place.item(index), visit) }
    :object(fields) => for index, key in fields.names {
      for_each_value(fields.values[index], place.member(key), visit)
    }
    else => {}
  }
}

// Returns none for a value with no others inside it, which is shown whole.
fn abbreviation(value: Tree) -> Text? {
  match value {
    :list(items) if not items.is_empty() => "[...]"
    :object(fields) if not fields.names.is_empty() => `{...}`
    else => none
  }
}

fn Column.set(edit self, row: Size, value: Tree) {
  position = @positions.get_or_insert(identities.identity(value), @spellings.size)
  if position == @spellings.size { @spellings.push(spell(value)) }
  @cells[row] = position
}

fn Column.set_abbreviation(edit self, row: Size, text: Str) {
  position = @spellings.find_last_where(spelling => spelling == text) else @spellings.size
  if position == @spellings.size { @spellings.push(text) }
  @cells[row] = position
}

fn Column.varies(self) -> Bool { @cells.any(cell => cell != @cells[0]) }

// Writes a value as JSON, but leaves the quotes off a word that can't be taken for anything else.
fn spell(value: Tree) -> Text {
  if value is :text(text) and is_plain_word(text) { text } else { value.json() }
}

fn is_plain_word(text: Str) -> Bool {
  text.get(0) is some(first)
    and first.is_letter()
    and text.bytes.all(byte => byte is '!'..='~')
    and text is not "true" | "false" | "null"
}
