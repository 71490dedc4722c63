// The table of what distinguishes each run from the others.
import csv
import json { Tree }
import unicode
import ./defaults { Defaults }
import ./identities { Identity }
import ./places { Place }
import ./rounding { Digits }
import ./run_lists { Run, RunList, file_name }
import ./terminal_text { escape_hidden }

part table_layout, table_rounding

// A row for each run in the list, and a column for each parameter on which some two of them differ.
pub type Table { rows: List<Row>, columns: List<Column> }

type Row { number: run_lists.Number, batch: Int, is_wanted: Bool }

type Column {
  name: Text,
  entries: List<Entry> = [],
  // Each row's position in `entries`, or none if its run doesn't have this parameter.
  cells: List<Size?>,
  rounded: Rounded? = none,
}

// What some run has in a column. Equal values share the entry of the first, so they look the same.
type Entry = number(json.Number) | other_value(Text) | container(Container)

// A nonempty list or object. It makes no column, but has a cell if another run's value makes one.
table Container | abbreviation: Str {
  list          | "[...]"
  object        | `{...}`
}

// A column that's being filled, with the position of each value's entry.
type Draft { column: Column, positions: Map<Identity, Size> = Map() }

pub fn Table.new(list: RunList, wanted: Map<Identity, Text>, digits: Digits? = none) -> Table {
  rows = list.runs.map((identity, run) => Row {
    number: run.number,
    batch: run.batch,
    is_wanted: wanted.has(identity),
  })

  var differences = Table { rows, columns: varying_columns(list) }
  if digits is some(count) { differences.round(count) }
  differences
}

fn varying_columns(list: RunList) -> List<Column> {
  var drafts = Map<Text, Draft>(), containers = Set<Text>(), row: Size = 0
  for _, run in list.runs {
    for_each_parameter(run, list.defaults, (place, value) => {
      if container_of(value) is not none {
        containers.add(place.name)
        return
      }

      drafts.get_or_insert_by(place.name, () => Draft(place.name, list.runs.size)).set(row, value)
    })

    row += 1
  }

  // Few studies need this second pass, which saves giving every list and object a column.
  if drafts.any((name, _) => containers.has(name)) { add_containers(edit drafts, list) }

  var columns = List<Column>()
  for _, draft in drafts {
    if draft.column.varies() { columns.push(draft.column) }
  }

  columns.sort_by(column => column.name[..])
  columns
}

fn add_containers(edit drafts: Map<Text, Draft>, list: RunList) {
  var row: Size = 0
  for _, run in list.runs {
    for_each_parameter(run, list.defaults, (place, value) => {
      container = container_of(value) else return
      if edit drafts.get(place.name) is some(draft) { draft.set_container(row, container) }
    })

    row += 1
  }
}

// Visits all that the run has, even by default, including the lists and objects that hold the rest.
pub fn for_each_parameter(run: Run, defaults: Defaults, visit: fn(Place, Tree)) {
  for_each_value(defaults.fill_in(run.settings()), Place.top(), visit)
}

fn for_each_value(value: Tree, place: Place, visit: fn(Place, Tree)) {
  if not place.name.is_empty() { visit(place, value) }
  match value {
    :list(items) => for index, item in items { for_each_value(item, place.item(index), visit) }
    :object(fields) => for index, key in fields.names {
      for_each_value(fields.values[index], place.member(key), visit)
    }
    else => {}
  }
}

// Returns none for a value with no others inside it, which is shown whole.
fn container_of(value: Tree) -> Container? {
  match value {
    :list(items) if not items.is_empty() => :list
    :object(fields) if not fields.names.is_empty() => :object
    else => none
  }
}

fn Draft.new(name: Str, row_count: Size) -> Draft {
  Draft { column: Column { name, cells: List.filled(row_count, none) } }
}

fn Draft.set(edit self, row: Size, value: Tree) {
  position = @positions.get_or_insert(identities.identity(value), @column.entries.size)
  if position == @column.entries.size { @column.entries.push(entry_for(value)) }
  @column.cells[row] = position
}

fn Draft.set_container(edit self, row: Size, container: Container) {
  entry = Entry.container(container)
  position = @column.entries.find_last_where(other => other == entry) else @column.entries.size
  if position == @column.entries.size { @column.entries.push(entry) }
  @column.cells[row] = position
}

fn Column.varies(self) -> Bool { @cells.any(cell => cell != @cells[0]) }

// A value is shown as JSON, but with no quotes on a word that can't be taken for anything else.
fn entry_for(value: Tree) -> Entry {
  match value {
    :number(number) => :number(number)
    :text(text) if is_plain_word(text) => :other_value(text)
    else => :other_value(value.json())
  }
}

fn is_plain_word(text: Str) -> Bool {
  text.get(0) is some(first)
    and first.is_letter()
    and text.bytes.all(byte => byte is '!'..='~')
    and text is not "true" | "false" | "null"
}
