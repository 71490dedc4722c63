// Writes a table out, as runs.csv or for a terminal.
part of tables

pub const own_headings: List<Text> = ["run", "file", "batch", "in_study"]

// No place's name starts with a dot, so one sets a parameter apart from the table's own columns.
pub fn heading_of(name: Text) -> Text {
  if own_headings.has(name) { ".{name}" } else { name }
}

pub fn Table.csv(self) -> Text {
  var output = ""
  csv.add_exact_row(edit output, own_headings + @headings(), ',', :lf)
  for index, row in @rows {
    in_study = if row.is_wanted { "yes" } else { "no" }
    own: List<Text> = ["{row.number}", file_name(row.number), "{row.batch}", in_study]
    csv.add_exact_row(edit output, own + @cells(index), ',', :lf)
  }

  output
}

// Lays out the rows of these runs for a terminal.
pub fn Table.excerpt(self, runs: [Run]) -> Text {
  if runs.is_empty() { return "" }
  numbers = Set.of(runs.map(run => run.number))
  var lines: List<List<Text>> = [["file"] + @headings()]
  for index, row in @rows {
    if numbers.has(row.number) { lines.push([file_name(row.number)] + @cells(index)) }
  }

  unicode.format_table(lines.map(line => line.map(cell => escape_hidden(cell))), [])
}

fn Table.headings(self) -> List<Text> { @columns.map(column => heading_of(column.name)) }

fn Table.cells(self, row: Size) -> List<Text> { @columns.map(column => column.text_at(row)) }

fn Column.text_at(self, row: Size) -> Text {
  position = @cells[row] else return ""
  if @rounded is some(rounded)
      and rounded.applies_to_row[row]
      and rounded.numbers[position] is some(shorter) {
    return shorter.source
  }

  match @entries[position] {
    :number(number) => number.source
    :other_value(text) => text
    :container(container) => container.abbreviation
  }
}
