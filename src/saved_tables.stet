// Inspects a saved runs.csv for anything that would be lost if it were replaced.
import csv
import ./run_lists { Number, RunList }
import ./tables { heading_of, own_headings }

pub type Objection =
  | not_a_table
  | unlisted_run(Number)
  | repeated_heading(Text)
  | unknown_heading(Text)
  | long_row(line: Int)

type SavedTable {
  numbers: List<Number>,
  headings: List<Text>,
  // The first line, counting from 1, that has more cells than there are headings.
  long_line: Int?,
}

// Returns none if the text has nothing more than a table of this list could have had.
pub fn first_objection(source: Str, list: RunList) -> Objection? {
  saved = parse(source) else return :not_a_table
  listed = list.numbers()
  if saved.numbers.filter(number => not listed.has(number)).max() is some(lost) {
    return :unlisted_run(lost)
  }

  if objection_to_headings(saved.headings, list) is some(objection) { return objection }
  :long_row(try saved.long_line)
}

// Returns none unless the text starts with the table's own headings, and each row with a number.
fn parse(source: Str) -> SavedTable? {
  text = source.trim_prefix("\u{feff}")
  if not text.starts_with(own_headings.join(",")) { return none }

  // Each row is one line, since line breaks are escaped in names and values.
  var numbers = List<Number>()
  for line in text.lines()[1..] { numbers.push(try Number.of(try line.cut(',').0.to_int())) }

  // The cells are counted as a spreadsheet would count them, so here a lone CR ends a row too.
  repaired = csv.repair(text, ',', csv.Leniency { quotes: :allow_stray, allow_lone_cr: true })
  lines = repaired.lines()
  headings = cells_in(lines[0])
  long_line = lines.find_where(line => has_more_cells(line, headings.size)).map(at => at + 1)
  SavedTable { numbers, headings, long_line }
}

fn has_more_cells(line: Str, limit: Size) -> Bool {
  // Most rows have too few commas to need parsing.
  line.count(",") >= limit and cells_in(line).size > limit
}

// If an edit has broken the line's quotes, every comma counts, so that no cell can be overlooked.
fn cells_in(line: Str) -> List<Text> {
  rows = csv.rows(line, ',') catch csv.ParseError(_) {
    return line.split(',').map(cell => "{cell}")
  }

  rows.flat_map(row => row)
}

fn objection_to_headings(headings: [Text], list: RunList) -> Objection? {
  var unknown = Set.of(headings).difference(Set.of(own_headings))
  for _, run in list.runs {
    if unknown.is_empty() { break }
    tables.for_each_parameter(run, list.defaults, (place, _) => {
      unknown.swap_remove(heading_of(place.name))
    })
  }

  var counts = Map<Text, Int>()
  for heading in headings { counts.increment(heading) }
  for index, heading in headings {
    if own_headings.get(index) == heading { continue }
    if counts[heading] > 1 { return :repeated_heading(heading) }
    if unknown.has(heading) { return :unknown_heading(heading) }
  }

  none
}
