import random
import ./helpers { declaring, wanting }
import ./sketches { Sketch }
import ./values

// Numbers these runs in order, and then declares the defaults.
fn list_of(sources: [Text], declared: Str = `{}`) -> RunList {
  var list = RunList.new()
  list.add_new(wanting(sources))
  list.with_defaults(declaring(declared), [])
}

fn table_of(sources: [Text]) -> Table { Table(list_of(sources), wanting(sources)) }

fn excerpt_of(sources: [Text]) -> Text { table_of(sources).excerpt(list_of(sources).runs.values()) }

// The parameters' headings, and then their cells in each row.
fn parameter_rows(list: RunList, digits: Digits? = none) -> List<List<Text>> {
  csv.rows(Table(list, Map(), digits).csv(), ',').map(row => copy row[4..])
}

test "only what differs gets a column, and equal values look the same" {
  expect table_of([
    `{"steps": 10, "at": [0, 1.0], "disk": {"model": "thin"}}`,
    `{"steps": 1e1, "at": [0, 1], "disk": {"model": "thick", "height": 2}}`,
    `{"steps": 10, "at": [0, 5], "disk": {"model": "thin"}}`,
  ]).csv() == """
    run,file,batch,in_study,at[1],disk.height,disk.model
    1,run-0001.json,1,yes,1.0,,thin
    2,run-0002.json,1,yes,1.0,2,thick
    3,run-0003.json,1,yes,5,,thin

    """
}

test "a constant that changes tells the new runs from the earlier ones" {
  var list = RunList.new()
  list.add_new(wanting([`{"batch": 10}`]))
  wanted = wanting([`{"batch": 20}`])
  list.add_new(wanted)
  differences = Table(list, wanted)
  expect differences.csv()
    == "run,file,batch,in_study,.batch\n1,run-0001.json,1,no,10\n2,run-0002.json,2,yes,20\n"
  expect differences.excerpt(list.due(wanted)) == "file           .batch\nrun-0002.json  20\n"
}

fn has_distinct_rows(sources: [Text]) -> Bool {
  rows = csv.rows(table_of(sources).csv(), ',')
  Set.of(rows[0]).size == rows[0].size
    and Set.of(rows[1..].map(row => copy row[4..])).size == wanting(sources).size
}

const lookalikes: List<Text> = [
  `{}`,
  `{"a": ""}`,
  `{"a": " "}`,
  `{"a": null}`,
  `{"a": "null"}`,
  `{"a": 1}`,
  `{"a": "1"}`,
  `{"a": true}`,
  `{"a": "true"}`,
  `{"a": []}`,
  `{"a": "[]"}`,
  `{"a": {}}`,
  `{"a": [1]}`,
  `{"a[0]": 1}`,
  `{"a": {"0": 1}}`,
  `{"a.0": 1}`,
  `{"a": "x"}`,
  `{"a": "\"x\""}`,
  `{"a": "x,\n"}`,
  `{"": {"a": 1}}`,
]

test "runs that look alike get different rows" {
  expect has_distinct_rows([each(lookalikes), each(lookalikes)])
}

test "any different runs get different rows" (samples: List<json.Sample>) {
  expect has_distinct_rows(samples.map(sample => `{"a":` + sample.tree().json() + `}`))
}

test "a character that can't be seen is printed as its escape" {
  printed = excerpt_of([`{"name": "NGC 4038"}`, `{"name": "NGC 4038\u200e"}`])
  expect printed.lines()[1..] == [`run-0001.json  "NGC 4038"`, `run-0002.json  "NGC 4038\u200e"`]
}

// Characters that a terminal doesn't show, or shows as a plain space, and then some that it does.
const hidden = "\t\u{7f}\u{85}\u{a0}\u{ad}\u{61c}\u{200b}\u{200f}\u{2028}\u{202e}\u{fe0f}\u{e0041}"
const visible = `é☉😀\" `

test "a printed string can all be seen, and reads back as its run's" (picks: List<u8>) {
  choices = (hidden + visible).char_list()
  text = " " + picks.map(pick => "{choices[Int(pick) % choices.size]}").join("")
  printed = excerpt_of(["\{{json.quote(text)}: {json.quote(text)}}", `{}`])
  expect printed.chars.all(char => char is ' '..='~' | '\n' or visible.char_list().has(char))
  expect json.unquote(printed.lines()[1].trim_prefix("run-0001.json  ")) == text
  expect visible.char_list().all(char => printed.contains("{char}") or not text.contains("{char}"))
}

// How a value is written, how its cell shows it, and a number that equal values share.
table Sample | source: Str | cell: Str  | value: Int {
  sun        | "1.989e30"  | "1.989e30" | 0
  sun_again  | "1989E+27"  | "1989E+27" | 0
  step       | "0.000125"  | "0.000125" | 1
  step_again | "1.25e-4"   | "1.25e-4"  | 1
  word       | `"thin"`    | "thin"     | 2
  phrase     | `"a, b"`    | `"a, b"`   | 3
  null_word  | `"null"`    | `"null"`   | 4
  null       | "null"      | "null"     | 5
  empty_list | "[]"        | "[]"       | 6
}

// A run has a sample at any of the places that these headings name.
data Drawn { samples: [Sample?; 4], is_wanted: Bool }
const drawn_headings: List<Text> = [`["x.y"]`, "at[1]", "disk.mass", ".run"]

fn Drawn.source(self) -> Text {
  patterns = [`"x.y": VALUE`, `"at": [0, VALUE]`, `"disk": {"mass": VALUE}`, `"run": VALUE`]
  var members: List<Text> = [`"steps": 10`]
  for index, pattern in patterns {
    if @samples[index] is some(sample) { members.push(pattern.replace("VALUE", sample.source)) }
  }

  `{` + members.reversed().join(", ") + `}`
}

// Each column that the table should have, as its heading and then its cells.
fn modeled_columns(runs: [Drawn]) -> List<List<Text>> {
  var columns = List<List<Text>>()
  for index, heading in drawn_headings {
    // A list's first item comes and goes with its second.
    if heading == "at[1]" {
      columns.push(["at[0]"] + runs.map(run => if run.samples[index] is none { "" } else { "0" }))
    }

    samples = runs.map(run => run.samples[index])
    columns.push([heading] + samples.map(sample => first_spelling(sample, samples)))
  }

  columns.filter(column => Set.of(column[1..]).size > 1)
}

fn first_spelling(sample: Sample?, column: [Sample?]) -> Text {
  first = column.first_where(other => other?.value == sample?.value) else panic("it's there")
  first?.cell else ""
}

test "each cell holds its own run's value, and each row its run's number" (drawn: List<Drawn>) {
  var runs = List<Drawn>(), seen = Set<List<Int?>>(), list = RunList.new()
  for run in drawn {
    key = run.samples.map(sample => sample?.value)
    if not seen.has(key) { runs.push(run) }
    seen.add(key)
    list.add_new(wanting([run.source()]))
  }

  wanted = wanting(runs.filter(run => run.is_wanted).map(run => run.source()))
  differences = Table(list, wanted)
  columns = modeled_columns(runs)
  headings = columns.map(column => column[0])
  var rows: List<List<Text>> = [["run", "file", "batch", "in_study"] + headings]
  var shown: List<List<Text>> = [["file"] + headings]
  for index, run in runs {
    number = index + 1
    file = "run-{number.zero_pad(4)}.json"
    cells = columns.map(column => column[number])
    rows.push(["{number}", file, "{number}", if run.is_wanted { "yes" } else { "no" }] + cells)
    if run.is_wanted { shown.push([file] + cells) }
  }

  expect csv.rows(differences.csv(), ',') == rows
  expect differences.excerpt(list.due(wanted))
    == if shown.size == 1 { "" } else { unicode.format_table(shown, []) }
}

test "a run shows the defaults that it counts as having, and only what differs gets a column" {
  sources: List<Text> = [
    `{"a": 1}`,
    `{"a": 2, "gas": {}, "steps": 1e1}`,
    `{"a": 3, "gas": {"share": 0}, "at": [0, 2]}`,
    `{"a": 4, "gas": null}`,
  ]
  list = list_of(sources, `{"at": [0, 1], "gas.share": 0.0, "steps": 10}`)
  expect parameter_rows(list).map(row => row.join(","))
    == ["a,at[1],gas,gas.share", `1,1,{...},0.0`, `2,1,{...},0.0`, `3,2,{...},0.0`, "4,1,null,"]
}

// The parameters' cells in each row of the rounded table.
fn rounded_cells(sources: [Text], digits: Digits) -> List<List<Text>> {
  copy parameter_rows(list_of(sources), digits)[1..]
}

// Each run is written as a list of its values.
fn rounded_rows(runs: [Str], digits: Digits) -> List<Text> {
  rounded_cells(runs.map(run => "\{\"a\": [{run}]}"), digits).map(row => row.join(" "))
}

test "only numbers are rounded" {
  expect rounded_rows([`"0.123456"`, `"v1.2345"`, `"NaN"`, `"Infinity"`, "null", "[]", "1.25"], 2)
    == [`"0.123456"`, "v1.2345", "NaN", "Infinity", "null", "[]", "1.3"]
}

test "rows that rounding would make alike keep in full just the numbers on which they differ" {
  expect rounded_rows(["0.1231, 45.678", "0.1232, 45.678", "0.5678, 45.678", "0.1231, 1"], 3)
    == ["0.1231 45.7", "0.1232 45.7", "0.568 45.7", "0.123 1"]
}

test "a column stays, and is rounded, if its numbers become equal but the rows don't" {
  expect rounded_rows(["0.1231, 1", "0.1232, 2", "0.1233"], 3) == ["0.123 1", "0.123 2", "0.123 "]
}

test "rows aren't told apart by two spellings of one value" {
  expect rounded_rows(["0.30", "0.30000000000000004", "200000000000", "200000000001"], 3)
    == ["0.30", "0.30000000000000004", "200000000000", "200000000001"]
}

test "rounding changes nothing in a table without numbers to round" {
  sources: List<Text> = [each(lookalikes), each(lookalikes)]
  expect rounded_cells(sources, 1) == parameter_rows(list_of(sources))[1..]
}

// A value, how it's shown in full and at two digits, and a number that's shared by those which are
// equal at two digits.
table Near | source: Str | rounded: Str | class: Int {
  short    | "0.30"      | "0.30"       | 0
  above    | "0.301"     | "0.3"        | 0
  below    | "0.295"     | "0.3"        | 0
  next     | "0.305"     | "0.31"       | 1
  negative | "-0.301"    | "-0.3"       | 2
  quoted   | `"0.301"`   | `"0.301"`    | 3
  missing  | ""          | ""           | 4
}

fn near_source(run: [Near]) -> Text {
  var members = List<Text>()
  for index, near in run {
    if near is not :missing { members.push("\"p{index}\": {near.source}") }
  }

  "\{{members.join(", ")}}"
}

test "a cell is in full just if it differs from a row that rounding would make alike" (
  drawn: List<[Near; 3]>,
) {
  runs = Set.of(drawn).keys()
  columns = [0, 1, 2].filter(at => runs.any(run => run[at] != runs[0][at]))
  rows = rounded_cells(runs.map(run => near_source(run)), 2)
  expect rows == runs.map(run => {
    alike = runs.filter(other => other.map(near => near.class) == run.map(near => near.class))
    columns.map(at => {
      is_in_full = alike.any(other => other[at] != run[at])
      "{if is_in_full { run[at].source } else { run[at].rounded }}"
    })
  })
}

fn value_of_cell(cell: Str) -> Identity? {
  if cell.is_empty() { none } else { identities.identity(values.parse(cell)) }
}

// The numbers are close together, so that many of them round to the same.
type Close = Int where 940 <= it <= 1060

test "however few the digits, no two rows have equal values" (drawn: List<(Close, Close)>) {
  sources = drawn.map(((mass, gas)) => "\{\"mass\": {mass}e8, \"gas\": {gas}e-4}")
  for digits in 1..=4 {
    rows = rounded_cells(sources, digits).map(row => row.map(cell => value_of_cell(cell)))
    expect Set.of(rows).size == Set.of(drawn).size
  }
}

// What a run has at a path, going by all that it counts as having.
type Holding = nothing | whole(Sketch) | abbreviated(Text)

fn holding_at(path: Str, counted: Map<Text, Sketch>) -> Holding {
  value = counted.get(path) else return :nothing
  if not counted.any((other, _) => other.starts_with("{path}.") or other.starts_with("{path}[")) {
    return :whole(value)
  }

  :abbreviated(if value is :list(_) { "[...]" } else { `{...}` })
}

test "a cell is empty exactly when its run lacks that parameter, even by default" (
  seed: u64,
  digits: Digits?,
) {
  var rng = random.new(seed)
  combinations = sketches.combinations(sketches.draw(edit rng, most_runs: 12))
  declared = sketches.draw_defaults(edit rng, combinations)
  var sources = List<Text>(), runs = List<Map<Text, Sketch>>()
  for combination in combinations {
    run = sketches.draw_omissions(combination, declared, edit rng)
    counted = sketches.counts_as(run, declared)
    if runs.has(counted) { continue }
    runs.push(counted)
    sources.push(sketches.source_of(run, edit rng))
  }

  rows = parameter_rows(list_of(sources, sketches.write_defaults(declared, edit rng)), digits)
  expect rows[0] == Set.of(runs.flat_map(run => run.keys())).keys().sorted().filter(path => {
    holdings = runs.map(run => holding_at(path, run))
    holdings.any(one => one is :whole(_)) and holdings.any(one => one != holdings[0])
  })

  for index, run in runs {
    for at, cell in rows[index + 1] {
      match holding_at(rows[0][at], run) {
        :nothing => { expect cell == "" }
        :abbreviated(text) => { expect cell == text }
        :whole(_) => { expect cell != "" and not cell.contains("...") }
      }
    }
  }
}
