// When a runs.csv that's already in the folder is replaced, and when it's refused.
import csv
import json
import random
import sim
import server/scenarios { read_file, remove_file, run_command, write_file }
import ../sketches
import ./harness {
  Listed, expect_refusal, expect_sweep, refused, run_file, sweep, with_tool, write_entries,
  write_list, write_with_defaults,
}

with scenarios

// Runs 1 and 2 have two angles, and the settings add a third.
fn write_grown_angles(saved_table: Str) {
  write_list([`{"angle": 0}`, `{"angle": 45}`])
  write_file("in", `{"angle": {"$vary": [0, 45, 90]}}`)
  write_file("out/runs.csv", saved_table)
}

fn added(what: Str) -> Text { "out/runs.csv: {what}, so move this file away" }

fn added_column(heading: Str) -> Text {
  added("the heading {json.quote(heading)} isn't a parameter of any listed run")
}

test "someone else's runs.csv is left alone" {
  with_tool(() => {
    write_file("out/runs.csv", "my notes")
    expect run_command("small out/")
      == refused("out/runs.csv: this isn't sweep's table, so move it away")
    expect read_file("out/runs.csv") == "my notes" and read_file("out/runs.json") is none
  })
}

test "a column of results isn't erased" {
  with_tool(() => {
    write_grown_angles(
      "run,file,batch,in_study,angle,result\n"
        + "1,run-0001.json,1,yes,0,merger\n2,run-0002.json,1,yes,45,flyby\n"
    )
    expect_refusal(added_column("result"))
  })
}

test "a result with no heading isn't erased" {
  with_tool(() => {
    write_grown_angles(
      "run,file,batch,in_study,angle\n1,run-0001.json,1,yes,0\n2,run-0002.json,1,yes,45,flyby\n"
    )
    expect_refusal(added("the row on line 3 has more cells than there are headings"))
  })
}

test "a heading that only starts like the table's own, or can't all be seen, is named" {
  with_tool(() => {
    write_grown_angles("run,file,batch,in_study_notes,angle\n")
    expect_refusal(added_column("in_study_notes"))
    write_grown_angles("run,file,batch,in_study,angle\u{200b}\n")
    expect_refusal(added(`the heading "angle\u200b" isn't a parameter of any listed run`))
  })
}

test "a repeated heading is refused, even if a spreadsheet has put one in quotes" {
  with_tool(() => {
    write_grown_angles(
      "\u{feff}run,file,batch,in_study,angle,\"angle\"\r\n1,run-0001.json,1,yes,0,12\r\n"
    )
    expect_refusal(added(`the heading "angle" appears more than once`))
  })
}

test "a table's other refusals come before an added column's" {
  with_tool(() => {
    write_grown_angles("run,file,batch,in_study,result\n3,run-0003.json,1,yes,merger\n")
    expect_refusal(
      "out/runs.csv: run 3 isn't in the list, so restore the latest runs.json, or move this file away"
    )
    write_grown_angles("run,file,batch,in_study,result\ntotal,,,,2\n")
    expect_refusal("out/runs.csv: this isn't sweep's table, so move it away")
  })
}

test "odd line ends and quotes hide no added cell" {
  with_tool(() => {
    rows = ["run,file,batch,in_study,angle", "1,run-0001.json,1,yes,0", "2,run-0002.json,1,yes,"]

    // As in a spreadsheet, CR CR LF leaves a blank line.
    (ending, line) = each(("\n", 3), ("\r", 3), ("\r\r\n", 5))
    write_grown_angles(rows.join(ending) + each(`45,flyby`, `"45,flyby`, `45",fly"by`))
    expect_refusal(added("the row on line {line} has more cells than there are headings"))
  })
}

test "a column that's added while a command is still writing its runs isn't erased" {
  with_tool(() => {
    write_grown_angles("run,file,batch,in_study\n")
    edited = "run,file,batch,in_study,result\n1,run-0001.json,0,yes,merger\n"
    operation = each(1..=80)
    (outcome, was_edited) = sim.pause_at_file_operation(
      operation,
      1m,
      () => run_command("in out"),
      _ => {
        is_writing = run_file(3) is none
        if is_writing { write_file("out/runs.csv", edited) }
        is_writing
      },
    )

    if operation == 80 { expect was_edited != true }  // So no operation was left out.
    if was_edited != true { return }
    expect outcome == refused(added_column("result")) and read_file("out/runs.csv") == edited
    remove_file("out/runs.csv")
    expect_sweep("file           angle\nrun-0003.json  90\n", "3 runs: 1 new, 2 earlier")
  })
}

test "every table that the command wrote still opens, however out of date" (seed: u64) {
  set_time_limit(120s)
  var rng = random.new(seed)
  whole = sketches.draw(edit rng, most_runs: 8)
  declared = sketches.draw_defaults(edit rng, sketches.combinations(whole))
  with_tool(() => {
    var written = List<Text>()
    for step in 0..3 {
      version = if step == 2 { whole } else { sketches.draw_omissions(whole, declared, edit rng) }
      write_file("in", sketches.source_of(version, edit rng, [], declared.first_items(step)))
      outcome = run_command("in out")
      if outcome.stderr.starts_with("sweep: in: $defaults: ") { continue }
      expect outcome.exit_code == 0

      written.push(read_file("out/runs.csv") else "")
      for saved in written {
        write_file("out/runs.csv", saved)
        sweep("-n in out")
      }
    }
  })
}

test "a table opens whatever its parameters are called" (key: Text) {
  with_tool(() => {
    name = json.quote(key.replace("$", "_"))  // A key that starts with $ is a mark.
    write_file("in", "\{{name}: \{\"$vary\": [1, \{{name}: 2}]}}")
    sweep("in out")
    sweep("in out")
  })
}

test "an older table opens after a spreadsheet has saved it, and gets the cell that it lacked" {
  with_tool(() => {
    write_file(
      "out/runs.json",
      `
        {"defaults": {"gas.fraction": 0}, "runs": [
          {"number": 1, "batch": 1, "settings": {"gas": null, "run": 1, "x,y": "a,b"}},
          {"number": 2, "batch": 1, "settings": {"run": 2, "x,y": 2}}
        ]}
        `,
    )
    write_file(
      "out/runs.csv",
      "\u{feff}run,file,batch,in_study,gas,gas.fraction,.run,\"x,y\"\r\n"
        + "1,run-0001.json,1,yes,null,,1,\"a,b\"\r\n2,run-0002.json,1,yes,,0,2,2\r\n",
    )
    write_with_defaults(`"gas.fraction": 0`, `"run": 3, "x,y": 2`)
    expect_sweep(
      "file           gas    gas.fraction  .run  x,y\nrun-0003.json  \{...}  0             3     2\n",
      "1 run: 1 new, 0 earlier",
    )
    expect (read_file("out/runs.csv") else "").lines()[2] == `2,run-0002.json,1,no,{...},0,2,2`
  })
}

// What can give a folder a parameter. The settings' own runs and defaults aren't in it yet.
type Origin = first_run | second_run | recorded_default | nothing

table Heading | text: Str     | origin: Origin {
  constant    | "steps"       | :first_run
  object      | "disk"        | :first_run
  item        | "disk.at[0]"  | :first_run
  with_comma  | "x,y"         | :second_run
  with_quotes | `["H.alpha"]` | :second_run
  dotted      | ".batch"      | :second_run
  default     | "gas.share"   | :recorded_default
  on_the_way  | "gas"         | :recorded_default
  own_again   | "batch"       | :nothing
  stray_dot   | ".steps"      | :nothing
  capital     | "Steps"       | :nothing
  past_end    | "disk.at[1]"  | :nothing
  unlisted    | "spin"        | :nothing
  blank       | ""            | :nothing
}

data EditedTable {
  has_second_run: Bool,
  has_default: Bool,
  headings: FewHeadings,
  // Each row has this many more cells than there are headings.
  surpluses: [Surplus; 2],
  cell: EditedCell,
  is_from_spreadsheet: Bool,
}

type FewHeadings = List<Heading> where it.size <= 3
type Surplus = Int where -1 <= it <= 1

table EditedCell | text: Str {
  empty          | ""
  word           | "merger"
  quoted         | `"a, ""b"", c"`
  inches         | `5"`
  unclosed       | `"a`
}

fn EditedTable.write(self) {
  defaults = if @has_default { `"gas.share": 0` } else { "" }
  first = `{"steps": 1, "disk": {"at": [0]}}`
  second = if @has_second_run { `{"x,y": 1, "H.alpha": 1, "batch": 1, "steps": 1}` } else { `{}` }
  runs = [Listed { number: 1, settings: first }, Listed { number: 2, settings: second }]
  write_entries(runs, defaults)
  write_with_defaults(`"spin": 0, ` + defaults, `"spin": 1`)

  var saved: Text = if @is_from_spreadsheet { "\u{feff}" } else { "" }
  ending: csv.LineEnding = if @is_from_spreadsheet { :crlf } else { :lf }
  own: List<Text> = ["run", "file", "batch", "in_study"]
  csv.add_exact_row(edit saved, own + @headings.map(heading => "{heading.text}"), ',', ending)
  for index, surplus in @surpluses {
    saved.add("{index + 1}{",0".repeat(2 + @headings.size + surplus)},{@cell.text}{ending.text()}")
  }

  write_file("out/runs.csv", saved)
}

fn EditedTable.modeled_refusal(self) -> Text? {
  for heading in @headings {
    is_known = match heading.origin {
      :first_run => true
      :second_run => @has_second_run
      :recorded_default => @has_default
      :nothing => false
    }

    if heading is :own_again or @headings.count(other => other == heading) > 1 {
      return added("the heading {json.quote(heading.text)} appears more than once")
    }

    if not is_known { return added_column(heading.text) }
  }

  added("the row on line {2 + (try @surpluses.find(1))} has more cells than there are headings")
}

test "a table is overwritten exactly when nothing is outside its own columns" (
  edited: EditedTable,
) {
  with_tool(() => {
    edited.write()
    if edited.modeled_refusal() is some(message) {
      expect_refusal(message)
      remove_file("out/runs.csv")
    }

    write_file("fresh/runs.json", read_file("out/runs.json") else "")
    sweep("in out")
    sweep("in fresh")
    expect read_file("out/runs.csv") == read_file("fresh/runs.csv")
  })
}
