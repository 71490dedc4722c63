// Files that are spoiled, and folders that don't agree with their list of runs.
import server/scenarios { read_file, remove_file, run_command, write_file }
import ../run_lists
import ./harness {
  Listed, expect_refusal, folder_contents, refused, run_file, sweep, with_tool, write_entries,
}

with scenarios

test "a file that isn't UTF-8 is one that needs correcting" {
  with_tool(() => {
    name = each("small", "out/runs.json")
    latin1_degree: List<u8> = [0xb0]
    write_file(name, concat(["// 45", latin1_degree, "\n\{}"]))
    expect run_command("small out") == refused("{name}: must be saved as UTF-8")
  })
}

test "whatever bytes spoil a file, it's named and the exit code is 1" (damage: List<u8>) {
  with_tool(() => {
    write_entries([Listed { number: 1, is_pending: true, settings: `{"mass": 1, "steps": 1}` }])
    name = each("small", "out/runs.json", "out/runs.csv", "out/run-0001.json")
    write_file(name, concat(["?", damage]))
    outcome = run_command("small out")
    expect outcome.exit_code == 1 and outcome.stderr.starts_with("sweep: {name}: ")
  })
}

test "a fraction or an unclosed comment in the settings is a syntax error" {
  with_tool(() => {
    write_file("in", `{"mass_ratio": {"$vary": [1, 1/3]}}` + "\n")
    expect_refusal("in: must be JSON, but has a syntax error at byte 30")
    write_file("in", "\{ // a 1/3 merger\n\"path\": \"ic/a\",\n\"a\": 1, /* \"b\": 2}\n")
    expect_refusal("in: must be JSON, but has a syntax error at line 3, column 9")
  })
}

test "a comment in the list of runs is refused as a comment" {
  with_tool(() => {
    write_file("out/runs.json", `{"runs": [] /* none yet */}`)
    expect run_command("small out") == refused(
      "out/runs.json: must be JSON, which doesn't allow comments, but has a '/' at byte 12"
    )
  })
}

test "a list that repeats a number, or has none left, is the file to correct" {
  with_tool(() => {
    write_file("in", `{"angle": {"$vary": [0, 45, 90]}}`)
    first = Listed { number: 1, batch: 1, settings: `{"angle": 0}` }
    write_entries([first, Listed { ..first, settings: `{"angle": 45}` }])
    expect_refusal("out/runs.json: run 1 is listed twice")
    write_entries([Listed { ..first, number: Int.max_value() }])
    expect_refusal("out/runs.json: there's no number left after 9223372036854775807")
  })
}

test "a list that's lost or out of date doesn't lead to numbers being used again" {
  with_tool(() => {
    sweep("small out")
    older = read_file("out/runs.json") else ""
    sweep("grown out")
    if each(true, false) {
      write_file("out/runs.json", older)
    } else {
      remove_file("out/runs.json")
    }

    advice = "isn't in the list, so restore the latest runs.json, or move this file away"
    for number in 1..=3 { remove_file("out/run-000{number}.json") }
    expect run_command("other out") == refused("out/run-0004.json: this run {advice}")
    remove_file("out/run-0004.json")
    expect run_command("other out") == refused("out/runs.csv: run 4 {advice}")
    expect run_file(1) is none and run_file(3) is none
  })
}

test "a run that has dropped out of the list doesn't get a second number" {
  with_tool(() => {
    sweep("small out")
    write_entries([Listed { number: 2, settings: `{"mass": 2, "steps": 1}` }])

    advice = "isn't in the list, so restore the latest runs.json, or move this file away"
    expect run_command("small out") == refused("out/run-0001.json: this run {advice}")
    remove_file("out/run-0001.json")
    expect run_command("small out") == refused("out/runs.csv: run 1 {advice}")
    expect run_file(3) is none
  })
}

// Where a folder has a record of one run.
data Records { in_list: Bool, as_file: Bool, in_table: Bool }

test "a folder is accepted exactly when its list has each run with a file or a row" (
  runs: [Records; 3],
  first_number: u8,
  is_dry_run: Bool,
) {
  with_tool(() => {
    var entries = List<Listed>(), rows = "run,file,batch,in_study\n"
    for index, records in runs {
      number = first_number + 2 * index
      (file, settings) = (run_lists.file_name(number), "\{\"seed\": {number}}")
      if records.in_list { entries.push(Listed { number, settings }) }
      if records.as_file { write_file("out/{file}", settings) }
      if records.in_table { rows.add("{number},{file},0,no\n") }
    }

    if not entries.is_empty() { write_entries(entries) }
    if runs.any(records => records.in_table) { write_file("out/runs.csv", rows) }
    before = folder_contents()

    is_whole = runs.all(records => records.in_list or not (records.as_file or records.in_table))
    outcome = run_command(if is_dry_run { "-n small out" } else { "small out" })
    expect outcome.exit_code == if is_whole { 0 } else { 1 }
    expect is_whole or folder_contents() == before
  })
}

test "a pending run accepts only a file with its own values" {
  with_tool(() => {
    write_entries([Listed { number: 7, is_pending: true, settings: `{"mass": 2, "steps": 1}` }])
    not_text: List<u8> = [0xff]
    write_file(
      "out/run-0007.json",
      each(`{"mass": 9, "steps": 1}`.bytes, "notes".bytes, not_text[..]),
    )
    expect run_command("small out")
      == refused("out/run-0007.json: this isn't run 7's file, so move it away")

    write_file("out/run-0007.json", `{"steps": 1, "mass": 2.0}`)
    expect run_command("small out").stdout
      == "file           mass\nrun-0007.json  2\nrun-0008.json  1\n"
    expect run_file(7) == `{"steps": 1, "mass": 2.0}`
  })
}
