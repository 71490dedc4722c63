// These tests run the real main on a simulated machine.
import csv
import random
import server/scenarios { CommandResult, read_file, run_command, start_command, write_file }
import ./sketches
import ./scenes/harness {
  Listed, expect_sweep, folder_contents, refused, run_file, succeeded, sweep, with_tool,
  write_entries, write_list, write_with_defaults, write_with_rules,
}

with scenarios

const example: [u8] = embed "../examples/collisions.jsonc"

test "README.md's example gives ten runs, and another angle adds five" {
  with_tool(() => {
    write_file("in", example)
    first = run_command("in out")
    expect first.stderr == "10 runs: 10 new, 0 earlier; 8 excluded\n"
    expect first.stdout.lines().last()
      == "run-0010.json  1e12            15.0                           thin        45"

    write_file("in", example.replace("[0, 45]", "[0, 30, 45]"))
    expect run_command("in out").stderr == "15 runs: 5 new, 10 earlier; 12 excluded\n"
    for number in 1..=15 {
      expect (run_file(number) else "").contains(`"angle": 30`) == (number > 10)
    }
  })
}

test "a dry run shows what a real one does, and writes nothing" {
  with_tool(() => {
    if each(true, false) { sweep("small out") }
    before = folder_contents()
    preview = run_command("--dry-run grown out")
    expect folder_contents() == before

    real = run_command("grown out")
    expect preview == CommandResult {
      stdout: real.stdout,
      stderr: "{real.stderr.trim()} (dry run: nothing was written)\n",
    }
  })
}

const models = `"model": {"$choose": {"none": {}, "thick": {}, "thin": {}}}`

test "a misspelled value in $not_in gets a warning" {
  with_tool(() => {
    write_with_rules(
      `"angle": {"$vary": [0, 45]}, ` + models,
      `{"model": {"$not_in": ["thin", "thik"]}}`,
    )
    expect run_command("in out")
      == succeeded(
        "file           angle\nrun-0001.json  0\nrun-0002.json  45\n",
        "2 runs: 2 new, 0 earlier; 4 excluded",
        warnings: [`$exclude[0]: model is never "thik"`],
      )
  })
}

test "a misspelled value in $in gets a warning, in a dry run too" {
  with_tool(() => {
    write_with_rules(`"disk": {` + models + `}`, `{"disk.model": {"$in": ["thin", "thik"]}}`)
    expect run_command("--dry-run in out")
      == succeeded(
        "file           disk.model\nrun-0001.json  none\nrun-0002.json  thick\n",
        "2 runs: 2 new, 0 earlier; 1 excluded (dry run: nothing was written)",
        warnings: [`$exclude[0]: disk.model is never "thik"`],
      )
  })
}

test "a hidden character in a rule's value shows in its warning" {
  with_tool(() => {
    write_with_rules(models, `{"model": {"$in": ["none", "thin\u200e"]}}`)
    expect run_command("in out")
      == succeeded(
        "file           model\nrun-0001.json  thick\nrun-0002.json  thin\n",
        "2 runs: 2 new, 0 earlier; 1 excluded",
        warnings: [`$exclude[0]: model is never "thin\u200e"`],
      )
  })
}

test "a rule's values are compared as runs are, and earlier runs don't count" {
  with_tool(() => {
    write_with_rules(
      `"angle": {"$vary": [0, 30, 45, 90]}`,
      `{"angle": {"$below": 10}}, {"angle": {"$in": [4.5e1, "90"]}}`,
    )
    expect run_command("in out")
      == succeeded(
        "file           angle\nrun-0001.json  30\nrun-0002.json  90\n",
        "2 runs: 2 new, 0 earlier; 2 excluded",
        warnings: [`$exclude[1]: angle is never "90"`],
      )

    write_with_rules(`"angle": {"$vary": [30, 60, 75]}`, `{"angle": {"$in": [75, 9.0e1, 90]}}`)
    expect run_command("in out")
      == succeeded(
        "file           angle\nrun-0003.json  60\n",
        "2 runs: 1 new, 1 earlier; 1 excluded",
        warnings: ["$exclude[0]: angle is never 9.0e1"],
      )
  })
}

test "a plain value gets a warning, even if another parameter has it" {
  with_tool(() => {
    write_with_rules(`"angle": {"$vary": [0, 45]}, "steps": 90`, `{"angle": 90}`)
    expect run_command("in out")
      == succeeded(
        "file           angle\nrun-0001.json  0\nrun-0002.json  45\n",
        "2 runs: 2 new, 0 earlier",
        warnings: ["$exclude[0]: angle is never 90", "$exclude[0] matches no run"],
      )
  })
}

test "a warning changes no run, number or file" {
  with_tool(() => {
    rule = each(`{"model": {"$in": [LIST]}}`, `{"model": {"$not_in": [LIST]}}`)
    write_with_rules(models, rule.replace("LIST", `"thin"`))
    quiet = run_command("in quiet")
    write_with_rules(models, rule.replace("LIST", `"thik", "thin"`))
    expect run_command("in out") == succeeded(quiet.stdout, quiet.stderr.trim(), warnings: [
      `$exclude[0]: model is never "thik"`,
    ])
    expect folder_contents() == folder_contents("quiet")
  })
}

test "each kind of failure has its exit code, and writes nothing" {
  with_tool(() => {
    write_file("in", `{"a": {"$vary": [1, 2], "$link": "x"}, "b": {"$vary": [1], "$link": "x"}}`)
    expect run_command("in out")
      == refused(`in: lists with the link "x" must have equal lengths, but a has 2 and b has 1`)
    expect run_command("small").exit_code == 2
    expect run_command("absent out")
      == CommandResult { exit_code: 3, stderr: "sweep: absent: no such file or folder\n" }
    expect read_file("out/runs.json") is none

    write_file("out/runs.json", "")
    expect run_command("small out") == refused("out/runs.json: must be JSON, but is empty")
    expect read_file("out/runs.json") == "" and run_file(1) is none
  })
}

// test/run.sh tries standard output on a full disk, which a scene doesn't have.
fn run_with_closed_output(arguments: Str) -> Text {
  command = start_command(arguments)
  command.close_output()
  expect command.wait_for_exit(10s) == 141
  command.stderr()
}

test "a failed print gives the batch of the runs that were written, and they stay done" {
  with_tool(() => {
    sweep("small out")
    expect run_with_closed_output("grown out/")
      == "sweep: 2 new runs were written, but printing failed: see batch 2 in out/runs.csv\n"
    expect run_file(3) is not none and run_file(4) is not none
    expect (read_file("out/runs.csv") else "").ends_with(
      "3,run-0003.json,2,yes,3\n4,run-0004.json,2,yes,4\n"
    )
    expect run_command("grown out") == CommandResult { stderr: "4 runs: 0 new, 4 earlier\n" }

    expect run_with_closed_output("other out")
      == "sweep: 1 new run was written, but printing failed: see batch 3 in out/runs.csv\n"
  })
}

test "a failed print gives the earlier batches of just the pending runs that were written" {
  with_tool(() => {
    write_entries([
      Listed { number: 1, batch: 10, is_pending: true, settings: `{"mass": 1}` },
      Listed { number: 2, batch: 2, is_pending: true, settings: `{"mass": 2}` },
      Listed { number: 3, batch: 10, is_pending: true, settings: `{"mass": 3}` },
      Listed { number: 4, batch: 11, settings: `{"mass": 4}` },
      Listed { number: 5, batch: 12, is_pending: true, settings: `{"mass": 5}` },
    ])
    (masses, count, batches) =
      each(("[1, 3, 4]", 2, "batch 10"), ("[1, 2, 3, 4, 6]", 4, "batches 2, 10, 13"))
    write_file("in", `{"mass": {"$vary": ` + masses + `}}`)
    expect run_with_closed_output("in out")
      == "sweep: {count} new runs were written, but printing failed: see {batches} in out/runs.csv\n"
  })
}

test "a dry run whose print fails doesn't say that runs were written" {
  with_tool(() => {
    expect run_with_closed_output("--dry-run small out") == "" and run_file(1) is none
  })
}

test "the list of runs isn't taken for the settings" {
  with_tool(() => {
    sweep("small out")
    before = folder_contents()
    expect run_command(each("out/runs.json out", "./out/runs.json out/", "-n out/runs.json out"))
      == CommandResult {
        exit_code: 2,
        stderr: "sweep: SETTINGS can't be the folder's runs.json, which is the list of runs\n",
      }

    expect folder_contents() == before
  })
}

const pasted =
  `"mass": {"$vary": [1e10, 31622776601.683792, 316227766016.83795], "$link": "size"}, `
    + `"gas": {"$vary": [0.1, 0.2, 0.30000000000000004], "$link": "size"}`

test "--digits rounds both tables, and the next command without it writes them in full" {
  with_tool(() => {
    write_file("in", "\{{pasted}, \"angle\": 0}")
    printed = """
      file           gas  mass
      run-0001.json  0.1  1e10
      run-0002.json  0.2  3.16e10
      run-0003.json  0.3  3.16e11

      """
    expect run_command("-n --digits 3 in out").stdout == printed
    expect run_command("--digits 3 in out") == succeeded(printed, "3 runs: 3 new, 0 earlier")
    expect (read_file("out/runs.csv") else "").ends_with("3,run-0003.json,1,yes,0.3,3.16e11\n")

    write_file("in", "\{{pasted}, \"angle\": \{\"$vary\": [0, 45]}}")
    expect_sweep(
      """
        file           angle  gas                  mass
        run-0004.json  45     0.1                  1e10
        run-0005.json  45     0.2                  31622776601.683792
        run-0006.json  45     0.30000000000000004  316227766016.83795

        """,
      "6 runs: 3 new, 3 earlier",
    )
    expect (read_file("out/runs.csv") else "").contains(
      "3,run-0003.json,1,yes,0,0.30000000000000004,316227766016.83795\n"
    )
  })
}

// Varies x over the values, and returns its printed column.
fn printed_column(options: Str, values: Str) -> Text {
  write_file("in", `{"x": {"$vary": [` + values + `]}}`)
  outcome = run_command("{options} in out")
  expect outcome.exit_code == 0
  outcome.stdout.lines()[1..].map(line => "{line.cut_last(' ').1 else ""}").join(" ")
}

test "--digits rounds halves away from zero, and only respells what it rounds" {
  with_tool(() => {
    expect printed_column("-n --digits 2", "0.125, -0.285, 2.45, 1.449, 9.96, 0.70049, -0.000")
      == "0.13 -0.29 2.5 1.4 10 0.7 -0.000"
    expect printed_column(
      "--digits 3",
      "999999.9, 123456, 0.00099996, -0.00012345, 1.23456E+400, 4.5678e2, 5.0000, 200000000000, "
        + "7.250E+09",
    ) == "1e6 123000 0.001 -1.23e-4 1.23e400 457 5.0000 200000000000 7.250E+09"
  })
}

test "--digits rounds earlier runs and defaults, but no string, run, file or batch" {
  with_tool(() => {
    old_settings = `{"label": "old", "position": [300, 0], "softening": 0.55}`
    write_entries([Listed { number: 1233, batch: 14, settings: old_settings }])
    write_with_defaults(
      `"softening": 0.0625`,
      `"label": {"$vary": ["0.123456", "v1.2345"], "$link": "a"}, `
        + `"position": [{"$vary": [14.9, -25], "$link": "a"}, 0]`,
    )
    expect run_command("--digits 1 in out") == succeeded(
      "file           label       position[0]  softening\n"
        + "run-1234.json  \"0.123456\"  10           0.06\n"
        + "run-1235.json  v1.2345     -30          0.06\n",
      "2 runs: 2 new, 0 earlier",
    )
    expect (read_file("out/runs.csv") else "").lines()[1..] == [
      "1233,run-1233.json,14,no,old,300,0.6",
      `1234,run-1234.json,15,yes,"""0.123456""",10,0.06`,
      "1235,run-1235.json,15,yes,v1.2345,-30,0.06",
    ]
  })
}

test "--digits leaves a warning's number in full" {
  with_tool(() => {
    write_with_rules(
      `"x": {"$vary": [0.30000000000000004, 3.14159265358979323846, 123456789012345675, 0.5]}`,
      `{"x": {"$in": [0.5, 2.718281828459045235360]}}`,
    )
    expect run_command("--digits 17 in out")
      == succeeded(
        "file           x\nrun-0001.json  0.30000000000000004\nrun-0002.json  3.1415926535897932\n"
          + "run-0003.json  1.2345678901234568e17\n",
        "3 runs: 3 new, 0 earlier; 1 excluded",
        warnings: ["$exclude[0]: x is never 2.718281828459045235360"],
      )
  })
}

test "a new run is printed in full if it would round to the same as an earlier one" {
  with_tool(() => {
    expect printed_column("--digits 3", "0.1231, 0.4567") == "0.123 0.457"
    expect printed_column("--digits 3", "0.1232, 0.7891") == "0.1232 0.789"
    expect read_file("out/runs.csv") == """
      run,file,batch,in_study,x
      1,run-0001.json,1,no,0.1231
      2,run-0002.json,1,no,0.457
      3,run-0003.json,2,yes,0.1232
      4,run-0004.json,2,yes,0.789

      """
  })
}

test "--digits takes only a whole number from 1 to 17" {
  with_tool(() => {
    sweep("small out")
    before = folder_contents()
    wrong =
      each(" 0", " 18", " -1", " 2.5", " 3.0", " 1e1", " three", " 99999999999999999999", "=", "")
    outcome = run_command("grown out --digits{wrong}")
    expect outcome.exit_code == 2 and outcome.stdout == "" and outcome.stderr.contains("--digits")
    expect folder_contents() == before
  })
}

test "--digits is named if its number is left out, and not if an operand is" {
  with_tool(() => {
    expect run_command(each("--digits small out", "small --digits out")) == CommandResult {
      exit_code: 2,
      stderr: "sweep: --digits needs a whole number after it (see --help)\n",
    }

    expect run_command("--digits 3 small") == run_command("small")
    expect read_file("out/runs.json") is none
  })
}

test "the help shows --digits" {
  with_tool(() => { expect run_command("--help").stdout.contains("--digits N") })
}

test "--digits changes nothing in a drawn study but how the tables show numbers" (
  seed: u64,
  digits: Digits,
) {
  set_time_limit(120s)
  var rng = random.new(seed)
  whole = sketches.draw(edit rng, most_runs: 12)
  declared = sketches.draw_defaults(edit rng, sketches.combinations(whole))
  with_tool(() => {
    for version in [whole, sketches.draw_version(whole, edit rng)] {
      rules = sketches.draw_rules(edit rng, sketches.combinations(version))
      write_file("in", sketches.source_of(version, edit rng, rules, declared))
      expect_only_rounding(digits)
    }
  })
}

// Runs the settings into one folder with the option, and into another without it.
fn expect_only_rounding(digits: Digits) {
  (full, short) = (run_command("in full"), run_command("--digits {digits} in out"))
  expect short.exit_code == full.exit_code and short.stderr == full.stderr
  expect short.stdout.lines().size == full.stdout.lines().size
  expect read_file("out/runs.json") == read_file("full/runs.json")

  full_rows = csv.rows(read_file("full/runs.csv") else "", ',')
  rows = csv.rows(read_file("out/runs.csv") else "", ',')
  expect rows.size == full_rows.size and rows.first() == full_rows.first()
  expect Set.of(rows.map(row => copy row[4..])).size
    == Set.of(full_rows.map(row => copy row[4..])).size
  for number in 1..rows.size {
    expect run_file(number) == read_file("full/{run_lists.file_name(number)}")
    expect rows[number][..4] == full_rows[number][..4]
    for at, cell in full_rows[number] {
      expect rows[number][at] == cell or rows[number][at].bytes == rounding.shorten(cell, digits)
    }
  }
}

test "exclude without its $ gets a warning, and is still a parameter" {
  with_tool(() => {
    write_list([`{"angle": 0}`, `{"angle": 45}`])
    write_file("in", `{"angle": {"$vary": [0, 45]}, "exclude": [{"angle": 0}]}`)
    expect run_command("in out")
      == succeeded(
        "file           angle  exclude[0].angle\nrun-0003.json  0      0\nrun-0004.json  45     0\n",
        "2 runs: 2 new, 0 earlier",
        warnings: ["exclude is a parameter: did you mean $exclude?"],
      )

    // Earlier runs get no warning.
    write_file("in", `{"angle": 0}`)
    expect_sweep("", "1 run: 0 new, 1 earlier")
  })
}

test "vary without its $ gets a warning, in a dry run too" {
  with_tool(() => {
    write_file("in", `{"mass": {"$vary": [1, 2]}, "orbit": {"angle": {"vary": [0, 45]}}}`)
    expect run_command("--dry-run in out")
      == succeeded(
        "file           mass\nrun-0001.json  1\nrun-0002.json  2\n",
        "2 runs: 2 new, 0 earlier (dry run: nothing was written)",
        warnings: ["orbit.angle.vary is a parameter: did you mean $vary?"],
      )
  })
}

test "a run that has gas doesn't get an empty cell for it" {
  with_tool(() => {
    disks = `{"gas": null}, {"gas": {"fraction": 0.2}}, {"gas": [7]}, {"gas": []}, {"stars": 1}`
    write_file("in", `{"disk": {"$vary": [` + disks + `]}}`)
    expect_sweep(
      `
        file           disk.gas  disk.gas.fraction  disk.gas[0]  disk.stars
        run-0001.json  null
        run-0002.json  {...}     0.2
        run-0003.json  [...]                        7
        run-0004.json  []
        run-0005.json                                            1

        `,
      "5 runs: 5 new, 0 earlier",
    )
    expect csv.rows(read_file("out/runs.csv") else "", ',').map(row => row[4])
      == ["disk.gas", "null", `{...}`, "[...]", "[]", ""]
  })
}
