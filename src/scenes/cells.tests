// What the cells of both tables show, with and without --digits.
import csv
import random
import server/scenarios { read_file, run_command, write_file }
import ../rounding { Digits }
import ../run_lists
import ../sketches
import ./harness {
  Listed, expect_sweep, run_file, succeeded, with_tool, write_entries, write_with_defaults,
  write_with_rules,
}

with scenarios

const pasted =
  `"mass": {"$vary": [1e10, 31622776601.683792, 316227766016.83795], "$link": "size"}, `
    + `"gas": {"$vary": [0.1, 0.2, 0.30000000000000004], "$link": "size"}`

// Varies x over the values, and returns its printed column.
fn printed_column(options: Str, values: Str) -> Text {
  write_file("in", `{"x": {"$vary": [` + values + `]}}`)
  outcome = run_command("{options} in out")
  expect outcome.exit_code == 0
  outcome.stdout.lines()[1..].map(line => "{line.cut_last(' ').1 else ""}").join(" ")
}

test "a run that has gas doesn't get an empty cell for it" {
  with_tool(() => {
    disks = `{"gas": null}, {"gas": {"fraction": 0.2}}, {"gas": [7]}, {"gas": []}, {"stars": 1}`
    write_file("in", `{"disk": {"$vary": [` + disks + `]}}`)
    expect_sweep(
      `
        file           disk.gas  disk.gas.fraction  disk.gas[0]  disk.stars
        run-0001.json  null
        run-0002.json  {...}     0.2
        run-0003.json  [...]                        7
        run-0004.json  []
        run-0005.json                                            1

        `,
      "5 runs: 5 new, 0 earlier",
    )
    expect csv.rows(read_file("out/runs.csv") else "", ',').map(row => row[4])
      == ["disk.gas", "null", `{...}`, "[...]", "[]", ""]
  })
}

test "--digits rounds both tables, and the next command without it writes them in full" {
  with_tool(() => {
    write_file("in", "\{{pasted}, \"angle\": 0}")
    printed = """
      file           gas  mass
      run-0001.json  0.1  1e10
      run-0002.json  0.2  3.16e10
      run-0003.json  0.3  3.16e11

      """
    expect run_command("-n --digits 3 in out").stdout == printed
    expect run_command("--digits 3 in out") == succeeded(printed, "3 runs: 3 new, 0 earlier")
    expect (read_file("out/runs.csv") else "").ends_with("3,run-0003.json,1,yes,0.3,3.16e11\n")

    write_file("in", "\{{pasted}, \"angle\": \{\"$vary\": [0, 45]}}")
    expect_sweep(
      """
        file           angle  gas                  mass
        run-0004.json  45     0.1                  1e10
        run-0005.json  45     0.2                  31622776601.683792
        run-0006.json  45     0.30000000000000004  316227766016.83795

        """,
      "6 runs: 3 new, 3 earlier",
    )
    expect (read_file("out/runs.csv") else "").contains(
      "3,run-0003.json,1,yes,0,0.30000000000000004,316227766016.83795\n"
    )
  })
}

test "--digits rounds halves away from zero, and only respells what it rounds" {
  with_tool(() => {
    expect printed_column("-n --digits 2", "0.125, -0.285, 2.45, 1.449, 9.96, 0.70049, -0.000")
      == "0.13 -0.29 2.5 1.4 10 0.7 -0.000"
    expect printed_column(
      "--digits 3",
      "999999.9, 123456, 0.00099996, -0.00012345, 1.23456E+400, 4.5678e2, 5.0000, 200000000000, "
        + "7.250E+09",
    ) == "1e6 123000 0.001 -1.23e-4 1.23e400 457 5.0000 200000000000 7.250E+09"
  })
}

test "--digits rounds earlier runs and defaults, but no string, run, file or batch" {
  with_tool(() => {
    old_settings = `{"label": "old", "position": [300, 0], "softening": 0.55}`
    write_entries([Listed { number: 1233, batch: 14, settings: old_settings }])
    write_with_defaults(
      `"softening": 0.0625`,
      `"label": {"$vary": ["0.123456", "v1.2345"], "$link": "a"}, `
        + `"position": [{"$vary": [14.9, -25], "$link": "a"}, 0]`,
    )
    expect run_command("--digits 1 in out") == succeeded(
      "file           label       position[0]  softening\n"
        + "run-1234.json  \"0.123456\"  10           0.06\n"
        + "run-1235.json  v1.2345     -30          0.06\n",
      "2 runs: 2 new, 0 earlier",
    )
    expect (read_file("out/runs.csv") else "").lines()[1..] == [
      "1233,run-1233.json,14,no,old,300,0.6",
      `1234,run-1234.json,15,yes,"""0.123456""",10,0.06`,
      "1235,run-1235.json,15,yes,v1.2345,-30,0.06",
    ]
  })
}

test "--digits leaves a warning's number in full" {
  with_tool(() => {
    write_with_rules(
      `"x": {"$vary": [0.30000000000000004, 3.14159265358979323846, 123456789012345675, 0.5]}`,
      `{"x": {"$in": [0.5, 2.718281828459045235360]}}`,
    )
    expect run_command("--digits 17 in out")
      == succeeded(
        "file           x\nrun-0001.json  0.30000000000000004\nrun-0002.json  3.1415926535897932\n"
          + "run-0003.json  1.2345678901234568e17\n",
        "3 runs: 3 new, 0 earlier; 1 excluded",
        warnings: ["$exclude[0]: x is never 2.718281828459045235360"],
      )
  })
}

test "a new run is printed in full if it would round to the same as an earlier one" {
  with_tool(() => {
    expect printed_column("--digits 3", "0.1231, 0.4567") == "0.123 0.457"
    expect printed_column("--digits 3", "0.1232, 0.7891") == "0.1232 0.789"
    expect read_file("out/runs.csv") == """
      run,file,batch,in_study,x
      1,run-0001.json,1,no,0.1231
      2,run-0002.json,1,no,0.457
      3,run-0003.json,2,yes,0.1232
      4,run-0004.json,2,yes,0.789

      """
  })
}

test "one column can have a full number, a rounded one, an object and a number in quotes" {
  with_tool(() => {
    write_entries([Listed { number: 1, batch: 1, settings: `{"x": 0.1231}` }])
    write_file("in", `{"x": {"$vary": [0.1232, 0.7891, {"low": 0.4567}, "0.7891"]}}`)
    printed = `
      file           x         x.low
      run-0002.json  0.1232
      run-0003.json  0.789
      run-0004.json  {...}     0.457
      run-0005.json  "0.7891"

      `
    expect run_command("--digits 3 in out") == succeeded(printed, "4 runs: 4 new, 0 earlier")
  })
}

test "--digits changes nothing in a drawn study but how the tables show numbers" (
  seed: u64,
  digits: Digits,
) {
  set_time_limit(120s)
  var rng = random.new(seed)
  whole = sketches.draw(edit rng, most_runs: 12)
  declared = sketches.draw_defaults(edit rng, sketches.combinations(whole))
  with_tool(() => {
    for version in [whole, sketches.draw_version(whole, edit rng)] {
      rules = sketches.draw_rules(edit rng, sketches.combinations(version))
      write_file("in", sketches.source_of(version, edit rng, rules, declared))
      expect_only_rounding(digits)
    }
  })
}

// Runs the settings into one folder with the option, and into another without it.
fn expect_only_rounding(digits: Digits) {
  (full, short) = (run_command("in full"), run_command("--digits {digits} in out"))
  expect short.exit_code == full.exit_code and short.stderr == full.stderr
  expect short.stdout.lines().size == full.stdout.lines().size
  expect read_file("out/runs.json") == read_file("full/runs.json")

  full_rows = csv.rows(read_file("full/runs.csv") else "", ',')
  rows = csv.rows(read_file("out/runs.csv") else "", ',')
  expect rows.size == full_rows.size and rows.first() == full_rows.first()
  expect Set.of(rows.map(row => copy row[4..])).size
    == Set.of(full_rows.map(row => copy row[4..])).size
  for number in 1..rows.size {
    expect run_file(number) == read_file("full/{run_lists.file_name(number)}")
    expect rows[number][..4] == full_rows[number][..4]
    for at, cell in full_rows[number] {
      expect rows[number][at] == cell or rows[number][at].bytes == rounding.shorten(cell, digits)
    }
  }
}
