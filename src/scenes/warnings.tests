// The warnings that the command prints about rules and forgotten marks.
import server/scenarios { run_command, write_file }
import ./harness {
  expect_sweep, folder_contents, succeeded, with_tool, write_list, write_with_rules,
}

with scenarios

const models = `"model": {"$choose": {"none": {}, "thick": {}, "thin": {}}}`

test "a misspelled value in $not_in gets a warning" {
  with_tool(() => {
    write_with_rules(
      `"angle": {"$vary": [0, 45]}, ` + models,
      `{"model": {"$not_in": ["thin", "thik"]}}`,
    )
    expect run_command("in out")
      == succeeded(
        "file           angle\nrun-0001.json  0\nrun-0002.json  45\n",
        "2 runs: 2 new, 0 earlier; 4 excluded",
        warnings: [`$exclude[0]: model is never "thik"`],
      )
  })
}

test "a misspelled value in $in gets a warning, in a dry run too" {
  with_tool(() => {
    write_with_rules(`"disk": {` + models + `}`, `{"disk.model": {"$in": ["thin", "thik"]}}`)
    expect run_command("--dry-run in out")
      == succeeded(
        "file           disk.model\nrun-0001.json  none\nrun-0002.json  thick\n",
        "2 runs: 2 new, 0 earlier; 1 excluded (dry run: nothing was written)",
        warnings: [`$exclude[0]: disk.model is never "thik"`],
      )
  })
}

test "a hidden character in a rule's value shows in its warning" {
  with_tool(() => {
    write_with_rules(models, `{"model": {"$in": ["none", "thin\u200e"]}}`)
    expect run_command("in out")
      == succeeded(
        "file           model\nrun-0001.json  thick\nrun-0002.json  thin\n",
        "2 runs: 2 new, 0 earlier; 1 excluded",
        warnings: [`$exclude[0]: model is never "thin\u200e"`],
      )
  })
}

test "a rule's values are compared as runs are, and earlier runs don't count" {
  with_tool(() => {
    write_with_rules(
      `"angle": {"$vary": [0, 30, 45, 90]}`,
      `{"angle": {"$below": 10}}, {"angle": {"$in": [4.5e1, "90"]}}`,
    )
    expect run_command("in out")
      == succeeded(
        "file           angle\nrun-0001.json  30\nrun-0002.json  90\n",
        "2 runs: 2 new, 0 earlier; 2 excluded",
        warnings: [`$exclude[1]: angle is never "90"`],
      )

    write_with_rules(`"angle": {"$vary": [30, 60, 75]}`, `{"angle": {"$in": [75, 9.0e1, 90]}}`)
    expect run_command("in out")
      == succeeded(
        "file           angle\nrun-0003.json  60\n",
        "2 runs: 1 new, 1 earlier; 1 excluded",
        warnings: ["$exclude[0]: angle is never 9.0e1"],
      )
  })
}

test "a plain value gets a warning, even if another parameter has it" {
  with_tool(() => {
    write_with_rules(`"angle": {"$vary": [0, 45]}, "steps": 90`, `{"angle": 90}`)
    expect run_command("in out")
      == succeeded(
        "file           angle\nrun-0001.json  0\nrun-0002.json  45\n",
        "2 runs: 2 new, 0 earlier",
        warnings: ["$exclude[0]: angle is never 90", "$exclude[0] matches no run"],
      )
  })
}

test "a rule on a parameter that only nested links keep out gets a warning, and isn't refused" {
  with_tool(() => {
    gas = `{"gas": {"$link": "k", "$vary": [null, {"fraction": 0.2}]}}`
    write_with_rules(
      `"disk": {"$link": "k", "$vary": [` + gas + `, {}]}`,
      `{"disk.gas.fraction": {"$above": 0.1}}`,
    )
    expect run_command("in out")
      == succeeded(
        "file           disk   disk.gas\nrun-0001.json  \{...}  null\nrun-0002.json  \{}\n",
        "2 runs: 2 new, 0 earlier",
        warnings: ["$exclude[0] matches no run"],
      )
  })
}

test "a bound passes over a number in quotes, with no warning" {
  with_tool(() => {
    write_with_rules(`"mass": {"$vary": [1e10, "5e11", 1e12]}`, `{"mass": {"$above": 1e11}}`)
    expect run_command("in out") == succeeded(
      "file           mass\nrun-0001.json  1e10\nrun-0002.json  \"5e11\"\n",
      "2 runs: 2 new, 0 earlier; 1 excluded",
    )
  })
}

test "a warning changes no run, number or file" {
  with_tool(() => {
    rule = each(`{"model": {"$in": [LIST]}}`, `{"model": {"$not_in": [LIST]}}`)
    write_with_rules(models, rule.replace("LIST", `"thin"`))
    quiet = run_command("in quiet")
    write_with_rules(models, rule.replace("LIST", `"thik", "thin"`))
    expect run_command("in out") == succeeded(quiet.stdout, quiet.stderr.trim(), warnings: [
      `$exclude[0]: model is never "thik"`,
    ])
    expect folder_contents() == folder_contents("quiet")
  })
}

test "exclude without its $ gets a warning, and is still a parameter" {
  with_tool(() => {
    write_list([`{"angle": 0}`, `{"angle": 45}`])
    write_file("in", `{"angle": {"$vary": [0, 45]}, "exclude": [{"angle": 0}]}`)
    expect run_command("in out")
      == succeeded(
        "file           angle  exclude[0].angle\nrun-0003.json  0      0\nrun-0004.json  45     0\n",
        "2 runs: 2 new, 0 earlier",
        warnings: ["exclude is a parameter: did you mean $exclude?"],
      )

    // Earlier runs get no warning.
    write_file("in", `{"angle": 0}`)
    expect_sweep("", "1 run: 0 new, 1 earlier")
  })
}

test "vary without its $ gets a warning, in a dry run too" {
  with_tool(() => {
    write_file("in", `{"mass": {"$vary": [1, 2]}, "orbit": {"angle": {"vary": [0, 45]}}}`)
    expect run_command("--dry-run in out")
      == succeeded(
        "file           mass\nrun-0001.json  1\nrun-0002.json  2\n",
        "2 runs: 2 new, 0 earlier (dry run: nothing was written)",
        warnings: ["orbit.angle.vary is a parameter: did you mean $vary?"],
      )
  })
}
