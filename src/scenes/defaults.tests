// Declaring defaults, and how the folder records or refuses them.
import json
import server/scenarios { read_file, run_command, write_file }
import ./harness {
  Listed, expect_refusal, expect_sweep, run_file, sweep, with_tool, write_entries, write_list,
  write_with_defaults,
}

with scenarios

const flares = `"model": {"$choose": {"thin": {}, "thick": {"flare": {"$vary": [0, 0.1]}}}}`

fn misspelled(name: Str) -> Text {
  "in: $defaults: no run has a parameter {name}, so it's probably misspelled"
}

test "a parameter can start or stop being set, and the folder remembers its default" {
  with_tool(() => {
    write_list([`{"angle": 0, "softening": 0.1}`, `{"angle": 45, "softening": 0.1}`])
    gas = `"angle": {"$vary": [0, 45]}, "gas": {"fraction": {"$vary": [0.0, 0.2]}}`
    write_with_defaults(`"gas.fraction": 0, "softening": 1e-1`, gas)
    expect_sweep(
      "file           angle  gas.fraction\nrun-0003.json  0      0.2\nrun-0004.json  45     0.2\n",
      "4 runs: 2 new, 2 earlier",
    )

    fixed = "and can't be dropped or changed"
    write_with_defaults(`"gas.fraction": 0.1, "softening": 0.1`, gas)
    expect_refusal("in: $defaults: gas.fraction is recorded in the folder as 0, {fixed}")
    write_with_defaults(`"gas.fraction": 0`, gas)
    expect_refusal("in: $defaults: softening is recorded in the folder as 1e-1, {fixed}")
    write_file("in", "\{{gas}}")
    expect_refusal("in: $defaults: gas.fraction is recorded in the folder as 0, {fixed}")

    write_with_defaults(
      `"softening": 0.10, "gas.fraction": 0e0`,
      `"angle": {"$vary": [0, 45, 90]}, "softening": 0.1`,
    )
    expect_sweep(
      "file           angle  gas.fraction\nrun-0005.json  90     0\n",
      "3 runs: 1 new, 2 earlier",
    )
    expect run_file(1) is none and run_file(2) is none
    expect json.equals(run_file(3) else "", `{"angle": 0, "gas": {"fraction": 0.2}}`)
    expect json.equals(run_file(5) else "", `{"angle": 90, "softening": 0.1}`)
    expect read_file("out/runs.json") == `
      {"defaults": {"gas.fraction":0,"softening":1e-1}, "runs": [
        {"number":1,"settings":{"angle":0,"softening":0.1}},
        {"number":2,"settings":{"angle":45,"softening":0.1}},
        {"number":3,"batch":1,"settings":{"angle":0,"gas":{"fraction":0.2}}},
        {"number":4,"batch":1,"settings":{"angle":45,"gas":{"fraction":0.2}}},
        {"number":5,"batch":2,"settings":{"angle":90,"softening":0.1}}
      ]}

      `
    expect read_file("out/runs.csv") == """
      run,file,batch,in_study,angle,gas.fraction
      1,run-0001.json,0,yes,0,0
      2,run-0002.json,0,yes,45,0
      3,run-0003.json,1,no,0,0.2
      4,run-0004.json,1,no,45,0.2
      5,run-0005.json,2,yes,90,0

      """
  })
}

test "combinations that a default makes equal are merged, and the first is kept" {
  with_tool(() => {
    companions =
      `{"mass": 2}, {"mass": 2, "gas": 0.0}, {"mass": 2, "gas": "0"}, {"mass": 2, "gas": 0.2}`
    write_with_defaults(
      `"galaxies[1].gas": 0`,
      `"galaxies": [{"mass": 1}, {"$vary": [` + companions + `]}]`,
    )
    expect_sweep(
      "file           galaxies[1].gas\nrun-0001.json  0\nrun-0002.json  \"0\"\nrun-0003.json  0.2\n",
      "3 runs: 3 new, 0 earlier; 1 duplicate merged",
    )
    expect json.equals(run_file(1) else "", `{"galaxies": [{"mass": 1}, {"mass": 2}]}`)
  })
}

test "a rule sees each combination as it's written" {
  with_tool(() => {
    write_list([`{"angle": 0}`])
    write_with_defaults(
      `"flare": 0, "model": "thin"`,
      `"angle": {"$vary": [0, 45]}, "$exclude": [{"flare": 0}], ` + flares,
    )
    expect_sweep(
      "file           angle  flare  model\nrun-0002.json  0      0.1    thick\n"
        + "run-0003.json  45     0.1    thick\nrun-0004.json  45     0      thin\n",
      "4 runs: 3 new, 1 earlier; 2 excluded",
    )
  })
}

test "a rule gets a warning for a value that only a default gives" {
  with_tool(() => {
    write_with_defaults(`"flare": 5`, `"$exclude": [{"flare": 5}], ` + flares)
    expect run_command("in out").stderr.lines() == [
      "sweep: warning: $exclude[0]: flare is never 5",
      "sweep: warning: $exclude[0] matches no run",
      "3 runs: 3 new, 0 earlier",
    ]
  })
}

test "a pending run is written with its listed settings" {
  with_tool(() => {
    (listed, asked) = each((`{"a":1}`, `"a": 1, "gas": 0`), (`{"a":1,"gas":0}`, `"a": 1`))
    write_entries([Listed { number: 1, is_pending: true, settings: listed }])
    write_with_defaults(`"gas": 0`, asked)
    expect_sweep("file\nrun-0001.json\n", "1 run: 1 new, 0 earlier")
    expect json.equals(run_file(1) else "", listed) and run_file(2) is none
  })
}

test "defaults are recorded even if no run is new, and an empty $defaults records nothing" {
  with_tool(() => {
    sweep("small out")
    before = read_file("out/runs.json") else ""
    write_with_defaults("", `"steps": 1, "mass": {"$vary": [1, 2]}`)
    expect_sweep("", "2 runs: 0 new, 2 earlier")
    expect read_file("out/runs.json") == before

    write_with_defaults(`"steps": 1`, `"mass": {"$vary": [1, 2]}`)
    expect_sweep("", "2 runs: 0 new, 2 earlier")
    expect read_file("out/runs.json")
      == before.replace(`{"runs"`, `{"defaults": {"steps":1}, "runs"`)
  })
}

test "malformed defaults are blamed on the file that has them" {
  with_tool(() => {
    advice = "gas can't be an object, so use its parameters' paths"
    write_with_defaults(`"gas": {"fraction": 0}`, `"gas": 1`)
    expect_refusal("in: $defaults: {advice}")
    write_with_defaults("", `"gas": 1`)
    write_file("out/runs.json", `{"defaults": {"gas": {}}, "runs": []}`)
    expect_refusal("out/runs.json: defaults: {advice}")
  })
}

test "defaults that would make two listed runs equal are refused" {
  with_tool(() => {
    write_list([`{"angle": 0}`, `{"angle": 45}`, `{"angle": 0, "gas": 0.0}`])
    write_with_defaults(`"gas": 0`, `"angle": {"$vary": [45, 90]}, "gas": 0`)
    expect_refusal("in: $defaults: runs 1 and 3 have equal settings once the defaults are counted")
  })
}

test "a new default on a parameter that nothing has is refused" {
  with_tool(() => {
    if each(true, false) { write_list([`{"angle": 0}`]) }
    write_with_defaults(`"gas.fration": 0`, `"angle": 0, "gas": {"fraction": {"$vary": [0, 0.2]}}`)
    expect_refusal(misspelled("gas.fration"))
  })
}

test "a parameter that a link keeps out of every combination can't get a default" {
  with_tool(() => {
    inner = `{"$vary": [1, {"b": 1}], "$link": "x"}`
    write_with_defaults(`"a.b": 0`, `"a": {"$vary": [` + inner + `, 2], "$link": "x"}`)
    expect_refusal(misspelled("a.b"))
  })
}

test "a default is accepted if an excluded combination or a listed run has it, or it's recorded" {
  with_tool(() => {
    write_with_defaults(`"flare": 0`, `"$exclude": [{"model": "thick"}], ` + flares)
    sweep("in out")
    write_with_defaults(`"flare": 0`, `"model": "thin", "steps": 1`)
    sweep("in out")
    write_with_defaults(`"flare": 0, "steps": 5`, `"model": "thin"`)
    expect_sweep("", "1 run: 0 new, 1 earlier")
  })
}

test "a wrongly recorded default can be corrected by hand, as README.md says" {
  with_tool(() => {
    sweep("small out")
    write_with_defaults(`"gas": 0`, `"steps": 1, "mass": 1, "gas": 0`)
    expect_sweep("", "1 run: 0 new, 1 earlier")

    write_file("out/runs.json", (read_file("out/runs.json") else "").replace(`"gas":0`, `"gas":1`))
    write_with_defaults(`"gas": 1`, `"steps": 1, "mass": 1, "gas": {"$vary": [0, 1]}`)
    expect_sweep("file           gas  mass\nrun-0003.json  0    1\n", "2 runs: 1 new, 1 earlier")
  })
}
