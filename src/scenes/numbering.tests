// Runs keep their numbers from one command to the next, however the study changes.
import csv
import json
import random
import server/scenarios { CommandResult, read_file, remove_file, run_command, write_file }
import ../run_lists
import ../sketches { Default, Sketch, counts_as }
import ./harness {
  Listed, expect_sweep, folder_contents, run_file, sweep, with_tool, write_entries,
}

with scenarios

test "a study grows, and only its new runs are written" {
  with_tool(() => {
    expect run_command("small out") == CommandResult {
      stdout: "file           mass\nrun-0001.json  1\nrun-0002.json  2\n",
      stderr: "2 runs: 2 new, 0 earlier\n",
    }

    expect run_file(1) == "\{\n  \"mass\": 1,\n  \"steps\": 1.0\n}\n"

    remove_file("out/run-0001.json")
    write_file("out/run-0002.json", "edited")
    expect run_command("grown out") == CommandResult {
      stdout: "file           mass\nrun-0003.json  3\nrun-0004.json  4\n",
      stderr: "4 runs: 2 new, 2 earlier\n",
    }

    expect run_file(2) == "edited"
    expect folder_contents().keys()
      == ["run-0002.json", "run-0003.json", "run-0004.json", "runs.csv", "runs.json"]
  })
}

test "a run that leaves the study keeps its row, and gets its number back" {
  with_tool(() => {
    sweep("small out")
    sweep("other out")
    expect run_command("small out") == CommandResult { stderr: "2 runs: 0 new, 2 earlier\n" }
    expect read_file("out/runs.csv") == """
      run,file,batch,in_study,mass
      1,run-0001.json,1,yes,1
      2,run-0002.json,1,yes,2
      3,run-0003.json,2,no,5
      4,run-0004.json,2,no,4

      """
  })
}

test "a pending run keeps its listed spelling, and numbering goes on from the highest" {
  with_tool(() => {
    write_entries([
      Listed { number: 7, batch: 2, is_pending: true, settings: `{"angle": 0.0, "mass": 1e11}` },
      Listed { number: 2, batch: 1, settings: `{"angle": 45, "mass": 1e11}` },
    ])
    write_file("in", `{"mass": 100000000000, "angle": {"$vary": [90, 4.5e1, 0]}}`)
    expect_sweep(
      "file           angle\nrun-0007.json  0.0\nrun-0008.json  90\n",
      "3 runs: 2 new, 1 earlier",
    )
    expect run_file(7) == "\{\n  \"angle\": 0.0,\n  \"mass\": 1e11\n}\n"
    expect folder_contents().keys() == ["run-0007.json", "run-0008.json", "runs.csv", "runs.json"]
  })
}

test "exclusions and duplicates use no numbers, and are reported" {
  with_tool(() => {
    write_file("in", `{"a": {"$vary": [1, 2, 2.0, 3]}, "$exclude": [{"a": 1}, {"a": 9}]}`)
    expect run_command("in out") == CommandResult {
      stdout: "file           a\nrun-0001.json  2\nrun-0002.json  3\n",
      stderr: "sweep: warning: $exclude[1]: a is never 9\n"
        + "sweep: warning: $exclude[1] matches no run\n"
        + "2 runs: 2 new, 0 earlier; 1 excluded; 1 duplicate merged\n",
    }
  })
}

test "a study may have every run excluded" {
  with_tool(() => {
    write_file("in", `{"a": 1, "$exclude": [{"a": 1}]}`)
    expect run_command("in out")
      == CommandResult { stderr: "0 runs: 0 new, 0 earlier; 1 excluded\n" }
    sweep("small out")
  })
}

test "a study keeps its numbers as it's respelled, reordered, grown and shrunk" (seed: u64) {
  set_time_limit(120s)
  var rng = random.new(seed)
  whole = sketches.draw(edit rng, most_runs: 12)
  with_tool(() => {
    var numbered = List<Sketch>(), version = whole, rules = List<sketches.Rule>()
    for _ in 0..5 {
      // Sometimes the study stays the same, and only its spelling and its keys' order change.
      if rng.chance(0.75) {
        version = sketches.draw_version(whole, edit rng)
        rules = sketches.draw_rules(edit rng, sketches.combinations(version))
        rules.truncate(rng.below(2))
      }

      write_file("in", sketches.source_of(version, edit rng, rules))
      outcome = run_command("in out")
      expect outcome.exit_code == 0
      expect_modeled_warnings(outcome, version, rules)

      earlier_count = numbered.size
      wanted = sketches.runs_of(version, rules)
      for run in wanted { _ = numbered.push_unique(run) }
      expect_folder_has(numbered, wanted)
      printed = outcome.stdout.lines().filter_map(line => run_lists.number_of_file(line.cut(' ').0))
      expect printed == List.filled_by(numbered.size - earlier_count, at => earlier_count + at + 1)

      // Each file is taken away once it's checked, so one that was written again would show.
      for index, run in numbered {
        expect run_file(index + 1).map(text => sketches.run_in(text))
          == if index < earlier_count { none } else { some(run) }
        if index >= earlier_count { remove_file("out/{run_lists.file_name(index + 1)}") }
      }

      expect run_file(numbered.size + 1) is none
    }
  })
}

test "a study keeps its numbers as parameters come and go, and defaults are added" (seed: u64) {
  set_time_limit(120s)
  var rng = random.new(seed)
  whole = sketches.draw(edit rng, most_runs: 12)
  all_defaults = sketches.draw_defaults(edit rng, sketches.combinations(whole))
  with_tool(() => {
    var numbered = List<Sketch>(), recorded = List<Default>()
    for _ in 0..6 {
      resized = if rng.chance(0.3) { sketches.draw_version(whole, edit rng) } else { whole }
      version = sketches.draw_omissions(resized, all_defaults, edit rng)
      combinations = sketches.combinations(version)
      var rules = sketches.draw_rules(edit rng, combinations)
      rules.truncate(rng.below(2))
      declared = all_defaults.filter(one => rng.chance(if recorded.has(one) { 0.95 } else { 0.5 }))
      write_file("in", sketches.source_of(version, edit rng, rules, declared))

      before = folder_contents()
      outcome = run_command("in out")
      if modeled_refusal(declared, recorded, combinations, numbered) is some(reason) {
        expect outcome.exit_code == 1 and outcome.stdout == "" and outcome.stderr.contains(reason)
        expect folder_contents() == before
        continue
      }

      recorded = declared
      earlier_count = numbered.size
      var wanted = List<Sketch>()
      for run in sketches.runs_of(version, rules) {
        twin = numbered.first_where(other => counts_as(other, declared) == counts_as(run, declared))
        _ = wanted.push_unique(twin else run)
        _ = numbered.push_unique(twin else run)
      }

      new_count = numbered.size - earlier_count
      expect outcome.exit_code == 0
      expect outcome.stderr.contains(": {new_count} new, {wanted.size - new_count} earlier")
      expect_modeled_warnings(outcome, version, rules)
      expect_folder_has(numbered, wanted)
      expect_recorded(recorded)
      for index, run in numbered { expect sketches.run_in(run_file(index + 1) else "") == run }
      expect run_file(numbered.size + 1) is none
    }
  })
}

// The list and the table have just these runs, numbered from 1.
fn expect_folder_has(numbered: [Sketch], wanted: [Sketch]) {
  listed = json.parse(read_file("out/runs.json") else "")
  entries = listed.at("runs").items().list()
  rows = csv.rows(read_file("out/runs.csv") else "", ',')
  expect entries.size == numbered.size and rows.size == numbered.size + 1
  for index, entry in entries {
    expect entry.at("number").int() == index + 1 and not entry.at("pending").has_value()
    expect sketches.run_in(entry.at("settings").json()) == numbered[index]
    expect rows[index + 1][0] == "{index + 1}"
    expect rows[index + 1][3] == if wanted.has(numbered[index]) { "yes" } else { "no" }
  }
}

fn expect_modeled_warnings(outcome: CommandResult, study: Sketch, rules: [sketches.Rule]) {
  warnings = outcome.stderr.lines().filter_map(line => line.strip_prefix("sweep: warning: "))
  expect warnings.map(warning => sketches.respell_warning(warning))
    == sketches.warnings_of(study, rules)
}

fn expect_recorded(defaults: [Default]) {
  listed = json.parse(read_file("out/runs.json") else "")
  expect listed.at("defaults").has_value() == not defaults.is_empty()
  if defaults.is_empty() { return }
  expect listed.at("defaults").entries().count() == defaults.size
  for one in defaults {
    expect sketches.run_in(listed.at("defaults").at(one.name).json()) == one.value
  }
}

// Returns some words of the message that these defaults should be refused with.
fn modeled_refusal(
  declared: [Default],
  recorded: [Default],
  combinations: [Sketch],
  numbered: [Sketch],
) -> Text? {
  if recorded.first_where(one => not declared.has(one)) is some(dropped) {
    return "{dropped.name} is recorded"
  }

  written = (combinations + numbered).map(run => counts_as(run, []))
  for one in declared {
    if not recorded.has(one) and not written.any(run => run.has(one.name)) {
      return "no run has a parameter {one.name},"
    }
  }

  counted = numbered.map(run => counts_as(run, declared))
  for later, run in counted {
    if counted[..later].find(run) is some(earlier) { return "runs {earlier + 1} and {later + 1} " }
  }

  none
}
