// The command line, dry runs, exit codes and failed prints. The other tests of the whole command
// are in scenes/, by subject.
import server/scenarios { CommandResult, read_file, run_command, start_command, write_file }
import ./scenes/harness {
  Listed, folder_contents, refused, run_file, sweep, with_tool, write_entries,
}

with scenarios

test "a dry run shows what a real one does, and writes nothing" {
  with_tool(() => {
    if each(true, false) { sweep("small out") }
    before = folder_contents()
    preview = run_command("--dry-run grown out")
    expect folder_contents() == before

    real = run_command("grown out")
    expect preview == CommandResult {
      stdout: real.stdout,
      stderr: "{real.stderr.trim()} (dry run: nothing was written)\n",
    }
  })
}

test "each kind of failure has its exit code, and writes nothing" {
  with_tool(() => {
    write_file("in", `{"a": {"$vary": [1, 2], "$link": "x"}, "b": {"$vary": [1], "$link": "x"}}`)
    expect run_command("in out")
      == refused(`in: lists with the link "x" must have equal lengths, but a has 2 and b has 1`)
    expect run_command("small").exit_code == 2
    expect run_command("absent out")
      == CommandResult { exit_code: 3, stderr: "sweep: absent: no such file or folder\n" }
    expect read_file("out/runs.json") is none

    write_file("out/runs.json", "")
    expect run_command("small out") == refused("out/runs.json: must be JSON, but is empty")
    expect read_file("out/runs.json") == "" and run_file(1) is none
  })
}

test "the list of runs isn't taken for the settings" {
  with_tool(() => {
    sweep("small out")
    before = folder_contents()
    expect run_command(each("out/runs.json out", "./out/runs.json out/", "-n out/runs.json out"))
      == CommandResult {
        exit_code: 2,
        stderr: "sweep: SETTINGS can't be the folder's runs.json, which is the list of runs\n",
      }

    expect folder_contents() == before
  })
}

test "--digits takes only a whole number from 1 to 17" {
  with_tool(() => {
    sweep("small out")
    before = folder_contents()
    wrong =
      each(" 0", " 18", " -1", " 2.5", " 3.0", " 1e1", " three", " 99999999999999999999", "=", "")
    outcome = run_command("grown out --digits{wrong}")
    expect outcome.exit_code == 2 and outcome.stdout == "" and outcome.stderr.contains("--digits")
    expect folder_contents() == before
  })
}

test "--digits is named if its number is left out, and not if an operand is" {
  with_tool(() => {
    expect run_command(each("--digits small out", "small --digits out")) == CommandResult {
      exit_code: 2,
      stderr: "sweep: --digits needs a whole number after it (see --help)\n",
    }

    expect run_command("--digits 3 small") == run_command("small")
    expect read_file("out/runs.json") is none
  })
}

test "the help shows --digits" {
  with_tool(() => { expect run_command("--help").stdout.contains("--digits N") })
}

// test/run.sh tries standard output on a full disk, which a scene doesn't have.
fn run_with_closed_output(arguments: Str) -> Text {
  command = start_command(arguments)
  command.close_output()
  expect command.wait_for_exit(10s) == 141
  command.stderr()
}

test "a failed print gives the batch of the runs that were written, and they stay done" {
  with_tool(() => {
    sweep("small out")
    expect run_with_closed_output("grown out/")
      == "sweep: 2 new runs were written, but printing failed: see batch 2 in out/runs.csv\n"
    expect run_file(3) is not none and run_file(4) is not none
    expect (read_file("out/runs.csv") else "").ends_with(
      "3,run-0003.json,2,yes,3\n4,run-0004.json,2,yes,4\n"
    )
    expect run_command("grown out") == CommandResult { stderr: "4 runs: 0 new, 4 earlier\n" }

    expect run_with_closed_output("other out")
      == "sweep: 1 new run was written, but printing failed: see batch 3 in out/runs.csv\n"
  })
}

test "a failed print gives the earlier batches of just the pending runs that were written" {
  with_tool(() => {
    write_entries([
      Listed { number: 1, batch: 10, is_pending: true, settings: `{"mass": 1}` },
      Listed { number: 2, batch: 2, is_pending: true, settings: `{"mass": 2}` },
      Listed { number: 3, batch: 10, is_pending: true, settings: `{"mass": 3}` },
      Listed { number: 4, batch: 11, settings: `{"mass": 4}` },
      Listed { number: 5, batch: 12, is_pending: true, settings: `{"mass": 5}` },
    ])
    (masses, count, batches) =
      each(("[1, 3, 4]", 2, "batch 10"), ("[1, 2, 3, 4, 6]", 4, "batches 2, 10, 13"))
    write_file("in", `{"mass": {"$vary": ` + masses + `}}`)
    expect run_with_closed_output("in out")
      == "sweep: {count} new runs were written, but printing failed: see {batches} in out/runs.csv\n"
  })
}

test "a dry run whose print fails doesn't say that runs were written" {
  with_tool(() => {
    expect run_with_closed_output("--dry-run small out") == "" and run_file(1) is none
  })
}
