// What the scenes share. A scene is a test that runs the real main on a simulated machine. These
// helpers take its settings to be the file `in`, and its folder to be `out`.
import server/scenarios { CommandResult, read_file, run_command, write_file }
import ../main
import ../run_lists

// The machine starts with three versions of one study, whose masses overlap.
pub fn with_tool(scene: fn()) {
  scenarios.run(main.main, autostart: false, () => {
    write_file("small", `{"steps": 1.0, "mass": {"$vary": [1, 2]}}`)
    write_file("grown", `{"mass": {"$vary": [3, 2.00, 4, 10e-1]}, "steps": 1}`)
    write_file("other", `{"mass": {"$vary": [5, 4]}, "steps": 1}`)
    scene()
  })
}

pub fn write_with_rules(parameters: Str, rules: Str) {
  write_file("in", "\{{parameters}, \"$exclude\": [{rules}]}")
}

pub fn write_with_defaults(defaults: Str, parameters: Str) {
  write_file("in", "\{\"$defaults\": \{{defaults}}, {parameters}}")
}

// Lists these settings as written runs, numbered from 1.
pub fn write_list(runs: [Str]) {
  entries = List.filled_by(runs.size, at => "\{\"number\": {at + 1}, \"settings\": {runs[at]}}")
  write_file("out/runs.json", "\{\"runs\": [{entries.join(", ")}]}")
}

pub fn run_file(number: Size) -> Text? { read_file("out/{run_lists.file_name(number)}") }

pub fn folder_contents() -> List<Text?> {
  [read_file("out/runs.json"), read_file("out/runs.csv")]
    + List.filled_by(6, at => run_file(at + 1))
}

pub fn succeeded(stdout: Str, summary: Str, warnings: [Str] = []) -> CommandResult {
  lines = warnings.map(warning => "sweep: warning: {warning}\n")
  CommandResult { stdout, stderr: "{lines.join("")}{summary}\n" }
}

pub fn refused(message: Str) -> CommandResult {
  CommandResult { exit_code: 1, stderr: "sweep: {message}\n" }
}

pub fn sweep(arguments: Str) { expect run_command(arguments).exit_code == 0 }

// A dry run prints what the real one does, and records nothing.
pub fn expect_sweep(stdout: Str, summary: Str) {
  before = folder_contents()
  expect run_command("-n in out") == succeeded(stdout, "{summary} (dry run: nothing was written)")
  expect folder_contents() == before
  expect run_command("in out") == succeeded(stdout, summary)
}

// A dry run and a real one are both refused, and change no file.
pub fn expect_refusal(message: Str) {
  before = folder_contents()
  for arguments in ["-n in out", "in out"] { expect run_command(arguments) == refused(message) }
  expect folder_contents() == before
}
