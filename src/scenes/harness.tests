// What the scenes share. A scene is a test that runs the real main on a simulated machine. These
// helpers take its settings to be the file `in`, and its folder to be `out`.
import io
import server/scenarios { CommandResult, read_file, read_file_bytes, run_command, write_file }
import ../main
import ../run_lists

// The machine starts with three versions of one study, whose masses overlap.
pub fn with_tool(scene: fn()) {
  scenarios.run(main.main, autostart: false, () => {
    write_file("small", `{"steps": 1.0, "mass": {"$vary": [1, 2]}}`)
    write_file("grown", `{"mass": {"$vary": [3, 2.00, 4, 10e-1]}, "steps": 1}`)
    write_file("other", `{"mass": {"$vary": [5, 4]}, "steps": 1}`)
    scene()
  })
}

// The parameters of `small`, and a new one.
pub const with_gas = `"steps": 1, "mass": {"$vary": [1, 2]}, "gas": {"$vary": [0, 1]}`

pub fn write_with_rules(parameters: Str, rules: Str) {
  write_file("in", "\{{parameters}, \"$exclude\": [{rules}]}")
}

pub fn write_with_defaults(defaults: Str, parameters: Str) {
  write_file("in", "\{\"$defaults\": \{{defaults}}, {parameters}}")
}

// A run as someone would list it by hand.
pub data Listed { number: Int, batch: Int? = none, is_pending: Bool = false, settings: Text }

fn Listed.source(self) -> Text {
  var source = "\{\"number\": {@number}, "
  if @batch is some(batch) { source.add("\"batch\": {batch}, ") }
  if @is_pending { source.add(`"pending": true, `) }
  source + "\"settings\": {@settings}}"
}

pub fn write_entries(runs: [Listed], defaults: Str? = none) {
  var source = "\{"
  if defaults is some(members) { source.add("\"defaults\": \{{members}}, ") }
  source.add("\"runs\": [{runs.map(run => run.source()).join(", ")}]}")
  write_file("out/runs.json", source)
}

// Lists these settings as written runs, numbered from 1.
pub fn write_list(runs: [Str]) {
  write_entries(List.filled_by(runs.size, at => Listed { number: at + 1, settings: runs[at] }))
}

pub fn run_file(number: Size) -> Text? { read_file("out/{run_lists.file_name(number)}") }

// Returns every file by its name, except for runs.lock, which even a refused command may leave.
pub fn folder_contents(folder: Str = "out") -> Map<Text, List<u8>> {
  names = io.list_names("./{folder}") catch io.Error { reason: :missing, .. } { return Map() }
  kept = names.filter(name => name != "runs.lock")
  Map.of(kept, name => (name, read_file_bytes("{folder}/{name}") else panic("not a file")))
}

pub fn succeeded(stdout: Str, summary: Str, warnings: [Str] = []) -> CommandResult {
  lines = warnings.map(warning => "sweep: warning: {warning}\n")
  CommandResult { stdout, stderr: "{lines.join("")}{summary}\n" }
}

pub fn refused(message: Str) -> CommandResult {
  CommandResult { exit_code: 1, stderr: "sweep: {message}\n" }
}

pub fn sweep(arguments: Str) { expect run_command(arguments).exit_code == 0 }

// A dry run prints what the real one does, and records nothing.
pub fn expect_sweep(stdout: Str, summary: Str) {
  before = folder_contents()
  expect run_command("-n in out") == succeeded(stdout, "{summary} (dry run: nothing was written)")
  expect folder_contents() == before
  expect run_command("in out") == succeeded(stdout, summary)
}

// A dry run and a real one are both refused, and change no file.
pub fn expect_refusal(message: Str) {
  before = folder_contents()
  for arguments in ["-n in out", "in out"] { expect run_command(arguments) == refused(message) }
  expect folder_contents() == before
}
