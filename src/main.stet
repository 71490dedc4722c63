// sweep [--dry-run] [--digits N] SETTINGS FOLDER
import cli
import io
import system
import ./folders
import ./mistakes { BadFile }
import ./rounding { Digits }
import ./run_lists { Run }
import ./settings as settings_file
import ./studies { Study }
import ./tables { Table }
import ./updates { Outcome, preview_folder, update_folder }

// Expands a settings file into simulation runs, and writes a file in the folder for each new one.
data Options {
  settings: cli.File,  // JSON, with $vary, $link, $choose, $exclude and $defaults marks
  folder: cli.File,    // holds the run files, their list (runs.json) and their table (runs.csv)
  dry_run: Bool,       // show the new runs, and write nothing
  digits: Digits?,     // round the tables' numbers to N significant digits, from 1 to 17
}

Options is cli.Cli {
  settings as "SETTINGS", folder as "FOLDER", dry_run as "-n --dry-run", digits as "--digits N"
}

// The command line gives the folder's own list of runs as the settings.
type ListAsSettings {}

// The new runs couldn't be printed. No later command will print those that were written.
type PrintFailed { error: io.Error, written: List<Run> }

fn read_study(file: cli.File) -> Study {
  source = io.read_text(file.path())
  settings = settings_file.parse(source) catch e {
    fail BadFile { file: :settings, message: e.message }
  }

  studies.expand(settings)
}

fn summary(study: Study, new_count: Int) -> Text {
  total = study.runs.size
  var text = total.with_noun("run", "runs")
  text.add(": {new_count.with_commas()} new, {(total - new_count).with_commas()} earlier")
  if study.excluded_count > 0 { text.add("; {study.excluded_count.with_commas()} excluded") }
  if study.duplicate_count > 0 {
    text.add("; {study.duplicate_count.with_noun("duplicate", "duplicates")} merged")
  }

  text
}

fn execute(options: Options) {
  claim if options.dry_run { update_folder never called }
  claim if succeeds and not options.dry_run { update_folder returned _ }

  // The folder gets the study that the settings file expands to.
  claim before settings_file.parse(source) {
    any io.read_text(path, _) returned text { path == options.settings.path() and text == source }
  }

  claim before studies.expand(settings) {
    last settings_file.parse returned parsed and identical(parsed, settings)
  }

  claim before update_folder(_, study, _) {
    last studies.expand returned expanded and identical(expanded, study)
  }

  // Once the folder is updated, only the print can fail, and that failure has just the new runs.
  claim after update_folder returned outcome {
    (succeeds and io.write_stdout returned _)
      or (fails PrintFailed(failure) and failure.written == outcome.new_runs)
  }

  claim if options.dry_run and fails PrintFailed(failure) { failure.written.is_empty() }

  claim never uses files except [files.read, io.Folder.lock, io.File.lock, update_folder]

  path = options.folder.path()
  if folders.is_list_of(path, options.settings.path()) { fail ListAsSettings {} }
  study = read_study(options.settings)
  for warning in study.warnings { io.print_error("sweep: warning: {warning.message()}") }

  outcome = if options.dry_run {
    plan = preview_folder(path, study)
    Outcome { new_runs: plan.new_runs, differences: Table(plan.list, study.runs, options.digits) }
  } else {
    update_folder(path, study, options.digits)
  }

  io.write_stdout(outcome.differences.excerpt(outcome.new_runs)) catch error {
    fail PrintFailed { error, written: if options.dry_run { [] } else { outcome.new_runs } }
  }

  suffix = if options.dry_run { " (dry run: nothing was written)" } else { "" }
  io.print_error(summary(study, outcome.new_runs.size) + suffix)
}

fn report(exit_code: u8, message: Str) -> u8 {
  io.report(exit_code, "sweep: {system.unquoted_line(message)}")
}

fn unprinted_notice(written: [Run], folder: Str) -> Text {
  batches = Set.of(written.map(run => run.batch)).keys().sorted()
  noun = if batches.size == 1 { "batch" } else { "batches" }
  numbers = batches.map(batch => "{batch}").join(", ")
  "{written.size.with_noun("new run was", "new runs were")} written, but printing failed: "
    + "see {noun} {numbers} in {folder}/{folders.table_name}"
}

fn report_failed_print(failure: PrintFailed, folder: Str) -> u8 {
  // A closed pipe gets no error message, and the code that a shell gives for SIGPIPE.
  exit_code: u8 = if failure.error.reason is :closed {
    141
  } else {
    report(3, failure.error.unquoted())
  }

  if failure.written.is_empty() { return exit_code }
  report(exit_code, unprinted_notice(failure.written, folder))
}

// If N is left out, --digits takes an operand for it, and cli would only say that one is missing.
fn report_command_line(error: cli.Error) -> u8 {
  arguments = Env.args()
  if error.reason is :too_few
      and arguments.find_where(argument => argument == "--digits") is some(at)
      and arguments.get(at + 1)?.to_int() is none {
    return cli.report(cli.invalid("sweep", "--digits needs a whole number after it"))
  }

  cli.report(error)
}

pub fn main() -> u8 {
  options = cli.read<Options>("sweep") catch e { return report_command_line(e) }
  execute(options) catch e {
    folder = options.folder.text().trim_suffix("/")
    return match e {
      ListAsSettings(_) =>
        report(2, "SETTINGS can't be the folder's {folders.list_name}, which is the list of runs")
      BadFile(bad) => match bad.file {
        :settings => report(1, "{options.settings.text()}: {bad.message}")
        :in_folder(name) => report(1, "{folder}/{name}: {bad.message}")
      }
      PrintFailed(failure) => report_failed_print(failure, folder)
      io.Error(error) if error.reason is :not_utf8 =>
        report(1, "{error.path}: must be saved as UTF-8")
      io.Error(error) => report(3, "{error.unquoted()}")
    }
  }

  0
}
