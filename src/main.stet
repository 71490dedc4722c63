// sweep SETTINGS FOLDER
import cli
import io
import system
import ./folders
import ./run_lists { Run, keeps_runs }
import ./settings as settings_file
import ./studies { Study }
import ./tables { Table }
import ./values { Mistake }

// Expands a settings file into simulation runs, and writes a file in the folder for each new one.
data Options {
  settings: cli.File,  // JSON, with $vary, $link, $choose and $exclude marks
  folder: cli.File,    // holds the run files, their list (runs.json) and their table (runs.csv)
}

Options is cli.Cli { settings as "SETTINGS", folder as "FOLDER" }

// A mistake in the settings. Any other that reaches main is in the list of runs.
type BadSettings { message: Text }

type Outcome { new_runs: List<Run>, differences: Table }

fn read_study(file: cli.File) -> Study {
  source = io.read_text(file.path())
  settings = settings_file.parse(source) catch e { fail BadSettings { message: e.message } }

  studies.expand(settings)
}

fn update_folder(path: Path, study: Study) -> Outcome {
  // Whenever the list is saved, it has every earlier run, with its number.
  claim before folders.save_list(_, now) {
    last folders.load_list returned was and keeps_runs(was, now)
  }

  // Numbers are saved before any file has one, so that a crash can't free a number that's in use.
  claim before folders.write_runs(_, _) { folders.save_list returned _ }

  folder = io.Folder.open_or_create(path)
  _lock = folder.lock()
  var list = folders.load_list(folder)
  folders.check_list_is_current(folder, list)
  list.add_new(study.runs)
  outcome = Outcome { new_runs: list.due(study.runs), differences: Table(list, study.runs) }
  folders.check_names_are_free(folder, outcome.new_runs)

  folders.save_list(folder, list)
  folders.write_runs(folder, outcome.new_runs)
  folders.save_table(folder, outcome.differences.csv())
  list.mark_written(study.runs)
  folders.save_list(folder, list)
  outcome
}

fn summary(study: Study, new_count: Int) -> Text {
  var text = "{study.runs.size.with_noun("run", "runs")}: {new_count} new, {study.runs.size - new_count} earlier"
  if study.excluded_count > 0 { text.add("; {study.excluded_count} excluded") }
  if study.duplicate_count > 0 {
    text.add("; {study.duplicate_count.with_noun("duplicate", "duplicates")} merged")
  }

  text
}

fn run(options: Options) {
  study = read_study(options.settings)
  for rule in study.idle_rules {
    io.print_error("sweep: warning: {rule.place.name} matches no run")
  }

  outcome = update_folder(options.folder.path(), study)
  io.with_stdout(add => add(outcome.differences.excerpt(outcome.new_runs)))
  io.print_error(summary(study, outcome.new_runs.size))
}

fn report(exit_code: u8, message: Str) -> u8 {
  io.report(exit_code, "sweep: {system.unquoted_line(message)}")
}

fn main() -> u8 {
  options = cli.read<Options>("sweep") catch e { return cli.report(e) }
  run(options) catch e {
    folder = options.folder.text().trim_suffix("/")
    return match e {
      BadSettings(bad) => report(1, "{options.settings.text()}: {bad.message}")
      folders.Conflict(conflict) => report(1, "{folder}/{conflict.name}: {conflict.message}")
      Mistake(mistake) => report(1, "{folder}/{folders.list_name}: {mistake.message}")
      io.Error(error) => report(3, "{error.unquoted()}")
    }
  }

  0
}
