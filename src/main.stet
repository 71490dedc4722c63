// sweep [--dry-run] [--digits N] SETTINGS FOLDER
import cli
import io
import system
import ./folders
import ./locks
import ./mistakes { BadFile }
import ./rounding { Digits }
import ./run_lists { Run, RunList, adds_just, has_same_runs, keeps_runs }
import ./settings as settings_file
import ./studies { Study }
import ./tables { Table }

// Expands a settings file into simulation runs, and writes a file in the folder for each new one.
data Options {
  settings: cli.File,  // JSON, with $vary, $link, $choose, $exclude and $defaults marks
  folder: cli.File,    // holds the run files, their list (runs.json) and their table (runs.csv)
  dry_run: Bool,       // show the new runs, and write nothing
  digits: Digits?,     // round the tables' numbers to N significant digits, from 1 to 17
}

Options is cli.Cli {
  settings as "SETTINGS", folder as "FOLDER", dry_run as "-n --dry-run", digits as "--digits N"
}

// The command line gives the folder's own list of runs as the settings.
type ListAsSettings {}

// The new runs couldn't be printed. No later command will print those that were written.
type PrintFailed { error: io.Error, written: List<Run> }

type Plan { list: RunList, new_runs: List<Run>, differences: Table }

fn read_study(file: cli.File) -> Study {
  source = io.read_text(file.path())
  settings = settings_file.parse(source) catch e {
    fail BadFile { file: :settings, message: e.message }
  }

  studies.expand(settings)
}

fn apply_defaults(take list: RunList, study: Study) -> RunList {
  list.with_defaults(study.defaults, study.never_set) catch e {
    fail BadFile { file: :settings, message: "$defaults: {e.message}" }
  }
}

fn make_plan(take list: RunList, study: Study, digits: Digits?) -> Plan {
  claim if succeeds { keeps_runs(old list, result.list) }
  claim if succeeds { adds_just(old list, result.list, study.runs) }
  claim if succeeds {
    every run in result.new_runs {
      result.list.lists(run) and not (old list).has_written(run.number)
    }
  }

  list.add_new(study.runs) catch e { fail folders.bad_file(folders.list_name, e.message) }
  differences = Table(list, study.runs, digits)
  Plan { new_runs: list.due(study.runs), differences, list }
}

fn plan_for_folder(folder: io.Folder, study: Study, digits: Digits?) -> Plan {
  list = folders.load_list(folder)
  folders.check_list_is_current(folder, list)
  plan = make_plan(apply_defaults(list, study), study, digits)
  folders.check_names_are_free(folder, plan.new_runs)
  plan
}

fn preview_folder(path: Path, study: Study, digits: Digits?) -> Plan {
  folder = io.Folder.open_to_read(path) catch io.Error { reason: :missing, .. } {
    return make_plan(apply_defaults(RunList.new(), study), study, digits)
  }

  // A plan or a refusal that was made from a half-updated folder could be wrong.
  lock = locks.to_read(folder)
  plan = plan_for_folder(folder, study, digits) catch e {
    if lock.was_bypassed(folder) { return preview_folder(path, study, digits) }
    fail e
  }

  if lock.was_bypassed(folder) { preview_folder(path, study, digits) } else { plan }
}

fn update_folder(path: Path, study: Study, digits: Digits?) -> Plan {
  // The list is only read once a file is locked, since a folder's lock may not reach every machine.
  claim before folders.load_list(_) {
    last io.File.lock(_, _, is_shared) returned _ and not is_shared
  }

  // Before the study's runs are looked up, the list gets its defaults, which changes no run.
  claim before folders.save_list(_, _) {
    last folders.load_list returned loaded
      and last RunList.with_defaults(given, declared, _) returned was
      and identical(given, loaded)
      and identical(declared, study.defaults)
      and has_same_runs(loaded, was)
  }

  // Every list that's saved has the recorded defaults as they were, and all of the study's.
  claim before folders.save_list(_, now) {
    last folders.load_list returned loaded
      and now.defaults.keeps(loaded.defaults)
      and now.defaults.agrees_with(study.defaults)
  }

  // Whenever the list is saved, it has every earlier run, with its number.
  claim before folders.save_list(_, now) {
    last folders.load_list returned loaded and every _, run in loaded.runs {
      any _, kept in now.runs { kept.number == run.number and kept.json == run.json }
    }
  }

  // Each is still found by the same values.
  claim before folders.save_list(_, now) {
    last RunList.with_defaults returned was and keeps_runs(was, now)
  }

  // It also has every run of the study, and no other new one.
  claim before folders.save_list(_, now) {
    last RunList.with_defaults returned was and adds_just(was, now, study.runs)
  }

  // Nothing is saved until the list that was read has been checked against the folder.
  claim before folders.save_list(_, _) {
    last folders.load_list returned was
      and last folders.check_list_is_current(_, checked) returned _
      and identical(checked, was)
  }

  // Numbers are saved before any file has one, so that a crash can't free a number that's in use.
  claim before folders.write_runs(_, runs) {
    last folders.save_list(_, saved) returned _ and every run in runs { saved.lists(run) }
  }

  // A run that has had its file never gets another, which would have it simulated twice.
  claim before folders.write_runs(_, runs) {
    last folders.load_list returned was and every run in runs { not was.has_written(run.number) }
  }

  // A file that's already there is only taken for a run's if it has that run's settings.
  claim before folders.write_runs(_, runs) {
    last folders.check_names_are_free(_, checked) returned _ and checked == runs
  }

  // A run is only marked as written once it has its file, or it would never be simulated.
  claim before folders.save_list(_, now) {
    last RunList.with_defaults returned was and every identity, run in now.runs {
      run.is_pending
        or (was.runs.get(identity) is some(earlier) and not earlier.is_pending)
        or any folders.write_runs(_, runs) returned _ { runs.has(Run { ..run, is_pending: true }) }
    }
  }

  // In the end, every run of the study is listed as written.
  claim if succeeds {
    last folders.save_list(_, saved) returned _ and every identity, _ in study.runs {
      saved.runs.get(identity) is some(run) and not run.is_pending
    }
  }

  // The runs that are reported as new are the ones that were given files.
  claim if succeeds {
    last folders.write_runs(_, runs) returned _ and runs == result.new_runs
  }

  claim never uses files except [
    files.read,
    io.Folder.open_or_create,
    locks.to_update,
    folders.save_list,
    folders.save_table,
    folders.write_runs,
  ]

  // A misspelled default is refused before a missing folder is created.
  if not study.never_set.is_empty() and not io.exists(path) {
    _ = apply_defaults(RunList.new(), study)
  }

  folder = io.Folder.open_or_create(path)
  _lock = locks.to_update(folder)
  var plan = plan_for_folder(folder, study, digits)
  folders.save_list(folder, plan.list)
  folders.write_runs(folder, plan.new_runs)
  folders.check_table(folder, plan.list)  // It may have been edited while the runs were written.
  folders.save_table(folder, plan.differences.csv())
  plan.list.mark_written(study.runs)
  folders.save_list(folder, plan.list)
  plan
}

fn summary(study: Study, new_count: Int) -> Text {
  total = study.runs.size
  var text = total.with_noun("run", "runs")
  text.add(": {new_count.with_commas()} new, {(total - new_count).with_commas()} earlier")
  if study.excluded_count > 0 { text.add("; {study.excluded_count.with_commas()} excluded") }
  if study.duplicate_count > 0 {
    text.add("; {study.duplicate_count.with_noun("duplicate", "duplicates")} merged")
  }

  text
}

fn execute(options: Options) {
  claim if options.dry_run { update_folder never called }
  claim if succeeds and not options.dry_run { update_folder returned _ }

  // The folder gets the study that the settings file expands to.
  claim before settings_file.parse(source) {
    any io.read_text(path, _) returned text { path == options.settings.path() and text == source }
  }

  claim before studies.expand(settings) {
    last settings_file.parse returned parsed and identical(parsed, settings)
  }

  claim before update_folder(_, study, _) {
    last studies.expand returned expanded and identical(expanded, study)
  }

  // Once the folder is updated, only the print can fail, and that failure has just the new runs.
  claim after update_folder returned plan {
    (succeeds and io.write_stdout returned _)
      or (fails PrintFailed(failure) and failure.written == plan.new_runs)
  }

  claim if options.dry_run and fails PrintFailed(failure) { failure.written.is_empty() }

  claim never uses files except [files.read, io.Folder.lock, io.File.lock, update_folder]

  path = options.folder.path()
  if folders.is_list_of(path, options.settings.path()) { fail ListAsSettings {} }
  study = read_study(options.settings)
  for warning in study.warnings { io.print_error("sweep: warning: {warning.message()}") }

  plan = if options.dry_run {
    preview_folder(path, study, options.digits)
  } else {
    update_folder(path, study, options.digits)
  }

  io.write_stdout(plan.differences.excerpt(plan.new_runs)) catch error {
    fail PrintFailed { error, written: if options.dry_run { [] } else { plan.new_runs } }
  }

  suffix = if options.dry_run { " (dry run: nothing was written)" } else { "" }
  io.print_error(summary(study, plan.new_runs.size) + suffix)
}

fn report(exit_code: u8, message: Str) -> u8 {
  io.report(exit_code, "sweep: {system.unquoted_line(message)}")
}

fn unprinted_notice(written: [Run], folder: Str) -> Text {
  batches = Set.of(written.map(run => run.batch)).keys().sorted()
  noun = if batches.size == 1 { "batch" } else { "batches" }
  numbers = batches.map(batch => "{batch}").join(", ")
  "{written.size.with_noun("new run was", "new runs were")} written, but printing failed: "
    + "see {noun} {numbers} in {folder}/{folders.table_name}"
}

fn report_failed_print(failure: PrintFailed, folder: Str) -> u8 {
  // A closed pipe gets no error message, and the code that a shell gives for SIGPIPE.
  exit_code: u8 = if failure.error.reason is :closed {
    141
  } else {
    report(3, failure.error.unquoted())
  }

  if failure.written.is_empty() { return exit_code }
  report(exit_code, unprinted_notice(failure.written, folder))
}

// If N is left out, --digits takes an operand for it, and cli would only say that one is missing.
fn report_command_line(error: cli.Error) -> u8 {
  arguments = Env.args()
  if error.reason is :too_few
      and arguments.find_where(argument => argument == "--digits") is some(at)
      and arguments.get(at + 1)?.to_int() is none {
    return cli.report(cli.invalid("sweep", "--digits needs a whole number after it"))
  }

  cli.report(error)
}

pub fn main() -> u8 {
  options = cli.read<Options>("sweep") catch e { return report_command_line(e) }
  execute(options) catch e {
    folder = options.folder.text().trim_suffix("/")
    return match e {
      ListAsSettings(_) =>
        report(2, "SETTINGS can't be the folder's {folders.list_name}, which is the list of runs")
      BadFile(bad) => match bad.file {
        :settings => report(1, "{options.settings.text()}: {bad.message}")
        :in_folder(name) => report(1, "{folder}/{name}: {bad.message}")
      }
      PrintFailed(failure) => report_failed_print(failure, folder)
      io.Error(error) if error.reason is :not_utf8 =>
        report(1, "{error.path}: must be saved as UTF-8")
      io.Error(error) => report(3, "{error.unquoted()}")
    }
  }

  0
}
