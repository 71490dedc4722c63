// The steps that bring a folder up to date with a study, and the claims about their order.
import io
import ./folders
import ./locks
import ./mistakes { BadFile }
import ./rounding { Digits }
import ./run_lists { Run, RunList, adds_just, has_same_runs, keeps_runs }
import ./studies { Study }
import ./tables { Table }

// The folder's list once it has the study's runs, and those of them that still need their files.
pub data Plan { list: RunList, new_runs: List<Run> }

// What a command prints.
pub data Outcome { new_runs: List<Run>, differences: Table }

// `digits` is just for the table, which is saved while the folder is still locked.
pub fn update_folder(path: Path, study: Study, digits: Digits?) -> Outcome {
  // The list is only read once a file is locked, since a folder's lock may not reach every machine.
  claim before folders.load_list(_) {
    last io.File.lock(_, _, is_shared) returned _ and not is_shared
  }

  // Before the study's runs are looked up, the list gets its defaults, which changes no run.
  claim before folders.save_list(_, _) {
    last folders.load_list returned loaded
      and last RunList.with_defaults(given, declared, _) returned was
      and identical(given, loaded)
      and identical(declared, study.defaults)
      and has_same_runs(loaded, was)
  }

  // Every list that's saved has the recorded defaults as they were, and all of the study's.
  claim before folders.save_list(_, now) {
    last folders.load_list returned loaded
      and now.defaults.keeps(loaded.defaults)
      and now.defaults.agrees_with(study.defaults)
  }

  // Whenever the list is saved, it has every earlier run, with its number.
  claim before folders.save_list(_, now) {
    last folders.load_list returned loaded and every _, run in loaded.runs {
      any _, kept in now.runs { kept.number == run.number and kept.json == run.json }
    }
  }

  // Each is still found by the same values.
  claim before folders.save_list(_, now) {
    last RunList.with_defaults returned was and keeps_runs(was, now)
  }

  // It also has every run of the study, and no other new one.
  claim before folders.save_list(_, now) {
    last RunList.with_defaults returned was and adds_just(was, now, study.runs)
  }

  // Nothing is saved until the list that was read has been checked against the folder.
  claim before folders.save_list(_, _) {
    last folders.load_list returned was
      and last folders.check_against_list(_, checked) returned _
      and identical(checked, was)
  }

  // Numbers are saved before any file has one, so that a crash can't free a number that's in use.
  claim before folders.write_runs(_, runs) {
    last folders.save_list(_, saved) returned _ and every run in runs { saved.lists(run) }
  }

  // A run that has had its file never gets another, which would have it simulated twice.
  claim before folders.write_runs(_, runs) {
    last folders.load_list returned was and every run in runs { not was.has_written(run.number) }
  }

  // A file that's already there is only taken for a run's if it has that run's settings.
  claim before folders.write_runs(_, runs) {
    last folders.check_names_are_free(_, checked) returned _ and checked == runs
  }

  // A run is only marked as written once it has its file, or it would never be simulated.
  claim before folders.save_list(_, now) {
    last RunList.with_defaults returned was and every identity, run in now.runs {
      run.is_pending
        or (was.runs.get(identity) is some(earlier) and not earlier.is_pending)
        or any folders.write_runs(_, runs) returned _ { runs.has(Run { ..run, is_pending: true }) }
    }
  }

  // In the end, every run of the study is listed as written.
  claim if succeeds {
    last folders.save_list(_, saved) returned _ and every identity, _ in study.runs {
      saved.runs.get(identity) is some(run) and not run.is_pending
    }
  }

  // The runs that are reported as new are the ones that were given files.
  claim if succeeds {
    last folders.write_runs(_, runs) returned _ and runs == result.new_runs
  }

  claim never uses files except [
    files.read,
    io.Folder.open_or_create,
    locks.to_update,
    folders.save_list,
    folders.save_table,
    folders.write_runs,
  ]

  // A misspelled default is refused before a missing folder is created.
  if not study.never_set.is_empty() and not io.exists(path) {
    _ = apply_defaults(RunList.new(), study)
  }

  folder = io.Folder.open_or_create(path)
  _lock = locks.to_update(folder)
  var plan = plan_for_folder(folder, study)
  differences = Table(plan.list, study.runs, digits)
  folders.save_list(folder, plan.list)
  folders.write_runs(folder, plan.new_runs)
  folders.check_table(folder, plan.list)  // It may have been edited while the runs were written.
  folders.save_table(folder, differences.csv())
  plan.list.mark_written(study.runs)
  folders.save_list(folder, plan.list)
  Outcome { new_runs: plan.new_runs, differences }
}

pub fn preview_folder(path: Path, study: Study) -> Plan {
  folder = io.Folder.open_to_read(path) catch io.Error { reason: :missing, .. } {
    return make_plan(apply_defaults(RunList.new(), study), study)
  }

  // A plan or a refusal that was made from a half-updated folder could be wrong.
  lock = locks.to_read(folder)
  plan = plan_for_folder(folder, study) catch e {
    if lock.was_bypassed(folder) { return preview_folder(path, study) }
    fail e
  }

  if lock.was_bypassed(folder) { preview_folder(path, study) } else { plan }
}

fn plan_for_folder(folder: io.Folder, study: Study) -> Plan {
  list = folders.load_list(folder)
  folders.check_against_list(folder, list)
  plan = make_plan(apply_defaults(list, study), study)
  folders.check_names_are_free(folder, plan.new_runs)
  plan
}

fn make_plan(take list: RunList, study: Study) -> Plan {
  claim if succeeds { keeps_runs(old list, result.list) }
  claim if succeeds { adds_just(old list, result.list, study.runs) }
  claim if succeeds {
    every run in result.new_runs {
      result.list.lists(run) and not (old list).has_written(run.number)
    }
  }

  list.add_new(study.runs) catch e { fail folders.bad_file(folders.list_name, e.message) }
  Plan { new_runs: list.due(study.runs), list }
}

fn apply_defaults(take list: RunList, study: Study) -> RunList {
  list.with_defaults(study.defaults, study.never_set) catch e {
    fail BadFile { file: :settings, message: "$defaults: {e.message}" }
  }
}
