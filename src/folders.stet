// The output folder, which holds the run files, the list of runs and the table.
import file_changes
import io
import json
import ./identities
import ./list_file
import ./mistakes { BadFile, Mistake }
import ./run_lists { Run, RunList, file_name }
import ./saved_tables { Objection }
import ./terminal_text { escape_hidden }
import ./values

pub const list_name = "runs.json"
pub const table_name = "runs.csv"

pub fn bad_file(name: Str, message: Str) -> BadFile { BadFile { file: :in_folder(name), message } }

pub fn is_list_of(folder: Path, file: Path) -> Bool {
  // What's denied can't be read either, and the read has the better message, as for a link.
  io.is_same_file(file, "{folder}/{list_name}") catch io.Error { reason: :denied, .. } { false }
}

pub fn load_list(folder: io.Folder) -> RunList {
  // Numbering only starts afresh if there's no list, and never because it couldn't be read.
  claim if succeeds {
    io.Folder.read_text failed io.Error { reason: :missing, .. }
      or (last list_file.decode returned decoded and identical(decoded, result))
  }

  claim before io.Folder.read_text(_, name, _) { name == list_name }
  claim before list_file.decode(text) { last io.Folder.read_text returned read and read == text }

  source = folder.read_text(list_name) catch io.Error { reason: :missing, .. } {
    return RunList.new()
  }

  list_file.decode(source) catch e { fail bad_file(list_name, e.message) }
}

// Refuses a folder that has more than its list accounts for. If that's a run's file or row, going
// on would give the run a second number, or give its number to another. If it's a column or a cell
// that was added to the table, going on would erase it.
pub fn check_against_list(folder: io.Folder, list: RunList) {
  listed = list.numbers()
  for name in folder.list_names() {
    number = run_lists.number_of_file(name) else continue
    if not listed.has(number) { fail bad_file(name, describe_unlisted("this run")) }
  }

  check_table(folder, list)
}

// The table remembers the numbers even if the run files have been moved. If it has anything else
// that the list can't account for, saving it would erase that.
pub fn check_table(folder: io.Folder, list: RunList) {
  contents = folder.read(table_name) catch io.Error { reason: :missing, .. } { return }
  if saved_tables.first_objection(contents.utf8_lossy(), list) is some(objection) {
    fail bad_file(table_name, describe(objection))
  }
}

fn describe(objection: Objection) -> Text {
  advice = "so move this file away"
  match objection {
    :not_a_table => "this isn't sweep's table, so move it away"
    :unlisted_run(number) => describe_unlisted("run {number}")
    :repeated_heading(heading) => "{describe_heading(heading)} appears more than once, {advice}"
    :unknown_heading(heading) =>
      "{describe_heading(heading)} isn't a parameter of any listed run, {advice}"
    :long_row(line) => "the row on line {line} has more cells than there are headings, {advice}"
  }
}

fn describe_heading(heading: Str) -> Text { "the heading {escape_hidden(json.quote(heading))}" }

fn describe_unlisted(run: Str) -> Text {
  "{run} isn't in the list, so restore the latest {list_name}, or move this file away"
}

// A run that's due may already have its file, from an interrupted command, but not some other file.
pub fn check_names_are_free(folder: io.Folder, due: [Run]) {
  claim if succeeds {
    every run in due { was_found_free(run) }
  }

  for run in due {
    name = file_name(run.number)
    found = folder.read(name) catch io.Error { reason: :missing, .. } { continue }
    if not has_settings(found, run) {
      fail bad_file(name, "this isn't run {run.number}'s file, so move it away")
    }
  }
}

// The run's file was missing when it was read, or else it had the run's own settings.
pub spec fn was_found_free(run: Run) -> Bool {
  (any io.Folder.read(_, name, _) failed io.Error { reason: :missing, .. } {
    name == file_name(run.number)
  })
    or any io.Folder.read(_, name, _) returned found {
      name == file_name(run.number) and has_settings(found, run)
    }
}

fn has_settings(contents: [u8], run: Run) -> Bool {
  source = contents.utf8() else return false
  found = values.parse(source) catch Mistake(_) { return false }
  identities.identity(found) == identities.identity(run.settings())
}

pub fn save_list(folder: io.Folder, list: RunList) {
  // It saves this list, durably, where load_list reads it. A failure isn't hidden.
  claim before list_file.encode(encoded) { identical(encoded, list) }
  claim before io.Folder.save(_, name, data, _, durable) {
    name == list_name and durable and last list_file.encode returned text and data == text.bytes
  }

  claim if succeeds { io.Folder.save returned _ }
  claim never uses files except [io.Folder.save]

  folder.save(list_name, list_file.encode(list))
}

pub fn save_table(folder: io.Folder, csv: Str) {
  // The table never takes the place of the list or a run file.
  claim before io.Folder.save(_, name, _, _, _) { name == table_name }
  claim never uses files except [io.Folder.save]

  folder.save(table_name, csv)
}

pub fn write_runs(folder: io.Folder, runs: [Run]) {
  // A run file never replaces anything.
  claim before file_changes.SaveBatch.stage(_, _, _, options, _) { options.overwrite is :nothing }
  claim never uses files except [files.read, file_changes.save_many, file_changes.SaveBatch.stage]

  // Only these runs get files, each with its own name and its own settings.
  claim never uses file_changes.SaveBatch.stage except [stage_file]
  claim before stage_file(_, _, name, contents) {
    any run in runs { name == file_name(run.number) and is_file_of(contents, run) }
  }

  // None is left out, unless its name was already there.
  claim if succeeds { file_changes.save_many returned _ }
  claim if succeeds {
    every run in runs {
      (any io.Folder.exists(_, name) returned true { name == file_name(run.number) })
        or any stage_file(_, _, name, contents) returned _ {
          name == file_name(run.number) and is_file_of(contents, run)
        }
    }
  }

  file_changes.save_many((edit batch) => {
    for run in runs {
      name = file_name(run.number)
      if folder.exists(name) { continue }  // An interrupted command wrote it.
      stage_file(edit batch, folder, name, json.pretty(run.json) + "\n")
    }
  })
}

spec fn is_file_of(contents: [u8], run: Run) -> Bool {
  json.value_of(run.json) is none or json.value_of(contents) == json.value_of(run.json)
}

fn stage_file(edit batch: file_changes.SaveBatch, folder: io.Folder, name: Str, contents: Str) {
  claim if succeeds {
    any file_changes.SaveBatch.stage(_, _, staged, _, _) returned _ { staged == name }
  }

  only_new = file_changes.SaveOptions { mode: 0o666, overwrite: :nothing }
  batch.stage(folder, name, only_new, add => add(contents))
}
