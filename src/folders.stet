// The output folder, which holds the run files, the list of runs and the table.
import file_changes
import io
import json
import ./list_file
import ./run_lists { Run, RunList, file_name }

pub const list_name = "runs.json"
pub const table_name = "runs.csv"

pub fn load_list(folder: io.Folder) -> RunList {
  source = folder.read_text(list_name) catch io.Error { reason: :missing, .. } {
    return RunList.new()
  }

  list_file.decode(source)
}

pub fn save_list(folder: io.Folder, list: RunList) {
  folder.save(list_name, list_file.encode(list))
}

pub fn save_table(folder: io.Folder, csv: Str) { folder.save(table_name, csv) }

pub fn write_runs(folder: io.Folder, runs: [Run]) {
  // A run file never replaces anything.
  claim before file_changes.SaveBatch.stage(_, _, _, options, _) { options.overwrite is :nothing }

  only_new = file_changes.SaveOptions { mode: 0o666, overwrite: :nothing }
  file_changes.save_many((edit batch) => {
    for run in runs {
      name = file_name(run.number)
      if folder.exists(name) { continue }  // An interrupted command wrote it.
      batch.stage(folder, name, only_new, add => add(json.pretty(run.json) + "\n"))
    }
  })
}
