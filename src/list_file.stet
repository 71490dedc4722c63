// Reads and writes the list of runs as JSON, with a line for each run.
import json { Json }
import ./defaults { Defaults }
import ./marks
import ./mistakes { Mistake, json_mistake, mistake }
import ./places { Place }
import ./run_lists { Number, Run, RunList }
import ./values

data SavedList { defaults: json.RawJson?, runs: List<SavedRun> }
SavedList is Json { is_saved = true }

// The defaults suit a run that someone lists by hand.
data SavedRun { number: Number, batch: Number = 0, pending: Bool = false, settings: json.RawJson }
SavedRun is Json { omits_defaults = true }

pub fn encode(list: RunList) -> Text {
  lines = list.runs.map((_, run) => "\n  {encode_run(run)}")
  defaults_member: Text = if list.defaults.by_place.is_empty() {
    ""
  } else {
    "\"defaults\": {list.defaults.json()}, "
  }

  "\{{defaults_member}\"runs\": [{lines.join(",")}\n]}\n"
}

fn encode_run(run: Run) -> Text {
  settings = json.RawJson.read_json(run.json) else panic("a run's settings aren't JSON")
  json.encode(SavedRun { number: run.number, batch: run.batch, pending: run.is_pending, settings })
}

// Identities aren't saved but worked out again, so the file can be reformatted or written by hand.
pub fn decode(source: Str) -> RunList {
  // The list has the file's defaults and just its runs, each as it was saved, under the identity
  // of its settings.
  claim if succeeds {
    any json.decode_saved<SavedList>(text) returned file {
      text == source
        and read_defaults(file.defaults) returns recorded
        and identical(result.defaults, recorded)
        and result.runs.size == file.runs.size
        and every run in file.runs { is_restored(run, result) }
    }
  }

  var saved = json.decode_saved<SavedList>(source) catch e { fail json_mistake(e) }
  saved.runs.sort_by(run => run.number)
  var list = RunList.new(read_defaults(saved.defaults))
  for index, run in saved.runs {
    invariant list.runs.size == index and every at in 0..index { is_restored(saved.runs[at], list) }

    settings = read_settings(run) catch e {
      fail Mistake { message: "run {run.number}: {e.message}" }
    }

    list.restore(list.defaults.identity(settings), Run {
      number: run.number,
      batch: run.batch,
      is_pending: run.pending,
      json: settings.json(),
    })
  }

  list
}

spec fn is_restored(saved: SavedRun, list: RunList) -> Bool {
  settings = read_settings(saved) catch _ { return false }
  list.runs.get(list.defaults.identity(settings)) is some(run)
    and run.number == saved.number
    and run.batch == saved.batch
    and run.is_pending == saved.pending
    and run.json == settings.json()
}

fn read_defaults(saved: json.RawJson?) -> Defaults {
  raw = saved else return Defaults.empty()
  section = Place.top().member("defaults")
  written = values.parse(raw.text()) catch e { fail mistake(section, e.message) }
  defaults.read(written, section)
}

fn read_settings(run: SavedRun) -> json.Tree {
  settings = values.parse(run.settings.text())
  if settings is not :object(_) { fail Mistake { message: "the settings must be an object" } }
  if marks.mark_inside(settings) is some(mark) {
    fail Mistake { message: "{json.quote(mark)} is a mark, so write this run's own values" }
  }

  settings
}
