// The list of every run that has been given a number.
import json { Tree }
import ./defaults { Defaults }
import ./identities { Identity }
import ./mistakes { Mistake }
import ./places { Place }
import ./terminal_text { escape_hidden }

pub type Number = Int where it >= 0

pub data Run {
  number: Number,
  // The runs that one command adds share a batch. The first is 1.
  batch: Number,
  // The run has its number, but its file may not have been written yet.
  is_pending: Bool,
  json: Text,
}

pub fn Run.settings(self) -> Tree {
  Tree.read_json(@json) else panic("a run's settings aren't JSON")
}

pub type RunList {
  // Each run is under the identity that these defaults give it.
  pub readonly defaults: Defaults,
  pub readonly runs: Map<Identity, Run>,
  pub readonly last_number: Number,
  pub readonly last_batch: Number,
}
  claim every _, run in @runs { run.number <= @last_number }
  // No two runs share a number.
  claim every identity, run in @runs {
    every other_identity, other in @runs {
      identity == other_identity or run.number != other.number
    }
  }

pub fn RunList.new(defaults: Defaults = Defaults.empty()) -> RunList {
  RunList { defaults, runs: Map(), last_number: 0, last_batch: 0 }
}

pub fn RunList.numbers(self) -> Set<Number> { Set.of(@runs.map((_, run) => run.number)) }

pub spec fn RunList.lists(self, run: Run) -> Bool {
  any _, listed in @runs { listed == run }
}

pub spec fn RunList.has_written(self, number: Number) -> Bool {
  any _, run in @runs { run.number == number and not run.is_pending }
}

// Every run of `before` is in `after`, with the same number and settings.
pub spec fn keeps_runs(before: RunList, after: RunList) -> Bool {
  every identity, run in before.runs {
    after.runs.get(identity) is some(kept) and kept.number == run.number and kept.json == run.json
  }
}

// The two list just the same runs, though perhaps under other identities.
pub spec fn has_same_runs(before: RunList, after: RunList) -> Bool {
  (every _, run in before.runs { after.lists(run) })
    and (every _, run in after.runs { before.lists(run) })
    and after.last_number == before.last_number
}

// `after` has every wanted run, and its only new runs are wanted ones, with the next numbers.
pub spec fn adds_just(before: RunList, after: RunList, wanted: Map<Identity, Text>) -> Bool {
  (every identity, _ in wanted { after.runs.has(identity) })
    and (every identity, run in after.runs {
      before.runs.has(identity)
        or (wanted.get(identity) == run.json
          and before.last_number < run.number <= after.last_number)
    })
    and after.last_number - before.last_number == after.runs.size - before.runs.size
}

// Adds a run that already has a number. Such runs have to come in the order of their numbers.
pub fn RunList.restore(edit self, identity: Identity, take run: Run) {
  require run.number >= @last_number
  claim keeps_runs(old self, self)
  claim if succeeds {
    @runs.get(identity) == old run and @runs.size == (old @runs).size + 1
  }

  claim every other, earlier in old @runs { @runs.get(other) == earlier }

  if run.number == @last_number and not @runs.is_empty() {
    fail Mistake { message: "run {run.number} is listed twice" }
  }

  if @runs.get(identity) is some(twin) { fail equal_runs(twin, run, @defaults) }

  @last_number = run.number
  @last_batch = max(@last_batch, run.batch)
  @runs[identity] = run
}

// Returns the same runs under the declared defaults, which may only add to the recorded ones.
// `never_set` has those of their parameters that no combination of the study sets.
pub fn RunList.with_defaults(take self, declared: Defaults, never_set: [Place]) -> RunList {
  claim if succeeds { has_same_runs(old self, result) }
  claim if succeeds {
    result.defaults.keeps(old @defaults) and result.defaults.agrees_with(declared)
  }

  // If there's a new default, each run is looked up afresh by what it now counts as having.
  claim if succeeds {
    identical(result, old self)
      or every identity, run in result.runs { identity == result.defaults.identity(run.settings()) }
  }

  extended = @defaults.extended_to(declared)
  if declared.by_place.all((place, _) => @defaults.by_place.has(place)) { return self }
  @check_some_run_sets(never_set.filter(place => not @defaults.by_place.has(place)))

  var runs = Map<Identity, Run>()
  for _, run in @runs {
    identity = extended.identity(run.settings())
    if runs.get(identity) is some(twin) { fail equal_runs(twin, run, extended) }
    runs[identity] = run
  }

  RunList { defaults: extended, runs, last_number: @last_number, last_batch: @last_batch }
}

fn equal_runs(first: Run, second: Run, defaults: Defaults) -> Mistake {
  cause = if defaults.by_place.is_empty() { "" } else { " once the defaults are counted" }
  Mistake { message: "runs {first.number} and {second.number} have equal settings{cause}" }
}

// A misspelled default would be recorded for good, and the runs that it was meant for repeated.
fn RunList.check_some_run_sets(self, take parameters: List<Place>) {
  for _, run in @runs {
    if parameters.is_empty() { return }
    settings = run.settings()
    parameters.retain(place => place.value_in(settings) is none)
  }

  if parameters.first() is some(unknown) {
    name = escape_hidden(unknown.name)
    fail Mistake { message: "no run has a parameter {name}, so it's probably misspelled" }
  }
}

// Gives the next numbers, in order, to the wanted runs that aren't listed yet.
pub fn RunList.add_new(edit self, wanted: Map<Identity, Text>) {
  claim every identity, run in old @runs { @runs.get(identity) == run }
  claim if max(old @last_number + wanted.size, old @last_batch + 1) <= Int.max_value() { succeeds }
  claim if succeeds {
    every identity, _ in wanted { @runs.has(identity) }
  }

  // Whatever is added was asked for, and gets a number above all earlier ones, with none skipped.
  claim every identity, run in @runs {
    (old @runs).has(identity)
      or (wanted.get(identity) == run.json and run.number > old @last_number and run.is_pending)
  }

  claim @last_number - old @last_number == @runs.size - (old @runs).size

  earlier_batch = @last_batch
  for identity, spelled in wanted {
    if @runs.has(identity) { continue }
    @last_batch = next_after(earlier_batch)
    @last_number = next_after(@last_number)
    @runs[identity] = Run {
      number: @last_number,
      batch: @last_batch,
      is_pending: true,
      json: spelled,
    }
  }
}

fn next_after(number: Number) -> Number {
  number.checked_add(1) else fail Mistake { message: "there's no number left after {number}" }
}

// Returns the wanted runs that still need their files.
pub fn RunList.due(self, wanted: Map<Identity, Text>) -> List<Run> {
  claim every run in result { run.is_pending and @lists(run) }
  claim every identity, run in @runs {
    result.has(run) == (run.is_pending and wanted.has(identity))
  }

  var due = List<Run>()
  for identity, run in @runs {
    if run.is_pending and wanted.has(identity) { due.push(run) }
  }

  due
}

// Records that every wanted run has had its file written.
pub fn RunList.mark_written(edit self, wanted: Map<Identity, Text>) {
  claim keeps_runs(old self, self)
  claim @runs.size == (old @runs).size and @last_number == old @last_number
  claim every identity, run in @runs {
    (old @runs).get(identity) is some(before)
      and run.is_pending == (before.is_pending and not wanted.has(identity))
  }

  for identity, edit run in @runs {
    if wanted.has(identity) { run.is_pending = false }
  }
}

pub fn file_name(number: Number) -> Text { "run-{number.zero_pad(4)}.json" }

pub proof fn runs_never_share_a_file(first: Number, second: Number) {
  claim if file_name(first) == file_name(second) { first == second }
}

pub fn number_of_file(name: Str) -> Number? {
  number = try Number.of(try name.trim_prefix("run-").trim_suffix(".json").to_int())
  if file_name(number) == name { number } else { none }
}
