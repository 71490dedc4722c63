type Disk = thin | thick | warped | barred | absent

fn named(name: Str) -> Identity { identities.identity(:text(name)) }

fn runs_for(disks: [Disk]) -> Map<Identity, Text> {
  Map.of(disks, disk => (named("{disk.name}"), "{disk.name}"))
}

fn earlier(number: Number) -> Run { Run { number, batch: 0, is_pending: false, json: "" } }

test "however a study changes, a run's number is its rank of first appearance" (
  studies: List<List<Disk>>,
) {
  var list = RunList.new(), seen = List<Disk>()
  for disks in studies {
    seen_before = seen.size
    for disk in disks { _ = seen.push_unique(disk) }

    list.add_new(runs_for(disks))
    expect list.due(runs_for(disks)).map(run => run.json) == runs_for(seen[seen_before..]).values()
    list.mark_written(runs_for(disks))
    expect list.runs.size == seen.size
    for index, disk in seen {
      expect list.runs.get(named("{disk.name}"))?.number == index + 1
    }
  }
}

test "a gap in the earlier numbers isn't filled" {
  var list = RunList.new()
  list.restore(named("thin"), earlier(0))
  list.restore(named("thick"), earlier(7))
  wanted = runs_for([:warped, :thin])
  list.add_new(wanted)
  expect list.due(wanted) == [Run { number: 8, batch: 1, is_pending: true, json: "warped" }]
}

test "a run that never got its file is due whenever it's wanted again" {
  var list = RunList.new()
  list.add_new(runs_for([:thin, :thick]))
  list.mark_written(runs_for([:thick]))
  expect list.due(runs_for([:thick])).is_empty()
  expect list.due(runs_for([:thick, :thin])).map(run => run.number) == [1]
}

test "a list can't repeat a number or a run, or count past the largest number" {
  var list = RunList.new()
  list.restore(named("thin"), earlier(1))
  expect list.restore(named("thick"), earlier(1)) fails Mistake { message: "run 1 is listed twice" }

  expect list.restore(named("thin"), earlier(2)) fails Mistake {
    message: "runs 1 and 2 have equal settings",
  }

  list.restore(named("thick"), earlier(Int.max_value()))
  expect list.add_new(runs_for([:warped])) fails Mistake {
    message: "there's no number left after 9223372036854775807",
  }
}

test "a run's file is known by its name" (number: Number) {
  expect number_of_file(file_name(number)) == number
  expect number_of_file("{file_name(number)}.log") is none
  expect number_of_file("{number}") is none
}
