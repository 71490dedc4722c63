import ./helpers { wanting }

fn csv_of(sources: [Text]) -> Text {
  var list = RunList.new()
  list.add_new(wanting(sources))
  Table(list, wanting(sources)).csv()
}

test "only what differs gets a column, and equal values look the same" {
  expect csv_of([
    `{"steps": 10, "at": [0, 1.0], "disk": {"model": "thin"}}`,
    `{"steps": 1e1, "at": [0, 1], "disk": {"model": "thick", "height": 2}}`,
    `{"steps": 10, "at": [0, 5], "disk": {"model": "thin"}}`,
  ]) == """
    run,file,batch,in_study,at[1],disk.height,disk.model
    1,run-0001.json,1,yes,1.0,,thin
    2,run-0002.json,1,yes,1.0,2,thick
    3,run-0003.json,1,yes,5,,thin

    """
}

test "a constant that changes tells the new runs from the earlier ones" {
  var list = RunList.new()
  list.add_new(wanting([`{"batch": 10}`]))
  wanted = wanting([`{"batch": 20}`])
  list.add_new(wanted)
  differences = Table(list, wanted)
  expect differences.csv()
    == "run,file,batch,in_study,.batch\n1,run-0001.json,1,no,10\n2,run-0002.json,2,yes,20\n"
  expect differences.excerpt(list.due(wanted)) == "file           .batch\nrun-0002.json  20\n"
}

fn has_distinct_rows(sources: [Text]) -> Bool {
  rows = csv.rows(csv_of(sources), ',')
  Set.of(rows[0]).size == rows[0].size
    and Set.of(rows[1..].map(row => copy row[4..])).size == wanting(sources).size
}

const lookalikes: List<Text> = [
  `{}`,
  `{"a": ""}`,
  `{"a": " "}`,
  `{"a": null}`,
  `{"a": "null"}`,
  `{"a": 1}`,
  `{"a": "1"}`,
  `{"a": true}`,
  `{"a": "true"}`,
  `{"a": []}`,
  `{"a": "[]"}`,
  `{"a": {}}`,
  `{"a": [1]}`,
  `{"a[0]": 1}`,
  `{"a": {"0": 1}}`,
  `{"a.0": 1}`,
  `{"a": "x"}`,
  `{"a": "\"x\""}`,
  `{"a": "x,\n"}`,
  `{"": {"a": 1}}`,
]

test "runs that look alike get different rows" {
  expect has_distinct_rows([each(lookalikes), each(lookalikes)])
}

test "any different runs get different rows" (samples: List<json.Sample>) {
  expect has_distinct_rows(samples.map(sample => `{"a":` + sample.tree().json() + `}`))
}
