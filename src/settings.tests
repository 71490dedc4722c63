fn runs(source: Str) -> List<Text> {
  var found = List<Text>()
  parse(source).for_each_combination(run => found.push(run.json()))
  found
}

fn refusal(source: Str) -> Text? {
  _ = parse(source) catch e { return e.message }
  none
}

test "marks work inside objects, lists and other marks" {
  expect runs(`{"at": [0, {"$vary": [1, 2]}], "halo": {"on": true}}`)
    == [`{"at":[0,1],"halo":{"on":true}}`, `{"at":[0,2],"halo":{"on":true}}`]
  expect runs(`{"gas": {"$vary": [null, {"share": {"$vary": [0.1, 0.2]}}]}}`)
    == [`{"gas":null}`, `{"gas":{"share":0.1}}`, `{"gas":{"share":0.2}}`]
}

test "alternatives nest, and two of one choice may bring the same key" {
  expect runs(
    `{"m": {"$choose": {"a": {"x": 1}, "b": {"x": {"$choose": {"c": {}, "d": {"y": 2}}}}}}}`
  ) == [`{"m":"a","x":1}`, `{"m":"b","x":"c"}`, `{"m":"b","x":"d","y":2}`]
}

test "a link reaches into an alternative" {
  choice = `{"$choose": {"a": {}, "b": {"r": {"$vary": [10, 20], "$link": "size"}}}}`
  expect runs(`{"m": CHOICE, "z": {"$vary": [1, 2], "$link": "size"}}`.replace("CHOICE", choice))
    == [`{"m":"a","z":1}`, `{"m":"a","z":2}`, `{"m":"b","r":10,"z":1}`, `{"m":"b","r":20,"z":2}`]
}

test "linked lists must have equal lengths, even inside an alternative" {
  first = `{"a": {"$vary": [1, 2], "$link": "size"}, `
  message = `lists with the link "size" must have equal lengths, but a has 2 and `
  expect refusal(first + `"b": {"$vary": [1, 2, 3], "$link": "size"}}`) == message + "b has 3"
  expect refusal(first + `"b": {"$choose": {"c": {"d": {"$vary": [1], "$link": "size"}}}}}`)
    == message + "b.$choose.c.d has 1"
}

test "a misspelled link is refused" {
  expect refusal(`{"a": {"$vary": [1], "$link": "size"}, "b": {"$vary": [1], "$link": "szie"}}`)
    == `a: no other list has the link "size"`
}

test "an alternative can't replace another parameter" {
  source = each(
    `{"x": 1, "m": {"$choose": {"a": {"x": 2}}}}`,
    `{"x": {"$choose": {"a": {"x": 2}}}}`,
    `{"m": {"$choose": {"a": {"x": 1}}}, "n": {"$choose": {"b": {"x": 2}}}}`,
    `{"x": 1, "m": {"$choose": {"a": {"n": {"$choose": {"b": {"x": 2}}}}}}}`,
  )
  expect refusal(source) == "x: an alternative brings this parameter, but it's already set"
}

test "a malformed mark is refused, with its place" {
  expect refusal("[]") == "must be an object of parameters"
  expect refusal(`{"a": [{"$vary": []}]}`) == "a[0]: $vary needs at least one value"
  expect refusal(`{"a": {"$vary": 1}}`) == "a: $vary needs a list of values"
  expect refusal(`{"a": {"$vary": [1], "link": "x"}}`) == `a: "link" can't be beside $vary`
  expect refusal(`{"a": {"$vary": [1], "$link": 1}}`) == "a: $link needs a name in quotes"
  expect refusal(`{"a": {"$link": "x"}}`) == "a.$link: this mark has to be beside $vary"
  expect refusal(`{"$vary": [{}]}`) == "$vary: this mark has to be the value of a key"
  expect refusal(`{"a": [{"$choose": {}}]}`)
    == "a[0].$choose: this mark has to be the value of a key"
  expect refusal(`{"a": {"$very": [1]}}`)
    == "a.$very: unknown mark: expected $vary, $link or $choose"
  expect refusal(`{"a": {"$choose": {}}}`) == "a: $choose needs at least one alternative"
  expect refusal(`{"a": {"$choose": ["b"]}}`) == "a: $choose needs an object of alternatives"
  expect refusal(`{"a": {"$choose": {"b": 1}}}`) == "a.$choose.b: must be an object of parameters"
  expect refusal(`{"a": {"$choose": {"b": {}}, "c": 1}}`) == `a: "c" can't be beside $choose`
}
