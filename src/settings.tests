import random
import ./expansion { Combinations }
import ./sketches

fn runs(source: Str) -> List<Text> { Combinations(parse(source).template).map(run => run.json()) }

fn refusal(source: Str) -> Text? {
  _ = parse(source) catch e { return e.message }
  none
}

test "marks work inside objects, lists and other marks" {
  expect runs(`{"at": [0, {"$vary": [1, 2]}], "halo": {"on": true}}`)
    == [`{"at":[0,1],"halo":{"on":true}}`, `{"at":[0,2],"halo":{"on":true}}`]
  expect runs(`{"gas": {"$vary": [null, {"share": {"$vary": [0.1, 0.2]}}]}}`)
    == [`{"gas":null}`, `{"gas":{"share":0.1}}`, `{"gas":{"share":0.2}}`]
}

test "alternatives nest, and two of one choice may bring the same key" {
  expect runs(
    `{"m": {"$choose": {"a": {"x": 1}, "b": {"x": {"$choose": {"c": {}, "d": {"y": 2}}}}}}}`
  ) == [`{"m":"a","x":1}`, `{"m":"b","x":"c"}`, `{"m":"b","x":"d","y":2}`]
}

test "a link reaches into an alternative" {
  choice = `{"$choose": {"a": {}, "b": {"r": {"$vary": [10, 20], "$link": "size"}}}}`
  expect runs(`{"m": CHOICE, "z": {"$vary": [1, 2], "$link": "size"}}`.replace("CHOICE", choice))
    == [`{"m":"a","z":1}`, `{"m":"a","z":2}`, `{"m":"b","r":10,"z":1}`, `{"m":"b","r":20,"z":2}`]
}

test "linked lists must have equal lengths, even inside an alternative" {
  first = `{"a": {"$vary": [1, 2], "$link": "size"}, `
  message = `lists with the link "size" must have equal lengths, but a has 2 and `
  expect refusal(first + `"b": {"$vary": [1, 2, 3], "$link": "size"}}`) == message + "b has 3"
  expect refusal(first + `"b": {"$choose": {"c": {"d": {"$vary": [1], "$link": "size"}}}}}`)
    == message + "b.$choose.c.d has 1"
}

test "a misspelled link is refused" {
  expect refusal(`{"a": {"$vary": [1], "$link": "size"}, "b": {"$vary": [1], "$link": "szie"}}`)
    == `a: no other list has the link "size"`
}

test "an alternative can't replace another parameter" {
  source = each(
    `{"x": 1, "m": {"$choose": {"a": {"x": 2}}}}`,
    `{"x": {"$choose": {"a": {"x": 2}}}}`,
    `{"m": {"$choose": {"a": {"x": 1}}}, "n": {"$choose": {"b": {"x": 2}}}}`,
    `{"x": 1, "m": {"$choose": {"a": {"n": {"$choose": {"b": {"x": 2}}}}}}}`,
  )
  expect refusal(source) == "x: an alternative brings this parameter, but it's already set"
}

test "a malformed mark is refused, with its place" {
  expect refusal("[]") == "must be an object of parameters"
  expect refusal(`{"a": [{"$vary": []}]}`) == "a[0]: $vary needs at least one value"
  expect refusal(`{"a": {"$vary": 1}}`) == "a: $vary needs a list of values"
  expect refusal(`{"a": {"$vary": [1], "link": "x"}}`) == `a: "link" can't be beside $vary`
  expect refusal(`{"a": {"$vary": [1], "$link": 1}}`) == "a: $link needs a name in quotes"
  expect refusal(`{"a": {"$link": "x"}}`) == "a.$link: this mark has to be beside $vary"
  expect refusal(`{"$vary": [{}]}`) == "$vary: this mark has to be the value of a key"
  expect refusal(`{"a": [{"$choose": {}}]}`)
    == "a[0].$choose: this mark has to be the value of a key"
  expect refusal(`{"a": {"$very": [1]}}`)
    == "a.$very: unknown mark: expected $vary, $link or $choose"
  expect refusal(`{"a": {"$choose": {}}}`) == "a: $choose needs at least one alternative"
  expect refusal(`{"a": {"$choose": ["b"]}}`) == "a: $choose needs an object of alternatives"
  expect refusal(`{"a": {"$choose": {"b": 1}}}`) == "a.$choose.b: must be an object of parameters"
  expect refusal(`{"a": {"$choose": {"$all": {}}}}`)
    == "a.$choose.$all: an alternative's name can't start with $"
  expect refusal(`{"a": {"$choose": {"b": {}}, "c": 1}}`) == `a: "c" can't be beside $choose`
}

// The model below doesn't walk a tree. It gives every parameter every position, even in an unchosen
// alternative, keeps the assignments whose links agree, and then drops what's unchosen.
type Kind = single | free | linked_mass | linked_angle | choice
type Position = Int where 0 <= it <= 1

// A parameter is inside an alternative of one of the choices before it, or else at the top.
data Parameter { kind: Kind, owner: u8, alternative: Position }
type Sketch = List<Parameter> where it.size <= 8

fn owner_of(sketch: [Parameter], index: Int) -> Int? {
  var choices = List<Int>()
  for earlier in 0..index {
    if sketch[earlier].kind is :choice { choices.push(earlier) }
  }

  choices.get(Int(sketch[index].owner) % (choices.size + 1))
}

fn source_of(sketch: [Parameter], owner: Int? = none, alternative: Int = 0) -> Text {
  var members = List<Text>()
  for index, parameter in reverse sketch {
    if owner_of(sketch, index) != owner { continue }
    if owner is not none and parameter.alternative != alternative { continue }
    value: Text = match parameter.kind {
      :single => `"0"`
      :free => `{"$vary": ["0", "1"]}`
      :linked_mass => `{"$vary": ["0", "1"], "$link": "mass"}`
      :linked_angle => `{"$vary": ["0", "1"], "$link": "angle"}`
      :choice => `{"$choose": {"0": `
        + source_of(sketch, index, 0)
        + `, "1": `
        + source_of(sketch, index, 1)
        + `}}`
    }

    members.push("\"p{index}\": {value}")
  }

  `{` + members.join(", ") + `}`
}

fn modeled_run(sketch: [Parameter], positions: [Int]) -> Text? {
  var is_chosen = List<Bool>(), members = List<Text>()
  for index, parameter in sketch {
    if parameter.kind is :single and positions[index] != 0 { return none }
    for other in 0..index {
      is_linked =
        parameter.kind is :linked_mass | :linked_angle and sketch[other].kind == parameter.kind
      if is_linked and positions[other] != positions[index] { return none }
    }

    is_chosen.push(match owner_of(sketch, index) {
      some(owner) => is_chosen[owner] and positions[owner] == parameter.alternative
      none => true
    })

    if is_chosen[index] { members.push("\"p{index}\":\"{positions[index]}\"") }
  }

  `{` + members.join(",") + `}`
}

test "the expansion gives each of the model's runs exactly once" (drawn: Sketch) {
  // A link needs two lists, so one that was drawn once gets a partner.
  var sketch: List<Parameter> = copy drawn
  for kind in [Kind.linked_mass, Kind.linked_angle] {
    if sketch.count(parameter => parameter.kind == kind) == 1 {
      sketch.push(Parameter { kind, owner: 1, alternative: 0 })
    }
  }

  var expected = Set<Text>()
  for bits in 0..(1 << sketch.size) {
    positions = List.filled_by(sketch.size, index => (bits >> index) & 1)
    if modeled_run(sketch, positions) is some(run) { expected.add(run) }
  }

  found = runs(source_of(sketch)).map(run => json.normalize(run))
  expect found.sorted() == expected.keys().sorted()
}

test "marks that nest in any way give the model's runs, once each and in order" (seed: u64) {
  var rng = random.new(seed)
  sketch = sketches.draw(edit rng, most_runs: 60)
  source = sketches.source_of(sketch, edit rng)
  expect runs(source).map(run => sketches.run_in(run)) == sketches.combinations(sketch)
}

test "the defaults have to be an object, at the top" {
  expect runs(`{"$defaults": {}, "a": 1}`) == [`{"a":1}`]
  expect refusal(`{"$defaults": null}`) == "$defaults: must be an object of paths and values"
  expect refusal(`{"a": {"$defaults": {}}}`)
    == "a.$defaults: this mark has to be at the top of the file"
  expect refusal(`{"a": {"$choose": {"b": {"$defaults": {}}}}}`)
    == "a.$choose.b.$defaults: this mark has to be at the top of the file"
}
