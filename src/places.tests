test "a key that looks like a path gets a name of its own" {
  top = Place.top()
  expect top.member("a").member("b").name == "a.b"
  expect top.member("a.b").name == `["a.b"]`
  expect top.member("a").item(0).name == "a[0]"
  expect top.member("a[0]").name == `["a[0]"]`
  expect top.member("").member("a").name == `[""].a`
}

test "a place finds its value, if there is one" {
  settings = json.parse(`{"galaxies": [{"mass": 5}]}`).tree()
  galaxies = Place.top().member("galaxies")
  expect galaxies.item(0).member("mass").value_in(settings) == json.from_int(5)
  expect galaxies.item(1).value_in(settings) is none
  expect galaxies.member("0").value_in(settings) is none
  expect Place.top().item(0).value_in(settings) is none
}

// A key is made of these pieces, most of which have a meaning in a name.
const pieces: List<Text> = ["a", "0", ".", "[", "]", `"`, `\`, "\n", " ", "é"]

fn text_of(picks: [u8]) -> Text { picks.map(pick => pieces[Int(pick) % pieces.size]).join("") }

type DrawnStep = key(List<u8>) | index(Size)
type DrawnSteps = List<DrawnStep> where it.size < 10

test "a place's name reads back as that place" (first: List<u8>, others: DrawnSteps) {
  var place = Place.top().member(text_of(first))
  for step in others {
    place = match step {
      :key(picks) => place.member(text_of(picks))
      :index(index) => place.item(index)
    }
  }

  expect parse(place.name) == place
}

test "any text is refused, or is read as the place with that name" (picks: List<u8>) {
  if parse(text_of(picks)) is some(place) { expect place.name == text_of(picks) }
}

test "a name that's malformed, or isn't spelled as rules spell it, is refused" {
  expect parse(each("", ".", ".a", "a.", "a..b", "a]", `a"b`, "a[", "a[]", "a[0", "a[0]b")) is none
  expect parse(each("a[b]", "a[-1]", "a[+1]", "a[01]", "a[ 1]", "a[99999999999999999999]")) is none
  expect parse(each(`["a"]`, `a.["b.c"]`, `["a.b"`, `["a.b]`, `["a.b\"]`, `["a\u002eb"]`)) is none
}

test "a place that no run could have is refused" {
  expect parse(each("[0].a", "$vary", "a.$link", `["$a.b"]`)) is none
  expect parse("a" + ".a".repeat(99)) is not none
  expect parse("a" + ".a".repeat(each(100, 100_000))) is none
}
