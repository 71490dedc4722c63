test "a key that looks like a path gets a name of its own" {
  top = Place.top()
  expect top.member("a").member("b").name == "a.b"
  expect top.member("a.b").name == `["a.b"]`
  expect top.member("a").item(0).name == "a[0]"
  expect top.member("a[0]").name == `["a[0]"]`
  expect top.member("").member("a").name == `[""].a`
}

test "a place finds its value, if there is one" {
  settings = json.parse(`{"galaxies": [{"mass": 5}]}`).tree()
  galaxies = Place.top().member("galaxies")
  expect galaxies.item(0).member("mass").value_in(settings) == json.from_int(5)
  expect galaxies.item(1).value_in(settings) is none
  expect galaxies.member("0").value_in(settings) is none
  expect Place.top().item(0).value_in(settings) is none
}
