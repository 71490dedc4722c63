import ./templates { Alternative, Choice, Variation }

fn vary(numbers: [Int], link: Text? = none) -> Template {
  :vary(Variation { values: numbers.map(number => Template.fixed(json.from_int(number))), link })
}

fn combinations(template: Template) -> Text {
  Combinations(template).map(run => run.json()).join(" ")
}

test "settings with no variations are one run" { expect combinations(:object([])) == `{}` }

test "independent values give every combination" {
  expect combinations(:list([vary([1, 2]), vary([3, 4, 5])]))
    == "[1,3] [1,4] [1,5] [2,3] [2,4] [2,5]"
}

test "linked values stay in step, with another variation between them" {
  expect combinations(:list([vary([1, 2], "size"), vary([3, 4]), vary([10, 20], "size")]))
    == "[1,3,10] [1,4,10] [2,3,20] [2,4,20]"
}

test "a parameter varies only in the alternative that brings it" {
  flat = Alternative { name: "flat", members: [] }
  thick = Alternative { name: "thick", members: [:parameter("height", vary([1, 2]))] }
  expect combinations(:object([:choice(Choice { key: "disk", alternatives: [flat, thick] })]))
    == `{"disk":"flat"} {"disk":"thick","height":1} {"disk":"thick","height":2}`
}
