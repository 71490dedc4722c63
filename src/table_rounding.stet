// Shortens a table's numbers, without making any two of its rows alike.
part of tables

// What a column shows in place of its numbers, and in which rows.
type Rounded { numbers: RoundedNumbers, applies_to_row: List<Bool> }

// For each of a column's entries, its rounded number, or none if it isn't a number.
type RoundedNumbers = List<json.Number?>

// Rows that rounding would make alike keep in full the numbers on which they differ. That can't
// make a row like any other, since a number in full still rounds to what it did.
fn Table.round(edit self, digits: Digits) {
  by_column = @columns.map(column => column.entries.map(entry => entry.rounded(digits)))
  leaders = @leaders_when_rounded(by_column)
  for index, numbers in take by_column {
    edit column = @columns[index]
    column.rounded = Rounded { numbers, applies_to_row: column.agreement_in_groups(leaders) }
  }
}

fn Entry.rounded(self, digits: Digits) -> json.Number? {
  :number(number) = self else return none
  text = rounding.shorten(number.source, digits).into_text() else panic("a number is ASCII")
  shorter = json.Number.of(text) else panic("a rounded number is still a number")
  shorter
}

// Groups the rows that would have equal values in every column, and gives each its group's first.
fn Table.leaders_when_rounded(self, by_column: [RoundedNumbers]) -> List<Size> {
  var leaders: List<Size> = List.filled(@rows.size, 0)
  for index, column in @columns {
    classes = classes_of(by_column[index])
    var firsts = Map<(Size, Size?), Size>()
    for row, cell in column.cells {
      leaders[row] = firsts.get_or_insert((leaders[row], cell.map(at => classes[at])), row)
    }
  }

  leaders
}

// Gives each entry a class, which it shares with those that would be equal to it. Spellings can't
// be compared for this, since 0.30 keeps its own and 0.301 becomes 0.3.
fn classes_of(numbers: RoundedNumbers) -> List<Size> {
  var firsts = Map<Identity, Size>()
  List.filled_by(numbers.size, position => {
    number = numbers[position] else return position
    firsts.get_or_insert(identities.identity(:number(number)), position)
  })
}

// Says of each row whether its whole group has the same entry in this column.
fn Column.agreement_in_groups(self, leaders: [Size]) -> List<Bool> {
  var differing = Set<Size>()
  for row, leader in leaders {
    if @cells[row] != @cells[leader] { differing.add(leader) }
  }

  leaders.map(leader => not differing.has(leader))
}
