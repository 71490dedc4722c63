// Shortens a table's numbers, without making any two of its rows alike.
part of tables

// Rounds the numbers. Rows that would then be alike keep in full the numbers on which they differ.
// That can't make a row like any other, since a number in full still rounds to what it did.
pub fn Table.round(edit self, digits: Digits) {
  leaders = @leaders_when_rounded(digits)
  for edit column in @columns { column.round(digits, leaders) }
}

// Groups the rows that would have equal values in every column, and gives each its group's first.
fn Table.leaders_when_rounded(self, digits: Digits) -> List<Size> {
  var leaders: List<Size> = List.filled(@rows.size, 0)
  for column in @columns {
    classes = column.classes_when_rounded(digits)
    var firsts = Map<(Size, Size?), Size>()
    for row, cell in column.cells {
      leaders[row] = firsts.get_or_insert((leaders[row], cell.map(at => classes[at])), row)
    }
  }

  leaders
}

// Gives each value a class, which it shares with those that would be equal to it. Spellings can't
// be compared for this, since 0.30 keeps its own and 0.301 becomes 0.3.
fn Column.classes_when_rounded(self, digits: Digits) -> List<Size> {
  var classes = List<Size>(), firsts = Map<Identity, Size>()
  for position, spelling in @spellings {
    number = json.Number.of(shorten(spelling, digits)) else {
      classes.push(position)
      continue
    }

    classes.push(firsts.get_or_insert(identities.identity(:number(number)), position))
  }

  classes
}

fn Column.round(edit self, digits: Digits, leaders: [Size]) {
  var differing = Set<Size>()
  for row, leader in leaders {
    if @cells[row] != @cells[leader] { differing.add(leader) }
  }

  full_count = @spellings.size
  @spellings += @spellings.map(spelling => shorten(spelling, digits))
  for row, leader in leaders {
    if @cells[row] is some(position) and not differing.has(leader) {
      @cells[row] = full_count + position
    }
  }
}

// A string is never spelled like a number, so it's left alone.
fn shorten(spelling: Str, digits: Digits) -> Text {
  if json.Number.of(spelling) is none { return spelling }
  rounding.shorten(spelling, digits).into_text() else panic("a number is ASCII")
}
