// The values that the simulator uses for parameters that a run leaves out.
import json { Tree }
import ./identities { Identity }
import ./places { Place }
import ./values { mistake }

// No default's place is inside another's.
pub type Defaults { pub readonly by_place: Map<Place, Tree> }

pub fn Defaults.empty() -> Defaults { Defaults { by_place: Map() } }

// Reads an object of paths and their values. `section` is where it's written.
pub fn read(written: Tree, section: Place) -> Defaults {
  claim if succeeds { result.stands_for(written) }

  :object(fields) = written else fail mistake(section, "must be an object of paths and values")
  var by_place = Map<Place, Tree>()
  for index, name in fields.names {
    place = read_place(name, section)
    check_value(fields.values[index], place, section)
    by_place[place] = fields.values[index]
  }

  check_apart(by_place.keys(), section)
  Defaults { by_place }
}

// These are just the defaults that are written, each at the place that its key names.
pub spec fn Defaults.stands_for(self, written: Tree) -> Bool {
  written is :object(fields)
    and (every name in fields.names {
      any place, _ in @by_place { place.name == name }
    })
    and every place, value in @by_place {
      any index, name in fields.names {
        place.name == name and identical(value, fields.values[index])
      }
    }
}

fn read_place(name: Str, section: Place) -> Place {
  claim if succeeds { result.name == name }

  place = places.parse(name) else {
    examples = `gas.fraction, galaxies[1].gas or rates["H.alpha"]`
    fail mistake(section, "{json.quote(name)} isn't a parameter's path, such as {examples}")
  }

  if place.is_item() {
    fail mistake(section, "{name} ends in a list item, so give the whole list a default")
  }

  place
}

fn check_value(value: Tree, place: Place, section: Place) {
  if values.mark_inside(value) is some(mark) {
    fail mistake(section, "{place.name} has the mark {json.quote(mark)}, but needs just one value")
  }

  if value is :object(_) {
    fail mistake(section, "{place.name} can't be an object, so use its parameters' paths")
  }
}

fn check_apart(all: [Place], section: Place) {
  for inner in all {
    if all.first_where(outer => inner.is_inside(outer)) is some(outer) {
      fail mistake(section, "{inner.name} is inside {outer.name}, which has a default too")
    }
  }
}

// Writes the defaults in the form that `read` takes.
pub fn Defaults.json(self) -> Text {
  members = @by_place.map((place, value) => "{json.quote(place.name)}:{value.json()}")
  "\{{members.join(",")}}"
}

// None of the earlier defaults is dropped, changed or even respelled.
pub spec fn Defaults.keeps(self, earlier: Defaults) -> Bool {
  every place, value in earlier.by_place { identical(@by_place.get(place), some(value)) }
}

// The two have defaults for the same places, with equal values.
pub spec fn Defaults.agrees_with(self, other: Defaults) -> Bool {
  (every place, _ in other.by_place { @by_place.has(place) }) and every place, value in @by_place {
    other.by_place.get(place) is some(others)
      and identities.identity(value) == identities.identity(others)
  }
}

// Returns these recorded defaults, as they're spelled, and the declared ones that are new.
pub fn Defaults.extended_to(self, declared: Defaults) -> Defaults {
  claim if succeeds { result.keeps(self) and result.agrees_with(declared) }

  var extended = declared
  for place, recorded in @by_place {
    is_kept = declared.by_place.get(place) is some(value)
      and identities.identity(value) == identities.identity(recorded)
    if not is_kept {
      reason = "is recorded in the folder as {recorded.json()}, and can't be dropped or changed"
      fail values.Mistake { message: values.escape_hidden("{place.name} {reason}") }
    }

    extended.by_place[place] = recorded
  }

  extended
}

// Returns all that the run counts as having. That's for comparing and showing it, and never saved.
pub fn Defaults.fill_in(self, take run: Tree) -> Tree {
  for place, value in @by_place { place.fill(edit run, value) }
  run
}

// Two runs are one if they have the same identity under the study's defaults.
pub fn Defaults.identity(self, run: Tree) -> Identity {
  if @by_place.is_empty() { return identities.identity(run) }  // This saves a copy.
  identities.identity(@fill_in(run))
}
