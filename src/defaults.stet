// The values that the simulator uses for parameters that a run leaves out.
import json { Tree }
import ./identities { Identity }
import ./marks
import ./mistakes { Mistake, mistake }
import ./places { Place, Step }
import ./shapes { Shape, Trail, are_alike, lacks, overlap, shape_at, supplied, supplies }
import ./terminal_text { escape_hidden }

pub type Defaults { pub readonly by_place: Map<Place, Tree> }
  // No default's place is inside another's.
  claim every place, _ in @by_place {
    every other, _ in @by_place { place == other or not overlap(place.steps, other.steps) }
  }

pub fn Defaults.empty() -> Defaults { Defaults { by_place: Map() } }

// Reads an object of paths and their values. `section` is where it's written.
pub fn read(written: Tree, section: Place) -> Defaults {
  claim if succeeds { result.stands_for(written) }

  :object(fields) = written else fail mistake(section, "must be an object of paths and values")
  var by_place = Map<Place, Tree>()
  for index, name in fields.names {
    place = read_place(name, section)
    check_value(fields.values[index], place, section)
    by_place[place] = fields.values[index]
  }

  check_apart(by_place.keys(), section)
  Defaults { by_place }
}

// These are just the defaults that are written, each at the place that its key names.
pub spec fn Defaults.stands_for(self, written: Tree) -> Bool {
  written is :object(fields)
    and (every name in fields.names {
      any place, _ in @by_place { place.name == name }
    })
    and every place, value in @by_place {
      any index, name in fields.names {
        place.name == name and identical(value, fields.values[index])
      }
    }
}

fn read_place(name: Str, section: Place) -> Place {
  claim if succeeds { result.name == name }

  place = places.parse(name) else {
    examples = `gas.fraction, galaxies[1].gas or rates["H.alpha"]`
    fail mistake(section, "{json.quote(name)} isn't a parameter's path, such as {examples}")
  }

  if place.is_item() {
    fail mistake(section, "{name} ends in a list item, so give the whole list a default")
  }

  place
}

fn check_value(value: Tree, place: Place, section: Place) {
  if marks.mark_inside(value) is some(mark) {
    fail mistake(section, "{place.name} has the mark {json.quote(mark)}, but needs just one value")
  }

  if value is :object(_) {
    fail mistake(section, "{place.name} can't be an object, so use its parameters' paths")
  }
}

fn check_apart(all: [Place], section: Place) {
  claim if succeeds {
    every place in all {
      every other in all { place == other or not overlap(place.steps, other.steps) }
    }
  }

  for inner in all {
    if all.first_where(outer => inner.is_inside(outer)) is some(outer) {
      fail mistake(section, "{inner.name} is inside {outer.name}, which has a default too")
    }
  }
}

// Writes the defaults in the form that `read` takes.
pub fn Defaults.json(self) -> Text {
  members = @by_place.map((place, value) => "{json.quote(place.name)}:{value.json()}")
  "\{{members.join(",")}}"
}

// None of the earlier defaults is dropped, changed or even respelled.
pub spec fn Defaults.keeps(self, earlier: Defaults) -> Bool {
  every place, value in earlier.by_place { identical(@by_place.get(place), some(value)) }
}

// The two have defaults for the same places, with equal values.
pub spec fn Defaults.agrees_with(self, other: Defaults) -> Bool {
  (every place, _ in other.by_place { @by_place.has(place) }) and every place, value in @by_place {
    other.by_place.get(place) is some(others)
      and identities.identity(value) == identities.identity(others)
  }
}

// Returns these recorded defaults, as they're spelled, and the declared ones that are new.
pub fn Defaults.extended_to(self, declared: Defaults) -> Defaults {
  claim if succeeds { result.keeps(self) and result.agrees_with(declared) }

  var extended = declared
  for place, recorded in @by_place {
    is_kept = declared.by_place.get(place) is some(value)
      and identities.identity(value) == identities.identity(recorded)
    if not is_kept {
      reason = "is recorded in the folder as {recorded.json()}, and can't be dropped or changed"
      fail Mistake { message: escape_hidden("{place.name} {reason}") }
    }

    extended.by_place[place] = recorded
  }

  extended
}

// A run counts as having what it sets, and what a default supplies where it sets nothing.
pub spec fn Defaults.counted_at(self, path: [Step], run: Tree) -> Shape {
  place = @by_place.keys().first_where(place => supplies(place.steps, path, run))
    else return shape_at(path, run)
  supplied(place.steps, @by_place[place], path)
}

// Returns all that the run counts as having. That's for comparing and showing it, and never saved.
pub fn Defaults.fill_in(self, take run: Tree) -> Tree {
  claim every path: Trail {
    shape_at(path.steps, result) == @counted_at(path.steps, old run)
  }

  for place, value in @by_place {
    invariant every other, _ in @by_place {
      if _rest.has(other) { lacks(other.steps, run) == lacks(other.steps, old run) }
    }

    invariant every path: Trail {
      (any other, default in @by_place {
        not _rest.has(other)
          and supplies(other.steps, path.steps, old run)
          and shape_at(path.steps, run) == supplied(other.steps, default, path.steps)
      })
        or (shape_at(path.steps, run) == shape_at(path.steps, old run)
          and every other, _ in @by_place {
            _rest.has(other) or not supplies(other.steps, path.steps, old run)
          })
    }

    place.fill(edit run, value)
  }

  prove every path: Trail {
    shape_at(path.steps, run) == @counted_at(path.steps, old run)
  } by {
    prove every place, _ in @by_place {
      every other, _ in @by_place {
        if place != other
            and overlap(place.steps, path.steps)
            and overlap(other.steps, path.steps) {
          path.steps.size < place.steps.size
        }
      }
    } by {
      shapes.only_the_way_is_shared(place.steps, other.steps, path.steps)
    }
  }

  run
}

// Two runs are one if they have the same identity under the study's defaults.
pub fn Defaults.identity(self, run: Tree) -> Identity {
  if @by_place.is_empty() { return identities.identity(run) }  // This saves a copy.
  identities.identity(@fill_in(run))
}

pub proof fn just_runs_that_count_alike_are_one(defaults: Defaults, first: Tree, second: Tree) {
  claim if defaults.identity(first) returns one and defaults.identity(second) returns other {
    (one == other) == every path: Trail {
      are_alike(defaults.counted_at(path.steps, first), defaults.counted_at(path.steps, second))
    }
  }

  if defaults.by_place.is_empty() {
    alike_once_filled(defaults, first, first, second, second)
  } else if defaults.fill_in(first) returns one and defaults.fill_in(second) returns other {
    alike_once_filled(defaults, first, one, second, other)
  }
}

// Merged runs never disagree about what they both set, or about anything that has no default.
pub proof fn no_other_difference_is_lost(
  defaults: Defaults,
  first: Tree,
  second: Tree,
  path: Trail,
) {
  claim if defaults.identity(first) returns left
      and defaults.identity(second) returns right
      and left == right {
    (one, other) = (shape_at(path.steps, first), shape_at(path.steps, second))
    are_alike(one, other)
      or ((one is :missing or other is :missing)
        and any place, _ in defaults.by_place { overlap(place.steps, path.steps) })
  }

  just_runs_that_count_alike_are_one(defaults, first, second)
}

proof fn alike_once_filled(defaults: Defaults, first: Tree, one: Tree, second: Tree, other: Tree) {
  require every path: Trail {
    shape_at(path.steps, one) == defaults.counted_at(path.steps, first)
  }

  require every path: Trail {
    shape_at(path.steps, other) == defaults.counted_at(path.steps, second)
  }

  claim if identities.identity(one) returns left and identities.identity(other) returns right {
    (left == right) == every path: Trail {
      are_alike(defaults.counted_at(path.steps, first), defaults.counted_at(path.steps, second))
    }
  }

  identities.just_equal_values_share_an_identity(one, other)
  shapes.just_equal_values_are_alike(one, other)
}
