// What a run has at each path, and what a default adds. Filling in is proved to give just that.
import json { Tree }
import ./identities
import ./places { Step }

part proofs/likeness

// A path of any length. `every` over plain lists would leave out those too long for memory.
pub spec data Trail { steps: List<Step> }

// A value without its parts, which have paths of their own.
pub spec type Shape = missing | object | list(Int) | plain(Tree)

pub spec fn shape_of(value: Tree) -> Shape {
  match value {
    :object(_) => :object
    :list(items) => :list(items.size)
    else => :plain(value)
  }
}

pub spec fn part_at(step: Step, value: Tree) -> Tree? {
  match step {
    :member(key) => value.member_named(key)
    :item(index) => if value is :list(items) { items.get(index) } else { none }
  }
}

pub spec fn shape_at(path: [Step], value: Tree) -> Shape {
  if path.is_empty() { return shape_of(value) }
  part = part_at(path[0], value) else return :missing
  shape_at(path[1..], part)
}

// The value has nothing at this path, but would need only more keys, and no list item.
pub spec fn lacks(path: [Step], value: Tree) -> Bool {
  if path.is_empty() { return false }
  part = part_at(path[0], value) else return value is :object(_) and are_keys(path)
  lacks(path[1..], part)
}

pub spec fn are_keys(path: [Step]) -> Bool {
  path.is_empty() or (path[0] is :member(_) and are_keys(path[1..]))
}

// One path is the other, or lies inside it.
pub spec fn overlap(first: [Step], second: [Step]) -> Bool {
  claim result == (first.is_prefix_of(second) or second.is_prefix_of(first))

  first.is_empty()
    or second.is_empty()
    or (first[0] == second[0] and overlap(first[1..], second[1..]))
}

// A default at `place` gives the run something at this path, where it has nothing of its own.
pub spec fn supplies(place: [Step], path: [Step], run: Tree) -> Bool {
  lacks(place, run) and overlap(place, path) and shape_at(path, run) is :missing
}

// That's an object on the way to the place, and the default's own value from there on.
pub spec fn supplied(place: [Step], default: Tree, path: [Step]) -> Shape {
  if path.size < place.size { :object } else { shape_at(path[place.size..], default) }
}

pub spec fn are_alike(first: Shape, second: Shape) -> Bool {
  match first {
    :plain(value) => second is :plain(other) and identities.are_equal(value, other)
    else => first == second
  }
}
