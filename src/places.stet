// Names the parts of nested settings. Messages, exclusions and the table all use these names.
import json { Tree }
import scan { Scanner }
import ./shapes { Trail, are_keys, lacks, overlap, shape_at, supplied, supplies }

// How many levels deep JSON may nest, and so how many steps a parameter's place can have.
pub const max_depth = 100

pub type Step = member(Text) | item(Int)

// The way from the top of the settings to one value. Different places have different names, such
// as `galaxies[0].mass` and `rates["H.alpha"]`. The top's name is empty.
pub type Place { pub readonly name: Text, pub readonly steps: List<Step> }

pub fn Place.top() -> Place { Place { name: "", steps: [] } }

pub fn Place.member(self, key: Str) -> Place {
  name = if needs_quotes(key) {
    "{@name}[{json.quote(key)}]"
  } else if @name.is_empty() {
    "{key}"
  } else {
    "{@name}.{key}"
  }

  Place { name, steps: @steps + [:member(key)] }
}

pub fn Place.item(self, index: Int) -> Place {
  Place { name: "{@name}[{index}]", steps: @steps + [:item(index)] }
}

pub fn Place.is_item(self) -> Bool { @steps.last() is some(:item(_)) }

pub fn Place.is_inside(self, outer: Place) -> Bool {
  self != outer and outer.steps.size <= @steps.size and @steps[..outer.steps.size] == outer.steps
}

fn needs_quotes(key: Str) -> Bool {
  key.is_empty() or key.bytes.any(byte => byte < ' ' or byte is '.' | '[' | ']' | '"')
}

// Returns the place with just this name, or none if no run could have a value there.
pub fn parse(name: Str) -> Place? {
  var steps = List<Step>(), scanner = scan.new(name)
  while not scanner.is_at_end() { steps.push(try read_step(edit scanner)) }
  if steps.size > max_depth or steps.first() is not some(:member(_)) { return none }
  if steps.any(step => step is :member(key) and key.starts_with("$")) { return none }

  // A place has one name, so this refuses any stray or missing punctuation.
  place = place_after(steps)
  if place.name == name { place } else { none }
}

fn place_after(steps: [Step]) -> Place {
  last = steps.last() else return Place.top()
  parent = place_after(steps[..steps.size - 1])
  match last {
    :member(key) => parent.member(key)
    :item(index) => parent.item(index)
  }
}

const key_ends = ascii_set(".[")

fn read_step(edit scanner: Scanner) -> Step? {
  if not scanner.eat("[") {
    _ = scanner.eat(".")
    return :member(scanner.eat_until_one_of(key_ends))
  }

  step: Step = if scanner.rest.starts_with(`"`) {
    :member(try read_quoted(edit scanner))
  } else {
    :item(try scanner.eat_until(']').parse_digits(10))
  }

  if scanner.eat("]") { step } else { none }
}

fn read_quoted(edit scanner: Scanner) -> Text? {
  start = scanner.offset()
  _ = scanner.next()
  loop {
    char = try scanner.next()
    if char == '"' { return json.unquote(scanner.text_since(start)) }
    if char == '\\' { _ = scanner.next() }
  }
}

// Returns the value at this place, or none if the settings have nothing there.
pub fn Place.value_in(self, settings: Tree) -> Tree? { follow(@steps, settings) }

fn follow(steps: [Step], value: Tree) -> Tree? {
  [step, ..] = steps else return value
  match step {
    :member(key) => follow(steps[1..], try value.get(key))
    :item(index) => {
      :list(items) = value else return none
      follow(steps[1..], try items.get(index))
    }
  }
}

// Puts the value at this place if the settings have none there, and makes any missing objects on
// the way. It changes nothing if the way needs a missing list item, or meets another kind of value.
pub fn Place.fill(self, edit settings: Tree, value: Tree) {
  fill_along(@steps, edit settings, value)
}

fn fill_along(steps: [Step], edit parent: Tree, value: Tree) {
  claim every path: Trail {
    if supplies(steps, path.steps, old parent) {
      shape_at(path.steps, parent) == supplied(steps, value, path.steps)
    }
  }

  claim every path: Trail {
    supplies(steps, path.steps, old parent)
      or shape_at(path.steps, parent) == shape_at(path.steps, old parent)
  }

  // Whether another default applies doesn't depend on this one.
  claim every other: Trail {
    overlap(steps, other.steps) or lacks(other.steps, parent) == lacks(other.steps, old parent)
  }

  [step, ..] = steps else return
  match step {
    :member(key) => if parent.get(key) is not none {
      _ = parent.edit_at([key], inner => fill_along(steps[1..], edit inner, value))
    } else if wrap(steps[1..], value) is some(wrapped) {
      _ = parent.put(key, wrapped)
    }
    :item(index) => if edit parent is :list(items) and 0 <= index < items.size {
      fill_along(steps[1..], edit items[index], value)
    }
  }
}

// Returns the value inside a new object for each step, or none if a step is a list item.
fn wrap(steps: [Step], value: Tree) -> Tree? {
  claim (result is not none) == are_keys(steps)
  claim if result is some(wrapped) {
    every path: Trail {
      shape_at(path.steps, wrapped)
        == if overlap(steps, path.steps) { supplied(steps, value, path.steps) } else { :missing }
    }
  }

  claim if result is some(wrapped) {
    every other: Trail {
      overlap(steps, other.steps) or lacks(other.steps, wrapped) == are_keys(other.steps)
    }
  }

  [step, ..] = steps else return copy value
  :member(key) = step else return none
  var object = json.from_members([])
  _ = object.put(key, try wrap(steps[1..], value))
  object
}
