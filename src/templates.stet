// Settings with variations in them, and the runs that those stand for.
import json { Tree }
import ./places { Place }

// A fixed value is never a list or an object, since those have cases of their own.
pub type Template = fixed(Tree) | list(List<Template>) | object(List<Member>) | vary(Variation)

// Each run gets one of the values. Variations with the same link take the same position.
pub data Variation { values: List<Template>, link: Text? } where values.size > 0

pub type Member = parameter(key: Text, value: Template) | choice(Choice)

// Each run gets one alternative's name under the key, and that alternative's members beside it.
pub data Choice { key: Text, alternatives: List<Alternative> } where alternatives.size > 0
pub data Alternative { name: Text, members: List<Member> }

pub spec data LinkedList { link: Text, size: Int }

// Every list that has a link, however deep it is, and whether or not it's chosen.
pub spec fn linked_lists(template: Template) -> [LinkedList] {
  match template {
    :fixed(_) => []
    :list(items) => items.flat_map(item => linked_lists(item))
    :object(members) => members.flat_map(member => linked_lists_of(member))
    :vary(variation) => {
      inside = variation.values.flat_map(value => linked_lists(value))
      link = variation.link else return inside
      [LinkedList { link, size: variation.values.size }] + inside
    }
  }
}

pub spec fn linked_lists_of(member: Member) -> [LinkedList] {
  match member {
    :parameter(_, value) => linked_lists(value)
    :choice(choice) => choice.alternatives.flat_map(alternative => linked_lists_in(alternative))
  }
}

pub spec fn linked_lists_in(alternative: Alternative) -> [LinkedList] {
  alternative.members.flat_map(member => linked_lists_of(member))
}

// No combination gets a key twice, in any of its objects.
pub spec fn has_no_clash(template: Template) -> Bool {
  match template {
    :fixed(_) => true
    :list(items) => every item in items { has_no_clash(item) }
    :object(members) => keys_are_apart(members)
      and every member in members { has_no_clash_inside(member) }
    :vary(variation) => every value in variation.values { has_no_clash(value) }
  }
}

pub spec fn has_no_clash_inside(member: Member) -> Bool {
  match member {
    :parameter(_, value) => has_no_clash(value)
    :choice(choice) => every alternative in choice.alternatives {
      keys_are_apart(alternative.members)
        and every inner in alternative.members { has_no_clash_inside(inner) }
    }
  }
}

// No two of the members can set the same key, and no alternative can set its own choice's.
pub spec fn keys_are_apart(members: [Member]) -> Bool {
  every index, member in members {
    (every earlier in 0..index {
      every key: Text {
        not (can_set(members[earlier], key) and can_set(member, key))
      }
    }) and if member is :choice(choice) { not can_bring(choice, choice.key) } else { true }
  }
}

pub spec fn can_set(member: Member, key: Text) -> Bool {
  match member {
    :parameter(name, _) => name == key
    :choice(choice) => choice.key == key or can_bring(choice, key)
  }
}

pub spec fn can_bring(choice: Choice, key: Text) -> Bool {
  any alternative in choice.alternatives {
    any member in alternative.members { can_set(member, key) }
  }
}

// Returns every place that a combination can have, by name.
pub fn Template.possible_places(self) -> Map<Text, Place> {
  Map.of(places_inside(self, Place.top()), place => (place.name, place))
}

fn places_inside(template: Template, place: Place) -> List<Place> {
  match template {
    :fixed(_) => []
    :list(items) => {
      var found = List<Place>()
      for index, item in items {
        found.push(place.item(index))
        found.append(places_inside(item, place.item(index)))
      }

      found
    }
    :object(members) => members.flat_map(member => places_of_member(member, place))
    :vary(variation) => variation.values.flat_map(value => places_inside(value, place))
  }
}

fn places_of_member(member: Member, parent: Place) -> List<Place> {
  match member {
    :parameter(key, value) => [parent.member(key)] + places_inside(value, parent.member(key))
    :choice(choice) => {
      brought = choice.alternatives.flat_map(alternative => alternative.members)
      [parent.member(choice.key)] + brought.flat_map(inner => places_of_member(inner, parent))
    }
  }
}

// Visits the complete settings of every combination. The last variation changes fastest. Linked
// variations must have equal lengths, and no run may get a key twice.
pub fn Template.for_each_combination<E>(self, visit: fn(Tree) fails E) {
  var odometer = Odometer {}
  loop {
    visit(fill_in(self, edit odometer))
    if not odometer.advance() { return }
  }
}

fn fill_in(template: Template, edit odometer: Odometer) -> Tree {
  match template {
    :fixed(value) => value
    :list(items) => :list(items.map(item => fill_in(item, edit odometer)))
    :object(members) => {
      var object = json.from_members([])
      add_members(edit object, members, edit odometer)
      object
    }
    :vary(variation) => {
      position = odometer.pick(variation.values.size, variation.link)
      fill_in(variation.values[position], edit odometer)
    }
  }
}

fn add_members(edit object: Tree, members: [Member], edit odometer: Odometer) {
  for member in members {
    match member {
      :parameter(key, value) => _ = object.put(key, fill_in(value, edit odometer))
      :choice(choice) => {
        chosen = choice.alternatives[odometer.pick(choice.alternatives.size, link: none)]
        _ = object.put(choice.key, :text(chosen.name))
        add_members(edit object, chosen.members, edit odometer)
      }
    }
  }
}

// Counts through the combinations. A variation gets a wheel only when a run reaches it, which is
// why one inside an unchosen alternative can't multiply the runs.
type Odometer {
  wheels: List<Wheel> = [],
  wheels_read: Size = 0,
  link_positions: Map<Text, Size> = Map(),
}

type Wheel { position: Size, size: Size } where position < size

// Returns which of `size` options the current combination takes.
fn Odometer.pick(edit self, size: Size, link: Text?) -> Size {
  // A link takes one position, and no later pick in this combination moves it.
  claim if link is some(linked) { @link_positions.get(linked) == result }
  claim every linked, taken in old @link_positions { @link_positions.get(linked) == taken }

  name = link else return @read_wheel(size)
  if @link_positions.get(name) is some(settled) { return settled }
  position = @read_wheel(size)
  @link_positions[name] = position
  position
}

fn Odometer.read_wheel(edit self, size: Size) -> Size {
  if @wheels_read == @wheels.size { @wheels.push(Wheel { position: 0, size }) }
  @wheels_read += 1
  @wheels[@wheels_read - 1].position
}

// Moves to the next combination, or returns false after the last. The wheels after the one that
// turns are dropped, since its new position may lead to different variations.
fn Odometer.advance(edit self) -> Bool {
  turning = @wheels.find_last_where(wheel => wheel.position + 1 < wheel.size) else return false
  @wheels[turning].position += 1
  @wheels.truncate(turning + 1)
  @wheels_read = 0
  @link_positions.clear()
  true
}
