// Settings with variations in them, and what their runs can have.
import json { Tree }
import ./places { Place }

// A fixed value is never a list or an object, since those have cases of their own.
pub type Template = fixed(Tree) | list(List<Template>) | object(List<Member>) | vary(Variation)

// Each run gets one of the values. Variations with the same link take the same position.
pub data Variation { values: List<Template>, link: Text? } where values.size > 0

pub type Member = parameter(key: Text, value: Template) | choice(Choice)

// Each run gets one alternative's name under the key, and that alternative's members beside it.
pub data Choice { key: Text, alternatives: List<Alternative> } where alternatives.size > 0
pub data Alternative { name: Text, members: List<Member> }

pub spec data LinkedList { link: Text, size: Int }

// Every list that has a link, however deep it is, and whether or not it's chosen.
pub spec fn linked_lists(template: Template) -> [LinkedList] {
  match template {
    :fixed(_) => []
    :list(items) => items.flat_map(item => linked_lists(item))
    :object(members) => members.flat_map(member => linked_lists_of(member))
    :vary(variation) => {
      inside = variation.values.flat_map(value => linked_lists(value))
      link = variation.link else return inside
      [LinkedList { link, size: variation.values.size }] + inside
    }
  }
}

pub spec fn linked_lists_of(member: Member) -> [LinkedList] {
  match member {
    :parameter(_, value) => linked_lists(value)
    :choice(choice) => choice.alternatives.flat_map(alternative => linked_lists_in(alternative))
  }
}

pub spec fn linked_lists_in(alternative: Alternative) -> [LinkedList] {
  alternative.members.flat_map(member => linked_lists_of(member))
}

// No combination gets a key twice, in any of its objects.
pub spec fn has_no_clash(template: Template) -> Bool {
  match template {
    :fixed(_) => true
    :list(items) => every item in items { has_no_clash(item) }
    :object(members) => keys_are_apart(members)
      and every member in members { has_no_clash_inside(member) }
    :vary(variation) => every value in variation.values { has_no_clash(value) }
  }
}

pub spec fn has_no_clash_inside(member: Member) -> Bool {
  match member {
    :parameter(_, value) => has_no_clash(value)
    :choice(choice) => every alternative in choice.alternatives {
      keys_are_apart(alternative.members)
        and every inner in alternative.members { has_no_clash_inside(inner) }
    }
  }
}

// No two of the members can set the same key, and no alternative can set its own choice's.
pub spec fn keys_are_apart(members: [Member]) -> Bool {
  every index, member in members {
    (every earlier in 0..index {
      every key: Text {
        not (can_set(members[earlier], key) and can_set(member, key))
      }
    }) and if member is :choice(choice) { not can_bring(choice, choice.key) } else { true }
  }
}

pub spec fn can_set(member: Member, key: Text) -> Bool {
  match member {
    :parameter(name, _) => name == key
    :choice(choice) => choice.key == key or can_bring(choice, key)
  }
}

pub spec fn can_bring(choice: Choice, key: Text) -> Bool {
  any alternative in choice.alternatives {
    any member in alternative.members { can_set(member, key) }
  }
}

// Returns every place that a combination can have, by name.
pub fn Template.possible_places(self) -> Map<Text, Place> {
  Map.of(places_inside(self, Place.top()), place => (place.name, place))
}

fn places_inside(template: Template, place: Place) -> List<Place> {
  match template {
    :fixed(_) => []
    :list(items) => {
      var found = List<Place>()
      for index, item in items {
        found.push(place.item(index))
        found.append(places_inside(item, place.item(index)))
      }

      found
    }
    :object(members) => members.flat_map(member => places_of_member(member, place))
    :vary(variation) => variation.values.flat_map(value => places_inside(value, place))
  }
}

fn places_of_member(member: Member, parent: Place) -> List<Place> {
  match member {
    :parameter(key, value) => [parent.member(key)] + places_inside(value, parent.member(key))
    :choice(choice) => {
      brought = choice.alternatives.flat_map(alternative => alternative.members)
      [parent.member(choice.key)] + brought.flat_map(inner => places_of_member(inner, parent))
    }
  }
}
