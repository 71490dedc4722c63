// What a template's combinations are. The expansion is proved to give just these.
import json { Tree }
import ./templates { Member, Template }

// Which of a variation's values, or of a choice's alternatives, a run takes.
pub spec data Pick { position: Int, size: Int, link: Text? } where 0 <= position < size

// A run, and a pick for each variation and choice that it reaches, in the order they're written.
pub spec data Combination { picks: List<Pick>, run: Tree }

pub spec data Field { key: Text, value: Tree }

pub spec fn is_combination(template: Template, combination: Combination) -> Bool {
  gives(template, combination.picks, combination.run) and are_in_step(combination.picks)
}

// Lists with the same link take the same position.
pub spec fn are_in_step(picks: [Pick]) -> Bool {
  every later in 0..picks.size {
    every earlier in 0..later {
      picks[later].link is none
        or picks[earlier].link != picks[later].link
        or picks[earlier].position == picks[later].position
    }
  }
}

// These picks, with none left over, turn the template into this value.
pub spec fn gives(template: Template, picks: [Pick], value: Tree) -> Bool {
  decreases weight(template)

  match template {
    :fixed(fixed) => picks.is_empty() and identical(value, fixed)
    :list(items) => value is :list(values) and items_give(items, picks, values)
    :object(members) => value is :object(_) and members_give(members, picks, fields_of(value))
    :vary(variation) => picks.first() is some(pick)
      and pick.size == variation.values.size
      and pick.link == variation.link
      and gives(variation.values[pick.position], picks[1..], value)
  }
}

// The last item uses the picks after some point, and the other items use those before it.
pub spec fn items_give(items: [Template], picks: [Pick], values: [Tree]) -> Bool {
  decreases 1 + items.sum(item => weight(item))

  if items.is_empty() { return picks.is_empty() and values.is_empty() }
  last = items.size - 1
  values.size == items.size and any cut in 0..=picks.size {
    items_give(items[..last], picks[..cut], values[..last])
      and gives(items[last], picks[cut..], values[last])
  }
}

pub spec fn members_give(members: [Member], picks: [Pick], fields: [Field]) -> Bool {
  decreases 1 + weight_of_all(members)

  if members.is_empty() { return picks.is_empty() and fields.is_empty() }
  last = members.size - 1
  any cut in 0..=picks.size {
    any count in 0..=fields.size {
      members_give(members[..last], picks[..cut], fields[..count])
        and member_gives(members[last], picks[cut..], fields[count..])
    }
  }
}

// Only the chosen alternative is looked at, so nothing inside the others gets a pick or a field.
pub spec fn member_gives(member: Member, picks: [Pick], fields: [Field]) -> Bool {
  decreases weight_of(member)

  first = fields.first() else return false
  match member {
    :parameter(key, value) =>
      fields.size == 1 and first.key == key and gives(value, picks, first.value)
    :choice(choice) => picks.first() is some(pick)
      and pick.size == choice.alternatives.size
      and pick.link is none
      and first.key == choice.key
      and first.value == :text(choice.alternatives[pick.position].name)
      and members_give(choice.alternatives[pick.position].members, picks[1..], fields[1..])
  }
}

pub spec fn fields_of(value: Tree) -> [Field] {
  :object(fields) = value else return []
  range_list(0, fields.names.size)
    .map(at => Field { key: fields.names[at], value: fields.values[at] })
}

// A template weighs more than its parts, which shows that the definitions above come to an end.
pub spec fn weight(template: Template) -> Int {
  claim result > 0

  2 + match template {
    :fixed(_) => 0
    :list(items) => items.sum(item => weight(item))
    :object(members) => weight_of_all(members)
    :vary(variation) => variation.values.sum(value => weight(value))
  }
}

pub spec fn weight_of_all(members: [Member]) -> Int {
  claim result >= 0

  members.sum(member => weight_of(member))
}

pub spec fn weight_of(member: Member) -> Int {
  claim result > 0

  2 + match member {
    :parameter(_, value) => weight(value)
    :choice(choice) => choice.alternatives.sum(alternative => weight_of_all(alternative.members))
  }
}
