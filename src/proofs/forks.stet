// Any two combinations of a template either have the same picks, or fork.
part of ordering

// Which variation a run reaches next depends only on the picks that it has made so far.
pub proof fn combinations_are_comparable(
  template: Template,
  first: [Pick],
  first_value: Tree,
  second: [Pick],
  second_value: Tree,
) {
  require gives(template, first, first_value), gives(template, second, second_value)
  decreases weight(template)
  claim are_comparable(first, second)

  if template is :list(items) and first_value is :list(firsts) and second_value is :list(seconds) {
    items_are_comparable(items, first, firsts, second, seconds)
  }

  if template is :object(members) {
    members_are_comparable(
      members,
      first,
      combinations.fields_of(first_value),
      second,
      combinations.fields_of(second_value),
    )
  }

  if template is :vary(variation) {
    if first[0] == second[0] {
      combinations_are_comparable(
        variation.values[first[0].position],
        first[1..],
        first_value,
        second[1..],
        second_value,
      )
    }

    after_one_pick(first, second)
  }
}

proof fn items_are_comparable(
  items: [Template],
  first: [Pick],
  firsts: [Tree],
  second: [Pick],
  seconds: [Tree],
) {
  require items_give(items, first, firsts), items_give(items, second, seconds)
  decreases 1 + items.sum(item => weight(item))
  claim are_comparable(first, second)

  if items.is_empty() { return }
  last = items.size - 1
  prove every cut in 0..=first.size {
    every other_cut in 0..=second.size {
      if items_give(items[..last], first[..cut], firsts[..last])
          and gives(items[last], first[cut..], firsts[last])
          and items_give(items[..last], second[..other_cut], seconds[..last])
          and gives(items[last], second[other_cut..], seconds[last]) {
        are_comparable(first, second)
      }
    }
  } by {
    items_are_comparable(
      items[..last],
      first[..cut],
      firsts[..last],
      second[..other_cut],
      seconds[..last],
    )
    combinations_are_comparable(
      items[last],
      first[cut..],
      firsts[last],
      second[other_cut..],
      seconds[last],
    )
    by_halves(first, cut, second, other_cut)
  }
}

proof fn members_are_comparable(
  members: [Member],
  first: [Pick],
  firsts: [Field],
  second: [Pick],
  seconds: [Field],
) {
  require members_give(members, first, firsts), members_give(members, second, seconds)
  decreases 1 + weight_of_all(members)
  claim are_comparable(first, second)

  if members.is_empty() { return }
  last = members.size - 1
  prove every cut in 0..=first.size {
    every count in 0..=firsts.size {
      every other_cut in 0..=second.size {
        every other_count in 0..=seconds.size {
          if members_give(members[..last], first[..cut], firsts[..count])
              and member_gives(members[last], first[cut..], firsts[count..])
              and members_give(members[..last], second[..other_cut], seconds[..other_count])
              and member_gives(members[last], second[other_cut..], seconds[other_count..]) {
            are_comparable(first, second)
          }
        }
      }
    }
  } by {
    members_are_comparable(
      members[..last],
      first[..cut],
      firsts[..count],
      second[..other_cut],
      seconds[..other_count],
    )
    member_is_comparable(
      members[last],
      first[cut..],
      firsts[count..],
      second[other_cut..],
      seconds[other_count..],
    )
    by_halves(first, cut, second, other_cut)
  }
}

proof fn member_is_comparable(
  member: Member,
  first: [Pick],
  firsts: [Field],
  second: [Pick],
  seconds: [Field],
) {
  require member_gives(member, first, firsts), member_gives(member, second, seconds)
  decreases weight_of(member)
  claim are_comparable(first, second)

  if member is :parameter(_, value) {
    combinations_are_comparable(value, first, firsts[0].value, second, seconds[0].value)
  }

  if member is :choice(choice) {
    if first[0] == second[0] {
      members_are_comparable(
        choice.alternatives[first[0].position].members,
        first[1..],
        firsts[1..],
        second[1..],
        seconds[1..],
      )
    }
  }
}

proof fn after_one_pick(first: [Pick], second: [Pick]) {
  require first.size > 0,
    second.size > 0,
    first[0].size == second[0].size,
    first[0].link == second[0].link
  require first[0] != second[0] or are_comparable(first[1..], second[1..])
  claim are_comparable(first, second)
}

proof fn by_halves(first: [Pick], cut: Int, second: [Pick], other_cut: Int) {
  require 0 <= cut <= first.size, 0 <= other_cut <= second.size
  require are_comparable(first[..cut], second[..other_cut]),
    are_comparable(first[cut..], second[other_cut..])
  claim are_comparable(first, second)
}
