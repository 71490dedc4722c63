// The lemmas that carry the expansion's claims from one step to the next.
part of expansion

// If `given` goes up to `starts`, the combination that those lead to comes right after it.
proof fn is_the_next(given: [Combination], template: Template, starts: [Size], next: Combination) {
  require every found in given { is_combination(template, found) }
  require are_in_order(given), goes_up_to(given, template, starts)
  require is_combination(template, next), ordering.start_from(next.picks, starts)
  claim are_in_order(given + [next]) and has_all_until(given + [next], template, next)
  claim if ordering.is_last(next.picks) { has_all(given + [next], template) }

  prove every wanted: Combination {
    if is_combination(template, wanted) {
      precedes(next.picks, wanted.picks)
        or next.picks == wanted.picks
        or any found in given { found.picks == wanted.picks }
    }
  } by {
    ordering.combinations_are_comparable(template, wanted.picks, wanted.run, next.picks, next.run)
    if given.last() is some(last) {
      // No combination lies between the last one and the next.
      ordering.a_turn_skips_nothing(last.picks, starts, next.picks, wanted.picks)
    }
  }

  if given.last() is some(last) {
    ordering.a_turn_goes_forward(last.picks, starts, next.picks)
    prove every at in 0..given.size - 1 { precedes(given[at].picks, next.picks) } by {
      ordering.order_is_transitive(given[at].picks, last.picks, next.picks)
    }
  }
}

proof fn one_more_item(
  items: [Template],
  picks: [Pick],
  values: [Tree],
  more: [Pick],
  value: Tree,
) {
  require items.size > 0 and items_give(items[..items.size - 1], picks, values)
  require gives(items[items.size - 1], more, value)
  claim items_give(items, picks + more, values + [value])

  prove (picks + more)[..picks.size] == picks and (picks + more)[picks.size..] == more
}

proof fn one_more_member(
  members: [Member],
  picks: [Pick],
  fields: [Field],
  more: [Pick],
  added: [Field],
) {
  require members.size > 0 and members_give(members[..members.size - 1], picks, fields)
  require member_gives(members[members.size - 1], more, added)
  claim members_give(members, picks + more, fields + added)

  prove (picks + more)[..picks.size] == picks and (picks + more)[picks.size..] == more
  prove identical((fields + added)[..fields.size], fields)
    and identical((fields + added)[fields.size..], added)
}
