// Expands a template into its combinations.
import json { Tree }
import ./combinations {
  Combination, Field, Pick, fields_of, gives, is_combination, items_give, member_gives,
  members_give,
}
import ./odometers { Odometer }
import ./templates { Member, Template, can_set, has_no_clash, has_no_clash_inside, keys_are_apart }

// Gives the complete settings of every combination. The last variation changes fastest. Linked
// variations must have equal lengths.
pub type Combinations {
  pub readonly template: read Template,
  odometer: Odometer,
  is_done: Bool,
  // All that `next` has returned.
  pub readonly given: ProofOnly<List<Combination>>,
}
  claim has_no_clash(@template)
  claim @is_done or @odometer.picks.is_empty()
  claim every combination in @given { is_combination(@template, combination) }

pub fn Combinations.new(template: Template) -> Combinations {
  proved require has_no_clash(template)
  claim identical(result.template, template) and result.given.is_empty()

  Combinations { template, odometer: Odometer(), is_done: false, given: proof_only([]) }
}

pub Combinations is Iterator {
  fn next(edit self) -> Tree? {
    claim identical(@template, old @template)
    claim match result {
      some(run) => @given.last() is some(last)
        and identical(last.run, run)
        and identical(@given, old @given + [last])
      none => identical(@given, old @given)
    }

    if @is_done { return none }
    run = fill_in(@template, edit @odometer)
    @given = proof_only(@given + [Combination { picks: @odometer.picks, run }])
    @is_done = not @odometer.advance()
    run
  }
}

// The picks that were made between two states of the odometer.
spec fn picks_since(before: Odometer, after: Odometer) -> [Pick] {
  require goes_on(before, after)

  after.picks[before.picks.size..]
}

spec fn goes_on(before: Odometer, after: Odometer) -> Bool {
  before.picks.is_prefix_of(after.picks)
}

fn fill_in(template: Template, edit odometer: Odometer) -> Tree {
  proved require has_no_clash(template)
  claim goes_on(old odometer, odometer)
    and gives(template, picks_since(old odometer, odometer), result)

  match template {
    :fixed(value) => value
    :list(items) => :list(fill_in_items(items, edit odometer))
    :object(members) => {
      var object = json.from_members([])
      add_members(edit object, members, edit odometer)
      object
    }
    :vary(variation) => {
      position = odometer.pick(variation.values.size, variation.link)
      fill_in(variation.values[position], edit odometer)
    }
  }
}

fn fill_in_items(items: [Template], edit odometer: Odometer) -> List<Tree> {
  proved require every item in items { has_no_clash(item) }
  claim goes_on(old odometer, odometer)
    and items_give(items, picks_since(old odometer, odometer), result)

  var values = List<Tree>()
  for index, item in items {
    invariant goes_on(old odometer, odometer)
      and items_give(items[..index], picks_since(old odometer, odometer), values)

    spec before = odometer
    value = fill_in(item, edit odometer)
    proof one_more_item(
      items[..index + 1],
      picks_since(old odometer, before),
      values,
      picks_since(before, odometer),
      value,
    )
    values.push(value)
  }

  values
}

// The object has gained fields at its end, and kept the rest.
spec fn has_grown(before: Tree, after: Tree) -> Bool {
  after is :object(_)
    and fields_of(before).size <= fields_of(after).size
    and identical(fields_of(after)[..fields_of(before).size], fields_of(before))
}

spec fn fields_since(before: Tree, after: Tree) -> [Field] {
  require has_grown(before, after)

  fields_of(after)[fields_of(before).size..]
}

fn add_members(edit object: Tree, members: [Member], edit odometer: Odometer) {
  proved require object is :object(_) and keys_are_apart(members)
  proved require every member in members {
    has_no_clash_inside(member)
      and every field in fields_of(object) { not can_set(member, field.key) }
  }

  claim goes_on(old odometer, odometer)
    and has_grown(old object, object)
    and members_give(members, picks_since(old odometer, odometer), fields_since(old object, object))
    and every field in fields_since(old object, object) {
      any member in members { can_set(member, field.key) }
    }

  for index, member in members {
    invariant goes_on(old odometer, odometer) and has_grown(old object, object)
    invariant members_give(
      members[..index],
      picks_since(old odometer, odometer),
      fields_since(old object, object),
    )
    invariant every field in fields_since(old object, object) {
      any at in 0..index { can_set(members[at], field.key) }
    }

    spec before = odometer
    spec earlier = object
    add_member(edit object, member, edit odometer)
    proof one_more_member(
      members[..index + 1],
      picks_since(old odometer, before),
      fields_since(old object, earlier),
      picks_since(before, odometer),
      fields_since(earlier, object),
    )
  }
}

fn add_member(edit object: Tree, member: Member, edit odometer: Odometer) {
  proved require object is :object(_) and has_no_clash_inside(member)
  proved require if member is :choice(choice) { not templates.can_bring(choice, choice.key) }
  proved require every field in fields_of(object) { not can_set(member, field.key) }
  claim goes_on(old odometer, odometer)
    and has_grown(old object, object)
    and member_gives(member, picks_since(old odometer, odometer), fields_since(old object, object))
    and every field in fields_since(old object, object) { can_set(member, field.key) }

  match member {
    :parameter(key, value) => add_field(edit object, key, fill_in(value, edit odometer))
    :choice(choice) => {
      chosen = choice.alternatives[odometer.pick(choice.alternatives.size, link: none)]
      add_field(edit object, choice.key, :text(chosen.name))
      add_members(edit object, chosen.members, edit odometer)
    }
  }
}

fn add_field(edit object: Tree, key: Str, take value: Tree) {
  proved require object is :object(_) and every field in fields_of(object) { field.key != key }
  claim object is :object(_)
    and identical(fields_of(object), fields_of(old object) + [Field { key, value: old value }])

  _ = object.put(key, value)
}

proof fn one_more_item(
  items: [Template],
  picks: [Pick],
  values: [Tree],
  more: [Pick],
  value: Tree,
) {
  require items.size > 0 and items_give(items[..items.size - 1], picks, values)
  require gives(items[items.size - 1], more, value)
  claim items_give(items, picks + more, values + [value])

  prove (picks + more)[..picks.size] == picks and (picks + more)[picks.size..] == more
}

proof fn one_more_member(
  members: [Member],
  picks: [Pick],
  fields: [Field],
  more: [Pick],
  added: [Field],
) {
  require members.size > 0 and members_give(members[..members.size - 1], picks, fields)
  require member_gives(members[members.size - 1], more, added)
  claim members_give(members, picks + more, fields + added)

  prove (picks + more)[..picks.size] == picks and (picks + more)[picks.size..] == more
  prove identical((fields + added)[..fields.size], fields)
    and identical((fields + added)[fields.size..], added)
}
