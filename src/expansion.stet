// Expands a template into its combinations.
import json { Tree }
import ./combinations {
  Combination, Field, Pick, fields_of, gives, is_combination, items_give, member_gives,
  members_give,
}
import ./odometers { Odometer }
import ./ordering { is_one_turn_on, precedes }
import ./templates { Member, Template, can_set, has_no_clash, has_no_clash_inside, keys_are_apart }

part proofs/progress

// Gives the complete settings of every combination. The last variation changes fastest. Linked
// variations must have equal lengths.
pub type Combinations {
  pub readonly template: read Template,
  odometer: Odometer,
  pub readonly is_done: Bool,
  // All that `next` has returned.
  pub readonly given: ProofOnly<List<Combination>>,
}
  claim has_no_clash(@template)
  // It gives only combinations, each at most once, and isn't done until it has given them all.
  claim every combination in @given { is_combination(@template, combination) }
  claim every later in 0..@given.size {
    every earlier in 0..later { @given[earlier].picks != @given[later].picks }
  }
  claim if @is_done { has_all(@given, @template) }
  // Until then, it has given all those before the one that the odometer is set to.
  claim are_in_order(@given)
  claim @is_done or (@odometer.picks.is_empty() and goes_up_to(@given, @template, @odometer.starts))

pub spec fn has_all(given: [Combination], template: Template) -> Bool {
  every wanted: Combination {
    if is_combination(template, wanted) {
      any found in given { found.picks == wanted.picks }
    }
  }
}

pub spec fn are_in_order(given: [Combination]) -> Bool {
  every later in 0..given.size {
    every earlier in 0..later { precedes(given[earlier].picks, given[later].picks) }
  }
}

spec fn goes_up_to(given: [Combination], template: Template, starts: [Size]) -> Bool {
  last = given.last() else return starts.is_empty()
  is_one_turn_on(last.picks, starts) and has_all_until(given, template, last)
}

spec fn has_all_until(given: [Combination], template: Template, last: Combination) -> Bool {
  every wanted: Combination {
    if is_combination(template, wanted) {
      precedes(last.picks, wanted.picks) or any found in given { found.picks == wanted.picks }
    }
  }
}

pub fn Combinations.new(template: Template) -> Combinations {
  proved require has_no_clash(template)
  claim identical(result.template, template) and result.given.is_empty()

  Combinations { template, odometer: Odometer(), is_done: false, given: proof_only([]) }
}

pub Combinations is Iterator {
  fn next(edit self) -> Tree? {
    claim identical(@template, old @template)
    claim match result {
      some(run) => @given.last() is some(last)
        and identical(last.run, run)
        and identical(@given, old @given + [last])
      none => @is_done and identical(@given, old @given)
    }

    if @is_done { return none }
    run = instantiate(@template, edit @odometer)
    spec found = Combination { picks: @odometer.picks, run }
    proof is_the_next(@given, @template, @odometer.starts, found)
    @given = proof_only(@given + [found])
    @is_done = not @odometer.advance()
    run
  }
}

// The picks that were made between two states of the odometer.
spec fn picks_since(before: Odometer, after: Odometer) -> [Pick] {
  require goes_on(before, after)

  after.picks[before.picks.size..]
}

spec fn goes_on(before: Odometer, after: Odometer) -> Bool {
  before.picks.is_prefix_of(after.picks) and before.starts == after.starts
}

fn instantiate(template: Template, edit odometer: Odometer) -> Tree {
  proved require has_no_clash(template)
  claim goes_on(old odometer, odometer)
    and gives(template, picks_since(old odometer, odometer), result)

  match template {
    :fixed(value) => value
    :list(items) => :list(instantiate_items(items, edit odometer))
    :object(members) => {
      var object = json.from_members([])
      add_members(edit object, members, edit odometer)
      object
    }
    :vary(variation) => {
      position = odometer.pick(variation.values.size, variation.link)
      instantiate(variation.values[position], edit odometer)
    }
  }
}

fn instantiate_items(items: [Template], edit odometer: Odometer) -> List<Tree> {
  proved require every item in items { has_no_clash(item) }
  claim goes_on(old odometer, odometer)
    and items_give(items, picks_since(old odometer, odometer), result)

  var values = List<Tree>()
  for index, item in items {
    spec before = odometer
    value = instantiate(item, edit odometer)
    proof one_more_item(
      items[..index + 1],
      picks_since(old odometer, before),
      values,
      picks_since(before, odometer),
      value,
    )
    values.push(value)
  }

  values
}

// The object has gained fields at its end, and kept the rest.
spec fn has_grown(before: Tree, after: Tree) -> Bool {
  after is :object(_)
    and fields_of(before).size <= fields_of(after).size
    and identical(fields_of(after)[..fields_of(before).size], fields_of(before))
}

spec fn fields_since(before: Tree, after: Tree) -> [Field] {
  require has_grown(before, after)

  fields_of(after)[fields_of(before).size..]
}

fn add_members(edit object: Tree, members: [Member], edit odometer: Odometer) {
  proved require object is :object(_) and keys_are_apart(members)
  proved require every member in members {
    has_no_clash_inside(member)
      and every field in fields_of(object) { not can_set(member, field.key) }
  }

  claim goes_on(old odometer, odometer)
    and has_grown(old object, object)
    and members_give(members, picks_since(old odometer, odometer), fields_since(old object, object))
    and every field in fields_since(old object, object) {
      any member in members { can_set(member, field.key) }
    }

  for index, member in members {
    invariant every field in fields_since(old object, object) {
      any at in 0..index { can_set(members[at], field.key) }
    }

    spec before = odometer
    spec earlier = object
    add_member(edit object, member, edit odometer)
    proof one_more_member(
      members[..index + 1],
      picks_since(old odometer, before),
      fields_since(old object, earlier),
      picks_since(before, odometer),
      fields_since(earlier, object),
    )
  }
}

fn add_member(edit object: Tree, member: Member, edit odometer: Odometer) {
  proved require object is :object(_) and has_no_clash_inside(member)
  proved require if member is :choice(choice) { not templates.can_bring(choice, choice.key) }
  proved require every field in fields_of(object) { not can_set(member, field.key) }
  claim goes_on(old odometer, odometer)
    and has_grown(old object, object)
    and member_gives(member, picks_since(old odometer, odometer), fields_since(old object, object))
    and every field in fields_since(old object, object) { can_set(member, field.key) }

  match member {
    :parameter(key, value) => add_field(edit object, key, instantiate(value, edit odometer))
    :choice(choice) => {
      chosen = choice.alternatives[odometer.pick(choice.alternatives.size, link: none)]
      add_field(edit object, choice.key, :text(chosen.name))
      add_members(edit object, chosen.members, edit odometer)
    }
  }
}

fn add_field(edit object: Tree, key: Str, take value: Tree) {
  proved require object is :object(_) and every field in fields_of(object) { field.key != key }
  claim object is :object(_)
    and identical(fields_of(object), fields_of(old object) + [Field { key, value: old value }])

  _ = object.put(key, value)
}
