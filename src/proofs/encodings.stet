// The bytes of an identity, and why only equal values have the same ones.
part of identities

spec fn encoded(value: Tree) -> [u8] {
  match value {
    :null => ['n']
    :bool(is_true) => [if is_true { 't' } else { 'f' }]
    :text(text) => ['"'] + text
    :number(number) => encoded_number(number.source)
    :list(items) => ['['] + all_sized(items.map(item => encoded(item)))
    :object(fields) =>
      ['{'] + all_sized(sorted_members(fields.names, fields.values.map(inner => encoded(inner))))
  }
}

spec fn encoded_number(number: [u8]) -> [u8] {
  form = decimals.shortest_form(number)
  [if form.is_negative { '-' } else { '+' }] + sized(form.digits) + signed_decimal(form.power)
}

spec fn sorted_members(names: [Text], values: [List<u8>]) -> [List<u8>] {
  require names.size == values.size
  claim are_members(result, names, values)

  if names.is_empty() { return [] }
  last = names.size - 1
  member = sized(names[last]) + values[last]
  others = sorted_members(names[..last], values[..last])
  others.filter(other => other < member) + [member] + others.filter(other => other > member)
}

// There's a member for each name, with its value, and they're in sorted order.
spec fn are_members(members: [List<u8>], names: [Text], values: [List<u8>]) -> Bool {
  names.size == values.size
    and (every later in 0..members.size {
      every earlier in 0..later { members[earlier] < members[later] }
    })
    and (every at, name in names { members.has(sized(name) + values[at]) })
    and every member in members {
      any at, name in names { member == sized(name) + values[at] }
    }
}

spec fn sized(part: [u8]) -> [u8] { signed_decimal(part.size) + [':'] + part }

spec fn all_sized(parts: [List<u8>]) -> [u8] { parts.flat_map(part => sized(part)) }

proof fn sized_reads_back(first: [u8], first_rest: [u8], second: [u8], second_rest: [u8]) {
  claim if sized(first) + first_rest == sized(second) + second_rest {
    first == second and first_rest == second_rest
  }

  bytes = sized(first) + first_rest
  if bytes != sized(second) + second_rest { return }
}

proof fn parts_read_back(first: [List<u8>], second: [List<u8>]) {
  require all_sized(first) == all_sized(second)
  claim first == second

  if first.size > 0 and second.size > 0 {
    sized_reads_back(first[0], all_sized(first[1..]), second[0], all_sized(second[1..]))
    parts_read_back(first[1..], second[1..])
  }
}

proof fn numbers_match(first: [u8], second: [u8]) {
  claim (encoded_number(first) == encoded_number(second)) == decimals.are_equal(first, second)

  decimals.just_equal_numbers_share_a_form(first, second)
  (one, other) = (decimals.shortest_form(first), decimals.shortest_form(second))
  sized_reads_back(one.digits, signed_decimal(one.power), other.digits, signed_decimal(other.power))
}

proof fn members_differ(names: [Text], values: [List<u8>], members: [List<u8>]) {
  require names.size == values.size, members.size == names.size
  require every later in 0..names.size {
    every earlier in 0..later { names[earlier] != names[later] }
  }

  require every at, member in members { member == sized(names[at]) + values[at] }
  claim every later in 0..members.size {
    every earlier in 0..later { members[earlier] != members[later] }
  }
}

// Every name of the first object is in the second, with the same bytes for its value.
spec fn is_within(
  names: [Text],
  values: [List<u8>],
  other_names: [Text],
  other_values: [List<u8>],
) -> Bool {
  names.size == values.size
    and other_names.size == other_values.size
    and every index, name in names {
      any at, other in other_names { name == other and values[index] == other_values[at] }
    }
}

proof fn members_match(
  members: [List<u8>],
  names: [Text],
  values: [List<u8>],
  others: [List<u8>],
  other_names: [Text],
  other_values: [List<u8>],
) {
  require are_members(members, names, values), are_members(others, other_names, other_values)
  claim (members == others)
    == (is_within(names, values, other_names, other_values)
      and is_within(other_names, other_values, names, values))

  prove every index, name in names {
    every at, other in other_names {
      if sized(name) + values[index] == sized(other) + other_values[at] {
        name == other and values[index] == other_values[at]
      }
    }
  } by {
    sized_reads_back(name, values[index], other, other_values[at])
  }

  if is_within(names, values, other_names, other_values)
      and is_within(other_names, other_values, names, values) {
    same_members_sorted(members, others, (left, right) => left < right)
  }
}

proof fn encodings_match(first: Tree, second: Tree) {
  decreases first.weight()
  claim (encoded(first) == encoded(second)) == are_equal(first, second)

  if first is :number(number) and second is :number(other) {
    numbers_match(number.source, other.source)
  } else if first is :list(items) and second is :list(others) {
    (parts, other_parts) = (items.map(item => encoded(item)), others.map(item => encoded(item)))
    prove every at in 0..min(items.size, others.size) {
      (parts[at] == other_parts[at]) == are_equal(items[at], others[at])
    } by {
      encodings_match(items[at], others[at])
    }

    if encoded(first) == encoded(second) { parts_read_back(parts, other_parts) }
  } else if first is :object(fields) and second is :object(others) {
    values = fields.values.map(inner => encoded(inner))
    other_values = others.values.map(inner => encoded(inner))
    prove every index, value in fields.values {
      every at, other in others.values {
        (values[index] == other_values[at]) == are_equal(value, other)
      }
    } by {
      encodings_match(value, other)
    }

    members = sorted_members(fields.names, values)
    other_members = sorted_members(others.names, other_values)
    members_match(members, fields.names, values, other_members, others.names, other_values)
    if encoded(first) == encoded(second) { parts_read_back(members, other_members) }
    if are_equal(first, second) {
      prove is_within(fields.names, values, others.names, other_values)
      prove is_within(others.names, other_values, fields.names, values)
    }
  }
}
