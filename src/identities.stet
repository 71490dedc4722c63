// Decides when two values are equal.
import json { Tree }
import ./decimals

part proofs/encodings

// The order of keys and the spelling of numbers make no difference, and all else does.
pub spec fn are_equal(first: Tree, second: Tree) -> Bool {
  match first {
    :null | :bool(_) | :text(_) => first == second
    :number(number) => second is :number(other) and decimals.are_equal(number.source, other.source)
    :list(items) => second is :list(others)
      and items.size == others.size
      and every index, item in items { are_equal(item, others[index]) }
    :object(fields) => second is :object(others)
      and (every name in others.names { fields.names.has(name) })
      and every index, value in fields.values {
        any at, other in others.values {
          fields.names[index] == others.names[at] and are_equal(value, other)
        }
      }
  }
}

// Stands for a value and all its equals. It's never saved, so its bytes are free to change.
pub type Identity { bytes: List<u8> }

pub fn identity(value: Tree) -> Identity {
  claim result.bytes == encoded(value)

  Identity { bytes: encode(value) }
}

pub proof fn just_equal_values_share_an_identity(first: Tree, second: Tree) {
  claim if identity(first) returns one and identity(second) returns other {
    (one == other) == are_equal(first, second)
  }

  encodings_match(first, second)
}

// The first byte says what kind of value it is.
fn encode(value: Tree) -> List<u8> {
  claim result == encoded(value)

  match value {
    :null => ['n']
    :bool(is_true) => [if is_true { 't' } else { 'f' }]
    :text(text) => concat([`"`, text])
    :number(number) => encode_number(number.source)
    :list(items) => encode_list(items)
    :object(fields) => encode_object(fields)
  }
}

fn encode_number(number: [u8]) -> List<u8> {
  claim result == encoded_number(number)

  form = decimals.scientific(number)
  var bytes: List<u8> = [if form.is_negative { '-' } else { '+' }]
  add_sized(edit bytes, form.digits)
  bytes.extend("{form.power}")
  bytes
}

fn encode_list(items: [Tree]) -> List<u8> {
  claim result == ['['] + all_sized(items.map(item => encoded(item)))

  var parts = List<List<u8>>()
  for item in items { parts.push(encode(item)) }

  join_parts('[', parts)
}

fn encode_object(fields: json.Fields) -> List<u8> {
  claim result
    == ['{'] + all_sized(sorted_members(fields.names, fields.values.map(value => encoded(value))))

  spec values = fields.values.map(value => encoded(value))
  var members = List<List<u8>>()
  for index, name in fields.names {
    invariant members.size == index
      and every at, member in members { member == sized(fields.names[at]) + values[at] }

    var member = List<u8>()
    add_sized(edit member, name)
    member.extend(encode(fields.values[index]))
    members.push(member)
  }

  proof members_differ(fields.names, values, members)
  members.sort()
  proof members_match(
    members,
    fields.names,
    values,
    sorted_members(fields.names, values),
    fields.names,
    values,
  )
  join_parts('{', members)
}

fn join_parts(kind: u8, parts: [List<u8>]) -> List<u8> {
  claim result == [kind] + all_sized(parts)

  var bytes: List<u8> = [kind]
  for part in parts { add_sized(edit bytes, part) }
  bytes
}

// A part's size goes before it, so that nothing in it can be taken for its end.
fn add_sized(edit bytes: List<u8>, part: [u8]) {
  claim bytes == old bytes + sized(part)

  bytes.extend("{part.size}:")
  bytes.extend(part)
}
