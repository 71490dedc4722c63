// Why values can be compared path by path, and why the order of the defaults doesn't matter.
part of shapes

pub proof fn just_equal_values_are_alike(first: Tree, second: Tree) {
  claim identities.are_equal(first, second) == every path: Trail {
    are_alike(shape_at(path.steps, first), shape_at(path.steps, second))
  }

  if identities.are_equal(first, second) {
    // This direction goes by induction on the path, and the other by induction on the value.
    prove every path: Trail {
      are_alike(shape_at(path.steps, first), shape_at(path.steps, second))
    } by {
      equal_values_are_alike(first, second, path.steps)
    }
  } else if every path: Trail {
    are_alike(shape_at(path.steps, first), shape_at(path.steps, second))
  } {
    alike_values_are_equal(first, second)
  }
}

proof fn equal_values_are_alike(first: Tree, second: Tree, path: [Step]) {
  require identities.are_equal(first, second)
  claim are_alike(shape_at(path, first), shape_at(path, second))

  if not path.is_empty()
      and part_at(path[0], first) is some(one)
      and part_at(path[0], second) is some(other) {
    equal_values_are_alike(one, other, path[1..])
  }
}

proof fn alike_values_are_equal(first: Tree, second: Tree) {
  require every path: Trail {
    are_alike(shape_at(path.steps, first), shape_at(path.steps, second))
  }

  decreases first.weight()
  claim identities.are_equal(first, second)

  if first is :list(items) and second is :list(others) {
    prove every index, item in items { identities.are_equal(item, others[index]) } by {
      parts_are_alike(first, second, :item(index))
      alike_values_are_equal(item, others[index])
    }
  } else if first is :object(fields) and second is :object(others) {
    prove every name in others.names { fields.names.has(name) } by {
      parts_are_alike(first, second, :member(name))
    }

    prove every index, value in fields.values {
      second.member_named(fields.names[index]) is some(other) and identities.are_equal(value, other)
    } by {
      parts_are_alike(first, second, :member(fields.names[index]))
      if second.member_named(fields.names[index]) is some(other) {
        alike_values_are_equal(value, other)
      }
    }
  }
}

proof fn parts_are_alike(first: Tree, second: Tree, step: Step) {
  require every path: Trail {
    are_alike(shape_at(path.steps, first), shape_at(path.steps, second))
  }

  claim (part_at(step, first) is none) == (part_at(step, second) is none)
  claim if part_at(step, first) is some(one) and part_at(step, second) is some(other) {
    every path: Trail {
      are_alike(shape_at(path.steps, one), shape_at(path.steps, other))
    }
  }

  prove are_alike(shape_at([step], first), shape_at([step], second))

  if part_at(step, first) is some(one) and part_at(step, second) is some(other) {
    prove every path: Trail {
      are_alike(shape_at(path.steps, one), shape_at(path.steps, other))
    } by {
      longer = Trail { steps: [step] + path.steps }
      prove are_alike(shape_at(longer.steps, first), shape_at(longer.steps, second))
    }
  }
}

// If two defaults supply one path, it's on the way to both, so they agree that it's an object.
pub proof fn only_the_way_is_shared(first: [Step], second: [Step], path: [Step]) {
  claim if overlap(first, path) and overlap(second, path) and not overlap(first, second) {
    path.size < first.size and path.size < second.size
  }

  if not (first.is_empty() or second.is_empty() or path.is_empty()) {
    only_the_way_is_shared(first[1..], second[1..], path[1..])
  }
}
