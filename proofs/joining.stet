// Lemmas about projections and joint spaces. A projection keeps each variable's value, stays in
// range, and so groups the cases that look alike. A joint space is the least that includes the
// given ones, whatever their order or grouping.

part of joining

// The first `count` variables add up to less than the next one's stride. Whatever the later ones
// add, each of those can be read back.
proof fn positions_read_back(outer: Space, inner: Space, case: Size, count: Int, later: Int) {
  spec stride = spaces.stride_at(inner.axes, inner.case_count, count)
  spec total = inner.axes[..count].sum(axis => position_for(outer, axis, case) * axis.stride)

  require 0 <= count <= inner.axes.size, later >= 0

  claim 0 <= total < stride
  claim every axis in inner.axes[..count] {
    (total + later * stride) / axis.stride % axis.size == position_for(outer, axis, case)
  }

  if count > 0 {
    last = inner.axes[count - 1]
    position = position_for(outer, last, case)
    before = inner.axes[..count - 1].sum(axis => position_for(outer, axis, case) * axis.stride)
    index_splits(later, position, last.size)
    positions_read_back(outer, inner, case, count - 1, later * last.size + position)
    index_splits(later * last.size + position, before, last.stride)
  }
}

internal proof fn projecting_keeps_positions(outer: Space, inner: Space, case: Size) {
  spec number = projected(outer, inner, case)

  claim 0 <= number < inner.case_count
  claim every axis in inner.axes {
    number / axis.stride % axis.size == position_for(outer, axis, case)
  }

  positions_read_back(outer, inner, case, inner.axes.size, 0)
}

internal proof fn projections_are_cases(outer: Space, inner: Space) {
  claim every case in 0..outer.case_count {
    0 <= projected(outer, inner, case) < inner.case_count
  } by {
    projecting_keeps_positions(outer, inner, case)
  }
}

internal proof fn projecting_to_itself_changes_nothing(space: Space) {
  claim every case in 0..space.case_count { projected(space, space, case) == case } by {
    projecting_keeps_positions(space, space, case)
    spaces.all_positions_identify_a_case(space, projected(space, space, case), case)
  }
}

internal proof fn projecting_twice(outer: Space, middle: Space, inner: Space) {
  require includes(middle, inner)
  claim every case in 0..outer.case_count {
    projected(middle, inner, projected(outer, middle, case)) == projected(outer, inner, case)
  } by {
    projecting_keeps_positions(outer, middle, case)
    prove every axis in inner.axes {
      position_for(middle, axis, projected(outer, middle, case)) == position_for(outer, axis, case)
    }
  }
}

// Each of the inner space's cases is the projection of some case.
internal proof fn projecting_there_and_back(outer: Space, inner: Space) {
  require includes(outer, inner)
  claim every case in 0..inner.case_count {
    0 <= projected(inner, outer, case) < outer.case_count
      and projected(outer, inner, projected(inner, outer, case)) == case
  }

  projections_are_cases(inner, outer)
  projecting_twice(inner, outer, inner)
  projecting_to_itself_changes_nothing(inner)
}

// Two cases have the same projection exactly when they agree on the inner space's variables.
proof fn projecting_groups_alike_cases(outer: Space, inner: Space) {
  require includes(outer, inner)
  claim every a in 0..outer.case_count {
    every b in 0..outer.case_count {
      (projected(outer, inner, a) == projected(outer, inner, b)) == every axis in outer.axes {
        if inner.has(axis.name, axis.domain) { axis.value_in(a) == axis.value_in(b) }
      }
    }
  } by {
    projecting_keeps_positions(outer, inner, a)
    projecting_keeps_positions(outer, inner, b)
    spaces.values_match_positions(outer, a, b)
    if every axis in inner.axes { position_for(outer, axis, a) == position_for(outer, axis, b) } {
      spaces.all_positions_identify_a_case(
        inner,
        projected(outer, inner, a),
        projected(outer, inner, b),
      )
    }
  }
}

internal proof fn projecting_compares_the_named(outer: Space, names: [Str], inner: Space) {
  require inner.declared() == outer.declared().filter(variable => names.has(variable.name))
  claim includes(outer, inner)
  claim every a in 0..outer.case_count {
    every b in 0..outer.case_count {
      outer.agrees_on(names, a, b) == (projected(outer, inner, a) == projected(outer, inner, b))
    }
  }

  prove every axis in outer.axes { inner.has(axis.name, axis.domain) == names.has(axis.name) }

  projecting_groups_alike_cases(outer, inner)
}

internal proof fn projecting_compares_the_others(outer: Space, names: [Str], inner: Space) {
  require inner.declared() == outer.declared().filter(variable => not names.has(variable.name))
  claim includes(outer, inner)
  claim every a in 0..outer.case_count {
    every b in 0..outer.case_count {
      outer.differs_only_in(names, a, b)
        == (projected(outer, inner, a) == projected(outer, inner, b))
    }
  }

  prove every axis in outer.axes {
    inner.has(axis.name, axis.domain) == (not names.has(axis.name))
  }

  projecting_groups_alike_cases(outer, inner)
}

// The joint space has all the variables, and any other space that has them all includes it.
internal proof fn joint_space_is_the_least(joint: Space, given: [Space]) {
  require is_joint(joint, given)
  claim includes_all(joint, given)
  claim every space: Space {
    if includes_all(space, given) { includes(space, joint) }
  }
}

internal proof fn sorted_spaces_are_equal(a: Space, b: Space) {
  require includes(a, b), includes(b, a), is_sorted(a), is_sorted(b)
  claim a == b

  same_members_sorted(a.declared(), b.declared(), (x, y) => x.name < y.name)
  spaces.variables_identify_a_space(a, b)
}

proof fn spaces_that_hold_them_all(given: [Space], variables: [Variable]) {
  require are_variables_of(variables, given)
  claim spaces.are_well_formed(variables)
  claim every space: Space {
    if includes_all(space, given) {
      spaces.have_clear_names(variables) and spaces.combinations(variables) <= space.case_count
    }
  } by {
    spaces.some_variables_make_a_space(space, variables)
  }
}

proof fn variables_make_the_union(space: Space, given: [Space]) {
  require are_variables_of(space.declared(), given)
  claim is_union(space, given)
}

proof fn totals_only_grow(digits: [Digit], case: Size, count: Int) {
  require 0 <= count <= digits.size
  claim 0 <= total(digits[..count], case) <= total(digits, case)

  if digits.size > 0 {
    totals_only_grow(digits[..digits.size - 1], case, min(count, digits.size - 1))
  }
}

internal proof fn a_wider_space_has_more_cases(outer: Space, inner: Space) {
  require includes(outer, inner)
  claim inner.case_count <= outer.case_count

  spaces.some_variables_make_a_space(outer, inner.declared())
  spaces.strides_count_combinations(inner, inner.axes.size)
}

// Neither the order of the spaces nor listing one twice changes their joint space.
internal proof fn joint_spaces_are_equal(a: Space, given: [Space], b: Space, reordered: [Space]) {
  require is_joint(a, given), is_joint(b, reordered)
  require every space in given { reordered.has(space) }
  require every space in reordered { given.has(space) }
  claim a == b

  if is_sorted(a) and is_sorted(b) { sorted_spaces_are_equal(a, b) }
}

internal proof fn joining_in_groups(
  joint: Space,
  a: Space,
  left: [Space],
  b: Space,
  right: [Space],
) {
  require is_joint(a, left), is_joint(b, right), is_joint(joint, [a, b])
  claim is_joint(joint, left + right)

  prove includes_all(joint, left + right)
}

internal proof fn groups_can_be_joined(a: Space, left: [Space], b: Space, right: [Space]) {
  require is_joint(a, left), is_joint(b, right), can_join(left + right)
  claim can_join([a, b])

  prove every space in left { space.case_count <= a.case_count } by {
    a_wider_space_has_more_cases(a, space)
  }

  prove every space in right { space.case_count <= b.case_count } by {
    a_wider_space_has_more_cases(b, space)
  }
}

internal proof fn listed_variables_are_included(outer: Space, inner: Space) {
  require every variable in inner.declared() { outer.declared().has(variable) }
  claim includes(outer, inner)
}

internal proof fn projecting_keeps_values(outer: spaces.Case, inner: spaces.Case) {
  require includes(outer.space, inner.space)
  require every axis in inner.space.axes { inner.get(axis.name) == outer.get(axis.name) }
  claim projected(outer.space, inner.space, outer.number) == inner.number

  projecting_keeps_positions(outer.space, inner.space, outer.number)
  prove every axis in inner.space.axes {
    position_for(outer.space, axis, outer.number) == axis.position_in(inner.number)
  } by {
    if outer.space.axes.first_where(each => each.name == axis.name) is some(same) {
      prove same.domain == axis.domain
      prove inner.get(axis.name) == axis.value_in(inner.number)
      prove outer.get(axis.name) == same.value_in(outer.number)
    }
  }

  spaces.all_positions_identify_a_case(
    inner.space,
    projected(outer.space, inner.space, outer.number),
    inner.number,
  )
}
