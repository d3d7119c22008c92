// Lemmas about spaces and their cases, in this order:
// - A case is identified by its variables' values, as a number is by its digits.
// - The cases number as many as the combinations of values, so fewer variables make fewer cases.
// - A space is identified by its variables, so renaming back restores it.
// - Which cases are reached by varying some variables, as shortening a refusal does.

part of spaces

// Says whether two cases give these variables the same values.
spec fn look_alike(axes: [Axis], a: Size, b: Size) -> Bool {
  every axis in axes { axis.position_in(a) == axis.position_in(b) }
}

internal proof fn values_match_positions(space: Space, a: Size, b: Size) {
  claim every axis in space.axes {
    (axis.value_in(a) == axis.value_in(b)) == (axis.position_in(a) == axis.position_in(b))
  }
}

proof fn dividing_twice(n: Int, first: Int, second: Int) {
  require n >= 0, first >= 1, second >= 1
  claim first * second >= 1 and n / (first * second) == n / first / second
}

// Two cases are the same if they agree on the first `count` variables, and on all that's beyond.
proof fn positions_identify_a_case(space: Space, count: Int, a: Size, b: Size) {
  spec stride = stride_at(space.axes, space.case_count, count)

  require 0 <= count <= space.axes.size, look_alike(space.axes, a, b)
  require stride >= 1, a / stride == b / stride

  claim a == b

  if count > 0 {
    axis = space.axes[count - 1]
    dividing_twice(a, axis.stride, axis.size)
    dividing_twice(b, axis.stride, axis.size)
    positions_identify_a_case(space, count - 1, a, b)
  }
}

internal proof fn all_positions_identify_a_case(space: Space, a: Int, b: Int) {
  require 0 <= a < space.case_count, 0 <= b < space.case_count
  require every axis in space.axes { a / axis.stride % axis.size == b / axis.stride % axis.size }
  claim a == b

  positions_identify_a_case(space, space.axes.size, a, b)
}

internal proof fn values_identify_a_case(a: Case, b: Case) {
  require a.space == b.space, a.values() == b.values()
  claim a == b

  values_match_positions(a.space, a.number, b.number)
  positions_identify_a_case(a.space, a.space.axes.size, a.number, b.number)
}

proof fn more_variables_give_more_cases(variables: [Variable], count: Int) {
  require 0 <= count <= variables.size
  claim if are_well_formed(variables) {
    1 <= combinations(variables[..count]) <= combinations(variables)
  }

  if variables.size > 0 {
    more_variables_give_more_cases(variables[..variables.size - 1], min(count, variables.size - 1))
  }
}

internal proof fn strides_count_combinations(space: Space, count: Int) {
  require 0 <= count <= space.axes.size
  claim stride_at(space.axes, space.case_count, count) == combinations(space.declared()[..count])

  if count > 0 { strides_count_combinations(space, count - 1) }
}

proof fn one_variable_multiplies_the_cases(variables: [Variable], at: Int) {
  require 0 <= at < variables.size
  claim combinations(variables) == combinations(variables.without(at)) * variables[at].domain.size()

  last = variables.size - 1
  if at < last { one_variable_multiplies_the_cases(variables[..last], at) }
}

proof fn fewer_variables_give_fewer_cases(fewer: [Variable], all: [Variable]) {
  require are_well_formed(all), fewer.all_distinct(variable => variable.name)
  require every variable in fewer { all.has(variable) }
  claim combinations(fewer) <= combinations(all)

  more_variables_give_more_cases(all, 0)
  if fewer.last() is some(last) and all.find(last) is some(at) {
    before = fewer[..fewer.size - 1]
    one_variable_multiplies_the_cases(all, at)
    fewer_variables_give_fewer_cases(before, all.without(at))
  }
}

internal proof fn some_variables_make_a_space(space: Space, variables: [Variable]) {
  require variables.all_distinct(variable => variable.name)
  require every variable in variables { space.has(variable.name, variable.domain) }
  claim are_well_formed(variables) and have_clear_names(variables)
  claim combinations(variables) <= space.case_count

  strides_count_combinations(space, space.axes.size)
  fewer_variables_give_fewer_cases(variables, space.declared())
}

proof fn names_make_no_cases(a: [Variable], b: [Variable]) {
  require a.size == b.size, every at in 0..a.size { a[at].domain == b[at].domain }
  claim combinations(a) == combinations(b)

  if a.size > 0 { names_make_no_cases(a[..a.size - 1], b[..b.size - 1]) }
}

internal proof fn variables_identify_a_space(a: Space, b: Space) {
  require a.declared() == b.declared()
  claim a == b

  prove every at in 0..=a.axes.size {
    stride_at(a.axes, a.case_count, at) == stride_at(b.axes, b.case_count, at)
  }
}

internal proof fn renaming_back_restores_the_variables(
  space: Space,
  pairs: [(Str, Str)],
  renamed: Space,
  back: [(Str, Str)],
) {
  require space.can_rename(pairs), renamed.declared() == space.declared_after(pairs)
  require back == pairs.map(pair => (pair.1, pair.0))
  claim renamed.declared_after(back) == space.declared() and renamed.can_rename(back)

  prove renamed.axes.size == space.axes.size and every at, axis in space.axes {
    renamed.declared()[at] == space.declared_after(pairs)[at]
      and renamed.axes[at].name == new_name(pairs, axis.name)
      and renamed.axes[at].domain == axis.domain
  }

  prove every pair in pairs {
    any at in 0..space.axes.size {
      space.axes[at].name == pair.0 and renamed.axes[at].name == pair.1
    }
  }

  prove back.all_distinct(pair => pair.0)
  prove every at, axis in space.axes { new_name(back, renamed.axes[at].name) == axis.name }
}

internal proof fn varying_keeps_the_other_positions(from: Case, names: [Text]) {
  spec space = from.space

  claim every case in 0..space.case_count {
    from.space.differs_only_in(names, case, from.number) == every axis in space.axes {
      names.has(axis.name) or axis.position_in(case) == axis.position_in(from.number)
    }
  }
}

internal proof fn varying_nothing_keeps_the_case(from: Case) {
  claim every case in 0..from.space.case_count {
    if from.space.differs_only_in([], case, from.number) { case == from.number }
  } by {
    values_match_positions(from.space, case, from.number)
    if from.space.differs_only_in([], case, from.number) {
      all_positions_identify_a_case(from.space, case, from.number)
    }
  }
}

// Adding the next variable to some earlier ones changes nothing that was said about those.
internal proof fn varying_the_next(from: Case, at: Int, earlier: [Text], names: [Text]) {
  spec space = from.space

  require 0 <= at < space.axes.size, names == earlier + [space.axes[at].name]
  require every later in at..space.axes.size { not earlier.has(space.axes[later].name) }

  claim every case in 0..space.case_count {
    from.varies_up_to(at, earlier, case) == from.space.differs_only_in(names, case, from.number)
  }

  claim every done in 0..=at {
    every case in 0..space.case_count {
      from.varies_up_to(done, names, case) == from.varies_up_to(done, earlier, case)
    }
  }

  claim every case in 0..space.case_count {
    if space.axes[at].size == 1 {
      from.space.differs_only_in(names, case, from.number)
        == from.space.differs_only_in(earlier, case, from.number)
    }
  }
}
