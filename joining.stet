// Relates spaces that were declared separately. Variables with the same name are one variable.

part proofs/joining

import ./spaces { Axis, Space, Variable, default_max_cases }

// Says why contracts, or a contract and a case, can't be used together.
pub type DifferentSpaces =
  | missing(Text)  // A case lacks one of a contract's variables.
  | declared_differently(Text)
  | word_and_variable(Text)
  | too_many_cases(Size)

DifferentSpaces is Shown {
  fn text(self) -> Text {
    match self {
      :missing(name) => "the case has no variable named '{name}'"
      :declared_differently(name) => "'{name}' is declared in two different ways"
      :word_and_variable(name) => "'{name}' is a word in one space, and a variable in another"
      :too_many_cases(limit) => "together, the variables have more than {limit} combinations"
    }
  }
}

// Says whether the outer space has all of the inner one's variables, declared alike.
pub spec fn includes(outer: Space, inner: Space) -> Bool {
  every axis in inner.axes { outer.has(axis.name, axis.domain) }
}

pub spec fn includes_all(outer: Space, given: [Space]) -> Bool {
  every space in given { includes(outer, space) }
}

// Says whether a space has the variables of all these and no others, in ASCII order of name.
pub spec fn is_union(space: Space, given: [Space]) -> Bool {
  includes_all(space, given)
    and (every axis in space.axes {
      any each in given { each.has(axis.name, axis.domain) }
    })
    and is_sorted(space)
}

pub spec fn is_sorted(space: Space) -> Bool {
  every later in 0..space.axes.size {
    every at in 0..later { space.axes[at].name < space.axes[later].name }
  }
}

pub spec fn is_joint(space: Space, given: [Space]) -> Bool {
  first = given.first() else return false
  if every each in given { each == first } { space == first } else { is_union(space, given) }
}

pub spec fn is_small_enough(space: Space, given: [Space]) -> Bool {
  space.case_count <= default_max_cases or any each in given { space.case_count <= each.case_count }
}

// Says whether some space that isn't too large could hold the variables of all these.
pub spec fn can_join(given: [Space]) -> Bool {
  any space: Space { includes_all(space, given) and is_small_enough(space, given) }
}

// Returns the joint space of spaces that aren't all equal.
internal fn union(given: [Space]) -> Space fails DifferentSpaces {
  claim never panics
  claim succeeds == can_join(given)
  claim if succeeds { is_union(result, given) }

  variables = distinct_variables(given)
  proof spaces_that_hold_them_all(given, variables)

  // A caller who raised `max_cases` for one of these spaces has already accepted that many cases.
  var max_cases: Size = default_max_cases
  for at, space in given {
    invariant max_cases >= default_max_cases
      and every done in 0..at { given[done].case_count <= max_cases }
    invariant max_cases == default_max_cases or any each in given { each.case_count == max_cases }

    max_cases = max(max_cases, space.case_count)
  }

  joint = Space(variables, max_cases) catch e {
    match e {
      :repeated_name(name) => fail :word_and_variable(name)
      :too_many_cases(limit) => fail :too_many_cases(limit)
      :bad_name(_) | :no_values(_) | :repeated_value(_) => panic("each is from a space")
    }
  }

  proof variables_make_the_union(joint, given)
  joint
}

// Returns each variable once, in order of name.
fn distinct_variables(given: [Space]) -> List<Variable> fails DifferentSpaces {
  claim never panics
  claim if fails {
    every space: Space { not includes_all(space, given) }
  }

  claim if succeeds { are_variables_of(result, given) }

  all = given.flat_map(space => space.variables()).sorted_by(variable => variable.name[..])
  prove every space in given {
    every axis in space.axes { all.has(Variable { name: axis.name, domain: axis.domain }) }
  }

  prove every variable in all {
    any space in given { space.has(variable.name, variable.domain) }
  }

  var variables = List<Variable>()
  for at, variable in all {
    invariant every done in 0..at { variables.has(all[done]) }
    invariant every kept in variables {
      any done in 0..at { all[done] == kept }
    }

    invariant variables.strictly_sorted((a, b) => a.name < b.name)

    if variables.last() is some(last) and last.name == variable.name {
      if last.domain != variable.domain { fail :declared_differently(variable.name) }
    } else {
      variables.push(variable)
    }
  }

  variables
}

spec fn are_variables_of(variables: [Variable], given: [Space]) -> Bool {
  variables.strictly_sorted((a, b) => a.name < b.name)
    and (every variable in variables {
      any space in given { space.has(variable.name, variable.domain) }
    })
    and every space in given {
      every axis in space.axes {
        variables.has(Variable { name: axis.name, domain: axis.domain })
      }
    }
}

internal fn check_includes(outer: Space, inner: Space) fails DifferentSpaces {
  claim succeeds == includes(outer, inner)

  for axis in inner.axes {
    same = outer.axes.first_where(each => each.name == axis.name) else fail :missing(axis.name)
    if same.domain != axis.domain { fail :declared_differently(axis.name) }
  }
}

// Returns the inner space's case that gives its variables the values that they have in this case of
// the outer space. Any that the outer space lacks get their first values.
pub spec fn projected(outer: Space, inner: Space, case: Int) -> Int {
  inner.axes.sum(axis => position_for(outer, axis, case) * axis.stride)
}

spec fn position_for(outer: Space, axis: Axis, case: Int) -> Int {
  same = outer.axes.first_where(each => each.name == axis.name) else return 0
  if same.domain == axis.domain { case / same.stride % same.size } else { 0 }
}

// Takes each case of an outer space to the case of an inner one that has the same values.
internal type Projection { digits: List<Digit>, internal readonly inner_count: Size }
  claim every case: Size { total(@digits, case) < @inner_count }

// One variable's part in the numbering of each space.
data Digit { size: Size, outer_stride: Size, inner_stride: Size }
  where size >= 1 and outer_stride >= 1

spec fn total(digits: [Digit], case: Int) -> Int {
  digits.sum(digit => case / digit.outer_stride % digit.size * digit.inner_stride)
}

internal fn Projection.new(outer: Space, inner: Space) -> Projection {
  proved require includes(outer, inner)
  claim never panics
  claim result.inner_count == inner.case_count
  claim every case: Size { result.exact(case) == projected(outer, inner, case) }

  digits = inner.axes.map(axis => {
    same = outer.axes.first_where(each => each.name == axis.name) else panic("it's required")
    Digit { size: same.size, outer_stride: same.stride, inner_stride: axis.stride }
  })

  prove every case: Size {
    total(digits, case) == projected(outer, inner, case) and total(digits, case) < inner.case_count
  } by {
    projecting_keeps_positions(outer, inner, case)
  }

  Projection { digits, inner_count: inner.case_count }
}

internal spec fn Projection.exact(self, case: Int) -> Int { total(@digits, case) }

internal fn Projection.inner_case(self, case: Size) -> Size {
  claim never panics
  claim result == @exact(case) and result < @inner_count

  var number: Size = 0
  for at, digit in @digits {
    invariant number == total(@digits[..at], case)

    proof totals_only_grow(@digits, case, at + 1)
    number += case / digit.outer_stride % digit.size * digit.inner_stride
  }

  number
}
