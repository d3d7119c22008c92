// Conditions on a space's variables, and what they mean in each case.

import ./spaces { Axis }

// Variables are referred to by their place among a space's axes.
internal type Condition =
  | constant(Bool)
  | has_value(Choice)
  | negation(Condition)
  | all_of(List<Condition>)
  | any_of(List<Condition>)
  | same(Condition, Condition)
  | compare(Quantity, Relation, Quantity)

internal type Quantity =
  | constant(u64)
  | variable(Size)
  | negative(Quantity)
  | sum(List<Quantity>)
  | product(List<Quantity>)

// A symbol comes before any other that it starts with, since the parser takes the first that fits.
internal table Relation | symbol: Str {
  equal                 | "=="
  unequal               | "!="
  at_most               | "<="
  at_least              | ">="
  below                 | "<"
  above                 | ">"
}

// One of a variable's values.
internal data Choice { variable: Size, position: Size }

internal fn Condition.holds(self, axes: [Axis], case: Size) -> Bool {
  match self {
    :constant(truth) => truth
    :has_value(choice) => axes[choice.variable].position_in(case) == choice.position
    :negation(inner) => not inner.holds(axes, case)
    :all_of(parts) => parts.all(part => part.holds(axes, case))
    :any_of(parts) => parts.any(part => part.holds(axes, case))
    :same(left, right) => left.holds(axes, case) == right.holds(axes, case)
    :compare(left, relation, right) =>
      relation.holds(left.value(axes, case), right.value(axes, case))
  }
}

fn Relation.holds(self, left: i128, right: i128) -> Bool {
  match self {
    :equal => left == right
    :unequal => left != right
    :at_most => left <= right
    :at_least => left >= right
    :below => left < right
    :above => left > right
  }
}

// This can't overflow if `bound` returns a number, which the parser makes sure of.
fn Quantity.value(self, axes: [Axis], case: Size) -> i128 {
  match self {
    :constant(number) => number
    :variable(variable) => {
      :number(number) = axes[variable].value_in(case) else panic("the parser checks kinds")
      number
    }
    :negative(inner) => -inner.value(axes, case)
    :sum(terms) => terms.sum(term => term.value(axes, case))
    :product(factors) => {
      var product: i128 = 1
      for factor in factors { product *= factor.value(axes, case) }
      product
    }
  }
}

// Returns a limit on the magnitude of a quantity and of each step in working it out, in any case.
// Returns none if that doesn't fit in an i128.
internal fn Quantity.bound(self, axes: [Axis]) -> i128? {
  match self {
    :constant(number) => i128(number)
    :variable(variable) => match axes[variable].domain {
      :range(low, high) => max(i128(low).abs(), i128(high).abs())
      :numbers(numbers) => numbers.map(number => i128(number).abs()).max()
      :flag | :words(_) => panic("the parser checks kinds")
    }
    :negative(inner) => inner.bound(axes)
    :sum(terms) => {
      var bound: i128 = 0
      for term in terms { bound = try bound.checked_add(try term.bound(axes)) }
      bound
    }
    :product(factors) => {
      var bound: i128 = 1
      for factor in factors { bound = try bound.checked_mul(try factor.bound(axes)) }
      bound
    }
  }
}
