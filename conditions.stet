// Conditions on a space's variables, and what they mean in each case.

import ./spaces { Axis }

// Variables are referred to by their place among a space's axes.
internal type Condition =
  | constant(Bool)
  | has_value(Choice)
  | negation(Condition)
  | all_of(List<Condition>)
  | any_of(List<Condition>)
  | same(Condition, Condition)

// One of a variable's values.
internal data Choice { variable: Size, position: Size }

internal fn Condition.holds(self, axes: [Axis], case: Size) -> Bool {
  match self {
    :constant(truth) => truth
    :has_value(choice) => axes[choice.variable].position_in(case) == choice.position
    :negation(inner) => not inner.holds(axes, case)
    :all_of(parts) => parts.all(part => part.holds(axes, case))
    :any_of(parts) => parts.any(part => part.holds(axes, case))
    :same(left, right) => left.holds(axes, case) == right.holds(axes, case)
  }
}
