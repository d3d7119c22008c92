// What a contract says of a case, and when two contracts are equal.

import contracts { Contract, DifferentSpaces, Space, Variable }
import random
import ./columns { space_of }
import ./drawn_parts { all_columns, draw_part }
import ./helpers { circuit, circuit_regulator, in_circuit, rail, regulator, supply }

test "a contract judges a case" {
  (supply, rail, expected) = each((8, 0, "not_assumed"), (9, 5, "kept"), (12, 4, "broken"))
  case = circuit().case_of([:number(supply), :number(rail), :flag(true)]) else panic("no such case")
  expect circuit_regulator().verdict(case).name == expected
}

test "contracts that mean the same are equal" {
  expect in_circuit("8 < supply < 13", "rail == 5 or supply == 0") == circuit_regulator()
  expect in_circuit("true", "9 <= supply <= 12 implies rail == 5") != circuit_regulator()
}

test "a case is refused if it declares a variable differently" {
  other = each(Variable.range("rail", 0, 5), Variable.numbers("rail", [0, 1, 2, 3, 4, 5, 6, 7]))
  case = Space([supply(), other]).case_of([:number(9), :number(5)]) else panic("no such case")
  expect regulator().verdict(case) fails DifferentSpaces.declared_differently("rail")
}

test "a contract reports the first of its own variables that a case lacks or declares differently" {
  case = Space([Variable.range("rail", 0, 5)]).case_of([:number(5)]) else panic("no such case")
  expect regulator().verdict(case) fails DifferentSpaces.missing("supply")

  reordered = Contract(Space([rail(), supply()]), "9 <= supply <= 12", "rail == 5")
  expect reordered.verdict(case) fails DifferentSpaces.declared_differently("rail")
}

test "a part judges a wider case as it would if it had those variables" (seed: u64) {
  var rng = random.new(seed)
  part = draw_part(edit rng)
  var columns = all_columns()
  rng.shuffle(edit columns)
  space = space_of(columns)
  (alone, wide) = (part.alone(), part.written_in(space))
  for _ in 0..20 {
    values = columns.map(column => column.values[rng.below(column.values.size)])
    case = space.case_of(values) else panic("these values were declared")
    expect alone.verdict(case) == wide.verdict(case)
  }
}
