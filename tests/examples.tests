// Worked examples, which use the package as its callers do.

import contracts {
  Contract, DifferentSpaces, InvalidCondition, NoContracts, Space, Value, Variable, compose, merge,
  missing_part,
}
import ./helpers {
  circuit, circuit_board, circuit_oscillator, circuit_regulator, in_circuit, refusal,
}

test "a contract judges a case" {
  (supply, rail, expected) = each((8, 0, "not_assumed"), (9, 5, "kept"), (12, 4, "broken"))
  case = circuit().case_of([:number(supply), :number(rail), :flag(true)]) else panic("no such case")
  expect circuit_regulator().verdict(case).name == expected
}

test "contracts that mean the same are equal" {
  expect in_circuit("8 < supply < 13", "rail == 5 or supply == 0") == circuit_regulator()
  expect in_circuit("true", "9 <= supply <= 12 implies rail == 5") != circuit_regulator()
}

test "a bad condition is named in the failure" {
  expect in_circuit("true", "rial == 5") fails InvalidCondition {
    condition: "rial == 5",
    column: 1,
    ..,
  }
}

test "a name may begin with a keyword, or differ from one in its capitals" {
  name = each("android", "order", "not_a", "implies2", "inlet", "trueish", "false_", "Not", "TRUE")
  flags = Space([Variable.flag("a"), Variable.flag(name)])
  words = Space([Variable.flag("a"), Variable.words("w", ["off", name])])
  for (space, condition, values) in [
    (flags, name, [Value.flag(false), :flag(true)]),
    (words, "{name} == w", [Value.word("off"), :word(name)]),
  ] {
    named = Contract(space, "true", "{condition} or a and {condition}")
    verdicts = values.map(
      value => named.verdict(space.case_of([:flag(true), value]) else panic("no such case"))
    )
    expect verdicts == [:broken, :kept]
  }
}

test "spaces of the same size aren't confused" {
  a = Contract(Space([Variable.flag("a")]), "true", "a")
  b = Contract(Space([Variable.flag("b")]), "true", "b")
  expect a != b
  reason = refusal(a, b)
  expect "{reason}" == "it promises less: only the original rules out a = true, b = false"
  expect "{reason.case}" == "a = true, b = false"

  case = b.space.case_of([:flag(true)]) else panic("no such case")
  expect a.verdict(case) fails DifferentSpaces.missing("a")
}

test "spaces differ if their variables' order, values or kinds do" {
  (a, n) = (Variable.flag("a"), Variable.numbers("n", [0, 1]))
  variables: List<Variable> = each(
    [n, a],
    [a, Variable.numbers("n", [1, 0])],
    [a, Variable.numbers("n", [0, 2])],
    [a, Variable.range("n", 0, 1)],
    [a, n, Variable.range("fixed", 4, 4)],
  )

  ours = Contract(Space([a, n]), "true", "true")
  theirs = Contract(Space(variables), "true", "true")
  expect ours != theirs
  if variables.has(n) {
    expect ours.why_not_replace(theirs) is none
  } else {
    expect ours.why_not_replace(theirs) fails DifferentSpaces.declared_differently("n")
  }

  // The limit on cases is no part of a space.
  expect ours == Contract(Space([a, n], max_cases: 4), "true", "true")
}

test "one part's promise takes care of another's assumption" {
  system = compose([circuit_regulator(), circuit_oscillator()])
  expect system.can_replace(in_circuit("9 <= supply <= 12", "steady"))
  expect not system.can_replace(in_circuit("true", "steady"))
  expect system == compose([circuit_oscillator(), circuit_regulator()])
}

test "an assumption that no part takes care of is left to the surroundings" {
  sloppy = in_circuit("9 <= supply <= 12", "4 <= rail <= 5")
  reason =
    refusal(compose([sloppy, circuit_oscillator()]), in_circuit("9 <= supply <= 12", "steady"))
  expect "{reason}" == "it assumes more: only the original covers supply = 9, rail = 4"
  expect "{reason.case}" == "supply = 9, rail = 4, steady = false"
}

test "two parts that each wait for the other promise nothing outright" {
  circle = compose([in_circuit("steady", "rail == 5"), circuit_oscillator()])
  expect circle == in_circuit("steady or rail == 5", "steady and rail == 5")
  expect not circle.can_replace(in_circuit("true", "steady"))
}

// Rewrites a contract with the circuit's variables in order of name, as a joint space has them.
fn sorted(original: Contract) -> Contract {
  space =
    Space([Variable.range("rail", 0, 7), Variable.flag("steady"), Variable.range("supply", 0, 15)])
  Contract(space, original.assumption(), original.promise())
}

test "composing needs contracts" {
  expect compose([circuit_regulator()]) == circuit_regulator()
  expect compose([]) fails NoContracts {}
  expect compose([circuit_regulator(), Contract(Space([]), "true", "true")])
    == sorted(circuit_regulator())
}

test "each merged viewpoint binds by itself" {
  safety = in_circuit("true", "rail <= 6")
  both = merge([circuit_regulator(), safety])
  expect both == in_circuit("true", "rail <= 6 and (9 <= supply <= 12 implies rail == 5)")
  expect both.can_replace(circuit_regulator()) and both.can_replace(safety)
}

test "merging needs contracts" {
  expect merge([]) fails NoContracts {}
  expect merge([circuit_regulator(), Contract(Space([]), "true", "true")])
    == sorted(in_circuit("true", "9 <= supply <= 12 implies rail == 5"))
}

test "the missing part has to supply what an existing part assumes" {
  missing = missing_part(circuit_board(), [circuit_oscillator()])
  expect missing == in_circuit("9 <= supply <= 12 and (rail == 5 implies steady)", "rail == 5")
  expect compose([missing, circuit_oscillator()]).can_replace(circuit_board())
  expect circuit_regulator().can_replace(missing)
}

test "the missing part can rely on an existing part's promise" {
  missing = missing_part(circuit_board(), [circuit_regulator()])
  expect missing == in_circuit("9 <= supply <= 12 and rail == 5", "steady")
}

test "with no parts all is missing, and with enough of them nothing is" {
  expect missing_part(circuit_board(), []) == circuit_board()
  expect in_circuit("true", "true")
    .can_replace(missing_part(circuit_board(), [circuit_regulator(), circuit_oscillator()]))
  expect missing_part(circuit_board(), [Contract(Space([]), "true", "true")])
    == sorted(circuit_board())
}
