// Worked examples, which use the package as its callers do.

import contracts {
  Contract, DifferentSpaces, InvalidCondition, NoContracts, Space, UnknownVariable, Value, Variable,
  compose, merge, missing_part,
}

fn board() -> Space {
  Space([Variable.range("supply", 0, 15), Variable.range("rail", 0, 7), Variable.flag("steady")])
}

fn contract(assume: Str, promise: Str) -> Contract { Contract(board(), assume, promise) }

fn regulator() -> Contract {
  Contract(board(), assume: "9 <= supply <= 12", promise: "rail == 5")
}

// Returns a refusal's text, and that of its whole case.
fn refusal(candidate: Contract, original: Contract) -> (Text, Text) {
  reason = candidate.why_not_replace(original) else panic("it was accepted")
  ("{reason}", "{reason.case}")
}

test "a contract judges a case" {
  (supply, rail, expected) = each((8, 0, "not_assumed"), (9, 5, "kept"), (12, 4, "broken"))
  case = board().case_of([:number(supply), :number(rail), :flag(true)]) else panic("no such case")
  expect regulator().verdict(case).name == expected
}

test "contracts that mean the same are equal" {
  expect contract("8 < supply < 13", "rail == 5 or supply == 0") == regulator()
  expect contract("true", "9 <= supply <= 12 implies rail == 5") != regulator()
}

test "a bad condition is named in the failure" {
  expect contract("true", "rial == 5") fails InvalidCondition {
    condition: "rial == 5",
    column: 1,
    ..,
  }
}

test "a name may begin with a keyword, or differ from one in its capitals" {
  name = each("android", "order", "not_a", "implies2", "inlet", "trueish", "false_", "Not", "TRUE")
  flags = Space([Variable.flag("a"), Variable.flag(name)])
  words = Space([Variable.flag("a"), Variable.words("w", ["off", name])])
  for (space, condition, values) in [
    (flags, name, [Value.flag(false), :flag(true)]),
    (words, "{name} == w", [Value.word("off"), :word(name)]),
  ] {
    named = Contract(space, "true", "{condition} or a and {condition}")
    verdicts = values.map(
      value => named.verdict(space.case_of([:flag(true), value]) else panic("no such case"))
    )
    expect verdicts == [:broken, :kept]
  }
}

test "a replacement may assume less and promise more" {
  expect regulator().can_replace(regulator())
  expect contract("supply >= 7", "rail == 5 and steady").can_replace(regulator())

  // It needn't make the promise where the original didn't.
  expect contract("true", "supply > 8 implies rail == 5").can_replace(regulator())
}

test "a refusal shows a case" {
  expect refusal(contract("9 <= supply <= 11", "rail == 5"), regulator())
    == (
      "it assumes more: only the original covers supply = 12",
      "supply = 12, rail = 0, steady = false",
    )
  expect refusal(contract("true", "rail in [5, 6]"), regulator())
    == (
      "it promises less: only the original rules out supply = 9, rail = 6",
      "supply = 9, rail = 6, steady = false",
    )
}

test "a refusal shows the first faulty case, and one with both faults assumes more" {
  // The first variable changes fastest, so supply = 12 comes before rail = 1.
  expect refusal(contract("not (supply == 12 or rail == 1)", "rail == 5"), regulator())
    == (
      "it assumes more: only the original covers supply = 12",
      "supply = 12, rail = 0, steady = false",
    )
  expect refusal(contract("supply != 12", "rail == 5 or supply == 10"), regulator())
    == (
      "it promises less: only the original rules out supply = 10, rail = 0",
      "supply = 10, rail = 0, steady = false",
    )
  expect refusal(contract("false", "true"), contract("true", "false"))
    == (
      "it assumes more: only the original covers supply = 0, rail = 0, steady = false",
      "supply = 0, rail = 0, steady = false",
    )
}

test "a contract that assumes the impossible replaces nothing real" {
  expect not contract("false", "false").can_replace(regulator())
  expect regulator().can_replace(contract("false", "false"))
}

test "spaces of the same size aren't confused" {
  a = Contract(Space([Variable.flag("a")]), "true", "a")
  b = Contract(Space([Variable.flag("b")]), "true", "b")
  expect a != b
  expect refusal(a, b)
    == ("it promises less: only the original rules out a = true, b = false", "a = true, b = false")
  case = b.space.case_of([:flag(true)]) else panic("no such case")
  expect a.verdict(case) fails DifferentSpaces.missing("a")
}

test "spaces differ if their variables' order, values or kinds do" {
  (a, n) = (Variable.flag("a"), Variable.numbers("n", [0, 1]))
  variables: List<Variable> = each(
    [n, a],
    [a, Variable.numbers("n", [1, 0])],
    [a, Variable.numbers("n", [0, 2])],
    [a, Variable.range("n", 0, 1)],
    [a, n, Variable.range("fixed", 4, 4)],
  )

  ours = Contract(Space([a, n]), "true", "true")
  theirs = Contract(Space(variables), "true", "true")
  expect ours != theirs
  if variables.has(n) {
    expect ours.why_not_replace(theirs) is none
  } else {
    expect ours.why_not_replace(theirs) fails DifferentSpaces.declared_differently("n")
  }

  // The limit on cases is no part of a space.
  expect ours == Contract(Space([a, n], max_cases: 4), "true", "true")
}

fn oscillator() -> Contract { contract("rail == 5", "steady") }

test "one part's promise takes care of another's assumption" {
  system = compose([regulator(), oscillator()])
  expect system.can_replace(contract("9 <= supply <= 12", "steady"))
  expect not system.can_replace(contract("true", "steady"))
  expect system == compose([oscillator(), regulator()])
}

test "an assumption that no part takes care of is left to the surroundings" {
  sloppy = contract("9 <= supply <= 12", "4 <= rail <= 5")
  expect refusal(compose([sloppy, oscillator()]), contract("9 <= supply <= 12", "steady"))
    == (
      "it assumes more: only the original covers supply = 9, rail = 4",
      "supply = 9, rail = 4, steady = false",
    )
}

test "two parts that each wait for the other promise nothing outright" {
  circle = compose([contract("steady", "rail == 5"), oscillator()])
  expect circle == contract("steady or rail == 5", "steady and rail == 5")
  expect not circle.can_replace(contract("true", "steady"))
}

// Rewrites a contract with the board's variables in order of name, as a joint space has them.
fn sorted(original: Contract) -> Contract {
  space =
    Space([Variable.range("rail", 0, 7), Variable.flag("steady"), Variable.range("supply", 0, 15)])
  Contract(space, original.assumption(), original.promise())
}

test "composing needs contracts" {
  expect compose([regulator()]) == regulator()
  expect compose([]) fails NoContracts {}
  expect compose([regulator(), Contract(Space([]), "true", "true")]) == sorted(regulator())
}

test "each merged viewpoint binds by itself" {
  safety = contract("true", "rail <= 6")
  both = merge([regulator(), safety])
  expect both == contract("true", "rail <= 6 and (9 <= supply <= 12 implies rail == 5)")
  expect both.can_replace(regulator()) and both.can_replace(safety)
}

test "merging needs contracts" {
  expect merge([]) fails NoContracts {}
  expect merge([regulator(), Contract(Space([]), "true", "true")])
    == sorted(contract("true", "9 <= supply <= 12 implies rail == 5"))
}

fn clock_board() -> Contract { contract("9 <= supply <= 12", "steady") }

test "the missing part has to supply what an existing part assumes" {
  missing = missing_part(clock_board(), [oscillator()])
  expect missing == contract("9 <= supply <= 12 and (rail == 5 implies steady)", "rail == 5")
  expect compose([missing, oscillator()]).can_replace(clock_board())
  expect regulator().can_replace(missing)
}

test "the missing part can rely on an existing part's promise" {
  missing = missing_part(clock_board(), [regulator()])
  expect missing == contract("9 <= supply <= 12 and rail == 5", "steady")
}

test "with no parts all is missing, and with enough of them nothing is" {
  expect missing_part(clock_board(), []) == clock_board()
  expect contract("true", "true")
    .can_replace(missing_part(clock_board(), [regulator(), oscillator()]))
  expect missing_part(clock_board(), [Contract(Space([]), "true", "true")]) == sorted(clock_board())
}

test "a missing part can be limited to the variables that it's connected to" {
  missing = missing_part(clock_board(), [oscillator()])
  expect missing.limited_to(["supply", "rail"]) == regulator()
  expect missing.limited_to(["steady", "rail", "supply"]) == missing
  expect missing.limited_to([]) == contract("true", "false")
  expect missing.limited_to(["rail", "volts"]) fails UnknownVariable { name: "volts" }
}

test "a missing part that would have to control the surroundings is found out" {
  expect missing_part(clock_board(), [oscillator()]).impossible_case(["rail"]) is none

  // The system has to work from 9 volts, and no new part can make this one accept that.
  fussy = contract("supply >= 10 and rail == 5", "steady")
  case = missing_part(clock_board(), [fussy]).impossible_case(["rail"]) else panic("none was found")
  expect case.get("supply") == :number(9)
  expect fussy.impossible_case(["volts"]) fails UnknownVariable { name: "volts" }
  expect fussy.impossible_case(["rail", "volts", "steady"]) fails UnknownVariable { name: "volts" }
}

test "a part that can't reach far enough is found out once it's limited to what it can see" {
  space = Space([Variable.range("drive", 0, 3), Variable.range("out", 0, 7)])
  buffer = Contract(space, "true", "out == drive")
  missing = missing_part(Contract(space, "true", "out == 5"), [buffer])
  expect missing.limited_to(["drive"]).impossible_case(["drive"]) is not none

  // Without that, `out` counts as an input, and any other `drive` escapes the assumption.
  // README.md states this limit.
  expect missing.impossible_case(["drive"]) is none
}

test "viewpoints that contradict each other are found out" {
  clash = merge([regulator(), contract("supply >= 12", "rail <= 3")])
  expect clash.impossible_case(["rail", "steady"])?.get("supply") == :number(12)
}

fn five_digits() -> Space {
  Space(["a", "b", "c", "d", "e"].map(name => Variable.range(name, 0, 9)))
}

test "every name counts in limiting a contract, in any order and however often it's given" {
  whole = Contract(five_digits(), "a + b + c + d + e >= 20", "a + b + c + d + e <= 40")
  expect whole.limited_to(["e", "d", "e", "c", "b", "a"]) == whole

  // Whatever isn't seen could be as much as 9.
  expect whole.limited_to(["e", "a", "b", "d"])
    == Contract(five_digits(), "a + b + d + e >= 11", "a + b + d + e <= 31")
  expect whole.limited_to(["a", "b", "c", "d", "f"]) fails UnknownVariable { name: "f" }
}

test "an impossible case is found even if it's the last of 100,000" {
  // At the largest inputs, this asks for more than any digit.
  adder = Contract(five_digits(), "true", "a >= b + c + d + e - 26")
  expect "{adder.impossible_case(["a"]) else panic("none was found")}"
    == "a = 0, b = 9, c = 9, d = 9, e = 9"
  expect adder.impossible_case(["a", "a", "a", "a", "e"]) is none

  last = Contract(five_digits(), "true", "a + b + c + d + e < 45")
  expect last.impossible_case([])?.values() == List.filled(5, Value.number(9))
  expect last.impossible_case([each("a", "c", "e")]) is none
}
