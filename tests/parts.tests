// Worked examples in which each part declares only its own variables.

import contracts {
  Contract, DifferentSpaces, RenamedTwice, Space, SpaceError, UnknownVariable, Variable, compose,
  merge, missing_part,
}
import ./helpers {
  board, declaring, oscillator, rail, ranges, regulator, stage, steady, supply, variable_names,
}

test "parts are wired together by name" {
  system = compose([regulator(), oscillator()])
  expect system == compose([oscillator(), regulator()])
  expect system.space.variables() == [rail(), steady(), supply()]
  expect system.can_replace(board())
}

test "a case is refused if it declares a variable differently" {
  other = each(Variable.range("rail", 0, 5), Variable.numbers("rail", [0, 1, 2, 3, 4, 5, 6, 7]))
  case = Space([supply(), other]).case_of([:number(9), :number(5)]) else panic("no such case")
  expect regulator().verdict(case) fails DifferentSpaces.declared_differently("rail")
}

test "viewpoints with their own variables can contradict each other" {
  cooling = Contract(Space([Variable.flag("hot"), Variable.flag("fan")]), "hot", "fan")
  quiet = Contract(Space([Variable.flag("night"), Variable.flag("fan")]), "night", "not fan")
  both = merge([cooling, quiet])
  expect variable_names(both) == ["fan", "hot", "night"]
  expect "{both.impossible_case(["fan"]) else panic("none was found")}"
    == "fan = false, hot = true, night = true"
}

fn expect_no_join(a: Contract, b: Contract, problem: DifferentSpaces) {
  for (first, second) in [(a, b), (b, a)] {
    expect compose([first, second]) fails DifferentSpaces(problem)
    expect merge([first, first, second]) fails DifferentSpaces(problem)
    expect first.why_not_replace(second) fails problem
    expect first.can_replace(second) fails problem
    expect missing_part(first, [second]) fails problem
    expect missing_part(declaring([]), [first, second]) fails problem
  }
}

test "a shared name has to be declared alike" {
  other = each(
    Variable.range("rail", 0, 5),
    Variable.range("rail", 1, 8),
    Variable.numbers("rail", [0, 1, 2, 3, 4, 5, 6, 7]),
    Variable.flag("rail"),
  )

  expect_no_join(regulator(), declaring([other]), :declared_differently("rail"))
}

test "shared words keep their order, and can't be another space's variables" {
  machine = declaring([Variable.words("mode", ["idle", "run"])])
  expect_no_join(
    machine,
    declaring([Variable.words("mode", ["run", "idle"])]),
    :declared_differently("mode"),
  )
  expect_no_join(machine, declaring([Variable.flag("idle")]), :word_and_variable("idle"))
  expect variable_names(compose([machine, declaring([Variable.words("next", ["run", "idle"])])]))
    == ["mode", "next"]
}

fn digits(prefix: Str, count: Size) -> List<Variable> {
  List.filled_by(count, at => Variable.range("{prefix}{at}", 0, 9))
}

test "a joint space with too many cases is refused, though a bad name is reported first" {
  expect_no_join(declaring(digits("a", 5)), declaring(digits("b", 4)), :too_many_cases(100_000_000))

  // This many cases wouldn't fit in 64 bits.
  expect compose(digits("a", 30)
    .map(digit => declaring([digit]))) fails DifferentSpaces.too_many_cases(100_000_000)

  ours = declaring(digits("a", 5) + [Variable.words("z", ["idle"])])
  idle = Variable.flag("idle")
  expect_no_join(ours, declaring(digits("b", 4) + [idle]), :word_and_variable("idle"))
  expect_no_join(ours, declaring([idle, Variable.flag("z")]), :declared_differently("z"))
}

test "renaming applies all its pairs at once, and keeps each variable's place" {
  expect stage().renamed([("x", "y"), ("y", "x")])
    == Contract(ranges(["y", "x"], high: 49), "y <= 48", "x == y + 1")
  expect stage().renamed([("x", "y"), ("y", "a")])
    == Contract(ranges(["y", "a"], high: 49), "y <= 48", "a == y + 1")
  expect stage().renamed([]) == stage() and stage().renamed([("x", "x")]) == stage()
}

test "an old name has to be known, and given once" {
  expect stage().renamed([("z", "w")]) fails UnknownVariable { name: "z" }
  expect stage().renamed([("x", "z"), ("z", "w")]) fails UnknownVariable { name: "z" }
  expect stage().renamed([("x", "a"), ("y", "b"), ("x", each("a", "c"))]) fails RenamedTwice {
    name: "x",
  }
}

test "a new name has to be one that a space would accept" {
  expect stage().renamed([("x", "y")]) fails SpaceError.repeated_name("y")
  expect stage().renamed([("x", "a"), ("y", "a")]) fails SpaceError.repeated_name("a")
  name = each("and", "", "2nd", "a b")
  expect stage().renamed([("x", name)]) fails SpaceError.bad_name(name)
}

test "a word can't be renamed, or be a new name" {
  machine = declaring([Variable.words("mode", ["idle", "run"]), steady()])
  expect machine.renamed([("idle", "off")]) fails UnknownVariable { name: "idle" }
  expect machine.renamed([(each("mode", "steady"), "idle")]) fails SpaceError.repeated_name("idle")
}

test "a finished subsystem sheds its inner variables" {
  system = compose([regulator(), oscillator()])
  summary = system.hiding(["rail"])
  expect summary == Contract(Space([steady(), supply()]), "9 <= supply <= 12", "steady")
  expect system.can_replace(summary)
}

test "a hidden name is free again, and so are its words" {
  summary = compose([regulator(), oscillator()]).hiding(["rail"])
  expect variable_names(compose([summary, declaring([Variable.flag("rail")])]))
    == ["rail", "steady", "supply"]
  expect not summary.can_replace(regulator())

  machine = declaring([Variable.words("mode", ["idle", "run"]), steady()])
  expect variable_names(machine.hiding(["mode"]).renamed([("steady", "idle")])) == ["idle"]
}

test "hidden names have to be known, and can come in any order and more than once" {
  system = compose([regulator(), oscillator()])
  expect system.hiding(["supply", "rail", "supply"]) == system.hiding(["rail", "supply"])
  expect system.hiding([]) == system and regulator().hiding([]) == regulator()
  expect system.hiding(["rail", "volts"]) fails UnknownVariable { name: "volts" }
}

test "a missing part is limited, and then sheds what it doesn't mention" {
  missing = missing_part(board(), [oscillator()])
  wanted = missing.limited_to(["supply", "rail"]).hiding(["steady"])
  expect wanted == Contract(Space([rail(), supply()]), "9 <= supply <= 12", "rail == 5")
  expect wanted.can_replace(regulator()) and regulator().can_replace(wanted)
  expect wanted != regulator()

  // Hiding alone drops some of what the part has to do.
  expect not compose([missing.hiding(["steady"]), oscillator()]).can_replace(board())
}

test "one part can be used thirty times" {
  var chain = stage()
  for _ in 0..29 {
    chain = compose([chain.renamed([("y", "m")]), stage().renamed([("x", "m")])]).hiding(["m"])
  }

  expect chain == Contract(ranges(["x", "y"], high: 49), "x <= 19", "y == x + 30")
}

test "a summary allows for whatever a part with some freedom may do" {
  loose = Contract(ranges(["x", "m"], high: 9), "true", "x <= m <= x + 1")
  follower = Contract(ranges(["m", "y"], high: 9), "m <= 5", "y == m")
  summary = compose([loose, follower]).hiding(["m"])
  expect summary == Contract(ranges(["x", "y"], high: 9), "x <= 4", "x <= y <= x + 1")

  nothing = summary.hiding(["x", "y"])
  expect nothing.space.variables().is_empty() and nothing.assumption() == "false"
}
