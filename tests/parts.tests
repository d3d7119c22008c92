// Worked examples in which each part declares only its own variables.

import contracts { Contract, DifferentSpaces, Space, Variable, compose, merge, missing_part }
import ./helpers { board, declaring, oscillator, rail, regulator, steady, supply, variable_names }

test "parts are wired together by name" {
  system = compose([regulator(), oscillator()])
  expect system == compose([oscillator(), regulator()])
  expect system.space.variables() == [rail(), steady(), supply()]
  expect system.can_replace(board())
}

test "a case is refused if it declares a variable differently" {
  other = each(Variable.range("rail", 0, 5), Variable.numbers("rail", [0, 1, 2, 3, 4, 5, 6, 7]))
  case = Space([supply(), other]).case_of([:number(9), :number(5)]) else panic("no such case")
  expect regulator().verdict(case) fails DifferentSpaces.declared_differently("rail")
}

fn expect_no_join(a: Contract, b: Contract, problem: DifferentSpaces) {
  for (first, second) in [(a, b), (b, a)] {
    expect compose([first, second]) fails DifferentSpaces(problem)
    expect merge([first, first, second]) fails DifferentSpaces(problem)
    expect first.why_not_replace(second) fails problem
    expect first.can_replace(second) fails problem
    expect missing_part(first, [second]) fails problem
    expect missing_part(declaring([]), [first, second]) fails problem
  }
}

test "a shared name has to be declared alike" {
  other = each(
    Variable.range("rail", 0, 5),
    Variable.range("rail", 1, 8),
    Variable.numbers("rail", [0, 1, 2, 3, 4, 5, 6, 7]),
    Variable.flag("rail"),
  )

  expect_no_join(regulator(), declaring([other]), :declared_differently("rail"))
}

test "shared words keep their order, and can't be another space's variables" {
  machine = declaring([Variable.words("mode", ["idle", "run"])])
  expect_no_join(
    machine,
    declaring([Variable.words("mode", ["run", "idle"])]),
    :declared_differently("mode"),
  )
  expect_no_join(machine, declaring([Variable.flag("idle")]), :word_and_variable("idle"))
  expect variable_names(compose([machine, declaring([Variable.words("next", ["run", "idle"])])]))
    == ["mode", "next"]
}

fn digits(prefix: Str, count: Size) -> List<Variable> {
  List.filled_by(count, at => Variable.range("{prefix}{at}", 0, 9))
}

test "a joint space with too many cases is refused, though a bad name is reported first" {
  expect_no_join(declaring(digits("a", 5)), declaring(digits("b", 4)), :too_many_cases(100_000_000))

  // This many cases wouldn't fit in 64 bits.
  expect compose(digits("a", 30)
    .map(digit => declaring([digit]))) fails DifferentSpaces.too_many_cases(100_000_000)

  ours = declaring(digits("a", 5) + [Variable.words("z", ["idle"])])
  idle = Variable.flag("idle")
  expect_no_join(ours, declaring(digits("b", 4) + [idle]), :word_and_variable("idle"))
  expect_no_join(ours, declaring([idle, Variable.flag("z")]), :declared_differently("z"))
}
