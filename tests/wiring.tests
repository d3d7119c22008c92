// Contracts from different spaces are wired together by name, and used in their joint space.

import contracts { Contract, DifferentSpaces, Space, Variable, compose, merge, missing_part }
import random
import ./drawn_parts { draw_part, joint_space }
import ./helpers {
  board, circuit_board, circuit_regulator, declaring, in_circuit, oscillator, rail, refusal,
  regulator, steady, supply, variable_names,
}

test "parts are wired together by name" {
  system = compose([regulator(), oscillator()])
  expect system == compose([oscillator(), regulator()])
  expect system.space.variables() == [rail(), steady(), supply()]
  expect system.can_replace(board())
}

// Rewrites a contract with the circuit's variables in order of name, as a joint space has them.
fn in_name_order(original: Contract) -> Contract {
  space =
    Space([Variable.range("rail", 0, 7), Variable.flag("steady"), Variable.range("supply", 0, 15)])
  Contract(space, original.assumption(), original.promise())
}

test "joining with a space that has no variables puts the others in order of name" {
  empty = declaring([])
  expect compose([circuit_regulator(), empty]) == in_name_order(circuit_regulator())
  expect merge([circuit_regulator(), empty])
    == in_name_order(in_circuit("true", "9 <= supply <= 12 implies rail == 5"))
  expect missing_part(circuit_board(), [empty]) == in_name_order(circuit_board())
}

test "spaces of the same size aren't confused" {
  a = Contract(Space([Variable.flag("a")]), "true", "a")
  b = Contract(Space([Variable.flag("b")]), "true", "b")
  expect a != b
  reason = refusal(a, b)
  expect "{reason}" == "it promises less: only the original rules out a = true, b = false"
  expect "{reason.case}" == "a = true, b = false"

  case = b.space.case_of([:flag(true)]) else panic("no such case")
  expect a.verdict(case) fails DifferentSpaces.missing("a")
}

test "spaces differ if their variables' order, values or kinds do" {
  (a, n) = (Variable.flag("a"), Variable.numbers("n", [0, 1]))
  variables: List<Variable> = each(
    [n, a],
    [a, Variable.numbers("n", [1, 0])],
    [a, Variable.numbers("n", [0, 2])],
    [a, Variable.range("n", 0, 1)],
    [a, n, Variable.range("fixed", 4, 4)],
  )

  ours = Contract(Space([a, n]), "true", "true")
  theirs = Contract(Space(variables), "true", "true")
  expect ours != theirs
  if variables.has(n) {
    expect ours.why_not_replace(theirs) is none
  } else {
    expect ours.why_not_replace(theirs) fails DifferentSpaces.declared_differently("n")
  }

  // The limit on cases is no part of a space.
  expect ours == Contract(Space([a, n], max_cases: 4), "true", "true")
}

fn expect_no_join(a: Contract, b: Contract, problem: DifferentSpaces) {
  for (first, second) in [(a, b), (b, a)] {
    expect compose([first, second]) fails DifferentSpaces(problem)
    expect merge([first, first, second]) fails DifferentSpaces(problem)
    expect first.why_not_replace(second) fails problem
    expect first.can_replace(second) fails problem
    expect missing_part(first, [second]) fails problem
    expect missing_part(declaring([]), [first, second]) fails problem
  }
}

test "a shared name has to be declared alike" {
  other = each(
    Variable.range("rail", 0, 5),
    Variable.range("rail", 1, 8),
    Variable.numbers("rail", [0, 1, 2, 3, 4, 5, 6, 7]),
    Variable.flag("rail"),
  )

  expect_no_join(regulator(), declaring([other]), :declared_differently("rail"))
}

test "shared words keep their order, and can't be another space's variables" {
  machine = declaring([Variable.words("mode", ["idle", "run"])])
  expect_no_join(
    machine,
    declaring([Variable.words("mode", ["run", "idle"])]),
    :declared_differently("mode"),
  )
  expect_no_join(machine, declaring([Variable.flag("idle")]), :word_and_variable("idle"))
  expect variable_names(compose([machine, declaring([Variable.words("next", ["run", "idle"])])]))
    == ["mode", "next"]
}

test "an accepted replacement's extra variable can clash with another part's" {
  candidate =
    Contract(Space([supply(), rail(), Variable.flag("mode")]), "9 <= supply <= 12", "rail == 5")
  motor =
    Contract(Space([rail(), Variable.words("mode", ["idle", "run"])]), "rail == 5", "mode == run")
  expect candidate.can_replace(regulator())
  expect compose([regulator(), motor]) succeeds
  expect compose([candidate, motor]) fails DifferentSpaces.declared_differently("mode")
}

fn digits(prefix: Str, count: Size) -> List<Variable> {
  List.filled_by(count, at => Variable.range("{prefix}{at}", 0, 9))
}

test "a joint space with too many cases is refused, though a bad name is reported first" {
  expect_no_join(declaring(digits("a", 5)), declaring(digits("b", 4)), :too_many_cases(100_000_000))

  // This many cases wouldn't fit in 64 bits.
  expect compose(digits("a", 30)
    .map(digit => declaring([digit]))) fails DifferentSpaces.too_many_cases(100_000_000)

  ours = declaring(digits("a", 5) + [Variable.words("z", ["idle"])])
  idle = Variable.flag("idle")
  expect_no_join(ours, declaring(digits("b", 4) + [idle]), :word_and_variable("idle"))
  expect_no_join(ours, declaring([idle, Variable.flag("z")]), :declared_differently("z"))
}

test "separate parts combine as they would if they were written in the joint space" (seed: u64) {
  var rng = random.new(seed)
  parts = List.filled_by(rng.between(1, 4), _ => draw_part(edit rng))
  separate = parts.map(part => part.alone())
  together = parts.map(part => part.written_in(joint_space(parts)))

  expect compose(separate) == compose(together)
  expect merge(separate) == merge(together)
  expect missing_part(separate[0], separate[1..]) == missing_part(together[0], together[1..])

  expect compose(separate.reversed()) == compose(separate)
  expect compose(separate.chunks(2).map(group => compose(group))) == compose(separate)
  expect compose(separate[1..] + [missing_part(separate[0], separate[1..])])
    .can_replace(separate[0])
}
