// What a caller's users see when a failure is printed.

import contracts {
  Contract, DifferentSpaces, NoContracts, RenamedTwice, Space, UnknownVariable, Variable,
}

fn lamp() -> Space { Space([Variable.flag("on"), Variable.range("glow", 0, 3)]) }

fn declaration_message(variables: [Variable]) -> Text {
  _ = Space(variables, max_cases: 8) catch e { return "{e}" }
  "accepted"
}

test "a bad declaration says what's wrong, and with which name" {
  on = Variable.flag("on")
  expect declaration_message([Variable.flag("in")])
    == "'in' can't be written as a name in a condition"
  expect declaration_message([on, on])
    == "'on' names a variable, and another variable or a word too"
  expect declaration_message([on, Variable.range("x", 1, 0)]) == "'x' has no values"
  expect declaration_message([on, Variable.numbers("x", [1, 1])]) == "'x' lists a value twice"
  expect declaration_message([on, Variable.range("x", 1, 5)])
    == "the variables have more than 8 combinations (max_cases)"
}

fn condition_message(assume: Str, promise: Str) -> Text {
  space = lamp()
  _ = Contract(space, assume, promise) catch e { return "{e}" }
  "accepted"
}

test "a bad condition is quoted, with the line and the column of its mistake" {
  expect condition_message("on", "on and\n  glwo > 1")
    == "'glwo' isn't a variable or a value, at line 2, column 3 of 'on and\n  glwo > 1'"
  expect condition_message("glow", "on") == "expected a condition, at line 1, column 1 of 'glow'"

  // A promise is checked even if it could never apply.
  expect condition_message("false", "glow") == "expected a condition, at line 1, column 1 of 'glow'"
}

test "a badly written range is told how to write one" {
  expect condition_message("glow in [1-2]", "on")
    == "a list can't have arithmetic on plain numbers; write a range like '1 <= x <= 5', at line 1, column 10 of 'glow in [1-2]'"
  expect condition_message("glow >= 1 <= 2", "on")
    == "a chain can't compare two plain numbers; write a range like '1 <= x <= 5', at line 1, column 9 of 'glow >= 1 <= 2'"
}

test "the other failures say what's wrong" {
  expect "{UnknownVariable { name: "glwo" }}" == "there's no variable named 'glwo'"
  expect "{RenamedTwice { name: "glow" }}" == "'glow' is renamed twice"
  expect "{NoContracts {}}" == "there are no contracts to combine"
}

test "spaces that don't fit say why" {
  expect "{DifferentSpaces.missing("on")}" == "the case has no variable named 'on'"
  expect "{DifferentSpaces.declared_differently("on")}" == "'on' is declared in two different ways"
  expect "{DifferentSpaces.word_and_variable("on")}"
    == "'on' is a word in one space, and a variable in another"
  expect "{DifferentSpaces.too_many_cases(8)}"
    == "together, the variables have more than 8 combinations"
}
