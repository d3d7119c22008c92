// Renaming a contract's variables.

import contracts { Contract, RenamedTwice, SpaceError, UnknownVariable, Variable, compose }
import random
import ./drawn_parts { draw_part }
import ./helpers { declaring, ranges, stage, steady }

test "renaming applies all its pairs at once, and keeps each variable's place" {
  expect stage().renamed([("x", "y"), ("y", "x")])
    == Contract(ranges(["y", "x"], high: 49), "y <= 48", "x == y + 1")
  expect stage().renamed([("x", "y"), ("y", "a")])
    == Contract(ranges(["y", "a"], high: 49), "y <= 48", "a == y + 1")
  expect stage().renamed([]) == stage() and stage().renamed([("x", "x")]) == stage()
}

test "an old name has to be known, and given once" {
  expect stage().renamed([("z", "w")]) fails UnknownVariable { name: "z" }
  expect stage().renamed([("x", "z"), ("z", "w")]) fails UnknownVariable { name: "z" }
  expect stage().renamed([("x", "a"), ("y", "b"), ("x", each("a", "c"))]) fails RenamedTwice {
    name: "x",
  }
}

test "a new name has to be one that a space would accept" {
  expect stage().renamed([("x", "y")]) fails SpaceError.repeated_name("y")
  expect stage().renamed([("x", "a"), ("y", "a")]) fails SpaceError.repeated_name("a")
  name = each("and", "", "2nd", "a b")
  expect stage().renamed([("x", name)]) fails SpaceError.bad_name(name)
}

test "a word can't be renamed, or be a new name" {
  machine = declaring([Variable.words("mode", ["idle", "run"]), steady()])
  expect machine.renamed([("idle", "off")]) fails UnknownVariable { name: "idle" }
  expect machine.renamed([(each("mode", "steady"), "idle")]) fails SpaceError.repeated_name("idle")
}

test "one part can be used thirty times" {
  var chain = stage()
  for _ in 0..29 {
    chain = compose([chain.renamed([("y", "m")]), stage().renamed([("x", "m")])]).hiding(["m"])
  }

  expect chain == Contract(ranges(["x", "y"], high: 49), "x <= 19", "y == x + 30")
}

test "renaming changes names and nothing else" (seed: u64) {
  var rng = random.new(seed)
  part = draw_part(edit rng)
  old_names = part.columns.map(column => column.variable.name)
  var new_names = old_names + ["p", "q"]
  rng.shuffle(edit new_names)
  pairs = List<(Str, Str)>.filled_by(old_names.size, at => (old_names[at], new_names[at]))

  original = part.alone()
  renamed = original.renamed(pairs.reversed())
  expect renamed.space.variables().map(variable => variable.name) == new_names[..old_names.size]
  expect renamed.renamed(pairs.map(pair => (pair.1, pair.0))) == original
  for _ in 0..20 {
    values = part.columns.map(column => column.values[rng.below(column.values.size)])
    before = original.space.case_of(values) else panic("these values were declared")
    after = renamed.space.case_of(values) else panic("a variable lost a value")
    expect renamed.verdict(after) == original.verdict(before)
  }
}
