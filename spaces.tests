fn heater() -> Space {
  Space([
    Variable.flag("alarm"),
    Variable.range("heat", -1, 1),
    Variable.numbers("volts", [12, 5]),
    Variable.words("mode", ["idle", "run"]),
  ])
}

test "each combination of values is exactly one case" {
  space = heater()
  var numbers = Set<Int>()
  for alarm in [false, true] {
    for heat in -1..=1 {
      for volts in [5, 12] {
        for mode in ["idle", "run"] {
          values: List<Value> = [:flag(alarm), :number(heat), :number(volts), :word(mode)]
          case = space.case_of(values) else panic("these values were declared")
          expect case.values() == values
          numbers.add(case.number)
        }
      }
    }
  }

  expect numbers.size == 24 and space.case_count == 24
}

test "a space gives its variables back, in order" {
  expect heater().variables() == [
    Variable.flag("alarm"),
    Variable.range("heat", -1, 1),
    Variable.numbers("volts", [12, 5]),
    Variable.words("mode", ["idle", "run"]),
  ]

  expect Space([]).variables().is_empty()
}

test "a case can be printed, and read by name" {
  case =
    heater().case_of([:flag(true), :number(-1), :number(5), :word("run")]) else panic("no case")
  expect "{case}" == "alarm = true, heat = -1, volts = 5, mode = run"
  expect case.get("heat") == :number(-1)
  expect case.get("cold") is none
}

test "values that weren't declared make no case" {
  space = heater()
  expect space.case_of([:flag(true), :number(2), :number(5), :word("run")]) is none
  expect space.case_of([:flag(true), :number(0), :number(6), :word("run")]) is none
  expect space.case_of([:flag(true), :number(0), :number(5), :word("off")]) is none
  expect space.case_of([:number(1), :number(0), :number(5), :word("run")]) is none
  expect space.case_of([:flag(true)]) is none
}

test "a space with no variables has one case, which counts toward the limit" {
  expect Space([]).case_count == 1 and Space([], max_cases: 1).case_count == 1
  expect Space([], max_cases: 0) fails SpaceError.too_many_cases(0)
}

test "a name has to be writable in a condition" {
  name = each("", "2nd", "a b", "a-b", "é", "and", "or", "not", "implies", "in", "true", "false")
  expect Space([Variable.flag(name)]) fails SpaceError.bad_name(name)
  expect Space([Variable.words("mode", [name])]) fails SpaceError.bad_name(name)

  others = [Variable.flag("a"), Variable.flag("b"), Variable.flag("c")]
  expect Space(others + [Variable.flag(name)]) fails SpaceError.bad_name(name)
  expect Space(others + [Variable.words("mode", ["d", "e", "f", name])]) fails SpaceError.bad_name(
    name
  )
}

test "a name has letters, digits and underscores, and doesn't start with a digit" {
  letters = "abcdefghijklmnopqrstuvwxyzABCDEFGHIJKLMNOPQRSTUVWXYZ_"
  character = "{Char(u8(each(0..128)))}"
  can_start = letters.contains(character)
  can_follow = can_start or "0123456789".contains(character)
  for (name, is_name) in [(character + "x", can_start), ("xyz" + character, can_follow)] {
    if is_name {
      expect Space([Variable.flag(name)]).case_count == 2
    } else {
      expect Space([Variable.flag(name)]) fails SpaceError.bad_name(name)
    }
  }
}

test "a name has one meaning, but variables can share words" {
  mode = Variable.words("mode", ["idle", "run"])
  expect Space([mode, Variable.flag("mode")]) fails SpaceError.repeated_name("mode")
  expect Space([mode, Variable.flag("idle")]) fails SpaceError.repeated_name("idle")
  expect Space([Variable.flag("run"), mode]) fails SpaceError.repeated_name("run")
  expect Space([
    mode,
    Variable.words("x", ["a", "b", "c", "d", "mode"]),
  ]) fails SpaceError.repeated_name("mode")
  expect Space([Variable.words("x", ["x"])]) fails SpaceError.repeated_name("x")
  expect Space([mode, Variable.flag("a"), Variable.flag("b"), mode]) fails SpaceError.repeated_name(
    "mode"
  )
  expect Space([mode, Variable.words("next", ["run", "idle"])]).case_count == 4
}

test "a variable needs values, and each only once" {
  empty = each(Variable.range("x", 1, 0), Variable.numbers("x", []), Variable.words("x", []))
  expect Space([empty]) fails SpaceError.no_values("x")
  expect Space([Variable.numbers("x", [1, 2, 1])]) fails SpaceError.repeated_value("x")
  expect Space([Variable.words("x", ["a", "a"])]) fails SpaceError.repeated_value("x")
}

test "the limit on cases is exact, and can be changed" {
  variables = [Variable.range("x", 1, 3), Variable.range("y", 1, 4)]
  expect Space(variables, max_cases: 12).case_count == 12
  expect Space(variables, max_cases: 11) fails SpaceError.too_many_cases(11)

  expect Space([Variable.range("x", 1, 100_000_000)]).case_count == 100_000_000
  expect Space([Variable.range("x", 0, 100_000_000)]) fails SpaceError.too_many_cases(100_000_000)

  widest = Variable.range("x", Int.min_value(), Int.max_value())
  expect Space([widest]) fails SpaceError.too_many_cases(default_max_cases)
}

test "a space that's beyond the default limit can be renamed, or lose a variable" {
  large = Space([Variable.range("x", 1, 200_000_000)], max_cases: 200_000_000)
  expect Space(large.variables() + [Variable.flag("f")], max_cases: 400_000_000)
      .keeping(:others, ["f"])
    == large
  expect large.renamed([("x", "y")]).variables() == [Variable.range("y", 1, 200_000_000)]
}
