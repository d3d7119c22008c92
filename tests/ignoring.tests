// The calls that ignore some of a contract's variables: `hiding`, `limited_to` and
// `impossible_case`.

import contracts { Contract, Space, UnknownVariable, Value, Variable, compose, merge, missing_part }
import random
import ./columns { combinations, space_of }
import ./drawn_parts { draw_condition, draw_part }
import ./helpers {
  board, circuit_board, circuit_oscillator, circuit_regulator, declaring, in_circuit, oscillator,
  rail, ranges, regulator, steady, supply, variable_names,
}

test "a finished subsystem sheds its inner variables" {
  system = compose([regulator(), oscillator()])
  summary = system.hiding(["rail"])
  expect summary == Contract(Space([steady(), supply()]), "9 <= supply <= 12", "steady")
  expect system.can_replace(summary)
}

test "a hidden name is free again, and so are its words" {
  summary = compose([regulator(), oscillator()]).hiding(["rail"])
  expect variable_names(compose([summary, declaring([Variable.flag("rail")])]))
    == ["rail", "steady", "supply"]
  expect not summary.can_replace(regulator())

  machine = declaring([Variable.words("mode", ["idle", "run"]), steady()])
  expect variable_names(machine.hiding(["mode"]).renamed([("steady", "idle")])) == ["idle"]
}

test "hidden names have to be known, and can come in any order and more than once" {
  system = compose([regulator(), oscillator()])
  expect system.hiding(["supply", "rail", "supply"]) == system.hiding(["rail", "supply"])
  expect system.hiding([]) == system and regulator().hiding([]) == regulator()
  expect system.hiding(["rail", "volts"]) fails UnknownVariable { name: "volts" }
}

test "a summary allows for whatever a part with some freedom may do" {
  loose = Contract(ranges(["x", "m"], high: 9), "true", "x <= m <= x + 1")
  follower = Contract(ranges(["m", "y"], high: 9), "m <= 5", "y == m")
  summary = compose([loose, follower]).hiding(["m"])
  expect summary == Contract(ranges(["x", "y"], high: 9), "x <= 4", "x <= y <= x + 1")

  nothing = summary.hiding(["x", "y"])
  expect nothing.space.variables().is_empty() and nothing.assumption() == "false"
}

test "a summary assumes or forbids what the original does for all hidden values" (seed: u64) {
  var rng = random.new(seed)
  part = draw_part(edit rng)
  hidden = rng.sample(part.columns, rng.between(0, part.columns.size))
  shown = part.columns.filter(column => not hidden.has(column))
  summary = part.alone().hiding(hidden.map(column => column.variable.name[..]))
  expect summary.space == space_of(shown)

  whole = part.written_in(space_of(shown + hidden))
  for outside in combinations(shown) {
    verdicts = combinations(hidden).map(inside => {
      whole.verdict(whole.space.case_of(outside + inside) else panic("these values were declared"))
    })

    verdict =
      summary.verdict(summary.space.case_of(outside) else panic("these values were declared"))
    expect (verdict != :not_assumed) == verdicts.all(each => each != :not_assumed)
    expect (verdict == :broken) == verdicts.all(each => each == :broken)
  }

  expect part.alone().can_replace(summary)
  for _ in 0..10 {
    other =
      Contract(space_of(shown), draw_condition(edit rng, shown), draw_condition(edit rng, shown))
    expect summary.can_replace(other) == part.alone().can_replace(other)
  }
}

test "a missing part can be limited to the variables that it's connected to" {
  missing = missing_part(circuit_board(), [circuit_oscillator()])
  expect missing.limited_to(["supply", "rail"]) == circuit_regulator()
  expect missing.limited_to(["steady", "rail", "supply"]) == missing
  expect missing.limited_to([]) == in_circuit("true", "false")
  expect missing.limited_to(["rail", "volts"]) fails UnknownVariable { name: "volts" }
}

test "every name counts in limiting a contract, in any order and however often it's given" {
  space = ranges(["a", "b", "c", "d", "e"], high: 9)
  whole = Contract(space, "a + b + c + d + e >= 20", "a + b + c + d + e <= 40")
  expect whole.limited_to(["e", "d", "e", "c", "b", "a"]) == whole

  // Whatever isn't seen could be as much as 9.
  expect whole.limited_to(["e", "a", "b", "d"])
    == Contract(space, "a + b + d + e >= 11", "a + b + d + e <= 31")
  expect whole.limited_to(["a", "b", "c", "d", "f"]) fails UnknownVariable { name: "f" }
}

test "a missing part is limited, and then sheds what it doesn't mention" {
  missing = missing_part(board(), [oscillator()])
  wanted = missing.limited_to(["supply", "rail"]).hiding(["steady"])
  expect wanted == Contract(Space([rail(), supply()]), "9 <= supply <= 12", "rail == 5")
  expect wanted.can_replace(regulator()) and regulator().can_replace(wanted)
  expect wanted != regulator()

  // Hiding alone drops some of what the part has to do.
  expect not compose([missing.hiding(["steady"]), oscillator()]).can_replace(board())
}

test "a missing part that would have to control the surroundings is found out" {
  expect missing_part(circuit_board(), [circuit_oscillator()]).impossible_case(["rail"]) is none

  // The system has to work from 9 volts, and no new part can make this one accept that.
  fussy = in_circuit("supply >= 10 and rail == 5", "steady")
  case =
    missing_part(circuit_board(), [fussy]).impossible_case(["rail"]) else panic("none was found")
  expect case.get("supply") == :number(9)
  expect fussy.impossible_case(["volts"]) fails UnknownVariable { name: "volts" }
  expect fussy.impossible_case(["rail", "volts", "steady"]) fails UnknownVariable { name: "volts" }
}

test "a part that can't reach far enough is found out once it's limited to what it can see" {
  space = Space([Variable.range("drive", 0, 3), Variable.range("out", 0, 7)])
  buffer = Contract(space, "true", "out == drive")
  missing = missing_part(Contract(space, "true", "out == 5"), [buffer])
  expect missing.limited_to(["drive"]).impossible_case(["drive"]) is not none

  // Without that, `out` counts as an input, and any other `drive` escapes the assumption.
  // README.md states this limit.
  expect missing.impossible_case(["drive"]) is none
}

test "viewpoints that contradict each other are found out" {
  clash = merge([circuit_regulator(), in_circuit("supply >= 12", "rail <= 3")])
  expect clash.impossible_case(["rail", "steady"])?.get("supply") == :number(12)
}

test "viewpoints with their own variables can contradict each other" {
  cooling = Contract(Space([Variable.flag("hot"), Variable.flag("fan")]), "hot", "fan")
  quiet = Contract(Space([Variable.flag("night"), Variable.flag("fan")]), "night", "not fan")
  both = merge([cooling, quiet])
  expect variable_names(both) == ["fan", "hot", "night"]
  expect "{both.impossible_case(["fan"]) else panic("none was found")}"
    == "fan = false, hot = true, night = true"
}

test "an impossible case is found even if it's the last of 100,000" {
  space = ranges(["a", "b", "c", "d", "e"], high: 9)

  // At the largest inputs, this asks for more than any digit.
  adder = Contract(space, "true", "a >= b + c + d + e - 26")
  expect "{adder.impossible_case(["a"]) else panic("none was found")}"
    == "a = 0, b = 9, c = 9, d = 9, e = 9"
  expect adder.impossible_case(["a", "a", "a", "a", "e"]) is none

  last = Contract(space, "true", "a + b + c + d + e < 45")
  expect last.impossible_case([])?.values() == List.filled(5, Value.number(9))
  expect last.impossible_case([each("a", "c", "e")]) is none
}

fn gearbox() -> Contract {
  space =
    Space([Variable.range("load", 0, 3), Variable.numbers("gear", [3, 1, 2]), Variable.flag("hot")])
  Contract(space, "true", "load <= gear and (hot implies gear == 1)")
}

test "the first impossible case is the one that's shown" {
  expect "{gearbox().impossible_case(["gear"]) else panic("none was found")}"
    == "load = 2, gear = 3, hot = true"
  expect "{gearbox().impossible_case([]) else panic("none was found")}"
    == "load = 2, gear = 1, hot = false"
  expect gearbox().impossible_case(["gear", "hot"]) is none
}

test "limiting keeps the strictest verdict, and hiding the weakest" {
  expect gearbox().limited_to(["load", "gear"])
    == Contract(gearbox().space, "true", "load <= 1 and gear == 1")
  expect gearbox().hiding(["hot"])
    == Contract(Space(gearbox().space.variables()[..2]), "true", "load <= gear")
}
