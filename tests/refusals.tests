// Which case a refusal shows, and which of its variables the text lists.

import contracts { Contract, DifferentSpaces, Fault, Refusal, Space, Value, Variable, compose }
import random
import ./columns { Column, combinations, space_of }
import ./drawn_parts { all_columns, column_for, draw_part, joint_space }
import ./helpers {
  board, circuit_regulator, declaring, flags, in_circuit, oscillator, rail, refusal, regulator,
  supply,
}

test "a refusal shows a case" {
  narrower = refusal(in_circuit("9 <= supply <= 11", "rail == 5"), circuit_regulator())
  expect "{narrower}" == "it assumes more: only the original covers supply = 12"
  expect "{narrower.case}" == "supply = 12, rail = 0, steady = false"

  looser = refusal(in_circuit("true", "rail in [5, 6]"), circuit_regulator())
  expect "{looser}" == "it promises less: only the original rules out supply = 9, rail = 6"
  expect "{looser.case}" == "supply = 9, rail = 6, steady = false"
}

test "a refusal shows the first faulty case, and one with both faults assumes more" {
  // The first variable changes fastest, so supply = 12 comes before rail = 1.
  fewer = refusal(in_circuit("not (supply == 12 or rail == 1)", "rail == 5"), circuit_regulator())
  expect "{fewer}" == "it assumes more: only the original covers supply = 12"
  expect "{fewer.case}" == "supply = 12, rail = 0, steady = false"

  weaker = refusal(in_circuit("supply != 12", "rail == 5 or supply == 10"), circuit_regulator())
  expect "{weaker}" == "it promises less: only the original rules out supply = 10, rail = 0"
  expect "{weaker.case}" == "supply = 10, rail = 0, steady = false"

  both = refusal(in_circuit("false", "true"), in_circuit("true", "false"))
  expect "{both}"
    == "it assumes more: only the original covers supply = 0, rail = 0, steady = false"
  expect "{both.case}" == "supply = 0, rail = 0, steady = false"
}

fn cheaper() -> Contract {
  Contract(Space([supply(), rail()]), "supply >= 10", "rail == 5")
}

test "a refusal's case is in the joint space, and can be put to each part" {
  first = refusal(cheaper(), regulator())
  expect "{first}" == "it assumes more: only the original covers supply = 9"
  expect "{first.case}" == "supply = 9, rail = 0"
  expect board().verdict(first.case) fails DifferentSpaces.missing("steady")

  second = refusal(compose([cheaper(), oscillator()]), board())
  expect "{second}" == "it assumes more: only the original covers rail = 0, supply = 9"
  expect "{second.case}" == "rail = 0, steady = false, supply = 9"
  expect cheaper().verdict(second.case) == :not_assumed
  expect oscillator().verdict(second.case) == :not_assumed
  expect board().verdict(second.case) == :broken
}

test "a refusal for promising less leaves out a variable that only the candidate has" {
  space = Space([supply(), rail(), Variable.flag("lamp")])
  looser = Contract(space, "9 <= supply <= 12", "4 <= rail <= 5")
  expect "{refusal(looser, regulator())}"
    == "it promises less: only the original rules out rail = 4, supply = 9"
}

fn pump() -> Contract {
  Contract(Space([Variable.flag("on"), Variable.flag("flow")]), "true", "flow")
}

test "a refusal keeps a variable that can turn one fault into the other" {
  expect "{refusal(Contract(pump().space, "on", "true"), pump())}"
    == "it assumes more: only the original covers on = false"
  expect "{refusal(Contract(pump().space, "not on", "true"), pump())}"
    == "it promises less: only the original rules out on = false, flow = false"
}

test "a refusal shows words, and leaves out a variable with a single value" {
  space = Space([
    Variable.range("version", 1, 1),
    Variable.words("mode", ["idle", "run", "boost"]),
    Variable.range("speed", 0, 3),
  ])

  fan = Contract(space, "true", "speed >= 1")
  expect "{refusal(Contract(space, "mode != boost", "speed >= 1"), fan)}"
    == "it assumes more: only the original covers mode = boost"
}

test "a refusal keeps the later of two variables that only end its fault together" {
  expect "{refusal(Contract(pump().space, "on and flow", "flow"), pump())}"
    == "it assumes more: only the original covers flow = false"
}

test "a refusal names one of two dropped promises" {
  space = Space([Variable.range("supply", 0, 15), Variable.flag("left"), Variable.flag("right")])
  original = Contract(space, "9 <= supply <= 12", "left and right")
  reason = refusal(Contract(space, "9 <= supply <= 12", "true"), original)
  expect "{reason}" == "it promises less: only the original rules out supply = 9, right = false"
  expect reason.left_out == ["left"]
  expect "{reason.case}" == "supply = 9, left = false, right = false"
}

test "a refusal names one of two failed channels" {
  space = flags(["main_ok", "backup_ok", "braking", "pedal"])
  original = Contract(space, "true", "pedal implies braking")
  candidate = Contract(space, "true", "(pedal and main_ok and backup_ok) implies braking")
  expect "{refusal(candidate, original)}"
    == "it promises less: only the original rules out backup_ok = false, braking = false, pedal = true"
}

test "a refusal names one of two added assumptions" {
  (ours, theirs, values) = each(
    ("a and b", "c", "b = false, c = true"),
    ("a and b", "true", "b = false"),
    ("false", "true", "a = false, b = false, c = false"),
  )

  space = flags(["a", "b", "c"])
  expect "{refusal(Contract(space, ours, "true"), Contract(space, theirs, "true"))}"
    == "it assumes more: only the original covers {values}"
}

test "a refusal lists every variable if none would stay" {
  expect "{refusal(Contract(pump().space, "false", "true"), pump())}"
    == "it assumes more: only the original covers on = false, flow = false"

  fixed = Space([Variable.range("version", 1, 1)])
  expect "{refusal(Contract(fixed, "true", "true"), Contract(fixed, "true", "false"))}"
    == "it promises less: only the original rules out version = 1"
  expect "{refusal(Contract(Space([]), "false", "true"), declaring([]))}"
    == "it assumes more: only the original covers the case with no variables"
}

test "a refusal that's built from a fault and a case lists every variable" {
  case = pump().space.case_of([:flag(true), :flag(false)]) else panic("no such case")
  expect "{Refusal { fault: :promises_less, case }}"
    == "it promises less: only the original rules out on = true, flow = false"
}

test "equal refusals leave out the same variables" {
  space = flags(["a", "b"])
  reason = refusal(Contract(space, "b", "true"), Contract(space, "true", "true"))
  expect "{reason}" == "it assumes more: only the original covers b = false"
  expect reason != Refusal { fault: reason.fault, case: reason.case }
  expect reason == Refusal { fault: reason.fault, case: reason.case, left_out: ["a"] }
}

test "the case with no variables is called that, in a refusal and by itself" {
  space = Space([])
  expect "{refusal(Contract(space, "false", "true"), Contract(space, "true", "true"))}"
    == "it assumes more: only the original covers the case with no variables"
  case = Contract(space, "true", "false").impossible_case([]) else panic("none was found")
  expect "{case}" == "the case with no variables"
}

test "a refusal ends by saying which cases it means, whichever variables are hidden or left out" {
  var hidden = List<Str>(), left_out = List<Text>(), listed = List<Text>()
  for name in ["a", "b", "c"] {
    match each(0..3) {
      0 => hidden.push(name)
      1 => left_out.push(name)
      else => listed.push("{name} = false")
    }
  }

  summary = Contract(flags(["a", "b", "c"]), "true", "false").hiding(hidden)
  case = summary.impossible_case([]) else panic("none was found")
  (fault, opening) = each(
    (Fault.assumes_more, "it assumes more: only the original covers"),
    (Fault.promises_less, "it promises less: only the original rules out"),
  )

  cases = if hidden.size == 3 {
    "the case with no variables"
  } else if listed.is_empty() {
    "every case"
  } else {
    listed.join(", ")
  }

  expect "{Refusal { fault, case, left_out }}" == "{opening} {cases}"
  expect not "{case}".is_blank()
}

// Puts a case to both contracts, as a user would by hand.
fn fault_at(candidate: Contract, original: Contract, space: Space, values: [Value]) -> Fault? {
  case = space.case_of(values) else panic("these values were declared")
  (ours, theirs) = (candidate.verdict(case), original.verdict(case))
  if theirs != :not_assumed and ours == :not_assumed { return :assumes_more }
  if theirs == :broken and ours != :broken { :promises_less } else { none }
}

test "every case with the values in a refusal's text has the fault that it names" (seed: u64) {
  var rng = random.new(seed)
  for _ in 0..10 {
    parts = [draw_part(edit rng), draw_part(edit rng)]
    (candidate, original) = (parts[0].alone(), parts[1].alone())
    refusal = candidate.why_not_replace(original) else continue
    (text, space) = ("{refusal},", joint_space(parts))
    fault: Fault = if text.starts_with("it assumes more") { :assumes_more } else { :promises_less }

    // A variable that the text doesn't name can have any value.
    allowed = space.variables().map(variable => {
      column = column_for(variable)
      listed = column.values.filter(value => text.contains(" {variable.name} = {value},"))
      if listed.is_empty() { column } else { Column { variable, values: listed } }
    })

    for values in combinations(allowed) {
      expect fault_at(candidate, original, space, values) == fault
    }
  }
}

test "a refusal's text leaves out each variable in turn that it can, or else none" (seed: u64) {
  var rng = random.new(seed)
  parts = [draw_part(edit rng), draw_part(edit rng)]
  var columns = all_columns()
  rng.shuffle(edit columns)

  // Each pair is compared as separate parts, and then in one space that isn't in order of name.
  for (space, contracts) in [
    (joint_space(parts), parts.map(part => part.alone())),
    (space_of(columns), parts.map(part => part.written_in(space_of(columns)))),
  ] {
    refusal = contracts[0].why_not_replace(contracts[1]) else continue
    values = refusal.case.values()
    var all = List<Text>(), staying = List<Text>(), left_out = List<Text>()
    var cases: List<List<Value>> = [values]
    for at, variable in space.variables() {
      more = cases.flat_map(case => column_for(variable).values.map(value => {
        var changed = copy case
        changed[at] = value
        changed
      }))

      all.push("{variable.name} = {values[at]}")
      if more.all(case => fault_at(contracts[0], contracts[1], space, case) == refusal.fault) {
        cases = more
        left_out.push(variable.name)
      } else {
        staying.push(all[at])
      }
    }

    opening = match refusal.fault {
      :assumes_more => "it assumes more: only the original covers"
      :promises_less => "it promises less: only the original rules out"
    }

    if all.is_empty() { all.push("the case with no variables") }
    listed = if staying.is_empty() { all } else { staying }
    expect "{refusal}" == "{opening} {listed.join(", ")}"
    expect refusal.left_out == if staying.is_empty() { [] } else { left_out }
    expect "{refusal.case}" == all.join(", ")
  }
}
