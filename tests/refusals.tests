// Refusals in which several variables are to blame at once.

import contracts { Contract, Fault, Refusal, Space, Variable }
import ./helpers { flags, refusal }

test "a refusal names one of two dropped promises" {
  space = Space([Variable.range("supply", 0, 15), Variable.flag("left"), Variable.flag("right")])
  original = Contract(space, "9 <= supply <= 12", "left and right")
  reason = refusal(Contract(space, "9 <= supply <= 12", "true"), original)
  expect "{reason}" == "it promises less: only the original rules out supply = 9, right = false"
  expect reason.left_out == ["left"]
  expect "{reason.case}" == "supply = 9, left = false, right = false"
}

test "a refusal names one of two failed channels" {
  space = flags(["main_ok", "backup_ok", "braking", "pedal"])
  original = Contract(space, "true", "pedal implies braking")
  candidate = Contract(space, "true", "(pedal and main_ok and backup_ok) implies braking")
  expect "{refusal(candidate, original)}"
    == "it promises less: only the original rules out backup_ok = false, braking = false, pedal = true"
}

test "a refusal names one of two added assumptions" {
  (ours, theirs, values) = each(
    ("a and b", "c", "b = false, c = true"),
    ("a and b", "true", "b = false"),
    ("false", "true", "a = false, b = false, c = false"),
  )

  space = flags(["a", "b", "c"])
  expect "{refusal(Contract(space, ours, "true"), Contract(space, theirs, "true"))}"
    == "it assumes more: only the original covers {values}"
}

test "the case with no variables is called that, in a refusal and by itself" {
  space = Space([])
  expect "{refusal(Contract(space, "false", "true"), Contract(space, "true", "true"))}"
    == "it assumes more: only the original covers the case with no variables"
  case = Contract(space, "true", "false").impossible_case([]) else panic("none was found")
  expect "{case}" == "the case with no variables"
}

test "a refusal ends by saying which cases it means, whichever variables are hidden or left out" {
  var hidden = List<Str>(), left_out = List<Text>(), listed = List<Text>()
  for name in ["a", "b", "c"] {
    match each(0..3) {
      0 => hidden.push(name)
      1 => left_out.push(name)
      else => listed.push("{name} = false")
    }
  }

  summary = Contract(flags(["a", "b", "c"]), "true", "false").hiding(hidden)
  case = summary.impossible_case([]) else panic("none was found")
  (fault, opening) = each(
    (Fault.assumes_more, "it assumes more: only the original covers"),
    (Fault.promises_less, "it promises less: only the original rules out"),
  )

  cases = if hidden.size == 3 {
    "the case with no variables"
  } else if listed.is_empty() {
    "every case"
  } else {
    listed.join(", ")
  }

  expect "{Refusal { fault, case, left_out }}" == "{opening} {cases}"
  expect not "{case}".is_blank()
}
