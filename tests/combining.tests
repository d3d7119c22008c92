// Composing, merging and finding the missing part. Joining their spaces is in wiring.tests.

import contracts { NoContracts, compose, merge, missing_part }
import ./helpers { circuit_board, circuit_oscillator, circuit_regulator, in_circuit, refusal }

test "one part's promise takes care of another's assumption" {
  system = compose([circuit_regulator(), circuit_oscillator()])
  expect system.can_replace(in_circuit("9 <= supply <= 12", "steady"))
  expect not system.can_replace(in_circuit("true", "steady"))
  expect system == compose([circuit_oscillator(), circuit_regulator()])
}

test "an assumption that no part takes care of is left to the surroundings" {
  sloppy = in_circuit("9 <= supply <= 12", "4 <= rail <= 5")
  reason =
    refusal(compose([sloppy, circuit_oscillator()]), in_circuit("9 <= supply <= 12", "steady"))
  expect "{reason}" == "it assumes more: only the original covers supply = 9, rail = 4"
  expect "{reason.case}" == "supply = 9, rail = 4, steady = false"
}

test "two parts that each wait for the other promise nothing outright" {
  circle = compose([in_circuit("steady", "rail == 5"), circuit_oscillator()])
  expect circle == in_circuit("steady or rail == 5", "steady and rail == 5")
  expect not circle.can_replace(in_circuit("true", "steady"))
}

test "one part composes to itself" { expect compose([circuit_regulator()]) == circuit_regulator() }

test "each merged viewpoint binds by itself" {
  safety = in_circuit("true", "rail <= 6")
  both = merge([circuit_regulator(), safety])
  expect both == in_circuit("true", "rail <= 6 and (9 <= supply <= 12 implies rail == 5)")
  expect both.can_replace(circuit_regulator()) and both.can_replace(safety)
}

test "composing and merging need at least one contract" {
  expect compose([]) fails NoContracts {}
  expect merge([]) fails NoContracts {}
}

test "the missing part has to supply what an existing part assumes" {
  missing = missing_part(circuit_board(), [circuit_oscillator()])
  expect missing == in_circuit("9 <= supply <= 12 and (rail == 5 implies steady)", "rail == 5")
  expect compose([missing, circuit_oscillator()]).can_replace(circuit_board())
  expect circuit_regulator().can_replace(missing)
}

test "the missing part can rely on an existing part's promise" {
  missing = missing_part(circuit_board(), [circuit_regulator()])
  expect missing == in_circuit("9 <= supply <= 12 and rail == 5", "steady")
}

test "with no parts all is missing, and with enough of them nothing is" {
  expect missing_part(circuit_board(), []) == circuit_board()
  expect in_circuit("true", "true")
    .can_replace(missing_part(circuit_board(), [circuit_regulator(), circuit_oscillator()]))
}
