// Checks the package against the textbook definitions, on a space of six cases. A component is the
// set of cases that it can give rise to, and so are its surroundings. Each set is a mask of six
// bits.

import contracts { Contract, Space, Variable, compose, merge, missing_part }

type Cases = Int where 0 <= it < 64
data Model { assumed: Cases, promised: Cases }

fn is_subset(a: Int, b: Int) -> Bool { (a & b) == a }
fn Model.is_met_by(self, component: Int) -> Bool { is_subset(component & @assumed, @promised) }
fn Model.works_in(self, surroundings: Int) -> Bool { is_subset(surroundings, @assumed) }

fn Model.stands_in_for(self, original: Model) -> Bool {
  for set in 0..64 {
    if original.works_in(set) and not @works_in(set) { return false }
    if @is_met_by(set) and not original.is_met_by(set) { return false }
  }

  true
}

// Bit number 3 * x + y stands for the case with those values.
fn grid() -> Space {
  Space([Variable.range("x", 0, 1), Variable.range("y", 0, 2)])
}

fn condition(cases: Int) -> Text {
  bits = [0, 1, 2, 3, 4, 5].filter(bit => is_subset(1 << bit, cases))
  "3 * x + y in [{bits.map(bit => "{bit}").join(", ")}]"
}

fn Model.real(self) -> Contract { Contract(grid(), condition(@assumed), condition(@promised)) }

fn model_of(contract: Contract) -> Model {
  var assumed = 0, promised = 0
  for bit in 0..6 {
    case = grid().case_of([:number(bit / 3), :number(bit % 3)]) else panic("no such case")
    verdict = contract.verdict(case)
    if verdict != :not_assumed { assumed += 1 << bit }
    if verdict == :kept { promised += 1 << bit }
  }

  Model { assumed, promised }
}

// Says whether a system's contract holds of any two components that meet these, and whether each of
// them then has its own assumption met.
fn Model.is_delivered_by(self, a: Model, b: Model) -> Bool {
  for first in 0..64 {
    if not a.is_met_by(first) { continue }
    for second in 0..64 {
      if not b.is_met_by(second) { continue }
      together = first & second
      is_safe = a.works_in(@assumed & together) and b.works_in(@assumed & together)
      if not @is_met_by(together) or not is_safe { return false }
    }
  }

  true
}

test "a replacement works wherever the original did, and a refusal's case is real" (
  candidate: Model,
  original: Model,
) {
  refusal = candidate.real().why_not_replace(original.real())
  expect (refusal is none) == candidate.stands_in_for(original)

  reason = refusal else return
  [:number(x), :number(y)] = reason.case.values() else panic("not a case of the grid")
  case = 1 << (3 * x + y)
  match reason.fault {
    :assumes_more => expect original.works_in(case) and not candidate.works_in(case)
    :promises_less => expect candidate.is_met_by(case) and not original.is_met_by(case)
  }
}

test "a composition says all that two components deliver, and no more" (
  a: Model,
  b: Model,
  system: Model,
) {
  composed = compose([a.real(), b.real()])
  expect model_of(composed).is_delivered_by(a, b)
  expect composed.can_replace(system.real()) == system.is_delivered_by(a, b)
}

test "a merged contract is met by the components that meet both viewpoints" (a: Model, b: Model) {
  merged = model_of(merge([a.real(), b.real()]))
  expect merged.assumed == (a.assumed | b.assumed)
  for component in 0..64 {
    expect merged.is_met_by(component) == (a.is_met_by(component) and b.is_met_by(component))
  }
}

test "the missing part admits just the parts that complete the system" (
  system: Model,
  existing: Model,
  candidate: Model,
) {
  missing = missing_part(system.real(), [existing.real()])
  expect system.is_delivered_by(existing, model_of(missing))
  expect candidate.real().can_replace(missing) == system.is_delivered_by(existing, candidate)
}

// Returns the sets that can be described with only one variable.
fn sets_by(variable: Str) -> List<Int> {
  if variable == "x" {
    [0, 0b000_111, 0b111_000, 0b111_111]
  } else {
    List.filled_by(8, ys => ys * 0b001_001)
  }
}

test "a limited contract is the least demanding replacement in those variables" (model: Model) {
  for variable in ["x", "y"] {
    sets = sets_by(variable)
    limited = model_of(model.real().limited_to([variable]))
    expect sets.has(limited.assumed) and sets.has(limited.promised)
    for assumed in sets {
      for promised in sets {
        other = Model { assumed, promised }
        expect other.stands_in_for(limited) == other.stands_in_for(model)
      }
    }
  }
}

test "a case is impossible exactly when some input has no allowed output" (model: Model) {
  forbidden = model.assumed & ~model.promised
  for (input, output) in [("x", "y"), ("y", "x")] {
    is_stuck = sets_by(input).any(inputs => inputs != 0 and is_subset(inputs, forbidden))
    expect (model.real().impossible_case([output]) is not none) == is_stuck
  }
}
