// The contracts and helpers that the worked examples share.

import contracts { Contract, Refusal, Space, Variable }

pub fn supply() -> Variable { Variable.range("supply", 0, 15) }
pub fn rail() -> Variable { Variable.range("rail", 0, 7) }
pub fn steady() -> Variable { Variable.flag("steady") }

// A clock board and its two parts, each of which declares only its own variables.

pub fn board() -> Contract {
  Contract(Space([supply(), steady()]), "9 <= supply <= 12", "steady")
}

pub fn regulator() -> Contract {
  Contract(Space([supply(), rail()]), "9 <= supply <= 12", "rail == 5")
}

pub fn oscillator() -> Contract { Contract(Space([steady(), rail()]), "rail == 5", "steady") }

// The same three, written in the one space of the whole circuit.

pub fn circuit() -> Space { Space([supply(), rail(), steady()]) }
pub fn in_circuit(assume: Str, promise: Str) -> Contract { Contract(circuit(), assume, promise) }
pub fn circuit_board() -> Contract { in_circuit("9 <= supply <= 12", "steady") }
pub fn circuit_regulator() -> Contract { in_circuit("9 <= supply <= 12", "rail == 5") }
pub fn circuit_oscillator() -> Contract { in_circuit("rail == 5", "steady") }

pub fn flags(names: [Str]) -> Space { Space(names.map(name => Variable.flag(name))) }

// Returns a space whose variables each run from 0 to `high`.
pub fn ranges(names: [Str], high: Int) -> Space {
  Space(names.map(name => Variable.range(name, 0, high)))
}

// One stage of a chain, which adds one to its input.
pub fn stage() -> Contract {
  Contract(ranges(["x", "y"], high: 49), "x <= 48", "y == x + 1")
}

// Returns a contract that has these variables, and says nothing about them.
pub fn declaring(variables: [Variable]) -> Contract { Contract(Space(variables), "true", "true") }

pub fn variable_names(contract: Contract) -> List<Text> {
  contract.space.variables().map(variable => variable.name)
}

pub fn refusal(candidate: Contract, original: Contract) -> Refusal {
  candidate.why_not_replace(original) else panic("it was accepted")
}
