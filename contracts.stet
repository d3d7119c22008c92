// Assume-guarantee contracts over a few variables with small sets of values.
//
// A contract is kept as its verdict on every case, and not as its wording. So two contracts are
// equal exactly when they mean the same.

pub module

import ./parser
import ./spaces

pub type Case = spaces.Case
pub type Domain = spaces.Domain
pub type InvalidCondition = parser.InvalidCondition
pub type Space = spaces.Space
pub type SpaceError = spaces.SpaceError
pub type Value = spaces.Value
pub type Variable = spaces.Variable

// What a contract says of one case. Where its assumption fails, it asks for nothing.
pub type Verdict = not_assumed | kept | broken

// What a component assumes of its surroundings, and what it promises in return.
pub type Contract { pub readonly space: Space, verdicts: List<Verdict> }
  where verdicts.size == space.case_count

Contract is Equal

// Contracts and cases can only be used together if their spaces are equal.
pub data DifferentSpaces {}

DifferentSpaces is Shown {
  fn text(self) -> Text {
    "these weren't made from the same variables, in the same order"
  }
}

// Says whether the assumption holds in the case with this number.
pub spec fn Contract.assumes(self, case: Int) -> Bool {
  0 <= case < @verdicts.size and @verdicts[case] != :not_assumed
}

// Says whether the contract rules this case out, because its assumption holds and its promise
// doesn't.
pub spec fn Contract.forbids(self, case: Int) -> Bool {
  0 <= case < @verdicts.size and @verdicts[case] == :broken
}

// Says whether this contract assumes no more than the other, and promises no less.
pub spec fn Contract.refines(self, other: Contract) -> Bool {
  @space == other.space and every case in 0..@space.case_count {
    (if other.assumes(case) { @assumes(case) }) and (if other.forbids(case) { @forbids(case) })
  }
}

// Makes a contract from the text of two conditions. README.md describes how they're written.
pub fn Contract.new(space: Space, assume: Str, promise: Str) -> Contract fails InvalidCondition {
  claim if succeeds {
    result.space == space and every case in 0..space.case_count {
      is_assumed = parser.parse(space, assume).holds(space.axes, case)
      is_promised = parser.parse(space, promise).holds(space.axes, case)
      result.assumes(case) == is_assumed
        and result.forbids(case) == (is_assumed and not is_promised)
    }
  }

  assumption = parser.parse(space, assume)
  guarantee = parser.parse(space, promise)
  verdicts = List<Verdict>.filled_by(space.case_count, case => {
    if not assumption.holds(space.axes, case) { return :not_assumed }
    if guarantee.holds(space.axes, case) { :kept } else { :broken }
  })

  Contract { space, verdicts }
}

pub fn Contract.verdict(self, case: Case) -> Verdict fails DifferentSpaces {
  claim fails == (case.space != @space)
  claim if succeeds {
    (result != :not_assumed) == @assumes(case.number)
      and (result == :broken) == @forbids(case.number)
  }

  if case.space != @space { fail DifferentSpaces {} }
  @verdicts[case.number]
}

// How a candidate falls short of the contract that it's meant to replace.
pub type Fault =
  | assumes_more   // The original's assumption holds in the case, and the candidate's doesn't.
  | promises_less  // The original forbids the case, and the candidate allows it.

pub data Refusal { fault: Fault, case: Case }

Refusal is Shown {
  fn text(self) -> Text {
    match @fault {
      :assumes_more => "it assumes more: only the original covers {@case}"
      :promises_less => "it promises less: only the original rules out {@case}"
    }
  }
}

// Returns a case that shows why this contract can't replace the original, or none if it can.
pub fn Contract.why_not_replace(self, original: Contract) -> Refusal? fails DifferentSpaces {
  claim fails == (@space != original.space)
  claim if succeeds { (result is none) == @refines(original) }
  claim if succeeds and result is some(refusal) {
    case = refusal.case.number
    refusal.case.space == @space and match refusal.fault {
      :assumes_more => original.assumes(case) and not @assumes(case)
      :promises_less => original.forbids(case) and not @forbids(case)
    }
  }

  if @space != original.space { fail DifferentSpaces {} }
  for case, verdict in @verdicts {
    if fault_of(verdict, original.verdicts[case]) is some(fault) {
      return Refusal { fault, case: @space.case_at(case) }
    }
  }

  none
}

table fault_of(candidate: Verdict, original: Verdict) -> Fault? {
  :not_assumed | :kept or :broken => :assumes_more
  :kept        | :broken          => :promises_less
  _            | _                => none
}

// Says whether this contract assumes no more than the original, and promises no less.
pub fn Contract.can_replace(self, original: Contract) -> Bool fails DifferentSpaces {
  claim fails == (@space != original.space)
  claim if succeeds { result == @refines(original) }

  @why_not_replace(original) is none
}
