// Assume-guarantee contracts over a few variables with small sets of values.
//
// A contract is kept as its verdict on every case, and not as its wording. So two contracts are
// equal exactly when they mean the same.

pub module

import ./covers { Role }
import ./parser
import ./spaces
import ./wording

pub type Case = spaces.Case
pub type Domain = spaces.Domain
pub type InvalidCondition = parser.InvalidCondition
pub type Space = spaces.Space
pub type SpaceError = spaces.SpaceError
pub type UnknownVariable = spaces.UnknownVariable
pub type Value = spaces.Value
pub type Variable = spaces.Variable

// What a contract says of one case. Where its assumption fails, it asks for nothing.
pub type Verdict = not_assumed | kept | broken

// What a component assumes of its surroundings, and what it promises in return.
pub type Contract { pub readonly space: Space, verdicts: List<Verdict> }
  where verdicts.size == space.case_count

Contract is Equal

// Contracts and cases can only be used together if their spaces are equal.
pub data DifferentSpaces {}

DifferentSpaces is Shown {
  fn text(self) -> Text {
    "these weren't made from the same variables, in the same order"
  }
}

// Says whether the assumption holds in the case with this number.
pub spec fn Contract.assumes(self, case: Int) -> Bool {
  0 <= case < @verdicts.size and @verdicts[case] != :not_assumed
}

// Says whether the contract rules this case out, because its assumption holds and its promise
// doesn't.
pub spec fn Contract.forbids(self, case: Int) -> Bool {
  0 <= case < @verdicts.size and @verdicts[case] == :broken
}

// Says whether this contract assumes no more than the other, and promises no less.
pub spec fn Contract.refines(self, other: Contract) -> Bool {
  @space == other.space and every case in 0..@space.case_count {
    (if other.assumes(case) { @assumes(case) }) and (if other.forbids(case) { @forbids(case) })
  }
}

// Makes a contract from the text of two conditions. README.md describes how they're written.
pub fn Contract.new(space: Space, assume: Str, promise: Str) -> Contract fails InvalidCondition {
  claim terminates
  claim never panics except ["deep recursion"]
  claim succeeds == (parser.parse(space, assume) succeeds and parser.parse(space, promise) succeeds)
  claim if succeeds {
    result.space == space and every case in 0..space.case_count {
      is_assumed = parser.parse(space, assume).holds(space.axes, case)
      is_promised = parser.parse(space, promise).holds(space.axes, case)
      result.assumes(case) == is_assumed
        and result.forbids(case) == (is_assumed and not is_promised)
    }
  }

  assumption = parser.parse(space, assume)
  guarantee = parser.parse(space, promise)
  verdicts = List<Verdict>.filled_by(space.case_count, case => {
    if not assumption.holds(space.axes, case) { return :not_assumed }
    if guarantee.holds(space.axes, case) { :kept } else { :broken }
  })

  Contract { space, verdicts }
}

pub fn Contract.verdict(self, case: Case) -> Verdict fails DifferentSpaces {
  claim never panics
  claim fails == (case.space != @space)
  claim if succeeds {
    (result != :not_assumed) == @assumes(case.number)
      and (result == :broken) == @forbids(case.number)
  }

  if case.space != @space { fail DifferentSpaces {} }
  @verdicts[case.number]
}

// Returns the assumption as a condition. It's worked out from the contract's meaning, and so may
// not be worded as it was given.
pub fn Contract.assumption(self) -> Text {
  wording.condition_for(@space, @verdicts.map(role_in_assumption))
}

// Returns the promise as a condition, which is only meant to be read where the assumption holds.
pub fn Contract.promise(self) -> Text {
  wording.condition_for(@space, @verdicts.map(role_in_promise))
}

table role_in_assumption(verdict: Verdict) -> Role {
  :not_assumed     => :outside
  :kept or :broken => :inside
}

table role_in_promise(verdict: Verdict) -> Role {
  :not_assumed => :either
  :kept        => :inside
  :broken      => :outside
}

Contract is Shown {
  fn text(self) -> Text { "assume {@assumption()}; promise {@promise()}" }
}

// How a candidate falls short of the contract that it's meant to replace.
pub type Fault =
  | assumes_more   // The original's assumption holds in the case, and the candidate's doesn't.
  | promises_less  // The original forbids the case, and the candidate allows it.

pub data Refusal { fault: Fault, case: Case }

Refusal is Shown {
  fn text(self) -> Text {
    match @fault {
      :assumes_more => "it assumes more: only the original covers {@case}"
      :promises_less => "it promises less: only the original rules out {@case}"
    }
  }
}

// Returns a case that shows why this contract can't replace the original, or none if it can.
pub fn Contract.why_not_replace(self, original: Contract) -> Refusal? fails DifferentSpaces {
  claim never panics
  claim fails == (@space != original.space)
  claim if succeeds { (result is none) == @refines(original) }
  claim if succeeds and result is some(refusal) {
    case = refusal.case.number
    refusal.case.space == @space and match refusal.fault {
      :assumes_more => original.assumes(case) and not @assumes(case)
      :promises_less => original.forbids(case) and not @forbids(case) and @assumes(case)
    }
  }

  // It's the first faulty case.
  claim if succeeds and result is some(refusal) {
    every case in 0..refusal.case.number {
      (if original.assumes(case) { @assumes(case) })
        and (if original.forbids(case) { @forbids(case) })
    }
  }

  if @space != original.space { fail DifferentSpaces {} }
  for case, verdict in @verdicts {
    if fault_of(verdict, original.verdicts[case]) is some(fault) {
      return Refusal { fault, case: @space.case_at(case) }
    }
  }

  none
}

table fault_of(candidate: Verdict, original: Verdict) -> Fault? {
  :not_assumed | :kept or :broken => :assumes_more
  :kept        | :broken          => :promises_less
  _            | _                => none
}

// Says whether this contract assumes no more than the original, and promises no less.
pub fn Contract.can_replace(self, original: Contract) -> Bool fails DifferentSpaces {
  claim never panics
  claim fails == (@space != original.space)
  claim if succeeds { result == @refines(original) }

  @why_not_replace(original) is none
}

// Composing or merging needs at least one contract, to say what the variables are.
pub data NoContracts {}

NoContracts is Shown {
  fn text(self) -> Text { "there are no contracts to combine" }
}

pub spec fn all_in(space: Space, contracts: [Contract]) -> Bool {
  every contract in contracts { contract.space == space }
}

// Returns the contract of the system that these parts make. It promises all that they promise, and
// assumes what they assume, apart from what their own promises take care of.
pub fn compose(parts: [Contract]) -> Contract fails NoContracts | DifferentSpaces {
  claim never panics
  claim succeeds == (parts.size > 0 and all_in(parts[0].space, parts))
  claim if succeeds {
    all_in(result.space, parts) and every case in 0..result.space.case_count {
      is_forbidden = any part in parts { part.forbids(case) }
      is_assumed = every part in parts { part.assumes(case) }
      result.forbids(case) == is_forbidden and result.assumes(case) == (is_assumed or is_forbidden)
    }
  }

  space = common_space(parts)
  verdicts = List<Verdict>.filled_by(space.case_count, case => composed_verdict(parts, case))
  Contract { space, verdicts }
}

fn composed_verdict(parts: [Contract], case: Size) -> Verdict {
  if parts.any(part => part.verdicts[case] == :broken) { return :broken }
  if parts.all(part => part.verdicts[case] == :kept) { :kept } else { :not_assumed }
}

// Returns one contract for a part that has to meet all of these. Each viewpoint stays binding
// wherever its own assumption holds, even if the others' assumptions don't.
pub fn merge(viewpoints: [Contract]) -> Contract fails NoContracts | DifferentSpaces {
  claim never panics
  claim succeeds == (viewpoints.size > 0 and all_in(viewpoints[0].space, viewpoints))
  claim if succeeds {
    all_in(result.space, viewpoints) and every case in 0..result.space.case_count {
      is_forbidden = any viewpoint in viewpoints { viewpoint.forbids(case) }
      is_assumed = any viewpoint in viewpoints { viewpoint.assumes(case) }
      result.forbids(case) == is_forbidden and result.assumes(case) == is_assumed
    }
  }

  space = common_space(viewpoints)
  verdicts = List<Verdict>.filled_by(space.case_count, case => {
    if viewpoints.any(viewpoint => viewpoint.verdicts[case] == :broken) { return :broken }
    if viewpoints.any(viewpoint => viewpoint.verdicts[case] == :kept) {
      :kept
    } else {
      :not_assumed
    }
  })

  Contract { space, verdicts }
}

fn common_space(contracts: [Contract]) -> Space {
  first = contracts.first() else fail NoContracts {}
  if contracts.any(contract => contract.space != first.space) { fail DifferentSpaces {} }
  first.space
}

// Returns the least demanding contract for one more part, such that it and the existing parts meet
// the system's contract. This is known as the quotient.
pub fn missing_part(system: Contract, existing: [Contract]) -> Contract fails DifferentSpaces {
  claim never panics
  claim succeeds == all_in(system.space, existing)
  claim if succeeds {
    result.space == system.space and every case in 0..system.space.case_count {
      is_needed = system.assumes(case) and every part in existing { not part.forbids(case) }
      lets_a_part_down = any part in existing { not part.assumes(case) }
      result.assumes(case) == is_needed
        and result.forbids(case) == (is_needed and (system.forbids(case) or lets_a_part_down))
    }
  }

  if existing.any(part => part.space != system.space) { fail DifferentSpaces {} }
  verdicts = List<Verdict>.filled_by(system.space.case_count, case => {
    missing_verdict(system.verdicts[case], composed_verdict(existing, case))
  })

  Contract { space: system.space, verdicts }
}

table missing_verdict(system: Verdict, existing: Verdict) -> Verdict {
  :not_assumed | _            => :not_assumed
  _            | :broken      => :not_assumed  // An existing part already rules this case out.
  :broken      | _            => :broken
  :kept        | :not_assumed => :broken  // The new part has to supply what an existing one assumes.
  :kept        | :kept        => :kept
}

// Says whether the contract treats two cases alike whenever they agree on these variables.
pub spec fn Contract.mentions_only(self, variables: [Str]) -> Bool {
  every a in 0..@space.case_count {
    every b in 0..@space.case_count {
      if @space.agrees_on(variables, a, b) {
        @assumes(a) == @assumes(b) and @forbids(a) == @forbids(b)
      }
    }
  }
}

// Returns the least demanding contract that can replace this one and mentions only these variables.
// Use it on a missing part that's only connected to some of the system.
pub fn Contract.limited_to(self, variables: [Str]) -> Contract fails UnknownVariable {
  claim never panics
  claim succeeds == @space.declares(variables)
  claim if succeeds { result.refines(self) and result.mentions_only(variables) }
  claim if succeeds {
    every other: Contract {
      if other.refines(self) and other.mentions_only(variables) { other.refines(result) }
    }
  }

  @space.check_declared(variables)
  visible = @space.axes.filter(axis => variables.has(axis.name))
  proof spaces.firsts_compare_the_named(@space, variables, visible)

  // The part can't tell cases that look alike apart, so the strictest verdict applies to them all.
  var strictest = List.filled(@verdicts.size, Verdict.not_assumed)
  for case, verdict in @verdicts {
    invariant every done in 0..case {
      fault_of(strictest[spaces.offset(visible, done)], @verdicts[done]) is none
    }

    invariant every at, so_far in strictest {
      so_far == :not_assumed or any done in 0..case {
        spaces.offset(visible, done) == at and @verdicts[done] == so_far
      }
    }

    first = spaces.first_alike(visible, case)
    if fault_of(strictest[first], verdict) is not none { strictest[first] = verdict }
  }

  verdicts = List.filled_by(@verdicts.size, case => strictest[spaces.first_alike(visible, case)])
  Contract { space: @space, verdicts }
}

// Says whether this case is forbidden, whatever these outputs are changed to.
pub spec fn Contract.is_impossible(self, case: Size, outputs: [Str]) -> Bool {
  every other in 0..@space.case_count {
    if @space.differs_only_in(outputs, other, case) { @forbids(other) }
  }
}

// Looks for inputs to which a part that sets only these outputs has no allowed answer. Returns a
// case that's forbidden whatever its outputs are changed to, or none if the part always has an
// answer.
//
// Careful: every other variable counts as an input, and an answer that makes the assumption fail is
// allowed. So first use `limited_to` to leave out the variables that depend on these outputs.
pub fn Contract.impossible_case(self, outputs: [Str]) -> Case? fails UnknownVariable {
  claim never panics
  claim succeeds == @space.declares(outputs)
  claim if succeeds and result is some(case) {
    case.space == @space and @is_impossible(case.number, outputs)
  }

  claim if succeeds and result is none {
    every case in 0..@space.case_count { not @is_impossible(case, outputs) }
  }

  @space.check_declared(outputs)
  inputs = @space.axes.filter(axis => not outputs.has(axis.name))
  proof spaces.firsts_compare_the_others(@space, outputs, inputs)

  var has_answer = List.filled(@verdicts.size, false)
  for case, verdict in @verdicts {
    invariant every done in 0..case { @forbids(done) or has_answer[spaces.offset(inputs, done)] }
    invariant every at, is_answered in has_answer {
      not is_answered
        or any done in 0..case { spaces.offset(inputs, done) == at and not @forbids(done) }
    }

    if verdict != :broken { has_answer[spaces.first_alike(inputs, case)] = true }
  }

  for case in 0..@verdicts.size {
    if not has_answer[spaces.first_alike(inputs, case)] { return @space.case_at(case) }
  }

  none
}
