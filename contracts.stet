// Assume-guarantee contracts over a few variables with small sets of values.
//
// A contract is kept as its verdict on every case, and not as its wording. So two contracts are
// equal exactly when they have equal spaces and mean the same.
//
// Contracts from different spaces are used together in their joint space, which has all their
// variables. A contract says the same whatever the values of the variables that it lacks.
//
// This file makes, judges, prints and renames one contract. The other calls are in the parts below.

pub module

part contracts/combining   // compose, merge and missing_part
part contracts/replacing   // can_replace and why_not_replace
part contracts/shortening  // Which variables a refusal's text leaves out
part contracts/ignoring    // hiding, limited_to and impossible_case
part contracts/tables      // Reading a contract in a wider space
part proofs/contracts

import ./covers { Role }
import ./joining { Projection, can_join, includes, is_joint, projected }
import ./parser
import ./spaces { Axis }
import ./wording

pub type Case = spaces.Case
pub type DifferentSpaces = joining.DifferentSpaces
pub type Domain = spaces.Domain
pub type InvalidCondition = parser.InvalidCondition
pub type RenamedTwice = spaces.RenamedTwice
pub type Space = spaces.Space
pub type SpaceError = spaces.SpaceError
pub type UnknownVariable = spaces.UnknownVariable
pub type Value = spaces.Value
pub type Variable = spaces.Variable

// What a contract says of one case. Where its assumption fails, it asks for nothing.
pub type Verdict = not_assumed | kept | broken

// Verdicts are ordered by what they ask of a part. `:not_assumed` asks nothing, `:kept` asks it to
// cope with the case, and `:broken` asks it to prevent the case as well.
table is_weaker(verdict: Verdict, than: Verdict) -> Bool {
  :not_assumed | :kept or :broken => true
  :kept        | :broken          => true
  _            | _                => false
}

// What a component assumes of its surroundings, and what it promises in return.
pub type Contract { pub readonly space: Space, verdicts: List<Verdict> }
  where verdicts.size == space.case_count

Contract is Equal

// Says whether the assumption holds in the case with this number.
pub spec fn Contract.assumes(self, case: Int) -> Bool {
  0 <= case < @verdicts.size and @verdicts[case] != :not_assumed
}

// Says whether the contract rules this case out, because its assumption holds and its promise
// doesn't.
pub spec fn Contract.forbids(self, case: Int) -> Bool {
  0 <= case < @verdicts.size and @verdicts[case] == :broken
}

// Says whether this contract assumes no more than the other, and promises no less.
pub spec fn Contract.refines(self, other: Contract) -> Bool {
  @space == other.space and every case in 0..@space.case_count {
    (if other.assumes(case) { @assumes(case) }) and (if other.forbids(case) { @forbids(case) })
  }
}

// These three say the same as those above, in a space that has all of the contract's variables.
pub spec fn Contract.assumes_in(self, space: Space, case: Int) -> Bool {
  @assumes(projected(space, @space, case))
}

pub spec fn Contract.forbids_in(self, space: Space, case: Int) -> Bool {
  @forbids(projected(space, @space, case))
}

pub spec fn Contract.refines_in(self, space: Space, other: Contract) -> Bool {
  every case in 0..space.case_count {
    (if other.assumes_in(space, case) { @assumes_in(space, case) })
      and (if other.forbids_in(space, case) { @forbids_in(space, case) })
  }
}

// Makes a contract from the text of two conditions. README.md describes how they're written.
pub fn Contract.new(space: Space, assume: Str, promise: Str) -> Contract fails InvalidCondition {
  claim terminates
  claim never panics except ["deep recursion"]
  claim succeeds == (parser.parse(space, assume) succeeds and parser.parse(space, promise) succeeds)
  claim if succeeds {
    result.space == space and every case in 0..space.case_count {
      is_assumed = parser.parse(space, assume).holds(space.axes, case)
      is_promised = parser.parse(space, promise).holds(space.axes, case)
      result.assumes(case) == is_assumed
        and result.forbids(case) == (is_assumed and not is_promised)
    }
  }

  assumption = parser.parse(space, assume)
  guarantee = parser.parse(space, promise)
  verdicts = List<Verdict>.filled_by(space.case_count, case => {
    if not assumption.holds(space.axes, case) { return :not_assumed }
    if guarantee.holds(space.axes, case) { :kept } else { :broken }
  })

  Contract { space, verdicts }
}

// Judges any case that has all of this contract's variables, declared alike.
pub fn Contract.verdict(self, case: Case) -> Verdict fails DifferentSpaces {
  claim never panics
  claim succeeds == includes(case.space, @space)
  claim if succeeds {
    (result != :not_assumed) == @assumes_in(case.space, case.number)
      and (result == :broken) == @forbids_in(case.space, case.number)
  }

  proof joining.projecting_to_itself_changes_nothing(@space)
  if case.space == @space { return @verdicts[case.number] }
  joining.check_includes(case.space, @space)
  @view_from(case.space).at(case.number)
}

// Returns the assumption as a condition. It's worked out from the contract's meaning, and so may
// not be worded as it was given.
pub fn Contract.assumption(self) -> Text {
  wording.condition_for(@space, @verdicts.map(role_in_assumption))
}

// Returns the promise as a condition, which is only meant to be read where the assumption holds.
pub fn Contract.promise(self) -> Text {
  wording.condition_for(@space, @verdicts.map(role_in_promise))
}

table role_in_assumption(verdict: Verdict) -> Role {
  :not_assumed     => :outside
  :kept or :broken => :inside
}

table role_in_promise(verdict: Verdict) -> Role {
  :not_assumed => :either
  :kept        => :inside
  :broken      => :outside
}

Contract is Shown {
  fn text(self) -> Text { "assume {@assumption()}; promise {@promise()}" }
}

// Returns the same contract under new names. Each pair has an old name and then a new one. They all
// apply at once, so two names can swap.
pub fn Contract.renamed(self, pairs: [(Str, Str)]) -> Contract
    fails UnknownVariable | RenamedTwice | SpaceError {
  claim never panics
  claim succeeds == @space.can_rename(pairs)
  claim if succeeds { result.space.declared() == @space.declared_after(pairs) }
  claim if succeeds {
    result.space.case_count == @space.case_count and every case in 0..@space.case_count {
      result.assumes(case) == @assumes(case) and result.forbids(case) == @forbids(case)
    }
  }

  Contract { space: @space.renamed(pairs), verdicts: @verdicts }
}
