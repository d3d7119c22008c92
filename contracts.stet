// Assume-guarantee contracts over a few variables with small sets of values.
//
// A contract is kept as its verdict on every case, and not as its wording. So two contracts are
// equal exactly when they have equal spaces and mean the same.
//
// Contracts from different spaces are used together in their joint space, which has all their
// variables. A contract says the same whatever the values of the variables that it lacks.

pub module

part proofs/contracts

import ./covers { Role }
import ./joining { Projection, can_join, includes, is_joint, projected }
import ./parser
import ./spaces { Axis }
import ./wording

pub type Case = spaces.Case
pub type DifferentSpaces = joining.DifferentSpaces
pub type Domain = spaces.Domain
pub type InvalidCondition = parser.InvalidCondition
pub type RenamedTwice = spaces.RenamedTwice
pub type Space = spaces.Space
pub type SpaceError = spaces.SpaceError
pub type UnknownVariable = spaces.UnknownVariable
pub type Value = spaces.Value
pub type Variable = spaces.Variable

// What a contract says of one case. Where its assumption fails, it asks for nothing.
pub type Verdict = not_assumed | kept | broken

// What a component assumes of its surroundings, and what it promises in return.
pub type Contract { pub readonly space: Space, verdicts: List<Verdict> }
  where verdicts.size == space.case_count

Contract is Equal

// Says whether the assumption holds in the case with this number.
pub spec fn Contract.assumes(self, case: Int) -> Bool {
  0 <= case < @verdicts.size and @verdicts[case] != :not_assumed
}

// Says whether the contract rules this case out, because its assumption holds and its promise
// doesn't.
pub spec fn Contract.forbids(self, case: Int) -> Bool {
  0 <= case < @verdicts.size and @verdicts[case] == :broken
}

// Says whether this contract assumes no more than the other, and promises no less.
pub spec fn Contract.refines(self, other: Contract) -> Bool {
  @space == other.space and every case in 0..@space.case_count {
    (if other.assumes(case) { @assumes(case) }) and (if other.forbids(case) { @forbids(case) })
  }
}

// These three say the same as those above, in a space that has all of the contract's variables.
pub spec fn Contract.assumes_in(self, space: Space, case: Int) -> Bool {
  @assumes(projected(space, @space, case))
}

pub spec fn Contract.forbids_in(self, space: Space, case: Int) -> Bool {
  @forbids(projected(space, @space, case))
}

pub spec fn Contract.refines_in(self, space: Space, other: Contract) -> Bool {
  every case in 0..space.case_count {
    (if other.assumes_in(space, case) { @assumes_in(space, case) })
      and (if other.forbids_in(space, case) { @forbids_in(space, case) })
  }
}

// Makes a contract from the text of two conditions. README.md describes how they're written.
pub fn Contract.new(space: Space, assume: Str, promise: Str) -> Contract fails InvalidCondition {
  claim terminates
  claim never panics except ["deep recursion"]
  claim succeeds == (parser.parse(space, assume) succeeds and parser.parse(space, promise) succeeds)
  claim if succeeds {
    result.space == space and every case in 0..space.case_count {
      is_assumed = parser.parse(space, assume).holds(space.axes, case)
      is_promised = parser.parse(space, promise).holds(space.axes, case)
      result.assumes(case) == is_assumed
        and result.forbids(case) == (is_assumed and not is_promised)
    }
  }

  assumption = parser.parse(space, assume)
  guarantee = parser.parse(space, promise)
  verdicts = List<Verdict>.filled_by(space.case_count, case => {
    if not assumption.holds(space.axes, case) { return :not_assumed }
    if guarantee.holds(space.axes, case) { :kept } else { :broken }
  })

  Contract { space, verdicts }
}

// Judges any case that has all of this contract's variables, declared alike.
pub fn Contract.verdict(self, case: Case) -> Verdict fails DifferentSpaces {
  claim never panics
  claim succeeds == includes(case.space, @space)
  claim if succeeds {
    (result != :not_assumed) == @assumes_in(case.space, case.number)
      and (result == :broken) == @forbids_in(case.space, case.number)
  }

  proof joining.projecting_to_itself_changes_nothing(@space)
  if case.space == @space { return @verdicts[case.number] }
  joining.check_includes(case.space, @space)
  @view_from(case.space).at(case.number)
}

// A verdict for each case of some space. Calls within one space read their contracts directly,
// which is several times as fast as going through a View.
trait Table {
  spec has_case(self, case: Int) -> Bool
  spec exact(self, case: Int) -> Verdict
  at(self, case: Size) -> Verdict
    proved require @has_case(case)
    claim result == @exact(case)
}

spec fn fills<T: Table>(rows: T, space: Space) -> Bool {
  every case in 0..space.case_count { rows.has_case(case) }
}

Contract is Table {
  spec fn has_case(self, case: Int) -> Bool { case < @verdicts.size }
  spec fn exact(self, case: Int) -> Verdict { @verdicts.get(case) else :not_assumed }
  fn at(self, case: Size) -> Verdict { @verdicts[case] }
}

// A contract as if it had been written in a wider space. It's read in place, since a table for each
// part would take a byte for each of that space's cases.
type View { verdicts: [Verdict], projection: Projection }
  where verdicts.size == projection.inner_count

// Says whether a table is this contract, written in this space.
spec fn shows<T: Table>(rows: T, contract: Contract, space: Space) -> Bool {
  every case in 0..space.case_count {
    rows.has_case(case)
      and (rows.exact(case) != :not_assumed) == contract.assumes_in(space, case)
      and (rows.exact(case) == :broken) == contract.forbids_in(space, case)
  }
}

fn Contract.view_from(self, space: Space) -> View {
  proved require includes(space, @space)
  claim never panics
  claim shows(result, self, space)

  View { verdicts: @verdicts, projection: Projection(space, @space) }
}

fn views_from(space: Space, contracts: [Contract]) -> List<View> {
  proved require every contract in contracts { includes(space, contract.space) }
  claim never panics
  claim result.size == contracts.size
    and every at, contract in contracts { shows(result[at], contract, space) }

  contracts.map(contract => contract.view_from(space))
}

View is Table {
  spec fn has_case(self, _case: Int) -> Bool { true }

  spec fn exact(self, case: Int) -> Verdict {
    @verdicts.get(@projection.exact(case)) else :not_assumed
  }

  fn at(self, case: Size) -> Verdict { @verdicts[@projection.inner_case(case)] }
}

// Returns the assumption as a condition. It's worked out from the contract's meaning, and so may
// not be worded as it was given.
pub fn Contract.assumption(self) -> Text {
  wording.condition_for(@space, @verdicts.map(role_in_assumption))
}

// Returns the promise as a condition, which is only meant to be read where the assumption holds.
pub fn Contract.promise(self) -> Text {
  wording.condition_for(@space, @verdicts.map(role_in_promise))
}

table role_in_assumption(verdict: Verdict) -> Role {
  :not_assumed     => :outside
  :kept or :broken => :inside
}

table role_in_promise(verdict: Verdict) -> Role {
  :not_assumed => :either
  :kept        => :inside
  :broken      => :outside
}

Contract is Shown {
  fn text(self) -> Text { "assume {@assumption()}; promise {@promise()}" }
}

// How a candidate falls short of the contract that it's meant to replace.
pub type Fault =
  | assumes_more   // The original's assumption holds in the case, and the candidate's doesn't.
  | promises_less  // The original forbids the case, and the candidate allows it.

// The case is whole, and `left_out` names those of its variables that the text doesn't list.
pub data Refusal { fault: Fault, case: Case, left_out: List<Text> = [] }

Refusal is Shown {
  fn text(self) -> Text {
    values = @case.text_without(@left_out)
    match @fault {
      :assumes_more => "it assumes more: only the original covers {values}"
      :promises_less => "it promises less: only the original rules out {values}"
    }
  }
}

// Says whether this contract has this fault in a case, and not the other one.
pub spec fn Contract.has_fault(
  self,
  original: Contract,
  fault: Fault,
  space: Space,
  case: Int,
) -> Bool {
  match fault {
    :assumes_more => original.assumes_in(space, case) and not @assumes_in(space, case)
    :promises_less =>
      original.forbids_in(space, case) and not @forbids_in(space, case) and @assumes_in(space, case)
  }
}

// Returns a case of the joint space that shows why this contract can't replace the original, or
// none if it can. Every case with the values in the refusal's text has the same fault.
pub fn Contract.why_not_replace(self, original: Contract) -> Refusal? fails DifferentSpaces {
  claim never panics
  claim succeeds == can_join([@space, original.space])
  claim if succeeds {
    every space: Space {
      if includes(space, @space) and includes(space, original.space) {
        (result is none) == @refines_in(space, original)
      }
    }
  }

  claim if succeeds and result is some(refusal) {
    is_joint(refusal.case.space, [@space, original.space])
      and @has_fault(original, refusal.fault, refusal.case.space, refusal.case.number)
  }

  // It's the first faulty case.
  claim if succeeds and result is some(refusal) {
    space = refusal.case.space
    every case in 0..refusal.case.number {
      (if original.assumes_in(space, case) { @assumes_in(space, case) })
        and (if original.forbids_in(space, case) { @forbids_in(space, case) })
    }
  }

  // The text is true: every case that has the values that it lists has the fault.
  claim if succeeds and result is some(refusal) {
    space = refusal.case.space
    every case in 0..space.case_count {
      is_listed = every axis in space.axes {
        refusal.left_out.has(axis.name) or axis.value_in(case) == axis.value_in(refusal.case.number)
      }

      if is_listed { @has_fault(original, refusal.fault, space, case) }
    }
  }

  // A variable is left out exactly when the fault stays, whatever it and the earlier ones that are
  // left out are changed to. But none is if every case has the fault.
  claim if succeeds and result is some(refusal) {
    space = refusal.case.space
    would_one_stay = any case in 0..space.case_count {
      not @has_fault(original, refusal.fault, space, case)
    }

    every at, axis in space.axes {
      refusal.left_out.has(axis.name)
        == (would_one_stay and every case in 0..space.case_count {
          if refusal.case.varies_up_to(at, refusal.left_out, case) {
            @has_fault(original, refusal.fault, space, case)
          }
        })
    }
  }

  proof joining.projecting_to_itself_changes_nothing(@space)
  if @space == original.space {
    proof refining_is_the_same_in_any_space(self, original, @space)
    refusal = try first_refusal(@space, self, original)
    proof tables_show_the_same_faults(refusal, self, original, self, original)
    return shortened(refusal, self, original)
  }

  space = joining.union([@space, original.space])
  proof refining_is_the_same_in_any_space(self, original, space)
  (ours, theirs) = (@view_from(space), original.view_from(space))
  refusal = try first_refusal(space, ours, theirs)
  proof tables_show_the_same_faults(refusal, self, original, ours, theirs)
  shortened(refusal, ours, theirs)
}

fn first_refusal<T: Table>(space: Space, candidate: T, original: T) -> Refusal? {
  proved require fills(candidate, space), fills(original, space)
  claim never panics
  claim if result is some(refusal) {
    case = refusal.case.number
    refusal.case.space == space
      and fault_of(candidate.exact(case), original.exact(case)) == refusal.fault
  }

  claim every case in 0..(result?.case.number else space.case_count) {
    fault_of(candidate.exact(case), original.exact(case)) is none
  }

  for case in 0..space.case_count {
    if fault_of(candidate.at(case), original.at(case)) is some(fault) {
      return Refusal { fault, case: space.case_at(case) }
    }
  }

  none
}

// Leaves out each variable in turn that can vary together with those before it that were left out,
// and still give the same fault. If that's all of them, it leaves out none.
fn shortened<T: Table>(refusal: Refusal, candidate: T, original: T) -> Refusal {
  spec space = refusal.case.space

  proved require fills(candidate, space), fills(original, space)
  proved require is_faulty(refusal, refusal.case.number, candidate, original)
  claim never panics
  claim result.fault == refusal.fault and result.case == refusal.case
  claim is_always_faulty(refusal, result.left_out, candidate, original)
  claim every at, axis in space.axes {
    result.left_out.has(axis.name)
      == (can_leave_out(refusal, at, result.left_out, candidate, original)
        and any case in 0..space.case_count { not is_faulty(refusal, case, candidate, original) })
  }

  axes = refusal.case.space.axes
  var left_out = List<Text>()
  proof spaces.varying_nothing_keeps_the_case(refusal.case)
  for at, axis in axes {
    invariant is_always_faulty(refusal, left_out, candidate, original)
    invariant left_out.size <= at
      and (left_out.size == at) == every done in 0..at { left_out.has(axes[done].name) }
    invariant every done in 0..at {
      left_out.has(axes[done].name) == can_leave_out(refusal, done, left_out, candidate, original)
    }

    names = left_out + [copy axis.name]
    proof spaces.varying_the_next(refusal.case, at, left_out, names)

    // A variable with one value adds no cases, so trying them all again would be wasted.
    if axis.size == 1 or keeps_fault(refusal, names, candidate, original) { left_out = names }
  }

  if left_out.size == axes.size { left_out.clear() }
  Refusal { ..refusal, left_out }
}

spec fn is_faulty<T: Table>(refusal: Refusal, case: Int, candidate: T, original: T) -> Bool {
  fault_of(candidate.exact(case), original.exact(case)) == refusal.fault
}

spec fn is_always_faulty<T: Table>(
  refusal: Refusal,
  names: [Text],
  candidate: T,
  original: T,
) -> Bool {
  every case in 0..refusal.case.space.case_count {
    if refusal.case.varies_only(names, case) { is_faulty(refusal, case, candidate, original) }
  }
}

spec fn can_leave_out<T: Table>(
  refusal: Refusal,
  at: Int,
  names: [Text],
  candidate: T,
  original: T,
) -> Bool {
  every case in 0..refusal.case.space.case_count {
    if refusal.case.varies_up_to(at, names, case) { is_faulty(refusal, case, candidate, original) }
  }
}

// Says whether the fault stays the same, whatever values the named variables have together.
fn keeps_fault<T: Table>(refusal: Refusal, names: [Text], candidate: T, original: T) -> Bool {
  proved require fills(candidate, refusal.case.space), fills(original, refusal.case.space)
  claim never panics
  claim result == is_always_faulty(refusal, names, candidate, original)

  from = refusal.case
  fixed = from.space.axes.filter(axis => not names.has(axis.name))
  proof spaces.varying_keeps_the_other_positions(from, names)
  var case = 0
  while case < from.space.case_count {
    invariant case >= 0 and every done in 0..min(case, from.space.case_count) {
      if from.varies_only(names, done) { is_faulty(refusal, done, candidate, original) }
    }

    // Cases with other values are skipped. The last variable that differs gives the longest jump.
    if fixed.last_where(axis => axis.position_in(case) != axis.position_in(from.number))
        is some(axis) {
      case = axis.next_case_with(axis.position_in(from.number), after: case)
    } else {
      if fault_of(candidate.at(case), original.at(case)) != refusal.fault { return false }
      case += 1
    }
  }

  true
}

table fault_of(candidate: Verdict, original: Verdict) -> Fault? {
  :not_assumed | :kept or :broken => :assumes_more
  :kept        | :broken          => :promises_less
  _            | _                => none
}

// Says whether this contract assumes no more than the original, and promises no less.
pub fn Contract.can_replace(self, original: Contract) -> Bool fails DifferentSpaces {
  claim never panics
  claim succeeds == can_join([@space, original.space])
  claim if @space == original.space { succeeds and result == @refines(original) }
  claim if succeeds {
    every space: Space {
      if includes(space, @space) and includes(space, original.space) {
        result == @refines_in(space, original)
      }
    }
  }

  // Calling `why_not_replace` would be slower, since it may go on to try every case again.
  proof joining.projecting_to_itself_changes_nothing(@space)
  if @space == original.space {
    proof refining_is_the_same_in_any_space(self, original, @space)
    return first_refusal(@space, self, original) is none
  }

  space = joining.union([@space, original.space])
  proof refining_is_the_same_in_any_space(self, original, space)
  first_refusal(space, @view_from(space), original.view_from(space)) is none
}

// Composing or merging needs at least one contract, to say what the variables are.
pub data NoContracts {}

NoContracts is Shown {
  fn text(self) -> Text { "there are no contracts to combine" }
}

pub spec fn spaces_of(contracts: [Contract]) -> [Space] {
  contracts.map(contract => contract.space)
}

// Returns the contract of the system that these parts make. It promises all that they promise, and
// assumes what they assume, apart from what their own promises take care of.
pub fn compose(parts: [Contract]) -> Contract fails NoContracts | DifferentSpaces {
  claim never panics
  claim succeeds == (parts.size > 0 and can_join(spaces_of(parts)))
  claim if succeeds { is_joint(result.space, spaces_of(parts)) }
  claim if succeeds {
    every case in 0..result.space.case_count {
      is_forbidden = any part in parts { part.forbids_in(result.space, case) }
      is_assumed = every part in parts { part.assumes_in(result.space, case) }
      result.forbids(case) == is_forbidden and result.assumes(case) == (is_assumed or is_forbidden)
    }
  }

  first = parts.first() else fail NoContracts {}
  proof joining.projecting_to_itself_changes_nothing(first.space)
  if are_in(first.space, parts) { return composed(first.space, parts) }
  space = joining.union(parts.map(part => part.space))
  composed(space, views_from(space, parts))
}

fn composed<T: Table>(space: Space, parts: [T]) -> Contract {
  proved require every part in parts { fills(part, space) }
  claim never panics
  claim result.space == space
    and every case in 0..space.case_count { is_composed(result.verdicts[case], parts, case) }

  verdicts = List<Verdict>.filled_by(space.case_count, case => composed_verdict(parts, case))
  Contract { space, verdicts }
}

spec fn is_composed<T: Table>(verdict: Verdict, parts: [T], case: Int) -> Bool {
  (verdict == :broken) == (any part in parts { part.exact(case) == :broken })
    and (verdict == :kept) == every part in parts { part.exact(case) == :kept }
}

fn composed_verdict<T: Table>(parts: [T], case: Size) -> Verdict {
  proved require every part in parts { part.has_case(case) }
  claim never panics
  claim is_composed(result, parts, case)

  var whole = Verdict.kept
  for part in parts {
    verdict = part.at(case)
    if verdict == :broken { return :broken }
    if verdict == :not_assumed { whole = :not_assumed }
  }

  whole
}

// Returns one contract for a part that has to meet all of these. Each viewpoint stays binding
// wherever its own assumption holds, even if the others' assumptions don't.
pub fn merge(viewpoints: [Contract]) -> Contract fails NoContracts | DifferentSpaces {
  claim never panics
  claim succeeds == (viewpoints.size > 0 and can_join(spaces_of(viewpoints)))
  claim if succeeds { is_joint(result.space, spaces_of(viewpoints)) }
  claim if succeeds {
    every case in 0..result.space.case_count {
      is_forbidden = any viewpoint in viewpoints { viewpoint.forbids_in(result.space, case) }
      is_assumed = any viewpoint in viewpoints { viewpoint.assumes_in(result.space, case) }
      result.forbids(case) == is_forbidden and result.assumes(case) == is_assumed
    }
  }

  first = viewpoints.first() else fail NoContracts {}
  proof joining.projecting_to_itself_changes_nothing(first.space)
  if are_in(first.space, viewpoints) { return merged(first.space, viewpoints) }
  space = joining.union(viewpoints.map(viewpoint => viewpoint.space))
  merged(space, views_from(space, viewpoints))
}

fn merged<T: Table>(space: Space, viewpoints: [T]) -> Contract {
  proved require every viewpoint in viewpoints { fills(viewpoint, space) }
  claim never panics
  claim result.space == space and every case in 0..space.case_count {
    result.forbids(case) == (any viewpoint in viewpoints { viewpoint.exact(case) == :broken })
      and result.assumes(case)
        == any viewpoint in viewpoints { viewpoint.exact(case) != :not_assumed }
  }

  verdicts = List<Verdict>.filled_by(space.case_count, case => {
    if viewpoints.any(viewpoint => viewpoint.at(case) == :broken) { return :broken }
    if viewpoints.any(viewpoint => viewpoint.at(case) == :kept) { :kept } else { :not_assumed }
  })

  Contract { space, verdicts }
}

fn are_in(space: Space, contracts: [Contract]) -> Bool {
  contracts.all(contract => contract.space == space)
}

// Returns the least demanding contract for one more part, such that it and the existing parts meet
// the system's contract. This is known as the quotient.
pub fn missing_part(system: Contract, existing: [Contract]) -> Contract fails DifferentSpaces {
  claim never panics
  claim succeeds == can_join([system.space] + spaces_of(existing))
  claim if succeeds { is_joint(result.space, [system.space] + spaces_of(existing)) }
  claim if succeeds {
    space = result.space
    every case in 0..space.case_count {
      is_needed = system.assumes_in(space, case)
        and every part in existing { not part.forbids_in(space, case) }
      lets_a_part_down = any part in existing { not part.assumes_in(space, case) }
      result.assumes(case) == is_needed
        and result.forbids(case)
          == (is_needed and (system.forbids_in(space, case) or lets_a_part_down))
    }
  }

  proof joining.projecting_to_itself_changes_nothing(system.space)
  if are_in(system.space, existing) { return quotient(system.space, system, existing) }
  space = joining.union([system.space] + existing.map(part => part.space))
  quotient(space, system.view_from(space), views_from(space, existing))
}

fn quotient<T: Table>(space: Space, system: T, existing: [T]) -> Contract {
  proved require fills(system, space), every part in existing { fills(part, space) }
  claim never panics
  claim result.space == space and every case in 0..space.case_count {
    is_needed = system.exact(case) != :not_assumed
      and every part in existing { part.exact(case) != :broken }
    lets_a_part_down = any part in existing { part.exact(case) == :not_assumed }
    result.assumes(case) == is_needed
      and result.forbids(case)
        == (is_needed and (system.exact(case) == :broken or lets_a_part_down))
  }

  verdicts = List<Verdict>.filled_by(space.case_count, case => {
    missing_verdict(system.at(case), composed_verdict(existing, case))
  })

  Contract { space, verdicts }
}

table missing_verdict(system: Verdict, existing: Verdict) -> Verdict {
  :not_assumed | _            => :not_assumed
  _            | :broken      => :not_assumed  // An existing part already rules this case out.
  :broken      | _            => :broken
  :kept        | :not_assumed => :broken  // The new part has to supply what an existing one assumes.
  :kept        | :kept        => :kept
}

// Returns the same contract under new names. Each pair has an old name and then a new one. They all
// apply at once, so two names can swap.
pub fn Contract.renamed(self, pairs: [(Str, Str)]) -> Contract
    fails UnknownVariable | RenamedTwice | SpaceError {
  claim never panics
  claim succeeds == @space.can_rename(pairs)
  claim if succeeds { result.space.declared() == @space.declared_after(pairs) }
  claim if succeeds {
    result.space.case_count == @space.case_count and every case in 0..@space.case_count {
      result.assumes(case) == @assumes(case) and result.forbids(case) == @forbids(case)
    }
  }

  Contract { space: @space.renamed(pairs), verdicts: @verdicts }
}

// Returns a summary whose space lacks these variables. It says what the contract offers to
// surroundings that can't see them. Use it on a finished subsystem, and use `limited_to` first on a
// requirement, since a summary demands less than the original.
pub fn Contract.hiding(self, variables: [Str]) -> Contract fails UnknownVariable {
  claim never panics
  claim succeeds == @space.declares(variables)
  claim if succeeds {
    result.space.declared() == @space.declared().filter(each => not variables.has(each.name))
  }

  claim if succeeds {
    every summed_up in 0..result.space.case_count {
      is_assumed = every case in 0..@space.case_count {
        if projected(@space, result.space, case) == summed_up { @assumes(case) }
      }

      is_forbidden = every case in 0..@space.case_count {
        if projected(@space, result.space, case) == summed_up { @forbids(case) }
      }

      result.assumes(summed_up) == is_assumed and result.forbids(summed_up) == is_forbidden
    }
  }

  @space.check_declared(variables)
  space = @space.without(variables)
  projection = Projection(@space, space)

  // The hidden variables could have any values, so only the weakest verdict can be relied on.
  var weakest = List.filled(space.case_count, Verdict.broken)
  for case, verdict in @verdicts {
    // Each case so far meets the summary's verdict for it.
    invariant every done in 0..case {
      fault_of(@verdicts[done], weakest[projection.exact(done)]) is none
    }

    // And none is weaker than it has to be.
    invariant every at, so_far in weakest {
      so_far == :broken
        or any done in 0..case { projection.exact(done) == at and @verdicts[done] == so_far }
    }

    at = projection.inner_case(case)
    if fault_of(verdict, weakest[at]) is not none { weakest[at] = verdict }
  }

  Contract { space, verdicts: weakest }
}

// Says whether the contract treats two cases alike whenever they agree on these variables.
pub spec fn Contract.mentions_only(self, variables: [Str]) -> Bool {
  every a in 0..@space.case_count {
    every b in 0..@space.case_count {
      if @space.agrees_on(variables, a, b) {
        @assumes(a) == @assumes(b) and @forbids(a) == @forbids(b)
      }
    }
  }
}

// Returns the least demanding contract that can replace this one and mentions only these variables.
// Use it on a missing part that's only connected to some of the system.
pub fn Contract.limited_to(self, variables: [Str]) -> Contract fails UnknownVariable {
  claim never panics
  claim succeeds == @space.declares(variables)
  claim if succeeds { result.refines(self) and result.mentions_only(variables) }
  claim if succeeds {
    every other: Contract {
      if other.refines(self) and other.mentions_only(variables) { other.refines(result) }
    }
  }

  @space.check_declared(variables)
  visible = @space.axes.filter(axis => variables.has(axis.name))
  proof spaces.firsts_compare_the_named(@space, variables, visible)

  // The part can't tell cases that look alike apart, so the strictest verdict applies to them all.
  var strictest = List.filled(@verdicts.size, Verdict.not_assumed)
  for case, verdict in @verdicts {
    invariant every done in 0..case {
      fault_of(strictest[spaces.offset(visible, done)], @verdicts[done]) is none
    }

    invariant every at, so_far in strictest {
      so_far == :not_assumed or any done in 0..case {
        spaces.offset(visible, done) == at and @verdicts[done] == so_far
      }
    }

    first = spaces.first_alike(visible, case)
    if fault_of(strictest[first], verdict) is not none { strictest[first] = verdict }
  }

  verdicts = List.filled_by(@verdicts.size, case => strictest[spaces.first_alike(visible, case)])
  Contract { space: @space, verdicts }
}

// Says whether this case is forbidden, whatever these outputs are changed to.
pub spec fn Contract.is_impossible(self, case: Size, outputs: [Str]) -> Bool {
  every other in 0..@space.case_count {
    if @space.differs_only_in(outputs, other, case) { @forbids(other) }
  }
}

// Looks for inputs to which a part that sets only these outputs has no allowed answer. Returns a
// case that's forbidden whatever its outputs are changed to, or none if the part always has an
// answer.
//
// Careful: every other variable counts as an input, and an answer that makes the assumption fail is
// allowed. So first use `limited_to` to leave out the variables that depend on these outputs.
pub fn Contract.impossible_case(self, outputs: [Str]) -> Case? fails UnknownVariable {
  claim never panics
  claim succeeds == @space.declares(outputs)
  claim if succeeds and result is some(case) {
    case.space == @space and @is_impossible(case.number, outputs)
  }

  claim if succeeds and result is none {
    every case in 0..@space.case_count { not @is_impossible(case, outputs) }
  }

  @space.check_declared(outputs)
  inputs = @space.axes.filter(axis => not outputs.has(axis.name))
  proof spaces.firsts_compare_the_others(@space, outputs, inputs)

  var has_answer = List.filled(@verdicts.size, false)
  for case, verdict in @verdicts {
    invariant every done in 0..case { @forbids(done) or has_answer[spaces.offset(inputs, done)] }
    invariant every at, is_answered in has_answer {
      not is_answered
        or any done in 0..case { spaces.offset(inputs, done) == at and not @forbids(done) }
    }

    if verdict != :broken { has_answer[spaces.first_alike(inputs, case)] = true }
  }

  for case in 0..@verdicts.size {
    if not has_answer[spaces.first_alike(inputs, case)] { return @space.case_at(case) }
  }

  none
}
