// The calls that make one contract from several: composing, merging and the missing part.

part of contracts

// Composing or merging needs at least one contract, to say what the variables are.
pub data NoContracts {}

NoContracts is Shown {
  fn text(self) -> Text { "there are no contracts to combine" }
}

pub spec fn spaces_of(contracts: [Contract]) -> [Space] {
  contracts.map(contract => contract.space)
}

// Returns the contract of the system that these parts make. It promises all that they promise, and
// assumes what they assume, apart from what their own promises take care of.
pub fn compose(parts: [Contract]) -> Contract fails NoContracts | DifferentSpaces {
  claim never panics
  claim succeeds == (parts.size > 0 and can_join(spaces_of(parts)))
  claim if succeeds { is_joint(result.space, spaces_of(parts)) }
  claim if succeeds {
    every case in 0..result.space.case_count {
      is_forbidden = any part in parts { part.forbids_in(result.space, case) }
      is_assumed = every part in parts { part.assumes_in(result.space, case) }
      result.forbids(case) == is_forbidden and result.assumes(case) == (is_assumed or is_forbidden)
    }
  }

  first = parts.first() else fail NoContracts {}
  proof joining.projecting_to_itself_changes_nothing(first.space)
  if are_in(first.space, parts) { return composed(first.space, parts) }
  space = joining.union(parts.map(part => part.space))
  composed(space, views_from(space, parts))
}

fn composed<T: Table>(space: Space, parts: [T]) -> Contract {
  proved require every part in parts { fills(part, space) }
  claim never panics
  claim result.space == space
    and every case in 0..space.case_count { is_composed(result.verdicts[case], parts, case) }

  verdicts = List<Verdict>.filled_by(space.case_count, case => composed_verdict(parts, case))
  Contract { space, verdicts }
}

spec fn is_composed<T: Table>(verdict: Verdict, parts: [T], case: Int) -> Bool {
  (verdict == :broken) == (any part in parts { part.exact(case) == :broken })
    and (verdict == :kept) == every part in parts { part.exact(case) == :kept }
}

fn composed_verdict<T: Table>(parts: [T], case: Size) -> Verdict {
  proved require every part in parts { part.has_case(case) }
  claim never panics
  claim is_composed(result, parts, case)

  var whole = Verdict.kept
  for part in parts {
    verdict = part.at(case)
    if verdict == :broken { return :broken }
    if verdict == :not_assumed { whole = :not_assumed }
  }

  whole
}

// Returns one contract for a part that has to meet all of these. Each viewpoint stays binding
// wherever its own assumption holds, even if the others' assumptions don't.
pub fn merge(viewpoints: [Contract]) -> Contract fails NoContracts | DifferentSpaces {
  claim never panics
  claim succeeds == (viewpoints.size > 0 and can_join(spaces_of(viewpoints)))
  claim if succeeds { is_joint(result.space, spaces_of(viewpoints)) }
  claim if succeeds {
    every case in 0..result.space.case_count {
      is_forbidden = any viewpoint in viewpoints { viewpoint.forbids_in(result.space, case) }
      is_assumed = any viewpoint in viewpoints { viewpoint.assumes_in(result.space, case) }
      result.forbids(case) == is_forbidden and result.assumes(case) == is_assumed
    }
  }

  first = viewpoints.first() else fail NoContracts {}
  proof joining.projecting_to_itself_changes_nothing(first.space)
  if are_in(first.space, viewpoints) { return merged(first.space, viewpoints) }
  space = joining.union(viewpoints.map(viewpoint => viewpoint.space))
  merged(space, views_from(space, viewpoints))
}

fn merged<T: Table>(space: Space, viewpoints: [T]) -> Contract {
  proved require every viewpoint in viewpoints { fills(viewpoint, space) }
  claim never panics
  claim result.space == space and every case in 0..space.case_count {
    result.forbids(case) == (any viewpoint in viewpoints { viewpoint.exact(case) == :broken })
      and result.assumes(case)
        == any viewpoint in viewpoints { viewpoint.exact(case) != :not_assumed }
  }

  verdicts = List<Verdict>.filled_by(space.case_count, case => {
    if viewpoints.any(viewpoint => viewpoint.at(case) == :broken) { return :broken }
    if viewpoints.any(viewpoint => viewpoint.at(case) == :kept) { :kept } else { :not_assumed }
  })

  Contract { space, verdicts }
}

fn are_in(space: Space, contracts: [Contract]) -> Bool {
  contracts.all(contract => contract.space == space)
}

// Returns the least demanding contract for one more part, such that it and the existing parts meet
// the system's contract. This is known as the quotient.
pub fn missing_part(system: Contract, existing: [Contract]) -> Contract fails DifferentSpaces {
  claim never panics
  claim succeeds == can_join([system.space] + spaces_of(existing))
  claim if succeeds { is_joint(result.space, [system.space] + spaces_of(existing)) }
  claim if succeeds {
    space = result.space
    every case in 0..space.case_count {
      is_needed = system.assumes_in(space, case)
        and every part in existing { not part.forbids_in(space, case) }
      lets_a_part_down = any part in existing { not part.assumes_in(space, case) }
      result.assumes(case) == is_needed
        and result.forbids(case)
          == (is_needed and (system.forbids_in(space, case) or lets_a_part_down))
    }
  }

  proof joining.projecting_to_itself_changes_nothing(system.space)
  if are_in(system.space, existing) { return quotient(system.space, system, existing) }
  space = joining.union([system.space] + existing.map(part => part.space))
  quotient(space, system.view_from(space), views_from(space, existing))
}

fn quotient<T: Table>(space: Space, system: T, existing: [T]) -> Contract {
  proved require fills(system, space), every part in existing { fills(part, space) }
  claim never panics
  claim result.space == space and every case in 0..space.case_count {
    is_needed = system.exact(case) != :not_assumed
      and every part in existing { part.exact(case) != :broken }
    lets_a_part_down = any part in existing { part.exact(case) == :not_assumed }
    result.assumes(case) == is_needed
      and result.forbids(case)
        == (is_needed and (system.exact(case) == :broken or lets_a_part_down))
  }

  verdicts = List<Verdict>.filled_by(space.case_count, case => {
    missing_verdict(system.at(case), composed_verdict(existing, case))
  })

  Contract { space, verdicts }
}

table missing_verdict(system: Verdict, existing: Verdict) -> Verdict {
  :not_assumed | _            => :not_assumed
  _            | :broken      => :not_assumed  // An existing part already rules this case out.
  :broken      | _            => :broken
  :kept        | :not_assumed => :broken  // The new part has to supply what an existing one assumes.
  :kept        | :kept        => :kept
}
