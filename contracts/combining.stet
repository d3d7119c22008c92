// The calls that make one contract from several: composing, merging and the missing part.

part of contracts

// Composing or merging needs at least one contract, to say what the variables are.
pub data NoContracts {}

NoContracts is Shown {
  fn text(self) -> Text { "there are no contracts to combine" }
}

pub spec fn spaces_of(contracts: [Contract]) -> [Space] {
  contracts.map(contract => contract.space)
}

// Returns the contract of the system that these parts make. It promises all that they promise, and
// assumes what they assume, apart from what their own promises take care of.
pub fn compose(parts: [Contract]) -> Contract fails NoContracts | DifferentSpaces {
  claim never panics
  claim succeeds == (parts.size > 0 and can_join(spaces_of(parts)))
  claim if succeeds { is_joint(result.space, spaces_of(parts)) }
  claim if succeeds {
    every case in 0..result.space.case_count {
      is_forbidden = any part in parts { part.forbids_in(result.space, case) }
      is_assumed = every part in parts { part.assumes_in(result.space, case) }
      result.forbids(case) == is_forbidden and result.assumes(case) == (is_assumed or is_forbidden)
    }
  }

  first = parts.first() else fail NoContracts {}
  combined(:compose, first, parts[1..])
}

// Returns one contract for a part that has to meet all of these. Each viewpoint stays binding
// wherever its own assumption holds, even if the others' assumptions don't.
pub fn merge(viewpoints: [Contract]) -> Contract fails NoContracts | DifferentSpaces {
  claim never panics
  claim succeeds == (viewpoints.size > 0 and can_join(spaces_of(viewpoints)))
  claim if succeeds { is_joint(result.space, spaces_of(viewpoints)) }
  claim if succeeds {
    every case in 0..result.space.case_count {
      is_forbidden = any viewpoint in viewpoints { viewpoint.forbids_in(result.space, case) }
      is_assumed = any viewpoint in viewpoints { viewpoint.assumes_in(result.space, case) }
      result.forbids(case) == is_forbidden and result.assumes(case) == is_assumed
    }
  }

  first = viewpoints.first() else fail NoContracts {}
  combined(:merge, first, viewpoints[1..])
}

// Returns the least demanding contract for one more part, such that it and the existing parts meet
// the system's contract. This is known as the quotient.
pub fn missing_part(system: Contract, existing: [Contract]) -> Contract fails DifferentSpaces {
  claim never panics
  claim succeeds == can_join([system.space] + spaces_of(existing))
  claim if succeeds { is_joint(result.space, [system.space] + spaces_of(existing)) }
  claim if succeeds {
    space = result.space
    every case in 0..space.case_count {
      is_needed = system.assumes_in(space, case)
        and every part in existing { not part.forbids_in(space, case) }
      lets_a_part_down = any part in existing { not part.assumes_in(space, case) }
      result.assumes(case) == is_needed
        and result.forbids(case)
          == (is_needed and (system.forbids_in(space, case) or lets_a_part_down))
    }
  }

  combined(:divide, system, existing)
}

// Each of these takes a first contract and some others. To divide, the first is the system's.
type Operation = compose | merge | divide

// Reads the contracts directly if they're in one space, or else through views of their joint space.
fn combined(operation: Operation, first: Contract, others: [Contract]) -> Contract
    fails DifferentSpaces {
  spec given = [first.space] + spaces_of(others)

  claim never panics
  claim succeeds == can_join(given)
  claim if succeeds { is_joint(result.space, given) }
  claim if succeeds {
    space = result.space
    every case in 0..space.case_count {
      operation.gives(
        result.verdicts[case],
        first.verdict_in(space, case),
        others.map(other => other.verdict_in(space, case)),
      )
    }
  }

  proof joining.projecting_to_itself_changes_nothing(first.space)
  if others.all(other => other.space == first.space) {
    return combined_tables(operation, first.space, first, others)
  }

  space = joining.union([first.space] + others.map(other => other.space))
  combined_tables(operation, space, first.view_from(space), views_from(space, others))
}

fn combined_tables<T: Table>(
  operation: Operation,
  space: Space,
  first: T,
  others: [T],
) -> Contract {
  proved require fills(first, space), every other in others { fills(other, space) }
  claim never panics
  claim result.space == space and every case in 0..space.case_count {
    operation.gives(
      result.verdicts[case],
      first.exact(case),
      others.map(other => other.exact(case)),
    )
  }

  count = space.case_count
  verdicts: List<Verdict> = match operation {
    :compose => List.filled_by(count, case => composed_verdict(first.at(case), others, case))
    :merge => List.filled_by(count, case => merged_verdict(first.at(case), others, case))
    :divide => List.filled_by(count, case => {
      missing_verdict(first.at(case), composed_verdict(:kept, others, case))
    })
  }

  Contract { space, verdicts }
}

// Says whether this is the operation's verdict on a case, given the first contract's.
spec fn Operation.gives(self, verdict: Verdict, first: Verdict, others: [Verdict]) -> Bool {
  is_any_broken = any other in others { other == :broken }
  is_any_assumed = any other in others { other != :not_assumed }
  are_all_assumed = every other in others { other != :not_assumed }
  (is_assumed, is_forbidden) = (verdict != :not_assumed, verdict == :broken)
  match self {
    :compose => is_forbidden == (first == :broken or is_any_broken)
      and is_assumed == (is_forbidden or (first != :not_assumed and are_all_assumed))
    :merge => is_forbidden == (first == :broken or is_any_broken)
      and is_assumed == (first != :not_assumed or is_any_assumed)
    :divide => is_assumed == (first != :not_assumed and not is_any_broken)
      and is_forbidden == (is_assumed and (first == :broken or not are_all_assumed))
  }
}

fn composed_verdict<T: Table>(first: Verdict, others: [T], case: Size) -> Verdict {
  proved require every other in others { other.has_case(case) }
  claim never panics
  claim Operation.compose.gives(result, first, others.map(other => other.exact(case)))

  if first == :broken { return :broken }
  var whole = first
  for other in others {
    verdict = other.at(case)
    if verdict == :broken { return :broken }
    if verdict == :not_assumed { whole = :not_assumed }
  }

  whole
}

fn merged_verdict<T: Table>(first: Verdict, others: [T], case: Size) -> Verdict {
  proved require every other in others { other.has_case(case) }
  claim never panics
  claim Operation.merge.gives(result, first, others.map(other => other.exact(case)))

  if first == :broken or others.any(other => other.at(case) == :broken) { return :broken }
  if first == :kept or others.any(other => other.at(case) == :kept) { :kept } else { :not_assumed }
}

table missing_verdict(system: Verdict, existing: Verdict) -> Verdict {
  :not_assumed | _            => :not_assumed
  _            | :broken      => :not_assumed  // An existing part already rules this case out.
  :broken      | _            => :broken
  :kept        | :not_assumed => :broken  // The new part has to supply what an existing one assumes.
  :kept        | :kept        => :kept
}

spec fn Contract.verdict_in(self, space: Space, case: Int) -> Verdict {
  @verdicts.get(projected(space, @space, case)) else :not_assumed
}
