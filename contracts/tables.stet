// How a call reads a contract's verdicts, in the contract's own space or in a wider one.

part of contracts

// A verdict for each case of some space. Calls within one space read their contracts directly,
// which is several times as fast as going through a View. A View that could skip its projection
// would still take up to three times as long. So `combined` and `compare` each choose between the
// two.
trait Table {
  spec has_case(self, case: Int) -> Bool
  spec exact(self, case: Int) -> Verdict
  at(self, case: Size) -> Verdict
    proved require @has_case(case)
    claim result == @exact(case)
}

spec fn fills<T: Table>(rows: T, space: Space) -> Bool {
  every case in 0..space.case_count { rows.has_case(case) }
}

Contract is Table {
  spec fn has_case(self, case: Int) -> Bool { case < @verdicts.size }
  spec fn exact(self, case: Int) -> Verdict { @verdicts.get(case) else :not_assumed }
  fn at(self, case: Size) -> Verdict { @verdicts[case] }
}

// A contract as if it had been written in a wider space. It's read in place, since a table for each
// part would take a byte for each of that space's cases.
type View { verdicts: [Verdict], projection: Projection }
  where verdicts.size == projection.inner_count

// Says whether a table is this contract, written in this space.
spec fn shows<T: Table>(rows: T, contract: Contract, space: Space) -> Bool {
  every case in 0..space.case_count {
    rows.has_case(case)
      and (rows.exact(case) != :not_assumed) == contract.assumes_in(space, case)
      and (rows.exact(case) == :broken) == contract.forbids_in(space, case)
  }
}

fn Contract.view_from(self, space: Space) -> View {
  proved require includes(space, @space)
  claim never panics
  claim shows(result, self, space)

  View { verdicts: @verdicts, projection: Projection(space, @space) }
}

fn views_from(space: Space, contracts: [Contract]) -> List<View> {
  proved require every contract in contracts { includes(space, contract.space) }
  claim never panics
  claim result.size == contracts.size
    and every at, contract in contracts { shows(result[at], contract, space) }

  contracts.map(contract => contract.view_from(space))
}

View is Table {
  spec fn has_case(self, _case: Int) -> Bool { true }

  spec fn exact(self, case: Int) -> Verdict {
    @verdicts.get(@projection.exact(case)) else :not_assumed
  }

  fn at(self, case: Size) -> Verdict { @verdicts[@projection.inner_case(case)] }
}
