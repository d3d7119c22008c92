// Walks up the numbers, and starts a new run wherever the side changes.
fn runs_by_walking(ascending: [Int], side: [Int]) -> List<Run> {
  ascending.chunks_by(number => side.has(number)).filter(run => side.has(run[0])).map(run => Run {
    low: run[0],
    high: run[run.size - 1],
    size: run.size,
    is_lowest: run.has(ascending[0]),
    is_highest: run.has(ascending[ascending.size - 1]),
  })
}

test "the runs are those that a walk finds, for any split of ten unsorted numbers" {
  numbers = [30, Int.min_value(), 7, 100, -4, 8, Int.max_value(), 0, 9, -20]
  for bits in 1..(1 << 10) - 1 {
    var chosen = List<Int>(), others = List<Int>()
    for at, number in numbers {
      if ((bits >> at) & 1) == 1 { chosen.push(number) } else { others.push(number) }
    }

    (allowed, ruled_out) = sides_of(chosen, others)
    for (side, given) in [(allowed, chosen), (ruled_out, others)] {
      expect side == Side { numbers: given, runs: runs_by_walking(numbers.sorted(), given) }
      expect given.all(number => side.run_of(number).low <= number <= side.run_of(number).high)
    }
  }
}
