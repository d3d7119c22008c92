// These sizes are tried on bare spaces, since a contract would take a byte for each case.

fn line(name: Str, size: Size) -> Space { Space([Variable.range(name, 1, size)], max_cases: size) }

test "a joint space can have 100 million cases, and no more" {
  expect union([line("x", 10_000), line("y", 10_000)]).case_count == 100_000_000
  expect union([line("x", 17), line("y", 5_882_353)]) fails :too_many_cases(100_000_000)
}

test "a joint space can be as large as one that's given, and no larger" {
  large = Space([Variable.range("y", 1, 100_000_000), Variable.flag("x")], max_cases: 900_000_000)
  expect union([Space([Variable.flag("x")]), large, line("z", 1)]).case_count == 200_000_000
  expect union([large, line("z", 2)]) fails :too_many_cases(200_000_000)
}
