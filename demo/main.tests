import system { FakeLog, FakeStdout }

test "only regulator C is accepted" {
  var stdout = FakeStdout.new()
  code = with Console = edit stdout, Log = FakeLog.new() { main() }
  expect code == 0
  expect stdout.out.utf8_lossy().lines() == [
    "What's missing:   assume 9 <= supply <= 12; promise 4 <= rail <= 5",
    "With safety too:  assume true; promise (9 <= supply <= 12 implies 4 <= rail <= 5) and rail <= 6",
    "A is refused, since it assumes more: only the original covers supply = 15",
    "B is refused, since it promises less: only the original rules out supply = 9, rail = 3",
    "C is accepted. The board meets its contract: true",
  ]
}
