import system { FakeLog, FakeStdout }

test "the table is ordered by two columns, counted and joined" {
  var stdout = FakeStdout.new()
  code = with Console = edit stdout, Log = FakeLog.new() { main() }
  expect code == 0
  expect stdout.out.lines() == [
    "London: Alan",
    "London: Ada",
    "Paris: Margaret Hamilton",
    "Paris: Margaret Burbidge",
    "Turin: Ada",
    "2 in Paris",
    "2 in London",
    "1 in Turin",
    "Turin isn't a capital",
  ]
}
