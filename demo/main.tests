import system { FakeLog, FakeStdout }

test "the guest list ends up sorted, in one block with no dead bytes" {
  var stdout = FakeStdout.new()
  code = with Console = edit stdout, Log = FakeLog.new() { main() }
  expect code == 0
  expect stdout.out.ends_with(
    "Ada; Alan Turing; Barbara Liskov; Margaret Hamilton\n  [31 live, 0 dead]\n"
  )
}
