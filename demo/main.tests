import system { FakeLog, FakeStdout }

test "the attack gets the token only without labels" {
  var stdout = FakeStdout.new()
  code = with Console = edit stdout, Log = FakeLog.new() { main() }
  expect code == 0

  printed = stdout.out.utf8_lossy()
  expect printed.contains("Without labels, we get  {token}")
  expect not printed.contains("With labels, we get     {token[..2]}")
}
