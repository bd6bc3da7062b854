import system { FakeLog, FakeStdout }

test "the attack gets the token only without labels" {
  var stdout = FakeStdout.new()
  code = with Console = edit stdout, Log = FakeLog.new() { main() }
  expect code == 0

  printed = stdout.out.utf8_lossy()
  expect printed.contains("Without labels, we get  {token}")
  expect not printed.contains("With labels, we get     {token[..2]}")
}

fn packed_size(memo: Str, amount: Str) -> Size {
  hush.pack(search_page("rent", [(Text(memo), Text(amount))])).size
}

test "the page's length doesn't tell whether a memo repeats the template" {
  expect packed_size("Search your payments", "-4.80")
    == packed_size("Dinner with Samantha", "-4.80")
}
