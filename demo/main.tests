import system { FakeLog, FakeStdout }

test "the attack gets the token only without labels" {
  var stdout = FakeStdout.new()
  code = with Console = edit stdout, Log = FakeLog.new() { main() }
  expect code == 0

  printed = stdout.out.utf8_lossy()
  expect printed.contains("Without labels, we get  {token}")
  expect not printed.contains("With labels, we get     {token[..2]}")
}

fn packed_size(memo: Str, amount: Str) -> Size {
  hush.pack(search_page("rent", [(Text(memo), Text(amount))])).size
}

test "the page's length doesn't tell whether a memo repeats the template" {
  expect packed_size("Search your payments", "-4.80")
    == packed_size("Dinner with Samantha", "-4.80")
}

test "the page's length doesn't tell how large an amount is, or what a memo needs escaped" {
  expect packed_size("Salary", "+12409.50") == packed_size("Salary", "+9.50")
  expect packed_size("Smith & Co", "-4.80") == packed_size("Smith + Co", "-4.80")
}

// Text of the given size that compresses well, if anything may copy from the template.
fn quoted(size: Size) -> Text { "Search your payments, ".repeat(size).first_bytes(size) }

test "the page's length doesn't depend on what any payment says" (rows: List<(Text, Text)>) {
  others = rows.map(row => (quoted(row.0.size), quoted(row.1.size)))
  expect hush.pack(search_page("rent", rows)).size == hush.pack(search_page("rent", others)).size
}
