import system { FakeLog, FakeStdout }

test "the attack gets the token only without labels" {
  var stdout = FakeStdout.new()
  code = with Console = edit stdout, Log = FakeLog.new() { main() }
  expect code == 0

  printed = stdout.out.utf8_lossy()
  expect printed.contains("Without labels, we get  {token}")
  expect not printed.contains("With labels, we get     {token[..2]}")
}

fn packed_size(memo: Str, amount: Str) -> Size {
  hush.pack(search_page("rent", [row_for((Text(memo), Text(amount)))])).size
}

test "the page's length doesn't tell whether a memo repeats the template" {
  expect packed_size("Search your payments", "-4.80")
    == packed_size("Dinner with Samantha", "-4.80")
}

test "the page's length doesn't tell how large an amount is, or what a memo needs escaped" {
  expect packed_size("Salary", "+12409.50") == packed_size("Salary", "+9.50")
  expect packed_size("Smith & Co", "-4.80") == packed_size("Smith + Co", "-4.80")
}

test "a memo that doesn't fit its cell once it's escaped is refused" {
  expect row_for(("&".repeat(6) + "ab", "-4.80")) succeeds
  expect row_for(("&".repeat(6) + "abc", "-4.80")) fails TooLong {}
}

test "the page's length depends on nothing about the payments but their number" (
  drawn: List<(Text, i32)>,
) {
  rows = drawn.filter(row => fits(row.0)).map(row => row_for((row.0, "{row.1}.00")))
  others = List.filled(rows.size, row_for(("Search your payments", "-4.80")))
  expect hush.pack(search_page("rent", rows)).size == hush.pack(search_page("rent", others)).size
}

// Whether a memo takes at most 32 bytes of the page.
fn fits(memo: Str) -> Bool {
  escaped: Html = "{memo}"
  escaped.text().size <= 32
}
