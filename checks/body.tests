// Checks `body_for` from outside the package.

import hush { Body, Span, body_for, public, secret, visitor }
import ../bench/span_lists { OwnedSpan, joined, spans_of }
import ../bench/statements { english, rows_of, russian, statement }
import ./support/costs { added_by, body_size }
import ./support/gzip_rules { checked }
import ./support/samples { invoices, noise, search_page }

fn plain_body(spans: [Span]) -> Body { Body { bytes: joined(spans), is_gzip: false } }

fn gzip_body(spans: [Span]) -> Body { Body { bytes: hush.pack_gzip(spans), is_gzip: true } }

fn expect_plain(spans: [Span], page_size: Size, gzip_size: Size) {
  expect body_for(spans, accepts_gzip: true) == plain_body(spans)
  expect plain_body(spans).bytes.size == page_size and gzip_body(spans).bytes.size == gzip_size
}

// A list of 10,000 memos, all short but for the first.
fn memo_list(first: Span, memos: [Text]) -> List<Span> {
  [first, public("\n")] + memos[1..].flat_map(memo => [visitor(memo), public("\n")])
}

fn short_memos() -> List<Text> { List.filled_by(10_000, i => "Invoice {i}") }

test "every page's body keeps the rules" (drawn: List<OwnedSpan>) {
  expect gzip_rules.check_body(spans_of(drawn)) succeeds
}

// A browser is only sent gzip if it accepts that.

test "a statement goes as gzip, if the browser accepts that" {
  rows = invoices()
  spans = statement(rows)
  expect body_for(spans, accepts_gzip: true) == gzip_body(spans)
  expect gzip_body(spans).bytes.size == 34_854
  expect body_for(spans, accepts_gzip: false) == plain_body(spans)
  expect plain_body(spans).bytes.size == 116_780
}

test "every page goes plain to a browser that doesn't accept gzip" (drawn: List<OwnedSpan>) {
  spans = spans_of(drawn)
  expect body_for(spans, accepts_gzip: false) == plain_body(spans)
}

// A page goes whichever way is shorter, and a tie goes plain.

test "a page that gzip makes longer goes plain" {
  expect_plain(search_page("9f3a61c2e07b"), page_size: 86, gzip_size: 119)
  expect_plain([], page_size: 0, gzip_size: 20)

  memos = short_memos()
  expect_plain(memo_list(visitor(memos[0]), memos), page_size: 128_890, gzip_size: 188_910)

  zeros = List.filled(200_000, u8(0))
  expect_plain(
    [public("<p>"), secret(zeros), public("</p>")],
    page_size: 200_007,
    gzip_size: 200_049,
  )
}

test "a tie goes plain, and a page that gzip makes one byte shorter goes as gzip" {
  letters = "a".repeat(25)
  expect_plain([public(letters[..24])], page_size: 24, gzip_size: 24)
  expect body_for([public(letters)], accepts_gzip: true) == gzip_body([public(letters)])
  expect gzip_body([public(letters)]).bytes.size == 24
}

test "the choice turns at the tie beside a secret that's written in pieces" {
  zeros = List.filled(each(65_535, 65_536, 131_071), u8(0))
  letters = "a".repeat(60)
  var ties = 0
  for size in 0..letters.size {
    spans = [public(letters[..size]), secret(zeros)]
    expect gzip_rules.check_body(spans) succeeds
    if hush.pack_gzip(spans).size == size + zeros.size { ties += 1 }
  }

  expect ties > 0
}

test "a page's only visitor span goes whichever way is shorter, however long it is" {
  (random_bytes, letters) = (noise(500), "a".repeat(500))
  loose = [secret("42"), visitor(random_bytes)]
  tight = [secret("42"), visitor(letters)]
  expect body_for(loose, accepts_gzip: true) == plain_body(loose)
  expect body_for(tight, accepts_gzip: true) == gzip_body(tight)
}

test "a lone visitor span of 140 bytes isn't compressed, and goes plain" {
  expect_plain([visitor("x".repeat(140))], page_size: 140, gzip_size: 165)
}

test "a lone visitor span of 141 bytes still shrinks" {
  letters = "x".repeat(141)
  expect body_for([visitor(letters)], accepts_gzip: true) == gzip_body([visitor(letters)])
  expect checked([visitor(letters)]).size == 34
}

// Memos of up to 140 bytes never make a body longer than its page.

type MemoSize = Int where 0 <= it <= 140

test "a page of memos goes whichever way is shorter" (rows: List<(MemoSize, Bool, Text)>) {
  (letters, random_bytes) = ("x".repeat(140), noise(140))
  spans = rows.flat_map(row => [
    visitor(if row.1 { letters.bytes[..row.0] } else { random_bytes[..row.0] }),
    public(row.2),
  ])

  expect body_for(spans, accepts_gzip: true).bytes.size
    == min(checked(spans).size, plain_body(spans).bytes.size)
}

test "one memo of up to 140 bytes doesn't make a list go as a longer gzip" {
  (size, page_size) = each((100, 128_981), (140, 129_021))
  (letters, memos) = ("x".repeat(size), short_memos())
  spans = memo_list(visitor(letters), memos)
  expect not body_for(spans, accepts_gzip: true).is_gzip
  expect body_for(spans, accepts_gzip: true) == plain_body(spans)
  expect plain_body(spans).bytes.size == page_size
}

test "a short page that repeats a long query goes plain" {
  query = english(10_000)
  spans = [
    public("<h1>No results for "),
    visitor(query),
    public(`</h1><input value="`),
    visitor(query),
    public(`">`),
  ]

  expect not body_for(spans, accepts_gzip: true).is_gzip
  expect body_for(spans, accepts_gzip: true) == plain_body(spans)
  expect plain_body(spans).bytes.size == 268
}

test "a page of nothing but 100-byte memos goes plain" {
  texts = List.filled_by(1000, i => english(10_000 + i))
  spans = texts.map(text => visitor(text[..100]))
  expect not body_for(spans, accepts_gzip: true).is_gzip
  expect body_for(spans, accepts_gzip: true) == plain_body(spans)
  expect plain_body(spans).bytes.size == 100_000
}

test "a statement of long memos still shrinks, in both formats" {
  (rows, page_size, max_gzip_size, packed_size) = each(
    (rows_of(english), 219_890, 140_000, 85_963),
    (rows_of(russian), 227_890, 150_000, 113_829),
  )

  spans = statement(rows)
  expect plain_body(spans).bytes.size == page_size
  expect body_for(spans, accepts_gzip: true) == gzip_body(spans)
  expect checked(spans).size <= max_gzip_size
  expect hush.pack(spans).size == packed_size
}

// Keeping visitors apart outranks sending the shorter body.

test "a page with two visitor spans never goes plain once either has more than 140 bytes" {
  size = each(99, 100, 140, 141)
  bytes = noise(size)
  var spans: List<Span> = [visitor(each("", "rent"))]
  spans.insert(each(0, 1), visitor(bytes))
  expect gzip_body(spans).bytes.size > plain_body(spans).bytes.size
  expect body_for(spans, accepts_gzip: true)
    == if size <= 140 { plain_body(spans) } else { gzip_body(spans) }
}

test "a span of 141 bytes makes that list go as gzip, unless it's a secret" {
  (letters, memos) = ("x".repeat(141), short_memos())
  spans = memo_list(visitor(letters), memos)
  expect body_for(spans, accepts_gzip: true) == gzip_body(spans)
  expect gzip_body(spans).bytes.size == 188_910

  relabeled = memo_list(secret(letters), memos)
  expect body_for(relabeled, accepts_gzip: true) == plain_body(relabeled)
  expect plain_body(relabeled).bytes.size == 129_022
}

test "tipping a page from plain to gzip shows nothing of another visitor's text" {
  size = each(20, 99, 100, 101, 140, 141, 500)
  letters = "x".repeat(each(100, 140, 141, 5000))
  attack = each(noise(50), noise(500), copy letters.bytes)
  expect added_by([visitor("a".repeat(size)), visitor(attack)], 1, body_size)
    == added_by([visitor(noise(size)), visitor(attack)], 1, body_size)
}

test "what a long visitor span adds doesn't depend on whether another's text compresses" {
  size = each(99, 100, 140, 141)
  letters = "a".repeat(5000)
  expect added_by([visitor("x".repeat(size)), public("<hr>"), visitor(letters)], 2, body_size)
    == added_by([visitor(noise(size)), public("<hr>"), visitor(letters)], 2, body_size)
}
