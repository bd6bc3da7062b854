// Checks `pack_gzip` and `body_for` from outside the package.

import codec
import gzip
import hush { Body, Label, Span, body_for, public, secret, visitor }
import random
import ../bench/span_lists { OwnedSpan, joined, spans_of }
import ../bench/statements { english, rows_of, russian, statement }
import ../bench/pages
import ./support/costs { added_by, body_size }
import ./support/gzip_reader
import ./support/gzip_rules { checked }
import ./support/help_pages

fn noise(size: Size) -> List<u8> {
  var rng = random.new(1)
  rng.bytes(size)
}

fn search_page(token: [u8]) -> List<Span> {
  [
    public(`<a href="/sign-out?token=`),
    secret(token),
    public(`">Sign out</a><p>No payments match `),
    visitor("token=9f3a"),
    public("</p>"),
  ]
}

test "a secret's gzip, byte for byte, which unpack doesn't read" {
  gzipped = checked([secret("42")])
  expect codec.hex(gzipped)
    == "1f8b08000000000000ff" + "000200fdff3432" + "0300" + "88b0243202000000"
  expect hush.unpack(gzipped) fails :unknown_version(31)
}

test "another secret changes only its own bytes and the checksum" {
  gzipped = checked(search_page("9f3a61c2e07b"))
  expect gzipped.starts_with([0x1f, 0x8b, 8, 0, 0, 0, 0, 0]) and gzipped.ends_with([0x56, 0, 0, 0])
  at = gzipped.find_bytes("9f3a61c2e07b") else panic("the secret isn't there as it was")

  token = each(copy "token=9f3a61".bytes, List.filled(12, u8(0xff)))
  other = checked(search_page(token))
  end = gzipped.size
  expect other == concat([
    gzipped[..at],
    token,
    gzipped[at + 12..end - 8],
    other[end - 8..end - 4],
    gzipped[end - 4..],
  ])
}

test "no spans, or empty ones, read as an empty page" {
  expect checked([]).size <= 25
  expect checked([Span { label: each(Label.all), bytes: "" }]) succeeds
  expect checked([public(""), visitor(""), secret("")]) succeeds
}

test "a long secret is as long whether it's zeros or noise" {
  size = checked([public("<p>"), secret(List.filled(200_000, u8(0))), public("</p>")]).size
  expect 200_000 < size <= 200_256
  expect checked([public("<p>"), secret(noise(200_000)), public("</p>")]).size == size
}

test "a secret of over 65,535 bytes is written in pieces" {
  expect checked([secret(noise(65_535))]).size == 65_560
  expect checked([secret(noise(65_536))]).size == 65_566
}

test "noise of any label reads back at the edges of a block" {
  size = each(32_768, 65_535) + each(-1, 0, 1)
  expect checked([Span { label: each(Label.all), bytes: noise(size) }]) succeeds
}

fn invoices() -> List<(Text, Text)> { List.filled_by(1000, i => ("Invoice {i}", "{i}.00")) }

test "a statement's rows shrink between their secrets" {
  rows = invoices()
  spans = statement(rows)
  expect spans.sum(span => span.bytes.size) == 116_780
  expect checked(spans).size <= 45_000
}

test "a report compares the gzip with that of the same bytes as one public span" {
  rows = invoices()
  spans = statement(rows)
  labeled = checked(spans).size
  unrestricted = checked([public(joined(spans))]).size

  report = hush.measure_gzip(spans)
  expect report
    == hush.Report { page_size: 116_780, packed_size: labeled, unrestricted_size: unrestricted }
  expect report.given_up() == labeled - unrestricted
}

test "a run of one letter shrinks a hundredfold" {
  label = each(Label.public, Label.visitor)
  expect checked([Span { label, bytes: "a".repeat(1_000_000) }]).size <= 10_000
}

test "a visitor's hex digits shrink by their own statistics" {
  expect checked([visitor(codec.hex(noise(1000)))]).size <= 1300
}

const notice = "Your card ending in the digits below was used abroad. "

// How many bytes the second visitor saves by quoting the public text.
fn saved_by_quoting(quote: Str, letters: Size) -> Int {
  first = "x".repeat(letters)
  before: List<Span> = [public(quote), visitor(first), public("<hr>")]
  checked(before + [visitor(noise(quote.size))]).size - checked(before + [visitor(quote)]).size
}

test "one visitor's length doesn't show whether another quotes the public text" {
  quote = each(notice, notice.repeat(3))
  letters = each(1, 2, 3, 100, 1000, 32_000, 33_000, 70_000)
  expect saved_by_quoting(quote, letters) == saved_by_quoting(quote, 0)
}

test "visitor spans that touch stay apart" {
  text = noise(500)
  expect checked([visitor(text), visitor(text)]).size > 2 * text.size
}

test "noise that repeats further back than gzip can copy hardly grows" {
  expect checked([public(noise(40_000) + noise(40_000))]).size <= 80_113
}

test "a copy reaches back 32,768 bytes and no further, through spans of any label" {
  phrase = "Your monthly statement is ready to download"
  distance = each(32_767, 32_768, 32_769, 65_536, 70_000)
  between = Span { label: each(Label.all), bytes: "-".repeat(distance - phrase.size) }
  page =
    gzip_reader.read(checked([public(phrase), between, public(phrase)])) else panic("it's read")
  expect (page.origins[distance + 20] == :copied(20)) == (distance <= 32_768)
}

test "a copy of each length reads back" {
  bytes = noise(300)
  for size in 0..bytes.size {
    expect checked([public(bytes), secret("42"), public(bytes[..size])]).size
      <= checked([public(bytes), secret("42")]).size + 10
  }
}

test "public text never copies a hole, even if it has the bytes that stand for one" {
  filler = List.filled(each(1, 4, 20, 300), each(u8(0), u8(0xff)))
  hole = Span { label: each(Label.secret, Label.visitor), bytes: filler }
  spans = [public("<td class=a>"), hole, public("</td></tr>")]
  expect checked(spans + [public(joined(spans))]) succeeds
}

test "a help page comes within 15% of ordinary gzip" {
  page = pages.make(:help, each(2000, 20_000, 100_000), 1)
  expect 100 * checked(page.spans()).size <= 115 * gzip.compress(page.bytes).size
}

test "a long text that comes again out of reach still comes within 15% of ordinary gzip" {
  text = pages.make(:help, 40_000, 1).bytes
  expect 100 * checked([public(text + text)]).size <= 115 * gzip.compress(text + text).size
}

test "a list of help links with a token after every 20th meets the target" {
  links = List.filled_by(400, k => help_pages.link("{k}"))
  var spans = List<Span>()
  for k, link in links {
    spans.push(public(link))
    if k % 20 == 19 { spans.push(secret(help_pages.token)) }
  }

  // The gzip command makes 1,258 bytes of it.
  expect spans.sum(span => span.bytes.size) == 42_130
  expect 115 * 1258 / 100 + help_pages.allowance(spans) == 2686
  expect checked(spans).size == 2212
}

test "every page's gzip keeps the rules" (drawn: List<OwnedSpan>) {
  expect checked(spans_of(drawn)) succeeds
}

fn plain_body(spans: [Span]) -> Body { Body { bytes: joined(spans), is_gzip: false } }

fn gzip_body(spans: [Span]) -> Body { Body { bytes: hush.pack_gzip(spans), is_gzip: true } }

test "a statement goes as gzip, if the browser accepts that" {
  rows = invoices()
  spans = statement(rows)
  expect body_for(spans, accepts_gzip: true) == gzip_body(spans)
  expect gzip_body(spans).bytes.size == 34_854
  expect body_for(spans, accepts_gzip: false) == plain_body(spans)
  expect plain_body(spans).bytes.size == 116_780
}

test "every page goes plain to a browser that doesn't accept gzip" (drawn: List<OwnedSpan>) {
  spans = spans_of(drawn)
  expect body_for(spans, accepts_gzip: false) == plain_body(spans)
}

fn expect_plain(spans: [Span], page_size: Size, gzip_size: Size) {
  expect body_for(spans, accepts_gzip: true) == plain_body(spans)
  expect plain_body(spans).bytes.size == page_size and gzip_body(spans).bytes.size == gzip_size
}

test "a page that gzip makes longer goes plain" {
  expect_plain(search_page("9f3a61c2e07b"), page_size: 86, gzip_size: 119)
  expect_plain([], page_size: 0, gzip_size: 20)

  memos = List.filled_by(10_000, i => "Invoice {i}")
  list = memos.flat_map(memo => [visitor(memo), public("\n")])
  expect_plain(list, page_size: 128_890, gzip_size: 188_910)

  zeros = List.filled(200_000, u8(0))
  expect_plain(
    [public("<p>"), secret(zeros), public("</p>")],
    page_size: 200_007,
    gzip_size: 200_049,
  )
}

test "a tie goes plain, and a page that gzip makes one byte shorter goes as gzip" {
  letters = "a".repeat(25)
  expect_plain([public(letters[..24])], page_size: 24, gzip_size: 24)
  expect body_for([public(letters)], accepts_gzip: true) == gzip_body([public(letters)])
  expect gzip_body([public(letters)]).bytes.size == 24
}

test "the choice turns at the tie beside a secret that's written in pieces" {
  zeros = List.filled(each(65_535, 65_536, 131_071), u8(0))
  letters = "a".repeat(60)
  var ties = 0
  for size in 0..letters.size {
    spans = [public(letters[..size]), secret(zeros)]
    expect gzip_rules.check_body(spans) succeeds
    if hush.pack_gzip(spans).size == size + zeros.size { ties += 1 }
  }

  expect ties > 0
}

test "a page's only visitor span goes whichever way is shorter, however long it is" {
  (random_bytes, letters) = (noise(500), "a".repeat(500))
  loose = [secret("42"), visitor(random_bytes)]
  tight = [secret("42"), visitor(letters)]
  expect body_for(loose, accepts_gzip: true) == plain_body(loose)
  expect body_for(tight, accepts_gzip: true) == gzip_body(tight)
}

test "a page with two visitor spans never goes plain once either has more than 140 bytes" {
  size = each(99, 100, 140, 141)
  bytes = noise(size)
  var spans: List<Span> = [visitor(each("", "rent"))]
  spans.insert(each(0, 1), visitor(bytes))
  expect gzip_body(spans).bytes.size > plain_body(spans).bytes.size
  expect body_for(spans, accepts_gzip: true)
    == if size <= 140 { plain_body(spans) } else { gzip_body(spans) }
}

test "tipping a page from plain to gzip shows nothing of another visitor's text" {
  size = each(20, 99, 100, 101, 140, 141, 500)
  letters = "x".repeat(each(100, 140, 141, 5000))
  attack = each(noise(50), noise(500), copy letters.bytes)
  expect added_by([visitor("a".repeat(size)), visitor(attack)], 1, body_size)
    == added_by([visitor(noise(size)), visitor(attack)], 1, body_size)
}

test "every page's body keeps the rules" (drawn: List<OwnedSpan>) {
  expect gzip_rules.check_body(spans_of(drawn)) succeeds
}

// A list of 10,000 memos, all short but for the first.
fn memo_list(first: Span, memos: [Text]) -> List<Span> {
  [first, public("\n")] + memos[1..].flat_map(memo => [visitor(memo), public("\n")])
}

fn short_memos() -> List<Text> { List.filled_by(10_000, i => "Invoice {i}") }

test "one memo of up to 140 bytes doesn't make a list go as a longer gzip" {
  (size, page_size) = each((100, 128_981), (140, 129_021))
  (letters, memos) = ("x".repeat(size), short_memos())
  spans = memo_list(visitor(letters), memos)
  expect not body_for(spans, accepts_gzip: true).is_gzip
  expect body_for(spans, accepts_gzip: true) == plain_body(spans)
  expect plain_body(spans).bytes.size == page_size
}

test "a span of 141 bytes makes that list go as gzip, unless it's a secret" {
  (letters, memos) = ("x".repeat(141), short_memos())
  spans = memo_list(visitor(letters), memos)
  expect body_for(spans, accepts_gzip: true) == gzip_body(spans)
  expect gzip_body(spans).bytes.size == 188_910

  relabeled = memo_list(secret(letters), memos)
  expect body_for(relabeled, accepts_gzip: true) == plain_body(relabeled)
  expect plain_body(relabeled).bytes.size == 129_022
}

test "a short page that repeats a long query goes plain" {
  query = english(10_000)
  spans = [
    public("<h1>No results for "),
    visitor(query),
    public(`</h1><input value="`),
    visitor(query),
    public(`">`),
  ]

  expect not body_for(spans, accepts_gzip: true).is_gzip
  expect body_for(spans, accepts_gzip: true) == plain_body(spans)
  expect plain_body(spans).bytes.size == 268
}

test "a page of nothing but 100-byte memos goes plain" {
  texts = List.filled_by(1000, i => english(10_000 + i))
  spans = texts.map(text => visitor(text[..100]))
  expect not body_for(spans, accepts_gzip: true).is_gzip
  expect body_for(spans, accepts_gzip: true) == plain_body(spans)
  expect plain_body(spans).bytes.size == 100_000
}

test "a lone visitor span of 140 bytes isn't compressed, and goes plain" {
  expect_plain([visitor("x".repeat(140))], page_size: 140, gzip_size: 165)
}

test "a lone visitor span of 141 bytes still shrinks" {
  letters = "x".repeat(141)
  expect body_for([visitor(letters)], accepts_gzip: true) == gzip_body([visitor(letters)])
  expect checked([visitor(letters)]).size == 34
}

test "what a long visitor span adds doesn't depend on whether another's text compresses" {
  size = each(99, 100, 140, 141)
  letters = "a".repeat(5000)
  expect added_by([visitor("x".repeat(size)), public("<hr>"), visitor(letters)], 2, body_size)
    == added_by([visitor(noise(size)), public("<hr>"), visitor(letters)], 2, body_size)
}

type MemoSize = Int where 0 <= it <= 140

test "a page of memos goes whichever way is shorter" (rows: List<(MemoSize, Bool, Text)>) {
  (letters, random_bytes) = ("x".repeat(140), noise(140))
  spans = rows.flat_map(row => [
    visitor(if row.1 { letters.bytes[..row.0] } else { random_bytes[..row.0] }),
    public(row.2),
  ])

  expect body_for(spans, accepts_gzip: true).bytes.size
    == min(checked(spans).size, plain_body(spans).bytes.size)
}

test "a statement of long memos still shrinks, in both formats" {
  (rows, page_size, max_gzip_size, packed_size) = each(
    (rows_of(english), 219_890, 140_000, 85_963),
    (rows_of(russian), 227_890, 150_000, 113_829),
  )

  spans = statement(rows)
  expect plain_body(spans).bytes.size == page_size
  expect body_for(spans, accepts_gzip: true) == gzip_body(spans)
  expect checked(spans).size <= max_gzip_size
  expect hush.pack(spans).size == packed_size
}
