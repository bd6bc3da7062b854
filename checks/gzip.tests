// Checks `pack_gzip` and `measure_gzip` from outside the package.

import codec
import gzip
import hush { Label, Span, public, secret, visitor }
import ../bench/pages
import ../bench/span_lists { OwnedSpan, joined, spans_of }
import ../bench/statements { statement }
import ./support/gzip_reader
import ./support/gzip_rules { checked }
import ./support/help_pages
import ./support/samples { invoices, noise, search_page }

test "every page's gzip keeps the rules" (drawn: List<OwnedSpan>) {
  expect checked(spans_of(drawn)) succeeds
}

// A gzip reads back as its page.

test "no spans, or empty ones, read as an empty page" {
  expect checked([]).size <= 25
  expect checked([Span { label: each(Label.all), bytes: "" }]) succeeds
  expect checked([public(""), visitor(""), secret("")]) succeeds
}

test "noise of any label reads back at the edges of a block" {
  size = each(32_768, 65_535) + each(-1, 0, 1)
  expect checked([Span { label: each(Label.all), bytes: noise(size) }]) succeeds
}

test "a copy of each length reads back" {
  bytes = noise(300)
  for size in 0..bytes.size {
    expect checked([public(bytes), secret("42"), public(bytes[..size])]).size
      <= checked([public(bytes), secret("42")]).size + 10
  }
}

test "a copy reaches back 32,768 bytes and no further, through spans of any label" {
  phrase = "Your monthly statement is ready to download"
  distance = each(32_767, 32_768, 32_769, 65_536, 70_000)
  between = Span { label: each(Label.all), bytes: "-".repeat(distance - phrase.size) }
  page =
    gzip_reader.read(checked([public(phrase), between, public(phrase)])) else panic("it's read")
  expect (page.origins[distance + 20] == :copied(20)) == (distance <= 32_768)
}

// A secret is written as it is, and nothing else depends on what it says.

test "a secret's gzip, byte for byte, which unpack doesn't read" {
  gzipped = checked([secret("42")])
  expect codec.hex(gzipped)
    == "1f8b08000000000000ff" + "000200fdff3432" + "0300" + "88b0243202000000"
  expect hush.unpack(gzipped) fails :unknown_version(31)
}

test "another secret changes only its own bytes and the checksum" {
  gzipped = checked(search_page("9f3a61c2e07b"))
  expect gzipped.starts_with([0x1f, 0x8b, 8, 0, 0, 0, 0, 0]) and gzipped.ends_with([0x56, 0, 0, 0])
  at = gzipped.find_bytes("9f3a61c2e07b") else panic("the secret isn't there as it was")

  token = each(copy "token=9f3a61".bytes, List.filled(12, u8(0xff)))
  other = checked(search_page(token))
  end = gzipped.size
  expect other == concat([
    gzipped[..at],
    token,
    gzipped[at + 12..end - 8],
    other[end - 8..end - 4],
    gzipped[end - 4..],
  ])
}

test "a long secret is as long whether it's zeros or noise" {
  size = checked([public("<p>"), secret(List.filled(200_000, u8(0))), public("</p>")]).size
  expect 200_000 < size <= 200_256
  expect checked([public("<p>"), secret(noise(200_000)), public("</p>")]).size == size
}

test "a secret of over 65,535 bytes is written in pieces" {
  expect checked([secret(noise(65_535))]).size == 65_560
  expect checked([secret(noise(65_536))]).size == 65_566
}

test "public text never copies a hole, even if it has the bytes that stand for one" {
  filler = List.filled(each(1, 4, 20, 300), each(u8(0), u8(0xff)))
  hole = Span { label: each(Label.secret, Label.visitor), bytes: filler }
  spans = [public("<td class=a>"), hole, public("</td></tr>")]
  expect checked(spans + [public(joined(spans))]) succeeds
}

// Visitor spans stay apart.

const notice = "Your card ending in the digits below was used abroad. "

// How many bytes the second visitor saves by quoting the public text.
fn saved_by_quoting(quote: Str, letters: Size) -> Int {
  first = "x".repeat(letters)
  before: List<Span> = [public(quote), visitor(first), public("<hr>")]
  checked(before + [visitor(noise(quote.size))]).size - checked(before + [visitor(quote)]).size
}

test "one visitor's length doesn't show whether another quotes the public text" {
  quote = each(notice, notice.repeat(3))
  letters = each(1, 2, 3, 100, 1000, 32_000, 33_000, 70_000)
  expect saved_by_quoting(quote, letters) == saved_by_quoting(quote, 0)
}

test "visitor spans that touch stay apart" {
  text = noise(500)
  expect checked([visitor(text), visitor(text)]).size > 2 * text.size
}

// Pages shrink, and a help page meets its target.

test "a statement's rows shrink between their secrets" {
  rows = invoices()
  spans = statement(rows)
  expect spans.sum(span => span.bytes.size) == 116_780
  expect checked(spans).size <= 45_000
}

test "a run of one letter shrinks a hundredfold" {
  label = each(Label.public, Label.visitor)
  expect checked([Span { label, bytes: "a".repeat(1_000_000) }]).size <= 10_000
}

test "a visitor's hex digits shrink by their own statistics" {
  expect checked([visitor(codec.hex(noise(1000)))]).size <= 1300
}

test "noise that repeats further back than gzip can copy hardly grows" {
  expect checked([public(noise(40_000) + noise(40_000))]).size <= 80_113
}

test "a help page comes within 15% of ordinary gzip" {
  page = pages.make(:help, each(2000, 20_000, 100_000), 1)
  expect 100 * checked(page.spans()).size <= 115 * gzip.compress(page.bytes).size
}

test "a long text that comes again out of reach still comes within 15% of ordinary gzip" {
  text = pages.make(:help, 40_000, 1).bytes
  expect 100 * checked([public(text + text)]).size <= 115 * gzip.compress(text + text).size
}

test "a list of help links with a token after every 20th meets the target" {
  links = List.filled_by(400, k => help_pages.link("{k}"))
  var spans = List<Span>()
  for k, link in links {
    spans.push(public(link))
    if k % 20 == 19 { spans.push(secret(help_pages.token)) }
  }

  // The gzip command makes 1,258 bytes of it.
  expect spans.sum(span => span.bytes.size) == 42_130
  expect 115 * 1258 / 100 + help_pages.allowance(spans) == 2686
  expect checked(spans).size == 2212
}

// A report says what the labels cost.

test "a report compares the gzip with that of the same bytes as one public span" {
  rows = invoices()
  spans = statement(rows)
  labeled = checked(spans).size
  unrestricted = checked([public(joined(spans))]).size

  report = hush.measure_gzip(spans)
  expect report
    == hush.Report { page_size: 116_780, packed_size: labeled, unrestricted_size: unrestricted }
  expect report.given_up() == labeled - unrestricted
}
