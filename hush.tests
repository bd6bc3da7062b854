import codec
import ./bench/span_lists { OwnedSpan, spans_of }

test "the format, worked by hand" {
  packed = pack([public("<"), public("p>"), secret("42"), public("!"), visitor("?")])
  expect packed == [1, 3, 2, '4', '2', 4, 7, 2, 8, '<', 'p', '>', '!', 2, '?']
  expect unpack(packed) == "<p>42!?".bytes
  expect pack([]) == [1, 0, 0, 0]
}

test "empty spans keep their places" {
  packed = pack([public("a"), secret(""), visitor(""), public("b")])
  expect packed == [1, 1, 0, 4, 3, 0, 4, 'a', 'b', 0]
  expect unpack(packed) == "ab".bytes
}

test "public spans that touch count as one, in both formats" {
  cells = "<td>0</td>".repeat(100)
  single_bytes = List.filled_by(1000, i => public(cells.bytes[i..=i]))
  expect pack(single_bytes) == pack([public(cells)])
  expect pack_gzip(single_bytes) == pack_gzip([public(cells)])
}

// The template has its own code, and the visitor span has the built-in one. A change to either
// would still make a round trip, but would garble the pages that were packed before it.
test "a page that was packed by version 1 still unpacks" {
  hex = "010504342e383006db0400db049f7544433344330007f7227b86fdff25f79678cbf77d7ef5fdbccf"
    + "efbf548da1f69c69b682d5c8b90cc65c2c673cb8a860b373bd99644e5d322ac7900aa6cebdac8517"
    + "e5c40bd7d0d010dd577b319a2eaf7a604cedf22a63722b52c9c0f441a3b0dc30dddd4715cc2e5c75"
    + "c6427749ca920b848e98a97167014736515a380a0e17c294607162756762f30006bd0ceffc9a"
  digits = "31415926535897932384626433832795028841971693993751058209749445923078164062862089"
    + "98628034825342117067982148086513282306647093844609550582231725359408128481117450"
    + "28410270193852110555964462294895493038196"
  page = "<td>0</td>".repeat(9) + "0123456789{digits}4.80Rent & bills, JANUARY <td>0</td> é"
  expect unpack(codec.from_hex(hex) else panic("it's hex")) == page.bytes
}

test "every page unpacks exactly" (drawn: List<OwnedSpan>) {
  spans = spans_of(drawn)
  expect unpack(pack(spans)) == span_lists.joined(spans)
}

test "a span of any label unpacks at the edges of a block" {
  size = each(blocks.block_size - 1, blocks.block_size, blocks.block_size + 1)
  bytes = List.filled_by(size, i => u8(i % 251))
  expect unpack(pack([Span { label: each(Label.all), bytes }])) == bytes
}

test "a long visitor span unpacks between short ones" {
  phrase = "Your monthly statement is ready to download"
  size = each(batch_size - 1, batch_size, blocks.block_size + 20)
  long = List.filled_by(size, i => u8(i % 251)) + each("", phrase).bytes
  spans = [public(each("", phrase)), visitor(phrase), visitor(long), visitor(phrase)]
  expect unpack(pack(spans)) == span_lists.joined(spans)
}

test "visitor text copies from public text on either side of it" {
  phrase = "Your monthly statement is ready to download"
  around = each(0, 1)
  var spans: List<Span> = [public(phrase)]
  spans.insert(around, visitor(phrase))
  expect pack(spans).size <= pack([public(phrase)]).size + 6
  expect unpack(pack(spans)) == phrase.repeat(2).bytes
}

fn sample() -> List<Span> {
  [
    public("<p>Results for "),
    visitor("rent, rent, rent and more rent"),
    public("</p><p>Results for account "),
    secret("12345678"),
    public("</p><table><tr><td>Date</td><td>Amount</td></tr><tr><td></td><td></td></tr>"),
    public("<tr><td></td><td></td></tr><tr><td></td><td></td></tr></table>"),
  ]
}

test "a page that's cut short anywhere is refused" {
  packed = pack(sample())
  for size in 0..packed.size { expect unpack(packed[..size]) fails :truncated }
}

test "a page is refused exactly when it's over max_size" (drawn: List<OwnedSpan>) {
  spans = spans_of(drawn)
  (packed, page) = (pack(spans), span_lists.joined(spans))
  expect unpack(packed, page.size) == page
  if not page.is_empty() { expect unpack(packed, page.size - 1) fails :too_large }
}

test "parts that don't fit together are refused" {
  expect unpack([2, 0, 0, 0]) fails :unknown_version(2)
  expect unpack([1, 0, 0, 0, 0]) fails :corrupt     // A byte is left over.
  expect unpack([1, 1, 0, 0, 0]) fails :corrupt     // A secret has no hole.
  expect unpack([1, 0, 2, 1, 0]) fails :corrupt     // A hole has no secret.
  expect unpack([1, 1, 0, 2, 3, 0]) fails :corrupt  // A hole is past the template's end.
}

test "unpack stops at the first problem" {
  // This promises a template of three bytes, and has two.
  cut_short: List<u8> = [1, 0, 0, 6, 'a', 'b']
  expect unpack(cut_short, max_size: 2) fails :too_large
  expect unpack(cut_short, max_size: 3) fails :truncated
}

test "a number may be written with more bytes than it needs" {
  expect unpack([1, 128, 0, 0, 0]).is_empty()
}

test "a secret that's longer than the secrets' part is corrupt, and not too large" {
  var flipped = pack([public("<p>"), secret("Émile")])
  flipped[2] ^= 0x80  // This is the secret's length.
  expect unpack(flipped, 1 << 20) fails :corrupt

  // This secret says that it has 2^56 bytes, and the caller has set no limit.
  expect unpack([1, 9, 128, 128, 128, 128, 128, 128, 128, 128, 1, 2, 1, 2, 'a']) fails :corrupt
}

test "a secret that runs past the secrets' part is corrupt at any limit that the page is within" (
  drawn: List<OwnedSpan>,
  last: List<u8>,
  excess: u32,
) {
  spans = spans_of(drawn) + [secret(last)]
  packed = pack(spans)
  var source = Input(packed[1..])
  size = source.number()
  var secrets = copy source.bytes(size)[..size - varint.size_of(last.size) - last.size]
  leb128.put(edit secrets, u64(last.size + 1 + excess))
  secrets.extend(last)

  var forged: List<u8> = [format_version]
  leb128.put(edit forged, u64(secrets.size))
  forged.extend(secrets + source.rest)
  expect unpack(forged, each(span_lists.joined(spans).size, system.no_limit)) fails :corrupt
}

test "a report compares the packed page with the same page unlabeled" (drawn: List<OwnedSpan>) {
  spans = spans_of(drawn)
  (report, page) = (measure(spans), span_lists.joined(spans))
  expect report.page_size == page.size
  expect report.packed_size == pack(spans).size
  expect report.unrestricted_size == pack([public(page)]).size
}

test "a secret that repeats gives up about its length, and a public page nothing" {
  token = "7c1e09b44f2a8d63e5b0"
  expect measure([public(token), public(token)]).given_up() == 0
  expect 16 <= measure([public(token), secret(token)]).given_up() <= 24
}

test "the labels can save space" {
  letters = "abcdefghijklmnopqrstuvwxyz"
  report = measure(letters.bytes.chunks(1)
    .list()
    .flat_map(letter => [public(`<tr><td class="code">`), secret(letter), public("</td></tr>\n")]))

  expect report == Report { page_size: 858, packed_size: 94, unrestricted_size: 110 }
  expect report.given_up() == -16
}

test "a failure says what's wrong" {
  expect "{UnpackError.truncated}" == "the packed page is cut short"
  expect "{UnpackError.too_large}" == "the page is larger than max_size"
  expect "{UnpackError.unknown_version(7)}" == "the packed page has an unknown format version, 7"
}
