# hush
hush compresses a web page without giving away the secrets in it. When a page holds both a secret and
text that an attacker chose, ordinary compression makes it shorter whenever the two match, so its
length gives the secret away even through TLS. That's the BREACH attack. With hush you label each span
of the page. The template still shrinks, and the length says nothing about what's in a secret.

## Sending a page to a browser
hush is a Stet package. To try it, make a program and add hush to it.

```sh
stet new first tool empty
cd first
stet add PATH/TO/hush bank/hush
```

Put this in src/main.stet, and run it with `stet run`. It labels a page, and asks `body_for` what to
send.

```stet
import markup
import bank/hush

fn main() {
  token = "9f3a61c2e07b"
  typed = "token=9f3a"
  query: Html = "{typed}"  // This escapes it, which hush doesn't do.
  rows = "<tr><td>Nothing to show</td></tr>".repeat(20)
  spans = [
    hush.public(`<a href="/sign-out?token=`),
    hush.secret(token),
    hush.public(`">Sign out</a><p>No payments match `),
    hush.visitor(query.text()),
    hush.public("</p><table>"),
    hush.public(rows),
    hush.public("</table>"),
  ]

  // A server sets `accepts_gzip` from the request's Accept-Encoding. It then sends these headers,
  // and `body.bytes` as the response's body.
  body = hush.body_for(spans, accepts_gzip: true)
  Console.print("Content-Type: text/html; charset=utf-8")
  if body.is_gzip { Console.print("Content-Encoding: gzip") }
  Console.print("Content-Length: {body.bytes.size}")
  Console.print("Cache-Control: no-transform")
  Console.print("Vary: Accept-Encoding")
}
```

The page has 761 bytes, and the program prints this.

```text
Content-Type: text/html; charset=utf-8
Content-Encoding: gzip
Content-Length: 168
Cache-Control: no-transform
Vary: Accept-Encoding
```

Call `body_for` on every page. Its body is either standard gzip or *plain*, which is the spans joined,
and the same arguments always give the same answer. Leave out `Content-Encoding` for a plain body, and
send the other headers with both kinds. Use the page's own `Content-Type`, and add `no-transform` to
whatever else your `Cache-Control` says, such as `no-store`.

### Choosing a label
hush protects only what's labeled rightly.

| Label | What it's for | What hush does with it |
|-|-|-|
| `public` | Use it for the template, and anything else that the whole world may know. | It's compressed, and copies only from other public text. |
| `visitor` | Use it for what an attacker could have chosen, such as a query from a link. **Visitor text isn't kept private.** | Each span is kept apart from the secrets and the other visitor spans, and shares no statistics with them. |
| `secret` | Use it for anything private: tokens, balances, account numbers, and private memos, messages and searches. | It's written as plain bytes. |

**Text that's private is a secret, whoever wrote it.** The length shows how well a visitor span
compresses, and so can tell what it says. Beside the public text `Your card was declined`, `pack`
makes 24 bytes of a visitor span with those words, and 29 of `Your card was accepted`. As secrets they
pack to the same length. Never put a secret in the same visitor span as an attacker's text.

**The choice of public text shows too.** If a template writes "overdrawn" for some balances, that word
is a secret.

### Pad each secret
A secret's length shows, and hush pads nothing. **An unpadded balance tells how large it is.** To hide
a length, pad each secret by itself, after escaping it, to a number of bytes that every value of that
field fits in once it's escaped.

```stet
import markup
import bank/hush

data TooLong {}

fn padded(text: Str, size: Size) -> Text {
  escaped: Html = "{text}"
  room = Size.of(size - escaped.text().size) else fail TooLong {}
  escaped.text() + " ".repeat(room)
}

fn main() {
  payee = padded("Smith & Co", 64)
  balance = padded("9.50", 16)
  spans = [
    hush.public("<td>"),
    hush.secret(payee),
    hush.public("</td><td>"),
    hush.secret(balance),
    hush.public("</td>"),
  ]

  body = hush.body_for(spans, accepts_gzip: true)
  Console.print("{body.bytes.size} bytes, whatever the payee and the balance are")
}
```

- **Pad each one, and not the page.** Gzip counts distances through the whole page, so each span's
  length may show even if the page's is fixed. Take a page with the balances `12409.50` and `9.50`,
  and a visitor span of 32,695 letters between them. Swapping them leaves the page as long as it was,
  but takes its gzip from 206 bytes to 179.
- **Escape first.** As HTML, the secret `Smith & Co` packs 4 bytes longer than `Smith + Co`.
- **Count bytes, and keep the padding inside the secret's span.** Stet's `pad_start` and `pad_end`
  count characters, so `é` would still be longer than `e`.

### What else can give a secret away
- **Nothing here is encrypted,** so send every page over TLS.
- **Compressing a page again undoes the protection,** since the secrets are in it as they were. That's
  true of a gzip, a plain body and hush's own format. A proxy knows nothing of the labels, which is
  why the response needs `Cache-Control: no-transform`. Check that your own server and any CDN obey it.
- **A gzip's checksum depends on the secrets.** Someone who has it and the rest of the page can test
  guesses at a secret, or work out a short one. So don't log it, or use it as an ETag.
- **A report from `measure` or `measure_gzip` has just the length that leaks,** as its unrestricted
  size. Measure sample pages, or guard a report as you would the page's secrets.
- **Timing isn't promised to hide anything.** `pack` takes slightly longer when one visitor span
  guesses how the next begins. Secrets are only copied, and never compared with anything. But gzip's
  checksum also reads them, and isn't promised to take the same time whatever they say.

### When a page goes plain
A page goes plain in just these two cases.
1. The browser doesn't accept gzip.
2. The gzip is as long as the page or longer, not counting headers, and the page has either just one
   visitor span or none of more than 140 bytes.

That counts the bytes that you pass, so a memo of 140 that grows when it's escaped is over the limit.

A page with several visitor spans, even empty ones, goes as gzip whenever the browser accepts it and
one of them has more than 140 bytes, even if the gzip is longer. How well that span compresses shows
in the gzip's length, and not in the plain page's. If the shorter were sent, an attacker could pad a
span of their own until the page tipped from one to the other, and what their span added would depend
on the other's text.

**Labeling that span a secret gets the saving back,** as long as no other is that long. A list of
10,000 short memos and one of 141 bytes goes as 188,910 bytes of gzip. With that one a secret, it
goes plain, as 129,022.

### What's in the gzip
It's one gzip member (RFC 1952) with no name, comment or time. Public text copies from the public text
before it, up to 32,768 bytes back, counting every label. A visitor span copies only from itself, and
is written as plain bytes if it has 140 or fewer. Visitor text isn't kept private here either.

## Sending a page to another program
If the receiver can call hush too, `pack` writes hush's own format, which FORMAT.md describes. It's
faster than gzip, and about half the size for a page of many short secrets. All the public text is
joined and compressed as one, and each visitor span copies from that and from itself. Visitor text
isn't kept private in this format either.

```stet
import bank/hush

fn main() {
  packed = hush.pack([hush.public("<p>Your code is "), hush.secret("482913"), hush.public("</p>")])
  page = hush.unpack(packed, max_size: 1 << 20)
  Console.print(page.utf8_lossy())
}
```

- **Pass `max_size` if you don't trust the sender.** Without it there's no limit, and a small input
  can ask for a page that uses up your memory.
- **Limit the input's size too.** Forged input is slow to unpack even within `max_size`, and 1 MB of
  it took 0.3 to 0.5 s.
- **The format has no checksum,** so damage that still fits the format can give a different page.

## All the calls
| Call | What it does |
|-|-|
| `body_for(spans, accepts_gzip)` | It returns what to send a browser: `bytes`, and `is_gzip`, which is false if they're the plain page. |
| `pack_gzip(spans)` | It returns the page as standard gzip, even if that's longer. The same spans always give the same bytes. |
| `pack(spans)` | It returns the page in hush's own format, which only `unpack` reads. |
| `unpack(packed, max_size)` | It returns the page, or fails with `:truncated`, `:corrupt`, `:unknown_version` or `:too_large`. It doesn't read gzip. |
| `measure(spans)` | It returns a report on `pack`, with `page_size`, `packed_size`, `unrestricted_size` and `given_up()`, the bytes that the labels cost. |
| `measure_gzip(spans)` | It returns the same report on `pack_gzip`. |

demo/main.stet packs a bank's search page, and then runs the attack with labels and without. Build it
with `stet build demo/main.stet -o tmp/demo`, and run tmp/demo.

## What's proved
All of this is proved of the code that you import, for pages of any size that fits in memory. Visitor
text isn't kept private: where visitor spans "stand alone" below, each one's text can still show in
the length.

**`pack`, `pack_gzip` and `body_for` always return,** whatever is in the spans. They can't crash or
loop forever.

### Of `body_for`
- **A plain body is exactly the page, and a gzip body is exactly `pack_gzip`'s.**
- **A page goes plain in just [the two cases above](#when-a-page-goes-plain),** so a browser that
  accepts gzip is never sent a longer body than the gzip.
- **If no visitor span has more than 140 bytes, the body is never longer than the page.** It's plain
  whenever the gzip is no shorter.
- **Nothing is compressed for a browser that doesn't accept gzip.**
- **Replacing a secret** with any other of the same length changes neither the kind of body nor its
  length.
- **Visitor spans stand alone,** just as they do [in a gzip](#of-gzip). And on a page with several,
  their lengths can decide whether it goes plain, but what they say can't.

Those are the claims of `body_for` in hush.stet, and the `pub proof` functions in proofs/body.stet.

### Of gzip
It isn't proved that a gzip is valid or reads back as the page, or where its copies read from. That's
only tested, and the same goes for a gzip that `body_for` returns. These four things are proved.
- **A secret changes only its own bytes and the checksum's four.** It's written as it is, and
  replacing it with any other of the same length never changes the gzip's length.
- **Visitor spans stand alone.** If you replace one, with text of any length, the change in the gzip's
  length doesn't depend on what the secrets or the other visitor spans say. It may depend on how long
  they are.
- **No gzip is larger than its page** by more than 25 bytes, plus 8 for each span, plus 1 for each
  1,000 bytes of the page.
- **A gzip always starts with the same header, and ends with the page's checksum and size.**

Those are the claims of `pack_gzip`, and the `pub proof` functions in proofs/gzip.stet.

### Of hush's own format
- **Every page unpacks exactly,** if it's within `max_size`.
- **A secret changes only its own bytes.** Secrets are written as they are. Replacing them with any
  others of the same lengths changes neither the packed length nor any other byte.
- **No copy reads from or runs into a secret.** Visitor text copies only from public text or its own
  span, and public text only from public text.
- **Visitor spans stand alone.** If you replace one, the change in the packed length depends only on
  its old text, its new text and the public text.
- **`unpack` refuses input that breaks the format.**
- **Damaged input can't crash `unpack`,** make it loop forever, or get a page past `max_size`.

Those are the claims of `pack` and `unpack` in hush.stet, and the `pub proof` functions in
proofs/isolation.stet and proofs/round_trip.stet.

### Where the proofs stop
- They assume that memory doesn't run out.
- `pack`, `pack_gzip` and `body_for` stop with a panic if the spans' sizes add up to more than 2^56
  bytes, which takes many spans that share the same memory. `stet review --guards` lists many other
  checks that are made at run time, but it's proved that those calls and `unpack` never fail one.
- They say nothing of how long a call takes, or of what its timing reveals.
- They're about the source code, and trust the compiler and Stet's own libraries.
- To the proofs, hush's own format is whatever a slow reader accepts, and nothing proves that this is
  what FORMAT.md describes. That reader is in proofs/format.stet and codec/proofs/format.stet, and
  shares the built-in code's words with the codec.

## What's only tested
- `pack` and `unpack` give the same bytes, pages and failures as the slower version in checks/untuned.
  That's tried on a bank's pages, on generated ones of up to 600 KB, and on damaged copies.
- The packed bytes are as FORMAT.md describes, and an older packed page still unpacks. A second
  reader, written from FORMAT.md, traces each copied byte to its source. Its pages include some with
  several blocks, copies from as far back as `pack` reaches, and thousands of spans.
- A page that's cut short is refused, and each refusal has the right failure.
- Pages shrink. The proofs would also hold for a `pack` that compressed nothing.
- `measure` and `measure_gzip` return, and a report's numbers are right.
- A gzip reader gets back exactly the page. That's tried with zlib, the `gzip` command, Stet's gzip
  and a strict reader of the tests' own, on a bank's pages and generated ones of up to 600 KB, and
  with Stet's gzip on pages of 8 MB. No test runs a browser.
- In a gzip, no copy reads from or runs into a secret, public text copies only from public text, and
  visitor text only from its own span. The strict reader traces each byte to its source.
- Gzips shrink, and a help page meets [its size target](#a-help-pages-size). That's tried against the
  `gzip` command on prose, styles, lists, tables and repeated text of up to 400 KB, with a span as
  often as every 10 bytes, or none. All meet it but two, which it doesn't cover. The benchmarks' help
  pages also come within a flat 15% of ordinary gzip.
- A statement meets [its speed target](#a-statements-speed). That's timed on over 40 statements, with
  memos in three alphabets and amounts that differ. Other speeds are only measured.
- The optimized builds with AVX-512 and without it both give the slower version's answers, and unpack
  pages of 8 MB. The test of the first is skipped on a processor that lacks AVX-512. No test runs the
  version for processors without AVX2.

## Speed and size
hush runs on one core, and keeps nothing between calls.

**Pass a whole field as one span.** In gzip, each secret or visitor span costs about five bytes, and
the public text after it starts a new block, so text that's cut into one-byte visitor spans grows
sixfold. In hush's own format each costs at least a byte, so such text doubles in size, and takes 9 to
15 times as long as unrestricted packing.

### hush's own format
bench/load.stet packs and unpacks a bank's day of made-up pages: 20,000 of them, 1.2 GB in all. That
takes about 7.5 s to pack and 2.4 s to unpack, and the whole program peaks at 3.3 MB. Without
AVX-512, packing takes up to a third longer.

These are from bench/main.stet, on made-up pages of 20 KB. "Unrestricted" is the same compressor
with the whole page labeled public. The made-up memos and messages are visitor text, in order to time
that label. It wouldn't keep real ones private.

| Page | Packed | Unrestricted | Time to pack | Unrestricted | Time to unpack |
|-|-:|-:|-:|-:|-:|
| A statement, with a memo and three secrets in each row | 3,780 B | 2,783 B | 57 µs | 67 µs | 15 µs |
| An inbox, nearly all visitor text | 7,877 B | 6,119 B | 95 µs | 91 µs | 31 µs |
| A help page, nearly all public | 6,543 B | 6,534 B | 100 µs | 99 µs | 33 µs |

At 500 KB, the inbox takes up to 1.3 times as long as unrestricted packing, the statement two thirds
as long, and the help page the same. The statement and the inbox are then 73% and 56% larger than
unrestricted. On the same pages Stet's gzip is 1.2 to 1.6 times as fast as unrestricted packing, and
4 to 10% smaller. bench/unusual.stet times tiny pages, noise, runs and huge spans.

### Gzip beside that format
These are from bench/gzip_pages.stet, timed on a busier machine than those above. "All public" is
`pack_gzip` with the whole page labeled public. "Ordinary gzip" is Stet's, at its default level.
Neither of those keeps a secret.

| Page | `pack_gzip` | All public | `pack` | Ordinary gzip |
|-|-:|-:|-:|-:|
| A statement of 20,122 B | 7,066 B, 99 µs | 2,697 B, 103 µs | 3,780 B, 66 µs | 2,519 B, 77 µs |
| An inbox of 20,286 B | 8,467 B, 313 µs | 6,022 B, 272 µs | 7,877 B, 116 µs | 5,902 B, 104 µs |
| A help page of 21,200 B | 6,622 B, 331 µs | 6,416 B, 315 µs | 6,543 B, 130 µs | 6,268 B, 117 µs |
| A statement of 500,178 B | 168,743 B, 2.6 ms | 48,721 B, 3.3 ms | 85,773 B, 2.0 ms | 44,972 B, 1.9 ms |
| An inbox of 500,122 B | 207,599 B, 8.5 ms | 126,865 B, 9.0 ms | 205,131 B, 4.7 ms | 124,608 B, 3.1 ms |
| A help page of 500,399 B | 142,214 B, 10.2 ms | 133,470 B, 9.8 ms | 138,057 B, 3.9 ms | 130,913 B, 3.2 ms |

bench/bodies.stet times `body_for`. It takes about as long as `pack_gzip`, or less if the page goes
plain. For a browser that doesn't accept gzip, a page of 20 KB takes a few µs at most.

### A help page's size
A help page has a tested target, however close its spans are. Its gzip may be 15% larger than the
`gzip` command's, at the default level and with no name, plus, for each secret or visitor span, its
own length and 50 bytes. Stet's gzip makes some lists and tables smaller than that command does, and
isn't the measure.

The target doesn't cover a page that only repeats itself, with hardly a span. Each 32 KB starts a
block that describes its own code, so 400 KB of one line takes 1,774 bytes, where the target would
allow 1,697.

### A statement's speed
A statement whose memos have up to 140 bytes, in any language, should take at most twice as long as
all public, for its gzip and for its body. These are from bench/memos.stet. Each page has 1,000 memos
as visitor text, and each number is how many times as long it takes as all public in the same format.

| Page | `pack_gzip` | `body_for` | `pack` |
|-|-:|-:|-:|
| A statement of 114-byte English memos | 0.7 | 0.7 | 1.0 |
| A statement of 122-byte Russian memos | 0.7 | 0.7 | 3.5 |
| A statement of 141-byte memos | 5.8 | 5.8 | 1.4 |
| Nothing but 100-byte spans | 0.3 | 0.2 | 2.8 |
| Nothing but 141-byte spans | 9.2 | 9.2 | 3.5 |

Two limits have no target.
- **Many spans of over 140 bytes that are alike** take about six times as long in a statement's gzip,
  and nine times with nothing between them. Each is compressed by itself.
- **Similar memos that aren't English** take about four times as long in hush's own format.

The target doesn't cover a statement whose few rows repeat exactly, amounts and all. Its gzip takes 2
to 6 times as long as all public. That's still only 0.2 to 0.5 ms for 1,000 rows, like other
statements, but all public is much faster on it.
