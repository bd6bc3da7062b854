# hush
A page compressor that keeps secrets. When a page holds both a secret and text that an attacker
chose, ordinary compression makes it shorter whenever the two match, so its length gives the secret
away even through TLS (the BREACH attack). With hush you label each span of the page, and the
template still shrinks while the packed length says nothing about what's in a secret.

Add it to a program with `stet add PATH/TO/hush bank/hush`.

```stet
import bank/hush

fn main() {
  token = "9f3a61c2e07b"
  query = "token=9f3a"
  spans = [
    hush.public(`<a href="/sign-out?token=`),
    hush.secret(token),
    hush.public(`">Sign out</a><p>No payments match `),
    hush.visitor(query),
    hush.public("</p>"),
  ]

  packed = hush.pack(spans)
  page = hush.unpack(packed, max_size: 1 << 20)
  Console.print(page.utf8_lossy())
}
```

| Label | Use it for | How it's packed |
|-|-|-|
| `public` | The template, and anything else that the whole world may know | All of it is joined and compressed as one text |
| `visitor` | What an attacker could have chosen, such as a query or a payment's memo | Each span copies from public text and itself, and shares no statistics with another |
| `secret` | Tokens, balances, account numbers and private messages | As plain bytes |

| Call | What it does |
|-|-|
| `pack(spans)` | Returns the packed page. |
| `unpack(packed, max_size)` | Returns the page, or fails with `:truncated`, `:corrupt`, `:unknown_version` or `:too_large`. Without `max_size` there's no limit. |
| `measure(spans)` | Returns a report with `page_size`, `packed_size`, `unrestricted_size` and `given_up()`, the bytes that the labels cost. |

demo/main.stet packs a bank's search page, and then runs the attack with labels and without. Build it
with `stet build demo/main.stet -o tmp/demo`, and run tmp/demo.

## What it doesn't hide
- **A report.** Its unrestricted size is just the length that leaks. Measure sample pages, or guard a
  report as you would the page's secrets.
- **A secret's length.** Pad a secret if that matters.
- **How well a visitor span compresses.** If text is both private and chosen by someone else, label it
  `secret`. Never put a secret in the same visitor span as an attacker's text.
- **The choice of public text.** If a template writes "overdrawn" for some balances, that word is a
  secret too.

The format is hush's own (FORMAT.md), so the receiver has to call `unpack`. It has no encryption and
no checksum: send it over TLS, and don't compress it again, since the secrets are in it as they were.

## Speed and size
hush runs on one core, and keeps nothing between calls. bench/load.stet packs and unpacks a bank's
day of made-up pages: 20,000 of them, 1.2 GB in all. That takes about 7.5 s to pack and 2.4 s to
unpack, and the whole program peaks at 3.3 MB. Without AVX-512, packing takes up to a third longer.

These are from bench/main.stet, on made-up pages of 20 KB. "Unrestricted" is the same compressor
with the whole page labeled public.

| Page | Packed | Unrestricted | Time to pack | Unrestricted | Time to unpack |
|-|-:|-:|-:|-:|-:|
| A statement, with a memo and three secrets in each row | 3,780 B | 2,783 B | 57 µs | 67 µs | 15 µs |
| An inbox, nearly all visitor text | 7,877 B | 6,119 B | 95 µs | 91 µs | 31 µs |
| A help page, nearly all public | 6,543 B | 6,534 B | 100 µs | 99 µs | 33 µs |

At 500 KB, the inbox takes up to 1.3 times as long as unrestricted packing, the statement two thirds
as long, and the help page the same. The statement and the inbox are then 73% and 56% larger than
unrestricted. On the same pages Stet's gzip is 1.2 to 1.6 times as fast as unrestricted packing, and
4 to 10% smaller. bench/unusual.stet times tiny pages, noise, runs and huge spans.

## What's proved
These hold for every call that returns.
- Replacing secrets with any others of the same lengths never changes the packed length.
- The compressor is given exactly the public spans as its template, and exactly the visitor spans as
  the texts to compress against it.
- `unpack` never returns a page that's larger than `max_size`.

## What's only tested
- `pack` and `unpack` give the same bytes, pages and failures as the slower version in tests/plain.
  That's tried on a bank's pages, on generated ones of up to 600 KB, and on damaged copies.
- Replacing a visitor span changes the packed length by an amount that depends only on the public
  text and that span's old and new bytes. So it says nothing about a secret or another visitor span.
  This is proved of the version in tests/plain, but not of the one that you import.
- Every page unpacks exactly. That's tried on generated pages, and on pages of 8 MB.
- No copy reads from or runs into a secret, and visitor text copies only from public text or its own
  span. A plain second reader, written from FORMAT.md, traces each copied byte to its source.
- Damaged input is refused or gives some page, and never crashes `unpack`. The codec's indexes and
  sums that aren't proved are checked at run time.
- Pages shrink, and a report's numbers are right.
