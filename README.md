# hush
A page compressor that keeps secrets. When a page holds both a secret and text that an attacker
chose, ordinary compression makes it shorter whenever the two match, so its length gives the secret
away even through TLS (the BREACH attack). With hush you label each span of the page, and the
template still shrinks while the packed length says nothing about what's in a secret.

Add it to a program with `stet add PATH/TO/hush bank/hush`.

```stet
import bank/hush

fn main() {
  token = "9f3a61c2e07b"
  query = "token=9f3a"
  spans = [
    hush.public(`<a href="/sign-out?token=`),
    hush.secret(token),
    hush.public(`">Sign out</a><p>No payments match `),
    hush.visitor(query),
    hush.public("</p>"),
  ]

  packed = hush.pack(spans)
  page = hush.unpack(packed, max_size: 1 << 20)
  Console.print(page.utf8_lossy())
}
```

| Label | Use it for | How it's packed |
|-|-|-|
| `public` | The template, and anything else that the whole world may know | All of it is joined and compressed as one text |
| `visitor` | What an attacker could have chosen, such as a query or a payment's memo | Each span copies from public text and itself, and shares no statistics with another |
| `secret` | Tokens, balances, account numbers and private messages | As plain bytes |

| Call | What it does |
|-|-|
| `pack(spans)` | Returns the packed page. |
| `unpack(packed, max_size)` | Returns the page, or fails with `:truncated`, `:corrupt`, `:unknown_version` or `:too_large`. Without `max_size` there's no limit. |
| `measure(spans)` | Returns a report with `page_size`, `packed_size`, `unrestricted_size` and `given_up()`, the bytes that the labels cost. |

demo/main.stet packs a bank's search page, and then runs the attack with labels and without. Build it
with `stet build demo/main.stet -o tmp/demo`, and run tmp/demo.

## What it doesn't hide
- **A report.** Its unrestricted size is just the length that leaks. Measure sample pages, or guard a
  report as you would the page's secrets.
- **A secret's length.** Pad a secret if that matters.
- **How well a visitor span compresses.** If text is both private and chosen by someone else, label it
  `secret`. Never put a secret in the same visitor span as an attacker's text.
- **Visitor text, from someone who can time `pack`.** It takes slightly longer when one visitor span
  guesses how the next begins. Secrets are only copied, and never compared with anything.
- **The choice of public text.** If a template writes "overdrawn" for some balances, that word is a
  secret too.

The format is hush's own (FORMAT.md), so the receiver has to call `unpack`. It has no encryption and
no checksum: send it over TLS, and don't compress it again, since the secrets are in it as they were.

## Speed and size
hush runs on one core, and keeps nothing between calls. bench/load.stet packs and unpacks a bank's
day of made-up pages: 20,000 of them, 1.2 GB in all. That takes about 7.5 s to pack and 2.4 s to
unpack, and the whole program peaks at 3.3 MB. Without AVX-512, packing takes up to a third longer.

These are from bench/main.stet, on made-up pages of 20 KB. "Unrestricted" is the same compressor
with the whole page labeled public.

| Page | Packed | Unrestricted | Time to pack | Unrestricted | Time to unpack |
|-|-:|-:|-:|-:|-:|
| A statement, with a memo and three secrets in each row | 3,780 B | 2,783 B | 57 µs | 67 µs | 15 µs |
| An inbox, nearly all visitor text | 7,877 B | 6,119 B | 95 µs | 91 µs | 31 µs |
| A help page, nearly all public | 6,543 B | 6,534 B | 100 µs | 99 µs | 33 µs |

At 500 KB, the inbox takes up to 1.3 times as long as unrestricted packing, the statement two thirds
as long, and the help page the same. The statement and the inbox are then 73% and 56% larger than
unrestricted. On the same pages Stet's gzip is 1.2 to 1.6 times as fast as unrestricted packing, and
4 to 10% smaller. bench/unusual.stet times tiny pages, noise, runs and huge spans.

Each visitor or secret span costs at least a byte, so pass a whole field as one span. Text that's cut
into one-byte visitor spans doubles in size, and takes 9 to 15 times as long as unrestricted packing.

## What's proved
All of this is proved of the code that you import, for pages of any size.
- **Every page unpacks exactly,** if it's within `max_size`.
- **Secrets leave no trace.** Replacing secrets with any others of the same lengths never changes the
  packed length, or any packed byte but their own. Those are written as they are, so no copy reads
  from or runs into a secret.
- **Visitor text copies only from public text or its own span,** and public text only from public
  text.
- **Visitor spans stand alone.** Replacing one changes the packed length by just as much as it would
  in a page that has only the public text and that span. So the change says nothing about a secret
  or another visitor span.
- **`pack` returns,** whatever is in the spans. It can't crash or loop forever.
- **`unpack` refuses input that breaks the format.** There's no checksum, so damage that still fits
  the format can give a different page.
- **Damaged input can't crash `unpack`,** make it loop forever, or get a page past `max_size`.

The rules are the claims of `pack` and `unpack` in hush.stet, and the `pub proof` functions in
proofs/. The codec still checks many indexes and sums at run time, and `stet review --guards` lists
them, but it's proved that `pack` and `unpack` never fail one, with the exception below.

### Where the proofs stop
- They assume that memory doesn't run out. Without `max_size`, a small input can ask `unpack` for a
  huge page.
- Adding up the spans' sizes is checked at run time. `pack` stops with a panic if a total passes
  2^56 bytes, which takes many spans that share the same memory.
- They say nothing of how long a call takes, or of what its timing reveals.
- They're about the source code, and trust the compiler and Stet's own libraries.
- The proofs about copies and unpacking use a slow reader, which is in proofs/format.stet and
  codec/proofs/format.stet. It shares the built-in code's words with the codec, and nothing proves
  that it's what FORMAT.md describes.

## What's only tested
- `pack` and `unpack` give the same bytes, pages and failures as the slower version in tests/plain.
  That's tried on a bank's pages, on generated ones of up to 600 KB, and on damaged copies.
- The packed bytes are as FORMAT.md describes, and an older packed page still unpacks. A second
  reader, written from FORMAT.md, traces each copied byte to its source. Its pages include some with
  several blocks, copies from as far back as `pack` reaches, and thousands of spans.
- A page that's cut short is refused, and each refusal has the right failure.
- Pages shrink. The proofs would also hold for a `pack` that compressed nothing.
- `measure` returns, and a report's numbers are right.
- The optimized builds with AVX-512 and without it both give the slower version's answers, and unpack
  pages of 8 MB. The test of the first is skipped on a processor that lacks AVX-512. No test runs the
  version for processors without AVX2.
