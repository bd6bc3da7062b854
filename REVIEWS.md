# Reviews

## 2027-01-09, of commit 21bee48
One bug, about size. I found no wrong page, panic or leak.

### Bug: a help page within the 15% target's terms can miss it
README.md, NOTES.md and TICKET.md say that the gzip of a help page with at most one short secret or
visitor span in each 2 KB comes within 15% of ordinary gzip. Here the token is the secret
`9f3a61c2e07b`, and `body_for` sends the same bytes as `pack_gzip`.

| Input | `gzip` command | Most allowed | `pack_gzip` |
|-|-:|-:|-:|
| Node 22.23.2's manual page api/buffer.html as public text, with the token after each 2,048 bytes (497,108 B) | 40,824 B | 46,947 B | 50,589 B, 24% over |
| For each k from 0 to 399, public `<li class="help-topic"><a class="help-link" href="/help/`, k, `">How do I make or cancel a payment?</a></li>` and a newline, with the token after every 20th (42,130 B) | 1,258 B | 1,446 B | 2,212 B, 76% over |

Of 223 real HTML manual pages of 4 KB or more, cut as in the first row, 54 miss the target. With a
32-byte token 99 miss it, and with a different 16-byte secret each time 18 do. With no secret, all
are within 6%. The second page's tokens alone take 240 bytes, more than the 188 allowed, so the owner
may have to say which pages the target is for.

### For the owner to decide
README.md or NOTES.md names each of these gaps. I tried them, and each could hurt a user.
- **A page can still go as a gzip that's longer than it is.** The ticket's case 3, with its first memo
  changed to 100 letters `x`, goes as 188,910 bytes and not 128,981. Anyone who can send a memo can
  cause that. A short page that repeats a 101-byte query twice goes as 259 bytes and not 242.
- **The length tells of private text that's labeled `visitor`.** Beside a template that has
  `Your card was declined`, that memo packs to 39 bytes, and `Your card was accepted` to 44. A token
  and a right guess at it in one long visitor span give a body of 82 bytes, and a wrong guess 94.
  README.md's table offers a payment's memo as visitor text, and warns of this only further down.
- **Other things give a secret away.** A gzip's checksum and the public text gave me a four-digit PIN.
  The demo steals its token from a report. If the page is gzipped afresh, as by a proxy, a right
  guess at a token gives 96 bytes and a wrong one 107. That now goes for plain bodies too.
- **Damage to hush's own format can pass unnoticed.** One flipped bit unpacked as a balance of 900.00
  in place of 100.00.
- **`unpack` has no limit by default.** 8,398 bytes unpacked to 100 MB, so a few MB from a stranger
  could use up a server's memory.

### What I tried
I called optimized builds from another project, in which both of README.md's examples ran.
- 9,500 generated pages, with and without AVX-512. They had runs, noise, skewed alphabets, bytes that
  look like gzip or like a hole, and spans and repeats at the edges of each block and window. zlib
  read every gzip back, and the `gzip` command, Go and Node accepted 1,800 of them. `unpack`, the
  choice of body, the limit on a gzip's size and the reports' sums were right for each.
- Other secrets changed no length. On some of the pages I also replaced a visitor span, and what that
  added didn't depend on the other spans' text, in either format or in `body_for`.
- The ticket's seven cases, and 2.4 million packed pages that were cut short, all `:truncated`.
- A page of 4.4 GB, which came back exactly from both formats.
- Sixteen shapes of page at 1 MB and 8 MB, such as runs, two letters and tiny or empty spans. None
  took a second, and `body_for` took about as long as `pack_gzip`.
- Timing `pack` while one visitor span guesses the next. I couldn't see the leak that README.md
  mentions. I didn't time the checksum, run out of memory or run a browser.

## 2027-01-09, a second review, of commit 03568b9
One small bug, about speed. I found no wrong page, panic or new leak. The code hasn't changed since
the review above, so its bug and its questions are still open.

### Bug: a statement whose memos are long and alike takes six times as long as unrestricted
SPEC.md says that hush should run nearly as fast as unrestricted compression, and gzip's ticket
(commit 3ca0ef3) asked that of the bank's pages. NOTES.md excuses only a page of tiny spans. The
statement here is TICKET.md's case 4 with other memos, which fit the 10 to 140 bytes of a bank's day.
In each, n is 10,000 + i. The second time in a cell is for the same bytes as one public span, and the
first should be close to it.

| Input | `pack_gzip` | `pack` |
|-|-:|-:|
| The statement, with the 114-byte memo `Payment of invoice `, n, ` for office cleaning services, as agreed in our contract of 12 January 2026, including VAT` (219,890 B) | 1,904 and 325 µs, **5.9 times** | 395 and 384 µs |
| The statement, with the 122-byte memo `Оплата по счёту № `, n, ` за услуги по уборке помещений, в том числе НДС` (227,890 B) | 2,071 and 326 µs, **6.4 times** | 1,401 and 390 µs, **3.6 times** |
| Only the first 100 bytes of each English memo, as 1,000 visitor spans (100,000 B) | 1,455 and 137 µs, **10.6 times** | 429 and 154 µs, **2.8 times** |

Each time is the best of 600 calls in a release. The ratios are much the same without AVX-512, and
`body_for` takes as long as `pack_gzip`. README.md says that a page like the third takes 1.6 times as
long. With the English memos cut to 99 bytes, the statement's gzip takes only 213 µs. Real Russian
sentences of 100 to 140 bytes, which weren't alike, took about 2.4 times as long. The first 1,000
pages of bench/day.stet took at most 1.7 times.

The harm is under 2 ms for each of these pages, so the owner may prefer to narrow the promise.

### For the owner to decide
README.md names these gaps too, and the review above didn't list them.
- **A secret's length tells the size of a balance.** The ticket's statement doesn't pad its amounts.
  A page with the balance `9.50` packs to 75 bytes, and with `12409.50` to 79.
- **A gzip can tell one secret's length even when the page's length is fixed.** The page is public
  `<tr class="account"><td>Current</td><td class="balance">`, a secret, a visitor span of 32,695
  letters `x`, public `</td></tr><tr class="account"><td>Savings</td><td class="balance">`, a secret,
  and public `</td></tr>`. Its body has 206 bytes if the secrets are `12409.50` and `9.50`, and 179
  if they're swapped. So each secret has to be padded, and padding the page isn't enough.
- **`pack`'s timing leak is there, and small.** When one visitor span rightly guessed the next one's
  77 bytes, callgrind counted 200 to 350 more instructions, in a run of about 360,000.

### What I tried
I called the package from two other projects, a command and a server.
- 1,500 generated pages in six builds: release, optimized with and without AVX-512, development, Wasm
  and JavaScript. All gave the same packed bytes, gzips, bodies and reports, and unpacked each page.
  JavaScript ran only the first 400.
- A reader and a writer of my own, from FORMAT.md. The writer made 5,000 pages that `pack` wouldn't,
  with unused words, 12-bit words, padded numbers and copies from any bucket. With their damaged,
  cut and over-limit versions that made 63,907 inputs, and all six builds answered each rightly.
- 1,696 gzips, read back by Java, Perl's strict reader, libdeflate and Node's `DecompressionStream`.
  They included Fibonacci counts of letters, and 100,000 empty spans in a row.
- `body_for` behind Stet's server, with its own gzip turned on and eight callers at once. curl, wget
  and Python got each page, and with `no-transform` a plain body stayed plain.
- Five different secrets took exactly as many instructions in `pack`, `pack_gzip` and `body_for`.
  Timing the checksum on zeros and on noise showed no clear difference.
- 2,500 real manual pages and help texts with no secrets, in 13 languages. Every gzip was within 10%
  of the `gzip` command's.
- Thirteen shapes of page at 100 KB and 4 MB, and nine of them at 32 MB. No time grew much faster
  than its page. 1.1 MB that was crafted to slow `unpack`, within `max_size`, took 0.55 s.
- I didn't run a browser, an ARM build or the version for processors without AVX2.
