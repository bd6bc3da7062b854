# Reviews

## 2027-01-09, of commit 21bee48
One bug, about size. I found no wrong page, panic or leak.

### Bug: a help page within the 15% target's terms can miss it
README.md, NOTES.md and TICKET.md say that the gzip of a help page with at most one short secret or
visitor span in each 2 KB comes within 15% of ordinary gzip. Here the token is the secret
`9f3a61c2e07b`, and `body_for` sends the same bytes as `pack_gzip`.

| Input | `gzip` command | Most allowed | `pack_gzip` |
|-|-:|-:|-:|
| Node 22.23.2's manual page api/buffer.html as public text, with the token after each 2,048 bytes (497,108 B) | 40,824 B | 46,947 B | 50,589 B, 24% over |
| For each k from 0 to 399, public `<li class="help-topic"><a class="help-link" href="/help/`, k, `">How do I make or cancel a payment?</a></li>` and a newline, with the token after every 20th (42,130 B) | 1,258 B | 1,446 B | 2,212 B, 76% over |

Of 223 real HTML manual pages of 4 KB or more, cut as in the first row, 54 miss the target. With a
32-byte token 99 miss it, and with a different 16-byte secret each time 18 do. With no secret, all
are within 6%. The second page's tokens alone take 240 bytes, more than the 188 allowed, so the owner
may have to say which pages the target is for.

### For the owner to decide
README.md or NOTES.md names each of these gaps. I tried them, and each could hurt a user.
- **A page can still go as a gzip that's longer than it is.** The ticket's case 3, with its first memo
  changed to 100 letters `x`, goes as 188,910 bytes and not 128,981. Anyone who can send a memo can
  cause that. A short page that repeats a 101-byte query twice goes as 259 bytes and not 242.
- **The length tells of private text that's labeled `visitor`.** Beside a template that has
  `Your card was declined`, that memo packs to 39 bytes, and `Your card was accepted` to 44. A token
  and a right guess at it in one long visitor span give a body of 82 bytes, and a wrong guess 94.
  README.md's table offers a payment's memo as visitor text, and warns of this only further down.
- **Other things give a secret away.** A gzip's checksum and the public text gave me a four-digit PIN.
  The demo steals its token from a report. If the page is gzipped afresh, as by a proxy, a right
  guess at a token gives 96 bytes and a wrong one 107. That now goes for plain bodies too.
- **Damage to hush's own format can pass unnoticed.** One flipped bit unpacked as a balance of 900.00
  in place of 100.00.
- **`unpack` has no limit by default.** 8,398 bytes unpacked to 100 MB, so a few MB from a stranger
  could use up a server's memory.

### What I tried
I called optimized builds from another project, in which both of README.md's examples ran.
- 9,500 generated pages, with and without AVX-512. They had runs, noise, skewed alphabets, bytes that
  look like gzip or like a hole, and spans and repeats at the edges of each block and window. zlib
  read every gzip back, and the `gzip` command, Go and Node accepted 1,800 of them. `unpack`, the
  choice of body, the limit on a gzip's size and the reports' sums were right for each.
- Other secrets changed no length. On some of the pages I also replaced a visitor span, and what that
  added didn't depend on the other spans' text, in either format or in `body_for`.
- The ticket's seven cases, and 2.4 million packed pages that were cut short, all `:truncated`.
- A page of 4.4 GB, which came back exactly from both formats.
- Sixteen shapes of page at 1 MB and 8 MB, such as runs, two letters and tiny or empty spans. None
  took a second, and `body_for` took about as long as `pack_gzip`.
- Timing `pack` while one visitor span guesses the next. I couldn't see the leak that README.md
  mentions. I didn't time the checksum, run out of memory or run a browser.
