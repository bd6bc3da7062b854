# Notes

## Rules that must always hold
These are for both formats, unless they name one. Rules 1 and 3 also hold of the body that `body_for`
returns, as they do of gzip, counting the choice between gzip and plain.
1. Replacing a secret with any other of the same length never changes the packed length. It changes
   no byte but the secret's own, and in gzip the checksum's four.
2. No copy reads from or runs into a secret. Visitor text copies only from public text or its own
   span, and public text only from public text.
3. In hush's own format, what one visitor span adds to the packed length depends only on that span
   and the public text. In gzip it may also depend on the other spans' lengths, but never on what a
   secret or another visitor span says.
4. Every page comes back exactly: from `unpack`, from any standard gzip reader however strict, and
   from a body that's read as gzip or as plain, whichever `body_for` says.
5. Damaged input never crashes `unpack`, or gets a page past the caller's size limit.
6. No gzip is larger than its page by more than 25 bytes, plus 8 for each span, plus 1 for each 1,000
   bytes of the page.
7. A browser that accepts gzip is never sent a longer body than `pack_gzip`'s. If no visitor span has
   more than 140 bytes, the page goes plain whenever its gzip is no shorter.

## Other rules
- Each place that describes the visitor label has to say that its text isn't kept private.
- Public spans that touch count as one. Visitor spans that touch stay apart.
- An empty visitor or secret span still takes its place in the packed page.
- A page that's too large for memory isn't refused, and stops the program.
- Packing never works out a report.
- `unpack` stops at the first problem. So a page whose block would pass `max_size` is `:too_large`,
  even if it's also damaged or cut short from there on.
- In hush's own format, a copy reaches back at most 65,535 bytes. So if a page has more public text
  than that, its visitor spans copy only from the end of it.
- In gzip, a secret of over 65,535 bytes is written in pieces of that size, with five bytes between.
