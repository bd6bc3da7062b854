# Notes

## Open questions about the spec
- **Should the size target cover a help page that only repeats itself, with hardly a span?** 40 KB of
  one line takes 304 bytes where 294 are allowed, and 400 KB takes 1,774 where 1,697 are. Each 32 KB
  starts a block that describes its own code, where ordinary gzip has one block. Mending that would
  change gzips that have to stay as they are, so it's left. An allowance for each 32 KB would cover it.
- **Should the speed target cover a statement whose few rows repeat exactly, amounts and all?** Its gzip
  takes 2 to 6 times as long as all public, though only 0.2 to 0.5 ms for 1,000 rows. All public takes
  the whole page as one run, while the labels need a block between each two spans. It's left as it is.

## Rules that must always hold
These are for both formats, unless they name one. Rules 1 and 4 also hold of the body that `body_for`
returns, as they do of gzip, counting the choice between gzip and plain.
1. Replacing a secret with any other of the same length never changes the packed length. It changes
   no byte but the secret's own, and in gzip the checksum's four.
2. No copy reads from or runs into a secret.
3. Visitor text copies only from public text or its own span, and public text only from public text.
4. In hush's own format, what one visitor span adds to the packed length depends only on that span
   and the public text. In gzip it may also depend on the other spans' lengths, but never on what a
   secret or another visitor span says.
5. Every page unpacks exactly. Any standard gzip reader, however strict, gets back exactly the page.
6. Damaged input never crashes `unpack`, or gets a page past the caller's size limit.
7. No gzip is larger than its page by more than 25 bytes, plus 8 for each span, plus 1 for each 1,000
   bytes of the page.
8. Read as gzip or as plain, whichever `body_for` says, its body is exactly the page.
9. A browser that accepts gzip is never sent a longer body than `pack_gzip`'s.
10. A page whose visitor spans all have at most 140 bytes goes plain whenever its gzip is no shorter.

## Other rules
- Visitor text isn't kept private, and each place that describes the label has to say so. Text that's
  private is a secret, whoever wrote it.
- Public spans that touch count as one. Visitor spans that touch stay apart.
- Each visitor span has its own prefix code statistics.
- Packing time needn't keep visitor spans apart, and a page of tiny spans may be slow.
- A page that's too large for memory isn't refused, and stops the program.
- A report is a separate call, and may depend on a secret. Packing never works one out.
- hush's own format has no checksum, and `unpack` doesn't read gzip.
- `unpack` stops at the first problem. So a page whose block would pass `max_size` is `:too_large`,
  even if it's also damaged or cut short from there on.
- An empty visitor or secret span still takes its place in the packed page.
- In hush's own format, a copy reaches back at most 65,535 bytes. So if a page has more public text
  than that, its visitor spans copy only from the end of it.
- A gzip is one member, with no name, comment or time, so the same spans always give the same bytes.
- In gzip, a copy reaches back at most 32,768 bytes of the whole page, counting every label.
- In gzip, visitor text copies only from its own span, and a span of up to 140 bytes is written as
  plain bytes.
- Keeping visitors apart outranks sending the shorter body. So a page with several visitor spans, one
  of them over 140 bytes, goes as gzip even when that's longer.
- A statement whose memos have up to 140 bytes, in any language, should take at most twice as long as
  all public, for its gzip and for its body. No target is set for many longer spans that are alike, or
  for similar memos that aren't English in hush's own format.
- In gzip, a secret of over 65,535 bytes is written in pieces of that size, with five bytes between.
- A help page's gzip may be 15% larger than ordinary gzip, plus, for each secret or visitor span, its
  own length and 50 bytes. Ordinary gzip is the `gzip` command at its default level, with no name.
  Stet's gzip makes some lists and tables smaller than that, and isn't the measure.
