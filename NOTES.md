# Notes

## Open questions about the spec
- **Must packing time keep visitor spans apart too?** The spec speaks only of packed size. Short
  visitor spans lie end to end while they're searched, so a span that guesses how the next one begins
  costs a few hundred more instructions, and the guess can grow a byte at a time. Secrets aren't
  searched. Packing each span alone would end that, but takes two to three times as long for spans of
  8 to 30 bytes.
- **Must a page of tiny spans pack nearly as fast as an unrestricted one?** Here it doesn't if its
  visitor spans have only a few bytes each. Joining those that touch would help, but they may be from
  different visitors, so that's left to the caller.
- **Should `pack` refuse a page that can't fit in memory?** Here it has no limit and can't fail, so
  such a page stops the program. A limit would give every caller a failure to handle.
- **Should `unpack` notice all damage?** Here it leaves that to TLS, so a flipped bit can give another
  page. A checksum would add a few bytes, and its value would depend on the secrets.
- **Must a browser be able to unpack a page by itself?** The spec names no format, so this package
  has its own, and the receiver calls `unpack`. DEFLATE would have to end a block at each secret and
  send the template's code again after it.
- **May public text copy from visitor text?** The spec doesn't say. Here it may not, since a visitor
  could then change the template's packed size.
- **Are prefix code statistics kept for each label, or for each span?** Here each visitor span has
  its own. With one code for all of them, one visitor could probe another's text.
- **May the report of the space given up depend on a secret?** It has to, since it measures the
  compression that leaks. So it's a separate call, `measure`, and `pack` never works it out.

## Rules that must always hold
1. Replacing a secret with any other of the same length never changes the packed length.
2. No copy reads from or runs into a secret.
3. Visitor text copies only from public text or its own span, and public text only from public text.
4. What one visitor span adds to the packed length depends only on that span and the public text.
5. Every page unpacks exactly.
6. Damaged input never crashes `unpack`, or gets a page past the caller's size limit.

## Other rules
- Public spans that touch count as one. Visitor spans that touch stay apart.
- `unpack` stops at the first problem. So a page whose block would pass `max_size` is `:too_large`,
  even if it's also damaged or cut short from there on.
- An empty visitor or secret span still takes its place in the packed page.
- A copy reaches back at most 65,535 bytes. So if a page has more public text than that, its visitor
  spans copy only from the end of it.
