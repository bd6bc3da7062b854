# The packed format
A *number* is an unsigned LEB128 varint. A packed page has these parts, with nothing after them:

| Part | What it holds |
|-|-|
| Version | One byte, which is 1 |
| Secrets | A number, which is the size of the rest of this part. Then, for each secret, its length as a number and its plain bytes |
| Layout | A *text* that has one number for each hole |
| Template | A text that has all the public spans, joined |
| Visitor spans | A text for each one |

A *hole* is the place of a visitor or secret span in the template. Its number is twice the count of
template bytes since the hole before, plus 1 if it's for a secret. The layout has no length of a
visitor or secret span, so compressing it can't compare those.

## Texts
A text is a series of blocks. Each stands for 131,072 bytes, but for the last, which stands for
fewer and may be empty. A block starts with a number, which is twice its size, plus 1 if it's coded.
A block that isn't coded then has its plain bytes.

## Coded blocks
A coded block is a series of bit fields, lowest bit first, padded to a whole byte. It gives its code,
and then literals and copies until it has stood for its size.

There are 320 symbols, in two prefix codes. The first has the literal bytes, 0 to 255, and the length
buckets, 256 to 287. The second has the distance buckets, 288 to 319.

**The code** starts with one bit. If that's 0, the block uses the lengths in codec/built_in.stet.
Otherwise it's followed by the length of each symbol's word, in order, in four bits each. A length is
at most 12, and 0 means that there's no word. The value 15 is followed by a seven-bit n, and stands
for n + 3 zeros. Words are assigned as in DEFLATE (RFC 1951, section 3.2.2), and written from their
first bit. A code may leave some words unused.

**A copy** is its length less 5, and then its distance less 1. Each is a bucket's word, and then an
offset. Bucket b, counted from 0, has e = max(b / 2 - 1, 0) bits of offset, and starts at
(b - 2e) × 2^e. A copy may overlap itself and read earlier blocks, but ends within its own block.

In a visitor span's text, distances count back through the span and then on into the template, from
its end. In the layout and the template, they stay within that text.
