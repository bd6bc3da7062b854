# The packed format
A *number* is an unsigned LEB128 varint. A packed page has these parts, with nothing after them:

| Part | What it holds |
|-|-|
| Version | One byte, which is 1 |
| Secrets | A number, which is the size of the rest of this part. Then, for each secret, its length as a number and its plain bytes |
| Layout | A *text* that has one number for each hole |
| Template | A text that has all the public spans, joined |
| Visitor spans | A text for each one |

A *hole* is the place of a visitor or secret span in the template. Its number is twice the count of
template bytes since the hole before, plus 1 if it's for a secret. The layout has no length of a
visitor or secret span, so compressing it can't compare those.

## Texts
A text is a series of blocks. Each stands for 131,072 bytes, but for the last, which stands for
fewer and may be empty. A block is its size as a number, and then its bytes.
