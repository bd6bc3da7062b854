// Help pages of several kinds, from prose to one line that's repeated, with spans at any spacing.

import hush { Span, public, secret, visitor }
import random
import ../../bench/wording

pub type Kind = english | russian | styles | links | fees | one_paragraph | one_line

pub const token = "9f3a61c2e07b"

pub fn link(topic: Str) -> Text {
  `<li class="help-topic"><a class="help-link" href="/help/`
    + "{topic}\">How do I make or cancel a payment?</a></li>\n"
}

// The page's public text, of just `size` bytes.
pub fn text(kind: Kind, size: Size) -> List<u8> {
  var rng = random.new(1), page = "", row = 0
  paragraph = wording.prose(edit rng, :english, 1000)
  while page.size < size {
    page.add(match kind {
      :english => wording.prose(edit rng, :english, size)
      :russian => wording.prose(edit rng, :russian, size)
      :styles => wording.page_top(edit rng, size)
      :links => link("{row}")
      :fees => "<tr><td>{row}</td><td>{3 * row / 100}.{(3 * row % 100).zero_pad(2)}</td></tr>\n"
      :one_paragraph => "<p>{paragraph}</p>\n"
      :one_line => link("")
    })

    row += 1
  }

  copy page.bytes[..size]
}

// Puts a span after each `gap` bytes of the text. Most are the token, and every fourth is a
// visitor's quote of up to 200 bytes, which ordinary gzip can copy.
pub fn spans(bytes: [u8], gap: Size) -> List<Span> {
  var page = List<Span>()
  for i, piece in bytes.chunks(gap).list() {
    if i % 4 == 3 {
      page.push(visitor(bytes.first_items(i * 37 % 201)))
    } else if i > 0 {
      page.push(secret(token))
    }

    page.push(public(piece))
  }

  page
}

// What the target allows a page's gzip, beyond 15% more than ordinary gzip.
pub fn allowance(page: [Span]) -> Int {
  page.sum(span => if span.label == :public { 0 } else { span.bytes.size + 50 })
}
