// Some texts and pages that the tests of both the gzip and the body use.

import hush { Span, public, secret, visitor }
import random

pub fn noise(size: Size) -> List<u8> {
  var rng = random.new(1)
  rng.bytes(size)
}

pub fn search_page(token: [u8]) -> List<Span> {
  [
    public(`<a href="/sign-out?token=`),
    secret(token),
    public(`">Sign out</a><p>No payments match `),
    visitor("token=9f3a"),
    public("</p>"),
  ]
}

pub fn invoices() -> List<(Text, Text)> { List.filled_by(1000, i => ("Invoice {i}", "{i}.00")) }
