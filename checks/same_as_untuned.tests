// Small pages give the untuned version's answers. test/many_pages.stet tries large ones.

import random
import ../bench/span_lists { OwnedSpan, spans_of }
import ./support/compare
import ./support/odd_pages

const prose: List<List<u8>> = odd_pages.sample_prose(2000)

test "any spans give the untuned version's answers" (drawn: List<OwnedSpan>, seed: u64) {
  var rng = random.new(seed)
  spans = spans_of(drawn)
  expect compare.difference(spans, 4, edit rng) is none
}

test "odd pages give the untuned version's answers" (seed: u64) {
  var rng = random.new(seed)
  page = odd_pages.make(edit rng, 10_000, prose)
  expect compare.difference(page.spans(), 4, edit rng) is none
}
