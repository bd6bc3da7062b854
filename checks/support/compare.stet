// Compares the package's answers with those of its untuned version.

import hush { Span, UnpackError }
import random { Rng }
import ../../bench/span_lists { joined }
import ./odd_pages
import ../untuned/untuned

type Outcome = page(List<u8>) | refused(UnpackError)

// Returns what differs, if anything does, for a page and for some damaged copies of it.
pub fn difference(spans: [Span], damaged_copies: Size, edit rng: Rng) -> Text? {
  packed = hush.pack(spans)
  if packed != untuned.pack(spans) { return "the packed bytes" }

  page = joined(spans)
  if outcome(packed, page.size) != :page(page) { return "the unpacked page" }

  for _ in 0..damaged_copies {
    var damaged = copy packed
    for _ in 0..rng.below(3) { odd_pages.damage(edit rng, edit damaged) }
    limit = if rng.below(4) == 0 { rng.below(page.size + 1) } else { 2 * page.size + 200_000 }
    if outcome(damaged, limit) != untuned_outcome(damaged, limit) { return "a damaged page" }
  }

  none
}

fn outcome(packed: [u8], max_size: Size) -> Outcome {
  :page(hush.unpack(packed, max_size) catch problem { return :refused(problem) })
}

fn untuned_outcome(packed: [u8], max_size: Size) -> Outcome {
  :page(untuned.unpack(packed, max_size) catch problem { return :refused(problem) })
}
