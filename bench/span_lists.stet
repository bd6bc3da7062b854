// Makes and joins lists of spans, for the benchmarks and the tests.

import hush { Label, Span }

// A page that owns the bytes that its spans borrow. `ends` has each span's label and where it
// stops.
pub data Page { bytes: List<u8> = [], ends: List<(Label, Size)> = [] }

pub fn Page.spans(self) -> List<Span> {
  var spans = List<Span>(), start = 0
  for (label, end) in @ends {
    spans.push(Span { label, bytes: @bytes[start..end] })
    start = end
  }

  spans
}

pub fn Page.add(edit self, label: Label, text: Str) {
  @bytes.extend(text)
  @ends.push((label, @bytes.size))
}

// A span that owns its bytes, so that a test can generate it.
pub data OwnedSpan { label: Label, bytes: List<u8> }

pub fn spans_of(owned: [OwnedSpan]) -> List<Span> {
  owned.map(span => Span { label: span.label, bytes: span.bytes })
}

// The page that the spans make. The package has its own way to join them, which this checks.
pub fn joined(spans: [Span]) -> List<u8> { spans.flat_map(span => copy span.bytes) }
