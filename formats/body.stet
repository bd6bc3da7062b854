// Chooses between a page's gzip and the plain page.

part of hush

inline fn choose_body(spans: [Span], accepts_gzip: Bool) -> Body {
  if accepts_gzip {
    parts = gzip_parts(spans)
    if gzip_size(spans, parts) < parts.page_size or choice_could_leak(spans) {
      return Body { bytes: gzip_from(spans, parts), is_gzip: true }
    }
  }

  Body { bytes: joined(spans), is_gzip: false }
}

// A long visitor span's text shows in the gzip's length, and not in the plain page's. If another
// visitor could tip the page from one to the other, what theirs adds would depend on that text.
// It makes no difference whether this text did compress, since that would show too.
fn choice_could_leak(spans: [Span]) -> Bool {
  claim result == must_be_gzip(spans)

  spans.any(is_long_visitor) and spans.count(span => span.label == :visitor) > 1
}
