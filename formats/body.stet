// Chooses between a page's gzip and the plain page.

part of hush

inline fn choose_body(spans: [Span], accepts_gzip: Bool) -> Body {
  if not accepts_gzip {
    return Body { bytes: joined(spans, page_size_of(spans)), is_gzip: false }
  }

  parts = gzip_parts(spans)
  if parts.gzip_size < parts.page_size or choice_could_leak(spans) {
    Body { bytes: gzip_from(spans, parts), is_gzip: true }
  } else {
    Body { bytes: joined(spans, parts.page_size), is_gzip: false }
  }
}

// A long visitor span's text shows in the gzip's length, and not in the plain page's. If another
// visitor could tip the page from one to the other, what theirs adds would depend on that text.
// It makes no difference whether this text did compress, since that would show too.
fn choice_could_leak(spans: [Span]) -> Bool {
  claim result == must_be_gzip(spans)

  spans.any(is_long_visitor) and spans.count(span => span.label == :visitor) > 1
}
