// What the body that `body_for` returns can and can't depend on.

part of hush

// A browser that accepts gzip is sent `pack_gzip`'s bytes, or the page itself if that's no longer.
// It's always sent the shorter, except that a page which `must_be_gzip` goes as gzip.
pub proof fn body_is_page_or_gzip(spans: [Span]) {
  claim if body_for(spans, true) returns body and pack_gzip(spans) returns gzip {
    body.bytes == if body.is_gzip { gzip[..] } else { page_of(spans) }
      and body.bytes.size <= gzip.size
      and body.is_gzip == (gzip.size < page_of(spans).size or must_be_gzip(spans))
  }

  page_has_size(spans)
}

// Whether a page has several visitor spans, and one of them has 100 bytes or more.
pub spec fn must_be_gzip(spans: [Span]) -> Bool {
  spans.count(span => span.label == :visitor) > 1
    and any span in spans { span.label == :visitor and span.bytes.size >= 100 }
}
