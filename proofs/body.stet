// What the body that `body_for` returns can and can't depend on.

part of hush

// A browser that accepts gzip is sent `pack_gzip`'s bytes, or the page itself if that's no longer.
// It's always sent the shorter, except that a page which `must_be_gzip` goes as gzip.
pub proof fn body_is_page_or_gzip(spans: [Span]) {
  claim if body_for(spans, true) returns body and pack_gzip(spans) returns gzip {
    body.bytes == if body.is_gzip { gzip[..] } else { page_of(spans) }
      and body.bytes.size <= gzip.size
      and body.is_gzip == (gzip.size < page_of(spans).size or must_be_gzip(spans))
  }

  page_has_size(spans)
}

// A memo has up to 140 bytes. If no visitor span is longer, the body is never longer than the page,
// and it's gzip only if that's shorter.
pub proof fn memos_never_lengthen_page(spans: [Span], accepts_gzip: Bool) {
  require every span in spans { span.label != :visitor or span.bytes.size <= 140 }

  claim if body_for(spans, accepts_gzip) returns body {
    if body.is_gzip { body.bytes.size < page_of(spans).size } else { body.bytes == page_of(spans) }
  }

  page_has_size(spans)
}

// Replacing the secret at `place` with another of its length changes neither which kind of body is
// sent nor its length.
pub proof fn body_hides_secret(a: [Span], b: [Span], place: Size, accepts_gzip: Bool) {
  require differ_only_at(a, b, place), a[place].label == :secret
  require a[place].bytes.size == b[place].bytes.size

  claim if body_for(a, accepts_gzip) returns body_a and body_for(b, accepts_gzip) returns body_b {
    body_a.is_gzip == body_b.is_gzip and body_a.bytes.size == body_b.bytes.size
  }

  same_outline(a, b)
  same_exception(a, b)
  one_filling_differs(a, b, place)
}

// Two pages have the same public text and the same lengths, but may say anything in their secrets
// and other visitor spans. Whatever is put in the visitor span at `place`, they get the same kind
// of body, and replacing that span changes both bodies' lengths by the same amount.
pub proof fn body_keeps_visitors_apart(
  a: [Span],
  new_a: [Span],
  b: [Span],
  new_b: [Span],
  place: Size,
  accepts_gzip: Bool,
) {
  require have_same_outline(a, b), differ_only_at(a, new_a, place), differ_only_at(b, new_b, place)
  require a[place].label == :visitor, a[place].bytes == b[place].bytes
  require new_a[place].bytes == new_b[place].bytes

  claim if body_for(a, accepts_gzip) returns body_a
      and body_for(new_a, accepts_gzip) returns new_body_a
      and body_for(b, accepts_gzip) returns body_b
      and body_for(new_b, accepts_gzip) returns new_body_b {
    body_a.is_gzip == body_b.is_gzip
      and new_body_a.is_gzip == new_body_b.is_gzip
      and new_body_a.bytes.size - body_a.bytes.size == new_body_b.bytes.size - body_b.bytes.size
  }

  same_outline(a, b)
  same_outline(new_a, new_b)
  same_exception(a, b)
  same_exception(new_a, new_b)
  one_filling_differs(a, new_a, place)
  one_filling_differs(b, new_b, place)

  // Another long visitor span makes all four go as gzip. Without one, only lengths decide the rest.
  if any i in 0..a.size { i != place and is_over_memo_limit(a[i]) } {
    another_long_visitor(a, place)
    another_long_visitor(new_a, place)
  } else {
    same_fillings_size(a, b)
    same_fillings_size(new_a, new_b)
  }
}

// Whether a page has several visitor spans, and one of them has more than 140 bytes.
pub spec fn must_be_gzip(spans: [Span]) -> Bool {
  spans.count(span => span.label == :visitor) > 1
    and any span in spans { span.label == :visitor and span.bytes.size > 140 }
}

proof fn same_exception(a: [Span], b: [Span]) {
  require have_same_outline(a, b)
  claim must_be_gzip(a) == must_be_gzip(b)
}

proof fn another_long_visitor(spans: [Span], place: Size) {
  require place < spans.size, spans[place].label == :visitor
  require any i in 0..spans.size { i != place and is_over_memo_limit(spans[i]) }
  claim must_be_gzip(spans)
}

proof fn same_fillings_size(a: [Span], b: [Span]) {
  require have_same_outline(a, b)
  require every i in 0..a.size {
    if is_over_memo_limit(a[i]) { a[i].bytes == b[i].bytes }
  }

  claim fillings_size(a) == fillings_size(b)

  if a.size > 0 { same_fillings_size(a[..a.size - 1], b[..a.size - 1]) }
}
