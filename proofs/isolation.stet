// What a page's packed length can and can't depend on.

part of hush

// Replacing secrets with any others of the same lengths never changes the packed length.
pub proof fn secrets_leave_no_trace(a: [Span], b: [Span]) {
  require have_same_shape(a, b)
  require every i in 0..a.size {
    if a[i].label == :visitor { a[i].bytes == b[i].bytes }
  }

  require every i in 0..a.size {
    if a[i].label == :secret { a[i].bytes.size == b[i].bytes.size }
  }

  claim if pack(a) returns packed_a {
    if pack(b) returns packed_b { packed_a.size == packed_b.size }
  }

  same_template(a, b)
  same_visitors(a, b)
  same_secrets_size(a, b)  // Only the secrets' lengths count toward their own part.
}

// Replacing the visitor span at `place` changes the packed length by an amount that's worked out
// from just the public text and that span's old and new bytes. So it says nothing about a secret or
// another visitor span. So far that's proved only of the plain version, in tests/plain.
pub proof fn visitor_spans_stand_alone(a: [Span], b: [Span], place: Size, template: [u8]) {
  require a.size == b.size, place < a.size, template == template_of(a)
  require a[place].label == :visitor, b[place].label == :visitor
  require every i in 0..a.size { i == place or identical(a[i], b[i]) }
  tested claim pack(a).size - pack(b).size
    == size_alone(a[place].bytes, template) - size_alone(b[place].bytes, template)
}

spec fn size_alone(text: [u8], template: [u8]) -> Int {
  pack([public(template), visitor(text)]).size
}

// Whether two pages have the same labels in the same order, and the same public text.
pub spec fn have_same_shape(a: [Span], b: [Span]) -> Bool {
  a.size == b.size and every i in 0..a.size {
    a[i].label == b[i].label and (a[i].label != :public or a[i].bytes == b[i].bytes)
  }
}

spec fn template_of(spans: [Span]) -> [u8] {
  last = spans.last() else return []
  before = template_of(spans[..spans.size - 1])
  if last.label == :public { before + last.bytes } else { before }
}

spec fn visitor_texts_of(spans: [Span]) -> [[u8]] {
  last = spans.last() else return []
  before = visitor_texts_of(spans[..spans.size - 1])
  if last.label == :visitor { before + [last.bytes] } else { before }
}

// How many public bytes follow the last hole.
spec fn trailing_gap(spans: [Span]) -> Int {
  claim result >= 0

  last = spans.last() else return 0
  if last.label == :public { trailing_gap(spans[..spans.size - 1]) + last.bytes.size } else { 0 }
}

spec fn layout_of(spans: [Span]) -> [u8] {
  last = spans.last() else return []
  before = spans[..spans.size - 1]
  match last.label {
    :public => layout_of(before)
    :visitor => layout_of(before) + leb128.encoding(2 * trailing_gap(before))
    :secret => layout_of(before) + leb128.encoding(2 * trailing_gap(before) + 1)
  }
}

spec fn secrets_size(spans: [Span]) -> Int {
  claim result >= 0

  last = spans.last() else return 0
  own = if last.label == :secret {
    leb128.encoding(last.bytes.size).size + last.bytes.size
  } else {
    0
  }

  secrets_size(spans[..spans.size - 1]) + own
}

proof fn same_template(a: [Span], b: [Span]) {
  require have_same_shape(a, b)
  claim template_of(a) == template_of(b), layout_of(a) == layout_of(b)
  claim trailing_gap(a) == trailing_gap(b)

  if a.size > 0 { same_template(a[..a.size - 1], b[..b.size - 1]) }
}

proof fn same_visitors(a: [Span], b: [Span]) {
  require have_same_shape(a, b)
  require every i in 0..a.size {
    if a[i].label == :visitor { a[i].bytes == b[i].bytes }
  }

  claim visitor_texts_of(a) == visitor_texts_of(b)

  if a.size > 0 { same_visitors(a[..a.size - 1], b[..b.size - 1]) }
}

proof fn same_secrets_size(a: [Span], b: [Span]) {
  require have_same_shape(a, b)
  require every i in 0..a.size {
    if a[i].label == :secret { a[i].bytes.size == b[i].bytes.size }
  }

  claim secrets_size(a) == secrets_size(b)

  if a.size > 0 { same_secrets_size(a[..a.size - 1], b[..b.size - 1]) }
}
