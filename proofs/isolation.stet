// What a page's packed length can and can't depend on.

part of hush

// Replacing secrets with any others of the same lengths never changes the packed length, or any
// byte after the head, where they're written as they are. So nothing is copied from a secret, or
// into one.
pub proof fn secrets_leave_no_trace(a: [Span], b: [Span]) {
  require have_same_shape(a, b)
  require every i in 0..a.size {
    if a[i].label == :visitor { a[i].bytes == b[i].bytes }
  }

  require every i in 0..a.size {
    if a[i].label == :secret { a[i].bytes.size == b[i].bytes.size }
  }

  claim if pack(a) returns packed_a {
    if pack(b) returns packed_b {
      packed_a.size == packed_b.size and packed_a[head_of(a).size..] == packed_b[head_of(b).size..]
    }
  }

  same_template(a, b)
  same_visitors(a, b)
  same_secrets_size(a, b)  // Only the secrets' lengths count toward their own part.
}

// Replacing the visitor span at `place` changes the packed length by an amount that's worked out
// from just the public text and that span's old and new bytes. So it says nothing about a secret or
// another visitor span.
pub proof fn visitor_spans_stand_alone(a: [Span], b: [Span], place: Size, template: [u8]) {
  require a.size == b.size, place < a.size, template == template_of(a)
  require a[place].label == :visitor, b[place].label == :visitor
  require every i in 0..a.size { i == place or identical(a[i], b[i]) }

  spec a_alone = [public(template), visitor(a[place].bytes)][..]
  spec b_alone = [public(template), visitor(b[place].bytes)][..]
  claim if pack(a) returns packed_a
      and pack(b) returns packed_b
      and pack(a_alone) returns packed_a_alone
      and pack(b_alone) returns packed_b_alone {
    packed_a.size - packed_b.size == packed_a_alone.size - packed_b_alone.size
  }

  same_template(a, b)
  same_secrets_size(a, b)
  one_visitor_differs(a, b, place, dictionary_of(template))

  // The rest of the page cancels out, as it does for the two pages that have nothing else.
  prove packed_size(a) - packed_size(b)
    == visitor_size(a[place].bytes, dictionary_of(template))
      - visitor_size(b[place].bytes, dictionary_of(template))
  size_of_pair(template, a[place].bytes)
  size_of_pair(template, b[place].bytes)
}

// The version, the secrets' part with its size, and the rest.
spec fn packed_size(spans: [Span]) -> Int {
  opaque
  1
    + leb128.encoding(secrets_size(spans)).size
    + secrets_size(spans)
    + compressed_size(layout_of(spans), template_of(spans), visitor_texts_of(spans))
}

spec fn compressed_size(layout: [u8], template: [u8], visitor_texts: [[u8]]) -> Int {
  public_size(layout, template) + visitors_size(visitor_texts, dictionary_of(template))
}

// No list is longer than 2^48, but a proof's sequences may be.
spec fn public_size(layout: [u8], template: [u8]) -> Int {
  opaque
  if max(layout.size, template.size) > 1 << 48 { return 0 }
  compress_text(layout, no_dictionary).size + compress_template(template).0.size
}

spec fn dictionary_of(template: [u8]) -> Chains {
  opaque
  if template.size > 1 << 48 { no_dictionary } else { compress_template(template).1 }
}

// What a visitor span adds to the packed length. The dictionary is made from the template alone.
spec fn visitor_size(text: [u8], dictionary: Chains) -> Int {
  opaque
  if is_batched(text, dictionary) {
    blocks.size_in_batch(text, dictionary)
  } else if dictionary.is_dictionary() {
    compress_text(text, dictionary).size
  } else {
    0
  }
}

spec fn visitors_size(texts: [[u8]], dictionary: Chains) -> Int {
  texts.sum(text => visitor_size(text, dictionary))
}

proof fn one_visitor_differs(a: [Span], b: [Span], place: Size, dictionary: Chains) {
  require a.size == b.size, place < a.size
  require a[place].label == :visitor, b[place].label == :visitor
  require every i in 0..a.size { i == place or identical(a[i], b[i]) }
  claim visitors_size(visitor_texts_of(a), dictionary)
      - visitors_size(visitor_texts_of(b), dictionary)
    == visitor_size(a[place].bytes, dictionary) - visitor_size(b[place].bytes, dictionary)

  if place == a.size - 1 {
    same_visitors(a[..place], b[..place])
  } else {
    one_visitor_differs(a[..a.size - 1], b[..b.size - 1], place, dictionary)
  }
}

proof fn size_of_pair(template: [u8], text: [u8]) {
  spec spans = [public(template), visitor(text)][..]
  claim packed_size(spans)
    == 2
      + public_size(leb128.encoding(2 * template.size), template)
      + visitor_size(text, dictionary_of(template))
}

// Whether two pages have the same labels in the same order, and the same public text.
pub spec fn have_same_shape(a: [Span], b: [Span]) -> Bool {
  a.size == b.size and every i in 0..a.size {
    a[i].label == b[i].label and (a[i].label != :public or a[i].bytes == b[i].bytes)
  }
}

spec fn template_of(spans: [Span]) -> [u8] {
  last = spans.last() else return []
  before = template_of(spans[..spans.size - 1])
  if last.label == :public { before + last.bytes } else { before }
}

spec fn visitor_texts_of(spans: [Span]) -> [[u8]] {
  last = spans.last() else return []
  before = visitor_texts_of(spans[..spans.size - 1])
  if last.label == :visitor { before + [last.bytes] } else { before }
}

// How many public bytes follow the last hole.
spec fn trailing_gap(spans: [Span]) -> Int {
  claim result >= 0

  last = spans.last() else return 0
  if last.label == :public { trailing_gap(spans[..spans.size - 1]) + last.bytes.size } else { 0 }
}

spec fn layout_of(spans: [Span]) -> [u8] {
  last = spans.last() else return []
  before = spans[..spans.size - 1]
  match last.label {
    :public => layout_of(before)
    :visitor => layout_of(before) + leb128.encoding(2 * trailing_gap(before))
    :secret => layout_of(before) + leb128.encoding(2 * trailing_gap(before) + 1)
  }
}

spec fn secrets_size(spans: [Span]) -> Int {
  claim result >= 0

  last = spans.last() else return 0
  own = if last.label == :secret {
    leb128.encoding(last.bytes.size).size + last.bytes.size
  } else {
    0
  }

  secrets_size(spans[..spans.size - 1]) + own
}

// The version, and then the secrets' part with its size.
spec fn head_of(spans: [Span]) -> [u8] {
  [format_version] + leb128.encoding(secrets_size(spans)) + secrets_of(spans)
}

spec fn secrets_of(spans: [Span]) -> [u8] {
  claim result.size == secrets_size(spans)

  last = spans.last() else return []
  before = secrets_of(spans[..spans.size - 1])
  if last.label == :secret {
    before + leb128.encoding(last.bytes.size) + last.bytes
  } else {
    before
  }
}

proof fn same_template(a: [Span], b: [Span]) {
  require have_same_shape(a, b)
  claim template_of(a) == template_of(b), layout_of(a) == layout_of(b)
  claim trailing_gap(a) == trailing_gap(b)

  if a.size > 0 { same_template(a[..a.size - 1], b[..b.size - 1]) }
}

proof fn same_visitors(a: [Span], b: [Span]) {
  require have_same_shape(a, b)
  require every i in 0..a.size {
    if a[i].label == :visitor { a[i].bytes == b[i].bytes }
  }

  claim visitor_texts_of(a) == visitor_texts_of(b)

  if a.size > 0 { same_visitors(a[..a.size - 1], b[..b.size - 1]) }
}

proof fn same_secrets_size(a: [Span], b: [Span]) {
  require have_same_shape(a, b)
  require every i in 0..a.size {
    if a[i].label == :secret { a[i].bytes.size == b[i].bytes.size }
  }

  claim secrets_size(a) == secrets_size(b)

  if a.size > 0 { same_secrets_size(a[..a.size - 1], b[..b.size - 1]) }
}
