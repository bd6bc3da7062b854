// Every page comes back as it was.

part of hush

// This follows from the claims of `pack` and `unpack`, which both speak of the format's reader.
pub proof fn every_page_unpacks(spans: [Span], max_size: Size) {
  require page_of(spans).size <= max_size
  claim if pack(spans) returns packed { unpack(packed, max_size) == page_of(spans) }
}

// The spans, joined in order.
pub spec fn page_of(spans: [Span]) -> [u8] {
  last = spans.last() else return []
  page_of(spans[..spans.size - 1]) + last.bytes
}

// Whether the format's reader finds these parts of a page in the bytes after its secrets.
spec fn has_parts(bytes: [u8], layout: [u8], template: [u8], visitor_texts: [[u8]]) -> Bool {
  opaque
  read_text(bytes, []) is some(first)
    and first.history == layout
    and read_text(first.rest, []) is some(second)
    and second.history == template
    and blocks.after_texts(second.rest, template, visitor_texts) is some(rest)
    and rest.is_empty()
}

proof fn parts_read_back(
  layout_blocks: [u8],
  template_blocks: [u8],
  visitor_blocks: [u8],
  layout: [u8],
  template: [u8],
  visitor_texts: [[u8]],
) {
  require blocks.is_text(layout_blocks, [], layout), blocks.is_text(template_blocks, [], template)
  require blocks.are_texts(visitor_blocks, template, visitor_texts)

  spec bytes = layout_blocks + template_blocks + visitor_blocks
  claim has_parts(bytes, layout, template, visitor_texts)

  spec after_layout = Rest { bytes: template_blocks + visitor_blocks }
  spec after_template = Rest { bytes: visitor_blocks }
  spec nothing = Rest { bytes: [] }
  unfold blocks.is_text(layout_blocks, [], layout)
  unfold blocks.is_text(template_blocks, [], template)
  unfold blocks.are_texts(visitor_blocks, template, visitor_texts)
  prove read_text(layout_blocks + after_layout.bytes, [])
    == Read { history: layout, rest: after_layout.bytes }
  prove read_text(template_blocks + after_template.bytes, [])
    == Read { history: template, rest: after_template.bytes }
  prove blocks.after_texts(visitor_blocks + nothing.bytes, template, visitor_texts) == nothing.bytes
  prove bytes == layout_blocks + after_layout.bytes,
    visitor_blocks + nothing.bytes == visitor_blocks
  unfold has_parts(bytes, layout, template, visitor_texts)
}

proof fn page_reads_back(spans: [Span], compressed: [u8]) {
  require has_parts(compressed, layout_of(spans), template_of(spans), visitor_texts_of(spans))
  require template_of(spans).size <= 1 << 48, secrets_size(spans) <= 1 << 56
  claim page_in(head_of(spans) + compressed) == page_of(spans)

  spec template = template_of(spans)
  if read_text(compressed, []) is some(first) and read_text(first.rest, []) is some(second) {
    holes_are_filled(spans, [], [], [], second.rest, [], template)
  }
}

// The public bytes that follow the last hole, and the page before those.
spec fn trailing_text(spans: [Span]) -> [u8] {
  claim result.size == trailing_gap(spans), result.size <= template_of(spans).size

  last = spans.last() else return []
  if last.label == :public { trailing_text(spans[..spans.size - 1]) + last.bytes } else { [] }
}

spec fn up_to_last_hole(spans: [Span]) -> [u8] {
  claim result + trailing_text(spans) == page_of(spans)

  last = spans.last() else return []
  if last.label == :public { up_to_last_hole(spans[..spans.size - 1]) } else { page_of(spans) }
}

// The reader gets past some spans, whatever follows them in each part.
proof fn holes_are_filled(
  spans: [Span],
  holes: [u8],
  gaps: [u8],
  secrets: [u8],
  source: [u8],
  rest: [u8],
  template: [u8],
) {
  require blocks.after_texts(source, template, visitor_texts_of(spans)) == rest
  require template_of(spans).size <= 1 << 48, secrets_size(spans) <= 1 << 56
  decreases spans.size
  claim filled(
    [],
    layout_of(spans) + holes,
    template_of(spans) + gaps,
    secrets_of(spans) + secrets,
    source,
    template,
  ) == filled(up_to_last_hole(spans), holes, trailing_text(spans) + gaps, secrets, rest, template)

  if spans.last() is some(last) {
    spec before = spans[..spans.size - 1]
    spec (page, gap) = (up_to_last_hole(before), trailing_text(before))
    match last.label {
      :public => {
        holes_are_filled(before, holes, last.bytes + gaps, secrets, source, rest, template)
        prove template_of(spans) + gaps == template_of(before) + (last.bytes + gaps)
      }
      :secret => {
        spec more_holes = leb128.encoding(2 * gap.size + 1) + holes
        spec more_secrets = leb128.encoding(last.bytes.size) + (last.bytes + secrets)
        holes_are_filled(before, more_holes, gaps, more_secrets, source, rest, template)
        secret_is_filled(page, gap, last.bytes, holes, gaps, secrets, rest, template)
        prove layout_of(spans) + holes == layout_of(before) + more_holes
        prove secrets_of(spans) + secrets == secrets_of(before) + more_secrets
      }
      :visitor => {
        spec more_holes = leb128.encoding(2 * gap.size) + holes
        if blocks.after_texts(source, template, visitor_texts_of(before)) is some(middle) {
          holes_are_filled(before, more_holes, gaps, secrets, source, middle, template)
        }
      }
    }
  }
}

proof fn secret_is_filled(
  page: [u8],
  gap: [u8],
  text: [u8],
  holes: [u8],
  gaps: [u8],
  secrets: [u8],
  source: [u8],
  template: [u8],
) {
  spec more_holes = leb128.encoding(2 * gap.size + 1) + holes
  spec more_secrets = leb128.encoding(text.size) + (text + secrets)

  require gap.size <= 1 << 48, text.size <= 1 << 56

  claim filled(page, more_holes, gap + gaps, more_secrets, source, template)
    == filled(page + gap + text, holes, gaps, secrets, source, template)
}
