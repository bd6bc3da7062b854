// What a page's gzip can and can't depend on.

part of hush

// Replacing the secret at `place` with another of its length changes only its own bytes, which are
// written as they are, and the checksum's four. So it never changes the gzip's length.
pub proof fn gzip_hides_secret(a: [Span], b: [Span], place: Size) {
  require differ_only_at(a, b, place), a[place].label == :secret
  require a[place].bytes.size == b[place].bytes.size

  claim if pack_gzip(a) returns gzip_a and pack_gzip(b) returns gzip_b {
    start = gzip_header.size + filled_to(a, template_for(a), place).size
    end = start + stored.encoding(a[place].bytes).size
    checksum_at = gzip_a.size - 8
    gzip_a.size == gzip_b.size
      and end <= checksum_at
      and gzip_a[..start] == gzip_b[..start]
      and gzip_a[start..end] == stored.encoding(a[place].bytes)
      and gzip_b[start..end] == stored.encoding(b[place].bytes)
      and gzip_a[end..checksum_at] == gzip_b[end..checksum_at]
      and gzip_a[checksum_at + 4..] == gzip_b[checksum_at + 4..]
  }

  same_outline(a, b)
  page_has_size(b)
  rest_is_alike(a, b, template_for(a), place, a.size)
}

// Two pages have the same public text and the same lengths, but may say anything in their secrets
// and other visitor spans. Replacing the visitor span at `place`, with text of any length, changes
// both their gzips' lengths by the same amount.
pub proof fn gzip_keeps_visitors_apart(
  a: [Span],
  new_a: [Span],
  b: [Span],
  new_b: [Span],
  place: Size,
) {
  require have_same_outline(a, b), differ_only_at(a, new_a, place), differ_only_at(b, new_b, place)
  require a[place].label == :visitor, a[place].bytes == b[place].bytes
  require new_a[place].bytes == new_b[place].bytes

  claim if pack_gzip(a) returns gzip_a
      and pack_gzip(new_a) returns new_gzip_a
      and pack_gzip(b) returns gzip_b
      and pack_gzip(new_b) returns new_gzip_b {
    new_gzip_a.size - gzip_a.size == new_gzip_b.size - gzip_b.size
  }

  same_outline(a, b)
  same_outline(new_a, new_b)
  one_filling_differs(a, new_a, place)
  one_filling_differs(b, new_b, place)
}

// Whether two pages have the same labels, and the same bytes in every span but one.
pub spec fn differ_only_at(a: [Span], b: [Span], place: Int) -> Bool {
  a.size == b.size and 0 <= place < a.size and every i in 0..a.size {
    a[i].label == b[i].label and (i == place or a[i].bytes == b[i].bytes)
  }
}

// Whether two pages have the same labels, the same public text and the same lengths.
pub spec fn have_same_outline(a: [Span], b: [Span]) -> Bool {
  have_same_shape(a, b) and every i in 0..a.size { a[i].bytes.size == b[i].bytes.size }
}

spec fn page_size_in(spans: [Span]) -> Int { spans.sum(span => span.bytes.size) }

spec fn trailer_of(page: [u8]) -> [u8] {
  claim result.size == 8

  crc.crc32_of(0, page).le_bytes()[..] + u32.wrap(page.size).le_bytes()[..]
}

spec fn gzip_of(spans: [Span]) -> [u8] {
  gzip_header[..] + filled_to(spans, template_for(spans), spans.size) + trailer_of(page_of(spans))
}

spec fn gzip_size_in(spans: [Span]) -> Int {
  gzip_header.size + template_for(spans).bytes.size + fillings_size(spans) + gzip_trailer_size
}

spec fn are_parts_of(parts: GzipParts, spans: [Span]) -> Bool {
  parts.page_size == page_size_in(spans)
    and parts.gzip_size == gzip_size_in(spans)
    and identical(parts.template, template_for(spans))
    and parts.template.ends.size == spans.size
    and stream.are_places(parts.template.ends, parts.template.bytes.size)
    and are_fillings_of(parts.fillings, spans)
}

spec fn are_fillings_of(fillings: [Filling?], spans: [Span]) -> Bool {
  fillings.size == spans.size
    and every i, filling in fillings { bytes_of(filling) == filling_of(spans[i]) }
}

spec fn bytes_of(filling: Filling?) -> [u8] {
  given = filling else return []
  match given {
    :stored(bytes) => stored.encoding(bytes)
    :compressed(bytes) => bytes
  }
}

// The compressor is given nothing but the outline.
spec fn template_for(spans: [Span]) -> Stream {
  opaque
  if spans.size > 1 << 48 or page_size_in(spans) > outline.max_size {
    return Stream { bytes: [], ends: [] }
  }

  stream.compress(outline_of(spans))
}

// The proofs keep their own limit, so that they refuse a change to the code's.
spec fn is_over_memo_limit(span: Span) -> Bool { span.label == :visitor and span.bytes.size > 140 }

// What fills a span's gap depends on that span alone.
spec fn filling_of(span: Span) -> [u8] {
  opaque
  match span.label {
    :public => []
    :visitor if is_over_memo_limit(span) => stream.compress_alone(span.bytes)
    :visitor | :secret => stored.encoding(span.bytes)
  }
}

spec fn fillings_size(spans: [Span]) -> Int { spans.sum(span => filling_of(span).size) }

// The template with its gaps filled, through the first `count` spans and up to the next one's gap.
spec fn filled_to(spans: [Span], template: Stream, count: Int) -> [u8] {
  if count <= 0 or count > spans.size { return between(template, 0) }
  filled_to(spans, template, count - 1) + filling_of(spans[count - 1]) + between(template, count)
}

// The template's bytes just before a span's gap, or after the last.
spec fn between(template: Stream, number: Int) -> [u8] {
  start = template.ends.get(number - 1) else 0
  end = template.ends.get(number) else template.bytes.size
  if start <= end <= template.bytes.size { template.bytes[start..end] } else { [] }
}

spec fn is_outline_of(pieces: [outline.Piece], spans: [Span]) -> Bool {
  pieces.size == spans.size and every i, piece in pieces {
    match piece {
      :text(bytes) => spans[i].label == :public and bytes == spans[i].bytes
      :hole(size) => spans[i].label != :public and size == spans[i].bytes.size
    }
  }
}

proof fn little_is_added(spans: [Span], pieces: [outline.Piece]) {
  require is_outline_of(pieces, spans)
  claim stream.most_for(pieces) + 1000 * fillings_size(spans)
    <= 1001 * page_size_in(spans) + 5000 * spans.size

  if spans.last() is some(last) {
    little_is_added(spans[..spans.size - 1], pieces[..spans.size - 1])
  }
}

proof fn page_has_size(spans: [Span]) { claim page_of(spans).size == page_size_in(spans) }

proof fn same_outline(a: [Span], b: [Span]) {
  require have_same_outline(a, b)
  claim page_size_in(a) == page_size_in(b), identical(template_for(a), template_for(b))
}

proof fn one_filling_differs(a: [Span], b: [Span], place: Size) {
  require differ_only_at(a, b, place)
  claim fillings_size(a) - fillings_size(b) == filling_of(a[place]).size - filling_of(b[place]).size
}

// Once two pages' gzips have passed the span at `place`, they go on alike.
proof fn rest_is_alike(a: [Span], b: [Span], template: Stream, place: Size, count: Int) {
  require differ_only_at(a, b, place), 0 <= count <= a.size

  spec (filled_a, filled_b) = (filled_to(a, template, count), filled_to(b, template, count))
  spec head = filled_to(a, template, place)
  claim if count <= place { filled_a == filled_b }
  claim if count > place {
    filled_a == head + filling_of(a[place]) + after(a, template, place, count)
      and filled_b == head + filling_of(b[place]) + after(a, template, place, count)
  }

  if count > 0 { rest_is_alike(a, b, template, place, count - 1) }
}

spec fn after(spans: [Span], template: Stream, place: Int, count: Int) -> [u8] {
  if count <= max(place + 1, 0) or count > spans.size { return between(template, place + 1) }
  after(spans, template, place, count - 1) + filling_of(spans[count - 1]) + between(template, count)
}
