// Writes a page as gzip (RFC 1952).
//
// The compressor is given the public text and only the lengths of the other spans. It leaves a gap
// for each of those, which is filled from that span alone.

part of hush

import crc
import ../codec/deflate/outline
import ../codec/deflate/stored
import ../codec/deflate/stream { Stream }

// It has no name, comment or time, and names no operating system.
const gzip_header: [u8; 10] = [0x1f, 0x8b, 8, 0, 0, 0, 0, 0, 0, 0xff]
const gzip_trailer_size = 8

// A memo has up to this many bytes, and isn't compressed. That would save little and take long, and
// its text would show in the length, so a page of memos could no longer go plain.
const max_memo_size = 140

fn is_long_visitor(span: Span) -> Bool {
  span.label == :visitor and span.bytes.size > max_memo_size
}

// What goes in a span's gap.
type Filling = stored([u8]) | compressed(List<u8>)

// Public text is in the template, and has no gap.
inline fn filling_for(span: Span) -> Filling? {
  claim bytes_of(result) == filling_of(span)

  if span.label == :public { return none }
  if is_long_visitor(span) { return :compressed(stream.compress_alone(span.bytes)) }
  :stored(span.bytes)
}

inline fn Filling.size(self) -> Int {
  claim result == bytes_of(self).size

  match self {
    :stored(bytes) => stored.size_of(bytes.size)
    :compressed(bytes) => bytes.size
  }
}

inline fn Filling.add_to(self, edit gzip: List<u8>) {
  claim gzip == old gzip + bytes_of(self)

  match self {
    :stored(bytes) => stored.add(bytes, edit gzip)
    :compressed(bytes) => gzip.extend(bytes)
  }
}

// A gzip that's been compressed but not put together, so that `body_for` can learn its length
// without copying the secrets. The fillings go in the spans' order.
type GzipParts { template: Stream, fillings: List<Filling?>, page_size: Size, gzip_size: Int }

fn gzip_parts(spans: [Span]) -> GzipParts {
  claim are_parts_of(result, spans)
  claim gzip_size_in(spans)
    <= page_size_in(spans) + 25 + 8 * spans.size + page_size_in(spans) / 1000

  page_size = page_size_of(spans)
  template = stream.compress(outline_of(spans))
  proof unfold template_for(spans)
  proof little_is_added(spans, outline_of(spans))

  var fillings = List<Filling?>(), size = gzip_header.size + template.bytes.size + gzip_trailer_size
  fillings.reserve_exact(spans.size)
  for i, span in spans {
    invariant are_fillings_of(fillings, spans[..i])
    invariant size + fillings_size(spans) == gzip_size_in(spans) + fillings_size(spans[..i])

    filling = filling_for(span)
    size += filling?.size() else 0
    fillings.push(filling)
  }

  GzipParts { template, fillings, page_size, gzip_size: size }
}

fn gzip_from(spans: [Span], parts: GzipParts) -> List<u8> {
  proved require are_parts_of(parts, spans)
  claim result.size == gzip_size_in(spans), result == gzip_of(spans)

  template = parts.template
  var gzip = copy gzip_header[..], template_at = 0
  gzip.reserve_exact(parts.gzip_size - gzip.size)
  for i in 0..spans.size {
    spec last_end = template.ends.get(i - 1) else 0

    invariant 0 <= template_at <= last_end <= template.bytes.size
    invariant gzip.size == gzip_header.size + template_at + fillings_size(spans[..i])
    invariant gzip + template.bytes[template_at..last_end] + between(template, i)
      == gzip_header[..] + filled_to(spans, template, i)

    filling = parts.fillings[i] else continue
    gzip.extend(template.bytes[template_at..template.ends[i]])
    template_at = template.ends[i]
    filling.add_to(edit gzip)
  }

  gzip.extend(template.bytes[template_at..])
  gzip.extend(gzip_trailer(spans, parts.page_size))
  gzip
}

// All that gzip's compressor is told about a page: its public text, and the other spans' lengths.
fn outline_of(spans: [Span]) -> List<outline.Piece> {
  claim is_outline_of(result, spans), outline.room_for(result) <= page_size_in(spans)

  spans.map(span => if span.label == :public { :text(span.bytes) } else { :hole(span.bytes.size) })
}

// The page's checksum, and its size modulo 2^32.
fn gzip_trailer(spans: [Span], page_size: Size) -> List<u8> {
  proved require page_size == page_size_in(spans)
  claim result == trailer_of(page_of(spans))

  var checksum = u32(0)
  for i, span in spans {
    invariant checksum == crc.crc32_of(0, page_of(spans[..i])),
      page_of(spans[..i]).size == page_size_in(spans[..i])

    checksum = crc.crc32(checksum, span.bytes)
  }

  concat([checksum.le_bytes(), u32.wrap(page_size).le_bytes()])
}
