// Writes a page as gzip (RFC 1952).
//
// The compressor is given the public text and only the lengths of the other spans. It leaves a gap
// for each of those, which is filled from that span alone.

part of hush

import crc
import ../codec/deflate/outline
import ../codec/deflate/stored
import ../codec/deflate/stream { Stream }

// It has no name, comment or time, and names no operating system.
const gzip_header: [u8; 10] = [0x1f, 0x8b, 8, 0, 0, 0, 0, 0, 0, 0xff]

// A gzip that's been compressed but not put together.
type GzipParts { template: Stream, long_fillings: List<List<u8>>, page_size: Size }

// Any other visitor span is written as plain bytes, like a secret.
fn is_long_visitor(span: Span) -> Bool {
  span.label == :visitor and span.bytes.size >= stream.min_alone_size
}

fn gzip_parts(spans: [Span]) -> GzipParts {
  claim are_parts_of(result, spans)
  claim gzip_size_in(spans)
    <= page_size_in(spans) + 25 + 8 * spans.size + page_size_in(spans) / 1000

  page_size = page_size_of(spans)
  template = stream.compress(outline_of(spans))
  proof unfold template_for(spans)
  proof little_is_added(spans, outline_of(spans))

  var long_fillings = List<List<u8>>()
  for span in spans {
    proof unfold filling_of(span)
    if is_long_visitor(span) { long_fillings.push(stream.compress_alone(span.bytes)) }
  }

  GzipParts { template, long_fillings, page_size }
}

// How long the gzip will be. Its header and trailer take 18 bytes.
fn gzip_size(spans: [Span], parts: GzipParts) -> Int {
  proved require are_parts_of(parts, spans), gzip_size_in(spans) <= 1 << 60
  claim result == gzip_size_in(spans)

  var size = 18 + parts.template.bytes.size, long_count = 0
  for i, span in spans {
    invariant size == 18 + parts.template.bytes.size + fillings_size(spans[..i])
    invariant long_count == long_count_in(spans[..i])

    proof unfold filling_of(span)
    if is_long_visitor(span) {
      size += parts.long_fillings[long_count].size
      long_count += 1
    } else if span.label != :public {
      size += stored.size_of(span.bytes.size)
    }
  }

  size
}

fn gzip_from(spans: [Span], parts: GzipParts) -> List<u8> {
  proved require are_parts_of(parts, spans)
  claim result.size == gzip_size_in(spans), result == gzip_of(spans)

  template = parts.template
  var gzip = copy gzip_header[..], template_at = 0, long_count = 0
  for i, span in spans {
    invariant template_at == (template.ends.get(i - 1) else 0)
    invariant long_count == long_count_in(spans[..i])
    invariant gzip.size == 10 + template_at + fillings_size(spans[..i])
    invariant gzip + between(template, i) == gzip_header[..] + filled_to(spans, template, i)

    proof unfold filling_of(span)
    gzip.extend(template.bytes[template_at..template.ends[i]])
    template_at = template.ends[i]
    if is_long_visitor(span) {
      gzip.extend(parts.long_fillings[long_count])
      long_count += 1
    } else if span.label != :public {
      stored.add(span.bytes, edit gzip)
    }
  }

  gzip.extend(template.bytes[template_at..])
  gzip.extend(gzip_trailer(spans, parts.page_size))
  gzip
}

// All that gzip's compressor is told about a page: its public text, and the other spans' lengths.
fn outline_of(spans: [Span]) -> List<outline.Piece> {
  claim is_outline_of(result, spans), outline.room_for(result) <= page_size_in(spans)

  spans.map(span => if span.label == :public { :text(span.bytes) } else { :hole(span.bytes.size) })
}

// The page's checksum, and its size modulo 2^32.
fn gzip_trailer(spans: [Span], page_size: Size) -> List<u8> {
  proved require page_size == page_size_in(spans)
  claim result == trailer_of(page_of(spans))

  var checksum = u32(0)
  for i, span in spans {
    invariant checksum == crc.crc32_of(0, page_of(spans[..i])),
      page_of(spans[..i]).size == page_size_in(spans[..i])

    checksum = crc.crc32(checksum, span.bytes)
  }

  concat([checksum.le_bytes(), u32.wrap(page_size).le_bytes()])
}
