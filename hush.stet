// Compresses a page without letting its packed length say anything about the secrets inside it.
//
//     packed = hush.pack([hush.public("<p>"), hush.visitor(query), hush.secret(token)])
//     page = hush.unpack(packed, max_size: 1 << 20)
//
// Visitor text isn't kept private. Text that's private is a secret, whoever wrote it.
//
// A page is taken apart by label before anything is compressed, and the compressor is never given
// the secrets. FORMAT.md describes the packed bytes.

pub module

part proofs/body, proofs/format, proofs/gzip, proofs/isolation, proofs/round_trip

import crc
import leb128
import system
import ./codec/blocks
import ./codec/chains { Chains, no_dictionary }
import ./codec/deflate/outline
import ./codec/deflate/stored
import ./codec/deflate/stream { Stream }
import ./codec/input { Input }
import ./codec/proofs/format { Read, Rest, number_reads_back, read_number, read_text }
import ./codec/varint

const format_version: u8 = 1

// Only `secret` keeps text private. `visitor` doesn't.
pub type Label = public | visitor | secret
pub data Span { label: Label, bytes: [u8] }
pub type UnpackError = input.UnpackError

// Text that anyone may know, such as the template. The packed length can reveal it.
pub fn public(bytes: [u8]) -> Span { Span { label: :public, bytes } }

// Text that an attacker could have chosen. It isn't kept private: it's compressed against public
// text and itself, so the packed length can reveal it. Text that's private is a secret.
pub fn visitor(bytes: [u8]) -> Span { Span { label: :visitor, bytes } }

// Text that's private, whoever wrote it. It's written as plain bytes, and only its length affects
// the packed length. To hide that too, pad each secret by itself, after escaping it. Nothing here
// pads it, and an unpadded balance tells how large it is.
pub fn secret(bytes: [u8]) -> Span { Span { label: :secret, bytes } }

// Packs the page that the spans make when they're joined in order.
pub fn pack(spans: [Span]) -> List<u8> {
  claim never panics except [sizes_of]
  claim terminates
  claim result.size == packed_size(spans)
  claim head_of(spans).is_prefix_of(result)
  claim page_in(result) == page_of(spans)

  // The public text reads back by itself, and each visitor span with only that before it.
  claim has_parts(
    result[head_of(spans).size..],
    layout_of(spans),
    template_of(spans),
    visitor_texts_of(spans),
  )

  sizes = sizes_of(spans)
  compressed = compress(without_secrets(spans, sizes))

  var packed = List<u8>()
  packed.reserve_exact(1 + leb128.max_size + sizes.secrets + compressed.size)
  packed.push(format_version)
  leb128.put(edit packed, u64(sizes.secrets))
  add_secrets(spans, edit packed)
  packed.extend(compressed)
  proof page_reads_back(spans, compressed)
  packed
}

// Returns the page that `pack` was given. A small input can stand for a huge page, so pass
// `max_size` if you don't trust the sender.
pub fn unpack(packed: [u8], max_size: Size = system.default_decode_limit) -> List<u8>
    fails UnpackError {
  claim never panics
  claim terminates
  claim if succeeds { result.size <= max_size }
  claim if page_in(packed) is some(whole) and whole.size <= max_size {
    succeeds and result == whole
  } else {
    fails
  }

  // It never blames a limit that so few bytes couldn't reach, whatever sizes they give.
  claim if fails :too_large { max_size < blocks.block_size * packed.size }

  var source = Input(packed)
  version = source.bytes(1)[0]
  if version != format_version { fail :unknown_version(version) }

  section_size = source.number()
  var secrets = Input(source.bytes(section_size))

  // Each hole is one number in the layout, and at least one more byte of the input.
  var layout = List<u8>()
  layout_size = blocks.read_text(
    edit source,
    edit layout,
    0,
    leb128.max_size * packed.size,
  ) catch :too_large {
    fail :truncated
  }

  layout.truncate(layout_size)

  // This holds the template, and after it the one visitor span that's being read. So no copy can
  // reach a secret or another visitor span.
  var history = List<u8>()
  template_size = blocks.read_text(edit source, edit history, 0, max_size)

  // Visitor text seldom shrinks to under a third, so this is nearly always room enough.
  var page = List<u8>()
  page.reserve_exact(
    min(template_size + section_size + 3 * source.rest.size, max_size) + spare_bytes
  )

  spec template = history[..template_size]
  var holes = Input(layout), template_at = 0, written = 0, room = max_size - template_size
  while not holes.is_empty() {
    // Each byte of the limit has been written, is still in the template, or is room for the holes.
    invariant room >= 0, written + (template_size - template_at) + room == max_size
    invariant max_size - room + blocks.block_size * (source.rest.size + secrets.rest.size)
      <= blocks.block_size * packed.size
    invariant history[..template_size] == template
    invariant filled(
      page[..written],
      holes.rest,
      template[template_at..],
      secrets.rest,
      source.rest,
      template,
    ) == page_in(packed)

    decreases holes.rest.size

    hole = holes.number() catch _ { fail :corrupt }
    gap = hole / 2
    if gap > template_size - template_at { fail :corrupt }
    written = add_piece<64>(history[template_at..], gap, edit page, written)
    template_at += gap

    if hole % 2 == 1 {
      size = secrets.number() catch _ { fail :corrupt }
      rest = secrets.rest
      _ = secrets.bytes(size) catch _ { fail :corrupt }
      if size > room { fail :too_large }
      written = add_piece<32>(rest, size, edit page, written)
      room -= size
    } else {
      size = blocks.read_text(edit source, edit history, template_size, room) - template_size
      written = add_piece<160>(history[template_size..], size, edit page, written)
      room -= size
    }
  }

  if not source.is_empty() or not secrets.is_empty() { fail :corrupt }
  page.truncate(written)
  page.extend(history[template_at..template_size])
  page
}

// A page that's being put together is kept up to this much longer than what's been written.
const spare_bytes = 1024

// Writes the first `size` bytes at `at`, and returns where they end. Copying a fixed number is much
// faster, so a short piece brings up to `n` bytes with it, which the next piece writes over.
inline fn add_piece<n>(bytes: [u8], size: Size, edit page: List<u8>, at: Size) -> Size {
  proved require size <= bytes.size, at <= page.size
  claim result == at + size, result <= page.size, page[..result] == (old page)[..at] + bytes[..size]

  if size <= n and n <= bytes.size and at + n <= page.size {
    page[at..at + n].copy_from(bytes[..n])
  } else {
    add_long_piece(bytes[..size], edit page, at)
  }

  at + size
}

fn add_long_piece(bytes: [u8], edit page: List<u8>, at: Size) {
  page.truncate(at)
  page.extend(bytes)
  page.grow_by(spare_bytes, 0)
}

// It has no name, comment or time, and names no operating system.
const gzip_header: [u8; 10] = [0x1f, 0x8b, 8, 0, 0, 0, 0, 0, 0, 0xff]

// Packs the same page as standard gzip, which a browser can open. Send it with `Content-Encoding:
// gzip`, and with `Cache-Control: no-transform` so that no proxy compresses it afresh.
pub fn pack_gzip(spans: [Span]) -> List<u8> {
  claim never panics except [page_size_of]
  claim terminates
  claim result.size <= page_size_in(spans) + 25 + 8 * spans.size + page_size_in(spans) / 1000
  claim result.size == 18 + template_for(spans).bytes.size + fillings_size(spans)
  claim result
    == gzip_header[..]
      + filled_to(spans, template_for(spans), spans.size)
      + trailer_of(page_of(spans))

  gzip_from(spans, gzip_parts(spans))
}

// A gzip that's been compressed but not put together.
type GzipParts { template: Stream, long_fillings: List<List<u8>>, page_size: Size }

// Any other visitor span is written as plain bytes, like a secret.
fn is_long_visitor(span: Span) -> Bool {
  span.label == :visitor and span.bytes.size >= stream.min_alone_size
}

fn gzip_parts(spans: [Span]) -> GzipParts {
  claim are_parts_of(result, spans)
  claim gzip_size_in(spans)
    <= page_size_in(spans) + 25 + 8 * spans.size + page_size_in(spans) / 1000

  page_size = page_size_of(spans)
  template = stream.compress(outline_of(spans))
  proof unfold template_for(spans)
  proof little_is_added(spans, outline_of(spans))

  var long_fillings = List<List<u8>>()
  for span in spans {
    proof unfold filling_of(span)
    if is_long_visitor(span) { long_fillings.push(stream.compress_alone(span.bytes)) }
  }

  GzipParts { template, long_fillings, page_size }
}

// How long the gzip will be. Its header and trailer take 18 bytes.
fn gzip_size(spans: [Span], parts: GzipParts) -> Int {
  proved require are_parts_of(parts, spans), gzip_size_in(spans) <= 1 << 60
  claim result == gzip_size_in(spans)

  var size = 18 + parts.template.bytes.size, long_count = 0
  for i, span in spans {
    invariant size == 18 + parts.template.bytes.size + fillings_size(spans[..i])
    invariant long_count == long_count_in(spans[..i])

    proof unfold filling_of(span)
    if is_long_visitor(span) {
      size += parts.long_fillings[long_count].size
      long_count += 1
    } else if span.label != :public {
      size += stored.size_of(span.bytes.size)
    }
  }

  size
}

fn gzip_from(spans: [Span], parts: GzipParts) -> List<u8> {
  proved require are_parts_of(parts, spans)
  claim result.size == gzip_size_in(spans), result == gzip_of(spans)

  template = parts.template
  var gzip = copy gzip_header[..], template_at = 0, long_count = 0
  for i, span in spans {
    invariant template_at == (template.ends.get(i - 1) else 0)
    invariant long_count == long_count_in(spans[..i])
    invariant gzip.size == 10 + template_at + fillings_size(spans[..i])
    invariant gzip + between(template, i) == gzip_header[..] + filled_to(spans, template, i)

    proof unfold filling_of(span)
    gzip.extend(template.bytes[template_at..template.ends[i]])
    template_at = template.ends[i]
    if is_long_visitor(span) {
      gzip.extend(parts.long_fillings[long_count])
      long_count += 1
    } else if span.label != :public {
      stored.add(span.bytes, edit gzip)
    }
  }

  gzip.extend(template.bytes[template_at..])
  gzip.extend(gzip_trailer(spans, parts.page_size))
  gzip
}

fn page_size_of(spans: [Span]) -> Size {
  claim result == page_size_in(spans)

  var size = 0
  for span in spans { size += span.bytes.size }
  size
}

// All that gzip's compressor is told about a page: its public text, and the other spans' lengths.
fn outline_of(spans: [Span]) -> List<outline.Piece> {
  claim is_outline_of(result, spans), outline.room_for(result) <= page_size_in(spans)

  spans.map(span => if span.label == :public { :text(span.bytes) } else { :hole(span.bytes.size) })
}

// The page's checksum, and its size modulo 2^32.
fn gzip_trailer(spans: [Span], page_size: Size) -> List<u8> {
  proved require page_size == page_size_in(spans)
  claim result == trailer_of(page_of(spans))

  var checksum = u32(0)
  for i, span in spans {
    invariant checksum == crc.crc32_of(0, page_of(spans[..i])),
      page_of(spans[..i]).size == page_size_in(spans[..i])

    checksum = crc.crc32(checksum, span.bytes)
  }

  concat([checksum.le_bytes(), u32.wrap(page_size).le_bytes()])
}

// A response's body. Send `Content-Encoding: gzip` just when `is_gzip` is true, and `Cache-Control:
// no-transform` either way.
pub data Body { bytes: List<u8>, is_gzip: Bool }

// The page's gzip, or the spans joined if the browser doesn't accept gzip or gzip is no shorter.
// But the lengths aren't compared if there are several visitor spans and one has over 140 bytes.
pub fn body_for(spans: [Span], accepts_gzip: Bool) -> Body {
  claim never panics except [page_size_of]
  claim terminates
  claim result.bytes == if result.is_gzip { gzip_of(spans) } else { page_of(spans) }
  claim result.bytes.size == if result.is_gzip { gzip_size_in(spans) } else { page_size_in(spans) }
  claim result.is_gzip
    == (accepts_gzip and (gzip_size_in(spans) < page_size_in(spans) or must_be_gzip(spans)))
  claim if not accepts_gzip { stream.compress never called }

  if accepts_gzip {
    parts = gzip_parts(spans)
    if gzip_size(spans, parts) < parts.page_size or choice_could_leak(spans) {
      return Body { bytes: gzip_from(spans, parts), is_gzip: true }
    }
  }

  Body { bytes: joined(spans), is_gzip: false }
}

// A long visitor span's text shows in the gzip's length, and not in the plain page's. If another
// visitor could tip the page from one to the other, what theirs adds would depend on that text.
// It makes no difference whether this text did compress, since that would show too.
fn choice_could_leak(spans: [Span]) -> Bool {
  claim result == must_be_gzip(spans)

  spans.any(is_long_visitor) and spans.count(span => span.label == :visitor) > 1
}

fn joined(spans: [Span]) -> List<u8> {
  claim result == page_of(spans), result.size == page_size_in(spans)

  var page = List<u8>()
  page.reserve_exact(page_size_of(spans))
  for span in spans { page.extend(span.bytes) }
  page
}

pub data Report { page_size: Size, packed_size: Size, unrestricted_size: Size }

// The bytes that the labels cost. It can be negative, since a template repeats in longer runs once
// the other spans have been taken out of it.
pub fn Report.given_up(self) -> Int { @packed_size - @unrestricted_size }

// Packs the page twice: with its labels, and as if all of it were public.
//
// The unrestricted size depends on the secrets' contents, and is just what an attacker wants to
// see. So measure sample pages, or guard a report as you would the page's secrets.
pub fn measure(spans: [Span]) -> Report { report_for(spans, pack) }

// The same report about `pack_gzip`, which is just as private.
pub fn measure_gzip(spans: [Span]) -> Report { report_for(spans, pack_gzip) }

fn report_for(spans: [Span], packed: fn([Span]) -> List<u8>) -> Report {
  page = joined(spans)
  Report {
    page_size: page.size,
    packed_size: packed(spans).size,
    unrestricted_size: packed([public(page)]).size,
  }
}

// All that the compressor is told about a page. It doesn't even have the secrets' lengths.
type OpenParts {
  // The public spans, joined.
  template: List<u8> = [],
  // Where the other spans go in the template, and their labels.
  layout: List<u8> = [],
  visitor_texts: List<[u8]> = [],
}

// How much room each part of a page needs.
data Sizes { template: Size, secrets: Size, holes: Size, visitor_spans: Size }

fn sizes_of(spans: [Span]) -> Sizes {
  claim result.secrets == secrets_size(spans)

  var template = 0, secrets = 0, holes = 0, visitor_spans = 0
  for span in spans {
    match span.label {
      :public => template += span.bytes.size
      :visitor => visitor_spans += 1
      :secret => {
        secrets += varint.size_of(span.bytes.size) + span.bytes.size
        holes += 1
      }
    }
  }

  Sizes { template, secrets, holes: holes + visitor_spans, visitor_spans }
}

fn without_secrets(spans: [Span], sizes: Sizes) -> OpenParts {
  claim result.template == template_of(spans)
  claim result.layout == layout_of(spans)
  claim result.visitor_texts == visitor_texts_of(spans)

  var parts = OpenParts {}, last_hole = 0
  parts.template.reserve_exact(sizes.template + chains.padding)
  parts.layout.reserve_exact(2 * sizes.holes + chains.padding)
  parts.visitor_texts.reserve_exact(sizes.visitor_spans)
  for at, span in spans {
    invariant parts.template.size - last_hole == trailing_gap(spans[..at])

    if span.label == :public {
      parts.template.extend(span.bytes)
      continue
    }

    gap = parts.template.size - last_hole
    leb128.put(edit parts.layout, u64(2 * gap + Int(span.label == :secret)))
    last_hole = parts.template.size
    if span.label == :visitor { parts.visitor_texts.push(span.bytes) }
  }

  parts
}

fn add_secrets(spans: [Span], edit packed: List<u8>) {
  claim packed == old packed + secrets_of(spans)

  for span in spans {
    if span.label == :secret {
      leb128.put(edit packed, u64(span.bytes.size))
      packed.extend(span.bytes)
    }
  }
}

// Visitor spans that are shorter than this are hashed together, in batches of about this many
// bytes.
const batch_size = 1 << 14

fn compress(take parts: OpenParts) -> List<u8> {
  claim never panics
  claim terminates
  claim result.size
    == compressed_size((old parts).layout, (old parts).template, (old parts).visitor_texts)
  claim has_parts(result, (old parts).layout, (old parts).template, (old parts).visitor_texts)

  var output = compress_alone(take parts.layout, no_dictionary)
  spec layout_blocks = output
  (template_blocks, template) = compress_template(take parts.template)
  output.extend(template_blocks)

  var rest = parts.visitor_texts[..]
  spec total = output.size + visitors_size(rest, template)
  spec head = output
  spec texts = rest
  proof blocks.no_texts(template.text())
  while not rest.is_empty() {
    invariant output.size + visitors_size(rest, template) == total
    invariant rest.size <= texts.size,
      rest == texts[texts.size - rest.size..],
      head.is_prefix_of(output)
    invariant blocks.are_texts(
      output[head.size..],
      template.text(),
      texts[..texts.size - rest.size],
    )
    decreases rest.size

    spec before = output
    count = batch_count(rest, template)
    if count > 0 {
      blocks.compress_batch(rest[..count], template, edit output)
      prove visitors_size(rest[..count], template)
        == rest[..count].sum(text => blocks.size_in_batch(text, template))
    } else {
      output.extend(compress_alone(rest[0], template))
      proof blocks.one_text(output[before.size..], template.text(), rest[0])
      prove rest[..1] == [rest[0]]
    }

    spec (done, more) = (texts[..texts.size - rest.size], rest[..max(count, 1)])
    proof blocks.texts_join(before[head.size..], output[before.size..], template.text(), done, more)
    rest = rest[max(count, 1)..]
    prove output[head.size..] == before[head.size..] + output[before.size..],
      texts[..texts.size - rest.size] == done + more
  }

  proof parts_read_back(
    layout_blocks,
    template_blocks,
    output[head.size..],
    (old parts).layout,
    template.text(),
    texts,
  )
  prove output == layout_blocks + template_blocks + output[head.size..]
  output
}

// Returns the template's blocks, and the chains that make it a dictionary.
fn compress_template(take template: List<u8>) -> (List<u8>, Chains) {
  claim never panics
  claim terminates
  claim result.1.is_dictionary(), result.1.text() == old template
  claim blocks.is_text(result.0, [], old template)

  var chained = Chains.of_text(template)
  output = blocks.compress(edit chained, no_dictionary)
  (output, chained)
}

// This can see nothing of the page but one text and the dictionary, and can't change either.
fn compress_alone(take text: List<u8>, dictionary: Chains) -> List<u8> {
  proved require dictionary.is_dictionary()
  claim never panics
  claim terminates
  claim blocks.is_text(result, dictionary.text(), old text)

  var chained = Chains.of_text(text)
  blocks.compress(edit chained, dictionary)
}

// How many of the first texts make the next batch.
fn batch_count(texts: [[u8]], template: Chains) -> Size {
  claim result <= texts.size, every text in texts[..result] { is_batched(text, template) }
  claim chains.joined_size(texts[..result]) <= chains.max_batch_size
  claim if result == 0 and texts.size > 0 { not is_batched(texts[0], template) }

  var size = 0
  for count, text in texts {
    if size >= batch_size or not is_batched(text, template) { return count }
    size += text.size
  }

  texts.size
}

// A batch is kept simple enough to prove that its texts don't affect each other. Each is one block,
// no position wraps, and with a dictionary no runs are looked for.
fn is_batched(text: [u8], template: Chains) -> Bool {
  text.size < batch_size and template.is_searchable()
}
