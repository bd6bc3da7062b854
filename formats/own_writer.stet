// Writes hush's own format, which FORMAT.md describes.
//
// A page is taken apart by label before anything is compressed, and the compressor is never given
// the secrets.

part of hush

import leb128
import ../codec/blocks
import ../codec/chains { Chains, no_dictionary }
import ../codec/varint

const format_version: u8 = 1

inline fn write_page(spans: [Span]) -> List<u8> {
  sizes = sizes_of(spans)
  compressed = compress(without_secrets(spans, sizes))

  var packed = List<u8>()
  packed.reserve_exact(1 + leb128.max_size + sizes.secrets + compressed.size)
  packed.push(format_version)
  leb128.put(edit packed, u64(sizes.secrets))
  add_secrets(spans, edit packed)
  packed.extend(compressed)
  proof page_reads_back(spans, compressed)
  packed
}

// All that the compressor is told about a page. It doesn't even have the secrets' lengths.
type OpenParts {
  // The public spans, joined.
  template: List<u8> = [],
  // Where the other spans go in the template, and their labels.
  layout: List<u8> = [],
  visitor_texts: List<[u8]> = [],
}

// How much room each part of a page needs.
data Sizes { template: Size, secrets: Size, holes: Size, visitor_spans: Size }

fn sizes_of(spans: [Span]) -> Sizes {
  claim result.secrets == secrets_size(spans)

  var template = 0, secrets = 0, holes = 0, visitor_spans = 0
  for span in spans {
    match span.label {
      :public => template += span.bytes.size
      :visitor => visitor_spans += 1
      :secret => {
        secrets += varint.size_of(span.bytes.size) + span.bytes.size
        holes += 1
      }
    }
  }

  Sizes { template, secrets, holes: holes + visitor_spans, visitor_spans }
}

fn without_secrets(spans: [Span], sizes: Sizes) -> OpenParts {
  claim result.template == template_of(spans)
  claim result.layout == layout_of(spans)
  claim result.visitor_texts == visitor_texts_of(spans)

  var parts = OpenParts {}, last_hole = 0
  parts.template.reserve_exact(sizes.template + chains.padding)
  parts.layout.reserve_exact(2 * sizes.holes + chains.padding)
  parts.visitor_texts.reserve_exact(sizes.visitor_spans)
  for at, span in spans {
    invariant parts.template.size - last_hole == trailing_gap(spans[..at])

    if span.label == :public {
      parts.template.extend(span.bytes)
      continue
    }

    gap = parts.template.size - last_hole
    leb128.put(edit parts.layout, u64(2 * gap + Int(span.label == :secret)))
    last_hole = parts.template.size
    if span.label == :visitor { parts.visitor_texts.push(span.bytes) }
  }

  parts
}

fn add_secrets(spans: [Span], edit packed: List<u8>) {
  claim packed == old packed + secrets_of(spans)

  for span in spans {
    if span.label == :secret {
      leb128.put(edit packed, u64(span.bytes.size))
      packed.extend(span.bytes)
    }
  }
}

// Visitor spans that are shorter than this are hashed together, in batches of about this many
// bytes.
const batch_size = 1 << 14

fn compress(take parts: OpenParts) -> List<u8> {
  claim never panics
  claim terminates
  claim result.size
    == compressed_size((old parts).layout, (old parts).template, (old parts).visitor_texts)
  claim has_parts(result, (old parts).layout, (old parts).template, (old parts).visitor_texts)

  var output = compress_text(take parts.layout, no_dictionary)
  spec layout_blocks = output
  (template_blocks, template) = compress_template(take parts.template)
  output.extend(template_blocks)

  var rest = parts.visitor_texts[..]
  spec total = output.size + visitors_size(rest, template)
  spec head = output
  spec texts = rest
  proof blocks.no_texts(template.text())
  while not rest.is_empty() {
    invariant output.size + visitors_size(rest, template) == total
    invariant rest.size <= texts.size,
      rest == texts[texts.size - rest.size..],
      head.is_prefix_of(output)
    invariant blocks.are_texts(
      output[head.size..],
      template.text(),
      texts[..texts.size - rest.size],
    )
    decreases rest.size

    spec before = output
    count = batch_count(rest, template)
    if count > 0 {
      blocks.compress_batch(rest[..count], template, edit output)
      prove visitors_size(rest[..count], template)
        == rest[..count].sum(text => blocks.size_in_batch(text, template))
    } else {
      output.extend(compress_text(rest[0], template))
      proof blocks.one_text(output[before.size..], template.text(), rest[0])
      prove rest[..1] == [rest[0]]
    }

    spec (done, more) = (texts[..texts.size - rest.size], rest[..max(count, 1)])
    proof blocks.texts_join(before[head.size..], output[before.size..], template.text(), done, more)
    rest = rest[max(count, 1)..]
    prove output[head.size..] == before[head.size..] + output[before.size..],
      texts[..texts.size - rest.size] == done + more
  }

  proof parts_read_back(
    layout_blocks,
    template_blocks,
    output[head.size..],
    (old parts).layout,
    template.text(),
    texts,
  )
  prove output == layout_blocks + template_blocks + output[head.size..]
  output
}

// Returns the template's blocks, and the chains that make it a dictionary.
fn compress_template(take template: List<u8>) -> (List<u8>, Chains) {
  claim never panics
  claim terminates
  claim result.1.is_dictionary(), result.1.text() == old template
  claim blocks.is_text(result.0, [], old template)

  var chained = Chains.of_text(template)
  output = blocks.compress(edit chained, no_dictionary)
  (output, chained)
}

// This can see nothing of the page but one text and the dictionary, and can't change either.
fn compress_text(take text: List<u8>, dictionary: Chains) -> List<u8> {
  proved require dictionary.is_dictionary()
  claim never panics
  claim terminates
  claim blocks.is_text(result, dictionary.text(), old text)

  var chained = Chains.of_text(text)
  blocks.compress(edit chained, dictionary)
}

// How many of the first texts make the next batch.
fn batch_count(texts: [[u8]], template: Chains) -> Size {
  claim result <= texts.size, every text in texts[..result] { is_batched(text, template) }
  claim chains.joined_size(texts[..result]) <= chains.max_batch_size
  claim if result == 0 and texts.size > 0 { not is_batched(texts[0], template) }

  var size = 0
  for count, text in texts {
    if size >= batch_size or not is_batched(text, template) { return count }
    size += text.size
  }

  texts.size
}

// A batch is kept simple enough to prove that its texts don't affect each other. Each is one block,
// no position wraps, and with a dictionary no runs are looked for.
fn is_batched(text: [u8], template: Chains) -> Bool {
  text.size < batch_size and template.is_searchable()
}
