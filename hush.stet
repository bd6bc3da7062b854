// Compresses a page without letting its packed length say anything about the secrets inside it.
//
//     packed = hush.pack([hush.public("<p>"), hush.visitor(query), hush.secret(token)])
//     page = hush.unpack(packed, max_size: 1 << 20)
//
// A page is taken apart by label before anything is compressed, and the compressor is never given
// the secrets. FORMAT.md describes the packed bytes.

pub module

part proofs/isolation

import leb128
import system
import ./codec/blocks
import ./codec/chains { Chains, no_dictionary }
import ./codec/input { Input }

const format_version: u8 = 1

pub type Label = public | visitor | secret
pub data Span { label: Label, bytes: [u8] }
pub type UnpackError = input.UnpackError

// Text that anyone may know, such as the template. The packed length can reveal it.
pub fn public(bytes: [u8]) -> Span { Span { label: :public, bytes } }

// Text that an attacker could have chosen. It's compressed against public text and itself.
pub fn visitor(bytes: [u8]) -> Span { Span { label: :visitor, bytes } }

// Text that's written as plain bytes. Only its length affects the packed length.
pub fn secret(bytes: [u8]) -> Span { Span { label: :secret, bytes } }

// Packs the page that the spans make when they're joined in order.
pub fn pack(spans: [Span]) -> List<u8> {
  secrets = secret_section(spans)
  var packed: List<u8> = [format_version]
  leb128.put(edit packed, u64(secrets.size))
  packed.extend(secrets)
  packed.append(compress(without_secrets(spans)))
  packed
}

// Returns the page that `pack` was given. A small input can stand for a huge page, so pass
// `max_size` if you don't trust the sender.
pub fn unpack(packed: [u8], max_size: Size = system.default_decode_limit) -> List<u8>
    fails UnpackError {
  tested claim if succeeds { result.size <= max_size }

  var source = Input(packed)
  version = source.bytes(1)[0]
  if version != format_version { fail :unknown_version(version) }

  section_size = source.number()
  var secrets = Input(source.bytes(section_size))

  // Each hole is one number in the layout, and at least one more byte of the input.
  var layout = List<u8>()
  layout_size = blocks.read_text(
    edit source,
    edit layout,
    0,
    leb128.max_size * packed.size,
  ) catch :too_large {
    fail :truncated
  }

  layout.truncate(layout_size)

  // This holds the template, and after it the one visitor span that's being read. So no copy can
  // reach a secret or another visitor span.
  var history = List<u8>()
  template_size = blocks.read_text(edit source, edit history, 0, max_size)

  var page = List<u8>(), holes = Input(layout), template_at = 0, room = max_size - template_size
  while not holes.is_empty() {
    hole = holes.number() catch _ { fail :corrupt }
    gap = hole / 2
    if gap > template_size - template_at { fail :corrupt }
    page.extend(history[template_at..template_at + gap])
    template_at += gap

    if hole % 2 == 1 {
      size = secrets.number() catch _ { fail :corrupt }
      if size > room { fail :too_large }
      page.extend(secrets.bytes(size) catch _ { fail :corrupt })
      room -= size
    } else {
      end = blocks.read_text(edit source, edit history, template_size, room)
      page.extend(history[template_size..end])
      room -= end - template_size
    }
  }

  if not source.is_empty() or not secrets.is_empty() { fail :corrupt }
  page.extend(history[template_at..template_size])
  page
}

pub data Report { page_size: Size, packed_size: Size, unrestricted_size: Size }

// The bytes that the labels cost. It can be negative, since a template repeats in longer runs once
// the other spans have been taken out of it.
pub fn Report.given_up(self) -> Int { @packed_size - @unrestricted_size }

// Packs the page twice: with its labels, and as if all of it were public.
//
// The unrestricted size depends on the secrets' contents, and is just what an attacker wants to
// see. So measure sample pages, or guard a report as you would the page's secrets.
pub fn measure(spans: [Span]) -> Report {
  var page = List<u8>()
  for span in spans { page.extend(span.bytes) }
  Report {
    page_size: page.size,
    packed_size: pack(spans).size,
    unrestricted_size: pack([public(page)]).size,
  }
}

// All that the compressor is told about a page. It doesn't even have the secrets' lengths.
type OpenParts {
  // The public spans, joined.
  template: List<u8> = [],
  // Where the other spans go in the template, and their labels.
  layout: List<u8> = [],
  visitor_texts: List<[u8]> = [],
}

fn without_secrets(spans: [Span]) -> OpenParts {
  claim result.template == template_of(spans)
  claim result.layout == layout_of(spans)
  claim result.visitor_texts == visitor_texts_of(spans)

  var parts = OpenParts {}, last_hole = 0
  for at, span in spans {
    invariant parts.template.size - last_hole == trailing_gap(spans[..at])

    if span.label == :public {
      parts.template.extend(span.bytes)
      continue
    }

    gap = parts.template.size - last_hole
    leb128.put(edit parts.layout, u64(2 * gap + Int(span.label == :secret)))
    last_hole = parts.template.size
    if span.label == :visitor { parts.visitor_texts.push(span.bytes) }
  }

  parts
}

fn secret_section(spans: [Span]) -> List<u8> {
  claim result.size == secrets_size(spans)

  var section = List<u8>()
  for span in spans {
    if span.label == :secret {
      leb128.put(edit section, u64(span.bytes.size))
      section.extend(span.bytes)
    }
  }

  section
}

// Short visitor spans are hashed together, in batches of about this many bytes.
const batch_size = 1 << 14

fn compress(take parts: OpenParts) -> List<u8> {
  var output = List<u8>()
  layout = Chains.of_text(take parts.layout)
  blocks.compress(layout, [layout.size], no_dictionary, edit output)
  template = Chains.of_text(take parts.template)
  blocks.compress(template, [template.size], no_dictionary, edit output)

  var batch = List<u8>(), ends = List<Size>()
  for number, text in parts.visitor_texts {
    batch.extend(text)
    ends.push(batch.size)
    if batch.size >= batch_size or number == parts.visitor_texts.size - 1 {
      blocks.compress(Chains(batch.take(), ends, template), ends, template, edit output)
      ends.clear()
    }
  }

  output
}
