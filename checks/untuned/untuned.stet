// The package as it was before it was tuned. It's slower and simpler, and the tests expect the same
// packed bytes, pages and failures from both. Change this one first if the answers have to change.

import hush { Span }
import leb128
import ./blocks
import ./input { Input, UnpackError }
import ./matcher { Chains }

const format_version: u8 = 1

// Packs the page that the spans make when they're joined in order.
pub fn pack(spans: [Span]) -> List<u8> {
  secrets = secret_section(spans)
  var packed: List<u8> = [format_version]
  leb128.put(edit packed, u64(secrets.size))
  packed.extend(secrets)
  packed.append(compress(without_secrets(spans)))
  packed
}

// Returns the page that `pack` was given. A small input can stand for a huge page, so pass
// `max_size` if you don't trust the sender.
pub fn unpack(packed: [u8], max_size: Size) -> List<u8> fails UnpackError {
  var source = Input(packed)
  version = source.bytes(1)[0]
  if version != format_version { fail :unknown_version(version) }

  section_size = source.number()
  var secrets = Input(source.bytes(section_size))

  // Each hole is one number in the layout, and at least one more byte of the input.
  var layout = List<u8>()
  blocks.read_text(edit source, edit layout, leb128.max_size * packed.size) catch :too_large {
    fail :truncated
  }

  // This holds the template, and after it the one visitor span that's being read. So no copy can
  // reach a secret or another visitor span.
  var history = List<u8>()
  blocks.read_text(edit source, edit history, max_size)
  template_size = history.size

  var page = List<u8>(), holes = Input(layout), template_at = 0, room = max_size - template_size
  while not holes.is_empty() {
    hole = holes.number() catch _ { fail :corrupt }
    gap = hole / 2
    if gap > template_size - template_at { fail :corrupt }
    page.extend(history[template_at..template_at + gap])
    template_at += gap

    if hole % 2 == 1 {
      size = secrets.number() catch _ { fail :corrupt }
      secret = secrets.bytes(size) catch _ { fail :corrupt }
      if size > room { fail :too_large }
      page.extend(secret)
      room -= size
    } else {
      blocks.read_text(edit source, edit history, room)
      page.extend(history[template_size..])
      room -= history.size - template_size
      history.truncate(template_size)
    }
  }

  if not source.is_empty() or not secrets.is_empty() { fail :corrupt }
  page.extend(history[template_at..])
  page
}

// All that the compressor is told about a page. It doesn't even have the secrets' lengths.
type OpenParts {
  // The public spans, joined.
  template: List<u8> = [],
  // Where the other spans go in the template, and their labels.
  layout: List<u8> = [],
  visitor_texts: List<[u8]> = [],
}

fn without_secrets(spans: [Span]) -> OpenParts {
  var parts = OpenParts {}, last_hole = 0
  for span in spans {
    if span.label == :public {
      parts.template.extend(span.bytes)
      continue
    }

    gap = parts.template.size - last_hole
    leb128.put(edit parts.layout, u64(2 * gap + Int(span.label == :secret)))
    last_hole = parts.template.size
    if span.label == :visitor { parts.visitor_texts.push(span.bytes) }
  }

  parts
}

fn secret_section(spans: [Span]) -> List<u8> {
  var section = List<u8>()
  for span in spans {
    if span.label == :secret {
      leb128.put(edit section, u64(span.bytes.size))
      section.extend(span.bytes)
    }
  }

  section
}

fn compress(parts: OpenParts) -> List<u8> {
  no_dictionary = Chains("")
  template = Chains(parts.template)
  var output = blocks.compress(Chains(parts.layout), no_dictionary)
  output.extend(blocks.compress(template, no_dictionary))
  for text in parts.visitor_texts { output.extend(compress_visitor_text(text, template)) }

  output
}

// This can see nothing of the page but one span and the template, and can't change the template.
fn compress_visitor_text(text: [u8], template: Chains) -> List<u8> {
  blocks.compress(Chains(text), template)
}
