// A packed page, as FORMAT.md describes it, in the form of a slow reader.

part of hush

import ../codec/proofs/format { Read, Rest, number_reads_back, read_number, read_text }

pub spec fn page_in(packed: [u8]) -> [u8]? {
  opaque
  if packed.first() != 1 { return none }

  section = try read_number(packed[1..])
  if section.value > section.rest.size { return none }
  layout = try read_text(section.rest[section.value..], [])
  template = try read_text(layout.rest, [])
  filled(
    [],
    layout.history,
    template.history,
    section.rest[..section.value],
    template.rest,
    template.history,
  )
}

// Adds each hole to the page, after the template's bytes that come before it.
spec fn filled(
  page: [u8],
  holes: [u8],
  gaps: [u8],
  secrets: [u8],
  source: [u8],
  template: [u8],
) -> [u8]? {
  opaque

  decreases holes.size
  claim if result is some(whole) { whole.size >= page.size + gaps.size }
  claim if result is not none { holes.size <= leb128.max_size * (secrets.size + source.size) }

  if holes.size == 0 {
    return if secrets.size + source.size == 0 { page + gaps } else { none }
  }

  hole = try read_number(holes)
  gap = hole.value / 2
  if gap > gaps.size { return none }
  if hole.value % 2 == 1 {
    size = try read_number(secrets)
    if size.value > size.rest.size { return none }
    filled(
      page + gaps[..gap] + size.rest[..size.value],
      hole.rest,
      gaps[gap..],
      size.rest[size.value..],
      source,
      template,
    )
  } else {
    text = try read_text(source, template)
    filled(
      page + gaps[..gap] + text.history[template.size..],
      hole.rest,
      gaps[gap..],
      secrets,
      text.rest,
      template,
    )
  }
}
