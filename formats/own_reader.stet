// Reads hush's own format, from bytes that may be damaged or forged.

part of hush

import leb128
import ../codec/blocks
import ../codec/input { Input }

inline fn read_page(packed: [u8], max_size: Size) -> List<u8> fails UnpackError {
  var source = Input(packed)
  version = source.bytes(1)[0]
  if version != format_version { fail :unknown_version(version) }

  section_size = source.number()
  var secrets = Input(source.bytes(section_size))

  // Each hole is one number in the layout, and at least one more byte of the input.
  var layout = List<u8>()
  layout_size = blocks.read_text(
    edit source,
    edit layout,
    0,
    leb128.max_size * packed.size,
  ) catch :too_large {
    fail :truncated
  }

  layout.truncate(layout_size)

  // This holds the template, and after it the one visitor span that's being read. So no copy can
  // reach a secret or another visitor span.
  var history = List<u8>()
  template_size = blocks.read_text(edit source, edit history, 0, max_size)

  // Visitor text seldom shrinks to under a third, so this is nearly always room enough.
  var page = List<u8>()
  page.reserve_exact(
    min(template_size + section_size + 3 * source.rest.size, max_size) + spare_bytes
  )

  spec template = history[..template_size]
  var holes = Input(layout), template_at = 0, written = 0, room = max_size - template_size
  while not holes.is_empty() {
    // Each byte of the limit has been written, is still in the template, or is room for the holes.
    invariant room >= 0, written + (template_size - template_at) + room == max_size
    invariant max_size - room + blocks.block_size * (source.rest.size + secrets.rest.size)
      <= blocks.block_size * packed.size
    invariant history[..template_size] == template
    invariant filled(
      page[..written],
      holes.rest,
      template[template_at..],
      secrets.rest,
      source.rest,
      template,
    ) == page_in(packed)

    decreases holes.rest.size

    hole = holes.number() catch _ { fail :corrupt }
    gap = hole / 2
    if gap > template_size - template_at { fail :corrupt }
    written = add_piece<gap_copy_size>(history[template_at..], gap, edit page, written)
    template_at += gap

    if hole % 2 == 1 {
      size = secrets.number() catch _ { fail :corrupt }
      rest = secrets.rest
      _ = secrets.bytes(size) catch _ { fail :corrupt }
      if size > room { fail :too_large }
      written = add_piece<secret_copy_size>(rest, size, edit page, written)
      room -= size
    } else {
      size = blocks.read_text(edit source, edit history, template_size, room) - template_size
      written = add_piece<visitor_copy_size>(history[template_size..], size, edit page, written)
      room -= size
    }
  }

  if not source.is_empty() or not secrets.is_empty() { fail :corrupt }
  page.truncate(written)
  page.extend(history[template_at..template_size])
  page
}

// How many bytes `add_piece` copies at once for each kind of piece. Each is a whole number of
// vectors that covers the usual piece: the markup between two holes, a token or an amount, and a
// memo. They only affect speed, and any others would give the same page.
const gap_copy_size = 64
const secret_copy_size = 32
const visitor_copy_size = 160

// A page that's being put together is kept up to this much longer than what's been written.
const spare_bytes = 1024

// Writes the first `size` bytes at `at`, and returns where they end. Copying a fixed number is much
// faster, so a short piece brings up to `n` bytes with it, which the next piece writes over.
inline fn add_piece<n>(bytes: [u8], size: Size, edit page: List<u8>, at: Size) -> Size {
  proved require size <= bytes.size, at <= page.size
  claim result == at + size, result <= page.size, page[..result] == (old page)[..at] + bytes[..size]

  if size <= n and n <= bytes.size and at + n <= page.size {
    page[at..at + n].copy_from(bytes[..n])
  } else {
    add_long_piece(bytes[..size], edit page, at)
  }

  at + size
}

fn add_long_piece(bytes: [u8], edit page: List<u8>, at: Size) {
  page.truncate(at)
  page.extend(bytes)
  page.grow_by(spare_bytes, 0)
}
