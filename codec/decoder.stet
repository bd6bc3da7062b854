// Reads the bits of one coded block.

import ./bits
import ./built_in
import ./input { Input, UnpackError }
import ./chains { min_length }
import ./lookup {
  Tables, copy_mask, distance_in, distance_width, literal_count, literals_width, value_of, width_of,
}
import ./prefix_code { Found, length_of, symbol_of }
import ./symbols { first_length }
import ./symbols

// A copy moves this many bytes at a time.
const copy_step = 32

// Reading a block may write this far past its end.
pub const spare_bytes = 2 * copy_step

const built_in_tables: Tables = Tables(built_in.words, 0, prefix_code.max_length)

// Fills the buffer from `start` up to its spare bytes. It's all that the block's copies can read.
pub inline fn read_block(edit source: Input, edit buffer: [u8], start: Size) {
  used = if source.rest.first() is some(first) and first & 1 == 1 {
    read_with_own_code(source.rest, edit buffer, start)
  } else {
    read_symbols(source.rest, 1, built_in_tables, edit buffer, start)
  }

  _ = source.bytes(used)
}

fn read_with_own_code(bytes: [u8], edit buffer: [u8], start: Size) -> Size {
  var reader = bits.Reader(bytes, 1)
  var words = symbols.read_words(edit reader) else fail problem(reader)
  if not symbols.number_words(edit words) { fail problem(reader) }
  read_symbols(bytes, reader.position, Tables(words, buffer.size - start), edit buffer, start)
}

// The zeros that are read past the end can look like any mistake.
fn problem(reader: bits.Reader) -> UnpackError {
  if reader.is_past_end() { :truncated } else { :corrupt }
}

// Reads from bit `first_bit` on, and returns how many bytes have then been used.
simd fn read_symbols(
  bytes: [u8],
  first_bit: Size,
  tables: Tables,
  edit buffer: [u8],
  start: Size,
) -> Size {
  require start + spare_bytes <= buffer.size

  end = buffer.size - spare_bytes
  var at = start, position = first_bit
  loop {
    (at, position) = read_quickly(bytes, position, tables, edit buffer, at)
    if at >= end { break }

    (at, position) = read_carefully(bytes, position, tables, edit buffer, at)
  }

  // The last literals may have been read from bits that aren't this block's.
  for byte in buffer[end..at] { position -= tables.literal_widths[byte] }
  position.ceil_div(8)
}

// Reads one literal or copy. Returns where that leaves the buffer and the input.
inline fn read_carefully(
  bytes: [u8],
  position: Size,
  tables: Tables,
  edit buffer: [u8],
  at: Size,
) -> (Size, Size) {
  // One word holds a whole copy, which has at most 52 bits.
  var reader = bits.Reader(bytes, position), word = reader.peek()
  first = look_up(tables.first_code, word)
  if length_of(first) == 0 { fail problem(reader) }
  if symbol_of(first) < first_length {
    buffer[at] = u8(symbol_of(first))
    return (at + 1, position + length_of(first))
  }

  length = min_length + read_number(first, edit word, edit reader)
  second = look_up(tables.second_code, word)
  distance = 1 + read_number(second, edit word, edit reader)
  if length_of(second) == 0 or distance > at or length > buffer.size - spare_bytes - at {
    fail problem(reader)
  }

  repeat(edit buffer, at, length, distance)
  (at + length, reader.position)
}

inline fn read_number(found: Found, edit word: u64, edit reader: bits.Reader) -> Int {
  bucket = symbol_of(found) % 32
  offset_width = symbols.extra_bits(bucket)
  offset = bits.low_bits(word >> length_of(found), offset_width)
  word >>= length_of(found) + offset_width
  reader.skip(length_of(found) + offset_width)
  symbols.bucket_start(bucket) + offset
}

// Reads literals and short copies that have short words. It stops at anything else, at the block's
// end or near the input's. Returns where that leaves the buffer and the input.
simd fn read_quickly(
  bytes: [u8],
  first_bit: Size,
  tables: Tables,
  edit buffer: [u8],
  start: Size,
) -> (Size, Size) {
  require spare_bytes <= buffer.size, tables.quick_entries.size > 0

  entries = tables.quick_entries[..]
  end = buffer.size - spare_bytes
  last_position = 8 * (bytes.size - 8)
  if first_bit > last_position { return (start, first_bit) }

  var at = start, position = first_bit, word = bytes.load_le64(position >> 3) >> (position & 7)
  while at < end and position <= last_position {
    // The first lookup uses the bits that were left over, so it needn't wait for this load.
    fresh = bytes.load_le64(position >> 3) >> (position & 7)
    first = look_up(entries, word)
    word = fresh >> literals_width(first)
    second = look_up(entries, word)
    word >>= width_of(second)

    // What comes next is hard to predict, so a length is taken as no literals, and literals as an
    // empty copy.
    buffer.store_le16(at, value_of(first))
    at += literal_count(first)
    position += literals_width(first)
    buffer.store_le16(at, value_of(second))
    at += literal_count(second)
    mask = copy_mask(second)
    bucket = tables.quick_distances[u8.wrap(word)] & u32.wrap(mask)
    length = value_of(second) & mask
    distance = distance_in(bucket, word)
    if length > copy_step or length > distance or distance > at or at + length > end {
      return (at, position + literals_width(second))
    }

    buffer.copy32((at - distance) & mask, at)
    at += length
    position += width_of(second) + distance_width(bucket)
    word >>= distance_width(bucket)
  }

  (at, position)
}

inline fn look_up<T: Plain>(entries: [T], word: u64) -> T {
  require entries.size > 0

  entries[Int(word & u64(entries.size - 1))]
}

inline fn repeat(edit buffer: [u8], start: Size, length: Size, distance: Size) {
  require 1 <= distance <= start, start + length + copy_step <= buffer.size

  // Each of the first steps doubles what there is of a short period.
  var at = start, period = distance
  while at < start + length {
    buffer.copy32(at - period, at)
    at += min(period, copy_step)
    if period < copy_step { period *= 2 }
  }
}
