// Reads the bits of one coded block.

import ./bits
import ./built_in
import ./input { Input, UnpackError }
import ./chains { min_length }
import ./lookup {
  Tables, copy_mask, distance_in, distance_width, literal_count, literals_width, value_of, width_of,
}
import ./prefix_code { Found, length_of, symbol_of }
import ./symbols { first_length }
import ./symbols

// A copy moves this many bytes at a time.
const copy_step = 32

// Reading a block may write this far past its end.
pub const spare_bytes = 2 * copy_step

const built_in_tables: Tables = Tables(built_in.words, 0, prefix_code.max_length)

// Adds a block of `size` bytes to the history at `start`, and returns where it ends. The history is
// all that its copies can read, and needs its spare bytes after the block.
pub inline fn read_block(edit source: Input, size: Size, edit history: [u8], start: Size) -> Size {
  proved require start + size + spare_bytes <= history.size
  claim never panics
  claim terminates
  claim if succeeds { result == start + size }
  claim history[..start] == (old history)[..start], source.rest.size <= (old source).rest.size

  edit buffer = history[..start + size + spare_bytes]
  (end, used) = if source.rest.first() is some(first) and first & 1 == 1 {
    read_with_own_code(source.rest, edit buffer, start)
  } else {
    read_symbols(source.rest, 1, built_in_tables, edit buffer, start)
  }

  _ = source.bytes(used)
  end
}

fn read_with_own_code(bytes: [u8], edit buffer: [u8], start: Size) -> (Size, Size) {
  proved require start + spare_bytes <= buffer.size
  claim never panics
  claim terminates
  claim if succeeds { result.0 == buffer.size - spare_bytes }
  claim buffer[..start] == (old buffer)[..start]

  var reader = bits.Reader(bytes, 1)
  var words = symbols.read_words(edit reader) else fail problem(reader)
  if not symbols.number_words(edit words) { fail problem(reader) }
  read_symbols(bytes, reader.position, Tables(words, buffer.size - start), edit buffer, start)
}

// The zeros that are read past the end can look like any mistake.
fn problem(reader: bits.Reader) -> UnpackError {
  if reader.is_past_end() { :truncated } else { :corrupt }
}

// Fills the buffer from `start` up to its spare bytes, reading from bit `first_bit` on. Returns how
// far it's filled, and how many bytes have been used.
simd fn read_symbols(
  bytes: [u8],
  first_bit: Size,
  tables: Tables,
  edit buffer: [u8],
  start: Size,
) -> (Size, Size) {
  require start + spare_bytes <= buffer.size
  proved require first_bit <= 1 << 32
  claim never panics
  claim terminates
  claim if succeeds { result.0 == buffer.size - spare_bytes }
  claim buffer[..start] == (old buffer)[..start]

  end = buffer.size - spare_bytes
  var at = start, position = first_bit
  loop {
    invariant start <= at <= end, buffer[..start] == (old buffer)[..start]
    invariant 0 <= position <= (1 << 33) + 8 * bytes.size + 64 * at
    decreases end - at

    (at, position) = read_quickly(bytes, position, tables, edit buffer, at)
    if at >= end { break }

    (at, position) = read_carefully(bytes, position, tables, edit buffer, at)
  }

  // The last literals may have been read from bits that aren't this block's.
  while at > end {
    invariant at < end + 4, bits_between(buffer, end, at, tables) <= position <= 1 << 56

    at -= 1
    position -= tables.literal_widths[buffer[at]]
  }

  (at, position.ceil_div(8))
}

// The bits of the words of up to four literals.
spec fn bits_between(buffer: [u8], from: Int, to: Int, tables: Tables) -> Int {
  claim result >= 0

  bits_at(buffer, from, to, tables)
    + bits_at(buffer, from + 1, to, tables)
    + bits_at(buffer, from + 2, to, tables)
    + bits_at(buffer, from + 3, to, tables)
}

spec fn bits_at(buffer: [u8], at: Int, end: Int, tables: Tables) -> Int {
  if 0 <= at < min(end, buffer.size) { tables.literal_widths[buffer[at]] } else { 0 }
}

// Reads one literal or copy. Returns where that leaves the buffer and the input.
inline fn read_carefully(
  bytes: [u8],
  position: Size,
  tables: Tables,
  edit buffer: [u8],
  at: Size,
) -> (Size, Size) {
  proved require at + spare_bytes < buffer.size, position <= 1 << 55
  claim never panics
  claim terminates
  claim if succeeds {
    at < result.0 <= buffer.size - spare_bytes and result.1 <= position + 64
  }

  claim buffer[..at] == (old buffer)[..at]

  // One word holds a whole copy, which has at most 52 bits.
  var reader = bits.Reader(bytes, position), word = reader.peek()
  first = look_up(tables.first_code, word)
  if length_of(first) == 0 { fail problem(reader) }
  if symbol_of(first) < first_length {
    buffer[at] = u8(symbol_of(first))
    return (at + 1, position + length_of(first))
  }

  length = min_length + read_number(first, edit word, edit reader)
  second = look_up(tables.second_code, word)
  distance = 1 + read_number(second, edit word, edit reader)
  if length_of(second) == 0 or distance > at or length > buffer.size - spare_bytes - at {
    fail problem(reader)
  }

  repeat(edit buffer, at, length, distance)
  (at + length, reader.position)
}

inline fn read_number(found: Found, edit word: u64, edit reader: bits.Reader) -> Int {
  bucket = symbol_of(found) % 32
  offset_width = symbols.extra_bits(bucket)
  offset = bits.low_bits(word >> length_of(found), offset_width)
  word >>= length_of(found) + offset_width
  reader.skip(length_of(found) + offset_width)
  symbols.bucket_start(bucket) + offset
}

// Reads literals and short copies that have short words. It stops at anything else, at the block's
// end or near the input's. Returns where that leaves the buffer and the input.
simd fn read_quickly(
  bytes: [u8],
  first_bit: Size,
  tables: Tables,
  edit buffer: [u8],
  start: Size,
) -> (Size, Size) {
  require spare_bytes <= buffer.size, tables.quick_entries.size > 0
  proved require start + spare_bytes <= buffer.size
  claim never panics
  claim terminates
  claim buffer[..start] == (old buffer)[..start]
  claim result.1 <= max(first_bit, 8 * bytes.size + 128)

  // Only literals go past the block's end, and their bits can be given back.
  claim start <= result.0 < buffer.size - spare_bytes + 4
  claim bits_between(buffer, buffer.size - spare_bytes, result.0, tables) <= result.1

  entries = tables.quick_entries[..]
  end = buffer.size - spare_bytes
  last_position = 8 * (bytes.size - 8)
  if first_bit > last_position { return (start, first_bit) }

  var at = start, position = first_bit, word = bytes.load_le64(position >> 3) >> (position & 7)
  while at < end and position <= last_position {
    invariant start <= at <= end, buffer[..start] == (old buffer)[..start]
    invariant 0 <= position <= 8 * bytes.size + 128
    decreases end - at

    // The first lookup uses the bits that were left over, so it needn't wait for this load.
    fresh = bytes.load_le64(position >> 3) >> (position & 7)
    first = look_up(entries, word)
    word = fresh >> literals_width(first)
    second = look_up(entries, word)
    word >>= width_of(second)

    // What comes next is hard to predict, so a length is taken as no literals, and literals as an
    // empty copy.
    spec from = at
    prove lookup.is_entry(first, tables.literal_widths),
      lookup.is_entry(second, tables.literal_widths)
    proof unfold lookup.is_entry(second, tables.literal_widths)
    at = put_literals(first, edit buffer, at, proof_only(tables))
    position += literals_width(first)
    at = put_literals(second, edit buffer, at, proof_only(tables))
    prove bits_between(buffer, from, at, tables) <= literals_width(first) + literals_width(second)
    mask = copy_mask(second)
    bucket = tables.quick_distances[u8.wrap(word)] & u32.wrap(mask)
    length = value_of(second) & mask
    distance = distance_in(bucket, word)
    if length > copy_step or length > distance or distance > at or at + length > end {
      return (at, position + literals_width(second))
    }

    buffer.copy32((at - distance) & mask, at)
    at += length
    position += width_of(second) + distance_width(bucket)
    word >>= distance_width(bucket)
  }

  (at, position)
}

inline fn put_literals(
  entry: lookup.Entry,
  edit buffer: [u8],
  at: Size,
  tables: ProofOnly<Tables>,
) -> Size {
  proved require lookup.is_entry(entry, tables.literal_widths), at + 2 <= buffer.size
  claim result == at + literal_count(entry), result <= at + 2, buffer[..at] == (old buffer)[..at]
  claim bits_between(buffer, at, result, tables) <= literals_width(entry)

  proof unfold lookup.is_entry(entry, tables.literal_widths)
  buffer.store_le16(at, value_of(entry))
  at + literal_count(entry)
}

inline fn look_up<T: Plain>(entries: [T], word: u64) -> T {
  require entries.size > 0

  entries[Int(word & u64(entries.size - 1))]
}

inline fn repeat(edit buffer: [u8], start: Size, length: Size, distance: Size) {
  require 1 <= distance <= start, start + length + copy_step <= buffer.size
  claim never panics
  claim terminates
  claim buffer[..start] == (old buffer)[..start]

  // Each of the first steps doubles what there is of a short period.
  var at = start, period = distance
  while at < start + length {
    invariant start <= at, 1 <= period <= at, buffer[..start] == (old buffer)[..start]

    buffer.copy32(at - period, at)
    at += min(period, copy_step)
    if period < copy_step { period *= 2 }
  }
}
