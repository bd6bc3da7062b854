// Reads the bits of one coded block.

part proofs/decoder

import cursor/low_bits { number_at, word_matches }
import ./bits
import ./built_in
import ./input { Input, UnpackError }
import ./chains { min_length }
import ./lookup {
  Tables, copy_mask, distance_in, distance_width, literal_count, literals_width, value_of, width_of,
}
import ./prefix_code { Found, length_of, symbol_of, Word, index_width, word_for }
import ./proofs/format { Progress, number_after, width_with_offset, with_copy, word_at }
import ./symbols { first_length }

// A copy moves this many bytes at a time.
const copy_step = 32

// Reading a block may write this far past its end.
pub const spare_bytes = 2 * copy_step

const built_in_tables: Tables = Tables(built_in.code.words, 0, prefix_code.max_length)

// Adds a block of `size` bytes to the history at `start`, and returns where it ends. The history is
// all that its copies can read, and needs its spare bytes after the block.
pub inline fn read_block(edit source: Input, size: Size, edit history: [u8], start: Size) -> Size {
  proved require start + size + spare_bytes <= history.size
  claim never panics
  claim never fails :too_large
  claim terminates
  claim if succeeds { result == start + size }
  claim if format.read_coded((old source).rest, (old history)[..start], size) is some(block) {
    succeeds and history[..start + size] == block.history and source.rest == block.rest
  } else {
    fails
  }

  claim history[..start] == (old history)[..start], source.rest.size <= (old source).rest.size

  proof unfold format.read_coded(source.rest, history[..start], size)
  prove number_at(source.rest, 0, 1) == Int(source.rest.first() is some(first) and first & 1 == 1)
  edit buffer = history[..start + size + spare_bytes]
  (end, used) = if source.rest.first() is some(first) and first & 1 == 1 {
    read_with_own_code(source.rest, edit buffer, start)
  } else {
    read_symbols(source.rest, 1, built_in_tables, edit buffer, start)
  }

  _ = source.bytes(used)
  end
}

fn read_with_own_code(bytes: [u8], edit buffer: [u8], start: Size) -> (Size, Size) {
  proved require start + spare_bytes <= buffer.size, number_at(bytes, 0, 1) == 1
  claim never panics
  claim never fails :too_large
  claim terminates
  claim if succeeds { result.0 == buffer.size - spare_bytes }
  claim buffer[..start] == (old buffer)[..start]
  claim if format.read_code(bytes) is some(begun)
      and format.read_symbols(
        bytes,
        begun.position,
        begun.code,
        (old buffer)[..start],
        buffer.size - spare_bytes,
      ) is some(read) {
    succeeds and buffer[..result.0] == read.history and result.1 == (read.position + 7) / 8
  } else {
    fails
  }

  var reader = bits.Reader(bytes, 1)
  var words = symbols.read_words(edit reader) else fail problem(reader)
  if not symbols.number_words(edit words) { fail problem(reader) }
  read_symbols(bytes, reader.position, Tables(words, buffer.size - start), edit buffer, start)
}

// The zeros that are read past the end can look like any mistake.
fn problem(reader: bits.Reader) -> UnpackError {
  if reader.is_past_end() { :truncated } else { :corrupt }
}

// Fills the buffer from `start` up to its spare bytes, reading from bit `first_bit` on. Returns how
// far it's filled, and how many bytes have been used.
simd fn read_symbols(
  bytes: [u8],
  first_bit: Size,
  tables: Tables,
  edit buffer: [u8],
  start: Size,
) -> (Size, Size) {
  require start + spare_bytes <= buffer.size
  proved require first_bit <= 1 << 32
  claim never panics
  claim never fails :too_large
  claim terminates
  claim if succeeds { result.0 == buffer.size - spare_bytes }
  claim buffer[..start] == (old buffer)[..start]
  claim if format.read_symbols(
    bytes,
    first_bit,
    tables.code,
    (old buffer)[..start],
    buffer.size - spare_bytes,
  ) is some(read) {
    succeeds and buffer[..result.0] == read.history and result.1 == (read.position + 7) / 8
  } else {
    fails
  }

  end = buffer.size - spare_bytes
  var at = start, position = first_bit
  spec whole = outcome(bytes, tables, buffer, at, position)
  proof unfold outcome(bytes, tables, buffer, at, position)
  loop {
    invariant start <= at <= end, buffer[..start] == (old buffer)[..start]
    invariant 0 <= position <= (1 << 33) + 8 * bytes.size + 64 * at
    invariant outcome(bytes, tables, buffer, at, position) == whole
    decreases end - at

    (at, position) = read_quickly(bytes, position, tables, edit buffer, at)
    if at >= end { break }

    (at, position) = read_carefully(bytes, position, tables, edit buffer, at)
  }

  // The last literals may have been read from bits that aren't this block's.
  while at > end {
    invariant end <= at < end + 4, bits_between(buffer, end, at, tables) <= position <= 1 << 56
    invariant outcome(bytes, tables, buffer, at, position) == whole

    proof unfold outcome(bytes, tables, buffer, at, position)
    at -= 1
    position -= tables.literal_widths[buffer[at]]
  }

  proof unfold outcome(bytes, tables, buffer, at, position)
  proof unfold format.read_symbols(bytes, position, tables.code, buffer[..end], end)
  (at, position.ceil_div(8))
}

// Reads one literal or copy. Returns where that leaves the buffer and the input.
inline fn read_carefully(
  bytes: [u8],
  position: Size,
  tables: Tables,
  edit buffer: [u8],
  at: Size,
) -> (Size, Size) {
  proved require at + spare_bytes < buffer.size, position <= 1 << 55
  spec whole = outcome(bytes, tables, old buffer, at, position)
  claim never panics
  claim never fails :too_large
  claim terminates
  claim if succeeds {
    at < result.0 <= buffer.size - spare_bytes and result.1 <= position + 64
  }

  claim buffer[..at] == (old buffer)[..at]
  claim if succeeds {
    outcome(bytes, tables, buffer, result.0, result.1) == whole
  } else {
    whole is none
  }

  // One word holds a whole copy, which has at most 52 bits.
  var reader = bits.Reader(bytes, position), word = reader.peek()
  proof unfold outcome(bytes, tables, buffer, at, position)
  proof unfold format.read_symbols(
    bytes,
    position,
    tables.code,
    buffer[..at],
    buffer.size - spare_bytes,
  )
  first = look_up(tables.first_code, word)
  proof table_gives_word(tables.first_code, tables.code.first, word, bytes, position)
  if length_of(first) == 0 { fail problem(reader) }
  if symbol_of(first) < first_length {
    buffer[at] = u8(symbol_of(first))
    prove buffer[..at + 1] == (old buffer)[..at] + [u8(symbol_of(first))]
    proof unfold outcome(bytes, tables, buffer, at + 1, position + length_of(first))
    return (at + 1, position + length_of(first))
  }

  length = min_length + read_number(first, edit word, edit reader, proof_only(56))
  second = look_up(tables.second_code, word)
  proof table_gives_word(tables.second_code, tables.code.second, word, bytes, reader.position)
  distance = 1 + read_number(second, edit word, edit reader, proof_only(30))
  if length_of(second) == 0 or distance > at or length > buffer.size - spare_bytes - at {
    fail problem(reader)
  }

  repeat(edit buffer, at, length, distance)
  proof unfold outcome(bytes, tables, buffer, at + length, reader.position)
  (at + length, reader.position)
}

// `known` is how many of the word's bits are the input's.
inline fn read_number(
  found: Found,
  edit word: u64,
  edit reader: bits.Reader,
  known: ProofOnly<Int>,
) -> Int {
  proved require length_of(found) <= prefix_code.max_length, reader.position <= 3 << 54
  proved require known >= 26, word_matches(word, reader.bytes, reader.position, 0, known)
  spec own = Word { symbol: symbol_of(found), length: u8(length_of(found)) }
  claim never panics
  claim result == number_after(own, reader.bytes, (old reader).position), result < 1 << 16
  claim reader.bytes == (old reader).bytes,
    reader.position == (old reader).position + width_with_offset(own)
  claim word_matches(word, reader.bytes, reader.position, 0, known - 26)

  bucket = symbol_of(found) % 32
  offset_width = symbols.extra_bits(bucket)
  proof {
    low_bits.field_is_number(word, reader.bytes, reader.position, length_of(found), offset_width)
  }

  offset = bits.low_bits(word >> length_of(found), offset_width)
  word >>= length_of(found) + offset_width
  reader.skip(length_of(found) + offset_width)
  symbols.bucket_start(bucket) + offset
}

// Reads literals and short copies that have short words. It stops at anything else, at the block's
// end or near the input's. Returns where that leaves the buffer and the input.
simd fn read_quickly(
  bytes: [u8],
  first_bit: Size,
  tables: Tables,
  edit buffer: [u8],
  start: Size,
) -> (Size, Size) {
  require spare_bytes <= buffer.size, tables.quick_entries.size > 0
  proved require start + spare_bytes <= buffer.size
  claim never panics
  claim terminates
  claim buffer[..start] == (old buffer)[..start]
  claim result.1 <= max(first_bit, 8 * bytes.size + 128)

  claim outcome(bytes, tables, buffer, result.0, result.1)
    == outcome(bytes, tables, old buffer, start, first_bit)

  // Only literals go past the block's end, and their bits can be given back.
  claim start <= result.0 < buffer.size - spare_bytes + 4
  claim bits_between(buffer, buffer.size - spare_bytes, result.0, tables) <= result.1

  entries = tables.quick_entries[..]
  end = buffer.size - spare_bytes
  last_position = 8 * (bytes.size - 8)
  if first_bit > last_position { return (start, first_bit) }

  var at = start, position = first_bit, word = bytes.load_le64(position >> 3) >> (position & 7)
  spec width = index_width(entries.size)
  proof low_bits.shifted_load_matches(bytes, position)
  while at < end and position <= last_position {
    invariant start <= at <= end, buffer[..start] == (old buffer)[..start]
    invariant 0 <= position <= 8 * bytes.size + 128, word_matches(word, bytes, position, 0, width)
    decreases end - at

    // The first lookup uses the bits that were left over, so it needn't wait for this load.
    fresh = bytes.load_le64(position >> 3) >> (position & 7)
    first = look_up(entries, word)
    proof entry_tells(tables, word, bytes, position)
    word = fresh >> literals_width(first)
    second = look_up(entries, word)
    spec middle = position + literals_width(first)
    proof {
      low_bits.shifted_load_matches(bytes, position)
      low_bits.right_shift_matches(fresh, bytes, position, 57, literals_width(first))
      entry_tells(tables, word, bytes, middle)
    }

    word >>= width_of(second)

    // What comes next is hard to predict, so a length is taken as no literals, and literals as an
    // empty copy.
    at = put_literals(
      first,
      edit buffer,
      at,
      proof_only(tables),
      proof_only(bytes),
      proof_only(position),
    )
    position += literals_width(first)
    at = put_literals(
      second,
      edit buffer,
      at,
      proof_only(tables),
      proof_only(bytes),
      proof_only(position),
    )
    mask = copy_mask(second)
    bucket = tables.quick_distances[u8.wrap(word)] & u32.wrap(mask)
    length = value_of(second) & mask
    distance = distance_in(bucket, word)
    prove if mask == 0 {
      bucket == 0 and length == 0 and distance == 0
    } else {
      bucket == tables.quick_distances[u8.wrap(word)] and length == value_of(second)
    }

    if length > copy_step or length > distance or distance > at or at + length > end {
      return (at, position + literals_width(second))
    }

    spec before = buffer
    buffer.copy32((at - distance) & mask, at)
    proof {
      if mask == 0 {
        outcome_needs_only_history(bytes, tables, before, buffer, at, position + width_of(second))
      } else {
        quick_copy_is_read(bytes, tables, before, buffer, at, position, second, word)
      }
    }

    at += length
    position += width_of(second) + distance_width(bucket)
    word >>= distance_width(bucket)
  }

  (at, position)
}

inline fn put_literals(
  entry: lookup.Entry,
  edit buffer: [u8],
  at: Size,
  tables: ProofOnly<Tables>,
  bytes: ProofOnly<List<u8>>,
  position: ProofOnly<Int>,
) -> Size {
  proved require tells(entry, tables, bytes, position),
    at + 2 <= buffer.size,
    spare_bytes <= buffer.size
  claim result == at + literal_count(entry), result <= at + 2, buffer[..at] == (old buffer)[..at]
  claim bits_between(buffer, at, result, tables) <= literals_width(entry)
  claim outcome(bytes, tables, buffer, result, position + literals_width(entry))
    == outcome(bytes, tables, old buffer, at, position)

  buffer.store_le16(at, value_of(entry))
  proof {
    unfold tells(entry, tables, bytes, position)
    outcome_needs_only_history(bytes, tables, old buffer, buffer, at, position)
    if literal_count(entry) > 0 and word_at(tables.code.first, bytes, position) is some(first) {
      literal_is_read(bytes, tables, buffer, at, position, first)
      if literal_count(entry) > 1
          and word_at(tables.code.first, bytes, position + first.length) is some(second) {
        literal_is_read(bytes, tables, buffer, at + 1, position + first.length, second)
      }
    }
  }

  at + literal_count(entry)
}

inline fn look_up<T: Plain>(entries: [T], word: u64) -> T {
  require entries.size > 0

  entries[Int(word & u64(entries.size - 1))]
}

inline fn repeat(edit buffer: [u8], start: Size, length: Size, distance: Size) {
  require 1 <= distance <= start, start + length + copy_step <= buffer.size
  claim never panics
  claim terminates
  claim buffer[..start + length] == with_copy((old buffer)[..start], length, distance)

  // Each of the first steps doubles what there is of a short period.
  var at = start, period = distance
  while at < start + length {
    invariant start <= at <= buffer.size,
      1 <= period <= at - start + distance,
      buffer[..start] == (old buffer)[..start]

    spec before = buffer
    buffer.copy32(at - period, at)
    proof period_carries_on(before, buffer, start, at, min(period, copy_step), period, distance)
    at += min(period, copy_step)
    proof multiple_doubles(period, period, distance)
    if period < copy_step { period *= 2 }
  }
}
