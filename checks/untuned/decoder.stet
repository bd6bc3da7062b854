// Reads the bits of one coded block.

import ./bits { low_bits }
import ./built_in
import ./input { Input, UnpackError }
import ./matcher { min_length }
import ./prefix_code { Length, Table }
import ./symbols { first_distance, first_length }

// A copy moves this many bytes at a time, so it may write that far past its end.
const copy_step = 16

type Tables { literals_and_lengths: Table, distances: Table }

const built_in_tables: Tables = tables_for(built_in.lengths) else panic("it's a prefix code")

// Appends the block's `size` bytes to `history`, which is all that its copies can read.
pub fn read_block(edit source: Input, size: Size, edit history: List<u8>) {
  start = history.size
  history.grow_by(size + copy_step, 0)

  var reader = bits.Reader(source.rest)
  used = if reader.field(1) == 1 {
    lengths = symbols.read_lengths(edit reader) else fail problem(reader)
    tables = tables_for(lengths) else fail problem(reader)
    read_symbols(reader, tables, edit history, start)
  } else {
    read_symbols(reader, built_in_tables, edit history, start)
  }

  history.truncate(start + size)
  _ = source.bytes(used)
}

// The zeros that are read past the end can look like any mistake.
fn problem(reader: bits.Reader) -> UnpackError {
  if reader.is_past_end() { :truncated } else { :corrupt }
}

fn tables_for(lengths: [Length]) -> Tables? {
  Tables {
    literals_and_lengths: try prefix_code.table_for(lengths[..first_distance]),
    distances: try prefix_code.table_for(lengths[first_distance..]),
  }
}

// Fills the buffer from `start` up to its last `copy_step` bytes, and returns the reader's size.
fn read_symbols(take reader: bits.Reader, tables: Tables, edit buffer: [u8], start: Size) -> Size {
  end = buffer.size - copy_step
  var at = start
  while at < end {
    // One word holds a whole copy, which has at most 52 bits.
    var word = reader.peek()
    entry = tables.literals_and_lengths[low_bits(word, prefix_code.max_length)]
    if entry.length == 0 { fail problem(reader) }
    word >>= entry.length
    reader.skip(entry.length)
    if entry.symbol < first_length {
      buffer[at] = u8(entry.symbol)
      at += 1
      continue
    }

    length = min_length + read_number(entry.symbol - first_length, edit word, edit reader)
    distance_entry = tables.distances[low_bits(word, prefix_code.max_length)]
    word >>= distance_entry.length
    reader.skip(distance_entry.length)
    distance = 1 + read_number(distance_entry.symbol, edit word, edit reader)
    if distance_entry.length == 0 or distance > at or length > end - at { fail problem(reader) }

    repeat(edit buffer, at, length, distance)
    at += length
  }

  reader.size()
}

inline fn read_number(bucket: Int, edit word: u64, edit reader: bits.Reader) -> Int {
  width = symbols.extra_bits(bucket)
  offset = low_bits(word, width)
  word >>= width
  reader.skip(width)
  symbols.bucket_start(bucket) + offset
}

inline fn repeat(edit buffer: [u8], at: Size, length: Size, distance: Size) {
  require 1 <= distance <= at, at + length + copy_step <= buffer.size

  if distance >= copy_step {
    for to in at..at + length by copy_step { buffer.copy16(to - distance, to) }
  } else {
    for to in at..at + length { buffer[to] = buffer[to - distance] }
  }
}
