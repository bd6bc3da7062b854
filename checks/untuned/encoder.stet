// Writes the bits of one coded block.

import ./bits
import ./built_in
import ./matcher { Match, min_length }
import ./prefix_code { Length, Word }
import ./symbols { first_distance, first_length }

const built_in_words: List<Word> = words_for(built_in.lengths)

// Appends a block's code, and then its literals and copies.
pub fn write_block(block: [u8], matches: [Match], edit output: List<u8>) {
  require matches.sum(found => Int(found.literal_count) + found.length) <= block.size

  start = output.size
  output.grow_by(most_bytes(block, matches), 0)
  edit buffer = output[start..]
  var writer = bits.Writer()
  size = if own_code(block, matches) is some(lengths) {
    writer.put(1, 1)
    symbols.describe(lengths, (value, width) => {
      writer.put(value, width)
      writer.flush(edit buffer)
    })

    write_symbols(block, matches, words_for(lengths), writer, edit buffer)
  } else {
    writer.put(0, 1)
    write_symbols(block, matches, built_in_words, writer, edit buffer)
  }

  output.truncate(start + size)
}

// Returns a code that's made from this block's statistics alone, if it beats the built-in one.
fn own_code(block: [u8], matches: [Match]) -> List<Length>? {
  if not may_gain_from_own_code(block) { return none }

  counts = count_symbols(block, matches)
  lengths = lengths_for(counts)
  var own_bits = word_bits(counts, lengths)
  symbols.describe(lengths, (_, width) => own_bits += width)
  if own_bits < word_bits(counts, built_in.lengths) { lengths } else { none }
}

// Building a code takes microseconds, and describing it takes some 40 bytes. A short block only
// wins that back if the built-in code suits it badly, as with digits or another alphabet.
fn may_gain_from_own_code(block: [u8]) -> Bool {
  if block.size < 100 { return false }
  block.size >= 4096 or block.sum(byte => Int(built_in_words[byte].length)) > 6 * block.size
}

fn word_bits(counts: Counts, lengths: [Length]) -> Int {
  var total = 0
  for symbol, count in counts { total += Int(count) * lengths[symbol] }
  total
}

// Room for any code, and for the writer's spare bytes.
fn most_bytes(block: [u8], matches: [Match]) -> Int {
  literal_count = block.size - matches.sum(found => Int(found.length))
  symbols.count + 2 * literal_count + bits.max_bits / 8 * matches.size + 8
}

type Counts = [u32; symbols.count]

fn count_symbols(block: [u8], matches: [Match]) -> Counts {
  var counts = [u32(0); symbols.count], at = 0
  for found in matches {
    for byte in block[at..at + found.literal_count] { counts[byte] += 1 }
    counts[first_length + symbols.bucketed(found.length - min_length).bucket] += 1
    counts[first_distance + symbols.bucketed(found.distance - 1).bucket] += 1
    at += found.literal_count + found.length
  }

  for byte in block[at..] { counts[byte] += 1 }
  counts
}

fn lengths_for(counts: Counts) -> List<Length> {
  prefix_code.lengths_for(counts[..first_distance])
    + prefix_code.lengths_for(counts[first_distance..])
}

fn words_for(lengths: [Length]) -> List<Word> {
  prefix_code.words_for(lengths[..first_distance])
    + prefix_code.words_for(lengths[first_distance..])
}

// Goes on from `start`, and returns how much of the buffer is then used.
fn write_symbols(
  block: [u8],
  matches: [Match],
  words: [Word],
  start: bits.Writer,
  edit buffer: [u8],
) -> Int {
  require words.size == symbols.count

  var writer = copy start, at = 0
  for found in matches {
    write_literals(block[at..at + found.literal_count], words, edit writer, edit buffer)
    put_number(found.length - min_length, words[first_length..], edit writer)
    put_number(found.distance - 1, words[first_distance..], edit writer)
    writer.flush(edit buffer)
    at += found.literal_count + found.length
  }

  write_literals(block[at..], words, edit writer, edit buffer)
  writer.size()
}

inline fn write_literals(
  literals: [u8],
  words: [Word],
  edit writer: bits.Writer,
  edit buffer: [u8],
) {
  // Four words fit between flushes.
  var at = 0
  while at + 4 <= literals.size {
    for i in 0..4 { put_word(words[literals[at + i]], edit writer) }
    writer.flush(edit buffer)
    at += 4
  }

  for byte in literals[at..] { put_word(words[byte], edit writer) }
  writer.flush(edit buffer)
}

inline fn put_number(number: u32, bucket_words: [Word], edit writer: bits.Writer) {
  parts = symbols.bucketed(number)
  put_word(bucket_words[parts.bucket], edit writer)
  writer.put(parts.offset, parts.extra_bits)
}

inline fn put_word(word: Word, edit writer: bits.Writer) { writer.put(word.bits, word.length) }
