// Writes the bits of one coded block.

part proofs/encoder

import leb128
import masks
import ./bits
import ./built_in
import ./prefix_code { Word }
import ./proofs/format { Rest, Start, code_of, read_code }
import ./symbols
import ./tokens { Counts, Spellings, Tokens }

type BuiltInSpellings { all: Spellings }
  claim tokens.are_narrow(@all), tokens.are_spellings_of(@all, built_in.code.words)

const built_in_spellings = BuiltInSpellings { all: tokens.spellings_of(built_in.code.words) }

// `built_in_bits` reads a block in whole rows, a vector at a time, so it needs a row of spare bytes
// after the block. The chains' padding provides them. The size affects no packed byte, but the
// proof's `literal_bits` has to add up the same rows.
const row_size = 64

// Besides its code and tokens, a block's buffer needs 10 bytes for its header, and 136 since
// `Tokens.write` stores a whole row of tokens at a time. This rounds those up. It changes no packed
// byte, and the proofs refuse a number that's too small.
const spare_bytes = 256

// Room to write any block that has these tokens.
pub fn most_bytes(block: Tokens) -> Int {
  symbols.count + block.count * tokens.max_width / 8 + spare_bytes
}

// Writes a block's code, and then its literals and copies, and returns their size. The block is the
// first `size` bytes.
pub simd fn write_block(bytes: [u8], size: Size, block: Tokens, edit buffer: [u8]) -> Int {
  proved require size + row_size <= bytes.size, block.count < 1 << 32, block.has_last_row()
  proved require buffer.size >= most_bytes(block) - leb128.max_size
  proved require every token in block.list() { tokens.is_token(token) }
  claim never panics
  claim terminates
  claim result == coded_size(bytes[..size], block.list()), 0 <= result <= buffer.size
  claim is_coded(buffer[..result], block.list())

  if may_gain_from_own_code(bytes, size)
      and own_code(tokens.counts_of(block.list())) is some(code) {
    buffer[..symbols.count].copy_from(code.description)
    write_tokens(
      block,
      tokens.spellings_of(code.words),
      proof_only(code.words),
      code.writer,
      edit buffer,
    )
  } else {
    var writer = bits.Writer()
    writer.write(0, 1, edit buffer)
    prove every token in block.list() { tokens.has_word(token, built_in.code.words) } by {
      prove built_in.code.words[token & 511].symbol == token & 511
    }

    write_tokens(
      block,
      built_in_spellings.all,
      proof_only(built_in.code.words),
      writer,
      edit buffer,
    )
  }
}

inline fn write_tokens(
  block: Tokens,
  spellings: Spellings,
  words: ProofOnly<List<Word>>,
  start: bits.Writer,
  edit buffer: [u8],
) -> Int {
  proved require block.has_last_row(), buffer.size >= most_bytes(block) - leb128.max_size
  proved require start.is_in(buffer),
    start.position() <= 1 + 4 * symbols.count,
    names_code(start.bits_in(buffer), words)
  proved require symbols.is_code(words),
    tokens.are_narrow(spellings),
    tokens.are_spellings_of(spellings, words)
  proved require every token in block.list() {
    tokens.is_token(token) and tokens.has_word(token, words)
  }

  claim never panics
  claim result == (start.position() + tokens.width_in_rows(block.list(), spellings) + 7) / 8
  claim 0 <= result <= buffer.size, is_coded(buffer[..result], block.list())

  size = block.write(spellings, start, edit buffer)
  proof block_reads_back(buffer, start.bits_in(old buffer), block.list(), spellings, words)
  size
}

// A block with this code begins with its description, and the writer goes on from there.
data OwnCode { words: List<Word>, description: [u8; symbols.count], writer: bits.Writer }

// Returns a code that's made from a block's statistics alone, if it beats the built-in one.
simd fn own_code(counts: Counts) -> OwnCode? {
  claim never panics
  claim terminates
  claim if result is some(code) {
    symbols.is_code(code.words)
      and names_code(code.writer.bits_in(code.description), code.words)
      and code.writer.is_in(code.description)
      and code.writer.position() <= 1 + 4 * symbols.count
  }

  // Every symbol that's in use has a word.
  claim if result is some(code) {
    every symbol in 0..symbols.count {
      counts[symbol] == 0 or any word in code.words { word.symbol == symbol }
    }
  }

  var words = words_in_use(counts)
  spec in_use = words
  split = symbols.first_code_size(words)
  prefix_code.choose_lengths(edit words[..split], counts)
  prefix_code.choose_lengths(edit words[split..], counts)

  prove words.size == in_use.size, every i, word in words { word.symbol == in_use[i].symbol }
  proof symbols.split_gives_code(words, split)
  spec unnumbered = words

  var description = [u8(0); symbols.count], writer = bits.Writer()
  writer.write(1, 1, edit description)
  symbols.describe(words, edit writer, edit description)

  // Either code has that first bit.
  var own_bits = writer.position(), built_in_bits = 1
  for word in words {
    own_bits += Int(counts[word.symbol]) * word.length
    built_in_bits += Int(counts[word.symbol]) * built_in.lengths[word.symbol]
  }

  if own_bits >= built_in_bits { return none }

  if not symbols.number_words(edit words) { panic("the lengths aren't a prefix code's") }
  proof own_code_reads_back(unnumbered, words)
  OwnCode { words, description, writer }
}

pub inline fn words_in_use(counts: Counts) -> List<Word> {
  claim never panics
  claim terminates
  claim symbols.are_in_order(result),
    every word in result { word.length == 0 and word.bits == 0 },
    result.size <= symbols.count
  claim are_listed(counts, symbols.count, result)

  var words = List.filled(symbols.count, Word { symbol: 0, length: 0 }), word_count = 0
  for first in 0..symbols.count by 64 {
    invariant 0 <= word_count <= first, are_listed(counts, first, words[..word_count])

    var in_use = masks.bitmask_x64(k => counts[first + k] > 0)
    while in_use != 0 {
      spec next = first + in_use.trailing_zeros()

      invariant 0 <= word_count <= next, are_listed(counts, next, words[..word_count])
      invariant every k in 0..64 {
        has_bit(in_use, k) == (first + k >= next and counts[first + k] > 0)
      }

      words[word_count].symbol = u16(first + masks.first_set_bit(in_use))
      word_count += 1
      in_use = masks.clear_first_set_bit(in_use)
    }
  }

  words.truncate(word_count)
  words
}

// Building a code takes a microsecond, and describing it takes some 40 bytes. A short block only
// wins that back if the built-in code suits it badly, as with digits or another alphabet.
inline fn may_gain_from_own_code(bytes: [u8], size: Size) -> Bool {
  proved require size + row_size <= bytes.size
  claim result == may_gain(bytes[..size])

  if size < 100 { return false }
  size >= 4096 or built_in_bits(bytes, size) > 6 * size
}

// Tables of this size are read with vector shuffles. Every byte past ASCII has the same length.
const low_lengths = built_in_lengths_from(0)
const high_lengths = built_in_lengths_from(64)

fn built_in_lengths_from(first: Size) -> [u8; 64] {
  var lengths = [u8(0); 64]
  for i in 0..64 { lengths[i] = built_in.lengths[first + i] }
  lengths
}

inline fn built_in_length(byte: u8) -> u8 {
  ascii = if byte < 64 { low_lengths[byte & 63] } else { high_lengths[byte & 63] }
  if byte < 128 { ascii } else { built_in.lengths[128] }
}

// What the first `size` bytes would cost as literals. They're followed by padding.
inline fn built_in_bits(bytes: [u8], size: Size) -> Int {
  require size < 4096
  proved require size + row_size <= bytes.size
  claim never panics
  spec text = bytes.first_items(size)
  claim result == literal_bits(text, row_size)

  var totals = [u16(0); row_size]
  for first in 0..size by row_size {
    invariant every k in 0..row_size {
      totals[k] == column_bits(text, k, first / row_size) and totals[k] <= 4 * first
    }

    row = bytes[first..first + row_size]
    count = u8(min(size - first, row_size))
    var lengths = [u8(0); row_size]
    for k in 0..row_size {
      invariant every j in 0..k { lengths[j] == bits_at(text, first + j) }

      length = built_in_length(row[k])
      lengths[k] = if u8(k) < count { length } else { 0 }
    }

    for k in 0..row_size { totals[k] += lengths[k] }
  }

  var total = u32(0)
  for k in 0..row_size { total += totals[k] }

  total
}
