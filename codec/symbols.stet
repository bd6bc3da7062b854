// The symbols that a coded block is written in, and how a block gives the lengths of their words.

part proofs/symbols

import cursor/low_bits as stream
import ./bits { field, has_bits }
import ./prefix_code {
  Length, Word, are_numbered, have_lengths, is_prefix_code, is_prefix_free, numbered,
}
import ./proofs/format { code_of, read_lengths }

// Literal bytes and copy lengths share one prefix code, and distances have another. Where the two
// are kept in one list, the distances come last.
pub const first_length = 256
pub const first_distance = first_length + 32
pub const count = first_distance + 32

// A number is written as the word for its bucket, and then its offset there in `extra_bits` bits.
// There are two buckets for each power of two.
pub data Bucketed { bucket: Int, extra_bits: Int, offset: u32 }

pub inline fn bucketed(number: u32) -> Bucketed {
  extra_bits = u64(number | 2).bit_width() - 2
  top = number >> extra_bits
  Bucketed { bucket: 2 * extra_bits + top, extra_bits, offset: number - (top << extra_bits) }
}

pub inline fn extra_bits(bucket: Int) -> Int { max((bucket >> 1) - 1, 0) }

pub inline fn bucket_start(bucket: Int) -> Int {
  (bucket - 2 * extra_bits(bucket)) << extra_bits(bucket)
}

pub spec fn are_in_order(words: [Word]) -> Bool {
  every j, word in words {
    word.symbol < count and every i in 0..j { words[i].symbol < word.symbol }
  }
}

// How many of the words are in the first code.
pub fn first_code_size(words: [Word]) -> Int {
  claim 0 <= result <= words.size
  claim if are_in_order(words) { is_split(words, result) }

  words.partition_point(word => word.symbol < first_distance)
}

pub spec fn is_split(words: [Word], split: Int) -> Bool {
  0 <= split <= words.size
    and every i, word in words { (i < split) == (word.symbol < first_distance) }
}

pub proof fn split_gives_code(words: [Word], split: Int) {
  require is_split(words, split)
  claim code_of(words).first == words[..split], code_of(words).second == words[split..]
}

pub proof fn code_has_word(words: [Word], word: Word) {
  require are_in_order(words), words.has(word)
  claim (if word.symbol < first_distance {
    code_of(words).first
  } else {
    code_of(words).second
  }).has(word)
}

// Whether the words are those of two numbered prefix codes.
pub spec fn is_code(words: [Word]) -> Bool {
  are_in_order(words)
    and are_numbered(words)
    and is_prefix_free(code_of(words).first)
    and is_prefix_free(code_of(words).second)
}

// Numbers the words of both codes, or returns false if either isn't a prefix code.
pub fn number_words(edit words: [Word]) -> Bool {
  proved require have_lengths(words), are_in_order(words)
  spec given = code_of(old words)
  claim result == (is_prefix_code(given.first) and is_prefix_code(given.second))
  claim every i, word in words { word.symbol == (old words)[i].symbol }
  claim if result { is_code(words) }
  claim if result {
    code_of(words).first == numbered(given.first)
      and code_of(words).second == numbered(given.second)
  }

  split = first_code_size(words)
  proof split_gives_code(words, split)
  fits =
    prefix_code.number_words(edit words[..split]) and prefix_code.number_words(edit words[split..])
  proof split_gives_code(words, split)
  fits
}

// Each word's length takes four bits. This value instead starts a run of symbols that have no word.
const gap_mark = 15
const gap_bits = 7
const min_gap = 3
const max_gap = min_gap + (1 << gap_bits) - 1

// Writes the fields that describe a code, which take at most four bits for each symbol.
pub inline fn describe(words: [Word], edit writer: bits.Writer, edit buffer: [u8]) {
  proved require are_in_order(words),
    writer.is_in(buffer),
    writer.position() / 8 + count / 2 + 8 <= buffer.size
  claim never panics
  claim terminates
  claim writer.is_in(buffer), writer.position() <= (old writer).position() + 4 * count
  claim writer.bits_in(buffer) == (old writer).bits_in(old buffer) + description(words)

  var next = 0
  for i, word in words {
    invariant next == next_symbol(words[..i])
    invariant writer.bits_in(buffer) == (old writer).bits_in(old buffer) + lengths_of(words[..i])
    invariant writer.is_in(buffer), writer.position() <= (old writer).position() + 4 * next

    (value, width) = describe_gap(word.symbol - next, edit writer, edit buffer)
    proof bits.fields_join(value, width, word.length, 4)
    writer.write(value | (u64(word.length) << width), width + 4, edit buffer)
    next = word.symbol + 1
  }

  (value, width) = describe_gap(count - next, edit writer, edit buffer)
  writer.write(value, width, edit buffer)
}

// Returns a gap's last field, after writing any others.
inline fn describe_gap(size: Int, edit writer: bits.Writer, edit buffer: [u8]) -> (u64, Int) {
  proved require size >= 0,
    writer.is_in(buffer),
    (writer.position() + 4 * size) / 8 + 8 <= buffer.size
  claim never panics
  claim terminates
  claim bits.fits(result.0, result.1), result.1 <= 4 + gap_bits
  claim writer.bits_in(buffer) + field(result.0, result.1)
    == (old writer).bits_in(old buffer) + gap_of(size)
  claim writer.is_in(buffer), writer.position() + result.1 <= (old writer).position() + 4 * size

  var gap = size
  while gap > max_gap {
    invariant 0 <= gap,
      writer.is_in(buffer),
      writer.position() + 4 * gap <= (old writer).position() + 4 * size
    invariant writer.bits_in(buffer) + gap_of(gap)
      == (old writer).bits_in(old buffer) + gap_of(size)

    writer.write(gap_mark | ((max_gap - min_gap) << 4), 4 + gap_bits, edit buffer)
    gap -= max_gap
  }

  is_long = gap >= min_gap
  value = if is_long { gap_mark | ((gap - min_gap) << 4) } else { 0 }
  (u64(value), if is_long { 4 + gap_bits } else { 4 * gap })
}

// Reads what `describe` gave, or returns none if it makes no sense.
pub simd fn read_words(edit reader: bits.Reader) -> List<Word>? {
  proved require reader.position <= 1 << 32
  spec whole = read_lengths((old reader).bytes, (old reader).position, 0, [])
  claim never panics
  claim terminates
  claim reader.position <= (old reader).position + 11 * count
  claim if result is some(words) { have_lengths(words) and are_in_order(words) }
  claim if whole is some(read) {
    result is some(words) and words == read.words and reader.position == read.position
  } else {
    result is none
  }

  var words = List.filled(count, Word { symbol: 0, length: 0 }), word_count = 0, symbol = 0
  while symbol < count {
    invariant every i in 0..word_count { words[i].symbol < symbol }
    invariant reader.position <= (old reader).position + 11 * min(symbol, count)
    invariant reader.bytes == (old reader).bytes,
      read_lengths(reader.bytes, reader.position, symbol, words[..word_count]) == whole

    ahead = reader.peek()
    proof {
      stream.field_is_number(ahead, reader.bytes, reader.position, 0, 4)
      stream.field_is_number(ahead, reader.bytes, reader.position, 4, gap_bits)
    }

    value = bits.low_bits(ahead, 4)
    is_gap = value == gap_mark
    reader.skip(if is_gap { 4 + gap_bits } else { 4 })
    length = try Length.of(if is_gap { 0 } else { value })
    words[word_count] = Word { symbol: u16(symbol), length }
    word_count += Int(length > 0)
    symbol += if is_gap { min_gap + bits.low_bits(ahead >> 4, gap_bits) } else { 1 }
  }

  if symbol > count { return none }
  words.truncate(word_count)
  words
}
