// A text, as FORMAT.md describes it, in the form of a slow reader. The decoder is proved to read
// just what this reads, and the encoder to write what this reads back.

import leb128
import cursor/low_bits { number_at }
import ../built_in
import ../prefix_code { Word, is_prefix_code, numbered, word_for }

// What's been read, and the bytes that are left.
pub spec data Read { history: List<u8>, rest: List<u8> }

// Any bytes that might come next. Unlike a List, it can be of any size.
pub spec data Rest { bytes: List<u8> }

// Reads a text, and adds it to the history that its copies can read.
pub spec fn read_text(bytes: [u8], history: [u8]) -> Read? {
  opaque

  decreases bytes.size
  claim if result is some(text) {
    history.is_prefix_of(text.history) and text.rest.size < bytes.size
  }

  block = try read_block(bytes, history)
  if block.history.size - history.size < 131_072 {
    block
  } else {
    read_text(block.rest, block.history)
  }
}

pub spec fn read_block(bytes: [u8], history: [u8]) -> Read? {
  opaque

  claim if result is some(block) {
    history.is_prefix_of(block.history) and block.rest.size < bytes.size
  }

  header = try read_number(bytes)
  size = header.value / 2
  body = header.rest
  if size > 131_072 { return none }
  if header.value % 2 == 1 { return read_coded(body, history, size) }
  if size > body.size { return none }
  Read { history: history + body[..size], rest: body[size..] }
}

pub spec data Number { value: Int, rest: List<u8> }

pub spec fn read_number(bytes: [u8]) -> Number? {
  opaque

  claim if result is some(number) {
    0 <= number.value <= 1 << 56 and 1 <= bytes.size - number.rest.size <= leb128.max_size
  }

  size = leb128.end(bytes, 0)
  if size == 0 or leb128.first(bytes) > 1 << 56 { return none }
  Number { value: leb128.first(bytes), rest: bytes[size..] }
}

pub proof fn number_reads_back(value: Int, rest: [u8]) {
  require 0 <= value <= 1 << 56
  claim read_number(leb128.encoding(value) + rest) == Number { value, rest }
}

// What's been read of a coded block, and the bit that's next.
pub spec data Progress { history: List<u8>, position: Int }

pub spec fn read_coded(bytes: [u8], history: [u8], size: Int) -> Read? {
  opaque

  claim if result is some(block) {
    history.is_prefix_of(block.history)
      and block.history.size == history.size + max(size, 0)
      and block.rest.size <= bytes.size
  }

  start = try read_code(bytes)
  end = try read_symbols(bytes, start.position, start.code, history, history.size + size)
  used = (end.position + 7) / 8
  if not (0 <= used <= bytes.size) { return none }
  Read { history: end.history, rest: bytes[used..] }
}

// The words for literals and lengths, and those for distances.
pub spec data Code { first: List<Word>, second: List<Word> }

pub spec data Start { code: Code, position: Int }

pub spec fn read_code(bytes: [u8]) -> Start? {
  if number_at(bytes, 0, 1) == 0 {
    return Start { code: code_of(built_in.code.words), position: 1 }
  }

  lengths = try read_lengths(bytes, 1, 0, [])
  code = code_of(lengths.words)
  if not is_prefix_code(code.first) or not is_prefix_code(code.second) { return none }
  Start {
    code: Code { first: numbered(code.first), second: numbered(code.second) },
    position: lengths.position,
  }
}

pub spec fn code_of(words: [Word]) -> Code {
  opaque
  split = words.find_where(word => word.symbol >= 288) else words.size
  Code { first: words[..split], second: words[split..] }
}

pub spec data Lengths { words: List<Word>, position: Int }

// Reads the lengths of the words from `symbol` on.
pub spec fn read_lengths(bytes: [u8], position: Int, symbol: Int, words: [Word]) -> Lengths? {
  opaque

  decreases 320 - symbol

  if symbol == 320 { return Lengths { words, position } }
  if not (0 <= symbol < 320) { return none }

  length = number_at(bytes, position, 4)
  if length == 15 {
    return read_lengths(bytes, position + 11, symbol + 3 + number_at(bytes, position + 4, 7), words)
  }

  if length > 12 { return none }
  more = if length > 0 { words + [Word { symbol: u16(symbol), length: u8(length) }] } else { words }
  read_lengths(bytes, position + 4, symbol + 1, more)
}

// Reads literals and copies until the history has `end` bytes.
pub spec fn read_symbols(
  bytes: [u8],
  position: Int,
  code: Code,
  history: [u8],
  end: Int,
) -> Progress? {
  opaque

  decreases end - history.size
  claim if result is some(read) {
    history.is_prefix_of(read.history) and read.history.size == max(end, history.size)
  }

  if history.size >= end { return Progress { history, position } }

  first = try word_at(code.first, bytes, position)
  if first.symbol < 256 {
    return read_symbols(bytes, position + first.length, code, history + [u8(first.symbol)], end)
  }

  length = 5 + number_after(first, bytes, position)
  middle = position + width_with_offset(first)
  second = try word_at(code.second, bytes, middle)
  distance = 1 + number_after(second, bytes, middle)
  if distance > history.size or history.size + length > end { return none }
  read_symbols(
    bytes,
    middle + width_with_offset(second),
    code,
    with_copy(history, length, distance),
    end,
  )
}

pub spec fn word_at(words: [Word], bytes: [u8], position: Int) -> Word? {
  word_for(words, u64.wrap(number_at(bytes, position, 12)))
}

// The number that a bucket's word and the offset after it stand for.
pub spec fn number_after(word: Word, bytes: [u8], position: Int) -> Int {
  claim result >= 0

  bucket_start(word) + number_at(bytes, position + word.length, offset_width(word))
}

pub spec fn offset_width(word: Word) -> Int { max(Int(word.symbol) % 32 / 2 - 1, 0) }

pub spec fn bucket_start(word: Word) -> Int {
  opaque

  claim 0 <= result <= 3 << offset_width(word)

  (Int(word.symbol) % 32 - 2 * offset_width(word)) << offset_width(word)
}

pub spec fn width_with_offset(word: Word) -> Int { word.length + offset_width(word) }

pub spec fn with_copy(history: [u8], length: Int, distance: Int) -> [u8] {
  opaque

  require 1 <= distance <= history.size
  decreases length
  claim result.size == history.size + max(length, 0), history.is_prefix_of(result)

  if length <= 0 { return history }
  before = with_copy(history, length - 1, distance)
  before + [before[before.size - distance]]
}

// Bytes that each repeat the one at a distance are what a copy gives.
pub proof fn copy_gives(bytes: [u8], start: Int, length: Int, distance: Int) {
  require 1 <= distance <= start, 0 <= length <= bytes.size - start
  require every at in start..start + length { bytes[at] == bytes[at - distance] }
  decreases length
  claim with_copy(bytes[..start], length, distance) == bytes[..start + length]

  if length > 0 { copy_gives(bytes, start, length - 1, distance) }
}
