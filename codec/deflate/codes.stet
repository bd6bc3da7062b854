// Spells a block's literals and copies in one of DEFLATE's prefix codes (RFC 1951, section 3.2).
//
// Its symbols are laid out as those of hush's own format are, and its distances have the same
// buckets.

import ../encoder
import ../prefix_code { Length, Word }
import ../proofs/format
import ../symbols { first_distance }
import ../tokens { Counts }

pub const max_length = 258
pub const max_distance = 1 << 15

const end_of_block = 256
const first_length = 257
const last_length = 285

type Symbol = u16 where it < symbols.count

// A symbol, and for a bucket's symbol the offset in that bucket.
pub data Token { symbol: Symbol, offset: u16 = 0 }

pub inline fn literal(byte: u8) -> Token { Token { symbol: byte } }

// There are four buckets for each power of two, and the longest length has its own.
pub inline fn length_token(length: Int) -> Token {
  require 3 <= length <= max_length

  if length == max_length { return Token { symbol: last_length } }
  number = u8(length - 3)
  width = u64(number | 4).bit_width() - 3
  top = number >> width
  Token { symbol: u16(first_length + 4 * width + top), offset: number - (top << width) }
}

pub inline fn distance_token(distance: Int) -> Token {
  require 1 <= distance <= max_distance

  number = symbols.bucketed(u32(distance - 1))
  Token { symbol: u16(first_distance + number.bucket), offset: u16(number.offset) }
}

type OffsetWidth = u8 where it <= 14

const offset_widths: List<OffsetWidth> = List.filled_by(symbols.count, symbol => {
  OffsetWidth(
    if symbol >= first_distance {
      symbols.extra_bits(symbol - first_distance)
    } else if first_length <= symbol < last_length {
      max((symbol - first_length) / 4 - 1, 0)
    } else {
      0
    }
  )
})

// Some bits to write, lowest first.
pub data Field { value: u32, width: FieldWidth }

type FieldWidth = u8 where it <= 32

// Each symbol's word, at that symbol's place.
type Code = [Word; symbols.count]

const fixed_code = code_of(List.filled_by(symbols.count, symbol => Word {
  symbol: u16(symbol),
  length: fixed_length(symbol),
})) else panic("the fixed code isn't a prefix code")

table fixed_length(symbol: Int) -> Length {
  0..=143   => 8
  144..=255 => 9
  256..=279 => 7
  280..=287 => 8
  else      => 5
}

spec fn can_be_numbered(words: [Word]) -> Bool {
  symbols.are_in_order(words)
    and prefix_code.have_lengths(words)
    and prefix_code.is_prefix_code(format.code_of(words).first)
    and prefix_code.is_prefix_code(format.code_of(words).second)
}

fn code_of(take words: List<Word>) -> Code? {
  proved require prefix_code.have_lengths(words), symbols.are_in_order(words)
  claim never panics
  claim terminates
  claim if can_be_numbered(old words) { result is not none }

  if not symbols.number_words(edit words) { return none }
  var code = [Word { symbol: 0, length: 0 }; symbols.count]
  for word in words { code[word.symbol] = word }
  code
}

// A block opens with a bit that says whether it's the last, and two that say how it's written.
const fixed_opening = Field { value: 0b010, width: 3 }
const own_opening = Field { value: 0b100, width: 3 }

// Describing a code takes some 30 bytes, which fewer tokens than this don't win back.
const min_own_tokens = 64

// Replaces the fields with those of a whole block, which isn't the last. It gets a code that's made
// from its own statistics alone, if that beats the fixed one.
pub fn spell_block(block: [Token], edit fields: List<Field>) {
  proved require block.size < 1 << 20
  claim never panics
  claim terminates

  fields.clear()
  if block.size >= min_own_tokens {
    counts = counts_of(block)
    words = words_for(counts)
    describe(words, edit fields)
    saved = words.sum(
      word => Int(counts[word.symbol]) * (Int(fixed_code[word.symbol].length) - word.length)
    )
    if saved > width_of(fields) {
      code = code_of(words) else panic("the lengths aren't a prefix code's")
      return spell_tokens(block, code, edit fields)
    }

    fields.clear()
  }

  fields.push(fixed_opening)
  spell_tokens(block, fixed_code, edit fields)
}

pub fn width_of(fields: [Field]) -> Int { fields.sum(field => Int(field.width)) }

fn counts_of(block: [Token]) -> Counts {
  proved require block.size < 1 << 20
  claim never panics
  claim result[end_of_block] > 0, any symbol in first_distance..symbols.count { result[symbol] > 0 }

  var counts: Counts = [0; 512]
  for token in block { counts[token.symbol] += 1 }
  counts[end_of_block] = 1

  // Some readers refuse a code that leaves a word unused, so the distances need two words at least.
  if counts[first_distance..symbols.count].count(count => count > 0) < 2 {
    counts[first_distance] += 1
    counts[first_distance + 1] += 1
  }

  counts
}

simd fn words_for(counts: Counts) -> List<Word> {
  claim never panics
  claim terminates
  claim can_be_numbered(result), result.size <= symbols.count
  claim every symbol in 0..symbols.count {
    counts[symbol] == 0 or any word in result { word.symbol == symbol }
  }

  var words = encoder.words_in_use(counts)
  split = symbols.first_code_size(words)
  prefix_code.choose_lengths(edit words[..split], counts)
  prefix_code.choose_lengths(edit words[split..], counts)
  proof symbols.split_gives_code(words, split)
  words
}

// The words' lengths are written in a third code. Making one for each block would save only a few
// bytes, so this one suits text, and leaves no word unused.
const short_gap = 17
const long_gap = 18

table length_word_length(symbol: Int) -> Length {
  0 or 5..=8         => 3
  3 or 4 or 9 or 17  => 4
  10 or 18           => 5
  1 or 2 or 11 or 12 => 6
  else               => 0
}

const length_code = code_of(
  List
    .filled_by(long_gap + 1, symbol => Word {
      symbol: u16(symbol),
      length: length_word_length(symbol),
    })
    .filter(word => word.length > 0)
) else panic("the lengths' code isn't a prefix code")

// The order in which a block gives that code's own lengths.
const length_order: [u8; 18] = [16, 17, 18, 0, 8, 7, 9, 6, 10, 5, 11, 4, 12, 3, 13, 2, 14, 1]

// Adds the fields that open a block with its own code.
fn describe(words: [Word], edit fields: List<Field>) {
  proved require symbols.are_in_order(words)
  proved require any word in words { word.symbol == end_of_block }
  proved require any word in words { word.symbol >= first_distance }
  claim never panics
  claim terminates

  split = symbols.first_code_size(words)
  fields.push(own_opening)
  fields.push(Field { value: words[split - 1].symbol - end_of_block, width: 5 })
  fields.push(Field { value: words[words.size - 1].symbol - first_distance, width: 5 })
  fields.push(Field { value: length_order.size - 4, width: 4 })
  for symbol in length_order {
    fields.push(Field { value: length_code[symbol].length, width: 3 })
  }

  var next = 0
  for i, word in words {
    if i == split { next = first_distance }
    describe_gap(word.symbol - next, edit fields)
    fields.push(field_for(length_code[word.length], 0, 0))
    next = word.symbol + 1
  }
}

// Adds the fields for a run of symbols that have no word.
inline fn describe_gap(size: Int, edit fields: List<Field>) {
  var gap = size
  while gap >= 11 {
    count = min(gap, 138)
    fields.push(field_for(length_code[long_gap], u16(count - 11), 7))
    gap -= count
  }

  if gap >= 3 {
    fields.push(field_for(length_code[short_gap], u16(gap - 3), 3))
  } else {
    for _ in 0..gap { fields.push(field_for(length_code[0], 0, 0)) }
  }
}

fn spell_tokens(block: [Token], code: Code, edit fields: List<Field>) {
  for token in block {
    fields.push(field_for(code[token.symbol], token.offset, offset_widths[token.symbol]))
  }

  fields.push(field_for(code[end_of_block], 0, 0))
}

inline fn field_for(word: Word, offset: u16, offset_width: OffsetWidth) -> Field {
  Field { value: word.bits | (u32(offset) << word.length), width: word.length + offset_width }
}
