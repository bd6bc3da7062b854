// Spells a block's literals and copies in one of DEFLATE's prefix codes (RFC 1951, section 3.2).
//
// Its symbols are laid out as those of hush's own format are, and its distances have the same
// buckets.

import ../prefix_code { Length, Word }
import ../symbols { first_distance }

pub const max_length = 258
pub const max_distance = 1 << 15

const end_of_block = 256
const first_length = 257
const last_length = 285

type Symbol = u16 where it < symbols.count

// A symbol, and for a bucket's symbol the offset in that bucket.
pub data Token { symbol: Symbol, offset: u16 = 0 }

pub inline fn literal(byte: u8) -> Token { Token { symbol: byte } }

// There are four buckets for each power of two, and the longest length has its own.
pub inline fn length_token(length: Int) -> Token {
  require 3 <= length <= max_length

  if length == max_length { return Token { symbol: last_length } }
  number = u8(length - 3)
  width = u64(number | 4).bit_width() - 3
  top = number >> width
  Token { symbol: u16(first_length + 4 * width + top), offset: number - (top << width) }
}

pub inline fn distance_token(distance: Int) -> Token {
  require 1 <= distance <= max_distance

  number = symbols.bucketed(u32(distance - 1))
  Token { symbol: u16(first_distance + number.bucket), offset: u16(number.offset) }
}

type OffsetWidth = u8 where it <= 14

const offset_widths: List<OffsetWidth> = List.filled_by(symbols.count, symbol => {
  OffsetWidth(
    if symbol >= first_distance {
      symbols.extra_bits(symbol - first_distance)
    } else if first_length <= symbol < last_length {
      max((symbol - first_length) / 4 - 1, 0)
    } else {
      0
    }
  )
})

// Some bits to write, lowest first.
pub data Field { value: u32, width: FieldWidth }

type FieldWidth = u8 where it <= 32

// Each symbol's word, at that symbol's place.
type Code = [Word; symbols.count]

const fixed_code = code_of(List.filled_by(symbols.count, symbol => Word {
  symbol: u16(symbol),
  length: fixed_length(symbol),
}))

table fixed_length(symbol: Int) -> Length {
  0..=143   => 8
  144..=255 => 9
  256..=279 => 7
  280..=287 => 8
  else      => 5
}

fn code_of(take words: List<Word>) -> Code {
  if not symbols.number_words(edit words) { panic("the lengths aren't a prefix code's") }
  var code = [Word { symbol: 0, length: 0 }; symbols.count]
  for word in words { code[word.symbol] = word }
  code
}

// A block opens with a bit that says whether it's the last, and two that say how it's written.
const fixed_opening = Field { value: 0b010, width: 3 }

// Replaces the fields with those of a whole block, which isn't the last.
pub fn spell_block(tokens: [Token], edit fields: List<Field>) {
  fields.clear()
  fields.push(fixed_opening)
  spell_tokens(tokens, fixed_code, edit fields)
}

fn spell_tokens(tokens: [Token], code: Code, edit fields: List<Field>) {
  for token in tokens { fields.push(spelled(token, code)) }
  fields.push(spelled(Token { symbol: end_of_block }, code))
}

inline fn spelled(token: Token, code: Code) -> Field {
  word = code[token.symbol]
  Field {
    value: word.bits | (u32(token.offset) << word.length),
    width: word.length + offset_widths[token.symbol],
  }
}
