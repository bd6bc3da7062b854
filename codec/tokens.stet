// A block's literals and copies as one flat list, so that counting and writing them needs no branch
// on which is next.

part proofs/tokens, proofs/token_bits

import cpu/simd
import cursor/low_bits as stream
import ./bits { FieldWidth, field, has_bits }
import ./chains { min_length }
import ./matcher { Match, covered, is_in_range }
import ./prefix_code { Word, mask }
import ./proofs/format {
  Code, Start, bucket_start, code_of, number_after, offset_width, read_symbols, width_with_offset,
  with_copy, word_at,
}
import ./symbols { first_distance, first_length }

// A symbol, and above a bucket's symbol the number that's in it.
type Token = u32

// Any symbol is below this, so a table of this size needs no bounds check.
const symbol_range = 512

// This has no word, and fills out the last row.
const no_token: Token = symbol_range - 1

// Tokens are written this many at a time.
const row_size = 32

// Literals are copied this many at a time, so the block needs that many more bytes after it.
const literal_step = 16

// The longest word, and the longest offset after it.
pub const max_width = prefix_code.max_length + symbols.extra_bits(31)

pub type Counts = [u32; symbol_range]

// For each symbol, its word's bits, then their length in the third byte, and then that length with
// the offset's in the fourth.
pub type Spellings = [u32; symbol_range]

inline fn width_of(spelling: u32) -> u32 { (spelling >> 24) & 31 }

pub fn spellings_of(words: [Word]) -> Spellings {
  proved require symbols.are_in_order(words)
  claim never panics
  claim are_narrow(result), are_spellings_of(result, words)

  var spellings = [u32(0); symbol_range]
  for i, word in words {
    invariant are_narrow(spellings), are_spellings_of(spellings, words[..i])

    width = u32(word.length + offset_widths[word.symbol])
    spellings[word.symbol] = (width << 24) | (u32(word.length) << 16) | word.bits
    prove width == whole_width(word)
  }

  spellings
}

const offset_widths: List<u8> = List.filled_by(symbols.count, symbol => {
  u8(if symbol < first_length { 0 } else { symbols.extra_bits((symbol - first_length) % 32) })
})

pub type Tokens { all: List<Token> = [], pub readonly count: Size = 0 }
  claim @count <= @all.size
  claim every at in @count..min(@count + row_size, @all.size) { @all[at] == no_token }

pub fn Tokens.new() -> Tokens { Tokens {} }

pub inline fn Tokens.list(self) -> [Token] { @all[..@count] }

// Replaces the tokens with those of the first `size` bytes, which are followed by padding.
pub inline fn Tokens.set(edit self, bytes: [u8], size: Size, matches: [Match]) {
  proved require can_be_tokens(bytes, size, matches)
  claim never panics
  claim terminates
  claim @count <= size, @has_last_row(), every token in @list() { is_token(token) }
  claim @list() == tokens_of(bytes[..size], matches)

  proof copies_save_tokens(matches)
  var count = Int(size)
  for i, found in matches {
    invariant count == size - saved(matches[..i])

    count -= found.length - 2
  }

  @count = count
  @all.grow_to(@count + row_size, 0)
  (at, next) = add_copies(bytes, proof_only(size), matches, edit @all)
  copy_literals(bytes[at..], size - at, edit @all[next..])

  proof all_are_tokens(bytes[..size], matches)
  edit rest = @all[@count..@count + row_size]
  for k in 0..row_size { rest[k] = no_token }
}

// Adds each copy and the literals before it. Returns how many bytes and tokens those make.
simd fn add_copies(
  bytes: [u8],
  size: ProofOnly<Size>,
  matches: [Match],
  edit tokens: [Token],
) -> (Size, Size) {
  proved require can_be_tokens(bytes, size, matches),
    size - saved(matches) + row_size <= tokens.size
  claim never panics
  claim terminates
  claim result.0 == covered(matches), result.1 <= tokens.size
  claim result.0 - result.1 == saved(matches)
  claim tokens[..result.1] == copy_tokens(bytes[..size], matches)

  var at: Size = 0, next: Size = 0
  for i, found in matches {
    invariant at == covered(matches[..i]), next <= tokens.size
    invariant at - next == saved(matches[..i])
    invariant tokens[..next] == copy_tokens(bytes[..size], matches[..i])

    spec (first_at, first_next, before) = (at, next, tokens[..next])
    proof copies_save_tokens(matches[i + 1..])
    var count = Int(found.literal_count)
    while count > literal_step {
      invariant count >= 0,
        at + count == first_at + found.literal_count,
        at - next == first_at - first_next
      invariant first_next <= next <= tokens.size, tokens[..first_next] == before
      invariant every k in first_next..next { tokens[k] == bytes.get(k - first_next + first_at) }

      copy_row(bytes[at..at + literal_step], edit tokens[next..next + literal_step])
      (at, next, count) = (at + literal_step, next + literal_step, count - literal_step)
    }

    edit row = tokens[next..next + literal_step + 2]
    copy_row(bytes[at..at + literal_step], edit row)
    row[count] = length_token(found)
    row[count + 1] = distance_token(found)
    prove tokens[next + count..next + count + 2] == pair_for(found) by { unfold pair_for(found) }

    (at, next) = (at + count + found.length, next + count + 2)
  }

  (at, next)
}

// These write past the literals' end, where the next tokens will go.
inline fn copy_literals(bytes: [u8], count: Int, edit tokens: [Token]) {
  proved require count + row_size <= min(bytes.size, tokens.size)
  claim never panics
  claim every at in 0..count {
    at < min(bytes.size, tokens.size) and tokens[at] == bytes[at]
  }

  for at in 0..count by row_size {
    from = bytes[at..at + row_size]
    edit row = tokens[at..at + row_size]
    for k in 0..row_size { row[k] = from[k] }
  }
}

inline fn copy_row(from: [u8], edit row: [Token]) {
  require from.size >= literal_step, row.size >= literal_step
  claim every k in 0..literal_step { row[k] == from[k] }

  for k in 0..literal_step { row[k] = from[k] }
}

inline fn length_token(found: Match) -> Token {
  short_lengths.get(found.length) else number_token(first_length, found.length - min_length)
}

inline fn distance_token(found: Match) -> Token { number_token(first_distance, found.distance - 1) }

inline fn number_token(first_symbol: Int, number: u32) -> Token {
  u32((Int(number) << 16) + first_symbol + symbols.bucketed(number).bucket)
}

const short_lengths: List<Token> =
  List.filled_by(256, length => number_token(first_length, u32(max(length - min_length, 0))))

inline fn symbol_of(token: Token) -> u32 { token & (symbol_range - 1) }

pub fn counts_of(tokens: [Token]) -> Counts {
  proved require tokens.size < 1 << 32
  claim never panics
  claim every token in tokens { result[symbol_of(token)] > 0 }

  var counts = [u32(0); symbol_range]
  for token in tokens { counts[symbol_of(token)] += 1 }

  counts
}

// A token's word, and above that its number's offset in its bucket, which is its low bits.
inline fn field_value(token: Token, spelling: u32) -> u32 {
  whole = (spelling & 0xffff) | ((token >> 16) <<% ((spelling >> 16) & 15))
  whole & ~(u32.max_value() <<% width_of(spelling))
}

// Goes on from `start`, and returns how much of the buffer is then used.
pub inline fn Tokens.write(
  self,
  spellings: Spellings,
  start: bits.Writer,
  edit buffer: [u8],
) -> Int {
  proved require @has_last_row(), are_narrow(spellings), start.is_in(buffer)
  proved require (start.position() + @count * max_width) / 8 + 4 * row_size + 8 <= buffer.size
  claim never panics
  claim 0 <= result <= buffer.size
  claim result == (start.position() + width_in_rows(@list(), spellings) + 7).floor_div(8)
  claim bits.bits_to(buffer, start.position() + width_in_rows(@list(), spellings))
    == start.bits_in(old buffer) + bits_in_rows(@list(), spellings)

  simd.enable_gathers()
  var writer = copy start
  for first in 0..@count by row_size {
    invariant writer.is_in(buffer), writer.position() <= start.position() + first * max_width
    invariant writer.position() == start.position() + width_to(@list(), spellings, first)
    invariant writer.bits_in(buffer)
      == start.bits_in(old buffer) + bits_of(@list(), spellings, first)

    row = @all[first..first + row_size]
    var spelled = [u32(0); row_size], values = [u32(0); row_size]
    for k in 0..row_size { spelled[k] = spellings[symbol_of(row[k])] }
    for k in 0..row_size { values[k] = field_value(row[k], spelled[k]) }
    prove every k in 0..row_size {
      has_tokens(values[k], width_of(spelled[k]), @list(), spellings, first + k, 1)
    } by {
      prove row[k] == (@list().get(first + k) else no_token)
      token_is_field(@list(), spellings, first + k)
      unfold width_at(@list(), spellings, first + k)
    }

    // Two tokens always fit between flushes. Four nearly always do, and otherwise aren't used.
    var pairs = [u64(0); row_size / 2], pair_widths: [FieldWidth; row_size / 2] = [0; row_size / 2]
    for k in 0..row_size / 2 {
      pairs[k] = u64(values[2 * k]) | (u64(values[2 * k + 1]) << width_of(spelled[2 * k]))
      pair_widths[k] = Int(width_of(spelled[2 * k])) + width_of(spelled[2 * k + 1])
    }

    prove every k in 0..row_size / 2 {
      has_tokens(pairs[k], pair_widths[k], @list(), spellings, first + 2 * k, 2)
    } by {
      spec (low, high) = (2 * k, 2 * k + 1)
      tokens_join(
        values[low],
        width_of(spelled[low]),
        values[high],
        width_of(spelled[high]),
        @list(),
        spellings,
        first + low,
        1,
      )
    }

    var fours = [u64(0); row_size / 4], totals = [0; row_size / 4], widest = 0
    for k in 0..row_size / 4 {
      fours[k] = pairs[2 * k] | (pairs[2 * k + 1] <<% pair_widths[2 * k])
      totals[k] = pair_widths[2 * k] + pair_widths[2 * k + 1]
      widest = max(widest, totals[k])
    }

    if widest <= bits.max_bits {
      var four_widths: [FieldWidth; row_size / 4] = [0; row_size / 4]
      for k in 0..row_size / 4 { four_widths[k] = totals[k] }
      prove every k in 0..row_size / 4 {
        has_tokens(fours[k], four_widths[k], @list(), spellings, first + 4 * k, 4)
      } by {
        spec (low, high) = (2 * k, 2 * k + 1)
        tokens_join(
          pairs[low],
          pair_widths[low],
          pairs[high],
          pair_widths[high],
          @list(),
          spellings,
          first + 4 * k,
          2,
        )
      }

      proof fields_are_tokens(@list(), spellings, first, fours, four_widths, 4, row_size / 4)
      writer.write_all(fours, four_widths, edit buffer)
    } else {
      proof fields_are_tokens(@list(), spellings, first, pairs, pair_widths, 2, row_size / 2)
      writer.write_all(pairs, pair_widths, edit buffer)
    }

    proof width_is_bounded(@list(), spellings, first + row_size)
    prove if first + row_size >= @count {
      first + row_size == (@count + row_size - 1) / row_size * row_size
    }
  }

  prove writer.position() == start.position() + width_in_rows(@list(), spellings)
  prove writer.bits_in(buffer) == start.bits_in(old buffer) + bits_in_rows(@list(), spellings)
  writer.size()
}
