// The bits that a block's tokens are written as, and why they read back.

part of tokens

// The bits of the first `count` tokens.
pub spec fn bits_of(tokens: [Token], spellings: Spellings, count: Int) -> [Int] {
  claim result.size == width_to(tokens, spellings, count)

  if count <= 0 { return [] }
  bits_of(tokens, spellings, count - 1)
    + field(value_at(tokens, spellings, count - 1), width_at(tokens, spellings, count - 1))
}

spec fn value_at(tokens: [Token], spellings: Spellings, at: Int) -> u64 {
  opaque

  claim bits.fits(result, width_at(tokens, spellings, at)) by {
    unfold width_at(tokens, spellings, at)
  }

  token = tokens.get(at) else no_token
  field_value(token, spellings[symbol_of(token)])
}

proof fn fields_are_tokens(
  tokens: [Token],
  spellings: Spellings,
  first: Int,
  values: [u64],
  widths: [Int],
  each_has: Int,
  count: Int,
) {
  require first >= 0, 0 <= count <= widths.size, values.size == widths.size, each_has >= 0
  require every k in 0..widths.size {
    has_tokens(values[k], widths[k], tokens, spellings, first + each_has * k, each_has)
  }

  claim bits_of(tokens, spellings, first + each_has * count)
    == bits_of(tokens, spellings, first) + bits.fields(values, widths, count)
  claim width_to(tokens, spellings, first + each_has * count)
    == width_to(tokens, spellings, first) + widths[..count].sum()

  if count > 0 {
    fields_are_tokens(tokens, spellings, first, values, widths, each_has, count - 1)
  }
}

// Whether a field has the bits of some tokens in a row.
spec fn has_tokens(
  value: u64,
  width: Int,
  tokens: [Token],
  spellings: Spellings,
  first: Int,
  count: Int,
) -> Bool {
  opaque

  claim if result { bits.fits(value, width) }

  bits.fits(value, width)
    and bits_of(tokens, spellings, first + count)
      == bits_of(tokens, spellings, first) + field(value, width)
}

proof fn token_is_field(tokens: [Token], spellings: Spellings, at: Int) {
  require at >= 0
  claim has_tokens(
    value_at(tokens, spellings, at),
    width_at(tokens, spellings, at),
    tokens,
    spellings,
    at,
    1,
  )
}

proof fn tokens_join(
  low: u64,
  low_width: Int,
  high: u64,
  high_width: Int,
  tokens: [Token],
  spellings: Spellings,
  first: Int,
  count: Int,
) {
  require has_tokens(low, low_width, tokens, spellings, first, count),
    has_tokens(high, high_width, tokens, spellings, first + count, count)
  require low_width + high_width < 64
  claim has_tokens(
    low | (high <<% low_width),
    low_width + high_width,
    tokens,
    spellings,
    first,
    2 * count,
  )

  bits.fields_join(low, low_width, high, high_width)
}

pub spec fn bits_in_rows(tokens: [Token], spellings: Spellings) -> [Int] {
  bits_of(tokens, spellings, (tokens.size + row_size - 1) / row_size * row_size)
}

proof fn filler_has_no_bits(tokens: [Token], spellings: Spellings, count: Int) {
  require count >= tokens.size, spellings[no_token] == 0
  claim bits_of(tokens, spellings, count) == bits_of(tokens, spellings, tokens.size)

  if count > tokens.size { filler_has_no_bits(tokens, spellings, count - 1) }
}

// Whether each word is spelled with its bits and the width of its offset.
pub spec fn are_spellings_of(spellings: Spellings, words: [Word]) -> Bool {
  spellings[no_token] == 0 and every word in words {
    word.symbol < symbols.count and is_spelling_of(spellings[word.symbol], word)
  }
}

spec fn is_spelling_of(spelling: u32, word: Word) -> Bool {
  spelling & 0xffff == word.bits
    and (spelling >> 16) & 15 == word.length
    and width_of(spelling) == whole_width(word)
}

spec fn whole_width(word: Word) -> Int {
  if word.symbol < first_length { word.length } else { width_with_offset(word) }
}

// Whether a token is a literal, or has a number that's in its symbol's bucket.
pub spec fn is_token(token: Token) -> Bool {
  opaque

  claim if result { symbol_of(token) < symbols.count }

  word = Word { symbol: u16(symbol_of(token)), length: 0 }
  token < first_length
    or first_length <= word.symbol < symbols.count
      and token >> 16 == bucket_start(word) + (u64(token >> 16) & mask(offset_width(word)))
}

pub spec fn has_word(token: Token, words: [Word]) -> Bool {
  any word in words { word.symbol == symbol_of(token) }
}

// Where a token ends, if the format's reader finds it at a position.
spec fn token_end(token: Token, bytes: [u8], position: Int, code: Code) -> Int? {
  opaque
  word = try word_at(
    if symbol_of(token) < first_distance { code.first } else { code.second },
    bytes,
    position,
  )
  if word.symbol != symbol_of(token) { return none }
  if word.symbol >= first_length and number_after(word, bytes, position) != token >> 16 {
    return none
  }

  position + whole_width(word)
}

pub spec fn tokens_end(tokens: [Token], bytes: [u8], start: Start) -> Int? {
  last = tokens.last() else return start.position
  token_end(last, bytes, try tokens_end(tokens[..tokens.size - 1], bytes, start), start.code)
}

proof fn field_has_parts(token: Token, spelling: u32, word: Word) {
  require is_spelling_of(spelling, word), word.bits < 1 << word.length

  spec value = u64(field_value(token, spelling))
  claim value & mask(word.length) == word.bits
  claim if word.symbol >= first_length {
    (value >> word.length) & mask(offset_width(word)) == u64(token >> 16) & mask(offset_width(word))
  }

  cases word.length
}

proof fn token_reads_back(
  token: Token,
  spelling: u32,
  word: Word,
  bytes: [u8],
  position: Int,
  words: [Word],
) {
  require symbols.is_code(words),
    words.has(word),
    word.symbol == symbol_of(token),
    is_token(token),
    is_spelling_of(spelling, word)

  spec value = u64(field_value(token, spelling))

  require has_bits(bytes, position, field(value, width_of(spelling)))

  claim token_end(token, bytes, position, code_of(words)) == position + width_of(spelling)

  spec own = if word.symbol < first_distance { code_of(words).first } else { code_of(words).second }
  field_has_parts(token, spelling, word)
  bits.field_reads_back(bytes, position, value, width_of(spelling), 0, word.length)
  stream.number_is_in_word(bytes, position, 0, word.length)
  stream.number_is_in_word(bytes, position, 0, 12)
  prefix_code.masks_nest(stream.word_at(bytes, position), word.length, 12)
  prefix_code.word_is_found(own, word, u64.wrap(stream.number_at(bytes, position, 12)))
  if word.symbol >= first_length {
    bits.field_reads_back(
      bytes,
      position,
      value,
      width_of(spelling),
      word.length,
      offset_width(word),
    )
    unfold is_token(token)
    prove number_after(word, bytes, position) == token >> 16
  }
}

proof fn first_tokens_read_back(
  tokens: [Token],
  spellings: Spellings,
  words: [Word],
  bytes: [u8],
  position: Int,
  count: Int,
) {
  require symbols.is_code(words),
    are_spellings_of(spellings, words),
    every token in tokens { is_token(token) and has_word(token, words) }
  require 0 <= count <= tokens.size, has_bits(bytes, position, bits_of(tokens, spellings, count))
  claim tokens_end(tokens[..count], bytes, Start { code: code_of(words), position })
    == position + width_to(tokens, spellings, count)

  if count > 0 {
    spec token = tokens[count - 1]
    first_tokens_read_back(tokens, spellings, words, bytes, position, count - 1)
    if words.first_where(other => other.symbol == symbol_of(token)) is some(word) {
      token_reads_back(
        token,
        spellings[word.symbol],
        word,
        bytes,
        position + width_to(tokens, spellings, count - 1),
        words,
      )
    }
  }
}

pub proof fn tokens_read_back(
  tokens: [Token],
  spellings: Spellings,
  words: [Word],
  bytes: [u8],
  position: Int,
) {
  require symbols.is_code(words),
    are_spellings_of(spellings, words),
    every token in tokens { is_token(token) and has_word(token, words) }
  require has_bits(bytes, position, bits_in_rows(tokens, spellings))
  claim tokens_end(tokens, bytes, Start { code: code_of(words), position })
    == position + width_in_rows(tokens, spellings)

  filler_has_no_bits(tokens, spellings, (tokens.size + row_size - 1) / row_size * row_size)
  first_tokens_read_back(tokens, spellings, words, bytes, position, tokens.size)
}

spec fn is_number(token: Token, first_symbol: Int, number: Int) -> Bool {
  is_token(token) and first_symbol <= symbol_of(token) < first_symbol + 32 and token >> 16 == number
}

proof fn number_has_token(first_symbol: Int, number: u32) {
  require first_symbol == first_length or first_symbol == first_distance, number < 1 << 16

  spec token = number_token(first_symbol, number)
  claim is_number(token, first_symbol, number)
}

proof fn short_length_is_listed(length: Int) {
  require min_length <= length < short_lengths.size
  claim short_lengths[length] == number_token(first_length, u32(length - min_length))
}

proof fn copy_has_tokens(found: Match) {
  require is_in_range(found.length, found.distance)
  claim is_number(pair_for(found)[0], first_length, found.length - min_length)
  claim is_number(pair_for(found)[1], first_distance, found.distance - 1)

  number_has_token(first_length, u32(found.length - min_length))
  number_has_token(first_distance, u32(found.distance - 1))
  if found.length < short_lengths.size { short_length_is_listed(found.length) }
}

proof fn copies_are_tokens(text: [u8], matches: [Match]) {
  require every found in matches { is_in_range(found.length, found.distance) }
  claim every token in copy_tokens(text, matches) { is_token(token) }

  if matches.last() is some(last) {
    spec before = matches[..matches.size - 1]
    copies_are_tokens(text, before)
    copy_has_tokens(last)
  }
}

proof fn all_are_tokens(text: [u8], matches: [Match]) {
  require every found in matches { is_in_range(found.length, found.distance) }
  claim every token in tokens_of(text, matches) { is_token(token) }

  copies_are_tokens(text, matches)
}

// Whether reading the block from its start comes to the same as reading on from after some tokens.
spec fn leads_to(
  tokens: [Token],
  bytes: [u8],
  start: Start,
  history: [u8],
  text: [u8],
  at: Int,
) -> Bool {
  end = history.size + text.size
  position = tokens_end(tokens, bytes, start) else return true
  0 <= at <= text.size
    and read_symbols(bytes, start.position, start.code, history, end)
      == read_symbols(bytes, position, start.code, history + text[..at], end)
}

proof fn literals_lead_on(
  tokens: [Token],
  bytes: [u8],
  start: Start,
  history: [u8],
  text: [u8],
  from: Int,
  to: Int,
) {
  require 0 <= from <= to <= text.size, leads_to(tokens, bytes, start, history, text, from)
  decreases to - from
  claim leads_to(tokens + literals(text, from, to), bytes, start, history, text, to)

  if from != to {
    spec before = tokens + literals(text, from, to - 1)
    spec token = u32(text[to - 1])
    literals_lead_on(tokens, bytes, start, history, text, from, to - 1)
    prove tokens + literals(text, from, to) == before + [token],
      (before + [token])[..before.size] == before
    prove history + text[..to] == history + text[..to - 1] + [text[to - 1]]
    if tokens_end(before, bytes, start) is some(position) {
      unfold token_end(token, bytes, position, start.code)
    }
  }
}

proof fn copy_leads_on(
  tokens: [Token],
  bytes: [u8],
  start: Start,
  history: [u8],
  text: [u8],
  at: Int,
  found: Match,
) {
  require 0 <= at,
    leads_to(tokens, bytes, start, history, text, at),
    gives(found, history, text, at)
  claim leads_to(tokens + pair_for(found), bytes, start, history, text, at + found.length)

  copy_has_tokens(found)
}

// Whether a copy at a place in the block gives the bytes that are there.
pub spec fn gives(found: Match, history: [u8], text: [u8], at: Int) -> Bool {
  is_in_range(found.length, found.distance)
    and 0 <= at <= text.size - found.length
    and found.distance <= history.size + at
    and with_copy(history + text[..at], found.length, found.distance)
      == history + text[..at + found.length]
}

pub spec fn all_give(matches: [Match], history: [u8], text: [u8]) -> Bool {
  last = matches.last() else return true
  before = matches[..matches.size - 1]
  all_give(before, history, text)
    and gives(last, history, text, covered(before) + last.literal_count)
}

proof fn copies_lead_on(matches: [Match], bytes: [u8], start: Start, history: [u8], text: [u8]) {
  require all_give(matches, history, text)
  claim covered(matches) <= text.size,
    leads_to(copy_tokens(text, matches), bytes, start, history, text, covered(matches))

  if matches.last() is some(last) {
    spec before = matches[..matches.size - 1]
    spec at = covered(before) + last.literal_count
    copies_lead_on(before, bytes, start, history, text)
    literals_lead_on(copy_tokens(text, before), bytes, start, history, text, covered(before), at)
    copy_leads_on(
      copy_tokens(text, before) + literals(text, covered(before), at),
      bytes,
      start,
      history,
      text,
      at,
      last,
    )
  }
}

// A reader that finds a block's tokens gets the block's bytes.
pub proof fn tokens_give_text(
  matches: [Match],
  bytes: [u8],
  start: Start,
  history: [u8],
  text: [u8],
  position: Int,
) {
  require all_give(matches, history, text),
    tokens_end(tokens_of(text, matches), bytes, start) == position

  spec end = history.size + text.size
  claim read_symbols(bytes, start.position, start.code, history, end)
    == format.Progress { history: history + text, position }

  copies_lead_on(matches, bytes, start, history, text)
  literals_lead_on(
    copy_tokens(text, matches),
    bytes,
    start,
    history,
    text,
    covered(matches),
    text.size,
  )
}
