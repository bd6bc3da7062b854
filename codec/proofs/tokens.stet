// A block's tokens and their width, in terms of just its own bytes and copies.

part of tokens

pub spec fn tokens_of(text: [u8], matches: [Match]) -> [Token] {
  copy_tokens(text, matches) + literals(text, covered(matches), text.size)
}

// The tokens up to the end of the last copy.
spec fn copy_tokens(text: [u8], matches: [Match]) -> [Token] {
  last = matches.last() else return []
  before = matches[..matches.size - 1]
  start = covered(before)
  copy_tokens(text, before) + literals(text, start, start + last.literal_count) + pair_for(last)
}

spec fn literals(text: [u8], from: Int, to: Int) -> [Token] {
  opaque

  claim result.size == max(to - from, 0)
  claim every i in 0..result.size { result[i] == (text.get(from + i) else 0) }

  range_list(from, to).map(at => u32(text.get(at) else 0))
}

// Any function of the copy would do, so these are the code's own.
spec fn pair_for(found: Match) -> [Token] {
  opaque

  claim result.size == 2

  [length_token(found), distance_token(found)]
}

// How many bits the first `count` tokens take.
pub spec fn width_to(tokens: [Token], spellings: Spellings, count: Int) -> Int {
  if count <= 0 { return 0 }
  width_to(tokens, spellings, count - 1) + width_at(tokens, spellings, count - 1)
}

spec fn width_at(tokens: [Token], spellings: Spellings, at: Int) -> Int {
  opaque

  claim 0 <= result < 32

  width_of(spellings[symbol_of(tokens.get(at) else no_token)])
}

pub spec fn width_in_rows(tokens: [Token], spellings: Spellings) -> Int {
  width_to(tokens, spellings, (tokens.size + row_size - 1) / row_size * row_size)
}

// The rest is why every index is in range.

pub spec fn can_be_tokens(bytes: [u8], size: Int, matches: [Match]) -> Bool {
  covered(matches) <= size <= bytes.size - row_size
    and every found in matches { is_in_range(found.length, found.distance) }
}

pub spec fn Tokens.has_last_row(self) -> Bool { @count + row_size <= @all.size }

pub spec fn are_narrow(spellings: Spellings) -> Bool {
  every spelling in spellings { width_of(spelling) <= max_width }
}

// How many fewer tokens there are than bytes.
spec fn saved(matches: [Match]) -> Int { matches.sum(found => Int(found.length) - 2) }

proof fn copies_save_tokens(matches: [Match]) {
  require every found in matches { is_in_range(found.length, found.distance) }
  claim 0 <= saved(matches) <= covered(matches)
}

proof fn width_is_bounded(tokens: [Token], spellings: Spellings, count: Int) {
  require are_narrow(spellings), count >= 0
  claim 0 <= width_to(tokens, spellings, count) <= count * max_width

  if count > 0 { width_is_bounded(tokens, spellings, count - 1) }
}
