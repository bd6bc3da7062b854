// The size of a coded block, in terms of just its own bytes and tokens.

part of encoder

pub spec fn coded_size(text: [u8], all: [u32]) -> Int {
  opaque
  if all.size >= 1 << 32 { return 0 }
  if may_gain(text) and own_code(tokens.counts_of(all)) is some(code) {
    (code.writer.position() + tokens.width_in_rows(all, tokens.spellings_of(code.words)) + 7) / 8
  } else {
    (1 + tokens.width_in_rows(all, built_in_spellings) + 7) / 8
  }
}

spec fn may_gain(text: [u8]) -> Bool {
  text.size >= 100 and (text.size >= 4096 or literal_bits(text, 64) > 6 * text.size)
}

// What the bytes in the first few of 64 columns would cost as literals.
spec fn literal_bits(text: [u8], columns: Int) -> Int {
  if columns <= 0 { return 0 }
  literal_bits(text, columns - 1) + column_bits(text, columns - 1, (text.size + 63) / 64)
}

spec fn column_bits(text: [u8], column: Int, rows: Int) -> Int {
  if rows <= 0 { return 0 }
  column_bits(text, column, rows - 1) + bits_at(text, 64 * (rows - 1) + column)
}

spec fn bits_at(text: [u8], at: Int) -> Int {
  opaque
  if 0 <= at < text.size { built_in_length(text[at]) } else { 0 }
}

// Whether these are words for the symbols in use that are below `end`, in order.
spec fn are_listed(counts: Counts, end: Int, words: [Word]) -> Bool {
  symbols.are_in_order(words)
    and (every word in words { word.symbol < end })
    and every symbol in 0..min(end, symbols.count) {
      counts[symbol] == 0 or any word in words { word.symbol == symbol }
    }
}
