// The size of a coded block, in terms of just its own bytes and tokens.

part of encoder

pub spec fn coded_size(text: [u8], all: [u32]) -> Int {
  opaque
  if all.size >= 1 << 32 { return 0 }
  if may_gain(text) and own_code(tokens.counts_of(all)) is some(code) {
    (code.writer.position() + tokens.width_in_rows(all, tokens.spellings_of(code.words)) + 7) / 8
  } else {
    (1 + tokens.width_in_rows(all, built_in_spellings.all) + 7) / 8
  }
}

spec fn may_gain(text: [u8]) -> Bool {
  text.size >= 100 and (text.size >= 4096 or literal_bits(text, 64) > 6 * text.size)
}

// What the bytes in the first few of 64 columns would cost as literals.
spec fn literal_bits(text: [u8], columns: Int) -> Int {
  if columns <= 0 { return 0 }
  literal_bits(text, columns - 1) + column_bits(text, columns - 1, (text.size + 63) / 64)
}

spec fn column_bits(text: [u8], column: Int, rows: Int) -> Int {
  if rows <= 0 { return 0 }
  column_bits(text, column, rows - 1) + bits_at(text, 64 * (rows - 1) + column)
}

spec fn bits_at(text: [u8], at: Int) -> Int {
  opaque
  if 0 <= at < text.size { built_in_length(text[at]) } else { 0 }
}

// Whether these are words for the symbols in use that are below `end`, in order.
spec fn are_listed(counts: Counts, end: Int, words: [Word]) -> Bool {
  symbols.are_in_order(words)
    and (every word in words { word.symbol < end })
    and every symbol in 0..min(end, symbols.count) {
      counts[symbol] == 0 or any word in words { word.symbol == symbol }
    }
}

// Whether the format's reader finds this code in a block that begins with these bits.
spec fn names_code(head: [Int], words: [Word]) -> Bool {
  opaque
  every block: Rest {
    if bits.has_bits(block.bytes, 0, head) {
      read_code(block.bytes) == Start { code: code_of(words), position: head.size }
    }
  }
}

proof fn own_code_reads_back(unnumbered: [Word], words: [Word]) {
  spec given = code_of(unnumbered)
  spec head = bits.field(1, 1) + symbols.description(unnumbered)

  require symbols.are_in_order(unnumbered), symbols.are_unnumbered(unnumbered)
  require prefix_code.is_prefix_code(given.first), prefix_code.is_prefix_code(given.second)
  require code_of(words).first == prefix_code.numbered(given.first),
    code_of(words).second == prefix_code.numbered(given.second)

  claim names_code(head, words)

  prove every block: Rest {
    if bits.has_bits(block.bytes, 0, head) {
      read_code(block.bytes) == Start { code: code_of(words), position: head.size }
    }
  } by {
    symbols.description_reads_back(block.bytes, 1, unnumbered)
  }
}

// Whether the format's reader finds just these tokens in a coded block, whatever follows it.
pub spec fn is_coded(body: [u8], all: [u32]) -> Bool {
  opaque
  every rest: Rest { has_tokens(body + rest.bytes, body.size, all) }
}

pub spec fn has_tokens(bytes: [u8], size: Int, all: [u32]) -> Bool {
  read_code(bytes) is some(start)
    and tokens.tokens_end(all, bytes, start) is some(end)
    and (end + 7) / 8 == size
}

proof fn block_reads_back(
  buffer: [u8],
  head: [Int],
  all: [u32],
  spellings: Spellings,
  words: [Word],
) {
  spec end = head.size + tokens.width_in_rows(all, spellings)
  spec size = (end + 7) / 8

  require names_code(head, words), symbols.is_code(words), tokens.are_spellings_of(spellings, words)
  require every token in all { tokens.is_token(token) and tokens.has_word(token, words) }
  require size <= buffer.size,
    bits.bits_to(buffer, end) == head + tokens.bits_in_rows(all, spellings)

  claim is_coded(buffer[..size], all)

  prove every rest: Rest { has_tokens(buffer[..size] + rest.bytes, size, all) } by {
    spec block = Rest { bytes: buffer[..size] + rest.bytes }
    bits.same_bits(buffer, block.bytes, size, end)
    tokens.tokens_read_back(all, spellings, words, block.bytes, head.size)
  }
}
