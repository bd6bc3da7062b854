// The bits that describe a code, and why they read back.

part of symbols

pub spec fn description(words: [Word]) -> [Int] {
  lengths_of(words) + gap_of(count - next_symbol(words))
}

spec fn next_symbol(words: [Word]) -> Int {
  if words.last() is some(last) { last.symbol + 1 } else { 0 }
}

spec fn lengths_of(words: [Word]) -> [Int] {
  last = words.last() else return []
  before = words[..words.size - 1]
  lengths_of(before) + gap_of(last.symbol - next_symbol(before)) + field(last.length, 4)
}

spec fn gap_of(size: Int) -> [Int] {
  opaque

  decreases size

  if size > max_gap { return gap_field(max_gap) + gap_of(size - max_gap) }
  if size >= min_gap { gap_field(size) } else { field(0, 4 * size) }
}

spec fn gap_field(size: Int) -> [Int] {
  field(u64.wrap(gap_mark + 16 * (size - min_gap)), 4 + gap_bits)
}

proof fn gap_reads_back(bytes: [u8], position: Int, symbol: Int, words: [Word], size: Int) {
  require has_bits(bytes, position, gap_of(size)), 0 <= symbol, 0 <= size <= count - symbol
  decreases size
  claim read_lengths(bytes, position, symbol, words)
    == read_lengths(bytes, position + gap_of(size).size, symbol + size, words)

  if size >= min_gap {
    spec first = min(size, max_gap)
    if size > max_gap {
      gap_reads_back(bytes, position + 11, symbol + max_gap, words, size - max_gap)
    }

    bits.field_reads_back(bytes, position, u64(gap_mark + 16 * (first - min_gap)), 11, 4, 7)
    prove stream.number_at(bytes, position, 4) == 15,
      stream.number_at(bytes, position + 4, 7) == first - min_gap
  } else if size > 0 {
    bits.field_reads_back(bytes, position, 0, 4 * size, 0, 4)
    bits.field_reads_back(bytes, position, 0, 4 * size, 4 * size - 4, 4)
  }
}

pub spec fn are_unnumbered(words: [Word]) -> Bool {
  every word in words { word.length > 0 and word.bits == 0 }
}

proof fn lengths_read_back(bytes: [u8], position: Int, words: [Word]) {
  require has_bits(bytes, position, lengths_of(words)), are_in_order(words), are_unnumbered(words)
  claim read_lengths(bytes, position, 0, [])
    == read_lengths(bytes, position + lengths_of(words).size, next_symbol(words), words)

  if words.last() is some(last) {
    spec before = words[..words.size - 1]
    spec gap = last.symbol - next_symbol(before)
    spec at = position + lengths_of(before).size + gap_of(gap).size
    bits.bits_split(bytes, position, lengths_of(before) + gap_of(gap), field(last.length, 4))
    lengths_read_back(bytes, position, before)
    gap_reads_back(bytes, position + lengths_of(before).size, next_symbol(before), before, gap)
    prove stream.number_at(bytes, at, 4) == last.length,
      before + [Word { symbol: last.symbol, length: last.length }] == words
  }
}

pub proof fn description_reads_back(bytes: [u8], position: Int, words: [Word]) {
  require has_bits(bytes, position, description(words)), are_in_order(words), are_unnumbered(words)

  spec end = position + description(words).size
  claim read_lengths(bytes, position, 0, []) == format.Lengths { words, position: end }

  lengths_read_back(bytes, position, words)
  gap_reads_back(
    bytes,
    position + lengths_of(words).size,
    next_symbol(words),
    words,
    count - next_symbol(words),
  )
}
