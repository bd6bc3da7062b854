fn code_for(counts: [u32]) -> List<Word> {
  var words = List<Word>()
  for symbol, count in counts {
    if count > 0 { words.push(Word { symbol: u16(symbol), length: 0 }) }
  }

  choose_lengths(edit words, counts)
  if words.any(word => word.length == 0) { panic("a symbol has no word") }
  if not number_words(edit words) { panic("it isn't a prefix code") }
  words
}

// Returns the length of each symbol's word, or 0 if it has none.
fn lengths_for(counts: [u32]) -> List<Length> {
  var lengths = List.filled(counts.size, Length(0))
  for word in code_for(counts) { lengths[word.symbol] = word.length }
  lengths
}

fn words_for(lengths: [Length]) -> List<Word>? {
  var words = List.filled_by(lengths.size, i => Word { symbol: u16(i), length: lengths[i] })
  if number_words(edit words) { words } else { none }
}

test "codes, worked by hand" {
  expect lengths_for([5, 0, 1, 2, 1]) == [1, 0, 3, 2, 3]
  expect lengths_for([0, 9]) == [0, 1]
  expect lengths_for([0, 0]) == [0, 0]

  // The words are 0, 110, 10 and 111, which read backward as numbers.
  expect words_for([1, 3, 2, 3]) is some(words)
    and words.map(word => word.bits) == [0b0, 0b011, 0b01, 0b111]
}

// A Huffman code's cost is the sum of the weights that come from merging the two lightest.
fn plain_huffman_cost(counts: [u32]) -> Int {
  var weights = counts.filter(count => count > 0).map(count => Int(count)), cost = 0
  if weights.size == 1 { return weights[0] }
  while weights.size > 1 {
    weights.sort()
    merged = weights.remove(0) + weights.remove(0)
    weights.push(merged)
    cost += merged
  }

  cost
}

// No tree of these is too deep.
type FewCounts = List<u32> where it.size <= max_length + 1

test "a code is as short as Huffman's" (counts: FewCounts) {
  var cost = 0
  for symbol, length in lengths_for(counts) { cost += Int(length) * counts[symbol] }
  expect cost == plain_huffman_cost(counts)
}

test "a tree that's too deep is flattened" {
  var counts: List<u32> = [1, 1]
  for i in 2..each(14, 20, 40) { counts.push(counts[i - 1] + counts[i - 2]) }
  counts.grow_by(each(0, 250), 1)

  lengths = lengths_for(counts)
  expect lengths.sum(length => table_size >> length) == table_size
  expect lengths.min() == lengths[counts.find_max_by(count => count) else 0]
}

test "the table finds each word, whatever follows it" (counts: List<u32>, following: u16) {
  words = code_for(counts)
  entries = table_for(words, max_length)
  for word in words {
    slot = (word.bits | (following <<% word.length)) % table_size
    expect symbol_of(entries[slot]) == word.symbol and length_of(entries[slot]) == word.length
  }
}

test "lengths that no code has are refused" {
  expect words_for([1, 1, 12]) is none
  expect words_for([1, 12]) is some(words) and length_of(table_for(words, 0)[table_size - 1]) == 0
}
