test "codes, worked by hand" {
  expect lengths_for([5, 0, 1, 2, 1]) == [1, 0, 3, 2, 3]
  expect lengths_for([0, 9]) == [0, 1]
  expect lengths_for([0, 0]) == [0, 0]

  // The words are 0, 110, 10 and 111, which read backward as numbers.
  expect words_for([1, 3, 2, 3]).map(word => word.bits) == [0b0, 0b011, 0b01, 0b111]
}

// A Huffman code's cost is the sum of the weights that come from merging the two lightest.
fn plain_huffman_cost(counts: [u32]) -> Int {
  var weights = counts.filter(count => count > 0).map(count => Int(count)), cost = 0
  if weights.size == 1 { return weights[0] }
  while weights.size > 1 {
    weights.sort()
    merged = weights.remove(0) + weights.remove(0)
    weights.push(merged)
    cost += merged
  }

  cost
}

// No tree of these is too deep.
type FewCounts = List<u32> where it.size <= max_length + 1

test "a code is as short as Huffman's" (counts: FewCounts) {
  var cost = 0
  for symbol, length in lengths_for(counts) { cost += Int(length) * counts[symbol] }
  expect cost == plain_huffman_cost(counts)
}

test "a tree that's too deep is flattened" {
  var counts: List<u32> = [1, 1]
  for i in 2..each(14, 20, 40) { counts.push(counts[i - 1] + counts[i - 2]) }
  counts.grow_by(each(0, 250), 1)

  lengths = lengths_for(counts)
  expect lengths.sum(length => table_size >> length) == table_size
  expect lengths.min() == lengths[counts.find_max_by(count => count) else 0]
}

test "the table finds each word, whatever follows it" (counts: List<u32>, following: u16) {
  lengths = lengths_for(counts)
  entries = table_for(lengths) else panic("it's a prefix code")
  for symbol, word in words_for(lengths) {
    if word.length == 0 { continue }
    slot = (word.bits | (following <<% word.length)) % table_size
    expect entries[slot] == Entry { symbol: u16(symbol), length: word.length }
  }
}

test "lengths that no code has are refused" {
  expect table_for([1, 1, 12]) is none
  expect table_for([1, 12]) is some(entries) and entries[table_size - 1].length == 0
}
