// The share of all bit strings that begin with one of the words, in 4,096ths.
fn share_of(words: [Word]) -> Int { words.sum(word => prefix_code.table_size >> word.length) }

fn is_complete(words: [Word]) -> Bool {
  split = symbols.first_code_size(words)
  [words[..split], words[split..]].all(code => share_of(code) == prefix_code.table_size)
}

test "a block's codes leave no word unused, with one letter and at most one distance" {
  var block = List.filled(100, literal('a'))
  if each(true, false) {
    block.extend([length_token(258), distance_token(each(1, 2, 3, 32_768))])
  }

  expect is_complete(words_for(counts_of(block)))
}

test "a block's codes leave no word unused when its longest words have to be cut short" {
  var block = List<Token>(), count = 1, next = 2
  for byte in 0..each(11..=20) {
    block.grow_by(count, literal(u8(byte)))
    block.grow_by(count, distance_token(symbols.bucket_start(byte) + 1))
    (count, next) = (next, count + next)
  }

  expect is_complete(words_for(counts_of(block)))
}

test "each length that a word can have can be described" {
  expect length_code[each(0..=prefix_code.max_length)].length > 0
}
