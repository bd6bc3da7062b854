// Canonical prefix codes. A code is given by the length of each symbol's word, which is 0 for a
// symbol that has none.

// Words are short enough to be decoded with one lookup.
pub const max_length = 12
pub const table_size = 1 << max_length

pub type Length = u16 where it <= max_length

// The first bit to be written is the lowest.
pub data Word { bits: u16, length: Length }

// The symbol that some bits begin with. The length is 0 if they don't begin with any.
pub data Entry { symbol: u16, length: Length }
pub type Table = [Entry; table_size]

// Returns the lengths of a Huffman code for the counts, or of one near it if that has too long a
// word.
pub fn lengths_for(counts: [u32]) -> List<Length> {
  require counts.size <= table_size

  // Each key has a count above its symbol, since plain numbers sort fastest.
  var rarest_first = List<Int>()
  for symbol, count in counts {
    if count > 0 { rarest_first.push(Int(count) * table_size + symbol) }
  }

  rarest_first.sort()
  word_counts = count_words(huffman_depths(rarest_first.map(key => key / table_size)))

  var lengths = List.filled(counts.size, Length(0)), next = 0
  for length in reverse 1..=max_length {
    for key in rarest_first[next..next + word_counts[length]] {
      lengths[key % table_size] = Length(length)
    }

    next += word_counts[length]
  }

  lengths
}

// Returns each leaf's depth in a Huffman tree. The weights have to be in rising order.
fn huffman_depths(leaves: [Int]) -> List<Int> {
  if leaves.size < 2 { return List.filled(leaves.size, 1) }

  // Inner nodes are made in rising order too, so the lightest node leads one of two queues.
  node_count = 2 * leaves.size - 1
  var weights = copy leaves, parents = List.filled(node_count, 0)
  var next_leaf = 0, next_inner = leaves.size
  for node in leaves.size..node_count {
    var weight = 0
    for _ in 0..2 {
      is_leaf = next_leaf < leaves.size
        and (next_inner == node or weights[next_leaf] <= weights[next_inner])
      child = if is_leaf { next_leaf } else { next_inner }
      if is_leaf { next_leaf += 1 } else { next_inner += 1 }
      parents[child] = node
      weight += weights[child]
    }

    weights.push(weight)
  }

  var depths = List.filled(node_count, 0)
  for node in reverse 0..node_count - 1 { depths[node] = depths[parents[node]] + 1 }
  depths.truncate(leaves.size)
  depths
}

// Returns how many words have each length, once the leaves that are too deep have been moved up.
fn count_words(depths: [Int]) -> [Int; max_length + 1] {
  var word_counts = [0; max_length + 1], slots = 0
  for depth in depths {
    length = min(depth, max_length)
    word_counts[length] += 1
    slots += table_size >> length
  }

  // Each pass frees one slot, by pairing one of the longest words with a shorter one.
  for _ in table_size..slots {
    shorter = word_counts[..max_length].find_last_where(count => count > 0)
      else panic("there are more symbols than slots")
    word_counts[max_length] -= 1
    word_counts[shorter] -= 1
    word_counts[shorter + 1] += 2
  }

  word_counts
}

// Whether there are words of these lengths of which none begins another (Kraft's inequality).
pub fn is_prefix_code(lengths: [Length]) -> Bool {
  var slots = 0
  for length in lengths {
    if length > 0 { slots += table_size >> length }
    if slots > table_size { return false }
  }

  true
}

// Numbers the words in order of length, and then of symbol.
pub fn words_for(lengths: [Length]) -> List<Word> {
  var word_counts = [0; max_length + 1], next = [0; max_length + 1]
  for length in lengths { word_counts[length] += 1 }
  for length in 1..max_length { next[length + 1] = 2 * (next[length] + word_counts[length]) }

  var words = List.filled(lengths.size, Word { bits: 0, length: 0 })
  for symbol, length in lengths {
    if length == 0 { continue }
    words[symbol] = Word { bits: u16(next[length]).reverse_bits() >> (16 - length), length }
    next[length] += 1
  }

  words
}

// Returns the table to look up the next `max_length` bits in, or none if there's no such code.
pub fn table_for(lengths: [Length]) -> Table? {
  if not is_prefix_code(lengths) { return none }

  var entries = [Entry { symbol: 0, length: 0 }; table_size]
  for symbol, word in words_for(lengths) {
    if word.length == 0 { continue }
    for slot in Int(word.bits)..table_size by 1 << word.length {
      entries[slot] = Entry { symbol: u16(symbol), length: word.length }
    }
  }

  entries
}
