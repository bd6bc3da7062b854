// Canonical prefix codes. A code is a list of the words that it has, in the order of their symbols.

// Words are short enough to be decoded with one lookup.
pub const max_length = 12
pub const table_size = 1 << max_length

pub type Length = u8 where it <= max_length

// The first bit to be written is the lowest. The bits are 0 until the words have been numbered.
pub data Word { symbol: u16, length: Length, bits: u16 = 0 }

// A symbol, and below that its word's length, which is 0 if some bits begin with no word.
pub type Found = u16

pub inline fn symbol_of(found: Found) -> u16 { found >> 4 }

pub inline fn length_of(found: Found) -> u16 { found & 15 }

// Keys are compared this many at a time.
const lanes = 8

// Gives the words the lengths of a Huffman code for their symbols' counts, or of one near it if
// that has too long a word.
pub simd fn choose_lengths(edit words: [Word], counts: [u32]) {
  require words.size <= table_size

  // Each key has a count above its word's place, so no two are equal.
  var keys = List.filled(words.size.round_up(lanes), 0)
  for i, word in words { keys[i] = Int(counts[word.symbol]) * table_size + i }
  rarest_first = sorted_keys(keys, words.size)
  word_counts = count_words(rarest_first)

  var next = 0
  for length in reverse 1..=max_length {
    for key in rarest_first[next..next + word_counts[length]] {
      words[key & (table_size - 1)].length = Length(length)
    }

    next += word_counts[length]
  }
}

// Sorts the first `count` keys by counting the ones below each, which needs no branch. The result
// ends with one more key, which is above any sum of the others.
inline fn sorted_keys(keys: [Int], count: Size) -> List<Int> {
  var sorted = List.filled(count + 1, Int.max_value())
  for first in 0..count by lanes {
    row = keys[first..first + lanes]
    var ranks = [0; lanes]
    for key in keys[..count] {
      for k in 0..lanes { ranks[k] += Int(key < row[k]) }
    }

    for k in 0..min(lanes, count - first) { sorted[ranks[k]] = row[k] }
  }

  sorted
}

// Returns how many words have each length, once the leaves that are too deep have been moved up.
inline fn count_words(leaves: [Int]) -> [Int; max_length + 1] {
  var word_counts = [0; max_length + 1]
  node_count = leaves.size - 2
  if node_count < 1 {
    word_counts[1] = leaves.size - 1
    return word_counts
  }

  // Inner nodes are made in rising order too, so the lightest node leads one of two queues.
  var weights = List.filled(node_count, Int.max_value())
  var inner_used = List.filled(node_count + 1, 0)
  var next_leaf = 0, next_inner = 0
  for node in 0..node_count {
    var weight = 0
    for _ in 0..2 {
      leaf = leaves[next_leaf] >> max_length
      inner = weights[next_inner]
      weight += min(leaf, inner)
      next_leaf += Int(leaf <= inner)
      next_inner += Int(leaf > inner)
    }

    weights[node] = weight
    inner_used[node + 1] = next_inner
  }

  // The inner nodes at each depth are a range, and their other children are leaves.
  var low = node_count - 1, high = node_count, depth = 0, slots = 0
  while low < high {
    depth += 1
    children = 2 * (high - low)
    (low, high) = (inner_used[low], inner_used[high])
    length = min(depth, max_length)
    word_counts[length] += children - (high - low)
    slots += (children - (high - low)) * (table_size >> length)
  }

  // Each pass frees one slot, by pairing one of the longest words with a shorter one.
  for _ in table_size..slots {
    shorter = word_counts[..max_length].find_last_where(count => count > 0)
      else panic("there are more symbols than slots")
    word_counts[max_length] -= 1
    word_counts[shorter] -= 1
    word_counts[shorter + 1] += 2
  }

  word_counts
}

// Numbers the words in order of length, and then of symbol. Returns false if there are too many
// for none to begin another (Kraft's inequality).
pub simd fn number_words(edit words: [Word]) -> Bool {
  var word_counts = [0; max_length + 1], next = [0; max_length + 1], slots = 0
  for word in words { word_counts[word.length] += 1 }
  for length in 1..=max_length {
    next[length] = slots
    slots += word_counts[length] * (table_size >> length)
  }

  if slots > table_size { return false }

  for edit word in words {
    word.bits = reversed[next[word.length]]
    next[word.length] += table_size >> word.length
  }

  true
}

const reversed: List<u16> =
  List.filled_by(table_size, slot => u16(slot).reverse_bits() >> (16 - max_length))

// Returns a table that's indexed by the next bits: as many as the longest word has, and at least
// `min_bits`. The words have to be numbered.
pub simd fn table_for(words: [Word], min_bits: Int) -> List<Found> {
  var ends = [0; max_length + 1], index_bits = min_bits
  for word in words { ends[word.length] += 1 }
  var total = 0
  for length in 1..=max_length {
    index_bits = if ends[length] > 0 { max(index_bits, length) } else { index_bits }
    (ends[length], total) = (total, total + ends[length])
  }

  var shortest_first = List.filled(words.size, Word { symbol: 0, length: 0 })
  for word in words {
    shortest_first[ends[word.length]] = word
    ends[word.length] += 1
  }

  // Each word is stored once, in a table of its own length, which is then doubled for longer ones.
  var entries = List.filled(1 << index_bits, u16(0)), size = 1
  for word in shortest_first {
    while size < 1 << word.length {
      entries.copy_items(0, size, size)
      size *= 2
    }

    entries[word.bits] = (word.symbol << 4) | word.length
  }

  while size < entries.size {
    entries.copy_items(0, size, size)
    size *= 2
  }

  entries
}
