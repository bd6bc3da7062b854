// Canonical prefix codes. A code is a list of the words that it has, in the order of their symbols.

part proofs/prefix_code, proofs/prefix_words

// Words are short enough to be decoded with one lookup.
pub const max_length = 12
pub const table_size = 1 << max_length

pub type Length = u8 where it <= max_length

// The first bit to be written is the lowest. The bits are 0 until the words have been numbered.
pub data Word { symbol: u16, length: Length, bits: u16 = 0 }

// A symbol, and below that its word's length, which is 0 if some bits begin with no word.
pub type Found = u16

pub inline fn symbol_of(found: Found) -> u16 { found >> 4 }

pub inline fn length_of(found: Found) -> u16 { found & 15 }

// Whether each word has a length, and words can be found of which none begins another (Kraft's
// inequality).
pub spec fn is_prefix_code(words: [Word]) -> Bool {
  have_lengths(words) and used_slots(words) <= table_size
}

pub spec fn have_lengths(words: [Word]) -> Bool {
  every word in words { word.length > 0 }
}

spec fn used_slots(words: [Word]) -> Int { words.sum(word => slots_for(word.length)) }

pub spec fn are_numbered(words: [Word]) -> Bool {
  every word in words { word.length > 0 and word.bits < 1 << word.length }
}

// Keys are compared this many at a time.
const lanes = 8

// Gives the words the lengths of a Huffman code for their symbols' counts, or of one near it if
// that has too long a word.
pub simd fn choose_lengths(edit words: [Word], counts: [u32]) {
  require words.size <= table_size
  proved require every word in words { word.symbol < counts.size and word.length == 0 }
  claim never panics
  claim terminates
  claim is_prefix_code(words)
  claim every i, word in words { word == Word { ..(old words)[i], length: word.length } }

  // Each key has a count above its word's place, so no two are equal.
  var keys = List.filled(words.size.round_up(lanes), 0)
  for i, word in words { keys[i] = Int(counts[word.symbol]) * table_size + i }

  rarest_first = sorted_keys(keys, words.size)
  word_counts = count_words(rarest_first)

  var next = 0
  for length in reverse 1..max_length + 1 {
    invariant next == words.size - word_counts[..length].sum(), 0 <= next
    invariant used_slots(words) <= all_slots(word_counts) - slots_below(word_counts, length)

    spec before = used_slots(words)
    for done, key in rarest_first[next..next + word_counts[length]] {
      invariant every i in 0..next + done { words[rarest_first[i] % table_size].length > 0 }
      invariant used_slots(words) <= before + slots_of_many(done, length)

      words[key & (table_size - 1)].length = Length(length)
    }

    next += word_counts[length]
  }

  prove every i in 0..words.size { words[i].length > 0 }
}

// Sorts the first `count` keys by counting the ones below each, which needs no branch. The result
// ends with one more key, which is above any sum of the others.
inline fn sorted_keys(keys: [Int], count: Size) -> List<Int> {
  proved require keys.size == count.round_up(lanes),
    count <= table_size,
    every i in 0..count { is_key(keys[i]) and keys[i] % table_size == i }
  spec real = keys[..count]
  claim never panics
  claim result.size == count + 1, result[count] == Int.max_value()
  claim every i in 0..count {
    0 <= rank_of(real, keys[i]) < count and result[rank_of(real, keys[i])] == keys[i]
  }

  claim every i in 0..count { is_key(result[i]) and result[i] % table_size < count }

  var sorted = List.filled(count + 1, Int.max_value())
  for first in 0..count by lanes {
    invariant are_placed(sorted, real, min(first, count))

    row = keys[first..first + lanes]
    var ranks = [0; lanes]
    for i, key in keys[..count] {
      invariant every k in 0..lanes { ranks[k] == rank_of(real[..i], row[k]) }

      for k in 0..lanes { ranks[k] += Int(key < row[k]) }
    }

    for k in 0..min(lanes, count - first) {
      proof key_has_own_place(sorted, real, first + k)
      sorted[ranks[k]] = row[k]
    }
  }

  sorted
}

// Returns how many words have each length, once the leaves that are too deep have been moved up.
inline fn count_words(leaves: [Int]) -> [Int; max_length + 1] {
  proved require are_leaves(leaves)
  claim never panics
  claim terminates
  claim are_counts(result, leaves.size - 1), all_slots(result) <= table_size

  var word_counts = [0; max_length + 1]
  node_count = leaves.size - 2
  if node_count < 1 {
    word_counts[1] = leaves.size - 1
    return word_counts
  }

  // The inner nodes at each depth are a range, and their other children are leaves.
  inner_used = merge_nodes(leaves)
  var low = node_count - 1, high = node_count, depth = 0, slots = 0
  while low < high {
    invariant 0 <= low <= high <= node_count - depth, depth >= 0, low == inner_used[high]
    invariant are_counts(word_counts, leaves.size - 1 - (2 * high - low)),
      slots == all_slots(word_counts)
    invariant slots_below(word_counts, max_length)
        + (if depth < max_length { (high - low) * (table_size >> depth) } else { 0 })
      <= table_size
    decreases high

    depth += 1
    children = 2 * (high - low)
    (low, high) = (inner_used[low], inner_used[high])
    length = min(depth, max_length)
    spec before = word_counts
    word_counts[length] += children - (high - low)
    proof count_changes(before, word_counts, length, children - (high - low), max_length)
    proof count_changes(before, word_counts, length, children - (high - low), max_length + 1)
    proof level_takes_slots(children / 2, high - low, length)
    slots += (children - (high - low)) * (table_size >> length)
  }

  // Each pass frees one slot, by pairing one of the longest words with a shorter one.
  for pass in table_size..slots {
    invariant are_counts(word_counts, leaves.size - 1),
      slots_below(word_counts, max_length) <= table_size
    invariant all_slots(word_counts) == slots - (pass - table_size)

    prove word_counts[max_length] <= word_counts.sum()
    shorter = word_counts[..max_length].find_last_where(count => count > 0)
      else panic("there are more symbols than slots")
    spec before = word_counts
    word_counts[max_length] -= 1
    word_counts[shorter] -= 1
    word_counts[shorter + 1] += 2
    proof pairing_frees_slot(before, word_counts, shorter)
  }

  word_counts
}

// Makes a Huffman tree. Returns how many inner nodes had been given a parent before each was made,
// and after the last.
inline fn merge_nodes(leaves: [Int]) -> List<Int> {
  proved require are_leaves(leaves), leaves.size > 2
  claim never panics
  claim result.size == leaves.size - 1, result[leaves.size - 2] == leaves.size - 3
  claim is_tree(result, leaves.size - 2)

  // Inner nodes are made in rising order too, so the lightest node leads one of two queues.
  node_count = leaves.size - 2
  var weights = List.filled(node_count, Int.max_value())
  var inner_used = List.filled(node_count + 1, 0)
  var next_leaf = 0, next_inner = 0
  for node in 0..node_count {
    invariant next_leaf + next_inner == 2 * node,
      0 <= next_leaf < leaves.size,
      0 <= next_inner <= max(node - 1, 0)
    invariant every i in 0..node_count {
      if i < node { weights[i] >= 0 } else { weights[i] == Int.max_value() }
    }

    invariant inner_used[node] == next_inner, is_tree(inner_used, node)

    var weight = 0
    for child in 0..2 {
      invariant next_leaf + next_inner == 2 * node + child, 0 <= next_leaf < leaves.size
      invariant weight >= 0, weight + weights[next_inner..node].sum() <= next_leaf << 32

      leaf = leaves[next_leaf] >> max_length
      inner = weights[next_inner]
      weight += min(leaf, inner)
      next_leaf += Int(leaf <= inner)
      next_inner += Int(leaf > inner)
    }

    weights[node] = weight
    inner_used[node + 1] = next_inner
  }

  inner_used
}

// Numbers the words in order of length, and then of symbol. Returns false if there are too many
// for none to begin another (Kraft's inequality).
pub simd fn number_words(edit words: [Word]) -> Bool {
  proved require have_lengths(words)
  claim never panics
  claim terminates
  claim result == is_prefix_code(old words)
  claim if result {
    are_numbered(words) and words == numbered(old words) and is_prefix_free(words)
  }

  claim every i, word in words {
    word.symbol == (old words)[i].symbol and word.length == (old words)[i].length
  }

  var word_counts = [0; max_length + 1], next = [0; max_length + 1], slots = 0
  for i, word in words {
    invariant every length in 0..max_length + 1 {
      word_counts[length] == count_of_length(words[..i], length)
    }

    invariant all_slots(word_counts) == used_slots(words[..i])

    spec before = word_counts
    word_counts[word.length] += 1
    proof count_changes(before, word_counts, word.length, 1, max_length + 1)
  }

  for length in 1..max_length + 1 {
    invariant slots == slots_below(word_counts, length),
      0 <= slots <= length * table_size * words.size
    invariant length > max_length or is_aligned(slots, length)
    invariant every shorter in 1..length {
      next[shorter] == slots_below(word_counts, shorter) and is_aligned(next[shorter], shorter)
    }

    next[length] = slots
    proof stays_aligned(slots, word_counts[length], length)
    slots += word_counts[length] * (table_size >> length)
  }

  if slots > table_size { return false }
  prove word_counts[..] == counts_by_length(words)

  for i, edit word in words {
    invariant every j in 0..words.size {
      words[j].symbol == (old words)[j].symbol and words[j].length == (old words)[j].length
    }

    invariant are_numbered(words[..i])
    invariant every j in 0..i {
      has_slots(old words, j) and words[j].bits == bits_for(first_slot(old words, j))
    }

    invariant every length in 1..max_length + 1 {
      is_aligned(next[length], length)
        and next[length] + slots_of_many(count_of_length((old words)[i..], length), length)
          == slots_below(word_counts, length + 1)
    }

    proof {
      slots_rise(word_counts, word.length + 1, max_length + 1)
      prove every length in 1..max_length + 1 {
        count_of_length((old words)[i..], length)
          == count_of_length((old words)[i + 1..], length) + Int(length == word.length)
      }

      prove next[word.length] + slots_for(word.length) <= table_size
      prove count_of_length(old words, word.length)
        == count_of_length((old words)[..i], word.length)
          + count_of_length((old words)[i..], word.length)
      prove next[word.length] == first_slot(old words, i)
      slot_is_reversed(next[word.length])
      aligned_word_fits(next[word.length], word.length)
      stays_aligned(next[word.length], 1, word.length)
    }

    word.bits = reversed[next[word.length]]
    next[word.length] += table_size >> word.length
  }

  proof numbering_is_prefix_free(old words)
  true
}

const reversed: List<u16> =
  List.filled_by(table_size, slot => u16(slot).reverse_bits() >> (16 - max_length))

// Returns a table that's indexed by the next bits: as many as the longest word has, and at least
// `min_bits`. The words have to be numbered.
pub simd fn table_for(words: [Word], min_bits: Int) -> List<Found> {
  proved require 0 <= min_bits <= max_length,
    are_numbered(words),
    is_prefix_free(words),
    every word in words { word.symbol < table_size }
  claim never panics
  claim terminates
  claim is_table_for(result, words), index_width(result.size) >= min_bits

  (shortest_first, longest) = sorted_by_length(words)

  // Each word is stored once, in a table of its own length, which is then doubled for longer ones.
  index_bits = max(min_bits, longest)
  var entries = List.filled(1 << index_bits, u16(0)), width = 0
  for i, word in shortest_first {
    invariant is_table_so_far(entries, 1 << width, words, shortest_first[..i])

    widen(edit entries, width, word.length, proof_only(words), proof_only(shortest_first[..i]))
    width = word.length
    entries[word.bits] = (word.symbol << 4) | word.length
    proof table_gains_word(words, shortest_first[..i], word)
  }

  widen(edit entries, width, index_bits, proof_only(words), proof_only(shortest_first))
  prove index_width(entries.size) == index_bits
  entries
}

// Repeats a table that's indexed by `from` bits until it's indexed by `to`.
inline fn widen(
  edit entries: [Found],
  from: Int,
  to: Int,
  words: ProofOnly<List<Word>>,
  done: ProofOnly<List<Word>>,
) {
  proved require 0 <= from <= to <= max_length, 1 << to <= entries.size, is_prefix_free(words)
  proved require is_table_so_far(entries, 1 << from, words, done),
    every word in done { word.length <= from }
  claim never panics
  claim is_table_so_far(entries, 1 << to, words, done)

  for width in from..to {
    proof table_doubles(words, done, width)
    entries.copy_items(0, 1 << width, 1 << width)
  }
}

// Returns the words in order of length, and the longest length.
inline fn sorted_by_length(words: [Word]) -> (List<Word>, Int) {
  proved require have_lengths(words)
  claim never panics
  claim 0 <= result.1 <= max_length, every word in words { word.length <= result.1 }
  claim is_sorted_from(result.0, words)

  var ends = [0; max_length + 1], longest = 0
  for i, word in words {
    invariant every length in 0..max_length + 1 {
      ends[length] == count_of_length(words[..i], length)
    }

    ends[word.length] += 1
  }

  var total = 0
  for length in 1..max_length + 1 {
    invariant every longer in length..max_length + 1 {
      ends[longer] == count_of_length(words, longer)
    }

    invariant total == count_shorter(words, length)
    invariant every shorter in 1..length { ends[shorter] == count_shorter(words, shorter) }

    invariant 0 <= longest <= max_length,
      every word in words { word.length >= length or word.length <= longest }

    longest = if ends[length] > 0 { length } else { longest }
    (ends[length], total) = (total, total + ends[length])
  }

  var sorted = List.filled(words.size, Word { symbol: 0, length: 0 })
  for i, word in words {
    invariant are_sorted_to(sorted, words, i)
    invariant every length in 1..max_length + 1 {
      ends[length] == count_shorter(words, length) + count_of_length(words[..i], length)
    }

    proof word_gets_place(sorted, words, i)
    sorted[ends[word.length]] = word
    ends[word.length] += 1
  }

  proof all_are_sorted(sorted, words)
  (sorted, longest)
}
