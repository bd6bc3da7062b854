// Counting the slots that a code's words take. A word takes each slot of the full table that it
// begins.

part of prefix_code

spec fn slots_for(length: Int) -> Int {
  claim 0 <= result <= table_size / 2

  if 1 <= length <= max_length { table_size >> length } else { 0 }
}

// The slots of the words that are shorter than `end`.
spec fn slots_below(word_counts: [Int], end: Int) -> Int {
  if end <= 1 or end > word_counts.size { return 0 }
  slots_below(word_counts, end - 1) + slots_of_many(word_counts[end - 1], end - 1)
}

spec fn slots_of_many(count: Int, length: Int) -> Int { count * slots_for(length) }

spec fn all_slots(word_counts: [Int]) -> Int { slots_below(word_counts, max_length + 1) }

spec fn count_of_length(words: [Word], length: Int) -> Int {
  words.count(word => word.length == length)
}

proof fn count_changes(before: [Int], after: [Int], length: Int, more: Int, end: Int) {
  require 0 <= length < before.size,
    end <= before.size,
    after == before.with_item_at(length, before[length] + more)
  claim slots_below(after, end)
    == slots_below(before, end) + if length < end { slots_of_many(more, length) } else { 0 }

  if end > 1 { count_changes(before, after, length, more, end - 1) }
}

proof fn slots_rise(word_counts: [Int], low: Int, high: Int) {
  require low <= high <= word_counts.size, every count in word_counts { count >= 0 }
  claim 0 <= slots_below(word_counts, low) <= slots_below(word_counts, high)

  if high > 1 { slots_rise(word_counts, min(low, high - 1), high - 1) }
}

// A word's first slot is a multiple of how many it takes, so its reversed bits fit in its length.
spec fn is_aligned(slot: Int, length: Int) -> Bool {
  slot >= 0 and slot & (slots_for(length) - 1) == 0
}

proof fn stays_aligned(slot: Int, count: Int, length: Int) {
  require 1 <= length <= max_length, count >= 0, is_aligned(slot, length)
  claim is_aligned(slot + slots_of_many(count, length), length)
  claim if length < max_length { is_aligned(slot + slots_of_many(count, length), length + 1) }
}

proof fn aligned_word_fits(slot: Int, length: Int) {
  require 1 <= length <= max_length, slot < table_size, is_aligned(slot, length)
  claim reversed[slot] < 1 << length
}

proof fn shorter_words_add_up(words: [Word], length: Int) {
  claim count_shorter(words, length + 1)
    == count_shorter(words, length) + count_of_length(words, length)
}

spec fn is_key(key: Int) -> Bool { 0 <= key < table_size << 32 }

spec fn rank_of(keys: [Int], key: Int) -> Int { keys.count(other => other < key) }

// Whether the first few keys are at their ranks, and the other places are still blank.
spec fn are_placed(sorted: [Int], keys: [Int], count: Int) -> Bool {
  sorted.size == keys.size + 1
    and 0 <= count <= keys.size
    and sorted[keys.size] == Int.max_value()
    and sorted[..keys.size].count(key => key != Int.max_value()) == count
    and (every i in 0..count {
      0 <= rank_of(keys, keys[i]) < keys.size and sorted[rank_of(keys, keys[i])] == keys[i]
    })
    and every place, key in sorted {
      key == Int.max_value()
        or is_key(key)
          and key % table_size < count
          and keys[key % table_size] == key
          and rank_of(keys, key) == place
    }
}

proof fn key_has_own_place(sorted: [Int], keys: [Int], next: Int) {
  require are_placed(sorted, keys, next), next < keys.size
  require every i, key in keys { is_key(key) and key % table_size == i }

  spec place = rank_of(keys, keys[next])
  claim 0 <= place < keys.size
    and are_placed(sorted.with_item_at(place, keys[next]), keys, next + 1)

  if sorted[place] != Int.max_value() { prove keys.has(sorted[place]), sorted[place] != keys[next] }
}

spec fn are_leaves(leaves: [Int]) -> Bool {
  1 <= leaves.size <= table_size + 1
    and leaves[leaves.size - 1] == Int.max_value()
    and every i in 0..leaves.size - 1 { is_key(leaves[i]) }
}

spec fn are_counts(word_counts: [Int], total: Int) -> Bool {
  word_counts.size == max_length + 1
    and word_counts[0] == 0
    and word_counts.sum() == total
    and every count in word_counts { count >= 0 }
}

// Each node has at most two inner children, which were made before it.
spec fn is_tree(inner_used: [Int], node_count: Int) -> Bool {
  0 <= node_count < inner_used.size and every j in 0..node_count + 1 {
    0 <= inner_used[j] <= max(j - 1, 0)
      and every i in 0..j { 0 <= inner_used[j] - inner_used[i] <= 2 * (j - i) }
  }
}

proof fn level_takes_slots(parents: Int, inner: Int, length: Int) {
  require 1 <= length <= max_length, 0 <= inner <= 2 * parents <= 2 * table_size

  spec taken = slots_of_many(2 * parents - inner, length)
  claim taken == (2 * parents - inner) * (table_size >> length),
    0 <= taken <= table_size * table_size
  claim taken + inner * (table_size >> length) == parents * (table_size >> (length - 1))
}

proof fn pairing_frees_slot(before: [Int], after: [Int], shorter: Int) {
  require before.size == max_length + 1, 1 <= shorter < max_length

  spec first = before.with_item_at(max_length, before[max_length] - 1)
  spec second = first.with_item_at(shorter, first[shorter] - 1)

  require after == second.with_item_at(shorter + 1, second[shorter + 1] + 2)

  claim all_slots(after) == all_slots(before) - 1, after.sum() == before.sum()
  claim slots_below(after, max_length) <= slots_below(before, max_length)
}
