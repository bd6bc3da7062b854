// Which word each symbol gets, and why some bits can begin with only one of them.

part of prefix_code

// The words with their bits, which are assigned in order of length and then of symbol.
pub spec fn numbered(words: [Word]) -> [Word] {
  opaque

  claim result.size == words.size

  range_list(0, words.size).map(i => Word { ..words[i], bits: bits_for(first_slot(words, i)) })
}

spec fn first_slot(words: [Word], i: Int) -> Int {
  opaque

  require 0 <= i < words.size

  length = words[i].length
  slots_below(counts_by_length(words), length)
    + slots_of_many(count_of_length(words[..i], length), length)
}

spec fn counts_by_length(words: [Word]) -> [Int] {
  range_list(0, max_length + 1).map(length => count_of_length(words, length))
}

spec fn bits_for(slot: Int) -> u16 { u16.wrap(slot).reverse_bits() >> (16 - max_length) }

proof fn slot_is_reversed(slot: Int) {
  require 0 <= slot < table_size
  claim reversed[slot] == bits_for(slot)
}

pub spec fn mask(width: Int) -> u64 {
  if 0 <= width < 64 { (u64(1) << width) - 1 } else { 0 }
}

pub spec fn begins(bits: u64, word: Word) -> Bool { bits & mask(word.length) == word.bits }

// The word that some bits begin with.
pub spec fn word_for(words: [Word], bits: u64) -> Word? {
  opaque

  claim if result is some(word) { words.has(word) and begins(bits, word) }

  words.first_where(word => begins(bits, word))
}

pub spec fn is_prefix_free(words: [Word]) -> Bool {
  opaque
  every a in words {
    every b in words { a == b or a.length > b.length or not begins(b.bits, a) }
  }
}

pub proof fn word_is_found(words: [Word], word: Word, bits: u64) {
  require is_prefix_free(words), words.has(word), begins(bits, word)
  claim word_for(words, bits) == word

  if word_for(words, bits) is some(other) {
    masks_nest(bits, word.length, other.length)
    masks_nest(bits, other.length, word.length)
  }
}

pub proof fn masks_nest(bits: u64, narrow: Int, wide: Int) {
  claim if 0 <= narrow <= wide < 64 { (bits & mask(wide)) & mask(narrow) == bits & mask(narrow) }
}

// Only as many bits matter as the word has.
pub proof fn same_word(words: [Word], a: u64, b: u64, width: Int) {
  require is_prefix_free(words), 0 <= width < 64, a & mask(width) == b & mask(width)
  claim if word_for(words, a) is some(word) and word.length <= width { word_for(words, b) == word }

  if word_for(words, a) is some(word) and word.length <= width { word_is_found(words, word, b) }
}

proof fn word_has_its_slots(slot: Int, other: Int, length: Int) {
  require 1 <= length <= max_length,
    is_aligned(slot, length),
    slot < table_size,
    0 <= other < table_size
  require u64(bits_for(other)) & mask(length) == bits_for(slot)
  claim slot <= other < slot + slots_for(length)
}

proof fn slots_are_own(words: [Word], i: Int, j: Int) {
  require have_lengths(words), 0 <= i < words.size, 0 <= j < words.size
  require words[i].length < words[j].length or words[i].length == words[j].length and i < j
  claim first_slot(words, i) + slots_for(words[i].length) <= first_slot(words, j)

  spec length = words[i].length
  if length == words[j].length {
    prove count_of_length(words[..i + 1], length) <= count_of_length(words[..j], length)
  } else {
    slots_rise(counts_by_length(words), length + 1, words[j].length)
  }
}

spec fn has_slots(words: [Word], i: Int) -> Bool {
  0 <= i < words.size
    and is_aligned(first_slot(words, i), words[i].length)
    and first_slot(words, i) < table_size
}

proof fn numbering_is_prefix_free(words: [Word]) {
  require have_lengths(words), every i in 0..words.size { has_slots(words, i) }

  spec all = numbered(words)
  claim is_prefix_free(all)

  unfold numbered(words)
  prove every i in 0..all.size {
    every j in 0..all.size {
      i == j or all[i].length > all[j].length or not begins(all[j].bits, all[i])
    }
  } by {
    word_has_its_slots(first_slot(words, i), first_slot(words, j), words[i].length)
    if words[i].length < words[j].length or i < j {
      slots_are_own(words, i, j)
    } else {
      slots_are_own(words, j, i)
    }
  }
}

// Whether a table gives the word that each index begins with, and is wide enough for them all.
pub spec fn is_table_for(entries: [Found], words: [Word]) -> Bool {
  width = index_width(entries.size)
  width <= max_length
    and entries.size == 1 << width
    and (every word in words { word.length <= width })
    and every i, found in entries { found == found_for(word_for(words, u64.wrap(i))) }
}

pub spec fn index_width(size: Int) -> Int { u64.wrap(size).trailing_zeros() }

pub spec fn found_for(word: Word?) -> Int {
  if word is some(found) { 16 * found.symbol + found.length } else { 0 }
}

// The same, for a table of `size` entries that has only the words that are done.
spec fn is_table_so_far(entries: [Found], size: Int, words: [Word], done: [Word]) -> Bool {
  size <= entries.size
    and every i in 0..size { entries[i] == entry_so_far(words, done, u64.wrap(i)) }
}

spec fn entry_so_far(words: [Word], done: [Word], index: u64) -> Int {
  if word_for(words, index) is some(word) and done.has(word) { found_for(word) } else { 0 }
}

proof fn table_doubles(words: [Word], done: [Word], width: Int) {
  require is_prefix_free(words),
    0 <= width < max_length,
    every word in done { word.length <= width }
  claim every i in 1 << width..2 << width {
    entry_so_far(words, done, u64(i)) == entry_so_far(words, done, u64(i - (1 << width)))
  } by {
    same_word(words, u64(i), u64(i - (1 << width)), width)
    same_word(words, u64(i - (1 << width)), u64(i), width)
  }
}

proof fn table_gains_word(words: [Word], done: [Word], word: Word) {
  require is_prefix_free(words), words.has(word), word.bits < 1 << word.length
  claim every i in 0..1 << word.length {
    entry_so_far(words, done + [word], u64(i))
      == if i == word.bits { found_for(word) } else { entry_so_far(words, done, u64(i)) }
  } by {
    prove u64(i) & mask(word.length) == i
    if i == word.bits { word_is_found(words, word, u64(i)) }
  }
}

// Where the words of a length begin, once they're sorted.
spec fn count_shorter(words: [Word], length: Int) -> Int {
  words.count(word => word.length < length)
}

proof fn shorter_words_rise(words: [Word], low: Int, high: Int) {
  require low <= high
  claim count_shorter(words, low) <= count_shorter(words, high)
}

// Whether the first `count` words are at their places.
spec fn are_sorted_to(sorted: [Word], words: [Word], count: Int) -> Bool {
  sorted.size == words.size
    and 0 <= count <= words.size
    and (every i in 0..count { sorted.get(place_of(words, i)) == words[i] })
    and every length in 1..max_length + 1 {
      every place in count_shorter(words, length)
          ..count_shorter(words, length) + count_of_length(words[..count], length) {
        sorted.get(place) is some(word) and word.length == length and words.has(word)
      }
    }
}

spec fn place_of(words: [Word], i: Int) -> Int {
  require 0 <= i < words.size

  count_shorter(words, words[i].length) + count_of_length(words[..i], words[i].length)
}

proof fn word_gets_place(sorted: [Word], words: [Word], next: Int) {
  require have_lengths(words), are_sorted_to(sorted, words, next), next < words.size

  spec place = place_of(words, next)
  claim 0 <= place < words.size
    and are_sorted_to(sorted.with_item_at(place, words[next]), words, next + 1)

  spec own = words[next].length
  prove every length in 1..max_length + 1 {
    count_of_length(words[..next + 1], length)
      == count_of_length(words[..next], length) + Int(length == own)
  }

  prove every length in 1..max_length + 1 {
    count_shorter(words, length) + count_of_length(words[..next + 1], length)
      <= count_shorter(words, length + 1)
  } by {
    shorter_words_add_up(words, length)
  }

  prove every length in 1..max_length + 1 {
    place < count_shorter(words, length)
      or place >= count_shorter(words, length) + count_of_length(words[..next], length)
  } by {
    if length < own { shorter_words_rise(words, length + 1, own) }
    if length > own { shorter_words_rise(words, own + 1, length) }
  }

  prove every i in 0..next { place_of(words, i) != place } by {
    prove count_of_length(words[..i + 1], words[i].length)
      <= count_of_length(words[..next], words[i].length)
  }
}

spec fn is_sorted_from(sorted: [Word], words: [Word]) -> Bool {
  (every word in words { sorted.has(word) }) and every j, word in sorted {
    words.has(word) and every i in 0..j { sorted[i].length <= word.length }
  }
}

proof fn place_has_length(sorted: [Word], words: [Word], place: Int, end: Int) {
  require have_lengths(words),
    are_sorted_to(sorted, words, words.size),
    0 <= place < count_shorter(words, end),
    end <= max_length + 1
  claim words.has(sorted[place])
    and count_shorter(words, sorted[place].length)
      <= place
      < count_shorter(words, sorted[place].length + 1)

  if place < count_shorter(words, end - 1) { place_has_length(sorted, words, place, end - 1) }
}

proof fn all_are_sorted(sorted: [Word], words: [Word]) {
  require have_lengths(words), are_sorted_to(sorted, words, words.size)
  claim is_sorted_from(sorted, words)

  prove every j in 0..sorted.size {
    words.has(sorted[j]) and every i in 0..j { sorted[i].length <= sorted[j].length }
  } by {
    place_has_length(sorted, words, j, max_length + 1)
    prove every i in 0..j { sorted[i].length <= sorted[j].length } by {
      place_has_length(sorted, words, i, max_length + 1)
    }
  }
}
