// What a settled note says. The lookahead knows nothing of where a batch's texts end, so this is in
// terms of the whole batch, and the matcher's proof carries it over to one text.

part of lookahead

pub spec data Finding { length: Int, distance: Int, step: Int, is_from_dictionary: Bool }

pub spec fn finding_in(note: Note) -> Finding? {
  opaque
  if not is_settled(note) { return none }
  Finding {
    length: length_of(note),
    distance: distance_of(note),
    step: step_of(note),
    is_from_dictionary: is_from_dictionary(note),
  }
}

// Whether every settled note gives just what a search would.
pub spec fn Lookahead.is_sound(self, text: Chains, dictionary: Chains) -> Bool {
  are_sound(@notes, @start, text, dictionary)
}

pub spec fn are_sound(notes: [Note], start: Int, text: Chains, dictionary: Chains) -> Bool {
  every i in 0..notes.size { is_sound(finding_in(notes[i]), text, start + i, dictionary) }
}

pub spec fn is_sound(finding: Finding?, text: Chains, at: Int, dictionary: Chains) -> Bool {
  has_dictionary = dictionary.size >= min_length
  if bit_at(text.repeats, at) or not has_dictionary {
    is_found_in_text(finding, text, at, has_dictionary)
  } else {
    is_found_in_dictionary(finding, text, at, dictionary)
  }
}

pub spec fn is_found_in_text(
  finding: Finding?,
  text: Chains,
  at: Int,
  has_dictionary: Bool,
) -> Bool {
  opaque

  claim if finding is none { result }

  found = finding else return true
  not found.is_from_dictionary
    and (found.length >= min_length or not has_dictionary)
    and (tells_of(
      found,
      best_in_batch(text, at, max_probes, lane_size),
      lane_size,
      at,
      text.candidates,
    )
      or tells_of(
        found,
        best_in_batch(text, at, max_probes, vector_size),
        vector_size,
        at,
        text.candidates,
      ))
}

pub spec fn is_found_in_dictionary(
  finding: Finding?,
  text: Chains,
  at: Int,
  dictionary: Chains,
) -> Bool {
  opaque

  claim if finding is none { result }

  found = finding else return true
  best = best_beside_batch(text, at, dictionary, max_dictionary_probes)
  found.is_from_dictionary and tells_of(found, best, lane_size, at, text.candidates)
}

// Whether a finding has this copy, which is shorter than was compared, and leads to the next
// candidate.
pub spec fn tells_of(found: Finding, best: Int, longest: Int, at: Int, candidates: [u8]) -> Bool {
  length_in(best) < longest
    and found.distance == distance_in(best)
    and found.length == (if length_in(best) >= min_length { length_in(best) } else { 0 })
    and is_next_set(candidates, at + max(found.length, 1), at + found.step)
}

pub spec fn is_next_set(bits: [u8], from: Int, next: Int) -> Bool {
  from <= next and bit_at(bits, next) and every at in from..next { not bit_at(bits, at) }
}

pub spec fn source_in_batch(text: Chains, at: Int, links: Int) -> Int {
  claim at - 65_535 <= result <= at

  if links <= 0 { return at }
  at - (at - text.links.at(source_in_batch(text, at, links - 1))).floor_mod(65_536)
}

pub spec fn best_in_batch(text: Chains, at: Int, probes: Int, longest: Int) -> Int {
  claim 0 <= result <= rank(max(longest, 0), 0)

  if probes <= 0 { return 0 }
  source = source_in_batch(text, at, probes)
  found = rank(common(text.bytes, source, text.bytes, at, longest), at - source)
  max(best_in_batch(text, at, probes - 1, longest), found)
}

pub spec fn best_beside_batch(text: Chains, at: Int, dictionary: Chains, probes: Int) -> Int {
  claim 0 <= result <= rank(lane_size, 0)

  if probes <= 0 { return 0 }
  depth = depth_of(dictionary, text.dictionary_links.at(at), probes - 1)
  length = common(dictionary.bytes, dictionary.size - depth, text.bytes, at, lane_size)
  max(best_beside_batch(text, at, dictionary, probes - 1), rank(min(length, depth), depth))
}

// The bits of a word that's been loaded and shifted are those in memory.
pub proof fn word_has_bits(bits: [u8], at: Int) {
  require 0 <= at, (at >> 3) + 8 <= bits.size

  spec word = bits.load_le64(at >> 3) >> (at & 7)
  claim every other in at..at + min(word.trailing_zeros(), 56) { not bit_at(bits, other) }
  claim if word != 0 { is_next_set(bits, at, at + word.trailing_zeros()) }
  claim (word | (1 << 56)).trailing_zeros() == min(word.trailing_zeros(), 56)

  prove every k in 0..64 {
    bit_at(bits, 8 * (at >> 3) + k) == ((bits.load_le64(at >> 3) >> k) & 1 == 1)
  }
}

spec fn is_word(word: u64, bytes: [u8], at: Int) -> Bool {
  0 <= at <= bytes.size - 8 and word == bytes.load_le64(at)
}

proof fn first_change(a: u64, b: u64) {
  spec length = (a ^ b).trailing_zeros() >> 3
  claim every k in 0..8 {
    if k <= length { (byte_of(a, k) == byte_of(b, k)) == (k < length) }
  } by bits
}

proof fn word_has_common(a: [u8], i: Int, b: [u8], j: Int) {
  require 0 <= i <= a.size - 8, 0 <= j <= b.size - 8

  spec length = (a.load_le64(i) ^ b.load_le64(j)).trailing_zeros() >> 3
  claim common(a, i, b, j, 8) == length

  first_change(a.load_le64(i), b.load_le64(j))
  loaded_word_has_bytes(a, i)
  loaded_word_has_bytes(b, j)
}

proof fn lane_has_common(a: [u8], i: Int, b: [u8], j: Int) {
  require 0 <= i <= a.size - lane_size, 0 <= j <= b.size - lane_size
  claim common(a, i, b, j, lane_size)
    == common_length(a.load_le64(i) ^ b.load_le64(j), a.load_le64(i + 8) ^ b.load_le64(j + 8))

  word_has_common(a, i, b, j)
  word_has_common(a, i + 8, b, j + 8)
  common_splits(a, i, b, j, 8, lane_size)
}

proof fn flags_keep_finding(note: Note) {
  claim finding_in(note | taken_bit) == finding_in(note)
  claim finding_in(0) is none, finding_in(taken_bit) is none
  claim match finding_in(note) {
    some(found) => finding_in(note | dictionary_bit)
      == Finding { ..found, is_from_dictionary: true }
    none => finding_in(note | dictionary_bit) is none
  }
}

spec fn is_noted(finding: Finding?, at: Int, threads: [u32], results: [Note]) -> Bool {
  any i in 0..min(threads.size, results.size) {
    threads[i] == at and finding_in(results[i]) == finding
  }
}

// The rest is why every index is in range.

// Whether the notes end with some taken ones, which no step leads past.
pub spec fn Lookahead.has_margin(self) -> Bool {
  has_margin(@notes) and @end <= @start + @notes.size - max_step
}

pub spec fn has_margin(notes: [Note]) -> Bool {
  notes.size >= max_step and every i in notes.size - max_step..notes.size { notes[i] == taken_bit }
}

spec fn are_below(numbers: [u32], limit: Int) -> Bool {
  every number in numbers { number < limit }
}

spec fn blank_count(notes: [Note]) -> Int { notes.count(note => note == 0) }

pub proof fn source_is_in_window(text: Chains, at: Int, links: Int) {
  require can_search_at(text, at)
  claim is_in_window(text, source_in_batch(text, at, links))

  if links > 0 { source_is_in_window(text, at, links - 1) }
}

pub proof fn depth_is_in_dictionary(dictionary: Chains, first_link: Int, links: Int) {
  require dictionary.is_dictionary(),
    dictionary.size >= min_length,
    0 <= first_link <= dictionary.size
  claim depth_of(dictionary, first_link, links) <= dictionary.size

  if links > 0 { depth_is_in_dictionary(dictionary, first_link, links - 1) }
}

proof fn starts_are_apart(bits: u64, covered: u64) {
  spec pairs = bits | (bits <<% 1)
  spec near = (pairs <<% 1) | (pairs <<% 3)

  require covered & near == near

  claim (bits & ~covered).count_ones() <= 16 by bits
}

proof fn lowest_bit_is_cleared(word: u64) {
  claim (word & (word -% 1)).count_ones() == max(word.count_ones() - 1, 0) by bits
  claim (word == 0) == (word.count_ones() == 0), word == 0 or word.trailing_zeros() < 64
}
