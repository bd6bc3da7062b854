// The tables in which a block's next bits are looked up.

part proofs/lookup

import cpu/simd
import cpu/simd512
import ./bits
import ./chains { min_length }
import ./prefix_code {
  Found, Word, length_of, max_length, symbol_of, have_lengths, index_width, is_prefix_free,
  is_table_for, mask, word_for,
}
import ./proofs/format { Code, bucket_start, code_of, offset_width, width_with_offset }
import ./symbols { first_length }

// The quick tables leave out longer words, so that they stay in the nearest cache.
const quick_bits = 11
const quick_distance_bits = 8

// The decoder loads one word for two entries, a distance and the next entry's index. The built-in
// code has a wider table, but its distances' words have only five bits.
expect 3 * quick_bits + quick_distance_bits + symbols.extra_bits(31) <= bits.max_bits + 1
expect 3 * max_length + 5 + symbols.extra_bits(31) <= bits.max_bits + 1

// What some bits begin with in the first code: one or two literals, or a copy's length.
//
// The lowest byte has the literals' width and above that their count, so a length can be taken as
// no literals. The next has the whole width, and `copy_bit`. The high half has the literals or the
// length.
pub type Entry = u32

const copy_bit = 1 << 15

// This stands for bits that a quick table can't read. It's longer than any quick copy.
const unknown: Entry = 0xffff_0000 | copy_bit

pub inline fn literals_width(entry: Entry) -> Int { Int(entry & 63) }

pub inline fn literal_count(entry: Entry) -> Int { Int(u8.wrap(entry) >> 6) }

pub inline fn width_of(entry: Entry) -> Int { Int((entry >> 8) & 63) }

pub inline fn value_of(entry: Entry) -> u16 { u16(entry >> 16) }

// All ones for a copy, and 0 for literals.
pub inline fn copy_mask(entry: Entry) -> Int { Int(i16.wrap(entry)) >> 63 }

// A distance's word and offset take the lowest byte's number of bits, and its word the next byte's.
// The high half is the bucket's first distance. It's 0 for bits that a quick table can't read.
pub type Bucket = u32

pub inline fn distance_width(bucket: Bucket) -> Int { Int(bucket & 31) }

pub inline fn distance_in(bucket: Bucket, word: u64) -> Int {
  (bits.low_bits(word, distance_width(bucket)) >> ((bucket >> 8) & 63)) + (bucket >> 16)
}

// Each list's size is a power of two.
pub type Tables {
  pub readonly first_code: List<Found>,
  pub readonly second_code: List<Found>,
  pub readonly quick_entries: List<Entry>,
  pub readonly quick_distances: [Bucket; 1 << quick_distance_bits],
  pub readonly literal_widths: [u8; first_length],
  pub readonly code: ProofOnly<Code>,
}
  claim @are_right()

// The words have to be numbered. A larger block gets a larger table, with more pairs in it.
pub simd fn Tables.new(
  words: [Word],
  block_size: Size,
  most_quick_bits: Int = quick_bits,
) -> Tables {
  proved require symbols.is_code(words), 0 <= most_quick_bits <= max_length
  proved require most_quick_bits <= quick_bits
    or every word in words { word.symbol < symbols.first_distance or word.length <= 5 }
  claim never panics
  claim terminates
  claim result.code == code_of(words)

  split = symbols.first_code_size(words)
  spec code = code_of(words)
  proof symbols.split_gives_code(words, split)
  least_bits = min(u64(block_size).bit_width() - 2, most_quick_bits).clamp(4, max_length)
  first_code = prefix_code.table_for(words[..split], least_bits)
  second_code = prefix_code.table_for(words[split..], quick_distance_bits)

  var quick_distances = [u32(0); 1 << quick_distance_bits], literal_widths = [u8(0); first_length]
  short_words = second_code[..1 << quick_distance_bits]
  for i in 0..1 << quick_distance_bits {
    invariant every j in 0..i {
      is_bucket(quick_distances[j], code.second, u64(j))
        and 3 * most_quick_bits + distance_width(quick_distances[j]) <= bits.max_bits + 1
    }

    bucket = u32(symbol_of(short_words[i])) & 31
    length = u32(length_of(short_words[i]))
    extra = extra_bits(bucket)
    whole = ((1 + ((bucket - 2 * extra) << extra)) << 16) | (length << 8) | (length + extra)
    quick_distances[i] = if 1 <= length <= quick_distance_bits { whole } else { 0 }
    prove short_words[i] == prefix_code.found_for(word_for(code.second, u64(i)))
    proof if word_for(code.second, u64(i)) is some(word) {
      prove symbol_of(short_words[i]) == word.symbol, length == word.length
      bucket_has_parts(word)
    }

    proof unfold is_bucket(quick_distances[i], code.second, u64(i))
  }

  for i, word in words[..split] {
    invariant every j in 0..i {
      words[j].symbol >= first_length or literal_widths[words[j].symbol] == words[j].length
    }

    if word.symbol < first_length { literal_widths[word.symbol] = word.length }
  }

  singles = first_code.first_items(1 << most_quick_bits)
  prove index_width(singles.size) <= most_quick_bits
      and singles.size == 1 << index_width(singles.size) by {
    cases most_quick_bits
  }

  quick_entries = entries_for(singles, proof_only(code.first))
  Tables {
    first_code,
    second_code,
    quick_entries,
    quick_distances,
    literal_widths,
    code: proof_only(code),
  }
}

inline fn extra_bits(bucket: u32) -> u32 { max((bucket >> 1) & 15, 1) - 1 }

// Reads as much from each index as it has room for.
simd fn entries_for(singles: [Found], words: ProofOnly<List<Word>>) -> List<Entry> {
  require singles.size <= prefix_code.table_size
  proved require every i, found in singles {
    found == prefix_code.found_for(word_for(words, u64(i)))
  }

  proved require singles.size == 1 << index_width(singles.size)
  claim never panics
  claim result.size == singles.size,
    every i, entry in result { is_entry(entry, words, u64(i), index_width(singles.size)) }

  simd.enable_gathers()
  simd512.enable()
  index_bits = u32(u64(singles.size).trailing_zeros())
  wide = singles.map(found => u32(found))
  var entries = List.filled(singles.size, u32(0))
  for i, first in wide {
    invariant entries.size == singles.size,
      every j in 0..i { is_entry(entries[j], words, u64(j), index_bits) }

    (symbol, length) = (first >> 4, first & 15)
    rest = u32(i) >> length
    second = wide[rest]
    pair_width = length + (second & 15)
    is_pair = (second >> 4 < first_length) & (second & 15 > 0) & (pair_width <= index_bits)
    literals = if is_pair {
      (u32(u8.wrap(second >> 4)) << 24) | (symbol << 16) | (2 << 6) | (pair_width * 0x101)
    } else {
      (symbol << 16) | (1 << 6) | (length * 0x101)
    }

    bucket = symbol & 31
    extra = extra_bits(bucket)
    copy_length = min_length + ((bucket - 2 * extra) << extra) + (rest & ((u32(1) << extra) - 1))
    is_literal = symbol < first_length
    width = if is_literal { length } else { length + extra }
    entry = if is_literal { literals } else { (copy_length << 16) | copy_bit | (width << 8) }
    entries[i] = if (length > 0) & (width <= index_bits) { entry } else { unknown }
    prove is_entry(entries[i], words, u64(i), index_bits) by {
      prove first == singles[i], second == singles[rest], index_bits <= max_length
      if word_for(words, u64(i)) is some(word) and length > 0 and width <= index_bits {
        prove symbol == word.symbol, length == word.length, u64(rest) == u64(i) >> word.length
        bucket_has_parts(word)
        if not is_literal {
          prove copy_length
            == min_length + bucket_start(word) + (u64(rest) & mask(offset_width(word)))
          length_has_parts(u16(copy_length), u8(width))
        } else if is_pair {
          prove word_for(words, u64(rest)) is some(next)
            and second >> 4 == next.symbol
            and second & 15 == next.length
          pair_has_parts(u8(symbol), u8(second >> 4), pair_width)
        } else {
          literal_has_parts(u8(symbol), length)
        }
      }

      unfold is_entry(entries[i], words, u64(i), index_bits)
    }
  }

  entries
}
