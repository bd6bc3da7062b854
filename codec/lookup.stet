// The tables in which a block's next bits are looked up.

part proofs/lookup

import cpu/simd
import cpu/simd512
import ./bits
import ./chains { min_length }
import ./prefix_code { Found, Word, length_of, max_length, symbol_of }
import ./symbols { first_length }

// The quick tables leave out longer words, so that they stay in the nearest cache.
const quick_bits = 11
const quick_distance_bits = 8

// The decoder loads one word for two entries, a distance and the next entry's index. The built-in
// code has a wider table, but its distances' words have only five bits.
expect 3 * quick_bits + quick_distance_bits + symbols.extra_bits(31) <= bits.max_bits + 1
expect 3 * max_length + 5 + symbols.extra_bits(31) <= bits.max_bits + 1

// What some bits begin with in the first code: one or two literals, or a copy's length.
//
// The lowest byte has the literals' width and above that their count, so a length can be taken as
// no literals. The next has the whole width, and `copy_bit`. The high half has the literals or the
// length.
pub type Entry = u32

const copy_bit = 1 << 15

// This stands for bits that a quick table can't read. It's longer than any quick copy.
const unknown: Entry = 0xffff_0000 | copy_bit

pub inline fn literals_width(entry: Entry) -> Int { Int(entry & 63) }

pub inline fn literal_count(entry: Entry) -> Int { Int(u8.wrap(entry) >> 6) }

pub inline fn width_of(entry: Entry) -> Int { Int((entry >> 8) & 63) }

pub inline fn value_of(entry: Entry) -> u16 { u16(entry >> 16) }

// All ones for a copy, and 0 for literals.
pub inline fn copy_mask(entry: Entry) -> Int { Int(i16.wrap(entry)) >> 63 }

// A distance's word and offset take the lowest byte's number of bits, and its word the next byte's.
// The high half is the bucket's first distance. It's 0 for bits that a quick table can't read.
pub type Bucket = u32

pub inline fn distance_width(bucket: Bucket) -> Int { Int(bucket & 31) }

pub inline fn distance_in(bucket: Bucket, word: u64) -> Int {
  (bits.low_bits(word, distance_width(bucket)) >> ((bucket >> 8) & 63)) + (bucket >> 16)
}

// Each list's size is a power of two.
pub type Tables {
  pub readonly first_code: List<Found>,
  pub readonly second_code: List<Found>,
  pub readonly quick_entries: List<Entry>,
  pub readonly quick_distances: [Bucket; 1 << quick_distance_bits],
  pub readonly literal_widths: [u8; first_length],
}
  claim @first_code.size > 0, @second_code.size > 0, @quick_entries.size > 0
  claim every entry in @quick_entries { is_entry(entry, @literal_widths) }

// The words have to be numbered. A larger block gets a larger table, with more pairs in it.
pub simd fn Tables.new(
  words: [Word],
  block_size: Size,
  most_quick_bits: Int = quick_bits,
) -> Tables {
  proved require prefix_code.are_numbered(words),
    symbols.are_in_order(words),
    0 <= most_quick_bits <= max_length
  claim never panics
  claim terminates

  split = symbols.first_code_size(words)
  least_bits = min(u64(block_size).bit_width() - 2, most_quick_bits).clamp(4, max_length)
  first_code = prefix_code.table_for(words[..split], least_bits)
  second_code = prefix_code.table_for(words[split..], quick_distance_bits)

  var quick_distances = [u32(0); 1 << quick_distance_bits], literal_widths = [u8(0); first_length]
  short_words = second_code[..1 << quick_distance_bits]
  for i in 0..1 << quick_distance_bits {
    bucket = u32(symbol_of(short_words[i])) & 31
    length = u32(length_of(short_words[i]))
    extra = extra_bits(bucket)
    whole = ((1 + ((bucket - 2 * extra) << extra)) << 16) | (length << 8) | (length + extra)
    quick_distances[i] = if 1 <= length <= quick_distance_bits { whole } else { 0 }
  }

  for i, word in words[..split] {
    invariant every j in 0..i {
      words[j].symbol >= first_length or literal_widths[words[j].symbol] == words[j].length
    }

    if word.symbol < first_length { literal_widths[word.symbol] = word.length }
  }

  prove every found in first_code { has_width(found, literal_widths) }
  quick_entries =
    entries_for(first_code.first_items(1 << most_quick_bits), proof_only(literal_widths))
  Tables { first_code, second_code, quick_entries, quick_distances, literal_widths }
}

inline fn extra_bits(bucket: u32) -> u32 { max((bucket >> 1) & 15, 1) - 1 }

// Reads as much from each index as it has room for.
simd fn entries_for(singles: [Found], widths: ProofOnly<[u8; first_length]>) -> List<Entry> {
  require singles.size <= prefix_code.table_size
  proved require every found in singles { has_width(found, widths) }
  claim never panics
  claim result.size == singles.size, every entry in result { is_entry(entry, widths) }

  simd.enable_gathers()
  simd512.enable()
  index_bits = u32(u64(singles.size).trailing_zeros())
  wide = singles.map(found => u32(found))
  var entries = List.filled(singles.size, u32(0))
  for i, first in wide {
    invariant entries.size == singles.size, every j in 0..i { is_entry(entries[j], widths) }

    (symbol, length) = (first >> 4, first & 15)
    rest = u32(i) >> length
    second = wide[rest]
    pair_width = length + (second & 15)
    is_pair = (second >> 4 < first_length) & (second & 15 > 0) & (pair_width <= index_bits)
    literals = if is_pair {
      (u32(u8.wrap(second >> 4)) << 24) | (symbol << 16) | (2 << 6) | (pair_width * 0x101)
    } else {
      (symbol << 16) | (1 << 6) | (length * 0x101)
    }

    bucket = symbol & 31
    extra = extra_bits(bucket)
    copy_length = min_length + ((bucket - 2 * extra) << extra) + (rest & ((u32(1) << extra) - 1))
    is_literal = symbol < first_length
    width = if is_literal { length } else { length + extra }
    entry = if is_literal { literals } else { (copy_length << 16) | copy_bit | (width << 8) }
    entries[i] = if (length > 0) & (width <= index_bits) { entry } else { unknown }
    prove has_width(singles[i], widths),
      has_width(singles[rest], widths),
      first == singles[i],
      second == singles[rest]
    proof if length > 0 and width <= index_bits {
      if not is_literal {
        copy_is_entry(u16(copy_length), u8(width), widths)
      } else if is_pair {
        pair_is_entry(u8(symbol), u8(second >> 4), pair_width, widths)
      } else {
        literal_is_entry(u8(symbol), length, widths)
      }
    }

    proof unfold is_entry(unknown, widths)
  }

  entries
}
