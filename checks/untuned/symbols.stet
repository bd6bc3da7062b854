// The symbols that a coded block is written in, and how a block gives the lengths of their words.

import ./bits
import ./prefix_code { Length }

// Literal bytes and copy lengths share one prefix code, and distances have another. Where the two
// are kept in one list, the distances come last.
pub const first_length = 256
pub const first_distance = first_length + 32
pub const count = first_distance + 32

// A number is written as the word for its bucket, and then its offset there in `extra_bits` bits.
// There are two buckets for each power of two.
pub data Bucketed { bucket: Int, extra_bits: Int, offset: u32 }

pub inline fn bucketed(number: u32) -> Bucketed {
  extra_bits = u64(number | 2).bit_width() - 2
  top = number >> extra_bits
  Bucketed { bucket: 2 * extra_bits + top, extra_bits, offset: number - (top << extra_bits) }
}

pub inline fn extra_bits(bucket: Int) -> Int { max((bucket >> 1) - 1, 0) }

pub inline fn bucket_start(bucket: Int) -> Int {
  (bucket - 2 * extra_bits(bucket)) << extra_bits(bucket)
}

// Each word's length takes four bits. This value instead starts a run of symbols that have no word.
const gap_mark = 15
const gap_bits = 7
const min_gap = 3
const max_gap = min_gap + (1 << gap_bits) - 1

// Calls `put` with the value and width of each field that describes a code.
pub fn describe(lengths: [Length], put: fn(u64, Int)) {
  var at = 0
  while at < lengths.size {
    ahead = lengths[at..].first_items(max_gap)
    gap = ahead.find_where(length => length > 0) else ahead.size
    if gap >= min_gap {
      put(u64(gap_mark | ((gap - min_gap) << 4)), 4 + gap_bits)
      at += gap
    } else {
      put(u64(lengths[at]), 4)
      at += 1
    }
  }
}

// Reads what `describe` gave, or returns none if it makes no sense.
pub fn read_lengths(edit reader: bits.Reader) -> List<Length>? {
  var lengths = List<Length>()
  while lengths.size < count {
    field = reader.field(4)
    if field == gap_mark {
      lengths.grow_by(min_gap + reader.field(gap_bits), 0)
    } else {
      lengths.push(try Length.of(field))
    }
  }

  if lengths.size > count { return none }
  lengths
}
