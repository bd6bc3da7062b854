// What the decoder relies on in its tables.

part of lookup

// Whether the tables are for their code, and the quick ones are narrow enough to share one load.
spec fn Tables.are_right(self) -> Bool {
  width = index_width(@quick_entries.size)
  is_prefix_free(@code.first)
    and is_prefix_free(@code.second)
    and is_table_for(@first_code, @code.first)
    and is_table_for(@second_code, @code.second)
    and have_widths(@code.first, @literal_widths)
    and have_lengths(@code.second)
    and width <= max_length
    and @quick_entries.size == 1 << width
    and (every i, entry in @quick_entries { is_entry(entry, @code.first, u64.wrap(i), width) })
    and every i, bucket in @quick_distances {
      is_bucket(bucket, @code.second, u64.wrap(i))
        and 3 * width + distance_width(bucket) <= bits.max_bits + 1
    }
}

pub spec fn have_widths(words: [Word], widths: [u8; first_length]) -> Bool {
  every word in words {
    word.length > 0 and (word.symbol >= first_length or widths[word.symbol] == word.length)
  }
}

// Whether an entry has what the low `width` bits of its index begin with, or says that it doesn't
// know.
pub spec fn is_entry(entry: Entry, words: [Word], index: u64, width: Int) -> Bool {
  opaque
  if is_unknown(entry) { return true }

  first = word_for(words, index) else return false
  rest = index >> first.length
  if width_of(entry) > width { return false }
  if first.symbol >= first_length {
    return is_length(
      entry,
      min_length + bucket_start(first) + (rest & mask(offset_width(first))),
      width_with_offset(first),
    )
  }

  are_literals(entry, 1, first.symbol, first.length)
    or word_for(words, rest) is some(second)
      and second.symbol < first_length
      and are_literals(entry, 2, first.symbol + 256 * second.symbol, first.length + second.length)
}

pub spec fn is_unknown(entry: Entry) -> Bool { is_length(entry, 0xffff, 0) }

pub spec fn is_length(entry: Entry, length: Int, width: Int) -> Bool {
  copy_mask(entry) == -1
    and literal_count(entry) == 0
    and literals_width(entry) == 0
    and value_of(entry) == length
    and width_of(entry) == width
}

pub spec fn are_literals(entry: Entry, count: Int, value: Int, width: Int) -> Bool {
  copy_mask(entry) == 0
    and literal_count(entry) == count
    and literals_width(entry) == width
    and value_of(entry) == value
    and width_of(entry) == width
}

pub spec fn is_bucket(bucket: Bucket, words: [Word], index: u64) -> Bool {
  opaque
  bucket == 0
    or word_for(words, index) is some(word)
      and word.length <= quick_distance_bits
      and is_bucket_of(bucket, word)
}

pub spec fn is_bucket_of(bucket: Bucket, word: Word) -> Bool {
  distance_width(bucket) == width_with_offset(word)
    and (bucket >> 8) & 63 == word.length
    and bucket >> 16 == 1 + bucket_start(word)
}

proof fn literal_has_parts(byte: u8, width: u32) {
  require width < 16
  claim are_literals((u32(byte) << 16) | (1 << 6) | (width * 0x101), 1, byte, width)
}

proof fn pair_has_parts(first: u8, second: u8, width: u32) {
  require width < 32
  claim are_literals(
    (u32(second) << 24) | (u32(first) << 16) | (2 << 6) | (width * 0x101),
    2,
    first + 256 * second,
    width,
  )
}

proof fn length_has_parts(length: u16, width: u8) {
  require width < 64
  claim is_length((u32(length) << 16) | copy_bit | (u32(width) << 8), length, width)
}

proof fn bucket_has_parts(word: Word) {
  spec bucket = u32(word.symbol) & 31
  spec extra = extra_bits(bucket)
  spec length = u32(word.length)
  claim extra == offset_width(word), (bucket - 2 * extra) << extra == bucket_start(word)
  claim is_bucket_of(
    u32(((1 + ((bucket - 2 * extra) << extra)) << 16) | (length << 8) | (length + extra)),
    word,
  )
}
