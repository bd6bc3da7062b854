// Why each of the decoder's steps is a step of the format's slow reader.

part of decoder

// What reading the rest of the block gives. Literals that are past its end are given back.
spec fn outcome(bytes: [u8], tables: Tables, buffer: [u8], at: Int, position: Int) -> Progress? {
  opaque

  decreases at

  end = buffer.size - spare_bytes
  if end < 0 or not (0 <= at <= buffer.size) { return none }
  if at > end {
    return outcome(bytes, tables, buffer, at - 1, position - tables.literal_widths[buffer[at - 1]])
  }

  format.read_symbols(bytes, position, tables.code, buffer[..at], end)
}

proof fn outcome_needs_only_history(
  bytes: [u8],
  tables: Tables,
  a: [u8],
  b: [u8],
  at: Int,
  position: Int,
) {
  require a.size == b.size, 0 <= at <= a.size, a[..at] == b[..at]
  decreases at
  claim outcome(bytes, tables, a, at, position) == outcome(bytes, tables, b, at, position)

  if at > 0 {
    outcome_needs_only_history(
      bytes,
      tables,
      a,
      b,
      at - 1,
      position - tables.literal_widths[a[at - 1]],
    )
  }
}

// The bits of the words of up to four literals.
spec fn bits_between(buffer: [u8], from: Int, to: Int, tables: Tables) -> Int {
  claim result >= 0

  bits_at(buffer, from, to, tables)
    + bits_at(buffer, from + 1, to, tables)
    + bits_at(buffer, from + 2, to, tables)
    + bits_at(buffer, from + 3, to, tables)
}

spec fn bits_at(buffer: [u8], at: Int, end: Int, tables: Tables) -> Int {
  if 0 <= at < min(end, buffer.size) { tables.literal_widths[buffer[at]] } else { 0 }
}

// An index that has the input's next bits gives the input's next word, if that's no longer than it.
proof fn index_gives_word(words: [Word], index: u64, bytes: [u8], position: Int, width: Int) {
  require prefix_code.is_prefix_free(words),
    0 <= width <= prefix_code.max_length,
    word_matches(index, bytes, position, 0, width)
  claim if word_for(words, index) is some(word) and word.length <= width {
    word_at(words, bytes, position) == word
  }

  claim if word_at(words, bytes, position) is some(word) and word.length <= width {
    word_for(words, index) == word
  }

  spec next = u64.wrap(number_at(bytes, position, 12))
  low_bits.field_is_number(index, bytes, position, 0, width)
  low_bits.number_is_in_word(bytes, position, 0, width)
  low_bits.number_is_in_word(bytes, position, 0, 12)
  prefix_code.masks_nest(low_bits.word_at(bytes, position), width, 12)
  prefix_code.same_word(words, index, next, width)
  prefix_code.same_word(words, next, index, width)
}

proof fn low_bits_match(word: u64, bytes: [u8], position: Int, width: Int) {
  require 0 <= width <= prefix_code.max_length, word_matches(word, bytes, position, 0, width)

  spec index = word & u64((1 << width) - 1)
  claim word_matches(index, bytes, position, 0, width), index < 1 << width
}

proof fn table_gives_word(entries: [Found], words: [Word], word: u64, bytes: [u8], position: Int) {
  require prefix_code.is_table_for(entries, words),
    prefix_code.is_prefix_free(words),
    word_matches(word, bytes, position, 0, prefix_code.max_length)

  spec index = word & u64(entries.size - 1)
  claim index < entries.size
    and entries[index] == prefix_code.found_for(word_at(words, bytes, position))

  low_bits_match(word, bytes, position, index_width(entries.size))
  index_gives_word(words, index, bytes, position, index_width(entries.size))
}

// Whether an entry has what comes next in the input, or says that it doesn't know.
spec fn tells(entry: lookup.Entry, tables: Tables, bytes: [u8], position: Int) -> Bool {
  opaque

  claim if result and copy_mask(entry) != 0 {
    copy_mask(entry) == -1
      and literal_count(entry) == 0
      and literals_width(entry) == 0
      and value_of(entry) > 0
  }

  claim if result and copy_mask(entry) == 0 {
    literal_count(entry) > 0 and literals_width(entry) == width_of(entry)
  }

  if lookup.is_unknown(entry) { return true }

  first = word_at(tables.code.first, bytes, position) else return false
  if first.symbol >= first_length {
    return lookup.is_length(
      entry,
      min_length + number_after(first, bytes, position),
      width_with_offset(first),
    )
  }

  lookup.are_literals(entry, 1, first.symbol, first.length)
    or word_at(tables.code.first, bytes, position + first.length) is some(second)
      and second.symbol < first_length
      and lookup.are_literals(
        entry,
        2,
        first.symbol + 256 * second.symbol,
        first.length + second.length,
      )
}

proof fn entry_tells(tables: Tables, word: u64, bytes: [u8], position: Int) {
  spec width = index_width(tables.quick_entries.size)
  spec index = word & u64(tables.quick_entries.size - 1)

  require word_matches(word, bytes, position, 0, width)

  claim index < tables.quick_entries.size
    and tells(tables.quick_entries[index], tables, bytes, position)
    and width_of(tables.quick_entries[index]) <= width

  low_bits_match(word, bytes, position, width)
  spec entry = tables.quick_entries[index]
  prove lookup.is_entry(entry, tables.code.first, index, width)
  unfold lookup.is_entry(entry, tables.code.first, index, width)
  if not lookup.is_unknown(entry) and word_for(tables.code.first, index) is some(first) {
    index_gives_word(tables.code.first, index, bytes, position, width)
    if first.symbol >= first_length {
      low_bits.field_is_number(index, bytes, position, first.length, format.offset_width(first))
    } else {
      index_gives_word(
        tables.code.first,
        index >> first.length,
        bytes,
        position + first.length,
        width - first.length,
      )
    }
  }
}

proof fn literal_is_read(
  bytes: [u8],
  tables: Tables,
  buffer: [u8],
  at: Int,
  position: Int,
  word: Word,
) {
  require 0 <= at < buffer.size, spare_bytes <= buffer.size
  require word_at(tables.code.first, bytes, position) == word, buffer[at] == word.symbol
  claim tables.literal_widths[buffer[at]] == word.length
  claim outcome(bytes, tables, buffer, at + 1, position + word.length)
    == outcome(bytes, tables, buffer, at, position)
}

proof fn offset_is_above_word(word: u64, length: Int, extra: Int) {
  require 0 <= length <= 8, 0 <= extra <= 14
  claim bits.low_bits(word, length + extra) >> length == (word >> length) & low_bits.low_mask(extra)
}

proof fn quick_copy_is_read(
  bytes: [u8],
  tables: Tables,
  before: [u8],
  after: [u8],
  at: Int,
  position: Int,
  entry: lookup.Entry,
  word: u64,
) {
  spec bucket = tables.quick_distances[u8.wrap(word)]
  spec middle = position + width_of(entry)
  spec length = Int(value_of(entry))
  spec distance = distance_in(bucket, word)

  require tells(entry, tables, bytes, position),
    copy_mask(entry) != 0,
    word_matches(word, bytes, middle, 0, 22)
  require length <= min(copy_step, distance),
    distance <= at,
    at + length + spare_bytes <= before.size
  require after.size == before.size,
    after[..at] == before[..at],
    after[at..at + length] == before[at - distance..at - distance + length]

  claim outcome(bytes, tables, after, at + length, middle + distance_width(bucket))
    == outcome(bytes, tables, before, at, position)

  spec index = u64(u8.wrap(word))
  prove lookup.is_bucket(bucket, tables.code.second, index), bucket != 0
  unfold lookup.is_bucket(bucket, tables.code.second, index)
  index_gives_word(tables.code.second, index, bytes, middle, 8)
  if word_for(tables.code.second, index) is some(second) {
    low_bits.field_is_number(word, bytes, middle, second.length, format.offset_width(second))
    offset_is_above_word(word, second.length, format.offset_width(second))
    prove distance == 1 + number_after(second, bytes, middle)
  }

  format.copy_gives(after, at, length, distance)
}

spec fn repeats(buffer: [u8], start: Int, end: Int, distance: Int) -> Bool {
  1 <= distance <= start
    and end <= buffer.size
    and every at in start..end { buffer[at] == buffer[at - distance] }
}

spec fn is_multiple(period: Int, distance: Int) -> Bool {
  decreases period

  distance > 0 and period >= 0 and (period == 0 or is_multiple(period - distance, distance))
}

proof fn multiple_doubles(a: Int, b: Int, distance: Int) {
  require is_multiple(a, distance), is_multiple(b, distance)
  decreases a
  claim is_multiple(a + b, distance)

  if a > 0 { multiple_doubles(a - distance, b, distance) }
}

proof fn multiple_repeats(buffer: [u8], start: Int, end: Int, at: Int, period: Int, distance: Int) {
  require repeats(buffer, start, end, distance),
    is_multiple(period, distance),
    start - distance <= at - period,
    at < end
  decreases period
  claim buffer[at] == buffer[at - period]

  if period > 0 {
    multiple_repeats(buffer, start, end, at - distance, period - distance, distance)
  }
}

proof fn period_carries_on(
  before: [u8],
  after: [u8],
  start: Int,
  at: Int,
  count: Int,
  period: Int,
  distance: Int,
) {
  require repeats(before, start, at, distance),
    is_multiple(period, distance),
    start <= at,
    1 <= period <= at - start + distance
  require 0 <= count <= min(period, before.size - at),
    after.size == before.size,
    after[..at] == before[..at]
  require every to in at..at + count { after[to] == before[to - period] }
  decreases count
  claim repeats(after, start, at + count, distance)

  if count > 0 {
    period_carries_on(before, after, start, at, count - 1, period, distance)
    multiple_repeats(
      after,
      start,
      at + count - 1,
      at + count - 1 - distance,
      period - distance,
      distance,
    )
  }
}
