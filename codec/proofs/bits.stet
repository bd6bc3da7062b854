// What's been written, as a list of bits.

part of bits

pub spec fn bits_to(bytes: [u8], end: Int) -> [Int] {
  opaque

  claim result.size == max(end, 0), every at, bit in result { bit == stream.bit_at(bytes, at) }

  range_list(0, end).map(at => stream.bit_at(bytes, at))
}

pub spec fn field(value: u64, width: Int) -> [Int] {
  opaque

  claim result.size == max(width, 0), every at, bit in result { bit == Int(has_bit(value, at)) }

  range_list(0, width).map(at => Int(has_bit(value, at)))
}

pub spec fn fields(values: [u64], widths: [Int], count: Int) -> [Int] {
  if count <= 0 or count > min(values.size, widths.size) { return [] }
  fields(values, widths, count - 1) + field(values[count - 1], widths[count - 1])
}

pub spec fn fits(value: u64, width: Int) -> Bool { 0 <= width < 64 and value >> width == 0 }

pub spec fn has_bits(bytes: [u8], position: Int, bits: [Int]) -> Bool {
  opaque
  every at, bit in bits { bit == stream.bit_at(bytes, position + at) }
}

pub proof fn bits_split(bytes: [u8], position: Int, a: [Int], b: [Int]) {
  require has_bits(bytes, position, a + b)
  claim has_bits(bytes, position, a), has_bits(bytes, position + a.size, b)
}

// Part of a field reads back as that part of its value.
pub proof fn field_reads_back(
  bytes: [u8],
  position: Int,
  value: u64,
  width: Int,
  skip: Int,
  count: Int,
) {
  require has_bits(bytes, position, field(value, width)),
    0 <= skip,
    0 <= count,
    skip + count <= width < 64
  claim stream.number_at(bytes, position + skip, count) == (value >> skip) & stream.low_mask(count)

  stream.field_is_number(value, bytes, position, skip, count)
}

pub proof fn fields_join(low: u64, low_width: Int, high: u64, high_width: Int) {
  require fits(low, low_width), fits(high, high_width), low_width + high_width < 64

  spec both = low | (high <<% low_width)
  claim fits(both, low_width + high_width)
  claim field(both, low_width + high_width) == field(low, low_width) + field(high, high_width)

  prove fits(both, low_width + high_width) by bits
}

// Bytes that begin alike begin with the same bits.
pub proof fn same_bits(a: [u8], b: [u8], count: Int, end: Int) {
  require 0 <= count <= min(a.size, b.size), a[..count] == b[..count], end <= 8 * count
  claim bits_to(a, end) == bits_to(b, end), has_bits(b, 0, bits_to(a, end))
}

// Whether the writer is flushed, and the buffer has the bits of its last byte too.
pub spec fn Writer.is_in(self, buffer: [u8]) -> Bool {
  is_stored(buffer, @at, @pending, @pending_bits)
}

spec fn is_stored(buffer: [u8], at: Int, pending: u64, count: Int) -> Bool {
  0 <= count < 8 and fits(pending, count) and word_matches(pending, buffer, 8 * at, 0, count)
}

pub spec fn Writer.bits_in(self, buffer: [u8]) -> [Int] { bits_to(buffer, 8 * @at + @pending_bits) }

proof fn field_is_stored(
  before: [u8],
  after: [u8],
  at: Int,
  pending: u64,
  count: Int,
  value: u64,
  width: Int,
) {
  spec word = pending | (value <<% count)
  spec total = count + width

  require is_stored(before, at, pending, count), fits(value, width), width <= max_bits
  require 0 <= at <= before.size - 8,
    after.size == before.size,
    after[..at] == before[..at],
    after.load_le64(at) == word

  claim is_stored(after, at + (total >> 3), word >> (total & ~7), total & 7)
  claim bits_to(after, 8 * at + total) == bits_to(before, 8 * at + count) + field(value, width)

  stream.shifted_load_matches(after, 8 * at)
  prove fits(word >> (total & ~7), total & 7) by bits
}
