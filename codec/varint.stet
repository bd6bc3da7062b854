// Writes LEB128 numbers into a buffer that already has room for them.

import leb128

// Returns where the number ends.
pub inline fn store(edit buffer: [u8], start: Size, number: Size) -> Size {
  proved require start + leb128.max_size <= buffer.size
  claim never panics
  claim terminates
  claim result == start + leb128.encoding(number).size, start < result <= start + leb128.max_size
  claim buffer[..result] == (old buffer)[..start] + leb128.encoding(number)

  var at = start, rest = number
  while rest >= 0x80 {
    // What's been written and what's left make up the whole number.
    invariant buffer[..at] + leb128.encoding(rest)
      == (old buffer)[..start] + leb128.encoding(number)

    buffer[at] = u8(rest & 0x7f) | 0x80
    at += 1
    rest >>= 7
  }

  buffer[at] = u8(rest)
  at + 1
}

pub inline fn size_of(number: Size) -> Int {
  claim result == leb128.encoding(number).size

  if number < 0x80 { 1 } else { (u64(number).bit_width() + 6) / 7 }
}
