// Writes LEB128 numbers into a buffer that already has room for them.

// Returns where the number ends.
pub inline fn store(edit buffer: [u8], start: Size, number: Size) -> Size {
  var at = start, rest = number
  while rest >= 0x80 {
    buffer[at] = u8(rest & 0x7f) | 0x80
    at += 1
    rest >>= 7
  }

  buffer[at] = u8(rest)
  at + 1
}

pub inline fn size_of(number: Size) -> Int {
  if number < 0x80 { 1 } else { (u64(number).bit_width() + 6) / 7 }
}
