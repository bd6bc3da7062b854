// Writes plain bytes as DEFLATE's stored blocks (RFC 1951, section 3.2.4).
//
// A stored block opens with three zero bits, and then pads to a whole byte. Those share a byte with
// the block before, so the caller writes the first block's opening.

const max_size = 65_535

// What a block takes besides its bytes: the opening, and its size twice.
pub const overhead = 5

// Appends the rest of a block that's been opened, and as many more as the bytes need.
pub fn add(bytes: [u8], edit output: List<u8>) {
  var rest = bytes
  loop {
    size = min(rest.size, max_size)
    output.put_le16(u16(size))
    output.put_le16(~u16(size))
    output.extend(rest[..size])
    rest = rest[size..]
    if rest.is_empty() { return }
    output.push(0)
  }
}
