// Writes plain bytes as DEFLATE's stored blocks (RFC 1951, section 3.2.4).
//
// A stored block opens with three zero bits, and then pads to a whole byte. Those share a byte with
// the block before, so the caller writes the first block's opening.

const max_size = 65_535

// What a block takes besides its bytes: the opening, and its size twice.
pub const overhead = 5

// The rest of a block that's been opened, and as many more as the bytes need.
pub spec fn encoding(bytes: [u8]) -> [u8] {
  decreases bytes.size
  claim result.size == bytes.size + 4 + overhead * (max(bytes.size - 1, 0) / max_size)

  if bytes.size <= max_size { return sizes(bytes.size) + bytes }
  sizes(max_size) + bytes[..max_size] + [0] + encoding(bytes[max_size..])
}

spec fn sizes(size: Int) -> [u8] {
  word = u16.wrap(size)
  [u8.wrap(word), u8.wrap(word >> 8), u8.wrap(~word), u8.wrap(~word >> 8)]
}

// The size of what `add` writes for so many bytes.
pub fn size_of(size: Size) -> Int { size + 4 + overhead * (max(size - 1, 0) / max_size) }

// Most secrets are a few bytes long, so this is inline for speed.
pub inline fn add(bytes: [u8], edit output: List<u8>) {
  claim never panics
  claim terminates
  claim output == old output + encoding(bytes)

  var rest = bytes
  loop {
    invariant output + encoding(rest) == old output + encoding(bytes)
    decreases rest.size

    size = min(rest.size, max_size)
    output.put_le16(u16(size))
    output.put_le16(~u16(size))
    output.extend(rest[..size])
    rest = rest[size..]
    if rest.is_empty() { return }
    output.push(0)
  }
}
