// Writes and reads fields that cross bytes, lowest bit first.

// A 64-bit word has room for this many bits after those of a byte that's partly used.
pub const max_bits = 56

// Collects bits for a buffer, which needs eight spare bytes at its end.
pub type Writer { at: Size = 0, pending: u64 = 0, pending_bits: Int = 0 }

pub fn Writer.new() -> Writer { Writer {} }

// At most `max_bits` may be put between flushes.
pub inline fn Writer.put(edit self, value: u64, width: Int) {
  @pending |= value << @pending_bits
  @pending_bits += width
}

pub inline fn Writer.flush(edit self, edit buffer: [u8]) {
  buffer.store_le64(@at, @pending)
  @at += @pending_bits >> 3
  @pending >>= @pending_bits & ~7
  @pending_bits &= 7
}

// How many bytes the flushed bits take.
pub fn Writer.size(self) -> Int { @at + Int(@pending_bits > 0) }

// Reads zeros past the end of its bytes, so that a loop needn't test for the end at each field.
pub type Reader { bytes: [u8], position: Size = 0 }

pub fn Reader.new(bytes: [u8]) -> Reader { Reader { bytes } }

// Returns at least the next `max_bits` bits.
pub inline fn Reader.peek(self) -> u64 {
  at = @position >> 3
  word = @bytes.le64(at) else @bytes[min(at, @bytes.size)..].load_le64_padded()
  word >> (@position & 7)
}

pub inline fn Reader.skip(edit self, width: Int) { @position += width }

pub fn Reader.field(edit self, width: Int) -> Int {
  value = low_bits(@peek(), width)
  @skip(width)
  value
}

// How many bytes have been read from, which is more than there are if it ran past the end.
pub fn Reader.size(self) -> Size { @position.ceil_div(8) }

pub fn Reader.is_past_end(self) -> Bool { @size() > @bytes.size }

pub inline fn low_bits(word: u64, width: Int) -> Int {
  require 0 <= width <= max_bits

  Int(word & ((u64(1) << width) - 1))
}
