// Writes and reads fields that cross bytes, lowest bit first.

part proofs/bits

import cursor/low_bits as stream { word_matches }

// A 64-bit word has room for this many bits after those of a byte that's partly used.
pub const max_bits = 56

pub type FieldWidth = Int where 0 <= it <= max_bits

// Collects bits for a buffer, which needs eight spare bytes at its end.
pub type Writer { at: Size = 0, pending: u64 = 0, pending_bits: Int = 0 }

pub fn Writer.new() -> Writer { Writer {} }

// How many bits have been put.
pub inline fn Writer.position(self) -> Int { 8 * @at + @pending_bits }

// At most `max_bits` may be put between flushes.
pub inline fn Writer.put(edit self, value: u64, width: Int) {
  @pending |= value << @pending_bits
  @pending_bits += width
}

pub inline fn Writer.flush(edit self, edit buffer: [u8]) {
  buffer.store_le64(@at, @pending)
  @at += @pending_bits >> 3
  @pending >>= @pending_bits & ~7
  @pending_bits &= 7
}

pub inline fn Writer.write(edit self, value: u64, width: Int, edit buffer: [u8]) {
  proved require @is_in(buffer),
    fits(value, width),
    width <= max_bits,
    @position() / 8 + 8 <= buffer.size
  claim never panics
  claim @is_in(buffer), @position() == (old self).position() + width
  claim @bits_in(buffer) == (old self).bits_in(old buffer) + field(value, width)

  @put(value, width)
  @flush(edit buffer)
  proof field_is_stored(old buffer, buffer, old @at, old @pending, old @pending_bits, value, width)
}

// Puts and flushes each of some fields. The buffer needs eight bytes for each, and eight spare.
pub inline fn Writer.write_all<n>(
  edit self,
  values: [u64; n],
  widths: [FieldWidth; n],
  edit buffer: [u8],
) {
  require 0 <= @pending_bits < 8
  proved require @position() / 8 + 8 * n + 8 <= buffer.size, @is_in(buffer)
  proved require every k in 0..n { fits(values[k], widths[k]) }
  claim never panics
  claim @is_in(buffer), @position() == (old self).position() + widths.sum()
  claim @bits_in(buffer) == (old self).bits_in(old buffer) + fields(values, widths, n)

  edit room = buffer[@at..@at + 8 * n + 8]
  var at = 0, pending = @pending, pending_bits = @pending_bits
  for k in 0..n {
    invariant 0 <= at <= 7 * k,
      0 <= pending_bits < 8,
      8 * at + pending_bits == @pending_bits + widths[..k].sum()
    invariant is_stored(buffer, @at + at, pending, pending_bits)

    spec (before, waiting) = (buffer, pending)
    pending |= values[k] <<% pending_bits
    total = pending_bits + widths[k]
    room.store_le64(at, pending)
    proof field_is_stored(before, buffer, @at + at, waiting, pending_bits, values[k], widths[k])
    at += total >> 3
    pending >>= total & ~7
    pending_bits = total & 7
  }

  (@at, @pending, @pending_bits) = (@at + at, pending, pending_bits)
}

// How many bytes the flushed bits take.
pub fn Writer.size(self) -> Int { @at + ((@pending_bits + 7) >> 3) }

// Reads zeros past the end of its bytes, so that a loop needn't test for the end at each field.
pub type Reader { pub readonly bytes: [u8], pub readonly position: Size = 0 }

pub fn Reader.new(bytes: [u8], position: Size = 0) -> Reader { Reader { bytes, position } }

// Returns at least the next `max_bits` bits.
pub inline fn Reader.peek(self) -> u64 {
  claim word_matches(result, @bytes, @position, 0, max_bits)

  at = @position >> 3
  word = @bytes.le64(at) else @bytes[min(at, @bytes.size)..].load_le64_padded()
  prove word_matches(word, @bytes, 8 * at, 0, 64) by {
    if at + 8 <= @bytes.size {
      stream.shifted_load_matches(@bytes, 8 * at)
    } else {
      stream.padded_load_matches(word, @bytes, at)
    }
  }

  word >> (@position & 7)
}

pub inline fn Reader.skip(edit self, width: Int) { @position += width }

pub fn Reader.field(edit self, width: Int) -> Int {
  value = low_bits(@peek(), width)
  @skip(width)
  value
}

// How many bytes have been read from, which is more than there are if it ran past the end.
pub fn Reader.size(self) -> Size { @position.ceil_div(8) }

pub fn Reader.is_past_end(self) -> Bool { @size() > @bytes.size }

pub inline fn low_bits(word: u64, width: Int) -> Int {
  require 0 <= width <= max_bits

  Int(word & ((u64(1) << width) - 1))
}
