// Writes and reads one text as a series of blocks, as FORMAT.md describes.

import leb128
import ./input { Input, UnpackError }

pub const block_size = 1 << 17

pub fn write_text(text: [u8], edit output: List<u8>) {
  // The range is inclusive so that the last block is always short, even if that makes it empty.
  for start in 0..=text.size by block_size {
    block = text[start..min(start + block_size, text.size)]
    leb128.put(edit output, u64(block.size))
    output.extend(block)
  }
}

// Appends one text to `history`, and fails if it has more than `max_size` bytes.
pub fn read_text(edit input: Input, edit history: List<u8>, max_size: Int) {
  var room = max_size
  loop {
    size = input.number()
    if size > block_size { fail UnpackError.corrupt }
    if size > room { fail UnpackError.too_large }
    room -= size

    history.extend(input.bytes(size))
    if size < block_size { return }
  }
}
