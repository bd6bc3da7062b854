// Writes and reads one text as a series of blocks, as FORMAT.md describes.

import leb128
import ./decoder
import ./encoder
import ./input { Input, UnpackError }
import ./matcher { Chains, Match }

pub const block_size = 1 << 17

// Returns the blocks of a text, whose copies read only that text and the dictionary's.
pub fn compress(chains: Chains, dictionary: Chains) -> List<u8> {
  var output = List<u8>()

  // The range is inclusive so that the last block is always short, even if that makes it empty.
  for start in 0..=chains.text.size by block_size {
    end = min(start + block_size, chains.text.size)
    matches = chains.find_matches(start, end, dictionary)
    write_block(chains.text[start..end], matches, edit output)
  }

  output
}

// Writes a coded block, or a plain one if that's no longer.
fn write_block(block: [u8], matches: [Match], edit output: List<u8>) {
  header_at = output.size
  leb128.put(edit output, u64(2 * block.size + 1))
  body_at = output.size

  // allow(slow-guard): writing the block goes through its matches anyway.
  encoder.write_block(block, matches, edit output)
  if output.size - body_at < block.size { return }

  output.truncate(header_at)
  leb128.put(edit output, u64(2 * block.size))
  output.extend(block)
}

// Appends one text to `history`, which serves as its dictionary. Fails if it has more than
// `max_size` bytes.
pub fn read_text(edit source: Input, edit history: List<u8>, max_size: Int) {
  var room = max_size
  loop {
    header = source.number()
    size = header / 2
    if size > block_size { fail UnpackError.corrupt }
    if size > room { fail UnpackError.too_large }
    room -= size

    if header % 2 == 1 {
      decoder.read_block(edit source, size, edit history)
    } else {
      history.extend(source.bytes(size))
    }

    if size < block_size { return }
  }
}
