// Writes and reads one text as a series of blocks, as FORMAT.md describes.

import leb128
import ./chains { Chains, joined_size, max_batch_size, min_length }
import ./decoder
import ./encoder
import ./input { Input, UnpackError }
import ./matcher { Match, Matcher }
import ./tokens { Tokens }
import ./varint

pub const block_size = 1 << 17

// Returns the blocks of one text, whose copies read only that text and the dictionary.
pub simd fn compress(edit text: Chains, dictionary: Chains) -> List<u8> {
  var finder = Matcher(), block = Tokens(), output = List<u8>(), written = 0

  // The range is inclusive so that the last block is always short, even if that makes it empty.
  for start in 0..=text.size by block_size {
    end = min(start + block_size, text.size)
    finder.search(edit text, dictionary, 0, start, end)
    written = add_block(
      text.bytes[start..],
      end - start,
      finder.matches(),
      edit block,
      edit output,
      written,
    )
  }

  output.truncate(written)
  output
}

// Appends a block for each of some short texts. They're hashed and searched together, but each
// one's copies read only itself and the dictionary.
pub simd fn compress_batch(texts: [[u8]], dictionary: Chains, edit output: List<u8>) {
  spec is_batch = joined_size(texts) <= max_batch_size and dictionary.size >= min_length
  claim if is_batch {
    output.size == old output.size + texts.sum(text => size_in_batch(text, dictionary))
  }

  var batch = Chains.of_batch(texts, dictionary)
  spec linked = batch
  var finder = Matcher(), block = Tokens(), start = 0, written = output.size
  for i, text in texts {
    invariant start == joined_size(texts[..i])
    invariant if is_batch {
      identical(batch, linked) and finder.is_for(batch, dictionary)
    }

    invariant if is_batch {
      written == old output.size + texts[..i].sum(other => size_in_batch(other, dictionary))
    }

    end = start + text.size
    prove if is_batch { batch.holds(text, start, dictionary) }
    proof unfold batch.holds(text, start, dictionary)
    proof matcher.copies_fit(text, dictionary)
    finder.search(edit batch, dictionary, start, start, end)
    written =
      add_block(batch.bytes[start..], text.size, finder.matches(), edit block, edit output, written)
    proof unfold size_in_batch(text, dictionary)
    start = end
  }

  output.remove_range(written, output.size)
}

// What a text adds to a batch's blocks. This is told of no other text, or of where this one is.
pub spec fn size_in_batch(text: [u8], dictionary: Chains) -> Int {
  opaque
  written_size(text, tokens.tokens_of(text, matcher.copies_in(text, dictionary)))
}

spec fn written_size(text: [u8], all: [u32]) -> Int {
  leb128.encoding(2 * text.size + 1).size + min(encoder.coded_size(text, all), text.size)
}

// Writes the first `size` bytes at `at`, and returns where their block ends. The output is kept
// longer than that, so that it's zeroed only once.
inline fn add_block(
  bytes: [u8],
  size: Size,
  matches: [Match],
  edit block: Tokens,
  edit output: List<u8>,
  at: Size,
) -> Size {
  claim if matcher.covered(matches) <= size <= bytes.size {
    result == at + written_size(bytes[..size], tokens.tokens_of(bytes[..size], matches))
  }

  block.set(bytes, size, matches)
  output.grow_to(at + encoder.most_bytes(block), 0)
  write_block(bytes, size, block, edit output, at)
}

// Writes a coded block, or a plain one if that's no longer, and returns where it ends.
inline fn write_block(
  bytes: [u8],
  size: Size,
  block: Tokens,
  edit output: List<u8>,
  at: Size,
) -> Size {
  claim if size <= bytes.size { result == at + written_size(bytes[..size], block.list()) }

  body_at = varint.store(edit output, at, 2 * size + 1)
  coded_size = encoder.write_block(bytes, size, block, edit output[body_at..])
  if coded_size < size { return body_at + coded_size }

  // The two headers differ only in their lowest bit.
  output[at] -= 1
  output.grow_to(body_at + size, 0)
  output[body_at..body_at + size].copy_from(bytes[..size])
  body_at + size
}

// Reads one text into `history` from `start` on, and returns where it ends. What comes before that
// serves as its dictionary, and some spare bytes are left after it. Fails if the text has more than
// `max_size` bytes.
pub inline fn read_text(
  edit source: Input,
  edit history: List<u8>,
  start: Size,
  max_size: Int,
) -> Size {
  proved require start <= history.size
  claim never panics
  claim terminates
  claim if succeeds { 0 <= result - start <= max_size and result <= history.size }

  // No text can change the template that comes before it.
  claim start <= history.size, history[..start] == (old history)[..start]

  var at = start
  loop {
    invariant start <= at <= history.size, history[..start] == (old history)[..start]
    decreases source.rest.size

    header = source.number()
    size = header / 2
    if size > block_size { fail UnpackError.corrupt }
    if size > max_size - (at - start) { fail UnpackError.too_large }

    // The extra room saves moving a template for the first visitor span that comes after it.
    end = at + size
    if history.size < end + decoder.spare_bytes {
      history.grow_to(end + decoder.spare_bytes + min(size, 4096), 0)
    }

    if header % 2 == 1 {
      at = decoder.read_block(edit source, size, edit history, at)
    } else {
      history[at..end].copy_from(source.bytes(size))
      at = end
    }

    if size < block_size { return at }
  }
}
