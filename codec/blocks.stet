// Writes and reads one text as a series of blocks, as FORMAT.md describes.

part proofs/blocks

import leb128
import ./chains { Chains, joined_size, max_batch_size, min_length }
import ./decoder
import ./encoder
import ./input { Input, UnpackError }
import ./matcher { Match, Matcher }
import ./proofs/format { Read, Rest }
import ./tokens { Tokens }
import ./varint

pub const block_size = 1 << 17

// Returns the blocks of one text, whose copies read only that text and the dictionary.
pub simd fn compress(edit text: Chains, dictionary: Chains) -> List<u8> {
  proved require text.is_valid(0, dictionary)
  claim never panics
  claim terminates
  claim text.is_dictionary(), text.text() == (old text).text()
  claim is_text(result, dictionary.text(), text.text())

  var finder = Matcher(), block = Tokens(), output = List<u8>(), start = 0, written = 0
  loop {
    // The blocks so far read back as the text so far.
    invariant begins_text(output[..written], dictionary.text(), text.bytes[..start])
    decreases text.size - start

    end = min(start + block_size, text.size)
    finder.search(edit text, dictionary, 0, start, end)
    spec before = output[..written]
    written = add_block(
      text,
      proof_only(0),
      start,
      end,
      proof_only(dictionary),
      finder.matches(),
      edit block,
      edit output,
      written,
    )

    proof one_more_block(
      before,
      output[before.size..written],
      dictionary.text(),
      text.bytes[..start],
      text.bytes[start..end],
    )

    // The last block is always short, even if that makes it empty.
    if end - start < block_size { break }
    start = end
  }

  output.truncate(written)
  output
}

// Appends a block for each of some short texts. They're hashed and searched together, but each
// one's copies read only itself and the dictionary.
pub simd fn compress_batch(texts: [[u8]], dictionary: Chains, edit output: List<u8>) {
  proved require joined_size(texts) <= max_batch_size,
    dictionary.size >= min_length,
    dictionary.is_dictionary()
  claim never panics
  claim terminates
  claim output.size == old output.size + texts.sum(text => size_in_batch(text, dictionary))
  claim (old output).is_prefix_of(output),
    are_texts(output[old output.size..], dictionary.text(), texts)

  proof no_texts(dictionary.text())
  var batch = Chains.of_batch(texts, dictionary)
  spec linked = batch
  var finder = Matcher(), block = Tokens(), start = 0, written = output.size
  for i, text in texts {
    invariant start == joined_size(texts[..i]), 0 <= written <= output.size
    invariant identical(batch, linked),
      batch.is_valid(start, dictionary),
      finder.is_for(batch, dictionary)
    invariant written == old output.size + texts[..i].sum(other => size_in_batch(other, dictionary))

    // The blocks so far read back as the texts so far.
    invariant are_texts(output[old output.size..written], dictionary.text(), texts[..i])

    prove batch.holds(text, start, dictionary)
    end = start + text.size
    finder.search(edit batch, dictionary, start, start, end)
    spec at = written
    spec before = output[old output.size..at]
    written = add_block(
      batch,
      proof_only(start),
      start,
      end,
      proof_only(dictionary),
      finder.matches(),
      edit block,
      edit output,
      written,
    )
    proof unfold size_in_batch(text, dictionary)
    proof one_more_text(before, output[at..written], dictionary.text(), texts[..i], text)
    start = end
  }

  output.truncate(written)
}

// What a text adds to a batch's blocks. This is told of no other text, or of where this one is.
pub spec fn size_in_batch(text: [u8], dictionary: Chains) -> Int {
  opaque
  written_size(text, tokens.tokens_of(text, matcher.copies_in(text, dictionary)))
}

spec fn written_size(text: [u8], all: [u32]) -> Int {
  leb128.encoding(2 * text.size + 1).size + min(encoder.coded_size(text, all), text.size)
}

// Writes the block from `start` to `end` at `at`, and returns where that ends. The output is kept
// longer, so that it's zeroed only once.
inline fn add_block(
  text: Chains,
  origin: ProofOnly<Size>,
  start: Size,
  end: Size,
  dictionary: ProofOnly<Chains>,
  matches: [Match],
  edit block: Tokens,
  edit output: List<u8>,
  at: Size,
) -> Size {
  // Every copy that's written stays in its block, and repeats its own text or the dictionary.
  proved require matcher.are_copies(matches, text.bytes, origin, start, dictionary.text())
  proved require matcher.covered(matches) <= end - start <= block_size
  proved require origin <= start, end + chains.padding <= text.bytes.size, at <= output.size
  spec own = text.bytes[start..end]
  spec history = dictionary.text() + text.bytes[origin..start]
  claim never panics
  claim terminates
  claim result == at + written_size(own, tokens.tokens_of(own, matches)), result <= output.size
  claim output[..at] == (old output)[..at]
  claim is_block(output[at..result], history, own)

  bytes = text.bytes[start..]
  block.set(bytes, end - start, matches)
  output.grow_to(at + encoder.most_bytes(block), 0)
  written = write_block(bytes, end - start, block, edit output, at)
  proof copies_give_text(matches, text.bytes, origin, start, end, dictionary.text())
  proof block_reads_back(output[at..written], history, own, matches)
  written
}

// Writes a coded block, or a plain one if that's no longer, and returns where it ends.
inline fn write_block(
  bytes: [u8],
  size: Size,
  block: Tokens,
  edit output: List<u8>,
  at: Size,
) -> Size {
  proved require size + chains.padding <= bytes.size,
    block.count <= size <= block_size,
    block.has_last_row()
  proved require at + encoder.most_bytes(block) <= output.size,
    every token in block.list() { tokens.is_token(token) }
  claim never panics
  claim terminates
  claim result == at + written_size(bytes[..size], block.list()), result <= output.size
  claim output[..at] == (old output)[..at],
    is_written(output[at..result], bytes[..size], block.list())

  body_at = varint.store(edit output, at, 2 * size + 1)
  coded_size = encoder.write_block(bytes, size, block, edit output[body_at..])
  if coded_size < size { return body_at + coded_size }

  // The two headers differ only in their lowest bit.
  output[at] -= 1
  output.grow_to(body_at + size, 0)
  output[body_at..body_at + size].copy_from(bytes[..size])
  body_at + size
}

// Reads one text into `history` from `start` on, and returns where it ends. What comes before that
// serves as its dictionary, and some spare bytes are left after it. Fails if the text has more than
// `max_size` bytes.
pub inline fn read_text(
  edit source: Input,
  edit history: List<u8>,
  start: Size,
  max_size: Int,
) -> Size {
  proved require start <= history.size
  spec whole = format.read_text((old source).rest, (old history)[..start])
  claim never panics
  claim terminates
  claim if succeeds { 0 <= result - start <= max_size and result <= history.size }

  claim if whole is some(text) and text.history.size - start <= max_size {
    succeeds and history[..result] == text.history and source.rest == text.rest
  } else {
    fails
  }

  // Each block takes at least a byte of the input.
  claim if succeeds {
    result - start <= block_size * ((old source).rest.size - source.rest.size)
  }

  claim if fails :too_large { max_size < block_size * (old source).rest.size }

  // No text can change the template that comes before it.
  claim start <= history.size, history[..start] == (old history)[..start]

  var at = start
  loop {
    invariant start <= at <= history.size, history[..start] == (old history)[..start]
    invariant at - start <= block_size * ((old source).rest.size - source.rest.size)
    invariant format.read_text(source.rest, history[..at]) == whole
    decreases source.rest.size

    header = source.number()
    size = header / 2
    if size > block_size { fail UnpackError.corrupt }
    if size > max_size - (at - start) { fail UnpackError.too_large }

    // The extra room saves moving a template for the first visitor span that comes after it.
    end = at + size
    if history.size < end + decoder.spare_bytes {
      history.grow_to(end + decoder.spare_bytes + min(size, 4096), 0)
    }

    if header % 2 == 1 {
      at = decoder.read_block(edit source, size, edit history, at)
    } else {
      history[at..end].copy_from(source.bytes(size))
      at = end
    }

    if size < block_size { return at }
  }
}
