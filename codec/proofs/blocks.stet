// The format's reader gets a text back from the blocks that are written for it.

part of blocks

// Whether the reader takes these bytes for one block with this text, whatever follows them.
spec fn is_block(bytes: [u8], history: [u8], text: [u8]) -> Bool {
  opaque
  every rest: Rest {
    format.read_block(bytes + rest.bytes, history)
      == Read { history: history + text, rest: rest.bytes }
  }
}

// The same, for all the blocks of a text.
pub spec fn is_text(bytes: [u8], history: [u8], text: [u8]) -> Bool {
  opaque
  every rest: Rest {
    format.read_text(bytes + rest.bytes, history)
      == Read { history: history + text, rest: rest.bytes }
  }
}

// The same, for the full blocks that a text begins with.
spec fn begins_text(bytes: [u8], history: [u8], text: [u8]) -> Bool {
  opaque
  every rest: Rest {
    format.read_text(bytes + rest.bytes, history) == format.read_text(rest.bytes, history + text)
  }
}

// Whether a block has either a text's own bytes, or these tokens.
spec fn is_written(bytes: [u8], text: [u8], all: [u32]) -> Bool {
  opaque
  header = leb128.encoding(2 * text.size + 1)
  bytes == leb128.encoding(2 * text.size) + text
    or header.is_prefix_of(bytes) and encoder.is_coded(bytes[header.size..], all)
}

proof fn copies_give_text(
  matches: [Match],
  bytes: [u8],
  origin: Int,
  start: Int,
  end: Int,
  dictionary: [u8],
) {
  require 0 <= origin <= start, start + matcher.covered(matches) <= end <= bytes.size
  require matcher.are_copies(matches, bytes, origin, start, dictionary)
  claim tokens.all_give(matches, dictionary + bytes[origin..start], bytes[start..end])

  if matches.last() is some(last) {
    spec before = matches[..matches.size - 1]
    spec at = start + matcher.covered(before) + last.literal_count
    copies_give_text(before, bytes, origin, start, end, dictionary)
    copy_gives_text(bytes, origin, dictionary, at, last.length, last.distance)
  }
}

proof fn copy_gives_text(
  bytes: [u8],
  origin: Int,
  dictionary: [u8],
  at: Int,
  length: Int,
  distance: Int,
) {
  require origin >= 0,
    at + length <= bytes.size,
    matcher.is_copy(bytes, origin, dictionary, at, length, distance)
  claim origin <= at, distance <= dictionary.size + at - origin
  claim format.with_copy(dictionary + bytes[origin..at], length, distance)
    == dictionary + bytes[origin..at + length]
}

proof fn block_reads_back(bytes: [u8], history: [u8], text: [u8], matches: [Match]) {
  spec all = tokens.tokens_of(text, matches)

  require text.size <= block_size,
    tokens.all_give(matches, history, text),
    is_written(bytes, text, all)

  claim is_block(bytes, history, text)

  prove every rest: Rest {
    format.read_block(bytes + rest.bytes, history)
      == Read { history: history + text, rest: rest.bytes }
  } by {
    if bytes != leb128.encoding(2 * text.size) + text {
      spec body = bytes[leb128.encoding(2 * text.size + 1).size..]
      body_reads_back(body, rest, history, text, matches)
    }
  }
}

proof fn body_reads_back(body: [u8], rest: Rest, history: [u8], text: [u8], matches: [Match]) {
  spec all = tokens.tokens_of(text, matches)
  spec bytes = body + rest.bytes

  require tokens.all_give(matches, history, text), encoder.is_coded(body, all)

  claim format.read_coded(bytes, history, text.size)
    == Read { history: history + text, rest: rest.bytes }

  if format.read_code(bytes) is some(start) and tokens.tokens_end(all, bytes, start) is some(end) {
    tokens.tokens_give_text(matches, bytes, start, history, text, end)
  }
}

// A full block leads on to another, and a short one ends the text.
proof fn one_more_block(before: [u8], block: [u8], history: [u8], text: [u8], more: [u8]) {
  require begins_text(before, history, text), is_block(block, history + text, more)
  claim if more.size < block_size {
    is_text(before + block, history, text + more)
  } else {
    begins_text(before + block, history, text + more)
  }

  prove every rest: Rest {
    format.read_text(before + block + rest.bytes, history)
      == if more.size < block_size {
        some(Read { history: history + (text + more), rest: rest.bytes })
      } else {
        format.read_text(rest.bytes, history + (text + more))
      }
  } by {
    spec after = Rest { bytes: block + rest.bytes }
    unfold begins_text(before, history, text)
    unfold is_block(block, history + text, more)
    prove before + block + rest.bytes == before + after.bytes,
      history + text + more == history + (text + more)
    prove format.read_text(before + after.bytes, history)
      == format.read_text(after.bytes, history + text)
    unfold format.read_text(after.bytes, history + text)
  }

  unfold is_text(before + block, history, text + more)
  unfold begins_text(before + block, history, text + more)
}

// What's left after some texts that each have the same dictionary, if those are what's read.
pub spec fn after_texts(bytes: [u8], dictionary: [u8], texts: [[u8]]) -> [u8]? {
  last = texts.last() else return bytes
  read =
    try format.read_text(try after_texts(bytes, dictionary, texts[..texts.size - 1]), dictionary)
  if read.history == dictionary + last { read.rest } else { none }
}

pub spec fn are_texts(bytes: [u8], dictionary: [u8], texts: [[u8]]) -> Bool {
  opaque
  every rest: Rest {
    after_texts(bytes + rest.bytes, dictionary, texts) == rest.bytes
  }
}

pub proof fn no_texts(dictionary: [u8]) { claim are_texts([], dictionary, []) }

pub proof fn one_text(bytes: [u8], dictionary: [u8], text: [u8]) {
  require is_text(bytes, dictionary, text)
  claim are_texts(bytes, dictionary, [text])
}

pub proof fn texts_join(a: [u8], b: [u8], dictionary: [u8], first: [[u8]], second: [[u8]]) {
  require are_texts(a, dictionary, first), are_texts(b, dictionary, second)
  claim are_texts(a + b, dictionary, first + second)

  prove every rest: Rest {
    after_texts(a + b + rest.bytes, dictionary, first + second) == rest.bytes
  } by {
    spec after = Rest { bytes: b + rest.bytes }
    texts_follow(a + after.bytes, after.bytes, dictionary, first, second)
  }
}

proof fn texts_follow(bytes: [u8], middle: [u8], dictionary: [u8], first: [[u8]], second: [[u8]]) {
  require after_texts(bytes, dictionary, first) == middle
  claim after_texts(bytes, dictionary, first + second) == after_texts(middle, dictionary, second)

  if second.size > 0 {
    texts_follow(bytes, middle, dictionary, first, second[..second.size - 1])
  }
}

proof fn one_more_text(before: [u8], block: [u8], dictionary: [u8], texts: [[u8]], text: [u8]) {
  require are_texts(before, dictionary, texts),
    is_block(block, dictionary, text),
    text.size < block_size
  claim are_texts(before + block, dictionary, texts + [text])

  texts_join(before, block, dictionary, texts, [text])
}
