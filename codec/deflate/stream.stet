// Writes a DEFLATE stream (RFC 1951) with a gap for each hole, which the caller fills.
//
// At each gap a stored block has just been opened, and after it the next block starts on a whole
// byte. So what's put in one gap moves no bit of the rest.

import cursor/low_bits { Writer }
import ./codes { Field, Token }
import ./outline { Outline, Piece }
import ./stored

// A block's code is chosen afresh at least this often. So many bytes also fit in one stored block.
const block_size = 1 << 15

// `ends` has a place in the bytes for each piece, and a hole's is its gap.
pub data Stream { bytes: List<u8>, ends: List<Size> }

pub spec fn are_places(ends: [Size], size: Int) -> Bool {
  every i, end in ends { end <= size and (i == 0 or ends[i - 1] <= end) }
}

// The most that some pieces add to a stream, in thousandths of a byte.
pub spec fn most_for(pieces: [Piece]) -> Int {
  pieces.sum(piece => if piece is :text(bytes) { most_for_text(bytes.size) } else { 1000 })
}

pub spec fn most_for_text(size: Int) -> Int {
  if size > 0 { 1001 * size + 1000 * stored.overhead } else { 0 }
}

// An empty block in the fixed code, which is marked as the last.
const last_block = Field { value: 0b011, width: 10 }

// Texts that touch count as one, and any text may copy from those before it.
pub fn compress(pieces: [Piece]) -> Stream {
  proved require outline.room_for(pieces) <= outline.max_size
  claim never panics
  claim terminates
  claim result.ends.size == pieces.size, are_places(result.ends, result.bytes.size)
  claim 1000 * result.bytes.size <= 2000 + most_for(pieces)

  var page = Outline(pieces), blocks = Blocks {}, ends = List<Size>(), start = 0, end = 0
  ends.reserve_exact(pieces.size)
  for i, piece in pieces {
    invariant 0 <= start <= end, end == outline.room_for(pieces[..i])
    invariant ends.size == i, are_places(ends, blocks.writer.out.size)
    invariant 1000 * blocks.size() + most_for_text(end - start) <= most_for(pieces[..i])

    if piece is :hole(_) {
      blocks.add_text(edit page, start, end)
      blocks.open_stored()
      start = end + piece.room()
    }

    end += piece.room()
    ends.push(blocks.writer.out.size)
  }

  blocks.add_text(edit page, start, end)
  blocks.writer.put(last_block.value, last_block.width)
  Stream { bytes: blocks.writer.finish(), ends }
}

// Returns what fills a gap with a text, compressed if that's shorter. This can see nothing else of
// the page. A copy from the template would cost more or less as other holes moved it further away,
// which would show whether the text has one.
pub fn compress_alone(text: [u8]) -> List<u8> {
  claim never panics
  claim terminates
  claim result.size <= stored.encoding(text).size

  alone = compress([:text(text), :hole(0)])
  var filling = List<u8>()
  stored.add([], edit filling)
  filling.extend(alone.bytes[..alone.ends[1]])
  stored.add([], edit filling)
  if filling.size < text.size { return filling }

  filling.clear()
  stored.add(text, edit filling)
  filling
}

// The blocks so far, and room for the work on the next.
type Blocks { writer: Writer = Writer(), tokens: List<Token> = [], fields: List<Field> = [] }

spec fn Blocks.size(self) -> Int { (@writer.position() + 7) / 8 }

// This is called at every hole, often with no text, so it's inline for speed.
inline fn Blocks.add_text(edit self, edit page: Outline, start: Size, end: Size) {
  proved require page.is_valid(start), start <= end <= page.size()
  claim never panics
  claim terminates
  claim page.is_valid(end), page.size() == (old page).size()
  claim @writer.out.size >= old @writer.out.size
  claim 1000 * (@size() - (old self).size()) <= most_for_text(end - start)

  var at = start
  while at < end {
    invariant start <= at <= end, page.is_valid(at), page.size() == (old page).size()
    invariant 1000 * (@size() - (old self).size())
      <= if at < end { 1001 * (at - start) } else { most_for_text(end - start) }

    next = min(at + block_size, end)
    @add_block(edit page, at, next)
    at = next
  }
}

// Writes a coded block, or a stored one if that's shorter.
fn Blocks.add_block(edit self, edit page: Outline, start: Size, end: Size) {
  proved require page.is_valid(start), start < end <= min(start + block_size, page.size())
  claim never panics
  claim terminates
  claim page.is_valid(end), page.size() == (old page).size()
  claim @writer.out.size >= old @writer.out.size
  claim @size() - (old self).size() <= end - start + stored.overhead

  page.search(start, end, edit @tokens)
  codes.spell_block(@tokens, edit @fields)
  if codes.width_of(@fields) <= 8 * (end - start + stored.overhead) {
    for i, field in @fields {
      invariant @writer.position()
        == (old @writer).position() + @fields[..i].sum(done => Int(done.width))

      @writer.put(field.value, field.width)
    }
  } else {
    @open_stored()
    var bytes = replace(edit @writer, Writer()).finish()
    stored.add(page.bytes(start, end), edit bytes)
    @writer = Writer.append_to(bytes)
  }
}

fn Blocks.open_stored(edit self) {
  @writer.put(0, 3)
  @writer.align()
}
