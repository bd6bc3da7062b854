// A page with its holes left blank, and the search for copies in it.
//
// DEFLATE counts a distance through the whole page, holes included, and reaches half as far as
// hush's own format. So this shares that format's chains, but not its matcher.

import ../chains { Chains, min_length, no_dictionary }
import ../matcher { common_length }
import ./codes { Token, max_distance, max_length }

// These trade size for speed. A shorter copy than `good_length` is compared with the next byte's.
const max_probes = 16
const good_length = 16

// A hole is the place of some bytes that the compressor isn't shown.
pub type Piece = text([u8]) | hole(Size)

// No copy reaches across a hole of `max_distance` bytes, so a larger one needs no more room.
pub fn Piece.room(self) -> Size {
  match self {
    :text(bytes) => bytes.size
    :hole(size) => min(size, max_distance)
  }
}

// `holes` has a byte for each of the text's, which is 1 in a hole and 0 elsewhere.
pub type Outline { text: Chains, holes: List<u8> }

// UTF-8 never has this byte, so a chain seldom leads from real text into a hole.
const blank: u8 = 0xff

pub fn Outline.new(pieces: [Piece]) -> Outline {
  size = room_of(pieces)
  var bytes = List<u8>(), holes = List.filled(size + chains.padding, u8(0))
  bytes.reserve_exact(size + chains.padding)
  for piece in pieces {
    match piece {
      :text(text) => bytes.extend(text)
      :hole(_) => {
        holes[bytes.size..bytes.size + piece.room()].fill(1)
        bytes.grow_by(piece.room(), blank)
      }
    }
  }

  Outline { text: Chains.of_text(bytes), holes }
}

fn room_of(pieces: [Piece]) -> Size { pieces.sum(piece => piece.room()) }

pub fn Outline.bytes(self, start: Size, end: Size) -> [u8] { @text.bytes[start..end] }

// Replaces the tokens with those of a block that has no hole in it. Blocks have to come in order.
pub simd fn Outline.search(edit self, start: Size, end: Size, edit tokens: List<Token>) {
  if end > @text.linked { @text.link(min(start, @text.linked), end, no_dictionary) }

  tokens.clear()
  var at = start
  while at < end {
    var best = @best_at(at, end, min_length - 1, max_probes)
    while best.distance > 0 and best.length < good_length {
      next = @best_at(at + 1, end, best.length, max_probes / 2)
      if next.distance == 0 or next.worth() <= best.worth() + 2 { break }
      tokens.push(codes.literal(@text.bytes[at]))
      (at, best) = (at + 1, next)
    }

    if best.distance == 0 {
      tokens.push(codes.literal(@text.bytes[at]))
      at += 1
    } else {
      tokens.push(codes.length_token(best.length))
      tokens.push(codes.distance_token(best.distance))
      at += best.length
    }
  }
}

// The best copy that's been found for one position. Its distance is 0 if there's none.
type Candidate { length: Int, distance: Int = 0 }

// About how many bits a copy saves, give or take a constant.
inline fn Candidate.worth(self) -> Int { 4 * @length - u64(@distance).bit_width() }

// Looks for a copy that's longer than `to_beat`, ends by `end` and reads no hole.
inline fn Outline.best_at(self, at: Size, end: Size, to_beat: Int, probes: Int) -> Candidate {
  var best = Candidate { length: to_beat }
  if (@text.repeats[at >> 3] >> (at & 7)) & 1 == 0 { return best }

  bytes = @text.bytes[..]
  limit = min(max_length, end - at)
  var source = at
  for _ in 0..probes {
    // A link that leads no further back ends its chain.
    distance = @text.links.distance(source, at)
    if distance <= at - source or distance > max_distance or best.length >= limit { break }
    source = at - distance

    // A longer copy has to get past the end of the best one so far.
    last = best.length - 3
    if bytes.load_le32(source + last) != bytes.load_le32(at + last) { continue }

    // The block has no hole, so the two places' marks first differ where the source meets one.
    length =
      common_length(@holes, source, @holes, at, common_length(bytes, source, bytes, at, limit))
    if length > best.length { best = Candidate { length, distance } }
  }

  best
}
