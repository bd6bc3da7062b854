// A page with its holes left blank, and the search for copies in it.
//
// DEFLATE counts a distance through the whole page, holes included, and reaches half as far as
// hush's own format. So this shares that format's chains, but not its matcher.

import ../chains { Chains, min_length, no_dictionary }
import ../matcher { common_length }
import ./codes { Token, max_distance, max_length }

// These trade size for speed. A shorter copy than `good_length` is compared with the next byte's.
const max_probes = 16
const good_length = 16

// A hole is the place of some bytes that the compressor isn't shown.
pub type Piece = text([u8]) | hole(Size)

// No copy reaches across a hole of `max_distance` bytes, so a larger one needs no more room.
pub fn Piece.room(self) -> Size {
  match self {
    :text(bytes) => bytes.size
    :hole(size) => min(size, max_distance)
  }
}

// `holes` has a byte for each of the text's, which is 1 in a hole and 0 elsewhere.
pub type Outline { text: Chains, holes: List<u8> }

pub spec fn Outline.size(self) -> Int { @text.size }

// Whether blocks can still be searched from `start` on.
pub spec fn Outline.is_valid(self, start: Int) -> Bool {
  @holes.size == @text.bytes.size
    and @text.bytes.size == @text.size + chains.padding
    and start <= @text.size
    and @text.is_valid(min(start, @text.linked), no_dictionary)
}

// UTF-8 never has this byte, so a chain seldom leads from real text into a hole.
const blank: u8 = 0xff

pub fn Outline.new(pieces: [Piece]) -> Outline {
  proved require room_for(pieces) <= max_size
  claim never panics
  claim terminates
  claim result.is_valid(0), result.size() == room_for(pieces)

  size = pieces.sum(piece => piece.room())
  var bytes = List<u8>(), holes = List.filled(size + chains.padding, u8(0))
  bytes.reserve_exact(size + chains.padding)
  for i, piece in pieces {
    invariant bytes.size == room_for(pieces[..i]), holes.size == size + chains.padding

    match piece {
      :text(text) => bytes.extend(text)
      :hole(_) => {
        holes[bytes.size..bytes.size + piece.room()].fill(1)
        bytes.grow_by(piece.room(), blank)
      }
    }
  }

  Outline { text: Chains.of_text(bytes), holes }
}

pub const max_size = 1 << 56

pub spec fn room_for(pieces: [Piece]) -> Int { pieces.sum(piece => piece.room()) }

pub fn Outline.bytes(self, start: Size, end: Size) -> [u8] { @text.bytes[start..end] }

// Replaces the tokens with those of a block that has no hole in it. Blocks have to come in order.
pub simd fn Outline.search(edit self, start: Size, end: Size, edit tokens: List<Token>) {
  proved require @is_valid(start), start < end <= @size()
  claim never panics
  claim terminates
  claim @is_valid(end), @size() == (old self).size(), tokens.size <= end - start

  if end > @text.linked { @text.link(min(start, @text.linked), end, no_dictionary) }

  tokens.clear()
  var at = start
  while at < end {
    invariant start <= at <= end, tokens.size <= at - start
    decreases end - at

    spec first = at
    var best = @best_at(at, end, min_length - 1, max_probes)
    while best.distance > 0 and best.length < good_length {
      invariant first <= at < end, best.is_none_or_within(end - at)
      invariant tokens.size <= at - start
      decreases end - at

      next = @best_at(at + 1, end, best.length, max_probes / 2)
      if next.distance == 0 or next.worth() <= best.worth() + 2 { break }
      tokens.push(codes.literal(@text.bytes[at]))
      (at, best) = (at + 1, next)
    }

    if best.distance == 0 {
      tokens.push(codes.literal(@text.bytes[at]))
      at += 1
    } else {
      tokens.push(codes.length_token(best.length))
      tokens.push(codes.distance_token(best.distance))
      at += best.length
    }
  }
}

// The best copy that's been found for one position. Its distance is 0 if there's none.
type Candidate { length: Int, distance: Int = 0 }

spec fn Candidate.is_none_or_within(self, room: Int) -> Bool {
  @distance == 0 or 0 < @distance <= max_distance and min_length <= @length <= min(max_length, room)
}

// About how many bits a copy saves, give or take a constant.
inline fn Candidate.worth(self) -> Int { 4 * @length - u64(@distance).bit_width() }

// Looks for a copy that's longer than `to_beat`, ends by `end` and reads no hole.
inline fn Outline.best_at(self, at: Size, end: Size, to_beat: Int, probes: Int) -> Candidate {
  proved require @holes.size == @text.bytes.size, end <= min(@text.size, @text.linked), at < end
  proved require @text.size < min_length or chains.can_search_at(@text, at)
  proved require at >> 3 < @text.repeats.size, min_length - 1 <= to_beat <= max_length
  claim never panics
  claim terminates
  claim result.is_none_or_within(end - at)

  var best = Candidate { length: to_beat }
  if (@text.repeats[at >> 3] >> (at & 7)) & 1 == 0 { return best }

  bytes = @text.bytes[..]
  limit = min(max_length, end - at)
  var source = at
  for _ in 0..probes {
    if best.length >= limit { break }

    // A link that leads no further back ends its chain.
    distance = @text.links.distance(source, at)
    if distance <= at - source or distance > max_distance { break }
    source = at - distance

    // A longer copy has to get past the end of the best one so far.
    last = best.length - 3
    if bytes.load_le32(source + last) != bytes.load_le32(at + last) { continue }

    // The block has no hole, so the two places' marks first differ where the source meets one.
    length =
      common_length(@holes, source, @holes, at, common_length(bytes, source, bytes, at, limit))
    if length > best.length { best = Candidate { length, distance } }
  }

  best
}
