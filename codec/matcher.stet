// Finds the repeats in a text by searching its hash chains.

import masks
import ./chains { Chains, min_length }

pub const max_length = 1 << 16
pub const max_distance = (1 << 16) - 1

// These trade size for speed, and aren't part of the format.
const max_probes = 4
const max_dictionary_probes = 2
const literals_per_skip = 64

// How many bytes are compared at once.
const vector_size = 32

// Stands for `literal_count` bytes as they are, and then `length` bytes from `distance` back.
pub data Match { literal_count: u32, length: u32, distance: u32 }

// The best copy that's been found for one position. Its distance is 0 if there's none.
type Candidate { length: Int = min_length - 1, distance: Int = 0 }

// Sets `matches` to the copies to make from `start` to `end`, in the text that begins at `origin`.
//
// Copies may also read the dictionary's text, as if it came just before this one. The dictionary
// isn't changed, so one text can't affect what's found in the next, even by lengthening a chain.
pub simd fn find_matches(
  text: Chains,
  dictionary: Chains,
  origin: Size,
  start: Size,
  end: Size,
  edit matches: List<Match>,
) {
  matches.clear()
  var at = start, literal_start = start
  loop {
    next = next_set(text.candidates, at, end)
    if next + min_length > end { return }

    // The longer that nothing has matched, the more is skipped, so noise passes quickly.
    at = max(at, min(next, literal_start + literals_per_skip))
    while at < next { at += 1 + (at - literal_start) / literals_per_skip }
    if at > next { continue }

    var best = best_at(text, dictionary, origin, at, min(max_length, end - at))
    if best.distance == 0 {
      at += 1 + (at - literal_start) / literals_per_skip
      continue
    }

    // A repeat may have started in bytes that were skipped, or that found no match of their own.
    lowest = max(literal_start, origin + best.distance)
    while at > lowest and text.bytes[at - 1] == text.bytes[at - 1 - best.distance] {
      at -= 1
      best.length = min(best.length + 1, max_length)
    }

    matches.push(Match {
      literal_count: u32(at - literal_start),
      length: u32(best.length),
      distance: u32(best.distance),
    })

    at += best.length
    literal_start = at
  }
}

// Returns the first set bit from `from` on, or at least `end` if there's none before that.
inline fn next_set(bits: [u8], from: Size, end: Size) -> Int {
  var at = from
  while at < end {
    word = bits.load_le64(at >> 3) >> (at & 7)
    if word != 0 { return at + word.trailing_zeros() }
    at += 56
  }

  at
}

inline fn best_at(
  text: Chains,
  dictionary: Chains,
  origin: Size,
  at: Size,
  limit: Int,
) -> Candidate {
  var best = Candidate {}
  if (text.repeats[at >> 3] >> (at & 7)) & 1 == 1 {
    var link = text.links[at]
    for _ in 0..max_probes {
      distance = Int(u16.wrap(at) -% link)
      length = common_length(
        text.bytes,
        at - distance,
        text.bytes,
        at,
        if distance == 0 { 0 } else { limit },
      )
      best.keep_longer(length, distance)
      link = text.links[at - distance]
    }
  }

  if best.distance > 0 or not dictionary.is_searchable() { return best }

  var link = text.dictionary_links[at]
  for _ in 0..max_dictionary_probes {
    depth = Int(u16.wrap(dictionary.size) -% link)
    distance = depth + at - origin
    if distance > max_distance { break }

    source = dictionary.size - depth
    best.keep_longer(
      common_length(dictionary.bytes, source, text.bytes, at, min(limit, depth)),
      distance,
    )
    link = dictionary.links[source]
  }

  best
}

inline fn Candidate.keep_longer(edit self, length: Int, distance: Int) {
  @distance = if length > @length { distance } else { @distance }
  @length = max(length, @length)
}

inline fn common_length(earlier: [u8], source: Int, text: [u8], at: Int, limit: Int) -> Int {
  var length = same_bytes(earlier, source, text, at)
  if length == vector_size {
    while length < limit {
      more = same_bytes(earlier, source + length, text, at + length)
      length += more
      if more < vector_size { break }
    }
  }

  min(length, limit)
}

// How many bytes are the same at two places, up to `vector_size`.
inline fn same_bytes(earlier: [u8], source: Int, text: [u8], at: Int) -> Int {
  require 0 <= source <= earlier.size - vector_size, 0 <= at <= text.size - vector_size

  (~masks.bitmask_x32(k => earlier[source + k] == text[at + k])).trailing_zeros()
}
