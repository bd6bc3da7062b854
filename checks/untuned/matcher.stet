// Finds the repeats in a text with hash chains.

pub const min_length = 5
pub const max_length = 1 << 16
pub const max_distance = (1 << 16) - 1

// These trade size for speed, and aren't part of the format.
const max_hash_bits = 15
const max_probes = 4
const max_dictionary_probes = 2
const literals_per_skip = 64

// Stands for `literal_count` bytes as they are, and then `length` bytes from `distance` back.
pub data Match { literal_count: u32, length: u32, distance: u32 }

// The best copy that's been found for one position. Its distance is 0 if there's none.
type Candidate { length: Int = min_length - 1, distance: Int = 0 }

// Links each position in a text to the last one whose first `min_length` bytes had the same hash.
// All the links are made before any search, in a loop that has no branch to mispredict.
pub type Chains {
  pub readonly text: [u8],
  // The last position with each hash, modulo 2^32. An entry that's so old that it has wrapped does
  // no harm, since a copy's bytes are always compared.
  heads: List<u32>,
  // How many positions lie between each one and the one that it's linked to.
  gaps: List<u16>,
  hash_shift: Int,
}

pub simd fn Chains.new(text: [u8]) -> Chains {
  hash_bits = min(u64(text.size).bit_width() + 2, max_hash_bits)
  hash_shift = 64 - hash_bits
  out_of_reach = u32.wrap(-max_distance - 1)
  var heads = List.filled(1 << hash_bits, out_of_reach)
  var gaps = List.filled(max(text.size - min_length + 1, 0), u16(0))
  for at in 0..gaps.size {
    edit head = heads[hash(text, at) >> hash_shift]
    gaps[at] = gap_between(head, at)
    head = u32.wrap(at)
  }

  Chains { text, heads, gaps, hash_shift }
}

inline fn hash(text: [u8], at: Int) -> u64 {
  ((u64(text.load_le32(at)) << 8) | text[at + 4]) *% 0x9e37_79b9_7f4a_7c15
}

// A longer gap is cut to one that's still too far to copy from, which ends the chain.
inline fn gap_between(earlier: u32, at: Int) -> u16 {
  u16(min(u32.wrap(at - 1) -% earlier, max_distance))
}

// Returns the copies to make in `text[start..end]`.
//
// Copies may also read the dictionary's text, as if it came just before this one. The dictionary
// isn't changed, so one text can't affect what's found in the next, even by lengthening a chain.
pub simd fn Chains.find_matches(self, start: Size, end: Size, dictionary: Chains) -> List<Match> {
  var matches = List<Match>(), at = start, literal_start = start
  while at + min_length <= end {
    var best = @best_at(at, end, dictionary)
    if best.distance == 0 {
      // The longer that nothing has matched, the more is skipped, so noise passes quickly.
      at += 1 + (at - literal_start) / literals_per_skip
      continue
    }

    // A repeat may have started in bytes that were skipped, or that found no match of their own.
    while at > max(literal_start, best.distance)
        and @text[at - 1] == @text[at - 1 - best.distance] {
      at -= 1
      best.length = min(best.length + 1, max_length)
    }

    matches.push(Match {
      literal_count: u32(at - literal_start),
      length: u32(best.length),
      distance: u32(best.distance),
    })

    at += best.length
    literal_start = at
  }

  matches
}

inline fn Chains.best_at(self, at: Int, end: Int, dictionary: Chains) -> Candidate {
  ahead = @text[at..min(at + max_length, end)]
  own = @search(ahead, at, at - 1 - @gaps[at], max_probes)
  if own.distance > 0 or dictionary.gaps.is_empty() { return own }

  head = dictionary.heads[hash(ahead, 0) >> dictionary.hash_shift]
  newest = dictionary.gaps.size - 1 - gap_between(head, dictionary.gaps.size)
  dictionary.search(ahead, dictionary.text.size + at, newest, max_dictionary_probes)
}

// Follows a chain from `newest`, looking for `ahead`. Distances are counted back from `from`.
inline fn Chains.search(self, ahead: [u8], from: Int, newest: Int, probes: Int) -> Candidate {
  var best = Candidate {}, source = newest
  for _ in 0..probes {
    if from - source > max_distance { break }

    length = common_length(@text, source, ahead)
    is_longer = length > best.length
    best.distance = if is_longer { from - source } else { best.distance }
    best.length = max(length, best.length)
    source -= 1 + @gaps[source]
  }

  best
}

// Most copies are short, so the first 16 bytes are compared without a branch.
inline fn common_length(text: [u8], source: Int, ahead: [u8]) -> Int {
  if ahead.size >= 16 and source + 16 <= text.size {
    low = (text.load_le64(source) ^ ahead.load_le64(0)).trailing_zeros()
    high = (text.load_le64(source + 8) ^ ahead.load_le64(8)).trailing_zeros()
    same = (low + (high & -(low >> 6))) >> 3
    if same < 16 { return same }
  }

  text[source..].common_prefix(ahead).size
}
