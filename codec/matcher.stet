// Finds the repeats in a text with hash chains.

pub const min_length = 4
pub const max_length = 1 << 16
pub const max_distance = 1 << 18

// These trade size for speed, and aren't part of the format.
const max_hash_bits = 15
const max_probes = 16
const long_enough = 128

// Stands for `literal_count` bytes as they are, and then `length` bytes from `distance` back.
pub data Match { literal_count: u32, length: u32, distance: u32 }

// The best copy that's been found for one position. Its length is 0 if none is worth making.
type Candidate { length: Int = 0, distance: Int = 0, saving: Int = 0 }

// Links each position in a text to the last one whose first four bytes had the same hash.
//
// Positions are kept modulo 2^32, so a text can have any size. An entry that's so old that it has
// wrapped does no harm, since a copy's bytes are always compared.
pub type Chains {
  pub readonly text: [u8],
  heads: List<u32>,
  links: List<u32>,  // A ring, whose size is a power of two.
  hash_shift: Int,
  indexed: Int = 0,  // No position from here on is in a chain yet.
}

pub fn Chains.new(text: [u8]) -> Chains {
  size_bits = u64(text.size).bit_width()
  hash_bits = min(size_bits + 1, max_hash_bits)
  out_of_reach = u32.wrap(-max_distance - 1)
  Chains {
    text,
    heads: List.filled(1 << hash_bits, out_of_reach),
    links: List.filled(min(1 << size_bits, max_distance), u32(0)),
    hash_shift: 32 - hash_bits,
  }
}

// Returns the copies to make in `text[start..end]`. Call it on each block of the text in order.
//
// Copies may also read the dictionary's text, as if it came just before this one. The dictionary
// isn't changed, so one text can't affect what's found in the next, even by lengthening a chain.
pub fn Chains.find_matches(edit self, start: Size, end: Size, dictionary: Chains) -> List<Match> {
  var matches = List<Match>(), at = start, literal_start = start
  while at + min_length <= end {
    var best = @best_at(at, end, dictionary)
    if best.length == 0 {
      at += 1
      continue
    }

    // One more literal is worth it if a better copy starts just after it.
    while best.length < long_enough and at + 1 + min_length <= end {
      later = @best_at(at + 1, end, dictionary)
      if later.saving <= best.saving { break }
      best = later
      at += 1
    }

    matches.push(Match {
      literal_count: u32(at - literal_start),
      length: u32(best.length),
      distance: u32(best.distance),
    })

    at += best.length
    literal_start = at
  }

  matches
}

// Links the rest of the text, so that all of it can serve as a dictionary.
pub fn Chains.finish(edit self) { @index_before(max(@text.size - min_length + 1, 0)) }

inline fn Chains.best_at(edit self, at: Int, end: Int, dictionary: Chains) -> Candidate {
  @index_before(at)
  ahead = @text[at..min(at + max_length, end)]
  var best = Candidate {}
  @search(ahead, at, edit best)
  if dictionary.indexed > 0 and best.length < ahead.size {
    dictionary.search(ahead, dictionary.text.size + at, edit best)
  }

  best
}

inline fn Chains.index_before(edit self, end: Int) {
  for at in @indexed..end {
    edit head = @heads[bucket(@text.load_le32(at), @hash_shift)]
    @links[at & (@links.size - 1)] = head
    head = u32.wrap(at)
  }

  @indexed = end
}

// Improves `best` with any copy of the start of `ahead`. Distances are counted back from `from`.
inline fn Chains.search(self, ahead: [u8], from: Int, edit best: Candidate) {
  reach = min(from, max_distance)
  var entry = @heads[bucket(ahead.load_le32(0), @hash_shift)]
  for _ in 0..max_probes {
    distance = Int(u32.wrap(from) -% entry)
    if distance > reach { return }
    source = from - distance
    if source >= @indexed { return }

    // A longer copy has to agree on the byte after the best one, so that rules out most.
    probe = max(best.length - 3, 0)
    if @text.le32(source + probe) == ahead.load_le32(probe) {
      length = @text[source..].common_prefix(ahead).size
      saving = saving_of(length, distance)
      if saving > best.saving {
        best = Candidate { length, distance, saving }
        if length >= long_enough or length == ahead.size { return }
      }
    }

    entry = @links[source & (@links.size - 1)]
  }
}

fn bucket(four_bytes: u32, shift: Int) -> u32 { (four_bytes *% 0x9e37_79b1) >> shift }

// Estimates the bits that a copy saves over literals.
fn saving_of(length: Int, distance: Int) -> Int {
  if length < min_length { 0 } else { 5 * length - u64(distance).bit_width() - 7 }
}
