// Finds the repeats in a text by searching its hash chains.

import cpu/simd512
import ./chains {
  Chains, max_dictionary_probes, max_distance, max_probes, min_length, same_bytes, vector_size,
}
import ./lookahead {
  Lookahead, Note, distance_of, is_from_dictionary, is_settled, length_of, step_of,
}

pub const max_length = 1 << 16

// This trades size for speed, and isn't part of the format.
const literals_per_skip = 64

// Stands for `literal_count` bytes as they are, and then `length` bytes from `distance` back.
pub data Match { literal_count: u32, length: u32, distance: u32 }

// The best copy that's been found for one position. Its distance is 0 if there's none.
type Candidate { length: Int = min_length - 1, distance: Int = 0 }

// Goes through the blocks of some chained texts, in order.
pub type Matcher {
  ahead: Lookahead = Lookahead(),
  // The first `count` of these are the block's copies, and the rest are room for more.
  found: List<Match> = [],
  count: Size = 0,
}

pub fn Matcher.new() -> Matcher { Matcher {} }

// The copies to make in the block that was last searched.
pub fn Matcher.matches(self) -> [Match] { @found[..@count] }

// Searches the block from `start` to `end`, in the text that begins at `origin`.
//
// Copies may also read the dictionary's text, as if it came just before this one. The dictionary
// isn't changed, so one text can't affect what's found in the next, even by lengthening a chain.
pub simd fn Matcher.search(
  edit self,
  edit text: Chains,
  dictionary: Chains,
  origin: Size,
  start: Size,
  end: Size,
) {
  require origin <= start <= end <= text.size

  simd512.enable()
  if end > text.linked {
    text.link(start, end, dictionary)
    @ahead.forget()
  }

  @count = 0
  var at = start, literal_start = start
  loop {
    var next = next_set(text.candidates, at, end)
    if next + min_length > end { return }

    if at == literal_start {
      if next >= @ahead.end { @ahead.move_to(next, text, dictionary) }
      (next, literal_start) = if dictionary.is_searchable() {
        @follow_notes(next, literal_start, origin, end)
      } else {
        @follow_notes(next, literal_start, none, end)
      }

      at = literal_start
      next = next_set(text.candidates, next, end)
      if next + min_length > end { return }
    }

    // The longer that nothing has matched, the more is skipped, so noise passes quickly.
    at = max(at, min(next, literal_start + literals_per_skip))
    while at < next { at += 1 + (at - literal_start) / literals_per_skip }
    if at > next { continue }

    var best = best_at(text, dictionary, origin, at, min(max_length, end - at))
    if best.distance == 0 {
      at += 1 + (at - literal_start) / literals_per_skip
      continue
    }

    // A repeat may have started in bytes that were skipped, or that found no match of their own.
    lowest = max(literal_start, origin + best.distance)
    while at > lowest and text.bytes[at - 1] == text.bytes[at - 1 - best.distance] {
      at -= 1
      best.length = min(best.length + 1, max_length)
    }

    @make_room(1)
    @found[@count] = Match {
      literal_count: u32(at - literal_start),
      length: u32(best.length),
      distance: u32(best.distance),
    }

    @count += 1
    at += best.length
    literal_start = at
  }
}

inline fn Matcher.make_room(edit self, more: Int) {
  if @count + more > @found.size {
    @found.grow_by(max(@count, 64), Match { literal_count: 0, length: 0, distance: 0 })
  }
}

// Takes copies from the notes for as long as they give just what a search would. Returns where it
// stopped, and where the last copy ended. `origin` is none if there's no dictionary.
inline fn Matcher.follow_notes(
  edit self,
  from: Size,
  first_literal: Size,
  origin: Size?,
  end: Size,
) -> (Int, Int) {
  @make_room(1)
  notes = @ahead.notes[..]
  base = @ahead.start
  var at = from - base, literal_start = first_literal - base, count = @count
  edit found = @found[..]
  while count < found.size {
    note = notes[at]
    literal_count = at - literal_start
    if not is_settled(note) or not (0 <= literal_count <= literals_per_skip) { break }

    length = length_of(note)
    copy_end = at + length
    if copy_end > end - base { break }

    var distance = distance_of(note)
    if origin is some(first) {
      distance += (at - (first - base)) & -Int(is_from_dictionary(note))
      if not (0 <= distance <= max_distance) { break }
    }

    found[count] = Match {
      literal_count: u32(literal_count),
      length: u32(length),
      distance: u32(distance),
    }

    count += Int(length > 0)
    literal_start = if length > 0 { copy_end } else { literal_start }
    at += step_of(note)
  }

  @count = count
  (base + at, base + literal_start)
}

// Returns the first set bit from `from` on, or at least `end` if there's none before that.
inline fn next_set(bits: [u8], from: Size, end: Size) -> Int {
  var at = from
  while at < end {
    word = bits.load_le64(at >> 3) >> (at & 7)
    if word != 0 { return at + word.trailing_zeros() }
    at += 56
  }

  at
}

inline fn best_at(
  text: Chains,
  dictionary: Chains,
  origin: Size,
  at: Size,
  limit: Int,
) -> Candidate {
  var best = Candidate {}
  if (text.repeats[at >> 3] >> (at & 7)) & 1 == 1 {
    bytes = text.bytes[..]
    var source = at, distances = [0; max_probes], lengths = [0; max_probes]
    for probe in 0..max_probes {
      distances[probe] = text.links.distance(source, at)
      source = at - distances[probe]
      lengths[probe] = same_bytes(bytes, source, bytes, at)
    }

    for probe in 0..max_probes {
      distance = distances[probe]
      var length = lengths[probe]
      if length == vector_size {
        // A longer copy has to get past the end of the best one so far.
        last = at + best.length - 3
        is_worth_measuring =
          distance > 0 and bytes.load_le32(last - distance) == bytes.load_le32(last)
        length = if is_worth_measuring {
          common_length(bytes, at - distance, bytes, at, limit)
        } else {
          0
        }
      }

      best.keep_longer(min(length, limit), distance)
    }
  }

  if best.distance > 0 or not dictionary.is_searchable() { return best }

  var depth = text.dictionary_links.distance(at, dictionary.size)
  for _ in 0..max_dictionary_probes {
    distance = depth + at - origin
    if distance > max_distance { break }

    source = dictionary.size - depth
    length = common_length(dictionary.bytes, source, text.bytes, at, min(limit, depth))
    best.keep_longer(length, distance)

    // Only a link that has wrapped leads nearer, and there's no copy there.
    depth = max(depth, dictionary.links.distance(source, dictionary.size))
  }

  best
}

inline fn Candidate.keep_longer(edit self, length: Int, distance: Int) {
  @distance = if length > @length { distance } else { @distance }
  @length = max(length, @length)
}

inline fn common_length(earlier: [u8], source: Int, text: [u8], at: Int, limit: Int) -> Int {
  var length = same_bytes(earlier, source, text, at)
  if length == vector_size {
    while length < limit {
      more = same_bytes(earlier, source + length, text, at + length)
      length += more
      if more < vector_size { break }
    }
  }

  min(length, limit)
}
