// Finds the repeats in a text by searching its hash chains.

part proofs/matcher, proofs/copies

import cpu/simd512
import ./chains {
  Chains, max_dictionary_probes, max_distance, max_probes, min_length, same_bytes, vector_size,
  bit_at, can_search_at, is_in_window, dictionary_link_of, is_candidate, is_repeat, max_batch_size,
}
import ./lookahead {
  Lookahead, Note, distance_of, is_from_dictionary, is_settled, length_of, step_of, Finding,
  best_beside_batch, best_in_batch, finding_in, is_sound, lane_size, source_in_batch,
}
import ./proofs/search {
  about_common, best_in_dictionary, best_in_text, best_of, common, common_in_part, common_is,
  common_splits, depth_of, distance_in, is_same, length_in, rank, source_of,
}

pub const max_length = 1 << 16

// This trades size for speed, and isn't part of the format.
const literals_per_skip = 64

// Stands for `literal_count` bytes as they are, and then `length` bytes from `distance` back.
pub data Match { literal_count: u32, length: u32, distance: u32 }

// How many bytes some copies and the literals before them stand for.
pub spec fn covered(matches: [Match]) -> Int {
  claim result >= 0

  matches.sum(found => Int(found.literal_count) + found.length)
}

// The best copy that's been found for one position. Its distance is 0 if there's none.
type Candidate { length: Int = min_length - 1, distance: Int = 0 }

// Goes through the blocks of some chained texts, in order.
pub type Matcher {
  ahead: Lookahead = Lookahead(),
  // The first `count` of these are the block's copies, and the rest are room for more.
  found: List<Match> = [],
  count: Size = 0,
}
  claim @count <= @found.size

pub fn Matcher.new() -> Matcher { Matcher {} }

// Whether its notes, if it has any, are about these chains.
pub spec fn Matcher.is_for(self, text: Chains, dictionary: Chains) -> Bool {
  @ahead.end == 0 or @ahead.is_sound(text, dictionary) and @ahead.has_margin()
}

// The copies to make in the block that was last searched.
pub fn Matcher.matches(self) -> [Match] { @found[..@count] }

// Searches the block from `start` to `end`, in the text that begins at `origin`.
//
// Copies may also read the dictionary's text, as if it came just before this one. The dictionary
// isn't changed, so one text can't affect what's found in the next, even by lengthening a chain.
pub simd fn Matcher.search(
  edit self,
  edit text: Chains,
  dictionary: Chains,
  origin: Size,
  start: Size,
  end: Size,
) {
  require origin <= start <= end <= text.size
  proved require text.is_valid(start, dictionary), @is_for(text, dictionary), end - start < 1 << 32
  proved require origin == 0 or is_in_batch(text, origin, end, dictionary)
  spec own = part_of(old text, origin, end)
  spec is_batch = start == origin and is_in_batch(old text, origin, end, dictionary)
  claim never panics
  claim terminates
  claim text.is_valid(end, dictionary), @is_for(text, dictionary), end <= text.linked
  claim text.bytes == old text.bytes, text.size == old text.size
  claim are_copies(@matches(), text.bytes, origin, start, dictionary.text()),
    covered(@matches()) <= end - start

  // A text in a batch gets the copies that it would get with nothing beside it.
  claim if is_batch {
    @matches() == copies_in(own, dictionary) and identical(text, old text)
  }

  simd512.enable()
  if end > text.linked {
    text.link(start, end, dictionary)
    @ahead.forget()
  }

  prove is_linked_text(text, origin, end, dictionary), text.is_valid(end, dictionary)
  @count = 0
  var at = start, literal_start = start
  loop {
    invariant start <= literal_start <= end,
      literal_start <= at <= 1 << 52,
      @is_for(text, dictionary)
    invariant reach_to(@found[..@count], text, origin, start, literal_start, dictionary)
    decreases (end - literal_start, max(end - at, 0))
    invariant if is_batch {
      @found[..@count] + copies_from(own, at - origin, literal_start - origin, dictionary)
        == copies_in(own, dictionary)
    }

    var next = next_set(text.candidates, at, end)
    proof if is_batch {
      unset_bits_are_new(text, own, origin, at, next, dictionary)
      if next + min_length > end {
        new_bytes_end_text(own, at - origin, next - origin, literal_start - origin, dictionary)
      }
    }

    if next + min_length > end { return }

    prove text.can_search(start, dictionary)
    if at == literal_start {
      if not (@ahead.start <= next < @ahead.end) { @ahead.move_to(next, text, dictionary) }

      // `follow_notes` is inline, so each call gets its own loop, with no test of whether there's a
      // dictionary. That's only for speed, and one call with an optional would find the same
      // copies.
      (next, literal_start) = if dictionary.is_searchable() {
        @follow_notes(
          next,
          literal_start,
          origin,
          end,
          proof_only(start),
          proof_only(text),
          proof_only(dictionary),
        )
      } else {
        @follow_notes(
          next,
          literal_start,
          none,
          end,
          proof_only(start),
          proof_only(text),
          proof_only(dictionary),
        )
      }

      at = literal_start
      spec noted = next
      next = next_set(text.candidates, next, end)
      proof if is_batch {
        unset_bits_are_new(text, own, origin, noted, next, dictionary)
        prove are_new(own, at - origin, next - origin, dictionary)
        if next + min_length > end {
          new_bytes_end_text(own, at - origin, next - origin, literal_start - origin, dictionary)
        }
      }

      if next + min_length > end { return }
    }

    prove start <= literal_start <= at <= next,
      @is_for(text, dictionary),
      bit_at(text.candidates, next)
    prove reach_to(@found[..@count], text, origin, start, literal_start, dictionary)
    prove if is_batch { are_new(own, at - origin, next - origin, dictionary) }
    prove if is_batch {
      @found[..@count] + copies_from(own, at - origin, literal_start - origin, dictionary)
        == copies_in(own, dictionary)
    }

    at = skip_to(
      next,
      at,
      literal_start,
      proof_only(own),
      proof_only(origin),
      proof_only(dictionary),
    )
    if at > next { continue }

    var best = best_at(text, dictionary, origin, at, end)
    proof unfold copies_from(own, at - origin, literal_start - origin, dictionary)
    prove if is_batch { best.is_rank(best_of(own, at - origin, dictionary)) }
    if best.distance == 0 {
      at += 1 + (at - literal_start) / literals_per_skip
      continue
    }

    // A repeat may have started in bytes that were skipped, or that found no match of their own.
    lowest = max(literal_start, origin + best.distance)
    spec first = best
    while at > lowest and text.bytes[at - 1] == text.bytes[at - 1 - best.distance] {
      invariant best.distance == first.distance, literal_start <= at <= end - best.length
      invariant is_copy(text.bytes, origin, dictionary.text(), at, best.length, best.distance)
      invariant if is_batch {
        literal_start <= at <= next and at + best.length == next + first.length
      }

      invariant if is_batch {
        copy_start(own, at - origin, literal_start - origin, best.distance)
          == copy_start(own, next - origin, literal_start - origin, best.distance)
      }

      proof copy_stretches_back(
        text.bytes,
        origin,
        dictionary.text(),
        at,
        best.length,
        best.distance,
      )
      at -= 1
      best.length = min(best.length + 1, max_length)
    }

    prove if is_batch {
      at - origin == copy_start(own, next - origin, literal_start - origin, best.distance)
    }

    @make_room()
    @found[@count] = Match {
      literal_count: u32(at - literal_start),
      length: u32(best.length),
      distance: u32(best.distance),
    }

    prove if is_batch {
      copies_from(own, next - origin, literal_start - origin, dictionary)
        == [@found[@count]]
          + copies_from(own, at + best.length - origin, at + best.length - origin, dictionary)
    }

    proof one_more_copy(
      @found[..@count],
      @found[@count],
      text,
      origin,
      start,
      literal_start,
      dictionary,
    )
    prove @found[..@count + 1] == @found[..@count] + [@found[@count]]
    @count += 1
    at += best.length
    literal_start = at
  }
}

// Goes on to `next`, or steps over it. The longer that nothing has matched, the more is skipped, so
// noise passes quickly.
inline fn skip_to(
  next: Int,
  from: Int,
  literal_start: Int,
  text: ProofOnly<List<u8>>,
  origin: ProofOnly<Int>,
  dictionary: ProofOnly<Chains>,
) -> Int {
  spec is_new = origin <= literal_start <= from <= next
    and are_new(text, from - origin, next - origin, dictionary)
  proved require 0 <= literal_start <= from <= next <= 1 << 48
  claim never panics
  claim terminates
  claim next <= result <= 1 << 49
  claim if is_new {
    copies_from(text, result - origin, literal_start - origin, dictionary)
      == copies_from(text, from - origin, literal_start - origin, dictionary)
  }

  var at = max(from, min(next, literal_start + literals_per_skip))
  proof if is_new and at > from {
    new_bytes_are_passed(text, from - origin, at - origin, literal_start - origin, dictionary)
  }

  while at < next {
    invariant from <= at <= 1 << 49

    at += 1 + (at - literal_start) / literals_per_skip
  }

  at
}

// Makes room for at least one more copy.
inline fn Matcher.make_room(edit self) {
  claim @count < @found.size
  claim @count == old @count,
    @found[..@count] == (old @found)[..@count],
    identical(@ahead, old @ahead)

  if @count >= @found.size {
    @found.grow_by(max(@count, 64), Match { literal_count: 0, length: 0, distance: 0 })
  }
}

// Takes copies from the notes for as long as they give just what a search would. Returns where it
// stopped, and where the last copy ended. `origin` is none if there's no dictionary.
inline fn Matcher.follow_notes(
  edit self,
  from: Size,
  first_literal: Size,
  origin: Size?,
  end: Size,
  block_start: ProofOnly<Size>,
  text: ProofOnly<Chains>,
  dictionary: ProofOnly<Chains>,
) -> (Int, Int) {
  spec start = origin else 0
  proved require (origin is not none) == (dictionary.size >= min_length),
    is_linked_text(text, start, end, dictionary)
  proved require start <= block_start <= first_literal <= from <= end,
    text.can_search(block_start, dictionary)
  proved require @ahead.start <= from < @ahead.end, @is_for(text, dictionary)
  proved require reach_to(@found[..@count], text, start, block_start, first_literal, dictionary)
  spec own = part_of(text, start, end)
  spec is_batch = is_in_batch(text, start, end, dictionary)
    and bit_at(text.candidates, from)
    and are_new(own, first_literal - start, from - start, dictionary)
  spec all = (old @found)[..old @count]
    + copies_from(own, first_literal - start, first_literal - start, dictionary)
  claim identical(@ahead, old @ahead)
  claim never panics
  claim terminates
  claim first_literal <= result.1 <= end, max(result.1, from) <= result.0 <= 1 << 50
  claim reach_to(@found[..@count], text, start, block_start, result.1, dictionary)
  claim if is_batch { are_new(own, result.1 - start, result.0 - start, dictionary) }
  claim if is_batch {
    @found[..@count] + copies_from(own, result.1 - start, result.1 - start, dictionary) == all
  }

  @make_room()
  notes = @ahead.notes[..]
  base = @ahead.start
  var at = from - base, literal_start = first_literal - base, count = @count
  edit found = @found[..]
  while count < found.size {
    spec offset = base - start

    decreases notes.size - at
    invariant if is_batch {
      are_new(own, offset + literal_start, offset + at, dictionary)
    }

    note = notes[at]
    literal_count = at - literal_start
    if not is_settled(note) or not (0 <= literal_count <= literals_per_skip) { break }

    length = length_of(note)
    copy_end = at + length
    if copy_end > end - base { break }

    var distance = distance_of(note)
    if origin is some(first) {
      distance += (at - (first - base)) & -Int(is_from_dictionary(note))
      if not (0 <= distance <= max_distance) { break }
    }

    proof {
      spec finding = Finding {
        length,
        distance: distance_of(note),
        step: step_of(note),
        is_from_dictionary: is_from_dictionary(note),
      }

      prove finding_in(note) == finding
      prove is_sound(finding, text, base + at, dictionary)

      prove distance == finding.distance + if finding.is_from_dictionary { offset + at } else { 0 }
      note_is_copy(text, start, end, base + at, finding, dictionary)
      if is_batch {
        note_is_search(text, own, start, offset + at, offset + literal_start, finding, dictionary)
      }
    }

    found[count] = Match {
      literal_count: u32(literal_count),
      length: u32(length),
      distance: u32(distance),
    }

    count += Int(length > 0)
    literal_start = if length > 0 { copy_end } else { literal_start }
    at += step_of(note)
  }

  @count = count
  (base + at, base + literal_start)
}

// Returns the first set bit from `from` on, or at least `end` if there's none before that.
inline fn next_set(bits: [u8], from: Size, end: Size) -> Int {
  proved require end / 8 + 8 <= bits.size
  claim never panics
  claim terminates
  claim from <= result <= max(from, end + 64), result >= end or bit_at(bits, result)
  claim every at in from..min(result, end) { not bit_at(bits, at) }

  var at = from
  while at < end {
    word = bits.load_le64(at >> 3) >> (at & 7)
    proof lookahead.word_has_bits(bits, at)
    if word != 0 { return at + word.trailing_zeros() }
    at += 56
  }

  at
}

inline fn best_at(
  text: Chains,
  dictionary: Chains,
  origin: Size,
  at: Size,
  end: Size,
) -> Candidate {
  proved require can_search(text, origin, at, end, dictionary)
  spec own = part_of(text, origin, end)
  spec is_batch = is_in_batch(text, origin, end, dictionary) and bit_at(text.candidates, at)
  claim never panics
  claim terminates
  claim result.is_none_or_copy(text, origin, at, end - at, dictionary)
  claim if is_batch { result.is_rank(best_of(own, at - origin, dictionary)) }

  prove if at >> 3 < text.repeats.size {
    bit_at(text.repeats, at) == ((text.repeats[at >> 3] >> (at & 7)) & 1 == 1)
  }

  var best = Candidate {}
  if (text.repeats[at >> 3] >> (at & 7)) & 1 == 1 {
    best = search_text(text, proof_only(dictionary), proof_only(origin), at, end)
  }

  if best.distance > 0 or not dictionary.is_searchable() { return best }

  search_dictionary(text, dictionary, origin, at, end)
}

inline fn search_text(
  text: Chains,
  dictionary: ProofOnly<Chains>,
  origin: ProofOnly<Int>,
  at: Size,
  end: Size,
) -> Candidate {
  proved require can_search(text, origin, at, end, dictionary)
  spec own = part_of(text, origin, end)
  spec is_batch = is_in_batch(text, origin, end, dictionary) and is_repeat(own, at - origin)
  claim never panics
  claim terminates
  claim result.is_none_or_copy(text, origin, at, end - at, dictionary)
  claim if is_batch { result.is_rank(best_in_text(own, at - origin, max_probes)) }

  bytes = text.bytes[..]
  limit = min(max_length, end - at)
  var source = at, distances = [0; max_probes], lengths = [0; max_probes]
  for probe in 0..max_probes {
    invariant source == source_in_batch(text, at, probe)
    invariant every i in 0..probe {
      distances[i] == at - source_in_batch(text, at, i + 1)
        and lengths[i] == common(bytes, at - distances[i], bytes, at, vector_size)
    }

    distances[probe] = text.links.distance(source, at)
    source = at - distances[probe]
    lengths[probe] = same_bytes(bytes, source, bytes, at)
  }

  var best = Candidate {}
  for probe in 0..max_probes {
    // Wherever the chain leads, only a real copy is kept.
    invariant best.is_none_or_copy(text, origin, at, limit, dictionary)
    invariant if is_batch { best.is_rank(best_in_text(own, at - origin, probe)) }
    invariant if is_batch {
      best.distance <= at - origin - source_of(own, at - origin, probe)
    }

    distance = distances[probe]
    proof source_is_in_text(text, origin, end, at, probe + 1, dictionary)
    proof common_is(bytes, at, bytes, at, vector_size, vector_size)
    spec whole = common(own, at - origin - distance, own, at - origin, limit)
    proof if is_batch {
      chain_stays_in_text(text, own, origin, at - origin, probe + 1, dictionary)
      chains.repeat_has_link(own, at - origin)
      comparison_stays_in_text(
        bytes,
        origin,
        own,
        at - origin - distance,
        bytes,
        origin,
        own,
        at - origin,
        vector_size,
      )
      common_in_part(
        bytes,
        origin,
        own,
        at - origin - distance,
        bytes,
        origin,
        own,
        at - origin,
        limit,
      )
    }

    var length = lengths[probe]
    if length == vector_size {
      // A longer copy has to get past the end of the best one so far.
      last = at + best.length - 3
      is_worth_measuring =
        distance > 0 and bytes.load_le32(last - distance) == bytes.load_le32(last)
      proof if is_batch and whole > best.length {
        about_common(bytes, at - distance, bytes, at, limit)
      }

      length = if is_worth_measuring {
        common_length(bytes, at - distance, bytes, at, limit)
      } else {
        0
      }
    }

    // A copy that wasn't measured couldn't have beaten the best one.
    prove if is_batch {
      max(min(length, limit), best.length) == max(whole, best.length)
    }

    best.keep_longer(min(length, limit), distance)
  }

  best
}

inline fn search_dictionary(
  text: Chains,
  dictionary: Chains,
  origin: Size,
  at: Size,
  end: Size,
) -> Candidate {
  proved require can_search(text, origin, at, end, dictionary), dictionary.size >= min_length
  spec own = part_of(text, origin, end)
  spec link = dictionary_link_of(own, at - origin, dictionary)
  spec is_batch =
    is_in_batch(text, origin, end, dictionary) and text.dictionary_links.at(at) == link
  spec in_all = best_in_dictionary(own, at - origin, dictionary, max_dictionary_probes)
  claim never panics
  claim terminates
  claim result.is_none_or_copy(text, origin, at, end - at, dictionary)
  claim if is_batch {
    result.is_rank(if length_in(in_all) < min_length { 0 } else { in_all - (at - origin) })
  }

  limit = min(max_length, end - at)
  var best = Candidate {}, depth = text.dictionary_links.distance(at, dictionary.size)
  for probe in 0..max_dictionary_probes {
    spec so_far = best_in_dictionary(own, at - origin, dictionary, probe)

    invariant 0 <= depth <= min(dictionary.size, max_distance),
      best.is_none_or_copy(text, origin, at, limit, dictionary)
    invariant if is_batch {
      depth == depth_of(dictionary, link, probe) and best.distance <= depth + at - origin
    }

    invariant if is_batch {
      best.is_rank(if length_in(so_far) < min_length { 0 } else { so_far - (at - origin) })
    }

    distance = depth + at - origin
    if distance > max_distance { break }

    source = dictionary.size - depth
    length = common_length(dictionary.bytes, source, text.bytes, at, min(limit, depth))
    proof if is_batch {
      comparison_stays_in_text(
        dictionary.bytes,
        0,
        dictionary.bytes,
        source,
        text.bytes,
        origin,
        own,
        at - origin,
        min(limit, depth),
      )
    }

    proof if length >= min_length {
      quote_is_copy(text.bytes, origin, dictionary, at, length, depth, min(limit, depth))
    }

    best.keep_longer(length, distance)

    // Only a link that has wrapped leads nearer, and there's no copy there.
    depth = max(depth, dictionary.links.distance(source, dictionary.size))
  }

  best
}

inline fn Candidate.keep_longer(edit self, length: Int, distance: Int) {
  @distance = if length > @length { distance } else { @distance }
  @length = max(length, @length)
}

pub inline fn common_length(earlier: [u8], source: Int, text: [u8], at: Int, limit: Int) -> Int {
  proved require limit >= 0,
    0 <= source <= earlier.size - limit - vector_size,
    0 <= at <= text.size - limit - vector_size
  claim never panics
  claim terminates
  claim result == common(earlier, source, text, at, limit)

  // Comparing may go a little past the limit.
  spec far = limit + 2 * vector_size
  spec whole = common(earlier, source, text, at, far)
  var length = same_bytes(earlier, source, text, at)
  proof common_splits(earlier, source, text, at, vector_size, far)
  if length == vector_size {
    while length < limit {
      invariant 0 <= length <= whole

      more = same_bytes(earlier, source + length, text, at + length)
      proof {
        common_splits(earlier, source, text, at, length, far)
        common_splits(earlier, source + length, text, at + length, vector_size, far - length)
      }

      length += more
      if more < vector_size { break }
    }
  }

  proof common_splits(earlier, source, text, at, limit, far)
  min(length, limit)
}
