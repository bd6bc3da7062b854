// What a copy may read, and why each one that's found reads just that. This holds for texts of any
// size.

part of matcher

// Whether a copy is one that FORMAT.md allows, and gives the right bytes. It can read only the text
// that begins at `origin`, and before that the dictionary.
pub spec fn is_copy(
  bytes: [u8],
  origin: Int,
  dictionary: [u8],
  at: Int,
  length: Int,
  distance: Int,
) -> Bool {
  opaque

  claim if result { is_in_range(length, distance) }

  is_in_range(length, distance) and origin <= at and every to in at..at + length {
    from = to - distance
    if from >= origin {
      is_same(bytes, from, bytes, to)
    } else {
      is_same(dictionary, dictionary.size + from - origin, bytes, to)
    }
  }
}

pub spec fn is_in_range(length: Int, distance: Int) -> Bool {
  min_length <= length <= max_length and 1 <= distance <= max_distance
}

// The same, for each copy in the block that begins at `start`.
pub spec fn are_copies(
  matches: [Match],
  bytes: [u8],
  origin: Int,
  start: Int,
  dictionary: [u8],
) -> Bool {
  claim if result {
    every found in matches { is_in_range(found.length, found.distance) }
  }

  last = matches.last() else return true
  before = matches[..matches.size - 1]
  at = start + covered(before) + last.literal_count
  are_copies(before, bytes, origin, start, dictionary)
    and is_copy(bytes, origin, dictionary, at, last.length, last.distance)
}

// Whether a text is either alone in its chains or part of a batch, and is linked up to `end`.
spec fn is_linked_text(text: Chains, origin: Int, end: Int, dictionary: Chains) -> Bool {
  0 <= origin <= end <= min(text.size, text.linked)
    and (origin == 0 or is_in_batch(text, origin, end, dictionary))
}

spec fn can_search(text: Chains, origin: Int, at: Int, end: Int, dictionary: Chains) -> Bool {
  is_linked_text(text, origin, end, dictionary)
    and text.can_search(at, dictionary)
    and origin <= at <= end - min_length
}

// Whether some copies are those of a block from `start` up to `literal_start`.
spec fn reach_to(
  matches: [Match],
  text: Chains,
  origin: Int,
  start: Int,
  literal_start: Int,
  dictionary: Chains,
) -> Bool {
  start + covered(matches) == literal_start
    and are_copies(matches, text.bytes, origin, start, dictionary.text())
}

proof fn one_more_copy(
  matches: [Match],
  found: Match,
  text: Chains,
  origin: Int,
  start: Int,
  literal_start: Int,
  dictionary: Chains,
) {
  spec at = literal_start + found.literal_count

  require reach_to(matches, text, origin, start, literal_start, dictionary)
  require is_copy(text.bytes, origin, dictionary.text(), at, found.length, found.distance)

  claim reach_to(matches + [found], text, origin, start, at + found.length, dictionary)
}

spec fn Candidate.is_none_or_copy(
  self,
  text: Chains,
  origin: Int,
  at: Int,
  limit: Int,
  dictionary: Chains,
) -> Bool {
  @length == min_length - 1 and @distance == 0
    or @length <= limit and is_copy(text.bytes, origin, dictionary.text(), at, @length, @distance)
}

proof fn source_is_in_text(
  text: Chains,
  origin: Int,
  end: Int,
  at: Int,
  links: Int,
  dictionary: Chains,
) {
  require is_linked_text(text, origin, end, dictionary),
    can_search_at(text, at),
    origin <= at <= end - min_length
  claim source_in_batch(text, at, links) >= origin,
    is_in_window(text, source_in_batch(text, at, links))
}

proof fn repeat_is_copy(
  bytes: [u8],
  origin: Int,
  dictionary: [u8],
  at: Int,
  length: Int,
  distance: Int,
  limit: Int,
) {
  require is_in_range(length, distance), origin <= at - distance
  require length <= common(bytes, at - distance, bytes, at, limit)
  claim is_copy(bytes, origin, dictionary, at, length, distance)

  about_common(bytes, at - distance, bytes, at, limit)
}

proof fn quote_is_copy(
  bytes: [u8],
  origin: Int,
  dictionary: Chains,
  at: Int,
  length: Int,
  depth: Int,
  limit: Int,
) {
  spec distance = depth + at - origin
  spec source = dictionary.size - depth

  require is_in_range(length, distance),
    origin <= at,
    length <= depth,
    dictionary.size <= dictionary.bytes.size
  require length <= common(dictionary.bytes, source, bytes, at, limit)

  claim is_copy(bytes, origin, dictionary.text(), at, length, distance)

  about_common(dictionary.bytes, source, bytes, at, limit)
}

proof fn copy_stretches_back(
  bytes: [u8],
  origin: Int,
  dictionary: [u8],
  at: Int,
  length: Int,
  distance: Int,
) {
  require is_copy(bytes, origin, dictionary, at, length, distance), at > origin + distance
  require is_same(bytes, at - 1 - distance, bytes, at - 1)
  claim is_copy(bytes, origin, dictionary, at - 1, min(length + 1, max_length), distance)
}

proof fn best_in_batch_is_copy(
  text: Chains,
  origin: Int,
  end: Int,
  at: Int,
  probes: Int,
  longest: Int,
  dictionary: Chains,
) {
  spec best = best_in_batch(text, at, probes, longest)

  require is_linked_text(text, origin, end, dictionary),
    can_search_at(text, at),
    origin <= at <= end - min_length
  require min_length <= length_in(best) < longest <= vector_size

  claim is_copy(text.bytes, origin, dictionary.text(), at, length_in(best), distance_in(best))

  spec source = source_in_batch(text, at, probes)
  if best == best_in_batch(text, at, probes - 1, longest) {
    best_in_batch_is_copy(text, origin, end, at, probes - 1, longest, dictionary)
  } else {
    source_is_in_text(text, origin, end, at, probes, dictionary)
    repeat_is_copy(text.bytes, origin, dictionary.text(), at, length_in(best), at - source, longest)
  }
}

proof fn best_beside_batch_is_copy(
  text: Chains,
  origin: Int,
  at: Int,
  probes: Int,
  dictionary: Chains,
) {
  spec best = best_beside_batch(text, at, dictionary, probes)
  spec distance = distance_in(best) + at - origin

  require origin <= at,
    length_in(best) >= min_length,
    distance <= max_distance,
    dictionary.size <= dictionary.bytes.size

  claim is_copy(text.bytes, origin, dictionary.text(), at, length_in(best), distance)

  if best == best_beside_batch(text, at, dictionary, probes - 1) {
    best_beside_batch_is_copy(text, origin, at, probes - 1, dictionary)
  } else {
    quote_is_copy(text.bytes, origin, dictionary, at, length_in(best), distance_in(best), lane_size)
  }
}

proof fn note_is_copy(
  text: Chains,
  origin: Int,
  end: Int,
  at: Int,
  found: Finding,
  dictionary: Chains,
) {
  spec distance = found.distance + if found.is_from_dictionary { at - origin } else { 0 }

  require is_linked_text(text, origin, end, dictionary), text.can_search(at, dictionary)
  require is_sound(found, text, at, dictionary),
    origin <= at <= end - found.length,
    distance <= max_distance

  claim found.step >= max(found.length, 1),
    dictionary.size >= min_length or not found.is_from_dictionary
  claim found.length == 0
    or is_copy(text.bytes, origin, dictionary.text(), at, found.length, distance)

  if found.length > 0 and found.is_from_dictionary {
    best_beside_batch_is_copy(text, origin, at, max_dictionary_probes, dictionary)
  } else if found.length > 0 {
    best_in_batch_is_copy(
      text,
      origin,
      end,
      at,
      max_probes,
      compared_for(found, text, at),
      dictionary,
    )
  }
}

// How many bytes were compared for a note.
spec fn compared_for(found: Finding, text: Chains, at: Int) -> Int {
  in_lane = best_in_batch(text, at, max_probes, lane_size)
  if lookahead.tells_of(found, in_lane, lane_size, at, text.candidates) {
    lane_size
  } else {
    vector_size
  }
}
