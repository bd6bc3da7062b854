// The copies that are made in a short text. Nothing here is told of a batch, so what's proved to
// find these copies can't depend on the texts beside this one.

import ../chains {
  Chains, dictionary_link_of, is_candidate, is_repeat, link_of, max_dictionary_probes, max_distance,
  max_probes, min_length,
}

// How many bytes are the same at two places, up to a limit.
pub spec fn common(a: [u8], i: Int, b: [u8], j: Int, limit: Int) -> Int {
  opaque

  decreases limit
  claim 0 <= result <= max(limit, 0)
  claim result == 0 or (0 <= i <= a.size - result and 0 <= j <= b.size - result)

  if limit <= 0 or not is_same(a, i, b, j) { 0 } else { 1 + common(a, i + 1, b, j + 1, limit - 1) }
}

pub spec fn is_same(a: [u8], i: Int, b: [u8], j: Int) -> Bool {
  0 <= i < a.size and 0 <= j < b.size and a[i] == b[j]
}

pub spec fn is_common(a: [u8], i: Int, b: [u8], j: Int, limit: Int, length: Int) -> Bool {
  0 <= length <= limit
    and (length == limit or not is_same(a, i + length, b, j + length))
    and every at in i..i + length { is_same(a, at, b, at - i + j) }
}

pub proof fn about_common(a: [u8], i: Int, b: [u8], j: Int, limit: Int) {
  require limit >= 0
  decreases limit
  claim is_common(a, i, b, j, limit, common(a, i, b, j, limit))

  if limit > 0 { about_common(a, i + 1, b, j + 1, limit - 1) }
}

pub proof fn common_is(a: [u8], i: Int, b: [u8], j: Int, limit: Int, length: Int) {
  require is_common(a, i, b, j, limit, length)
  decreases limit
  claim common(a, i, b, j, limit) == length

  if length > 0 { common_is(a, i + 1, b, j + 1, limit - 1, length - 1) }
}

pub proof fn common_splits(a: [u8], i: Int, b: [u8], j: Int, first: Int, limit: Int) {
  require 0 <= first <= limit
  decreases first
  claim common(a, i, b, j, first) == min(common(a, i, b, j, limit), first)
  claim if common(a, i, b, j, first) == first {
    common(a, i, b, j, limit) == first + common(a, i + first, b, j + first, limit - first)
  }

  if first > 0 { common_splits(a, i + 1, b, j + 1, first - 1, limit - 1) }
}

// Only the bytes that are compared matter.
pub proof fn common_in_part(
  a: [u8],
  a_start: Int,
  a_part: [u8],
  i: Int,
  b: [u8],
  b_start: Int,
  b_part: [u8],
  j: Int,
  limit: Int,
) {
  require 0 <= a_start <= a.size - a_part.size, a[a_start..a_start + a_part.size] == a_part
  require 0 <= b_start <= b.size - b_part.size, b[b_start..b_start + b_part.size] == b_part
  require a_part.size == a.size or 0 <= i <= a_part.size - limit
  require 0 <= j <= b_part.size - limit
  decreases limit
  claim common(a, a_start + i, b, b_start + j, limit) == common(a_part, i, b_part, j, limit)

  if limit > 0 {
    common_in_part(a, a_start, a_part, i + 1, b, b_start, b_part, j + 1, limit - 1)
  }
}

// A copy as one number, which is larger for a longer copy, and then for a nearer one.
pub spec fn rank(length: Int, distance: Int) -> Int { 65_536 * length + 65_535 - distance }

pub spec fn length_in(rank: Int) -> Int { rank / 65_536 }

pub spec fn distance_in(rank: Int) -> Int { 65_535 - rank % 65_536 }

// Where a position's chain has got to after some links.
pub spec fn source_of(text: [u8], at: Int, links: Int) -> Int {
  claim if at >= 0 { 0 <= result <= at }
  claim if at >= 0 and links > 0 { result <= link_of(text, at) }

  if links <= 0 { at } else { link_of(text, source_of(text, at, links - 1)) }
}

pub spec fn best_in_text(text: [u8], at: Int, probes: Int) -> Int {
  claim result >= 0
  claim if 0 <= at <= min(text.size, max_distance) { length_in(result) <= text.size - at }

  if probes <= 0 { return 0 }
  source = source_of(text, at, probes)
  found = rank(common(text, source, text, at, text.size - at), at - source)
  max(best_in_text(text, at, probes - 1), found)
}

// How far back from its end a search of the dictionary has got, after some more links.
pub spec fn depth_of(dictionary: Chains, first_link: Int, links: Int) -> Int {
  claim 0 <= result <= max_distance

  if links <= 0 { return (dictionary.size - first_link).floor_mod(65_536) }
  depth = depth_of(dictionary, first_link, links - 1)
  max(depth, (dictionary.size - dictionary.links.at(dictionary.size - depth)).floor_mod(65_536))
}

// Its distance is counted from the dictionary's end.
pub spec fn best_in_dictionary(text: [u8], at: Int, dictionary: Chains, probes: Int) -> Int {
  claim result >= 0
  claim if 0 <= at <= text.size { length_in(result) <= text.size - at }
  claim result == 0 or distance_in(result) + at <= max_distance
  claim length_in(result) <= distance_in(result)

  if probes <= 0 { return 0 }
  before = best_in_dictionary(text, at, dictionary, probes - 1)
  depth = depth_of(dictionary, dictionary_link_of(text, at, dictionary), probes - 1)
  if depth + at > max_distance { return before }
  length = common(dictionary.bytes, dictionary.size - depth, text, at, text.size - at)
  max(before, rank(min(length, depth), depth))
}

// The rank of the copy that's found at a position, or 0 if there's none.
pub spec fn best_of(text: [u8], at: Int, dictionary: Chains) -> Int {
  opaque

  claim if 0 <= at <= min(text.size, max_distance) {
    result == 0 or min_length <= length_in(result) <= text.size - at
  }

  if not is_candidate(text, at, dictionary) { return 0 }
  own = if is_repeat(text, at) { best_in_text(text, at, max_probes) } else { 0 }
  if length_in(own) >= min_length { return own }
  other = best_in_dictionary(text, at, dictionary, max_dictionary_probes)
  if length_in(other) >= min_length { other - at } else { 0 }
}
