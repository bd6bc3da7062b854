// The copies in a short text, and why a search of its batch finds just those.

part of matcher

pub spec fn copies_in(text: [u8], dictionary: Chains) -> [Match] {
  copies_from(text, 0, 0, dictionary)
}

// The copies from `at` on, when the last one ended at `literal_start`.
spec fn copies_from(text: [u8], at: Int, literal_start: Int, dictionary: Chains) -> [Match] {
  opaque

  decreases text.size - at

  if not (0 <= literal_start <= at <= text.size - min_length) or text.size > max_batch_size {
    return []
  }

  best = best_of(text, at, dictionary)
  if best == 0 {
    return copies_from(
      text,
      at + 1 + (at - literal_start) / literals_per_skip,
      literal_start,
      dictionary,
    )
  }

  start = copy_start(text, at, literal_start, distance_in(best))
  end = at + length_in(best)
  [match_of(start - literal_start, end - start, distance_in(best))]
    + copies_from(text, end, end, dictionary)
}

spec fn match_of(literal_count: Int, length: Int, distance: Int) -> Match {
  Match {
    literal_count: u32.wrap(literal_count),
    length: u32.wrap(length),
    distance: u32.wrap(distance),
  }
}

// Where a copy starts, once it's been stretched back over the literals that it also repeats.
spec fn copy_start(text: [u8], at: Int, literal_start: Int, distance: Int) -> Int {
  decreases at - literal_start
  claim min(literal_start, at) <= result <= at

  if at <= literal_start or not is_same(text, at - 1, text, at - 1 - distance) { return at }
  copy_start(text, at - 1, literal_start, distance)
}

// The part of a batch that's being searched, and what's known of it.
pub spec fn is_in_batch(batch: Chains, origin: Int, end: Int, dictionary: Chains) -> Bool {
  0 <= origin <= end <= batch.size <= min(batch.bytes.size, batch.linked)
    and batch.size <= max_batch_size
    and dictionary.size >= min_length
    and batch.holds(batch.bytes[origin..end], origin, dictionary)
}

spec fn part_of(batch: Chains, origin: Int, end: Int) -> [u8] {
  if 0 <= origin <= end <= batch.bytes.size { batch.bytes[origin..end] } else { [] }
}

// Whether no copy starts at any of these positions, and their first bytes are new to the text.
spec fn are_new(text: [u8], from: Int, to: Int, dictionary: Chains) -> Bool {
  every at in from..min(to, text.size - min_length + 1) {
    best_of(text, at, dictionary) == 0 and not is_repeat(text, at)
  }
}

proof fn unset_bits_are_new(
  batch: Chains,
  text: [u8],
  origin: Int,
  from: Int,
  to: Int,
  dictionary: Chains,
) {
  require batch.holds(text, origin, dictionary), origin <= from
  require every at in from..min(to, origin + text.size) { not bit_at(batch.candidates, at) }
  claim are_new(text, from - origin, to - origin, dictionary)
}

proof fn new_bytes_are_passed(
  text: [u8],
  from: Int,
  to: Int,
  literal_start: Int,
  dictionary: Chains,
) {
  require 0 <= literal_start <= from <= to <= literal_start + literals_per_skip,
    are_new(text, from, to, dictionary)
  decreases to - from
  claim copies_from(text, from, literal_start, dictionary)
    == copies_from(text, to, literal_start, dictionary)

  if from < to {
    new_bytes_are_passed(text, from + 1, to, literal_start, dictionary)
  }
}

proof fn new_bytes_end_text(
  text: [u8],
  from: Int,
  to: Int,
  literal_start: Int,
  dictionary: Chains,
) {
  require to + min_length > text.size, are_new(text, from, to, dictionary)
  decreases text.size - from
  claim copies_from(text, from, literal_start, dictionary).size == 0

  if literal_start <= from <= text.size - min_length {
    new_bytes_end_text(
      text,
      from + 1 + (from - literal_start) / literals_per_skip,
      to,
      literal_start,
      dictionary,
    )
  }
}

// A chain never leaves its own text.
proof fn chain_stays_in_text(
  batch: Chains,
  text: [u8],
  origin: Int,
  at: Int,
  links: Int,
  dictionary: Chains,
) {
  require batch.holds(text, origin, dictionary), 0 <= at <= text.size - min_length
  claim source_in_batch(batch, origin + at, links) == origin + source_of(text, at, links)

  if links > 0 {
    chain_stays_in_text(batch, text, origin, at, links - 1, dictionary)
  }
}

// A comparison that may run on into the next text gives the same length, unless it does.
proof fn comparison_stays_in_text(
  earlier: [u8],
  start: Int,
  part: [u8],
  source: Int,
  bytes: [u8],
  origin: Int,
  text: [u8],
  at: Int,
  longest: Int,
) {
  require 0 <= start <= earlier.size - part.size, earlier[start..start + part.size] == part
  require 0 <= origin <= bytes.size - text.size, bytes[origin..origin + text.size] == text
  require 0 <= at <= text.size, longest >= 0
  require part.size == earlier.size or 0 <= source <= part.size - (text.size - at)
  claim min(common(earlier, start + source, bytes, origin + at, longest), text.size - at)
    == min(common(part, source, text, at, text.size - at), longest)
}

proof fn note_from_text(
  batch: Chains,
  text: [u8],
  origin: Int,
  at: Int,
  probes: Int,
  longest: Int,
  dictionary: Chains,
) {
  require batch.holds(text, origin, dictionary), 0 <= at <= text.size - min_length

  spec best = best_in_batch(batch, origin + at, probes, longest)

  require length_in(best) < longest, length_in(best) <= text.size - at

  claim best_in_text(text, at, probes) == best

  if probes > 0 {
    note_from_text(batch, text, origin, at, probes - 1, longest, dictionary)
    chain_stays_in_text(batch, text, origin, at, probes, dictionary)
    comparison_stays_in_text(
      batch.bytes,
      origin,
      text,
      source_of(text, at, probes),
      batch.bytes,
      origin,
      text,
      at,
      longest,
    )
  }
}

proof fn note_from_dictionary(
  batch: Chains,
  text: [u8],
  origin: Int,
  at: Int,
  probes: Int,
  dictionary: Chains,
) {
  require batch.holds(text, origin, dictionary), 0 <= at <= text.size - min_length

  spec best = best_beside_batch(batch, origin + at, dictionary, probes)

  require length_in(best) < lane_size

  claim best_in_dictionary(text, at, dictionary, probes) <= best
  claim if length_in(best) <= text.size - at and distance_in(best) + at <= max_distance {
    best_in_dictionary(text, at, dictionary, probes) == best
  }

  if probes > 0 {
    note_from_dictionary(batch, text, origin, at, probes - 1, dictionary)
    spec depth = depth_of(dictionary, dictionary_link_of(text, at, dictionary), probes - 1)
    comparison_stays_in_text(
      dictionary.bytes,
      0,
      dictionary.bytes,
      dictionary.size - depth,
      batch.bytes,
      origin,
      text,
      at,
      lane_size,
    )
  }
}

// A copy can't be stretched back over a position whose first bytes are new.
proof fn copy_starts_here(text: [u8], at: Int, literal_start: Int, distance: Int, probes: Int) {
  require 0 <= literal_start <= at <= text.size - min_length,
    text.size <= max_batch_size,
    is_repeat(text, at)
  require at == literal_start or not is_repeat(text, at - 1)

  spec best = best_in_text(text, at, probes)

  require length_in(best) >= min_length, distance == distance_in(best)

  claim copy_start(text, at, literal_start, distance) == at

  best_in_text_repeats(text, at, probes)
  if at > literal_start and is_same(text, at - 1, text, at - 1 - distance) {
    chains.filter_has_repeats(text, at - 1 - distance, at - 1)
  }
}

proof fn best_in_text_repeats(text: [u8], at: Int, probes: Int) {
  require 0 <= at <= text.size <= max_batch_size, is_repeat(text, at)

  spec best = best_in_text(text, at, probes)
  claim if length_in(best) > 0 { 0 < distance_in(best) <= at }
  claim every other in at..at + length_in(best) {
    is_same(text, other - distance_in(best), text, other)
  }

  if probes > 0 {
    best_in_text_repeats(text, at, probes - 1)
    chains.repeat_has_link(text, at)
    about_common(text, source_of(text, at, probes), text, at, text.size - at)
  }
}

// Following a settled note is a step of the search, if its copy is within the text and within
// reach.
proof fn note_is_search(
  batch: Chains,
  text: [u8],
  origin: Int,
  at: Int,
  literal_start: Int,
  found: Finding,
  dictionary: Chains,
) {
  spec distance = found.distance + if found.is_from_dictionary { at } else { 0 }
  spec end = at + found.length

  require batch.holds(text, origin, dictionary),
    is_sound(found, batch, origin + at, dictionary),
    dictionary.size >= min_length
  require bit_at(batch.candidates, origin + at), are_new(text, literal_start, at, dictionary)
  require 0 <= literal_start <= at <= literal_start + literals_per_skip,
    end <= text.size,
    distance <= max_distance

  claim bit_at(batch.candidates, origin + at + found.step), found.step >= found.length >= 0
  claim are_new(
    text,
    if found.length > 0 { end } else { literal_start },
    at + found.step,
    dictionary,
  )
  claim if found.length > 0 {
    copies_from(text, literal_start, literal_start, dictionary)
      == [match_of(at - literal_start, found.length, distance)]
        + copies_from(text, end, end, dictionary)
  }

  unfold batch.holds(text, origin, dictionary)
  unfold lookahead.is_found_in_text(found, batch, origin + at, true)
  unfold lookahead.is_found_in_dictionary(found, batch, origin + at, dictionary)
  unset_bits_are_new(
    batch,
    text,
    origin,
    origin + at + max(found.length, 1),
    origin + at + found.step,
    dictionary,
  )
  if at + min_length <= text.size {
    prove batch.holds_at(text, origin, at, dictionary)
    if found.is_from_dictionary {
      note_from_dictionary(batch, text, origin, at, max_dictionary_probes, dictionary)
      prove copy_start(text, at, literal_start, distance) == at
    } else {
      spec longest = compared_for(found, batch, origin + at)
      note_from_text(batch, text, origin, at, max_probes, longest, dictionary)
      copy_starts_here(text, at, literal_start, distance, max_probes)
    }

    new_bytes_are_passed(text, literal_start, at, literal_start, dictionary)
  }
}

spec fn Candidate.is_rank(self, best: Int) -> Bool {
  if length_in(best) < min_length {
    @length == min_length - 1 and @distance == 0
  } else {
    @length == length_in(best) and @distance == distance_in(best) and @distance > 0
  }
}
