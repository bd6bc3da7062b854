// Why every index into some chains is in range, for texts of any size.

part of chains

// Whether the chains can be linked further, and searched from `start` up to where they're linked.
pub spec fn Chains.is_valid(self, start: Int, dictionary: Chains) -> Bool {
  @has_room()
    and dictionary.is_dictionary()
    and 0 <= start <= min(@linked, @size)
    and (@size < min_length
      or @has_window(start, dictionary) and @can_insert_at(min(@linked, @size)))
}

// Whether a search may start at any position from `from` up to where they're linked.
pub spec fn Chains.can_search(self, from: Int, dictionary: Chains) -> Bool {
  @has_room()
    and dictionary.is_dictionary()
    and from >= 0
    and @linked > 0
    and @has_window(from, dictionary)
}

// The same, leaving out the dictionary.
pub spec fn can_search_from(text: Chains, from: Int) -> Bool {
  text.has_room()
    and from >= 0
    and text.linked > 0
    and text.links.has(max(from - max_distance, 0), text.linked)
    and leads_back(text.links)
}

pub spec fn can_search_at(text: Chains, at: Int) -> Bool {
  can_search_from(text, at) and at < text.linked
}

pub spec fn is_in_window(text: Chains, at: Int) -> Bool {
  0 <= at < text.linked and text.links.has(at, text.linked)
}

pub spec fn Chains.is_dictionary(self) -> Bool {
  @size < min_length
    or @bytes.size == @size + padding
      and @links.has(max(@size - max_distance, 0), @size)
      and leads_back(@links)
      and are_in_range(@heads, @hash_shift, @size)
}

spec fn Chains.has_room(self) -> Bool {
  whole = (@size + strip_size - 1) / strip_size * strip_size
  @bytes.size == @size + padding
    and @linked % strip_size == 0
    and @linked <= whole
    and @repeats.size == whole / 8 + 24
    and @candidates.size == @repeats.size
    and is_rising(@ends)
    and start_of(@ends, @ends.size) == @size
}

spec fn Chains.has_window(self, start: Int, dictionary: Chains) -> Bool {
  first = start / 64 * 64
  @links.has(max(first - max_distance, 0), @linked)
    and leads_back(@links)
    and (dictionary.size < min_length
      or @dictionary_links.has(first, @linked) and are_at_most(@dictionary_links, dictionary.size))
}

spec fn Chains.can_insert_at(self, at: Int) -> Bool {
  @next_text <= @ends.size
    and @text_end == start_of(@ends, @next_text)
    and at <= @text_end
    and (@text_end == 0 or are_in_range(@heads, @hash_shift, at))
}

// No link leads forward, so none leads to before the start, even once it has wrapped.
pub spec fn leads_back(links: Links) -> Bool {
  every at in 0..65_536 { links.at(at) <= at }
}

pub spec fn are_at_most(links: Links, limit: Int) -> Bool {
  every at in 0..1 << 56 { links.at(at) <= limit }
}

spec fn are_in_range(heads: [u32], shift: HashShift, limit: Int) -> Bool {
  heads.size == table_size(shift) and every head in heads { position_of(head) <= limit }
}

spec fn table_size(shift: HashShift) -> Int {
  opaque
  (1 << max_hash_bits) >> shift
}

spec fn point_back(strip: Strip, start: Int, from: Int, to: Int) -> Bool {
  every k in max(from, 0)..min(to, strip_size) { position_of(strip[k]) <= start + k }
}

proof fn mark_points_back(at: Int, hash: u32) {
  require at >= 0
  claim position_of(mark_for(at, hash)) <= at
}

proof fn head_points_back(
  first: u32,
  slots: Slots,
  marks: Strip,
  start: Int,
  from: Int,
  to: Int,
  shift: HashShift,
  slot: Int,
) {
  require 0 <= from <= to <= strip_size,
    point_back(marks, start, from, to),
    position_of(first) <= start + from
  claim position_of(head_after(first, slots, marks, from, to, shift, slot)) <= start + to

  if from < to {
    head_points_back(first, slots, marks, start, from, to - 1, shift, slot)
  }
}

spec fn Run.is_valid(self, start: Int, chains: Chains) -> Bool {
  @end <= start
    or min_period <= @period <= min(start, max_period)
      and @end % strip_size == 0
      and @end <= min(chains.linked, chains.size)
      and chains.ends.size == 1
}
