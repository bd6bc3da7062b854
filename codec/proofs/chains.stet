// What a batch's chains hold for each of its texts, in terms of that text and the dictionary alone.

part of chains

// No position in a batch of this size wraps, and it's linked all at once.
pub const max_batch_size = 1 << 15

// The position that one is linked to: the last in its slot, or itself if there's none.
pub spec fn link_of(text: [u8], at: Int) -> Int {
  opaque

  claim if at >= 0 { 0 <= result <= at }

  last = last_in(text, at, slot_at(text, at, shift_for(text.size)))
  if last < 0 { at } else { last }
}

// Whether the filter in a position's slot says that its first bytes may have come before.
pub spec fn is_repeat(text: [u8], at: Int) -> Bool {
  opaque
  filter_in(text, at, slot_at(text, at, shift_for(text.size))) & bit_for(hash_in(text, at)) != 0
}

pub spec fn is_candidate(text: [u8], at: Int, dictionary: Chains) -> Bool {
  opaque
  is_repeat(text, at) or dictionary.head_for(hash_in(text, at)) & bit_for(hash_in(text, at)) != 0
}

// Where a position's search of the dictionary starts, modulo 2^16.
pub spec fn dictionary_link_of(text: [u8], at: Int, dictionary: Chains) -> Int {
  opaque
  position_of(dictionary.head_for(hash_in(text, at)))
}

// Whether the chains have this text at `origin`, linked just as if nothing were beside it.
pub spec fn Chains.holds(self, text: [u8], origin: Int, dictionary: Chains) -> Bool {
  opaque
  0 <= origin
    and origin + text.size <= @size <= @linked
    and @size <= max_batch_size
    and @size <= @bytes.size
    and @bytes[origin..origin + text.size] == text
    and every at in 0..text.size - min_length + 1 { @holds_at(text, origin, at, dictionary) }
}

pub spec fn Chains.holds_at(self, text: [u8], origin: Int, at: Int, dictionary: Chains) -> Bool {
  @links.at(origin + at) == origin + link_of(text, at)
    and @dictionary_links.at(origin + at) == dictionary_link_of(text, at, dictionary)
    and bit_at(@repeats, origin + at) == is_repeat(text, at)
    and bit_at(@candidates, origin + at) == is_candidate(text, at, dictionary)
}

pub spec fn bit_at(bits: [u8], at: Int) -> Bool {
  opaque
  0 <= at < 8 * bits.size and (bits[at / 8] >> (at % 8)) & 1 == 1
}

spec fn hash_in(bytes: [u8], at: Int) -> u32 {
  if at < 0 or at + min_length > bytes.size { return 0 }
  hash_of(bytes[at], bytes[at + 1], bytes[at + 2], bytes[at + 3], bytes[at + 4])
}

// Any function of the five bytes would do, so this is the code's own.
spec fn hash_of(a: u8, b: u8, c: u8, d: u8, e: u8) -> u32 {
  opaque
  hash_at([a, b, c, d, e], 0)
}

spec fn slot_for(hash: u32) -> Int { Int(hash >> (32 - max_hash_bits)) }

spec fn bit_for(hash: u32) -> u32 {
  opaque

  claim 0 < result <= 0xffff

  u32(1) << ((hash >> (28 - max_hash_bits)) & 15)
}

// The size of a text's table depends on nothing but the text's own.
spec fn shift_for(size: Int) -> HashShift {
  opaque
  max(max_hash_bits - 2 - u64.wrap(size).bit_width(), 0)
}

spec fn slot_at(bytes: [u8], at: Int, shift: HashShift) -> Int {
  shifted(slot_for(hash_in(bytes, at)), shift)
}

spec fn shifted(slot: Int, shift: HashShift) -> Int {
  opaque
  slot >> shift
}

// The last position before `end` that's in a slot, or -1.
spec fn last_in(text: [u8], end: Int, slot: Int) -> Int {
  claim -1 <= result < max(end, 0)

  if end <= 0 { return -1 }
  if slot_at(text, end - 1, shift_for(text.size)) == slot {
    end - 1
  } else {
    last_in(text, end - 1, slot)
  }
}

spec fn filter_in(text: [u8], end: Int, slot: Int) -> u32 {
  if end <= 0 { return 0 }
  before = filter_in(text, end - 1, slot)
  is_in_slot = slot_at(text, end - 1, shift_for(text.size)) == slot
  if is_in_slot { before | bit_for(hash_in(text, end - 1)) } else { before }
}

spec fn Chains.head_for(self, hash: u32) -> u32 {
  @heads.get(shifted(slot_for(hash), @hash_shift)) else 0
}

// The rest follows the code, which counts positions from the start of the batch.

spec fn mark_for(at: Int, hash: u32) -> u32 {
  opaque
  (u32.wrap(at) <<% 16) | bit_for(hash)
}

// A slot's head, once the positions from `origin` up to `end` have been added.
spec fn head_of(bytes: [u8], origin: Int, end: Int, shift: HashShift, slot: Int) -> u32 {
  decreases end - origin

  if end <= origin { return 0 }
  before = head_of(bytes, origin, end - 1, shift, slot)
  if slot_at(bytes, end - 1, shift) != slot { return before }
  filter_of(before) | mark_for(end - 1, hash_in(bytes, end - 1))
}

// The same, for a head that starts as `first` and is given part of a strip.
spec fn head_after(
  first: u32,
  slots: Slots,
  marks: Strip,
  from: Int,
  to: Int,
  shift: HashShift,
  slot: Int,
) -> u32 {
  decreases to

  if to <= from or to <= 0 or to > strip_size { return first }
  before = head_after(first, slots, marks, from, to - 1, shift, slot)
  if shifted(slots[to - 1], shift) == slot { filter_of(before) | marks[to - 1] } else { before }
}

spec fn is_hash_of(bytes: [u8], at: Int, slot: Int, mark: u32) -> Bool {
  slot == slot_for(hash_in(bytes, at)) and mark == mark_for(at, hash_in(bytes, at))
}

proof fn strip_continues_head(
  bytes: [u8],
  origin: Int,
  start: Int,
  slots: Slots,
  marks: Strip,
  from: Int,
  to: Int,
  shift: HashShift,
  slot: Int,
) {
  require 0 <= from <= to <= strip_size, origin <= start + from
  require every k in from..to { is_hash_of(bytes, start + k, slots[k], marks[k]) }
  claim head_after(
    head_of(bytes, origin, start + from, shift, slot),
    slots,
    marks,
    from,
    to,
    shift,
    slot,
  ) == head_of(bytes, origin, start + to, shift, slot)

  if from < to {
    strip_continues_head(bytes, origin, start, slots, marks, from, to - 1, shift, slot)
  }
}

pub spec fn start_of(ends: [Size], text: Int) -> Int {
  if 0 < text <= ends.size { ends[text - 1] } else { 0 }
}

spec fn is_rising(ends: [Size]) -> Bool {
  every j in 0..ends.size {
    every i in 0..j { ends[i] <= ends[j] }
  }
}

// Which text a position is in.
spec fn text_at(ends: [Size], at: Int) -> Int {
  opaque
  ends.find_where(end => end > at) else ends.size
}

spec fn is_hashed(ends: [Size], at: Int) -> Bool {
  opaque
  at + min_length <= start_of(ends, text_at(ends, at) + 1)
}

// What a position finds in its slot.
spec fn found_at(bytes: [u8], ends: [Size], at: Int) -> u32 {
  opaque
  origin = start_of(ends, text_at(ends, at))
  shift = shift_for(start_of(ends, text_at(ends, at) + 1) - origin)
  head_of(bytes, origin, at, shift, slot_at(bytes, at, shift))
}

proof fn is_in_text(bytes: [u8], ends: [Size], text: Int, at: Int) {
  require is_rising(ends), 0 <= text < ends.size, start_of(ends, text) <= at < ends[text]

  spec origin = start_of(ends, text)
  spec shift = shift_for(ends[text] - origin)
  claim is_hashed(ends, at) == (at + min_length <= ends[text])
  claim found_at(bytes, ends, at) == head_of(bytes, origin, at, shift, slot_at(bytes, at, shift))
}

// Whether the heads are those of the text that `at` is in, up to there.
spec fn Chains.is_inserted_to(self, at: Int) -> Bool {
  origin = start_of(@ends, @next_text - 1)
  @next_text <= @ends.size
    and @text_end == start_of(@ends, @next_text)
    and 0 <= at <= @text_end
    and (at == @text_end or origin <= at and @hash_shift == shift_for(@text_end - origin))
    and (at + min_length > @text_end or are_heads(@heads, @bytes, origin, at, @hash_shift))
}

spec fn are_heads(heads: [u32], bytes: [u8], origin: Int, end: Int, shift: HashShift) -> Bool {
  every slot in 0..heads.size { heads[slot] == head_of(bytes, origin, end, shift, slot) }
}

spec fn Chains.is_new_batch(self, dictionary: Chains) -> Bool {
  @linked == 0
    and @text_end == 0
    and @next_text == 0
    and @size <= max_batch_size
    and is_rising(@ends)
    and dictionary.size >= min_length
}

spec fn has_links(links: Links, bytes: [u8], ends: [Size], end: Int) -> Bool {
  opaque
  every at in 0..end {
    if is_hashed(ends, at) { links.at(at) == link_at(bytes, ends, at) }
  }
}

spec fn link_at(bytes: [u8], ends: [Size], at: Int) -> Int {
  found = found_at(bytes, ends, at)
  position_of(if found == 0 { mark_for(at, hash_in(bytes, at)) } else { found })
}

spec fn has_dictionary_links(links: Links, bytes: [u8], dictionary: Chains, end: Int) -> Bool {
  opaque
  every at in 0..end {
    links.at(at) == position_of(dictionary.head_for(hash_in(bytes, at)))
  }
}

spec fn passes(head: u32, bytes: [u8], at: Int) -> Bool {
  filter_of(head & mark_for(at, hash_in(bytes, at))) != 0
}

spec fn has_repeats(bits: [u8], bytes: [u8], ends: [Size], end: Int) -> Bool {
  opaque
  every at in 0..end {
    if is_hashed(ends, at) {
      bit_at(bits, at) == passes(found_at(bytes, ends, at), bytes, at)
    }
  }
}

spec fn has_dictionary_repeats(
  bits: [u8],
  bytes: [u8],
  ends: [Size],
  dictionary: Chains,
  end: Int,
) -> Bool {
  opaque
  every at in 0..end {
    if is_hashed(ends, at) {
      bit_at(bits, at) == passes(dictionary.head_for(hash_in(bytes, at)), bytes, at)
    }
  }
}

spec fn has_candidates(
  bits: [u8],
  bytes: [u8],
  ends: [Size],
  dictionary: Chains,
  end: Int,
) -> Bool {
  every at in 0..end {
    if is_hashed(ends, at) {
      bit_at(bits, at)
        == (passes(found_at(bytes, ends, at), bytes, at)
          or passes(dictionary.head_for(hash_in(bytes, at)), bytes, at))
    }
  }
}

spec fn Chains.is_recorded_to(self, end: Int, dictionary: Chains) -> Bool {
  has_links(@links, @bytes, @ends, end)
    and has_dictionary_links(@dictionary_links, @bytes, dictionary, end)
    and has_repeats(@repeats, @bytes, @ends, end)
    and has_dictionary_repeats(@candidates, @bytes, @ends, dictionary, end)
}

spec fn Chains.is_linked_batch(self, dictionary: Chains) -> Bool {
  has_links(@links, @bytes, @ends, @size)
    and has_dictionary_links(@dictionary_links, @bytes, dictionary, @size)
    and has_repeats(@repeats, @bytes, @ends, @size)
    and has_candidates(@candidates, @bytes, @ends, dictionary, @size)
}

proof fn mark_has_parts(head: u32, at: Int, hash: u32) {
  require 0 <= at < 1 << 16

  spec mark = mark_for(at, hash)
  claim position_of(mark) == at, position_of(filter_of(head) | mark) == at
  claim filter_of(head) | mark != 0
  claim filter_of(filter_of(head) | mark) == filter_of(head) | bit_for(hash)
  claim filter_of(head & mark) == filter_of(head) & bit_for(hash)
  claim filter_of(head & mark) == head & bit_for(hash)
}

// A head in a batch is the one that its text would have alone, moved on by the text's origin.
proof fn head_is_own(bytes: [u8], text: [u8], origin: Int, end: Int, slot: Int) {
  require 0 <= origin, origin + text.size <= min(bytes.size, max_batch_size)
  require bytes[origin..origin + text.size] == text, 0 <= end <= text.size - min_length

  spec head = head_of(bytes, origin, origin + end, shift_for(text.size), slot)
  spec last = last_in(text, end, slot)
  claim filter_of(head) == filter_in(text, end, slot)
  claim if last < 0 { head == 0 } else { head != 0 and position_of(head) == origin + last }

  if end > 0 {
    head_is_own(bytes, text, origin, end - 1, slot)
    mark_has_parts(
      head_of(bytes, origin, origin + end - 1, shift_for(text.size), slot),
      origin + end - 1,
      hash_in(text, end - 1),
    )
  }
}

proof fn batch_holds_text(batch: Chains, number: Int, text: [u8], dictionary: Chains) {
  spec origin = start_of(batch.ends, number)

  require batch.is_linked_batch(dictionary), is_rising(batch.ends), 0 <= number < batch.ends.size
  require batch.ends[number] == origin + text.size, origin + text.size <= batch.size <= batch.linked
  require batch.size <= min(batch.bytes.size, max_batch_size)
  require batch.bytes[origin..origin + text.size] == text

  claim batch.holds(text, origin, dictionary)

  prove every at in 0..text.size - min_length + 1 {
    batch.holds_at(text, origin, at, dictionary)
  } by {
    is_in_text(batch.bytes, batch.ends, number, origin + at)
    prove hash_in(batch.bytes, origin + at) == hash_in(text, at)
    head_is_own(batch.bytes, text, origin, at, slot_at(text, at, shift_for(text.size)))
    mark_has_parts(found_at(batch.bytes, batch.ends, origin + at), origin + at, hash_in(text, at))
    mark_has_parts(dictionary.head_for(hash_in(text, at)), origin + at, hash_in(text, at))
  }
}

pub spec fn joined_size(texts: [[u8]]) -> Int { texts.sum(text => text.size) }

proof fn mark_in_strip(start: Size, k: Size, hash: u32) {
  require start % strip_size == 0, k < strip_size
  claim mark_for(start + k, hash)
    == (u32.wrap(start) <<% 16) | (u32(k) << 16) | (u32(1) << ((hash >> (28 - max_hash_bits)) & 15))
}

// A filter never misses bytes that have come before.
pub proof fn filter_has_repeats(text: [u8], earlier: Int, at: Int) {
  require 0 <= earlier < at <= text.size - min_length
  require every i in 0..min_length { text[earlier + i] == text[at + i] }
  claim is_repeat(text, at)

  filter_keeps_bit(text, earlier, at)
}

proof fn filter_keeps_bit(text: [u8], earlier: Int, end: Int) {
  require 0 <= earlier < end
  claim filter_in(text, end, slot_at(text, earlier, shift_for(text.size)))
      & bit_for(hash_in(text, earlier))
    != 0

  if earlier < end - 1 { filter_keeps_bit(text, earlier, end - 1) }
}

pub proof fn repeat_has_link(text: [u8], at: Int) {
  require is_repeat(text, at), at >= 0
  claim link_of(text, at) < at

  unused_slot_is_empty(text, at, slot_at(text, at, shift_for(text.size)))
}

proof fn unused_slot_is_empty(text: [u8], end: Int, slot: Int) {
  claim if last_in(text, end, slot) < 0 { filter_in(text, end, slot) == 0 }

  if end > 0 { unused_slot_is_empty(text, end - 1, slot) }
}
