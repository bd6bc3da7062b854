// Links each position in a text to the last one whose first `min_length` bytes had the same hash,
// and notes the positions where a copy may start. All of that is done before any search, in loops
// that have no branch to mispredict.

part proofs/chains, proofs/chain_ranges

import masks
import cpu/simd
import ./links { Links }
import ./proofs/search { common, common_is }

pub const min_length = 5
pub const max_distance = (1 << 16) - 1

// These trade size for speed, and aren't part of the format.
const max_hash_bits = 15
pub const max_probes = 4
pub const max_dictionary_probes = 2

// How many bytes are compared at once.
pub const vector_size = 64

// Positions are hashed this many at a time.
const strip_size = 256

// Texts are linked at least this far ahead, so that a batch of short ones is done at once.
const min_stride = 1 << 16

// The spare bytes after the last text, so that hashing and comparing can read whole vectors.
pub const padding = strip_size + 64

type Strip = [u32; strip_size]
type Slot = u16 where it < 1 << max_hash_bits
type Slots = [Slot; strip_size]
type HashShift = Int where 0 <= it < max_hash_bits

// The chains of one or more texts that lie end to end. A chain never leaves its own text.
pub type Chains {
  // The texts, and then the padding.
  pub readonly bytes: List<u8> = [],
  // How many bytes the texts have, and how many of their positions have been linked.
  pub readonly size: Size = 0,
  pub readonly linked: Size = 0,
  // Where each text stops.
  pub readonly ends: List<Size> = [],
  // The position that each one is linked to, which is itself if it starts a chain.
  pub readonly links: Links = Links(),
  // Where each position's search of the dictionary starts.
  pub readonly dictionary_links: Links = Links(),
  // A bit for each position, which is set unless its first bytes are certainly new to its text.
  pub readonly repeats: List<u8> = [],
  // The same, unless they're certainly new to the dictionary too.
  pub readonly candidates: List<u8> = [],
  // For each hash in the text that's being linked, its last position, and below that a 16-bit Bloom
  // filter of the bytes that have had it.
  heads: List<u32> = [],
  hash_shift: HashShift = 0,
  text_end: Size = 0,
  next_text: Size = 0,
}

pub const no_dictionary = Chains {}

pub fn Chains.is_searchable(self) -> Bool { @size >= min_length }

pub spec fn Chains.text(self) -> [u8] { @bytes[..min(@size, @bytes.size)] }

pub fn Chains.of_text(take text: List<u8>) -> Chains {
  claim never panics
  claim result.size == old text.size, result.bytes[..result.size] == old text, result.linked == 0
  claim every dictionary: Chains {
    if dictionary.is_dictionary() { result.is_valid(0, dictionary) }
  }

  size = text.size
  Chains(text, [size])
}

// Joins some short texts, and links all of them.
pub fn Chains.of_batch(texts: [[u8]], dictionary: Chains) -> Chains {
  proved require joined_size(texts) <= max_batch_size,
    dictionary.size >= min_length,
    dictionary.is_dictionary()
  claim never panics
  claim terminates
  claim result.is_valid(0, dictionary), result.size == joined_size(texts)
  claim every number, text in texts { result.holds(text, joined_size(texts[..number]), dictionary) }

  var bytes = List<u8>(), ends = List<Size>()
  bytes.reserve_exact(texts.sum(text => text.size) + padding)
  ends.reserve_exact(texts.size)
  for count, text in texts {
    invariant ends.size == count, bytes.size == joined_size(texts[..count])
    invariant bytes.size == start_of(ends, count),
      is_rising(ends),
      every end in ends { end <= bytes.size }
    invariant every i in 0..count { start_of(ends, i) == joined_size(texts[..i]) }
    invariant every i in 0..count { bytes[start_of(ends, i)..ends[i]] == texts[i] }

    bytes.extend(text)
    ends.push(bytes.size)
  }

  var batch = Chains(bytes, ends)
  batch.link(0, batch.size, dictionary)
  prove every number in 0..texts.size {
    batch.holds(texts[number], start_of(batch.ends, number), dictionary)
  } by {
    batch_holds_text(batch, number, texts[number], dictionary)
  }

  batch
}

pub fn Chains.new(take bytes: List<u8>, take ends: List<Size>) -> Chains {
  require (ends.last() else 0) == bytes.size

  size = bytes.size
  bytes.grow_by(padding, 0)

  // The bits are read a word at a time, up to a lookahead's step past the end.
  bits = List.filled(size.round_up(strip_size) / 8 + 24, u8(0))
  Chains { bytes, size, ends, repeats: bits, candidates: bits }
}

// Links the positions up to `end` at least, and forgets those that no copy from `start` on can
// reach. The dictionary has to be one text that's wholly linked, and the same at each call.
pub simd fn Chains.link(edit self, start: Size, end: Size, dictionary: Chains) {
  require start <= @linked
  proved require @is_valid(start, dictionary)
  spec is_batch = (old self).is_new_batch(dictionary)
  claim never panics
  claim terminates
  claim @is_valid(start, dictionary), min(end, @size) <= @linked
  claim @bytes == old @bytes, @size == old @size, @ends == old @ends
  claim if is_batch { @size <= @linked }
  claim if is_batch and @size >= min_length { @is_linked_batch(dictionary) }

  from = @linked
  to = min(max(end, from + min_stride), @size).round_up(strip_size)
  @linked = to
  if not @is_searchable() { return }

  has_dictionary = dictionary.is_searchable()

  // The lookahead starts at a whole word of bits, which may be a little before `start`.
  first = start.round_down(64)
  @links.slide(max(first - max_distance, 0), to)
  if has_dictionary { @dictionary_links.slide(first, to) }

  var slots: Slots = [0; strip_size], marks = [u32(0); strip_size], found = [u32(0); strip_size]
  var run = Run {}
  for strip in from..to by strip_size {
    invariant @has_room(), @has_window(start, dictionary), @can_insert_at(min(strip, @size))
    invariant strip % strip_size == 0, run.is_valid(strip, self), run.period <= max_period
    invariant if is_batch { run.end == 0 and @is_inserted_to(min(strip, @size)) }
    invariant if is_batch { @is_recorded_to(min(strip, @size), dictionary) }

    if strip >= run.end and @ends.size == 1 and not has_dictionary { run = @run_from(strip) }

    // Within a run, only its last period can change the heads.
    if strip < run.end { @continue_run(strip, run.period) }
    if strip + strip_size + run.period <= run.end { continue }

    hash_strip(@bytes[strip..], strip, edit slots, edit marks)
    prove every k in 0..strip_size { position_of(marks[k]) <= strip + k } by {
      mark_points_back(strip + k, hash_in(@bytes, strip + k))
    }

    @insert_strip(strip, slots, edit marks, edit found)
    if strip >= run.end { @record_strip(strip, slots, marks, edit found, dictionary) }
  }

  spec in_dictionary = @candidates
  prove if is_batch { @is_recorded_to(@size, dictionary) and from == 0 }
  add_bits(@repeats[from / 8..to / 8], edit @candidates[from / 8..to / 8])
  prove if is_batch {
    every at in 0..to {
      bit_at(@candidates, at) == (bit_at(in_dictionary, at) or bit_at(@repeats, at))
    }
  }

  prove if is_batch {
    has_candidates(@candidates, @bytes, @ends, dictionary, @size)
  }
}

// Stores the links and the bits that a strip's positions found, here and in the dictionary.
inline fn Chains.record_strip(
  edit self,
  start: Size,
  slots: Slots,
  marks: Strip,
  edit found: Strip,
  dictionary: Chains,
) {
  proved require @can_search(start, dictionary), start % strip_size == 0, start < @linked
  proved require point_back(marks, start, 0, strip_size), point_back(found, start, 0, strip_size)
  spec end = min(start + strip_size, old @size)
  spec is_ready = dictionary.size >= min_length
    and (old self).is_recorded_to(start, dictionary)
    and every k in 0..end - start {
      slots[k] == slot_for(hash_in(old @bytes, start + k))
        and if is_hashed(old @ends, start + k) {
          marks[k] == mark_for(start + k, hash_in(old @bytes, start + k))
            and (old found)[k] == found_at(old @bytes, old @ends, start + k)
        } else {
          true
        }
    }

  claim identical(self, Chains {
    ..old self,
    links: @links,
    dictionary_links: @dictionary_links,
    repeats: @repeats,
    candidates: @candidates,
  })

  claim never panics
  claim @has_room(), @has_window(start, dictionary)
  claim @links.has_same_window(old @links), @dictionary_links.has_same_window(old @dictionary_links)
  claim if is_ready { @is_recorded_to(end, dictionary) }

  note_repeats(marks, found, edit @repeats, start)
  prove if is_ready { has_repeats(@repeats, @bytes, @ends, end) }
  @links.set_row<strip_size>(
    start,
    k => position_of(if found[k] == 0 { marks[k] } else { found[k] }),
  )
  if dictionary.is_searchable() {
    dictionary.look_up(slots, edit found)

    note_repeats(marks, found, edit @candidates, start)

    @dictionary_links.set_row<strip_size>(start, k => position_of(found[k]))
  }
}

inline fn add_bits(more: [u8], edit bits: [u8]) {
  claim bits.size == old bits.size
  claim every at in 0..8 * bits.size {
    bit_at(bits, at) == (bit_at(old bits, at) or bit_at(more, at))
  }

  for i, edit byte in bits { byte |= more[i] }
}

// Adds a strip's positions to the heads of their own texts, and keeps what each head was before.
// Positions that can't start a copy are left with no mark.
inline fn Chains.insert_strip(
  edit self,
  start: Size,
  slots: Slots,
  edit marks: Strip,
  edit found: Strip,
) {
  proved require @has_room(),
    @can_insert_at(start),
    start < @size,
    point_back(marks, start, 0, strip_size)
  spec is_ready = (old self).is_inserted_to(start)
    and every k in 0..strip_size { is_hash_of(old @bytes, start + k, slots[k], (old marks)[k]) }
  claim identical(self, Chains {
    ..old self,
    heads: @heads,
    hash_shift: @hash_shift,
    text_end: @text_end,
    next_text: @next_text,
  })

  claim never panics
  claim terminates
  claim @can_insert_at(min(start + strip_size, @size))
  claim point_back(marks, start, 0, strip_size), point_back(found, start, 0, strip_size)
  claim if is_ready { @is_inserted_to(min(start + strip_size, @size)) }
  claim if is_ready {
    every k in 0..min(strip_size, @size - start) {
      if is_hashed(@ends, start + k) {
        marks[k] == (old marks)[k] and found[k] == found_at(@bytes, @ends, start + k)
      }
    }
  }

  var at = start
  end = min(start + strip_size, @size)
  while at < end {
    invariant start <= at <= end, @can_insert_at(at)
    invariant point_back(marks, start, 0, strip_size), point_back(found, start, 0, at - start)
    decreases (@ends.size - @next_text, end - at)
    invariant if is_ready { @is_inserted_to(at) }
    invariant if is_ready {
      every k in at - start..strip_size { marks[k] == (old marks)[k] }
    }

    invariant if is_ready {
      every k in 0..at - start {
        if is_hashed(@ends, start + k) {
          marks[k] == (old marks)[k] and found[k] == found_at(@bytes, @ends, start + k)
        }
      }
    }

    if at == @text_end {
      @text_end = @ends[@next_text]
      @next_text += 1
      @hash_shift = max(max_hash_bits - 2 - u64(@text_end - at).bit_width(), 0)
      @heads.clear()
      @heads.grow_by((1 << max_hash_bits) >> @hash_shift, 0)
    }

    hashed_end = (@text_end - min_length + 1).clamp(at, end)
    spec origin = start_of(@ends, @next_text - 1)
    spec before = @heads
    prove if is_ready {
      origin <= at <= @text_end and @hash_shift == shift_for(@text_end - origin)
    }

    prove if is_ready and at + min_length <= @text_end {
      are_heads(before, @bytes, origin, at, @hash_shift)
    }

    insert(slots, marks, at - start, hashed_end - start, @hash_shift, edit @heads, edit found)
    prove every slot in 0..@heads.size { position_of(@heads[slot]) <= hashed_end } by {
      head_points_back(
        before[slot],
        slots,
        marks,
        start,
        at - start,
        hashed_end - start,
        @hash_shift,
        slot,
      )
    }

    prove every k in at - start..hashed_end - start { position_of(found[k]) <= start + k } by {
      spec slot = shifted(slots[k], @hash_shift)
      head_points_back(before[slot], slots, marks, start, at - start, k, @hash_shift, slot)
    }

    prove if is_ready and at + min_length <= @text_end {
      are_heads(@heads, @bytes, origin, hashed_end, @hash_shift)
    } by {
      prove every slot in 0..@heads.size {
        @heads[slot] == head_of(@bytes, origin, hashed_end, @hash_shift, slot)
      } by {
        strip_continues_head(
          @bytes,
          origin,
          start,
          slots,
          marks,
          at - start,
          hashed_end - start,
          @hash_shift,
          slot,
        )
      }
    }

    prove if is_ready {
      every k in at - start..hashed_end - start { found[k] == found_at(@bytes, @ends, start + k) }
    } by {
      prove every k in at - start..hashed_end - start {
        found[k] == found_at(@bytes, @ends, start + k)
      } by {
        is_in_text(@bytes, @ends, @next_text - 1, start + k)
        strip_continues_head(
          @bytes,
          origin,
          start,
          slots,
          marks,
          at - start,
          k,
          @hash_shift,
          shifted(slots[k], @hash_shift),
        )
      }
    }

    prove if is_ready {
      every k in hashed_end - start..min(@text_end, end) - start { not is_hashed(@ends, start + k) }
    }

    at = min(@text_end, end)
    for k in hashed_end - start..at - start { (marks[k], found[k]) = (0, 0) }
  }

  for k in end - start..strip_size { (marks[k], found[k]) = (0, 0) }
}

// Some whole strips in which each position's first bytes are those of the one a period before it.
data Run { period: Size = 0, end: Size = 0 }

// A period is at least this long, so that links can be copied a vector at a time.
const min_period = 32

// Longer periods aren't looked for, so that a wrong guess costs little.
const max_period = 2048

// Returns the run that starts here, which is empty unless the two periods before are alike too.
// Then each link in it is the one a period before, moved on by a period.
inline fn Chains.run_from(self, start: Size) -> Run {
  proved require @has_room(),
    @links.has(max(start - strip_size, 0), @linked),
    start < min(@linked, @size),
    start % strip_size == 0
  claim never panics
  claim result.period <= max_period
  claim result.end == 0
    or start >= strip_size
      and min_period <= result.period <= start
      and result.end % strip_size == 0
      and result.end <= min(@linked, @size)

  if start < 2 * strip_size or @repeats.load_le64(start / 8 - 8) != u64.max_value() {
    return Run {}
  }

  // The longest link is a good guess at the period, since some bytes are usually once in it.
  last_links = @links.row<strip_size>(start - strip_size)
  var longest = u16(1)
  for k in 0..strip_size {
    longest = max(longest, u16.wrap(start - strip_size) +% u16(k) -% last_links[k])
  }

  text = @bytes[..min(@linked + min_length - 1, @size)]
  period = if longest < min_period { min_period.round_up(longest) } else { Int(longest) }
  if period > min(start / 2, max_period) { return Run {} }
  if text[start - 2 * period..start - period] != text[start - period..start] { return Run {} }

  ahead = text[start - period..].common_prefix(text[start..]).size - (min_length - 1)
  if ahead < strip_size { return Run {} }
  Run { period, end: start + ahead.round_down(strip_size) }
}

inline fn Chains.continue_run(edit self, start: Size, period: Size) {
  proved require @has_room(),
    start % strip_size == 0,
    start < @linked,
    min_period <= period <= start
  proved require @links.has(start - period, @linked), leads_back(@links)
  claim never panics
  claim identical(self, Chains { ..old self, links: @links, repeats: @repeats })
  claim @has_room(), leads_back(@links), @links.has_same_window(old @links)

  @repeats[start / 8..(start + strip_size) / 8].fill(0xff)
  for at in start..start + strip_size by min_period {
    invariant leads_back(@links), @links.has_same_window(old @links)

    earlier = @links.row<min_period>(at - period)
    @links.set_row<min_period>(at, k => earlier[k] +% u16.wrap(period))
  }
}

// A position's mark is what it adds to a head: the position, and its bit in the filter.
inline fn hash_strip(bytes: [u8], start: Size, edit slots: Slots, edit marks: Strip) {
  require bytes.size >= padding
  claim if start % strip_size == 0 {
    every k in 0..strip_size {
      slots[k] == slot_for(hash_in(bytes, k)) and marks[k] == mark_for(start + k, hash_in(bytes, k))
    }
  }

  for k in 0..strip_size {
    hash = hash_at(bytes, k)
    slots[k] = u16(hash >> (32 - max_hash_bits))
    filter_bit = u32(1) << ((hash >> (28 - max_hash_bits)) & 15)
    marks[k] = (u32.wrap(start) <<% 16) | (u32(k) << 16) | filter_bit
    prove hash == hash_in(bytes, k) by {
      unfold hash_of(bytes[k], bytes[k + 1], bytes[k + 2], bytes[k + 3], bytes[k + 4])
    }

    prove if start % strip_size == 0 { marks[k] == mark_for(start + k, hash) } by {
      mark_in_strip(start, k, hash)
    }
  }
}

// The high half of a 64-bit multiplicative hash, worked out in 32-bit parts to suit vectors.
inline fn hash_at(bytes: [u8], at: Size) -> u32 {
  require at + min_length <= bytes.size

  low = u32(bytes[at + 4])
    | (u32(bytes[at]) << 8)
    | (u32(bytes[at + 1]) << 16)
    | (u32(bytes[at + 2]) << 24)
  carry = u32((u64(low) * 0x7f4a_7c15) >> 32)
  carry +% low *% 0x9e37_79b9 +% u32(bytes[at + 3]) *% 0x7f4a_7c15
}

inline fn insert(
  slots: Slots,
  marks: Strip,
  from: Size,
  to: Size,
  shift: HashShift,
  edit heads: [u32],
  edit found: Strip,
) {
  require to <= strip_size
  proved require heads.size == table_size(shift)
  claim never panics
  claim heads.size == old heads.size
  claim every slot in 0..heads.size {
    heads[slot] == head_after((old heads)[slot], slots, marks, from, to, shift, slot)
  }

  claim every k in 0..min(from, strip_size) { found[k] == (old found)[k] }
  claim every k in from..to {
    slot = shifted(slots[k], shift)
    0 <= slot < heads.size
      and found[k] == head_after((old heads)[slot], slots, marks, from, k, shift, slot)
  }

  // The second loop would do for both. But a long text has the whole table, which every slot fits,
  // so its loop needs no shift or bounds check. That saves packing a tenth of its instructions.
  if shift == 0 {
    edit all_heads = heads[..1 << max_hash_bits]
    for k in from..to { found[k] = add_mark(edit all_heads[slots[k]], marks[k]) }
  } else {
    for k in from..to {
      found[k] = add_mark(edit heads[Int(slots[k]) >> shift], marks[k])
    }
  }
}

inline fn add_mark(edit head: u32, mark: u32) -> u32 {
  before = head
  head = filter_of(before) | mark
  before
}

inline fn position_of(mark: u32) -> u16 { u16(mark >> 16) }

inline fn filter_of(mark: u32) -> u32 { mark & 0xffff }

inline fn Chains.look_up(self, slots: Slots, edit found: Strip) {
  proved require @heads.size == table_size(@hash_shift)
  claim never panics
  claim every k in 0..strip_size {
    found[k] == (@heads.get(shifted(slots[k], @hash_shift)) else 0)
  }

  simd.enable_gathers()
  heads = @heads[..]
  shift = @hash_shift
  for k in 0..strip_size { found[k] = heads[u32(slots[k]) >> shift] }
}

inline fn note_repeats(marks: Strip, found: Strip, edit bits: [u8], start: Size) {
  claim if start % 8 == 0 {
    every at in 0..start { bit_at(bits, at) == bit_at(old bits, at) }
  }

  claim if start % 8 == 0 {
    every at in start..start + strip_size {
      bit_at(bits, at) == (filter_of(found[at - start] & marks[at - start]) != 0)
    }
  }

  set_repeats(marks, found, edit bits[start / 8..start / 8 + strip_size / 8])
}

inline fn set_repeats(marks: Strip, found: Strip, edit bits: [u8]) {
  require bits.size >= strip_size / 8
  claim every k in 0..strip_size { bit_at(bits, k) == (filter_of(found[k] & marks[k]) != 0) }

  for word in 0..strip_size / 32 {
    is_repeat = masks.bitmask_x32(k => filter_of(found[32 * word + k] & marks[32 * word + k]) != 0)
    bits.store_le32(4 * word, is_repeat)
  }
}

// How many bytes are the same at two places, up to `vector_size`.
pub inline fn same_bytes(earlier: [u8], source: Int, text: [u8], at: Int) -> Int {
  require 0 <= source <= earlier.size - vector_size, 0 <= at <= text.size - vector_size
  claim result == common(earlier, source, text, at, vector_size)

  length = (~masks.bitmask_x64(k => earlier[source + k] == text[at + k])).trailing_zeros()
  proof common_is(earlier, source, text, at, vector_size, length)
  length
}
