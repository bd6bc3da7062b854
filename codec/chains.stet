// Links each position in a text to the last one whose first `min_length` bytes had the same hash,
// and notes the positions where a copy may start. All of that is done before any search, in loops
// that have no branch to mispredict.

import masks
import cpu/simd
import ./links { Links }

pub const min_length = 5
pub const max_distance = (1 << 16) - 1

// These trade size for speed, and aren't part of the format.
const max_hash_bits = 15
pub const max_probes = 4
pub const max_dictionary_probes = 2

// How many bytes are compared at once.
pub const vector_size = 64

// Positions are hashed this many at a time.
const strip_size = 256

// Texts are linked at least this far ahead, so that a batch of short ones is done at once.
const min_stride = 1 << 16

// The spare bytes after the last text, so that hashing and comparing can read whole vectors.
pub const padding = strip_size + 64

type Strip = [u32; strip_size]
type Slot = u16 where it < 1 << max_hash_bits
type Slots = [Slot; strip_size]
type HashShift = Int where 0 <= it < max_hash_bits

// The chains of one or more texts that lie end to end. A chain never leaves its own text.
pub type Chains {
  // The texts, and then the padding.
  pub readonly bytes: List<u8> = [],
  // How many bytes the texts have, and how many of their positions have been linked.
  pub readonly size: Size = 0,
  pub readonly linked: Size = 0,
  // Where each text stops.
  pub readonly ends: List<Size> = [],
  // The position that each one is linked to, which is itself if it starts a chain.
  pub readonly links: Links = Links(),
  // Where each position's search of the dictionary starts.
  pub readonly dictionary_links: Links = Links(),
  // A bit for each position, which is set unless its first bytes are certainly new to its text.
  pub readonly repeats: List<u8> = [],
  // The same, unless they're certainly new to the dictionary too.
  pub readonly candidates: List<u8> = [],
  // For each hash in the text that's being linked, its last position, and below that a 16-bit Bloom
  // filter of the bytes that have had it.
  heads: List<u32> = [],
  hash_shift: HashShift = 0,
  text_end: Size = 0,
  next_text: Size = 0,
}

pub const no_dictionary = Chains {}

pub fn Chains.is_searchable(self) -> Bool { @size >= min_length }

pub fn Chains.of_text(take text: List<u8>) -> Chains {
  size = text.size
  Chains(text, [size])
}

// Joins some short texts, and links all of them.
pub fn Chains.of_batch(texts: [[u8]], dictionary: Chains) -> Chains {
  var bytes = List<u8>(), ends = List<Size>()
  bytes.reserve_exact(texts.sum(text => text.size) + padding)
  ends.reserve_exact(texts.size)
  for text in texts {
    bytes.extend(text)
    ends.push(bytes.size)
  }

  var batch = Chains(bytes, ends)
  batch.link(0, batch.size, dictionary)
  batch
}

pub fn Chains.new(take bytes: List<u8>, take ends: List<Size>) -> Chains {
  require (ends.last() else 0) == bytes.size

  size = bytes.size
  bytes.grow_by(padding, 0)

  // The bits are read a word at a time, up to a lookahead's step past the end.
  bits = List.filled(size.round_up(strip_size) / 8 + 24, u8(0))
  Chains { bytes, size, ends, repeats: bits, candidates: bits }
}

// Links the positions up to `end` at least, and forgets those that no copy from `start` on can
// reach. The dictionary has to be one text that's wholly linked, and the same at each call.
pub simd fn Chains.link(edit self, start: Size, end: Size, dictionary: Chains) {
  require start <= @linked

  from = @linked
  to = min(max(end, from + min_stride), @size).round_up(strip_size)
  @linked = to
  if not @is_searchable() { return }

  has_dictionary = dictionary.is_searchable()

  // The lookahead starts at a whole word of bits, which may be a little before `start`.
  first = start.round_down(64)
  @links.slide(max(first - max_distance, 0), to)
  if has_dictionary { @dictionary_links.slide(first, to) }

  var slots: Slots = [0; strip_size], marks = [u32(0); strip_size], found = [u32(0); strip_size]
  var run = Run {}
  for strip in from..to by strip_size {
    if strip >= run.end and @ends.size == 1 and not has_dictionary { run = @run_from(strip) }

    // Within a run, only its last period can change the heads.
    if strip < run.end { @continue_run(strip, run.period) }
    if strip + strip_size + run.period <= run.end { continue }

    hash_strip(@bytes[strip..], strip, edit slots, edit marks)
    @insert_strip(strip, slots, edit marks, edit found)
    if strip < run.end { continue }

    note_repeats(marks, found, edit @repeats[strip / 8..])
    @links.set_row<strip_size>(
      strip,
      k => position_of(if found[k] == 0 { marks[k] } else { found[k] }),
    )
    if has_dictionary {
      dictionary.look_up(slots, edit found)
      note_repeats(marks, found, edit @candidates[strip / 8..])
      @dictionary_links.set_row<strip_size>(strip, k => position_of(found[k]))
    }
  }

  repeats = @repeats[from / 8..to / 8]
  for i, edit byte in @candidates[from / 8..to / 8] { byte |= repeats[i] }
}

// Adds a strip's positions to the heads of their own texts, and keeps what each head was before.
// Positions that can't start a copy are left with no mark.
inline fn Chains.insert_strip(
  edit self,
  start: Size,
  slots: Slots,
  edit marks: Strip,
  edit found: Strip,
) {
  var at = start
  end = min(start + strip_size, @size)
  while at < end {
    if at == @text_end {
      @text_end = @ends[@next_text]
      @next_text += 1
      @hash_shift = max(max_hash_bits - 2 - u64(@text_end - at).bit_width(), 0)
      @heads.clear()
      @heads.grow_by((1 << max_hash_bits) >> @hash_shift, 0)
    }

    hashed_end = (@text_end - min_length + 1).clamp(at, end)
    insert(slots, marks, at - start, hashed_end - start, @hash_shift, edit @heads, edit found)
    at = min(@text_end, end)
    for k in hashed_end - start..at - start { (marks[k], found[k]) = (0, 0) }
  }

  for k in end - start..strip_size { (marks[k], found[k]) = (0, 0) }
}

// Some whole strips in which each position's first bytes are those of the one a period before it.
data Run { period: Size = 0, end: Size = 0 }

// A period is at least this long, so that links can be copied a vector at a time.
const min_period = 32

// Longer periods aren't looked for, so that a wrong guess costs little.
const max_period = 2048

// Returns the run that starts here, which is empty unless the two periods before are alike too.
// Then each link in it is the one a period before, moved on by a period.
inline fn Chains.run_from(self, start: Size) -> Run {
  if start < 2 * strip_size or @repeats.load_le64(start / 8 - 8) != u64.max_value() {
    return Run {}
  }

  // The longest link is a good guess at the period, since some bytes are usually once in it.
  last_links = @links.row<strip_size>(start - strip_size)
  var longest = u16(1)
  for k in 0..strip_size {
    longest = max(longest, u16.wrap(start - strip_size) +% u16(k) -% last_links[k])
  }

  text = @bytes[..min(@linked + min_length - 1, @size)]
  period = if longest < min_period { min_period.round_up(longest) } else { Int(longest) }
  if period > min(start / 2, max_period) { return Run {} }
  if text[start - 2 * period..start - period] != text[start - period..start] { return Run {} }

  ahead = text[start - period..].common_prefix(text[start..]).size - (min_length - 1)
  if ahead < strip_size { return Run {} }
  Run { period, end: start + ahead.round_down(strip_size) }
}

inline fn Chains.continue_run(edit self, start: Size, period: Size) {
  @repeats[start / 8..(start + strip_size) / 8].fill(0xff)
  for at in start..start + strip_size by min_period {
    earlier = @links.row<min_period>(at - period)
    @links.set_row<min_period>(at, k => earlier[k] +% u16.wrap(period))
  }
}

// A position's mark is what it adds to a head: the position, and its bit in the filter.
inline fn hash_strip(bytes: [u8], start: Size, edit slots: Slots, edit marks: Strip) {
  require bytes.size >= padding

  for k in 0..strip_size {
    hash = hash_at(bytes, k)
    slots[k] = u16(hash >> (32 - max_hash_bits))
    filter_bit = u32(1) << ((hash >> (28 - max_hash_bits)) & 15)
    marks[k] = (u32.wrap(start) <<% 16) | (u32(k) << 16) | filter_bit
  }
}

// The high half of a 64-bit multiplicative hash, worked out in 32-bit parts to suit vectors.
inline fn hash_at(bytes: [u8], at: Size) -> u32 {
  require at + min_length <= bytes.size

  low = u32(bytes[at + 4])
    | (u32(bytes[at]) << 8)
    | (u32(bytes[at + 1]) << 16)
    | (u32(bytes[at + 2]) << 24)
  carry = u32((u64(low) * 0x7f4a_7c15) >> 32)
  carry +% low *% 0x9e37_79b9 +% u32(bytes[at + 3]) *% 0x7f4a_7c15
}

inline fn insert(
  slots: Slots,
  marks: Strip,
  from: Size,
  to: Size,
  shift: HashShift,
  edit heads: [u32],
  edit found: Strip,
) {
  require to <= strip_size

  if shift == 0 {
    edit all_heads = heads[..1 << max_hash_bits]
    for k in from..to { found[k] = add_mark(edit all_heads[slots[k]], marks[k]) }
  } else {
    for k in from..to {
      found[k] = add_mark(edit heads[Int(slots[k]) >> shift], marks[k])
    }
  }
}

inline fn add_mark(edit head: u32, mark: u32) -> u32 {
  before = head
  head = filter_of(before) | mark
  before
}

inline fn position_of(mark: u32) -> u16 { u16(mark >> 16) }

inline fn filter_of(mark: u32) -> u32 { mark & 0xffff }

inline fn Chains.look_up(self, slots: Slots, edit found: Strip) {
  simd.enable_gathers()
  heads = @heads[..]
  shift = @hash_shift
  for k in 0..strip_size { found[k] = heads[u32(slots[k]) >> shift] }
}

inline fn note_repeats(marks: Strip, found: Strip, edit bits: [u8]) {
  require bits.size >= strip_size / 8

  for word in 0..strip_size / 32 {
    is_repeat = masks.bitmask_x32(k => filter_of(found[32 * word + k] & marks[32 * word + k]) != 0)
    bits.store_le32(4 * word, is_repeat)
  }
}

// How many bytes are the same at two places, up to `vector_size`.
pub inline fn same_bytes(earlier: [u8], source: Int, text: [u8], at: Int) -> Int {
  require 0 <= source <= earlier.size - vector_size, 0 <= at <= text.size - vector_size

  (~masks.bitmask_x64(k => earlier[source + k] == text[at + k])).trailing_zeros()
}
