// Links each position in a text to the last one whose first `min_length` bytes had the same hash,
// and notes the positions where a copy may start. All of that is done before any search, in loops
// that have no branch to mispredict.

import masks
import cpu/simd

pub const min_length = 5

// These trade size for speed, and aren't part of the format.
const max_hash_bits = 15
pub const max_probes = 4
pub const max_dictionary_probes = 2

// How many bytes are compared at once.
pub const vector_size = 32

// Positions are hashed this many at a time.
const strip_size = 256

// The spare bytes after the last text, so that hashing and comparing can read whole vectors.
pub const padding = strip_size + 64

type Strip = [u32; strip_size]
type Slot = u16 where it < 1 << max_hash_bits
type Slots = [Slot; strip_size]
type HashShift = Int where 0 <= it < max_hash_bits

// The chains of one or more texts that lie end to end. A chain never leaves its own text.
//
// Positions are stored modulo 2^16. One that's so old that it has wrapped does no harm: its chain
// had nothing left within a copy's reach, and a copy's bytes are always compared.
pub type Chains {
  // The texts, and then the padding.
  pub readonly bytes: List<u8>,
  // How many bytes the texts have.
  pub readonly size: Size,
  // The position that each one is linked to, which is itself if it starts a chain.
  pub readonly links: List<u8>,
  // Where each position's search of the dictionary starts.
  pub readonly dictionary_links: List<u8>,
  // A bit for each position, which is set unless its first bytes are certainly new to its text.
  pub readonly repeats: List<u8>,
  // The same, unless they're certainly new to the dictionary too.
  pub readonly candidates: List<u8>,
  // For each hash in the last text, its last position, and below that a 16-bit Bloom filter of
  // the bytes that have had it.
  heads: List<u32>,
  hash_shift: HashShift,
}

pub const no_dictionary = Chains {
  bytes: [],
  size: 0,
  links: [],
  dictionary_links: [],
  repeats: [],
  candidates: [],
  heads: [],
  hash_shift: 0,
}

pub fn Chains.is_searchable(self) -> Bool { @size >= min_length }

pub fn Chains.of_text(take text: List<u8>) -> Chains {
  size = text.size
  Chains(text, [size], no_dictionary)
}

// Each text stops at one of the `ends`. The dictionary has to be one text.
pub simd fn Chains.new(take bytes: List<u8>, ends: [Size], dictionary: Chains) -> Chains {
  size = bytes.size
  bytes.grow_by(padding, 0)
  room = size.round_up(strip_size)
  has_dictionary = dictionary.is_searchable()
  var links = List.filled(2 * room + 8, u8(0)), repeats = List.filled(room / 8 + 24, u8(0))
  var dictionary_links = List.filled(if has_dictionary { 2 * room + 8 } else { 0 }, u8(0))
  var candidates = copy repeats, heads = List<u32>(), hash_shift: HashShift = 0

  var slots: Slots = [0; strip_size], marks = [u32(0); strip_size], found = [u32(0); strip_size]
  var text_end = 0, next_text = 0, run = Run {}
  for start in 0..if size >= min_length { room } else { 0 } by strip_size {
    if start >= run.end and ends.size == 1 and not has_dictionary {
      run = run_from(start, bytes[..size], links, repeats)
    }

    // Within a run, only its last period can change the heads.
    if start < run.end {
      continue_run(start, run.period, edit links, edit repeats)
      if start + strip_size + run.period <= run.end { continue }
    }

    hash_strip(bytes[start..], start, edit slots, edit marks)

    var at = start
    end = min(start + strip_size, size)
    while at < end {
      if at == text_end {
        text_end = ends[next_text]
        next_text += 1
        hash_shift = max(max_hash_bits - 2 - u64(text_end - at).bit_width(), 0)
        heads.clear()
        heads.grow_by((1 << max_hash_bits) >> hash_shift, 0)
      }

      hashed_end = (text_end - min_length + 1).clamp(at, end)
      insert(slots, marks, at - start, hashed_end - start, hash_shift, edit heads, edit found)
      at = min(text_end, end)

      // These are too near their text's end to start a copy.
      for k in hashed_end - start..at - start { (marks[k], found[k]) = (0, 0) }
    }

    if start < run.end { continue }

    for k in end - start..strip_size { (marks[k], found[k]) = (0, 0) }
    note_repeats(marks, found, edit repeats[start / 8..])
    edit strip_links = links[2 * start..2 * (start + strip_size)]
    for k in 0..strip_size {
      strip_links.store_le16(2 * k, position_of(if found[k] == 0 { marks[k] } else { found[k] }))
    }

    if has_dictionary {
      dictionary.look_up(slots, edit found)
      note_repeats(marks, found, edit candidates[start / 8..])
      edit first_probes = dictionary_links[2 * start..2 * (start + strip_size)]
      for k in 0..strip_size { first_probes.store_le16(2 * k, position_of(found[k])) }
    }
  }

  for i, edit byte in candidates { byte |= repeats[i] }
  Chains { bytes, size, links, dictionary_links, repeats, candidates, heads, hash_shift }
}

// Some whole strips in which each position's first bytes are those of the one a period before it.
data Run { period: Size = 0, end: Size = 0 }

// A period is at least this long, so that links can be copied a vector at a time.
const min_period = 32

// Longer periods aren't looked for, so that a wrong guess costs little.
const max_period = 2048

// Returns the run that starts here, which is empty unless the two periods before are alike too.
// Then each link in it is the one a period before, moved on by a period.
inline fn run_from(start: Size, text: [u8], links: [u8], repeats: [u8]) -> Run {
  if start < 2 * strip_size or repeats.load_le64(start / 8 - 8) != u64.max_value() { return Run {} }

  // The longest link is a good guess at the period, since some bytes are usually once in it.
  last_links = links[2 * (start - strip_size)..2 * start]
  var longest = u16(1)
  for k in 0..strip_size {
    longest = max(longest, u16.wrap(start - strip_size) +% u16(k) -% last_links.load_le16(2 * k))
  }

  period = if longest < min_period { min_period.round_up(longest) } else { Int(longest) }
  if period > min(start / 2, max_period) { return Run {} }
  if text[start - 2 * period..start - period] != text[start - period..start] { return Run {} }

  ahead = text[start - period..].common_prefix(text[start..]).size - (min_length - 1)
  if ahead < strip_size { return Run {} }
  Run { period, end: start + ahead.round_down(strip_size) }
}

inline fn continue_run(start: Size, period: Size, edit links: [u8], edit repeats: [u8]) {
  repeats[start / 8..(start + strip_size) / 8].fill(0xff)
  for at in start..start + strip_size by min_period {
    var row = [u16(0); min_period]
    earlier = links[2 * (at - period)..2 * (at - period + min_period)]
    for k in 0..min_period { row[k] = earlier.load_le16(2 * k) +% u16.wrap(period) }
    edit later = links[2 * at..2 * (at + min_period)]
    for k in 0..min_period { later.store_le16(2 * k, row[k]) }
  }
}

// A position's mark is what it adds to a head: the position, and its bit in the filter.
inline fn hash_strip(bytes: [u8], start: Size, edit slots: Slots, edit marks: Strip) {
  require bytes.size >= padding

  for k in 0..strip_size {
    hash = hash_at(bytes, k)
    slots[k] = u16(hash >> (32 - max_hash_bits))
    filter_bit = u32(1) << ((hash >> (28 - max_hash_bits)) & 15)
    marks[k] = (u32.wrap(start) <<% 16) | (u32(k) << 16) | filter_bit
  }
}

// The high half of a 64-bit multiplicative hash, worked out in 32-bit parts to suit vectors.
inline fn hash_at(bytes: [u8], at: Size) -> u32 {
  require at + min_length <= bytes.size

  low = u32(bytes[at + 4])
    | (u32(bytes[at]) << 8)
    | (u32(bytes[at + 1]) << 16)
    | (u32(bytes[at + 2]) << 24)
  carry = u32((u64(low) * 0x7f4a_7c15) >> 32)
  carry +% low *% 0x9e37_79b9 +% u32(bytes[at + 3]) *% 0x7f4a_7c15
}

// Adds some of a strip's positions to their heads, and keeps what each head was before.
inline fn insert(
  slots: Slots,
  marks: Strip,
  from: Size,
  to: Size,
  shift: HashShift,
  edit heads: [u32],
  edit found: Strip,
) {
  require to <= strip_size

  if shift == 0 {
    edit all_heads = heads[..1 << max_hash_bits]
    for k in from..to { found[k] = add_mark(edit all_heads[slots[k]], marks[k]) }
  } else {
    for k in from..to {
      found[k] = add_mark(edit heads[Int(slots[k]) >> shift], marks[k])
    }
  }
}

inline fn add_mark(edit head: u32, mark: u32) -> u32 {
  before = head
  head = filter_of(before) | mark
  before
}

inline fn position_of(mark: u32) -> u16 { u16(mark >> 16) }

inline fn filter_of(mark: u32) -> u32 { mark & 0xffff }

inline fn Chains.look_up(self, slots: Slots, edit found: Strip) {
  simd.enable_gathers()
  heads = @heads[..]
  shift = @hash_shift
  for k in 0..strip_size { found[k] = heads[u32(slots[k]) >> shift] }
}

inline fn note_repeats(marks: Strip, found: Strip, edit bits: [u8]) {
  require bits.size >= strip_size / 8

  for word in 0..strip_size / 32 {
    is_repeat = masks.bitmask_x32(k => filter_of(found[32 * word + k] & marks[32 * word + k]) != 0)
    bits.store_le32(4 * word, is_repeat)
  }
}

// How far back from `from` a source's link leads, modulo 2^16.
pub inline fn link_distance(links: [u8], source: Size, from: Size) -> Int {
  Int(u16.wrap(from) -% links.load_le16(2 * source))
}

// How many bytes are the same at two places, up to `vector_size`.
pub inline fn same_bytes(earlier: [u8], source: Int, text: [u8], at: Int) -> Int {
  require 0 <= source <= earlier.size - vector_size, 0 <= at <= text.size - vector_size

  (~masks.bitmask_x32(k => earlier[source + k] == text[at + k])).trailing_zeros()
}
