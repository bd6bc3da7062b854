// Searches many positions side by side, before the matcher asks about them.
//
// A search is a series of loads that each wait for the last, and the matcher can't start the next
// search until it knows how long this copy is. But no copy runs across four positions in a row that
// are all new, so the first candidate after those is where the matcher will search. Each such place
// starts a thread of searches, and a round takes one step along every thread.
//
// A note only saves the matcher some work. Where there's none, it does the search itself.

part proofs/lookahead

import masks
import cpu/simd
import cpu/simd512
import ./chains {
  Chains, max_dictionary_probes, max_probes, min_length, same_bytes, vector_size, bit_at,
}
import ./proofs/search { common, common_is, common_splits, depth_of, distance_in, length_in, rank }

// How many positions are covered at a time.
const reach = 1 << 14

// No step is this long, so one never leads out of the notes.
const max_step = 128

// It isn't worth a round to follow fewer threads than this.
const min_threads = 4

// A thread starts at least this often, even if that has to be at a guess.
const guess_interval = 128

const lanes = 16

// How many bytes a lane compares.
pub const lane_size = 16

// What a search found, if it were allowed to run past the end of its block. It's 0 until then.
pub type Note = u32

// If the copy is from the dictionary, this counts back from the dictionary's end.
pub inline fn distance_of(note: Note) -> Int { Int(note & 0xffff) }

pub inline fn length_of(note: Note) -> Int { Int((note >> 16) & 0x3f) }

pub inline fn is_from_dictionary(note: Note) -> Bool { note & dictionary_bit != 0 }

// How far on the next candidate is.
pub inline fn step_of(note: Note) -> Int { Int(note >> 25) }

// If it isn't, the matcher has to do this search itself.
pub inline fn is_settled(note: Note) -> Bool { note & settled_bit != 0 }

// A thread has been here, or is about to be.
const taken_bit = 1 << 22
const dictionary_bit = 1 << 23
const settled_bit = 1 << 24

pub type Lookahead {
  // The notes are for the positions from `start` up to `end`, and then some blank ones.
  pub readonly start: Size = 0,
  pub readonly end: Size = 0,
  pub readonly notes: List<Note> = [],
  // Where each thread has got to, from `start`.
  threads: List<u32> = [],
  // The same, sorted by where they have to search.
  in_text: List<u32> = [],
  in_dictionary: List<u32> = [],
  // A round's notes, in the order of its threads.
  results: List<Note> = [],
  long_ones: List<u32> = [],
}

pub fn Lookahead.new() -> Lookahead { Lookahead {} }

// Drops the notes. Those near the last linked position go stale when more are linked.
pub fn Lookahead.forget(edit self) { @end = 0 }

// Replaces the notes with those for the positions from `at` on.
pub simd fn Lookahead.move_to(edit self, at: Size, text: Chains, dictionary: Chains) {
  claim if dictionary.size >= min_length { @is_sound(text, dictionary) }

  proof flags_keep_finding(0)
  @start = at & ~63
  @end = min(@start + reach, min(text.linked, text.size))
  size = @end - @start
  @notes.clear()
  @notes.grow_by(size, 0)
  @notes.grow_by(max_step, taken_bit)

  // A thread starts at most once in five positions, and the list is written a little past that.
  @threads.grow_to(size / 4 + 32, 0)
  @threads[0] = u32(at - @start)
  count = 1 + find_starts(text, @start, size, edit @threads[1..])
  @threads.truncate(count)
  @results.grow_to(count + 32, 0)
  for thread in @threads {
    invariant every note in @notes { finding_in(note) is none }

    @notes[thread] = taken_bit
  }

  while @threads.size >= min_threads {
    invariant if dictionary.size >= min_length { @is_sound(text, dictionary) }

    @in_text.clear()
    @in_dictionary.clear()
    if dictionary.is_searchable() {
      sort_threads(@threads, text.repeats[@start / 8..], edit @in_text, edit @in_dictionary)
      prove @start % 8 == 0
      prove every thread in @in_text { bit_at(text.repeats, @start + thread) }
      prove every thread in @in_dictionary { not bit_at(text.repeats, @start + thread) }
    } else {
      swap(edit @threads, edit @in_text)
    }

    own = @in_text.size
    other = @in_dictionary.size
    @in_text.grow_by(lanes - 1, u32(at - @start))
    @in_dictionary.grow_by(lanes - 1, u32(at - @start))
    search_text(text, @start, dictionary.is_searchable(), @in_text, edit @results)
    @long_ones.clear()
    find_long_ones(@results, own, edit @long_ones)
    search_further(text, @start, @long_ones, @in_text, edit @results)
    search_dictionary(text, @start, dictionary, @in_dictionary, edit @results[own..])
    prove if dictionary.size >= min_length {
      every i in 0..own {
        is_sound(finding_in(@results[i]), text, @start + @in_text[i], dictionary)
      }
    }

    prove if dictionary.size >= min_length {
      every i in 0..other {
        is_sound(finding_in(@results[own + i]), text, @start + @in_dictionary[i], dictionary)
      }
    }

    @threads.grow_to(own + other, 0)
    var going_on = advance(@in_text[..own], @results[..own], edit @notes, edit @threads)
    prove if dictionary.size >= min_length { @is_sound(text, dictionary) }
    going_on += advance(
      @in_dictionary[..other],
      @results[own..own + other],
      edit @notes,
      edit @threads[going_on..],
    )
    @threads.truncate(going_on)
  }
}

// Lists the places where threads start, and returns how many there are.
simd fn find_starts(text: Chains, start: Size, size: Size, edit threads: [u32]) -> Int {
  require size <= reach

  candidates = text.candidates[..]
  var count = 0, earlier = u64(0), last_start = 0
  for at in 0..size by 64 {
    bits = candidates.load_le64((start + at) / 8)
    pairs = bits | (bits <<% 1)
    covered = (pairs <<% 1) | (pairs <<% 3) | ((u64(1) << (earlier >> 60).bit_width()) - 1)
    earlier = bits
    var starts = bits & ~covered
    last_start = if starts != 0 { at } else { last_start }

    // Where nearly everything repeats, a guess keeps the threads short. It soon falls into step
    // with the thread before it, but is wasted within a long copy.
    if at - last_start >= guess_interval and bits != 0 {
      last_start = at
      guess = bits.trailing_zeros()
      starts = u64(not has_long_copy(text, start + at + guess)) << guess
    }

    var next = count
    count += starts.count_ones()
    while starts != 0 {
      edit slots = threads[next..next + 4]
      for i in 0..4 {
        slots[i] = u32(at + starts.trailing_zeros())
        starts &= starts -% 1
      }

      next += 4
    }
  }

  count
}

inline fn has_long_copy(text: Chains, at: Size) -> Bool {
  same_bytes(text.bytes, at - text.links.distance(at, at), text.bytes, at) >= lane_size
}

simd fn sort_threads(
  threads: [u32],
  repeats: [u8],
  edit in_text: List<u32>,
  edit in_dictionary: List<u32>,
) {
  claim every at in in_text { bit_at(repeats, at) }
  claim every at in in_dictionary { not bit_at(repeats, at) }

  in_text.grow_by(threads.size, 0)
  in_dictionary.grow_by(threads.size, 0)
  var own = 0
  for i, at in threads {
    invariant 0 <= own <= i
    invariant every j in 0..own { bit_at(repeats, in_text[j]) }
    invariant every j in 0..i - own { not bit_at(repeats, in_dictionary[j]) }

    in_text[own] = at
    in_dictionary[i - own] = at
    own += (repeats[at >> 3] >> (at & 7)) & 1
  }

  in_text.truncate(own)
  in_dictionary.truncate(threads.size - own)
}

// A key has a copy's length above its nearness, so the largest key is the best copy.
inline fn key(length: Int, distance: Int) -> Int {
  claim if 0 <= length <= vector_size and 0 <= distance <= 0xffff {
    result == rank(length, distance)
  }

  (length << 16) | (distance ^ 0xffff)
}

// The `lane_size` bytes at each lane's position.
data LaneBytes { low: [u64; lanes], high: [u64; lanes] }

inline fn bytes_at(bytes: [u8], at: [Int; lanes]) -> LaneBytes {
  claim every k in 0..lanes {
    is_word(result.low[k], bytes, at[k]) and is_word(result.high[k], bytes, at[k] + 8)
  }

  var low = [u64(0); lanes], high = [u64(0); lanes]
  for k in 0..lanes {
    invariant every j in 0..k { is_word(high[j], bytes, at[j] + 8) }

    high[k] = bytes.load_le64(at[k] + 8)
  }

  for k in 0..lanes {
    invariant every j in 0..k { is_word(low[j], bytes, at[j]) }

    low[k] = bytes.load_le64(at[k])
  }

  LaneBytes { low, high }
}

inline fn common_lengths(a: LaneBytes, b: LaneBytes) -> [Int; lanes] {
  claim every k in 0..lanes {
    result[k] == common_length(a.low[k] ^ b.low[k], a.high[k] ^ b.high[k])
  }

  var lengths = [0; lanes]
  for k in 0..lanes {
    lengths[k] = common_length(a.low[k] ^ b.low[k], a.high[k] ^ b.high[k])
  }

  lengths
}

inline fn common_length(low: u64, high: u64) -> Int {
  first = low.trailing_zeros()
  (first + (high.trailing_zeros() & -(first >> 6))) >> 3
}

// If the copy may be longer than `longest`, or the next candidate is out of sight, its thread ends
// there.
inline fn note_for(
  best: Int,
  longest: Int,
  may_be_missed: Bool,
  at: Int,
  candidates: [u8],
) -> Note {
  claim if 0 <= best <= rank(longest, 0)
      and longest <= vector_size
      and finding_in(result) is some(found) {
    tells_of(found, best, longest, at, candidates)
      and not found.is_from_dictionary
      and (found.length >= min_length or not may_be_missed)
  }

  is_found = best >> 16 >= min_length
  length = if is_found { (best >> 16) & 0x3f } else { 0 }
  after = at + max(length, 1)
  gap = ((candidates.load_le64(after >> 3) >> (after & 7)) | (1 << 56)).trailing_zeros()
  proof word_has_bits(candidates, after)
  is_whole = (best >> 16 < longest) & (gap < 56)
  step = if is_whole { max(length, 1) + gap } else { 0 }
  flags = if is_whole & (is_found | (not may_be_missed)) {
    settled_bit | taken_bit
  } else {
    taken_bit
  }

  note = u32((step << 25) | flags | (length << 16) | (~best & 0xffff))
  prove is_settled(note) == (is_whole & (is_found | (not may_be_missed)))
  prove length_of(note) == length, step_of(note) == step, not is_from_dictionary(note)
  prove if best >= 0 { distance_of(note) == distance_in(best) }
  proof unfold finding_in(note)
  note
}

// Searches for whole rows of threads, and leaves out the rest.
simd fn search_text(
  text: Chains,
  start: Size,
  has_dictionary: Bool,
  threads: [u32],
  edit results: [Note],
) {
  require results.size >= threads.size
  claim if has_dictionary {
    every i in 0..threads.size - lanes + 1 {
      is_found_in_text(finding_in(results[i]), text, start + threads[i])
    }
  }

  simd.enable_gathers()
  simd512.enable()
  bytes = text.bytes[..]
  links = text.links
  candidates = text.candidates[..]
  for first in 0..threads.size - lanes + 1 by lanes {
    invariant if has_dictionary {
      every i in 0..first {
        is_found_in_text(finding_in(results[i]), text, start + threads[i])
      }
    }

    var at = [0; lanes]
    for k in 0..lanes { at[k] = start + threads[first + k] }
    ahead = bytes_at(bytes, at)

    var source = copy at, distance = [0; lanes], last_distance = [0; lanes], best = [0; lanes]
    for probe in 0..max_probes {
      invariant every k in 0..lanes { source[k] == source_in_batch(text, at[k], probe) }
      invariant every k in 0..lanes { best[k] == best_in_batch(text, at[k], probe, lane_size) }

      for k in 0..lanes { last_distance[k] = distance[k] }
      distance = links.distances(source, at)
      for k in 0..lanes { source[k] = at[k] - distance[k] }
      prove every k in 0..lanes { source[k] == source_in_batch(text, at[k], probe + 1) }
      lengths = common_lengths(bytes_at(bytes, source), ahead)
      prove every k in 0..lanes {
        lengths[k] == common(bytes, source[k], bytes, at[k], lane_size)
      } by {
        lane_has_common(bytes, source[k], bytes, at[k])
      }

      for k in 0..lanes {
        invariant every j in 0..lanes {
          best[j] == best_in_batch(text, at[j], probe + Int(j < k), lane_size)
        }

        best[k] = max(best[k], key(lengths[k], distance[k]))
      }
    }

    // If nothing is found and there are more places to look, the matcher may yet find a copy.
    for k in 0..lanes {
      invariant if has_dictionary {
        every i in 0..first + k {
          is_found_in_text(finding_in(results[i]), text, start + threads[i])
        }
      }

      may_be_missed = has_dictionary | (distance[k] != last_distance[k])
      results[first + k] = note_for(best[k], lane_size, may_be_missed, at[k], candidates)
      prove if has_dictionary {
        is_found_in_text(finding_in(results[first + k]), text, at[k])
      } by {
        unfold is_found_in_text(finding_in(results[first + k]), text, at[k])
      }
    }
  }
}

simd fn find_long_ones(results: [Note], count: Size, edit long_ones: List<u32>) {
  for first in 0..count by 32 {
    row = results[first..first + 32]
    var is_long = masks.bitmask_x32(k => length_of(row[k]) == lane_size)
    while is_long != 0 and first + is_long.trailing_zeros() < count {
      long_ones.push(u32(first + is_long.trailing_zeros()))
      is_long &= is_long - 1
    }
  }
}

// Searches again for the threads whose copies were as long as a lane could tell.
simd fn search_further(
  text: Chains,
  start: Size,
  long_ones: [u32],
  threads: [u32],
  edit results: [Note],
) {
  claim every i in 0..min(threads.size, results.size) {
    results[i] == (old results)[i]
      or is_found_in_text(finding_in(results[i]), text, start + threads[i])
  }

  bytes = text.bytes[..]
  links = text.links
  for i in long_ones {
    invariant every j in 0..min(threads.size, results.size) {
      results[j] == (old results)[j]
        or is_found_in_text(finding_in(results[j]), text, start + threads[j])
    }

    at = start + threads[i]
    var source = at, best = 0
    for probe in 0..max_probes {
      invariant source == source_in_batch(text, at, probe)
      invariant best == best_in_batch(text, at, probe, vector_size)

      distance = links.distance(source, at)
      source = at - distance
      best = max(best, key(same_bytes(bytes, source, bytes, at), distance))
    }

    results[i] = note_for(best, vector_size, true, at, text.candidates)
    proof unfold is_found_in_text(finding_in(results[i]), text, at)
  }
}

simd fn search_dictionary(
  text: Chains,
  start: Size,
  dictionary: Chains,
  threads: [u32],
  edit results: [Note],
) {
  require results.size >= threads.size
  claim every i in 0..threads.size - lanes + 1 {
    is_found_in_dictionary(finding_in(results[i]), text, start + threads[i], dictionary)
  }

  simd.enable_gathers()
  simd512.enable()
  bytes = text.bytes[..]
  first_links = text.dictionary_links
  candidates = text.candidates[..]
  dictionary_bytes = dictionary.bytes[..]
  links = dictionary.links
  size = dictionary.size
  for first in 0..threads.size - lanes + 1 by lanes {
    invariant every i in 0..first {
      is_found_in_dictionary(finding_in(results[i]), text, start + threads[i], dictionary)
    }

    var at = [0; lanes]
    for k in 0..lanes { at[k] = start + threads[first + k] }
    ahead = bytes_at(bytes, at)

    var depth = [0; lanes], source = [0; lanes], best = [0; lanes]
    depth = first_links.distances(at, [size; lanes])
    for probe in 0..max_dictionary_probes {
      invariant if probe > 0 {
        every k in 0..lanes { source[k] == size - depth[k] }
      }

      invariant every k in 0..lanes {
        depth[k] == depth_of(dictionary, first_links.at(at[k]), probe - 1)
      }

      invariant every k in 0..lanes { best[k] == best_beside_batch(text, at[k], dictionary, probe) }

      if probe > 0 {
        prove every k in 0..lanes { source[k] == size - depth[k] }
        further = links.distances(source, [size; lanes])
        for k in 0..lanes { depth[k] = max(depth[k], further[k]) }
      }

      prove every k in 0..lanes {
        depth[k] == depth_of(dictionary, first_links.at(at[k]), probe)
      }

      for k in 0..lanes { source[k] = size - depth[k] }
      lengths = common_lengths(bytes_at(dictionary_bytes, source), ahead)
      prove every k in 0..lanes {
        lengths[k] == common(dictionary_bytes, source[k], bytes, at[k], lane_size)
      } by {
        lane_has_common(dictionary_bytes, source[k], bytes, at[k])
      }

      for k in 0..lanes {
        invariant every j in 0..lanes {
          best[j] == best_beside_batch(text, at[j], dictionary, probe + Int(j < k))
        }

        best[k] = max(best[k], key(min(lengths[k], depth[k]), depth[k]))
      }
    }

    for k in 0..lanes {
      invariant every i in 0..first + k {
        is_found_in_dictionary(finding_in(results[i]), text, start + threads[i], dictionary)
      }

      note = note_for(best[k], lane_size, false, at[k], candidates)
      results[first + k] = note | dictionary_bit
      prove is_found_in_dictionary(finding_in(note | dictionary_bit), text, at[k], dictionary) by {
        flags_keep_finding(note)
        unfold is_found_in_dictionary(finding_in(note | dictionary_bit), text, at[k], dictionary)
      }
    }
  }
}

// Stores each thread's note, and lists where it gets to, unless another has been there first.
// Returns how many go on.
fn advance(threads: [u32], results: [Note], edit notes: [Note], edit going_on: [u32]) -> Int {
  require threads.size == results.size, threads.size <= going_on.size
  claim every at in 0..notes.size {
    finding_in(notes[at]) == finding_in((old notes)[at])
      or is_noted(finding_in(notes[at]), at, threads, results)
  }

  var count = 0
  for i, at in threads {
    invariant every other in 0..notes.size {
      finding_in(notes[other]) == finding_in((old notes)[other])
        or is_noted(finding_in(notes[other]), other, threads, results)
    }

    notes[at] = results[i]
    next = Int(at) + step_of(results[i])
    before = notes[next]
    notes[next] = before | taken_bit
    proof flags_keep_finding(before)
    going_on[count] = u32(next)
    count += Int(before == 0)
  }

  count
}
