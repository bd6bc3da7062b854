// Searches many positions side by side, before the matcher asks about them.
//
// A search is a series of loads that each wait for the last, and the matcher can't start the next
// search until it knows how long this copy is. But no copy runs across four positions in a row that
// are all new, so the first candidate after those is where the matcher will search. Each such place
// starts a thread of searches, and a round takes one step along every thread.
//
// A note only saves the matcher some work. Where there's none, it does the search itself.

part proofs/lookahead

import masks
import cpu/simd
import cpu/simd512
import ./chains {
  Chains, max_dictionary_probes, max_probes, min_length, same_bytes, vector_size, bit_at,
  can_search_at, can_search_from, is_in_window,
}
import ./proofs/search { common, common_is, common_splits, depth_of, distance_in, length_in, rank }

// How many positions are covered at a time.
const reach = 1 << 14

// No step is this long, so one never leads out of the notes.
const max_step = 128

// It isn't worth a round to follow fewer threads than this.
const min_threads = 4

// A thread starts at least this often, even if that has to be at a guess.
const guess_interval = 128

const lanes = 16

// How many bytes a lane compares.
pub const lane_size = 16

// What a search found, if it were allowed to run past the end of its block. It's 0 until then.
pub type Note = u32

// If the copy is from the dictionary, this counts back from the dictionary's end.
pub inline fn distance_of(note: Note) -> Int { Int(note & 0xffff) }

pub inline fn length_of(note: Note) -> Int { Int((note >> 16) & 0x3f) }

pub inline fn is_from_dictionary(note: Note) -> Bool { note & dictionary_bit != 0 }

// How far on the next candidate is.
pub inline fn step_of(note: Note) -> Int { Int(note >> 25) }

// If it isn't, the matcher has to do this search itself.
pub inline fn is_settled(note: Note) -> Bool { note & settled_bit != 0 }

// A thread has been here, or is about to be.
const taken_bit = 1 << 22
const dictionary_bit = 1 << 23
const settled_bit = 1 << 24

pub type Lookahead {
  // The notes are for the positions from `start` up to `end`, and then some blank ones.
  pub readonly start: Size = 0,
  pub readonly end: Size = 0,
  pub readonly notes: List<Note> = [],
  // Where each thread has got to, from `start`.
  threads: List<u32> = [],
  // The same, sorted by where they have to search.
  in_text: List<u32> = [],
  in_dictionary: List<u32> = [],
  // A round's notes, in the order of its threads.
  results: List<Note> = [],
  long_ones: List<u32> = [],
}

pub fn Lookahead.new() -> Lookahead { Lookahead {} }

// Drops the notes. Those near the last linked position go stale when more are linked.
pub fn Lookahead.forget(edit self) { @end = 0 }

// Replaces the notes with those for the positions from `at` on.
pub simd fn Lookahead.move_to(edit self, at: Size, text: Chains, dictionary: Chains) {
  proved require text.can_search(at, dictionary), at < min(text.linked, text.size)
  claim never panics
  claim terminates
  claim @is_sound(text, dictionary), @has_margin(), @start <= at < @end

  proof flags_keep_finding(0)
  @start = at & ~63
  @end = min(@start + reach, min(text.linked, text.size))
  size = (@end - @start).round_up(64)
  @notes.clear()
  @notes.grow_by(size, 0)
  @notes.grow_by(max_step, taken_bit)

  // A thread starts at most once in five positions, and the list is written a little past that.
  @threads.grow_to(size / 4 + 32, 0)
  @threads[0] = u32(at - @start)
  count = 1 + find_starts(text, @start, size, edit @threads[1..])
  @threads.truncate(count)
  @results.grow_to(count + 32, 0)
  for thread in @threads { @notes[thread] = taken_bit }

  while @threads.size >= min_threads {
    invariant are_below(@threads, size), @threads.size + 32 <= @results.size, @threads.size <= reach
    decreases blank_count(@notes) + @threads.size

    @in_text.clear()
    @in_dictionary.clear()
    if dictionary.is_searchable() {
      sort_threads(@threads, text.repeats[@start / 8..], edit @in_text, edit @in_dictionary)
      prove every thread in @in_text { bit_at(text.repeats, @start + thread) }
      prove every thread in @in_dictionary { not bit_at(text.repeats, @start + thread) }
    } else {
      swap(edit @threads, edit @in_text)
    }

    own = @in_text.size
    other = @in_dictionary.size
    @in_text.grow_by(lanes - 1, u32(at - @start))
    @in_dictionary.grow_by(lanes - 1, u32(at - @start))
    search_text(text, @start, dictionary.is_searchable(), @in_text, edit @results)
    @long_ones.clear()
    find_long_ones(@results, own, edit @long_ones)
    search_further(
      text,
      @start,
      proof_only(dictionary.is_searchable()),
      @long_ones,
      @in_text,
      edit @results,
    )
    search_dictionary(text, @start, dictionary, @in_dictionary, edit @results[own..])

    @threads.grow_to(own + other, 0)
    var going_on = advance(@in_text[..own], @results[..own], edit @notes, edit @threads)
    going_on += advance(
      @in_dictionary[..other],
      @results[own..own + other],
      edit @notes,
      edit @threads[going_on..],
    )
    @threads.truncate(going_on)
  }
}

// Lists the places where threads start, and returns how many there are.
simd fn find_starts(text: Chains, start: Size, size: Size, edit threads: [u32]) -> Int {
  require size <= reach
  proved require size % 64 == 0,
    can_search_from(text, start),
    start + size <= text.linked,
    threads.size >= size / 4 + 4
  claim never panics
  claim terminates
  claim 0 <= result <= size / 4, are_below(threads[..result], size)

  candidates = text.candidates[..]
  var count = 0, earlier = u64(0), last_start = 0
  for at in 0..size by 64 {
    invariant 0 <= count <= at / 4, are_below(threads[..count], size), 0 <= last_start <= at
    invariant at % 64 == 0

    prove at + 64 <= size
    bits = candidates.load_le64((start + at) / 8)

    // A position is covered if any of the four before it is a candidate. The two shifts of `pairs`
    // move each bit on by 1 to 4, and the last term does so for the top four of the word before.
    // Four is `min_length - 1`. Another number would change only the speed, but `threads` has room
    // for just one start in four positions, which `starts_are_apart` proves of these shifts.
    pairs = bits | (bits <<% 1)
    covered = (pairs <<% 1) | (pairs <<% 3) | ((u64(1) << (earlier >> 60).bit_width()) - 1)
    earlier = bits
    var starts = bits & ~covered
    proof starts_are_apart(bits, covered)
    last_start = if starts != 0 { at } else { last_start }

    // Where nearly everything repeats, a guess keeps the threads short. It soon falls into step
    // with the thread before it, but is wasted within a long copy.
    if at - last_start >= guess_interval and bits != 0 {
      last_start = at
      guess = bits.trailing_zeros()
      starts = u64(not has_long_copy(text, start + at + guess)) << guess
    }

    var next = count
    prove starts.count_ones() <= 16
    count += starts.count_ones()
    while starts != 0 {
      invariant next >= 0,
        starts.count_ones() == max(count - next, 0),
        are_below(threads[..min(next, count)], size)
      decreases count - next

      edit slots = threads[next..next + 4]
      for i in 0..4 {
        invariant starts.count_ones() == max(count - next - i, 0)
        invariant every j in 0..min(i, count - next) { slots[j] < size }

        proof lowest_bit_is_cleared(starts)
        slots[i] = u32(at + starts.trailing_zeros())
        starts &= starts -% 1
      }

      next += 4
    }
  }

  count
}

inline fn has_long_copy(text: Chains, at: Size) -> Bool {
  proved require can_search_at(text, at)

  same_bytes(text.bytes, at - text.links.distance(at, at), text.bytes, at) >= lane_size
}

simd fn sort_threads(
  threads: [u32],
  repeats: [u8],
  edit in_text: List<u32>,
  edit in_dictionary: List<u32>,
) {
  proved require in_text.is_empty(), in_dictionary.is_empty(), are_below(threads, 8 * repeats.size)
  claim never panics
  claim in_text.size + in_dictionary.size == threads.size
  claim every at in in_text { threads.has(at) }, every at in in_dictionary { threads.has(at) }
  claim every at in in_text { bit_at(repeats, at) }
  claim every at in in_dictionary { not bit_at(repeats, at) }

  in_text.grow_by(threads.size, 0)
  in_dictionary.grow_by(threads.size, 0)
  var own = 0
  for i, at in threads {
    in_text[own] = at
    in_dictionary[i - own] = at
    own += (repeats[at >> 3] >> (at & 7)) & 1
  }

  in_text.truncate(own)
  in_dictionary.truncate(threads.size - own)
}

// A key has a copy's length above its nearness, so the largest key is the best copy.
inline fn key(length: Int, distance: Int) -> Int {
  claim if 0 <= length <= vector_size and 0 <= distance <= 0xffff {
    result == rank(length, distance)
  }

  (length << 16) | (distance ^ 0xffff)
}

// The `lane_size` bytes at each lane's position.
data LaneBytes { low: [u64; lanes], high: [u64; lanes] }

inline fn bytes_at(bytes: [u8], at: [Int; lanes]) -> LaneBytes {
  proved require every k in 0..lanes { 0 <= at[k] <= bytes.size - lane_size }
  claim never panics
  claim every k in 0..lanes {
    is_word(result.low[k], bytes, at[k]) and is_word(result.high[k], bytes, at[k] + 8)
  }

  var low = [u64(0); lanes], high = [u64(0); lanes]
  for k in 0..lanes { high[k] = bytes.load_le64(at[k] + 8) }

  for k in 0..lanes { low[k] = bytes.load_le64(at[k]) }

  LaneBytes { low, high }
}

inline fn common_lengths(a: LaneBytes, b: LaneBytes) -> [Int; lanes] {
  claim every k in 0..lanes {
    result[k] == common_length(a.low[k] ^ b.low[k], a.high[k] ^ b.high[k])
  }

  var lengths = [0; lanes]
  for k in 0..lanes {
    lengths[k] = common_length(a.low[k] ^ b.low[k], a.high[k] ^ b.high[k])
  }

  lengths
}

inline fn common_length(low: u64, high: u64) -> Int {
  first = low.trailing_zeros()
  (first + (high.trailing_zeros() & -(first >> 6))) >> 3
}

// If the copy may be longer than `longest`, or the next candidate is out of sight, its thread ends
// there.
inline fn note_for(
  best: Int,
  longest: Int,
  may_be_missed: Bool,
  at: Int,
  candidates: [u8],
) -> Note {
  claim if 0 <= best <= rank(longest, 0)
      and longest <= vector_size
      and finding_in(result) is some(found) {
    tells_of(found, best, longest, at, candidates)
      and not found.is_from_dictionary
      and (found.length >= min_length or not may_be_missed)
  }

  is_found = best >> 16 >= min_length
  length = if is_found { (best >> 16) & 0x3f } else { 0 }
  after = at + max(length, 1)
  gap = ((candidates.load_le64(after >> 3) >> (after & 7)) | (1 << 56)).trailing_zeros()
  proof word_has_bits(candidates, after)
  is_whole = (best >> 16 < longest) & (gap < 56)
  step = if is_whole { max(length, 1) + gap } else { 0 }
  flags = if is_whole & (is_found | (not may_be_missed)) {
    settled_bit | taken_bit
  } else {
    taken_bit
  }

  note = u32((step << 25) | flags | (length << 16) | (~best & 0xffff))
  prove is_settled(note) == (is_whole & (is_found | (not may_be_missed)))
  prove length_of(note) == length, step_of(note) == step, not is_from_dictionary(note)
  prove if best >= 0 { distance_of(note) == distance_in(best) }
  proof unfold finding_in(note)
  note
}

// Searches for whole rows of threads, and leaves out the rest.
simd fn search_text(
  text: Chains,
  start: Size,
  has_dictionary: Bool,
  threads: [u32],
  edit results: [Note],
) {
  require results.size >= threads.size
  proved require can_search_from(text, start), are_below(threads, text.linked - start)
  claim never panics
  claim every i in 0..threads.size - lanes + 1 {
    is_found_in_text(finding_in(results[i]), text, start + threads[i], has_dictionary)
  }

  simd.enable_gathers()
  simd512.enable()
  bytes = text.bytes[..]
  links = text.links
  candidates = text.candidates[..]
  for first in 0..threads.size - lanes + 1 by lanes {
    invariant every i in 0..first {
      is_found_in_text(finding_in(results[i]), text, start + threads[i], has_dictionary)
    }

    var at = [0; lanes]
    for k in 0..lanes { at[k] = start + threads[first + k] }
    ahead = bytes_at(bytes, at)

    prove every k in 0..lanes { can_search_at(text, at[k]) }
    var source = copy at, distance = [0; lanes], last_distance = [0; lanes], best = [0; lanes]
    for probe in 0..max_probes {
      invariant every k in 0..lanes { source[k] == source_in_batch(text, at[k], probe) }
      invariant every k in 0..lanes { best[k] == best_in_batch(text, at[k], probe, lane_size) }

      for k in 0..lanes { last_distance[k] = distance[k] }
      prove every k in 0..lanes { is_in_window(text, source[k]) } by {
        source_is_in_window(text, at[k], probe)
      }

      distance = links.distances(source, at)
      for k in 0..lanes { source[k] = at[k] - distance[k] }
      prove every k in 0..lanes { source[k] == source_in_batch(text, at[k], probe + 1) }
      prove every k in 0..lanes { is_in_window(text, source[k]) } by {
        source_is_in_window(text, at[k], probe + 1)
      }

      lengths = common_lengths(bytes_at(bytes, source), ahead)
      prove every k in 0..lanes {
        lengths[k] == common(bytes, source[k], bytes, at[k], lane_size)
      } by {
        lane_has_common(bytes, source[k], bytes, at[k])
      }

      for k in 0..lanes {
        invariant every j in 0..lanes {
          best[j] == best_in_batch(text, at[j], probe + Int(j < k), lane_size)
        }

        best[k] = max(best[k], key(lengths[k], distance[k]))
      }
    }

    // If nothing is found and there are more places to look, the matcher may yet find a copy.
    for k in 0..lanes {
      invariant every i in 0..first + k {
        is_found_in_text(finding_in(results[i]), text, start + threads[i], has_dictionary)
      }

      may_be_missed = has_dictionary | (distance[k] != last_distance[k])
      results[first + k] = note_for(best[k], lane_size, may_be_missed, at[k], candidates)
      prove is_found_in_text(finding_in(results[first + k]), text, at[k], has_dictionary) by {
        unfold is_found_in_text(finding_in(results[first + k]), text, at[k], has_dictionary)
      }
    }
  }
}

simd fn find_long_ones(results: [Note], count: Size, edit long_ones: List<u32>) {
  proved require count + 32 <= results.size, count <= reach, are_below(long_ones, count)
  claim never panics
  claim terminates
  claim are_below(long_ones, count)

  for first in 0..count by 32 {
    row = results[first..first + 32]
    var is_long = masks.bitmask_x32(k => length_of(row[k]) == lane_size)
    while is_long != 0 and first + is_long.trailing_zeros() < count {
      long_ones.push(u32(first + is_long.trailing_zeros()))
      is_long &= is_long - 1
    }
  }
}

// Searches again for the threads whose copies were as long as a lane could tell.
simd fn search_further(
  text: Chains,
  start: Size,
  has_dictionary: ProofOnly<Bool>,
  long_ones: [u32],
  threads: [u32],
  edit results: [Note],
) {
  proved require can_search_from(text, start), are_below(threads, text.linked - start)
  proved require are_below(long_ones, min(threads.size, results.size))
  claim never panics
  claim every i in 0..min(threads.size, results.size) {
    results[i] == (old results)[i]
      or is_found_in_text(finding_in(results[i]), text, start + threads[i], has_dictionary)
  }

  bytes = text.bytes[..]
  links = text.links
  for i in long_ones {
    at = start + threads[i]
    var source = at, best = 0
    for probe in 0..max_probes {
      invariant source == source_in_batch(text, at, probe)
      invariant best == best_in_batch(text, at, probe, vector_size)

      distance = links.distance(source, at)
      source = at - distance
      best = max(best, key(same_bytes(bytes, source, bytes, at), distance))
    }

    results[i] = note_for(best, vector_size, true, at, text.candidates)
  }
}

simd fn search_dictionary(
  text: Chains,
  start: Size,
  dictionary: Chains,
  threads: [u32],
  edit results: [Note],
) {
  require results.size >= threads.size
  proved require text.can_search(start, dictionary), are_below(threads, text.linked - start)
  proved require dictionary.size >= min_length or threads.size < lanes
  claim never panics
  claim every i in 0..threads.size - lanes + 1 {
    is_found_in_dictionary(finding_in(results[i]), text, start + threads[i], dictionary)
  }

  simd.enable_gathers()
  simd512.enable()
  bytes = text.bytes[..]
  first_links = text.dictionary_links
  candidates = text.candidates[..]
  dictionary_bytes = dictionary.bytes[..]
  links = dictionary.links
  size = dictionary.size
  for first in 0..threads.size - lanes + 1 by lanes {
    invariant every i in 0..first {
      is_found_in_dictionary(finding_in(results[i]), text, start + threads[i], dictionary)
    }

    var at = [0; lanes]
    for k in 0..lanes { at[k] = start + threads[first + k] }
    ahead = bytes_at(bytes, at)

    var depth = [0; lanes], source = [0; lanes], best = [0; lanes]
    depth = first_links.distances(at, [size; lanes])
    for probe in 0..max_dictionary_probes {
      invariant if probe > 0 {
        every k in 0..lanes { source[k] == size - depth[k] }
      }

      invariant every k in 0..lanes {
        depth[k] == depth_of(dictionary, first_links.at(at[k]), probe - 1)
      }

      invariant every k in 0..lanes { best[k] == best_beside_batch(text, at[k], dictionary, probe) }
      invariant every k in 0..lanes { depth[k] <= size }

      if probe > 0 {
        prove every k in 0..lanes { source[k] == size - depth[k] }
        further = links.distances(source, [size; lanes])
        for k in 0..lanes { depth[k] = max(depth[k], further[k]) }
      }

      prove every k in 0..lanes {
        depth[k] == depth_of(dictionary, first_links.at(at[k]), probe)
      }

      prove every k in 0..lanes { depth[k] <= size } by {
        depth_is_in_dictionary(dictionary, first_links.at(at[k]), probe)
      }

      for k in 0..lanes { source[k] = size - depth[k] }
      lengths = common_lengths(bytes_at(dictionary_bytes, source), ahead)
      prove every k in 0..lanes {
        lengths[k] == common(dictionary_bytes, source[k], bytes, at[k], lane_size)
      } by {
        lane_has_common(dictionary_bytes, source[k], bytes, at[k])
      }

      for k in 0..lanes {
        invariant every j in 0..lanes {
          best[j] == best_beside_batch(text, at[j], dictionary, probe + Int(j < k))
        }

        best[k] = max(best[k], key(min(lengths[k], depth[k]), depth[k]))
      }
    }

    for k in 0..lanes {
      invariant every i in 0..first + k {
        is_found_in_dictionary(finding_in(results[i]), text, start + threads[i], dictionary)
      }

      note = note_for(best[k], lane_size, false, at[k], candidates)
      results[first + k] = note | dictionary_bit
      prove is_found_in_dictionary(finding_in(note | dictionary_bit), text, at[k], dictionary) by {
        flags_keep_finding(note)
        unfold is_found_in_dictionary(finding_in(note | dictionary_bit), text, at[k], dictionary)
      }
    }
  }
}

// Stores each thread's note, and lists where it gets to, unless another has been there first.
// Returns how many go on.
fn advance(threads: [u32], results: [Note], edit notes: [Note], edit going_on: [u32]) -> Int {
  require threads.size == results.size, threads.size <= going_on.size
  proved require has_margin(notes),
    notes.size <= reach + max_step,
    are_below(threads, notes.size - max_step)
  claim never panics
  claim 0 <= result <= threads.size, are_below(going_on[..result], notes.size - max_step)
  claim has_margin(notes), blank_count(notes) + result <= blank_count(old notes)
  claim every at in 0..notes.size {
    finding_in(notes[at]) == finding_in((old notes)[at])
      or is_noted(finding_in(notes[at]), at, threads, results)
  }

  var count = 0
  for i, at in threads {
    invariant has_margin(notes), blank_count(notes) + count <= blank_count(old notes)

    notes[at] = results[i] | taken_bit
    proof flags_keep_finding(results[i])
    next = Int(at) + step_of(results[i])
    before = notes[next]
    notes[next] = before | taken_bit
    proof flags_keep_finding(before)
    going_on[count] = u32(next)
    count += Int(before == 0)
  }

  count
}
