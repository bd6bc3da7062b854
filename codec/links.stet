// An earlier position for each position in a window of a text.
//
// They're stored modulo 2^16. One that's so old that it has wrapped does no harm: its chain had
// nothing left within a copy's reach, and a copy's bytes are always compared.

// Lanes can't load 16 bits from a list of their own, so these are bytes, with room for a wide load
// of the last.
pub type Links { bytes: List<u8> = [], first: Size = 0 }

const spare_bytes = 8

pub fn Links.new() -> Links { Links {} }

// The link that's stored for a position.
pub spec fn Links.at(self, position: Int) -> Int {
  claim 0 <= result <= 0xffff

  offset = 2 * (position - @first)
  if 0 <= offset <= @bytes.size - 2 {
    Int(@bytes[offset]) + 256 * Int(@bytes[offset + 1])
  } else {
    0
  }
}

// Whether the window has the positions from `first` through `last`. A new one counts as having 0.
pub spec fn Links.has(self, first: Int, last: Int) -> Bool {
  @first <= first
    and @bytes.size % 2 == 0
    and (last <= 0 or 2 * (last - @first) + spare_bytes <= @bytes.size)
}

pub spec fn Links.has_same_window(self, other: Links) -> Bool {
  @first == other.first and @bytes.size == other.bytes.size
}

// Moves the window forward, so that it covers the positions from `first` up to `end`.
pub fn Links.slide(edit self, first: Size, end: Size) {
  require first >= @first
  proved require @has(first, first), first <= end <= 1 << 49
  claim never panics
  claim @has(first, end)
  claim every position in 0..1 << 56 {
    @at(position) == 0 or @at(position) == (old self).at(position)
  }

  @bytes.remove_range(0, 2 * (first - @first))
  @first = first

  size = 2 * (end - first) + spare_bytes
  @bytes.reserve_exact(size - @bytes.size)
  @bytes.grow_to(size, 0)
}

pub inline fn Links.row<n>(self, start: Size) -> [u16; n] {
  claim every k in 0..n { result[k] == @at(start + k) }

  stored = @bytes[2 * (start - @first)..2 * (start - @first + n)]
  var row = [u16(0); n]
  for k in 0..n { row[k] = stored.load_le16(2 * k) }
  row
}

pub inline fn Links.set_row<n>(edit self, start: Size, link: fn(Int) -> u16) {
  claim @has_same_window(old self)
  claim every position in 0..1 << 56 {
    start <= position < start + n or @at(position) == (old self).at(position)
  }

  claim every position in start..start + n { @at(position) == link(position - start) }

  edit stored = @bytes[2 * (start - @first)..2 * (start - @first + n)]
  for k in 0..n {
    invariant every j in 0..k { Int(stored[2 * j]) + 256 * Int(stored[2 * j + 1]) == link(j) }

    stored.store_le16(2 * k, link(k))
  }
}

// How far back from `from` a source's link leads.
pub inline fn Links.distance(self, source: Size, from: Size) -> Int {
  claim result == (from - @at(source)).floor_mod(65_536)

  Int(u16.wrap(from) -% @bytes.load_le16(2 * (source - @first)))
}

// The same, for each lane.
pub inline fn Links.distances<n>(self, sources: [Int; n], from: [Int; n]) -> [Int; n] {
  claim every k in 0..n { result[k] == (from[k] - @at(sources[k])).floor_mod(65_536) }

  var offsets = [0; n], found = [u64(0); n], distances = [0; n]
  for k in 0..n { offsets[k] = 2 * (sources[k] - @first) }
  for k in 0..n { found[k] = @bytes.load_le64(offsets[k]) }
  for k in 0..n { distances[k] = (from[k] -% Int.wrap(found[k])) & 0xffff }
  distances
}
