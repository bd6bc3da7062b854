// A slow, strict gzip reader that follows RFC 1951 and 1952 one bit at a time, and records where
// each byte came from. It shares nothing with the package.
//
// It also refuses what only some readers accept: a code with unused words, lengths for symbols that
// don't exist, a second way to write the length 258, and padding that isn't zeros.

// A plain byte has its place in the gzip, and a copied one its source's place in the page.
pub type Origin = plain(Int) | literal | copied(Int)
pub data Page { bytes: List<u8> = [], origins: List<Origin> = [] }

type Stream { bytes: [u8], bit: Int = 0, page: Page = Page {} }

// Returns none unless the bytes are just one member, with no name, comment or time.
pub fn read(gzipped: [u8]) -> Page? {
  if not gzipped.starts_with([0x1f, 0x8b, 8, 0, 0, 0, 0, 0]) { return none }

  var stream = Stream { bytes: gzipped, bit: 80 }
  loop {
    is_last = (try stream.field(1)) == 1
    is_read = match try stream.field(2) {
      0 => stream.stored_block()
      1 => stream.coded_block(try code_of(fixed_lengths), try code_of([5; 32]))
      2 => {
        (first, second) = try stream.own_codes()
        stream.coded_block(first, second)
      }
      else => none
    }

    _ = try is_read
    if is_last { break }
  }

  if (try stream.padding()) != 0 { return none }
  if (try stream.field(32)) != checksum(stream.page.bytes) { return none }
  if (try stream.field(32)) != stream.page.bytes.size % (1 << 32) { return none }
  if stream.bit != 8 * gzipped.size { return none }
  take stream.page
}

fn checksum(bytes: [u8]) -> u32 {
  var crc = u32.max_value()
  for byte in bytes {
    crc ^= byte
    for _ in 0..8 { crc = (crc >> 1) ^ (0xedb8_8320 * (crc & 1)) }
  }

  ~crc
}

fn Stream.field(edit self, width: Int) -> Int? {
  var value = 0
  for i in 0..width {
    value += Int(((try @bytes.get(@bit / 8)) >> (@bit % 8)) & 1) << i
    @bit += 1
  }

  value
}

fn Stream.padding(edit self) -> Int? { @field((8 - @bit % 8) % 8) }

fn Stream.add(edit self, byte: Int, origin: Origin) {
  @page.bytes.push(u8(byte))
  @page.origins.push(origin)
}

// A block's reader returns the page's size so far.
fn Stream.stored_block(edit self) -> Int? {
  if (try @padding()) != 0 { return none }
  size = try @field(16)
  if size + (try @field(16)) != 0xffff { return none }
  for _ in 0..size {
    place = @bit / 8
    byte = try @field(8)
    @add(byte, :plain(place))
  }

  @page.bytes.size
}

fn Stream.coded_block(edit self, first: Code, second: Code) -> Int? {
  loop {
    symbol = try @symbol(first)
    if symbol == 256 { return @page.bytes.size }
    if symbol < 256 {
      @add(symbol, :literal)
      continue
    }

    length = try @number(length_starts, symbol - 257)
    if length == 258 and symbol != 285 { return none }
    bucket = try @symbol(second)
    distance = try @number(distance_starts, bucket)
    for _ in 0..length {
      source = @page.bytes.size - distance
      @add(try @page.bytes.get(source), :copied(source))
    }
  }
}

// These are the tables of RFC 1951, section 3.2.5, and then where another bucket would start.
const length_starts: List<Int> = [
  3, 4, 5, 6, 7, 8, 9, 10, 11, 13, 15, 17, 19, 23, 27, 31, 35, 43, 51, 59, 67, 83, 99, 115, 131,
  163, 195, 227, 258, 259,
]

const distance_starts: List<Int> = [
  1, 2, 3, 4, 5, 7, 9, 13, 17, 25, 33, 49, 65, 97, 129, 193, 257, 385, 513, 769, 1025, 1537, 2049,
  3073, 4097, 6145, 8193, 12289, 16385, 24577, 32769,
]

fn Stream.number(edit self, starts: [Int], bucket: Int) -> Int? {
  count = (try starts.get(bucket + 1)) - starts[bucket]
  starts[bucket] + try @field(u64(count - 1).bit_width())
}

const fixed_lengths: List<Int> =
  List.filled(144, 8) + List.filled(112, 9) + List.filled(24, 7) + List.filled(8, 8)

const length_order = [16, 17, 18, 0, 8, 7, 9, 6, 10, 5, 11, 4, 12, 3, 13, 2, 14, 1, 15]

fn Stream.own_codes(edit self) -> (Code, Code)? {
  first_count = 257 + try @field(5)
  second_count = 1 + try @field(5)
  if first_count > 286 or second_count > 30 { return none }

  var length_lengths = [0; 19]
  for i in 0..4 + try @field(4) { length_lengths[length_order[i]] = try @field(3) }
  length_code = try code_of(length_lengths)

  var lengths = List<Int>()
  while lengths.size < first_count + second_count {
    (count, length) = match try @symbol(length_code) {
      16 => (3 + try @field(2), try lengths.last())
      17 => (3 + try @field(3), 0)
      18 => (11 + try @field(7), 0)
      other => (1, other)
    }

    lengths.grow_by(count, length)
  }

  if lengths.size > first_count + second_count or lengths[256] == 0 { return none }
  (try code_of(lengths[..first_count]), try code_of(lengths[first_count..]))
}

// The symbols whose words have each length. Their words count up from the shortest.
type Code { by_length: List<List<Int>> }

fn code_of(lengths: [Int]) -> Code? {
  if lengths.sum(length => if length > 0 { 1 << (15 - length) } else { 0 }) != 1 << 15 {
    return none
  }

  var by_length = List.filled(16, List<Int>())
  for symbol, length in lengths { by_length[length].push(symbol) }
  Code { by_length }
}

fn Stream.symbol(edit self, code: Code) -> Int? {
  var rank = 0
  for symbols in code.by_length[1..] {
    rank = 2 * rank + try @field(1)
    if rank < symbols.size { return symbols[rank] }
    rank -= symbols.size
  }

  none
}
