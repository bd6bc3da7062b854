// A slow reader that follows FORMAT.md one bit at a time, and records where each copy reads. It
// shares only the built-in code's lengths with the package.

import ../../codec/built_in

// Each byte that's read gets a new id. A copied byte also has its source's, and how far back that
// is.
pub data Cell { byte: u8, id: Int, source: Int?, distance: Int = 0 }

type Stream { bytes: [u8], bit: Int = 0, next_id: Int = 0 }

// Returns the page, or none if the bytes aren't one. It gives up on a text of over `max_size`
// bytes.
pub fn read_page(packed: [u8], max_size: Int) -> List<Cell>? {
  var stream = Stream { bytes: packed }
  if (try stream.field(8)) != 1 { return none }

  secrets_size = try stream.number()
  secret_bytes = (try stream.plain(secrets_size)).map(cell => cell.byte)
  layout_bytes = (try stream.text([], max_size)).map(cell => cell.byte)
  template = try stream.text([], max_size)

  var secrets = Stream { bytes: secret_bytes, next_id: 1 << 40 }
  var layout = Stream { bytes: layout_bytes }, page = List<Cell>(), rest = template[..]
  while not layout.is_done() {
    hole = try layout.number()
    page.extend(try rest.slice(0, hole / 2))
    rest = rest[hole / 2..]
    if hole % 2 == 1 {
      size = try secrets.number()
      page.extend(try secrets.plain(size))
    } else {
      page.extend(try stream.text(template, max_size))
    }
  }

  if not stream.is_done() or not secrets.is_done() { return none }
  page.extend(rest)
  page
}

fn Stream.is_done(self) -> Bool { @bit == 8 * @bytes.size }

fn Stream.field(edit self, width: Int) -> Int? {
  var value = 0
  for i in 0..width {
    value += Int(((try @bytes.get(@bit / 8)) >> (@bit % 8)) & 1) << i
    @bit += 1
  }

  value
}

fn Stream.number(edit self) -> Int? {
  var value = i128(0), scale = i128(1)
  for _ in 0..10 {
    byte = try @field(8)
    value += scale * (byte % 128)
    scale *= 128
    if byte < 128 { return Int.of(value) }
  }

  none
}

fn Stream.cell(edit self, byte: u8, source: Int?) -> Cell {
  @next_id += 1
  Cell { byte, id: @next_id, source }
}

fn Stream.plain(edit self, size: Int) -> List<Cell>? {
  var cells = List<Cell>()
  for _ in 0..size {
    byte = try @field(8)
    cells.push(@cell(u8(byte), none))
  }

  cells
}

fn Stream.text(edit self, dictionary: [Cell], max_size: Int) -> List<Cell>? {
  var history = copy dictionary
  loop {
    header = try @number()
    size = header / 2
    if size > 131_072 or history.size - dictionary.size + size > max_size { return none }
    if header % 2 == 1 {
      if not (try @coded_block(edit history, size)) { return none }
    } else {
      history.extend(try @plain(size))
    }

    if size < 131_072 { return history.split_off(dictionary.size) }
  }
}

// Returns whether the block ended at its size.
fn Stream.coded_block(edit self, edit history: List<Cell>, size: Int) -> Bool? {
  has_own_code = (try @field(1)) == 1
  lengths = if has_own_code { try @lengths() } else { built_in.lengths.map(n => Int(n)) }
  first_code = try code_for(lengths[..288])
  second_code = try code_for(lengths[288..])

  end = history.size + size
  while history.size < end {
    symbol = try @symbol(first_code)
    if symbol < 256 {
      history.push(@cell(u8(symbol), none))
      continue
    }

    length = 5 + (try @in_bucket(symbol - 256))
    bucket = try @symbol(second_code)
    distance = 1 + (try @in_bucket(bucket))
    for _ in 0..length {
      source = try history.get(history.size - distance)
      history.push(Cell { ..@cell(source.byte, source.id), distance })
    }
  }

  @bit = @bit.round_up(8)
  history.size == end
}

fn Stream.lengths(edit self) -> List<Int>? {
  var lengths = List<Int>()
  while lengths.size < 320 {
    length = try @field(4)
    if length == 15 { lengths.grow_by(3 + (try @field(7)), 0) } else { lengths.push(length) }
  }

  if lengths.size == 320 and lengths.all(length => length <= 12) { lengths } else { none }
}

// Maps a word's length and value to its symbol.
type Code = Map<(Int, Int), Int>

fn code_for(lengths: [Int]) -> Code? {
  var code = Code(), word = 0
  for length in 1..=12 {
    word *= 2
    for symbol, wanted in lengths {
      if wanted != length { continue }
      if word == 1 << length { return none }
      code[(length, word)] = symbol
      word += 1
    }
  }

  code
}

fn Stream.symbol(edit self, code: Code) -> Int? {
  var word = 0
  for length in 1..=12 {
    word = 2 * word + (try @field(1))
    if code.get((length, word)) is some(symbol) { return symbol }
  }

  none
}

fn Stream.in_bucket(edit self, bucket: Int) -> Int? {
  width = max(bucket / 2 - 1, 0)
  ((bucket - 2 * width) << width) + (try @field(width))
}
