import random

fn written(text: [u8]) -> List<u8> {
  var chained = Chains.of_text(text)
  compress(edit chained, chains.no_dictionary)
}

fn read_all(bytes: [u8]) -> List<u8> {
  var source = Input(bytes), text = List<u8>()
  size = read_text(edit source, edit text, 0, Int.max_value())
  text.truncate(size)
  if not source.is_empty() { panic("bytes are left over") }
  text
}

fn noise(size: Size) -> List<u8> {
  var rng = random.new(1)
  List.filled_by(size, _ => u8(rng.below(256)))
}

fn dice_rolls(count: Size) -> List<u8> { noise(count).map(byte => '1' + byte % 6) }

type Repeats = Int where 0 <= it <= 20

test "a text of repeated pieces reads back" (pieces: List<(List<u8>, Repeats)>) {
  text = pieces.flat_map(((bytes, count)) => bytes.repeat(count))
  expect read_all(written(text)) == text
}

test "a repeat of any short period reads back, and shrinks" {
  text = noise(each(1..=40)).repeat(1000)
  expect read_all(written(text)) == text
  expect written(text).size < 150
}

test "a copy can read an earlier block" {
  text = noise(block_size / 4 + 100).repeat(8)
  packed = written(text)
  expect read_all(packed) == text
  expect packed.size < block_size / 4 + 400
}

test "a short text shrinks with the built-in code" {
  // That's a header, then one bit for the code and 85 for the letters.
  expect written("rent for the flat").size == 1 + 11
}

test "a longer text gets a code that suits it" {
  // The built-in code has seven bits for a digit.
  expect written(dice_rolls(2000)).size < 2000 * 4 / 8
}

test "noise grows by only its blocks' headers" {
  expect written(noise(block_size + 10)).size == 3 + block_size + 1 + 10
}

test "a coded block that's cut short is refused" {
  packed = written(each("the cat sat on the mat; ".repeat(20).bytes, dice_rolls(200)))
  expect packed.size < 120
  for size in 0..packed.size { expect read_all(packed[..size]) fails :truncated }
}

// Forges a block of 20 bytes that has one copy.
fn block_with(literal_count: u32, length: u32, distance: u32) -> List<u8> {
  size = max(20, Int(literal_count + length))
  bytes = List.filled(size + chains.padding, u8('a'))
  var block = Tokens()
  block.set(bytes, size, [matcher.Match { literal_count, length, distance }])

  var body = List.filled(encoder.most_bytes(block), u8(0))
  body_size = encoder.write_block(bytes, size, block, edit body)
  concat([[2 * 20 + 1], body[..body_size]])
}

test "a copy from before the start, or past the end of its block, is refused" {
  expect read_all(block_with(2, 18, 2)) == "a".repeat(20).bytes
  expect read_all(block_with(2, 18, 3)) fails :corrupt
  expect read_all(block_with(2, 19, 2)) fails :corrupt
}

test "a text leaves nothing of the one that was read before it" (
  pieces: List<(List<u8>, Repeats)>,
) {
  text = pieces.flat_map(((bytes, count)) => bytes.repeat(count))
  packed = written(text)
  var source = Input(packed), history = text.map(byte => ~byte) + noise(200)
  expect read_text(edit source, edit history, 0, text.size) == text.size
  expect history[..text.size] == text
}

test "a batch's texts get the blocks that each gets alone" (pieces: List<(List<u8>, Repeats)>) {
  var dictionary = Chains.of_text(dice_rolls(100))
  _ = compress(edit dictionary, chains.no_dictionary)

  texts = pieces.first_items(50)
    .map(((bytes, count)) => { bytes.first_items(20).repeat(count) + dice_rolls(count) })

  var together = List<u8>()
  compress_batch(texts.map(text => text[..]), dictionary, edit together)
  expect together == texts.flat_map(text => {
    var chained = Chains.of_text(text)
    compress(edit chained, dictionary)
  })
}
