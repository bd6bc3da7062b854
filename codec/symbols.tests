import ./chains
import ./matcher

test "a number is its bucket's start plus its offset" (number: u32) {
  found = bucketed(number)
  expect found.extra_bits == extra_bits(found.bucket) and found.offset < 1 << found.extra_bits
  expect bucket_start(found.bucket) + found.offset == number
}

test "the last buckets hold the longest and furthest copies" {
  expect first_length + bucketed(matcher.max_length - chains.min_length).bucket
    == first_distance - 1
  expect first_distance + bucketed(chains.max_distance - 1).bucket == count - 1
}

test "a code's description reads back" (choices: List<(u16, Length)>) {
  var lengths = List.filled(count, Length(0))
  for (symbol, length) in choices { lengths[symbol % count] = length }
  words = List
    .filled_by(count, i => Word { symbol: u16(i), length: lengths[i] })
    .filter(word => word.length > 0)

  var writer = bits.Writer(), buffer = List.filled(count, u8(0))
  describe(words, edit writer, edit buffer)

  var reader = bits.Reader(buffer)
  expect read_words(edit reader) == words
  expect reader.size() == writer.size()
}

test "a word that's too long, or a gap past the last symbol, is refused" {
  bytes = List.filled(8, each(u8(13), u8(0xff)))
  var reader = bits.Reader(bytes)
  expect read_words(edit reader) is none
}
