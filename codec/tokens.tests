import ./built_in
import ./chains

test "four tokens that overflow a word are still written in order" {
  // Each copy has 12 + 14 bits for its length and 5 + 14 for its distance.
  far = Match { literal_count: 0, length: 40_000, distance: 50_000 }
  var block = Tokens(), buffer = List.filled(400, u8(0))
  block.set(List.filled(80_000 + chains.padding, u8(0)), 80_000, [far, far])
  expect block.write(spellings_of(built_in.code.words), bits.Writer(), edit buffer)
    == (2 * 45).ceil_div(8)

  var reader = bits.Reader(buffer)
  for _ in 0..2 {
    expect reader.field(12) == built_in.code.words[first_length + 30].bits
    expect reader.field(14) == 40_000 - min_length - symbols.bucket_start(30)
    expect reader.field(5) == built_in.code.words[first_distance + 31].bits
    expect reader.field(14) == 50_000 - 1 - symbols.bucket_start(31)
  }
}
