import ./chains

type Short = List<u8> where it.size < 4096

test "a text's cost as literals is the sum of its built-in words" (text: Short) {
  padded = text + List.filled(chains.padding, u8('z'))
  expect built_in_bits(padded, text.size) == text.sum(byte => Int(built_in.lengths[byte]))
}
