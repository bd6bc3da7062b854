test "fields are written lowest bit first, and read back" (fields: List<(u64, FieldWidth)>) {
  var writer = Writer(), buffer = List.filled(8 * fields.size + 8, u8(0xff)), plain = List<u8>()
  for (value, width) in fields {
    writer.put(u64(low_bits(value, width)), width)
    writer.flush(edit buffer)
    for i in 0..width { plain.push(u8((value >> i) & 1)) }
  }

  buffer.truncate(writer.size())
  expect buffer.size == plain.size.ceil_div(8)
  for i, bit in plain { expect (buffer[i / 8] >> (i % 8)) & 1 == bit }

  var reader = Reader(buffer)
  for (value, width) in fields { expect reader.field(width) == low_bits(value, width) }
  expect not reader.is_past_end()
  expect reader.field(max_bits) == 0 and reader.is_past_end()
}
