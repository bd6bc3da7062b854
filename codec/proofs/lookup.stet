// What the decoder relies on in a quick table.

part of lookup

// Each entry stands for some bytes, and one for literals takes the bits of their words.
pub spec fn is_entry(entry: Entry, widths: [u8; first_length]) -> Bool {
  opaque
  (first, second) = (widths[value_of(entry) % 256], widths[value_of(entry) / 256])
  if copy_mask(entry) != 0 { return literal_count(entry) == 0 and value_of(entry) > 0 }
  literal_count(entry) == 1 and literals_width(entry) == first
    or literal_count(entry) == 2 and literals_width(entry) == Int(first) + second
}

spec fn has_width(found: Found, widths: [u8; first_length]) -> Bool {
  length_of(found) == 0
    or symbol_of(found) >= first_length
    or widths[symbol_of(found)] == length_of(found)
}

proof fn literal_is_entry(byte: u8, width: u32, widths: [u8; first_length]) {
  require width == widths[byte], width < 16

  spec entry = (u32(byte) << 16) | (1 << 6) | (width * 0x101)
  claim is_entry(entry, widths)

  prove copy_mask(entry) == 0,
    literal_count(entry) == 1,
    literals_width(entry) == width,
    value_of(entry) == byte
  unfold is_entry(entry, widths)
}

proof fn pair_is_entry(first: u8, second: u8, width: u32, widths: [u8; first_length]) {
  require width == Int(widths[first]) + widths[second], width < 32

  spec entry = (u32(second) << 24) | (u32(first) << 16) | (2 << 6) | (width * 0x101)
  claim is_entry(entry, widths)

  prove copy_mask(entry) == 0, literal_count(entry) == 2, literals_width(entry) == width
  prove value_of(entry) % 256 == first, value_of(entry) / 256 == second
  unfold is_entry(entry, widths)
}

proof fn copy_is_entry(length: u16, width: u8, widths: [u8; first_length]) {
  require length > 0, width < 64

  spec entry = (u32(length) << 16) | copy_bit | (u32(width) << 8)
  claim is_entry(entry, widths)

  prove copy_mask(entry) != 0, literal_count(entry) == 0, value_of(entry) == length
  unfold is_entry(entry, widths)
}
