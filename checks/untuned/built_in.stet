// The prefix code for blocks that are too short to pay for one of their own. It suits what people
// type into forms, and is part of the format.

import ./prefix_code { Length }
import ./symbols { first_distance, first_length }

pub const lengths: List<Length> = List.filled_by(symbols.count, symbol => length_of(symbol))

fn length_of(symbol: Int) -> Length {
  if symbol < first_length {
    literal_length(u8(symbol))
  } else if symbol < first_distance {
    copy_length_length(symbol - first_length)
  } else {
    5  // No distance bucket is favored.
  }
}

fn literal_length(byte: u8) -> Length {
  match byte {
    ' ' | 'e' => 4
    'a' | 'd' | 'h' | 'i' | 'l' | 'n' | 'o' | 'r' | 's' | 't' => 5
    'b' | 'c' | 'f' | 'g' | 'm' | 'p' | 'u' | 'w' | 'y' => 6
    '0'..='9' | 'k' | 'v' | '.' | ',' => 7
    'A'..='Z' => 8
    'j' | 'q' | 'x' | 'z' | '-' | '/' | '&' | ';' | '\n' => 9
    '!'..='~' => 10
    else => 12
  }
}

table copy_length_length(bucket: Int) -> Length {
  0..=3  => 6
  4..=7  => 7
  8..=15 => 9
  else   => 12
}
