// The prefix code for blocks that are too short to pay for one of their own. It suits what people
// type into forms, and is part of the format.

import ./prefix_code { Length, Word }
import ./symbols { first_distance, first_length }

pub const lengths: List<Length> = List.filled_by(symbols.count, symbol => length_of(symbol))

pub type FullCode { pub readonly words: List<Word> }
  claim symbols.is_code(@words), @words.size == symbols.count
  claim every symbol, word in @words { word.symbol == symbol }

pub const code: FullCode = numbered_words()

fn numbered_words() -> FullCode {
  var words =
    List.filled_by(symbols.count, symbol => Word { symbol: u16(symbol), length: lengths[symbol] })
  if not symbols.number_words(edit words) { panic("the built-in code isn't a prefix code") }
  FullCode { words }
}

fn length_of(symbol: Int) -> Length {
  if symbol < first_length {
    literal_length(u8(symbol))
  } else if symbol < first_distance {
    copy_length_length(symbol - first_length)
  } else {
    5  // No distance bucket is favored.
  }
}

fn literal_length(byte: u8) -> Length {
  match byte {
    ' ' | 'e' => 4
    'a' | 'd' | 'h' | 'i' | 'l' | 'n' | 'o' | 'r' | 's' | 't' => 5
    'b' | 'c' | 'f' | 'g' | 'm' | 'p' | 'u' | 'w' | 'y' => 6
    '0'..='9' | 'k' | 'v' | '.' | ',' => 7
    'A'..='Z' => 8
    'j' | 'q' | 'x' | 'z' | '-' | '/' | '&' | ';' | '\n' => 9
    '!'..='~' => 10
    else => 12
  }
}

table copy_length_length(bucket: Int) -> Length {
  0..=3  => 6
  4..=7  => 7
  8..=15 => 9
  else   => 12
}

test "the built-in code has a word for every symbol" {
  expect lengths.all(length => length > 0)
  for part in [lengths[..first_distance], lengths[first_distance..]] {
    expect part.sum(length => prefix_code.table_size >> length) <= prefix_code.table_size
  }
}
