fn matches_in(text: [u8]) -> List<Match> {
  var chains = Chains(text)
  chains.find_matches(0, text.size)
}

fn copy_of(literal_count: u32, length: u32, distance: u32) -> Match {
  Match { literal_count, length, distance }
}

test "copies, worked by hand" {
  expect matches_in("") == [] and matches_in("abcabc") == []
  expect matches_in("pay rent, pay rent") == [copy_of(10, 8, 10)]
  expect matches_in("aaaaaaaaa") == [copy_of(1, 8, 1)]
}

test "a longer copy wins, though it's further back or starts a byte later" {
  expect matches_in("abcdefgh-abcd+abcdefgh") == [copy_of(9, 4, 9), copy_of(1, 8, 14)]
  expect matches_in("abcd-bcdefgh+abcdefgh") == [copy_of(14, 7, 9)]
}

test "a long run is cut into the longest copies" {
  lengths = matches_in(List.filled(max_length + 11, u8(0))).map(found => found.length)
  expect lengths == [max_length, 10]
}

test "a copy reaches back as far as the format allows, and no further" {
  distance = each(max_distance, max_distance + 1)
  text = concat(["statement", List.filled(distance - 9, u8(0)), "statement"])
  expect matches_in(text).any(found => found.distance == distance) == (distance == max_distance)
}

test "each copy repeats earlier bytes, and stays in its block" (bits: List<Bool>, cut: u8) {
  text = bits.flat_map(bit => copy (if bit { "ab" } else { "aab" }).bytes)
  middle = min(Int(cut), text.size)
  var chains = Chains(text)
  for (start, end) in [(0, middle), (middle, text.size)] {
    var at = start
    for found in chains.find_matches(start, end) {
      at += found.literal_count
      expect found.length >= min_length and 1 <= found.distance <= at
      expect text[at - found.distance..].starts_with(text[at..at + found.length])
      at += found.length
    }

    expect at <= end
  }
}
