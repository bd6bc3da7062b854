fn matches_in(text: [u8], dictionary_text: [u8] = "") -> List<Match> {
  Chains(text).find_matches(0, text.size, Chains(dictionary_text))
}

fn copy_of(literal_count: u32, length: u32, distance: u32) -> Match {
  Match { literal_count, length, distance }
}

test "copies, worked by hand" {
  expect matches_in("") == [] and matches_in("abcabc") == []
  expect matches_in("pay rent, pay rent") == [copy_of(10, 8, 10)]
  expect matches_in("aaaaaaaaa") == [copy_of(1, 8, 1)]
}

test "a longer copy wins, though it's further back" {
  expect matches_in("abcdefgh-abcde+abcdefgh") == [copy_of(9, 5, 9), copy_of(1, 8, 15)]
}

test "a copy can read the dictionary, up to its end" {
  expect matches_in("my savings", "savings account") == [copy_of(3, 7, 18)]
  expect matches_in("billsbills!", "pay bills") == [copy_of(0, 5, 5), copy_of(0, 5, 5)]
}

test "a long run is cut into the longest copies" {
  lengths = matches_in(List.filled(max_length + 11, u8(0))).map(found => found.length)
  expect lengths == [max_length, 10]
}

test "a copy reaches back as far as the format allows, and no further" {
  distance = each(max_distance, max_distance + 1)
  before = concat(["statement", List.filled(distance - 9, u8(0))])
  matches = if each(true, false) {
    matches_in(concat([before, "statement"]))
  } else {
    matches_in("statement", before)
  }

  expect matches.any(found => found.distance == distance) == (distance == max_distance)
}

test "a gap is measured across a multiple of 2^32" {
  expect gap_between(u32.max_value() - 2, (1 << 32) + 5) == 7
  expect gap_between(5, (1 << 32) + 5) == max_distance
}

fn two_letter_text(choices: [Bool]) -> List<u8> {
  choices.flat_map(choice => copy (if choice { "ab" } else { "aab" }).bytes)
}

test "each copy repeats earlier bytes, and stays in its block" (
  earlier: List<Bool>,
  later: List<Bool>,
  cut: u8,
) {
  dictionary_text = two_letter_text(earlier)
  text = two_letter_text(later)
  history = dictionary_text + text
  chains = Chains(text)
  dictionary = Chains(dictionary_text)

  middle = min(Int(cut), text.size)
  for (start, end) in [(0, middle), (middle, text.size)] {
    var at = dictionary_text.size + start
    for found in chains.find_matches(start, end, dictionary) {
      at += found.literal_count
      expect found.length >= min_length and 1 <= found.distance <= at
      expect history[at - found.distance..].starts_with(history[at..at + found.length])
      at += found.length
    }

    expect at <= dictionary_text.size + end
  }
}
