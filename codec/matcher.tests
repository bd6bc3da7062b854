fn matches_between(text: [u8], start: Size, end: Size, dictionary_text: [u8]) -> List<Match> {
  require end <= text.size

  var dictionary = Chains.of_text(dictionary_text)
  var chained = Chains.of_text(text)
  var finder = Matcher()
  dictionary.link(0, dictionary.size, chains.no_dictionary)
  chained.link(0, start, dictionary)
  finder.search(edit chained, dictionary, 0, start, end)
  finder.matches()
}

fn matches_in(text: [u8], dictionary_text: [u8] = "") -> List<Match> {
  matches_between(text, 0, text.size, dictionary_text)
}

fn copy_of(literal_count: u32, length: u32, distance: u32) -> Match {
  Match { literal_count, length, distance }
}

test "copies, worked by hand" {
  expect matches_in("") == [] and matches_in("abcabc") == []
  expect matches_in("pay rent, pay rent") == [copy_of(10, 8, 10)]
  expect matches_in("aaaaaaaaa") == [copy_of(1, 8, 1)]
}

test "a longer copy wins, though it's further back" {
  expect matches_in("abcdefgh-abcde+abcdefgh") == [copy_of(9, 5, 9), copy_of(1, 8, 15)]
}

test "a copy can read the dictionary, up to its end" {
  expect matches_in("my savings", "savings account") == [copy_of(3, 7, 18)]
  expect matches_in("billsbills!", "pay bills") == [copy_of(0, 5, 5), copy_of(0, 5, 5)]
}

test "a long run is cut into the longest copies" {
  lengths = matches_in(List.filled(max_length + 11, u8(0))).map(found => found.length)
  expect lengths == [max_length, 10]
}

test "a copy reaches back as far as the format allows, and no further" {
  distance = each(max_distance, max_distance + 1)
  before = concat(["statement", List.filled(distance - 9, u8(0))])
  matches = if each(true, false) {
    matches_in(concat([before, "statement"]))
  } else {
    matches_in("statement", before)
  }

  expect matches.any(found => found.distance == distance) == (distance == max_distance)
}

test "a position that has wrapped isn't taken for a nearer one" {
  filler = List.filled(each(1, 2) * (1 << 16) - 9 + each(0, 1, 20), u8(0))
  matches = matches_in(concat(["statement", filler, "statement"]))
  expect matches.all(found => found.distance == 1)
  expect matches.sum(found => Int(found.length)) == filler.size - 1
}

test "a copy never reads or runs into another text of its batch" {
  var text = Chains("pay rent, pay rent, pay rent", [18, 28])
  var finder = Matcher()
  finder.search(edit text, chains.no_dictionary, 0, 0, 18)
  expect finder.matches() == [copy_of(10, 8, 10)]
  finder.search(edit text, chains.no_dictionary, 18, 18, 28)
  expect finder.matches().is_empty()
}

fn two_letter_text(choices: [Bool]) -> List<u8> {
  choices.flat_map(choice => copy (if choice { "ab" } else { "aab" }).bytes)
}

test "each copy repeats earlier bytes, and stays in its block" (
  earlier: List<Bool>,
  later: List<Bool>,
  cut: u8,
) {
  dictionary_text = two_letter_text(earlier)
  text = two_letter_text(later)
  history = dictionary_text + text

  middle = min(Int(cut), text.size)
  for (start, end) in [(0, middle), (middle, text.size)] {
    var at = dictionary_text.size + start
    for found in matches_between(text, start, end, dictionary_text) {
      at += found.literal_count
      expect found.length >= min_length and 1 <= found.distance <= at
      expect history[at - found.distance..].starts_with(history[at..at + found.length])
      at += found.length
    }

    expect at <= dictionary_text.size + end
  }
}
