// Checks the rules in NOTES.md from outside the package, on the bytes that it writes.

import hush { Label, Span }
import ../bench/span_lists { OwnedSpan, spans_of }
import ./support/costs { added_by, gzip_size, packed_size }
import ./support/gzip_rules
import ./support/own_format_reader
import ./support/own_format_rules

// Pages are made of a few phrases, so that spans of every label have much in common.
table Phrase | text: Str {
  token      | "token=9f3a61c2"
  near_token | "token=9f3a7777"
  cell       | "</td><td>"
  run        | "aaaaaaaaaaaaaaaaaaaaaaaaaaaaaaaaaaaaaaaaaaaaaaaaaaaaaaaaaaaaaaaaaaaaaaaaaaaaaaaaaaaa"
  letter     | "a"
  foreign    | "перевод за аренду квартиры, январь"
}

type Phrases = List<Phrase> where it.size <= 12
data PhraseSpan { label: Label, phrases: Phrases }
type PhrasePage = List<PhraseSpan> where it.size <= 16

fn spelled(drawn: [PhraseSpan]) -> List<OwnedSpan> {
  drawn.map(span => OwnedSpan {
    label: span.label,
    bytes: concat(span.phrases.map(phrase => phrase.text.bytes)),
  })
}

fn packed(page: [OwnedSpan]) -> List<u8> { hush.pack(spans_of(page)) }

test "other secrets of the same lengths change no byte but their own" (drawn: PhrasePage, key: u8) {
  page = spelled(drawn)
  var other = copy page, changed = 0
  for edit span in other {
    if span.label != :secret { continue }
    for i, edit byte in span.bytes {
      replacement = u8.wrap(i * i) *% key
      changed += Int(byte != replacement)
      byte = replacement
    }
  }

  before = packed(page)
  after = packed(other)
  expect before.size == after.size
  expect List.filled_by(before.size, i => before[i] != after[i]).count(differs => differs)
    == changed
}

test "copies never touch a secret, and read only public text or their own span" (
  drawn: PhrasePage,
) {
  page = spelled(drawn)
  expect own_format_rules.check_copies(spans_of(page)) succeeds
}

test "a gzip keeps those rules too" (drawn: PhrasePage) {
  page = spelled(drawn)
  expect gzip_rules.checked(spans_of(page)) succeeds
}

// The page, with these phrases put in as a visitor span at `place`.
fn with_guess(page: [OwnedSpan], place: Int, guess: Phrases) -> List<OwnedSpan> {
  page[..place] + spelled([PhraseSpan { label: :visitor, phrases: guess }]) + page[place..]
}

test "what a visitor span costs doesn't depend on the secrets or the other visitor spans" (
  drawn: PhrasePage,
  place: u8,
  guess: Phrases,
  others: Phrases,
) {
  changed = drawn.map(span => if span.label == :public {
    span
  } else {
    PhraseSpan { label: span.label, phrases: others }
  })

  at = Int(place) % (drawn.size + 1)
  expect added_by(spans_of(with_guess(spelled(changed), at, guess)), at, packed_size)
    == added_by(spans_of(with_guess(spelled(drawn), at, guess)), at, packed_size)
}

test "what a visitor span costs in a gzip depends on only the lengths of the other holes" (
  drawn: PhrasePage,
  place: u8,
  guess: Phrases,
  others: Phrase,
) {
  page = spelled(drawn)
  var changed = copy page
  for edit span in changed {
    if span.label == :public { continue }
    for i, edit byte in span.bytes { byte = others.text[i % others.text.size] }
  }

  at = Int(place) % (page.size + 1)
  expect added_by(spans_of(with_guess(changed, at, guess)), at, gzip_size)
    == added_by(spans_of(with_guess(page, at, guess)), at, gzip_size)
}

test "unpack and the slow reader agree on damaged pages" (drawn: PhrasePage, place: u16, flip: u8) {
  var bytes = packed(spelled(drawn))
  bytes[place % bytes.size] ^= flip

  limit = 20_000
  cells = own_format_reader.read_page(bytes, limit)
  if cells is some(page) and page.size <= limit {
    expect hush.unpack(bytes, limit) == page.map(cell => cell.byte)
  } else {
    expect hush.unpack(bytes, limit) fails _
  }
}

// This is the BREACH attack. The secret's label is the only thing that stops it.
test "a right guess shortens the page only if the secret is mislabeled" {
  expect size_with(:public, "token=9f3a61c2") < size_with(:public, "token=2c16a3f9")
  expect size_with(:secret, "token=9f3a61c2") == size_with(:secret, "token=2c16a3f9")
  expect size_with(:visitor, "token=9f3a61c2") == size_with(:visitor, "token=2c16a3f9")
}

fn size_with(token_label: Label, guess: Str) -> Int {
  token = Span { label: token_label, bytes: "token=9f3a61c2" }
  hush.pack([hush.public("<a href=?"), token, hush.public(">"), hush.visitor(guess)]).size
}
