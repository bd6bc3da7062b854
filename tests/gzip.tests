// Checks `pack_gzip` from outside the package.

import hush { Label, Span, public, secret, visitor }
import random
import ./gzip_rules { checked }

fn noise(size: Size) -> List<u8> {
  var rng = random.new(1)
  rng.bytes(size)
}

fn search_page(token: [u8]) -> List<Span> {
  [
    public(`<a href="/sign-out?token=`),
    secret(token),
    public(`">Sign out</a><p>No payments match `),
    visitor("token=9f3a"),
    public("</p>"),
  ]
}

test "another secret changes only its own bytes and the checksum" {
  gzipped = checked(search_page("9f3a61c2e07b"))
  expect gzipped.starts_with([0x1f, 0x8b, 8, 0, 0, 0, 0, 0]) and gzipped.ends_with([0x56, 0, 0, 0])
  at = gzipped.find_bytes("9f3a61c2e07b") else panic("the secret isn't there as it was")

  token = each(copy "token=9f3a61".bytes, List.filled(12, u8(0xff)))
  other = checked(search_page(token))
  end = gzipped.size
  expect other == concat([
    gzipped[..at],
    token,
    gzipped[at + 12..end - 8],
    other[end - 8..end - 4],
    gzipped[end - 4..],
  ])
}

test "no spans, or empty ones, read as an empty page" {
  expect checked([]).size <= 25
  expect checked([Span { label: each(Label.all), bytes: "" }]) succeeds
  expect checked([public(""), visitor(""), secret("")]) succeeds
}

test "a long secret is as long whether it's zeros or noise" {
  size = checked([public("<p>"), secret(List.filled(200_000, u8(0))), public("</p>")]).size
  expect 200_000 < size <= 200_256
  expect checked([public("<p>"), secret(noise(200_000)), public("</p>")]).size == size
}

test "noise of any label reads back at the edges of a block" {
  size = each(32_768, 65_535) + each(-1, 0, 1)
  expect checked([Span { label: each(Label.all), bytes: noise(size) }]) succeeds
}

data Piece { label: Label, bytes: List<u8> }

test "every page's gzip keeps the rules" (pieces: List<Piece>) {
  expect checked(pieces.map(piece => Span { label: piece.label, bytes: piece.bytes })) succeeds
}
