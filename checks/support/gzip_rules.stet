// Checks the rules in NOTES.md on one page's gzip and body, of any size, from outside the package.

import gzip
import hush { Body, Span }
import ../../bench/span_lists { joined }
import ./costs { added_by, body_size, gzip_size }
import ./gzip_reader

pub type Broken =
  | unreadable
  | other_page
  | too_large
  | coded_secret
  | forbidden_source
  | secret_shows
  | shared_cost
  | wrong_body

// Returns the gzip, once two readers have got the page back and each byte has been traced.
pub fn checked(spans: [Span]) -> List<u8> fails Broken {
  gzipped = hush.pack_gzip(spans)
  page = gzip_reader.read(gzipped) else fail :unreadable
  if page.bytes != joined(spans) { fail :other_page }
  if (gzip.decompress(gzipped) catch _ { fail :unreadable }) != page.bytes { fail :other_page }
  if gzipped.size > max_size(spans) { fail :too_large }

  var owners = List<Int>(), secret_places = List<Int>()
  for number, span in spans { owners.grow_by(span.bytes.size, number) }
  for at, origin in page.origins {
    if spans[owners[at]].label == :secret {
      :plain(place) = origin else fail :coded_secret
      secret_places.push(place)
    } else if origin is :copied(source) {
      if spans[owners[source]].label != :public and owners[source] != owners[at] {
        fail :forbidden_source
      }
    }
  }

  check_other_secrets(spans, page.bytes, gzipped, secret_places)
  gzipped
}

pub fn max_size(spans: [Span]) -> Int {
  page_size = spans.sum(span => span.bytes.size)
  page_size + 25 + 8 * spans.size + page_size / 1000
}

// Each secret is replaced with the page's first bytes, which would compress well if anything could
// copy them. Only its own bytes and the checksum may change.
fn check_other_secrets(spans: [Span], page: [u8], gzipped: [u8], secret_places: [Int])
    fails Broken {
  other = spans.map(span => {
    if span.label == :secret { hush.secret(page[..span.bytes.size]) } else { span }
  })

  var expected = copy gzipped
  secrets = joined(other.filter(span => span.label == :secret))
  for i, place in secret_places { expected[place] = secrets[i] }

  found = hush.pack_gzip(other)
  checksum_at = expected.size - 8
  if found.size != expected.size
      or found[..checksum_at] != expected[..checksum_at]
      or found[checksum_at + 4..] != expected[checksum_at + 4..] {
    fail :secret_shows
  }
}

// The body has to be the page or its gzip, whichever README.md says.
pub fn check_body(spans: [Span]) fails Broken {
  plain = Body { bytes: joined(spans), is_gzip: false }
  gzipped = Body { bytes: hush.pack_gzip(spans), is_gzip: true }
  visitor_sizes = spans.filter(span => span.label == :visitor).map(span => span.bytes.size)
  goes_plain = gzipped.bytes.size >= plain.bytes.size
    and (visitor_sizes.size == 1 or visitor_sizes.all(size => size <= 140))

  if hush.body_for(spans, accepts_gzip: false) != plain { fail :wrong_body }
  if hush.body_for(spans, accepts_gzip: true) != if goes_plain { plain } else { gzipped } {
    fail :wrong_body
  }
}

// What emptying a visitor span saves, in the gzip and in the body, has to stay the same when every
// other hole says something else.
pub fn check_cost(spans: [Span], place: Size) fails Broken {
  page = joined(spans)
  var other = spans.map(span => {
    if span.label == :public { span } else { Span { ..span, bytes: page[..span.bytes.size] } }
  })

  other[place] = spans[place]
  if added_by(spans, place, gzip_size) != added_by(other, place, gzip_size) { fail :shared_cost }
  if added_by(spans, place, body_size) != added_by(other, place, body_size) { fail :shared_cost }
}
