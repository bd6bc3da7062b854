// What an attacker can see of a page: its length, and how much their own span adds to that.

import hush { Span }

pub fn packed_size(spans: [Span]) -> Int { hush.pack(spans).size }

pub fn gzip_size(spans: [Span]) -> Int { hush.pack_gzip(spans).size }

pub fn body_size(spans: [Span]) -> Int { hush.body_for(spans, accepts_gzip: true).bytes.size }

// How much longer the page is, by one of those sizes, than with an empty visitor span at `place`.
pub fn added_by(spans: [Span], place: Size, size_of: fn([Span]) -> Int) -> Int {
  var emptied = copy spans
  emptied[place] = hush.visitor("")
  size_of(spans) - size_of(emptied)
}
