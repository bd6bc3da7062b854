import gzip
import random
import ./odd_pages

test "it reads what another writer makes" {
  var rng = random.new(1)
  prose = odd_pages.sample_prose(3000)
  for page in [[], copy "<td>0</td>".repeat(40).bytes, rng.bytes(300), prose[0] + prose[1]] {
    expect read(gzip.compress(page))?.bytes == page
  }
}

test "it refuses a member that's cut short, goes on, or has the wrong checksum or size" {
  gzipped = gzip.compress("rent, rent, rent and more rent")
  for size in 0..gzipped.size { expect read(gzipped[..size]) is none }
  expect read(gzipped + [0]) is none

  var damaged = copy gzipped
  damaged[gzipped.size - each(1..=8)] ^= 1
  expect read(damaged) is none
}
