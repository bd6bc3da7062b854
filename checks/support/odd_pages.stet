// Generates pages that favor what real ones lack: runs, noise, tiny alphabets, distant repeats, and
// sizes at the edges of a block or of a copy's reach.

import hush { Label }
import random { Rng }
import ../../bench/span_lists { Page }
import ../../bench/wording { Script, log_uniform }

pub fn sample_prose(size: Size) -> List<List<u8>> {
  var rng = random.new(1)
  Script.all.map(script => wording.prose(edit rng, script, size).into_bytes())
}

const edges: List<Int> = [0, 32, 64, 100, 128, 140, 4096, 8192, 1 << 16, 1 << 17, 3 << 16]

// Returns a page of at most `max_size` bytes.
pub fn make(edit rng: Rng, max_size: Size, prose: [List<u8>]) -> Page {
  var page = Page {}
  longest_span = log_uniform(edit rng, 1, max_size)
  for _ in 0..log_uniform(edit rng, 1, 60) {
    size = if rng.below(4) == 0 {
      max(edges[rng.below(edges.size)] + rng.between(-6, 6), 0)
    } else {
      rng.below(longest_span + 1)
    }

    end = page.bytes.size + size
    if end > max_size { continue }

    longest_piece = log_uniform(edit rng, 1, 2 * size + 1)
    styles = [rng.below(6), rng.below(6), rng.below(6)]
    while page.bytes.size < end {
      piece_size = min(1 + rng.below(longest_piece), end - page.bytes.size)
      style = styles[rng.below(3)]
      add_piece(edit rng, edit page.bytes, style, piece_size, prose)
    }

    page.ends.push((Label.all[rng.below(3)], end))
  }

  page
}

// Returns a page with up to 2,000 short spans, and now and then a long one, so that its visitor
// spans fill several batches.
pub fn crowded(edit rng: Rng, prose: [List<u8>]) -> Page {
  var page = Page {}
  longest_span = log_uniform(edit rng, 4, 600)
  styles = [rng.below(6), rng.below(6), 5]
  for _ in 0..log_uniform(edit rng, 50, 2000) {
    size = if rng.below(300) == 0 {
      long_edges[rng.below(long_edges.size)] + rng.between(-6, 6)
    } else {
      rng.below(longest_span + 1)
    }

    end = page.bytes.size + size
    while page.bytes.size < end {
      piece_size = min(log_uniform(edit rng, 2, 200), end - page.bytes.size)
      style = styles[rng.below(3)]
      add_piece(edit rng, edit page.bytes, style, piece_size, prose)
    }

    page.ends.push(([Label.public, :visitor, :visitor, :secret][rng.below(4)], end))
  }

  page
}

const long_edges: List<Int> = [1 << 13, 1 << 14, 1 << 15, 1 << 16]

fn add_piece(edit rng: Rng, edit bytes: List<u8>, style: Int, size: Size, prose: [List<u8>]) {
  if style == 0 or bytes.is_empty() {
    alphabet = log_uniform(edit rng, 1, 256)
    for _ in 0..size {
      bytes.push(u8(log_uniform(edit rng, 1, alphabet) - 1) +% 'a')
    }
  } else if style == 1 {
    bytes.append(rng.bytes(size))
  } else if style <= 3 {
    text = prose[rng.below(prose.size)]
    start = rng.below(text.size)
    for i in 0..size { bytes.push(text[(start + i) % text.size]) }
  } else {
    is_at_limit = bytes.size > 66_000 and rng.below(4) == 0
    distance = if is_at_limit {
      rng.between(65_533, 65_538)
    } else {
      log_uniform(edit rng, 1, bytes.size)
    }

    for _ in 0..size { bytes.push(bytes[bytes.size - distance]) }
  }
}

// Flips a bit, overwrites a byte or cuts the bytes short.
pub fn damage(edit rng: Rng, edit packed: List<u8>) {
  if packed.is_empty() { return }

  at = if rng.below(2) == 0 {
    rng.below(packed.size)
  } else {
    packed.size - log_uniform(edit rng, 1, packed.size)
  }

  match rng.below(4) {
    0 => packed.truncate(at)
    1 => packed[at] = u8(rng.below(256))
    else => packed[at] ^= u8(1) << rng.below(8)
  }
}
