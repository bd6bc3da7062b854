// Runs pages far larger than a bank's through a built program.

import gzip
import hush { Label, Span }
import random
import ../bench/pages { Kind }
import ../checks/support/gzip_rules

fn check_round_trip(name: Str, spans: [Span], page: [u8]) {
  packed = hush.pack(spans)
  if hush.unpack(packed, page.size) != page { panic("{name} didn't unpack exactly") }
  Console.print("{name}: {page.size} bytes in {spans.size} spans packed into {packed.size}")

  gzipped = hush.pack_gzip(spans)
  if gzip.decompress(gzipped) != page { panic("{name}'s gzip didn't read back exactly") }
  if gzipped.size > gzip_rules.max_size(spans) { panic("{name}'s gzip is too large") }
  gzip_rules.check_body(spans) catch broken { panic("{name}: {broken}") }
}

fn check_other_secrets(spans: [Span], noise: [u8]) {
  other = spans.map(span => {
    if span.label == :secret { hush.secret(noise[..span.bytes.size]) } else { span }
  })

  if hush.pack(other).size != hush.pack(spans).size { panic("a secret changed the packed length") }
  if hush.pack_gzip(other).size != hush.pack_gzip(spans).size {
    panic("a secret changed the gzip's length")
  }
}

fn main() {
  size = 8_000_000
  var rng = random.new(1)
  noise = List.filled_by(size, _ => u8(rng.below(256)))
  zeros = List.filled(size, u8(0))

  for kind in Kind.all {
    page = pages.make(kind, size, 1)
    check_round_trip(kind.name, page.spans(), page.bytes)
    check_other_secrets(page.spans(), noise)
  }

  for label in Label.all {
    check_round_trip("{label.name} noise", [Span { label, bytes: noise }], noise)
    check_round_trip("{label.name} zeros", [Span { label, bytes: zeros }], zeros)
  }

  // This visitor span starts by copying the template's end, and goes on for many blocks.
  prose = pages.make(:help, size / 8, 2).bytes
  echo = prose[prose.size - 30_000..] + prose
  check_round_trip("echo", [hush.public(prose), hush.visitor(echo)], prose + echo)

  count = 1_000_000
  tiny = List.filled_by(count, i => Span { label: Label.all[i % 3], bytes: noise[i..i + 1] })
  check_round_trip("single bytes", tiny, noise[..count])
}
