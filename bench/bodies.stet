// Times `body_for` beside `pack_gzip`, on pages that go as gzip and on pages that go plain.

import hush { Span, public, secret, visitor }
import random
import extra/timing
import ./pages

fn compare(name: Str, spans: [Span]) {
  whole = timing.inputs([spans.size])
  times = timing.run(timing.Options { time_per_case: 300ms, rounds: 30 }, (edit bench) => {
    bench.time("pack_gzip", whole, count => hush.pack_gzip(spans[..count]).size)
    bench.time("accepted", whole, count => hush.body_for(spans[..count], true).bytes.size)
    bench.time("not accepted", whole, count => hush.body_for(spans[..count], false).bytes.size)
  })

  Console.print("{name}, {if hush.body_for(spans, true).is_gzip { "gzip" } else { "plain" }}:")
  Console.print(times.comparison_text("pack_gzip"))
}

fn main() {
  for kind in pages.Kind.all { compare(kind.name, pages.make(kind, 20_000, 1).spans()) }

  var rng = random.new(1)
  noise = rng.bytes(50_000_000)
  memos = List.filled_by(10_000, i => "Invoice {i}")
  compare("a line", [public("<p>No payments match "), visitor("rent"), secret("9f3a61c2e07b")])
  compare("short memos", memos.flat_map(memo => [visitor(memo), public("\n")]))
  compare("tiny secrets", List.filled_by(100_000, i => secret(noise[i..=i])))
  compare("public noise", [public(noise[..200_000])])
  for size in [200_000, 2_000_000, noise.size] {
    compare("a secret of {size} bytes", [public("<p>"), secret(noise[..size]), public("</p>")])
  }
}
