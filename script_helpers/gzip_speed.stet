// Checks that a statement's gzip and body take at most twice as long as the same bytes all public.
// The times only mean something in an optimized build, which test/gzip_speed.sh makes.

import hush { Span, public, visitor }
import random
import extra/timing
import ../bench/span_lists { joined }
import ../bench/statements { english, rows_of, russian, statement }
import ../bench/wording { Script }

// The calls take turns, in many short rounds, so a busy machine slows them alike.
fn is_fast(name: Str, spans: [Span]) -> Bool {
  page = joined(spans)
  (span_count, page_size) = (timing.inputs([spans.size]), timing.inputs([page.size]))
  times = timing.run(timing.Options { time_per_case: 100ms, rounds: 100 }, (edit bench) => {
    bench.time("all public", page_size, size => hush.pack_gzip([public(page[..size])]))
    bench.time("gzip", span_count, count => hush.pack_gzip(spans[..count]))
    bench.time("body", span_count, count => hush.body_for(spans[..count], true).bytes)
  })

  ratios = times.cases[1..].map(case => ratio_of(case, times.cases[0]))
  Console.print(
    "{name}: the gzip takes {ratios[0].to_fixed(2)} times as long, and the body {ratios[1].to_fixed(2)}"
  )
  ratios.all(ratio => ratio <= 2.0)
}

// On a busy machine, one lucky round can skew the best times, and a wait that keeps falling on one
// call can skew the median. Code that's really slow is slow by both.
fn ratio_of(case: timing.Case, baseline: timing.Case) -> F64 {
  rounds = min(case.samples_ns.size, baseline.samples_ns.size)
  ratios = List.filled_by(rounds, i => case.samples_ns[i] / baseline.samples_ns[i])
  min(case.best() / baseline.best(), ratios.sorted_by(ratio => ratio)[rounds / 2])
}

const memo_sizes: List<(Int, Int)> = [(0, 140), (20, 20), (100, 100), (100, 140), (140, 140)]

// Memos that are alike differ only in the number that they start with, and in where they stop.
fn drawn_rows(script: Script, low: Int, high: Int, are_alike: Bool) -> List<(Text, Text)> {
  var rng = random.new(1)
  sentences = wording.prose(edit rng, script, 200_000)
  rows_of(number => {
    start = if are_alike { 0 } else { rng.below(sentences.size - high) }
    words = sentences.bytes[start..start + high].utf8_lossy()
    Text("{number} {words}".first_bytes(rng.between(low, high)))
  })
}

fn main() -> u8 {
  (english_rows, russian_rows) = (rows_of(english), rows_of(russian))
  var results: List<Bool> = [
    is_fast("English memos", statement(english_rows)),
    is_fast("Russian memos", statement(russian_rows)),
    is_fast("only 100-byte spans", english_rows.map(row => visitor(row.0[..100]))),
  ]

  for script in Script.all {
    for (low, high) in memo_sizes {
      for are_alike in [true, false] {
        rows = drawn_rows(script, low, high, are_alike)
        name = "{script.name}, {low} to {high} bytes{if are_alike { ", alike" } else { "" }}"
        results.push(is_fast(name, statement(rows)))
      }
    }
  }

  if results.has(false) { 1 } else { 0 }
}
