// Checks that a statement's gzip and body take at most twice as long as the same bytes all public.
// The times only mean something in an optimized build, which test/gzip_speed.sh makes.

import hush { Span, public, visitor }
import extra/timing
import ../bench/statements { english, rows_of, russian, statement }

// Each time is the best of many short rounds, taken in turn, so a busy machine hardly moves a
// ratio.
fn is_fast(name: Str, spans: [Span]) -> Bool {
  page = spans.flat_map(span => copy span.bytes)
  (span_count, page_size) = (timing.inputs([spans.size]), timing.inputs([page.size]))
  times = timing.run(timing.Options { time_per_case: 100ms, rounds: 100 }, (edit bench) => {
    bench.time("all public", page_size, size => hush.pack_gzip([public(page[..size])]))
    bench.time("gzip", span_count, count => hush.pack_gzip(spans[..count]))
    bench.time("body", span_count, count => hush.body_for(spans[..count], true).bytes)
  })

  ratios = times.cases[1..].map(case => case.best() / times.cases[0].best())
  Console.print(
    "{name}: the gzip takes {ratios[0].to_fixed(2)} times as long, and the body {ratios[1].to_fixed(2)}"
  )
  ratios.all(ratio => ratio <= 2.0)
}

fn main() -> u8 {
  (english_rows, russian_rows) = (rows_of(english), rows_of(russian))
  results = [
    is_fast("English memos", statement(english_rows)),
    is_fast("Russian memos", statement(russian_rows)),
    is_fast("only 100-byte spans", english_rows.map(row => visitor(row.0[..100]))),
  ]

  if results.has(false) { 1 } else { 0 }
}
