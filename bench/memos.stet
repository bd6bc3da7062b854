// Times pages of memos that are alike, in both formats, beside the same bytes as one public span.

import hush { Span, public, visitor }
import extra/timing
import ./span_lists { joined }
import ./statements { english, rows_of, russian, statement }

fn compare(name: Str, spans: [Span]) {
  page = joined(spans)
  (span_count, page_size) = (timing.inputs([spans.size]), timing.inputs([page.size]))
  times = timing.run(timing.Options { time_per_case: 300ms, rounds: 100 }, (edit bench) => {
    bench.time("pack_gzip", span_count, count => hush.pack_gzip(spans[..count]))
    bench.time("body_for", span_count, count => hush.body_for(spans[..count], true).bytes)
    bench.time("public gzip", page_size, size => hush.pack_gzip([public(page[..size])]))
    bench.time("pack", span_count, count => hush.pack(spans[..count]))
    bench.time("public pack", page_size, size => hush.pack([public(page[..size])]))
  })

  Console.print(
    "{name}: {times.cases.map(case => "{case.name} {(case.best() / 1000.0).to_fixed(0)} us").join(", ")}"
  )
}

// An English memo of up to 224 bytes.
fn cut_to(size: Size, number: Int) -> Text { (english(number) + english(0)).first_bytes(size) }

fn main() {
  compare("English memos", statement(rows_of(english)))
  compare("Russian memos", statement(rows_of(russian)))

  (short, long) = (rows_of(n => cut_to(100, n)), rows_of(n => cut_to(141, n)))
  compare("only 100-byte spans", short.map(row => visitor(row.0)))
  compare("141-byte memos", statement(long))
  compare("only 141-byte spans", long.map(row => visitor(row.0)))

  for period in [1, 2] {
    rows = List.filled_by(1000, i => (cut_to(10 + 37 * (i % period), 0), "{17 * (i % period)}.00"))
    compare("rows that repeat after {period}", statement(rows))
  }
}
