// Times a page's gzip with its labels and without them, beside hush's own format and Stet's gzip.

import gzip
import hush { Span }
import extra/timing
import ./day { Bank }
import ./pages
import ./span_lists { joined }

const pages_per_case = 8

fn compare(name: Str, labeled: [List<Span>]) {
  whole = labeled.map(spans => joined(spans))
  numbers = timing.inputs(List.filled_by(labeled.size, i => i))
  times = timing.run(timing.Options { time_per_case: 300ms, rounds: 30 }, (edit bench) => {
    bench.time("unrestricted", numbers, i => hush.pack_gzip([hush.public(whole[i])]).size)
    bench.time("pack_gzip", numbers, i => hush.pack_gzip(labeled[i]).size)
    bench.time("pack", numbers, i => hush.pack(labeled[i]).size)
    bench.time("gzip", numbers, i => gzip.compress(whole[i]).size)
  })

  sizes = hush.measure_gzip(labeled[0])
  Console.print(
    "{name}, {sizes.page_size} bytes: unrestricted {sizes.unrestricted_size}, "
      + "pack_gzip {sizes.packed_size}, pack {hush.pack(labeled[0]).size}, "
      + "gzip {gzip.compress(whole[0]).size}"
  )
  Console.print(times.comparison_text("unrestricted"))
}

fn main() {
  for kind in pages.Kind.all {
    for size in [20_000, 500_000] {
      samples = List.filled_by(pages_per_case, seed => pages.make(kind, size, u64(seed)))
      compare(kind.name, samples.map(page => page.spans()))
    }
  }

  bank = Bank()
  numbers = List.filled_by(50, number => number)
  for kind in day.Kind.all {
    of_kind = numbers.filter(number => day.kind_of(number) == kind)
    compare("the day's {kind.name}", of_kind.map(number => bank.page(number)))
  }
}
