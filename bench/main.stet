// Times packing with labels, beside packing without them and beside gzip.

import gzip
import hush
import extra/timing
import ./pages { Kind }

const pages_per_case = 8

fn compare(kind: Kind, size: Size) {
  samples = List.filled_by(pages_per_case, seed => pages.make(kind, size, u64(seed)))
  spans = samples.map(page => page.spans())
  packed = spans.map(page => hush.pack(page))

  numbers = timing.inputs(List.filled_by(pages_per_case, i => i))
  times = timing.run(timing.Options { time_per_case: 300ms, rounds: 30 }, (edit bench) => {
    bench.time("unrestricted", numbers, i => hush.pack([hush.public(samples[i].bytes)]).size)
    bench.time("pack", numbers, i => hush.pack(spans[i]).size)
    bench.time("gzip", numbers, i => gzip.compress(samples[i].bytes).size)
    bench.time("unpack", numbers, i => hush.unpack(packed[i]).size)
  })

  sizes = hush.measure(spans[0])
  Console.print("{kind.name} ({kind.description}), {sizes.page_size} bytes")
  Console.print(
    "packed {sizes.packed_size}, unrestricted {sizes.unrestricted_size}, "
      + "gzip {gzip.compress(samples[0].bytes).size}"
  )
  Console.print(times.comparison_text("unrestricted"))
}

fn main() {
  for kind in Kind.all {
    for size in [20_000, 500_000] { compare(kind, size) }
  }
}
