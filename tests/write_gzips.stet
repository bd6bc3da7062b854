// Writes some pages and their gzips into a folder, for readers from outside Stet.

import hush { Span }
import io
import random
import ../bench/day { Bank }
import ../bench/pages { Kind }
import ./odd_pages

fn write(folder: Path, name: Str, spans: [Span]) {
  io.save("{folder}/{name}", spans.flat_map(span => copy span.bytes))
  io.save("{folder}/{name}.gz", hush.pack_gzip(spans))
}

fn main() {
  [argument] = Env.args() else panic("give a folder")
  folder: Path = "{argument}"
  write(folder, "nothing", [])
  for kind in Kind.all {
    for size in [2000, 20_000, 500_000] {
      write(folder, "{kind.name}-{size}", pages.make(kind, size, 1).spans())
    }
  }

  bank = Bank()
  prose = odd_pages.sample_prose(100_000)
  for seed in 0..40 {
    var rng = random.new(seed)
    write(folder, "{day.kind_of(seed).name}-day-{seed}", bank.page(seed))
    write(folder, "crowded-{seed}", odd_pages.crowded(edit rng, prose).spans())
    write(folder, "odd-{seed}", odd_pages.make(edit rng, 600_000, prose).spans())
  }
}
