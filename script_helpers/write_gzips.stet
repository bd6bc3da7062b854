// Writes some pages and their gzips into a folder, for readers from outside Stet. Beside each
// goes what the size target allows for its spans.

import hush { Span }
import io
import random
import ../bench/day { Bank }
import ../bench/pages { Kind }
import ../bench/span_lists { joined }
import ../checks/support/help_pages
import ../checks/support/odd_pages

fn write(folder: Path, name: Str, spans: [Span]) {
  io.save("{folder}/{name}", joined(spans))
  io.save("{folder}/{name}.gz", hush.pack_gzip(spans))
  io.save("{folder}/{name}.allowance", "{help_pages.allowance(spans)}")
}

fn main() {
  [argument] = Env.args() else panic("give a folder")
  folder: Path = "{argument}"
  write(folder, "nothing", [])
  for kind in Kind.all {
    for size in [2000, 20_000, 500_000] {
      write(folder, "{kind.name}-{size}", pages.make(kind, size, 1).spans())
    }
  }

  for kind in help_pages.Kind.all {
    for size in [2000, 40_000, 400_000] {
      text = help_pages.text(kind, size)
      for gap in [10, 100, 500, 1000, 2048, 10_000, size].filter(gap => gap <= size) {
        write(folder, "varied-help-{kind.name}-{size}-{gap}", help_pages.spans(text, gap))
      }
    }
  }

  bank = Bank()
  prose = odd_pages.sample_prose(100_000)
  for seed in 0..40 {
    var rng = random.new(seed)
    write(folder, "{day.kind_of(seed).name}-day-{seed}", bank.page(seed))
    write(folder, "crowded-{seed}", odd_pages.crowded(edit rng, prose).spans())
    write(folder, "odd-{seed}", odd_pages.make(edit rng, 600_000, prose).spans())
  }
}
