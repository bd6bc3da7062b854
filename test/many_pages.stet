// Compares the package with its untuned version, on a bank's pages, crowded ones and odd ones of up
// to 600 KB. For a longer search, build this and give it the first and last seeds.

import random
import ../bench/day { Bank }
import ../checks/support/compare
import ../checks/support/odd_pages

fn main() {
  seeds = Env.args().filter_map(arg => arg.to_int())
  bank = Bank()
  prose = odd_pages.sample_prose(100_000)
  for seed in (seeds.first() else 0)..(seeds.last() else 1000) {
    var rng = random.new(seed)
    if seed % 4 == 0 and compare.difference(bank.page(seed / 4), 4, edit rng) is some(what) {
      panic("{what} of the bank's seed {seed} differs")
    }

    if seed % 4 == 1 {
      crowded = odd_pages.crowded(edit rng, prose)
      if compare.difference(crowded.spans(), 4, edit rng) is some(what) {
        panic("{what} of the crowded seed {seed} differs")
      }
    }

    page = odd_pages.make(edit rng, [300, 5000, 70_000, 600_000][seed % 4], prose)
    if compare.difference(page.spans(), 12, edit rng) is some(what) {
      panic("{what} of the odd seed {seed} differs")
    }
  }
}
