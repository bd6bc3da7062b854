// Checks gzip's rules on a bank's pages, crowded ones and odd ones of up to 600 KB. For a longer
// search, build this and give it the first and last seeds.

import hush { Span }
import random { Rng }
import ../bench/day { Bank }
import ../checks/support/gzip_rules
import ../checks/support/odd_pages

fn check(name: Str, spans: [Span], edit rng: Rng) {
  _ = gzip_rules.checked(spans) catch broken { panic("{name}: {broken}") }
  gzip_rules.check_body(spans) catch broken { panic("{name}: {broken}") }

  places = List.filled_by(spans.size, i => i).filter(i => spans[i].label == :visitor)
  place = rng.choice(places) else return
  gzip_rules.check_cost(spans, place) catch broken { panic("{name}: {broken}") }
}

fn main() {
  seeds = Env.args().filter_map(arg => arg.to_int())
  bank = Bank()
  prose = odd_pages.sample_prose(100_000)
  for seed in (seeds.first() else 0)..(seeds.last() else 60) {
    var rng = random.new(seed)
    crowded = odd_pages.crowded(edit rng, prose)
    odd = odd_pages.make(edit rng, [300, 5000, 70_000, 600_000][seed % 4], prose)
    check("the bank's seed {seed}", bank.page(seed), edit rng)
    check("the crowded seed {seed}", crowded.spans(), edit rng)
    check("the odd seed {seed}", odd.spans(), edit rng)
  }
}
