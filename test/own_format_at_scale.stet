// Checks the rules of hush's own format on pages that have several blocks, distant copies or
// thousands of spans. For a longer search, build this and give it the first and last seeds.

import hush { Span }
import random
import ../bench/day { Bank }
import ../checks/support/odd_pages
import ../checks/support/own_format_rules { Reached }

fn check(name: Str, spans: [Span]) -> Reached {
  own_format_rules.check_costs(spans) catch broken { panic("{name}: {broken}") }
  own_format_rules.check_copies(spans) catch broken { panic("{name}: {broken}") }
}

// A secret, another visitor span and the template all have the phrase. Only the template's may be
// copied, and only while it's within reach.
fn check_reach(template_size: Size, visitor_size: Size) {
  phrase = "token=9f3a61c2e07b"
  for distance in [65_534, 65_535, 65_536] {
    before = "-".repeat(template_size)
    after = "-".repeat(distance - phrase.size)
    guess = phrase + "+".repeat(visitor_size)
    reached = check("a phrase {distance} bytes back", [
      hush.public(before),
      hush.public(phrase),
      hush.secret(phrase),
      hush.public(after),
      hush.visitor(guess),
      hush.secret(phrase),
      hush.visitor(guess),
    ])

    if reached.from_far_template != if distance == 65_535 { 2 * phrase.size } else { 0 } {
      panic("{reached.from_far_template} bytes were copied at full reach, from {distance} back")
    }
  }
}

fn main() {
  for template_size in [0, 100_000] {
    for visitor_size in [0, 140_000] { check_reach(template_size, visitor_size) }
  }

  seeds = Env.args().filter_map(arg => arg.to_int())
  bank = Bank()
  prose = odd_pages.sample_prose(100_000)
  var at_full_distance = 0, from_earlier_block = 0
  for seed in (seeds.first() else 0)..(seeds.last() else 40) {
    var rng = random.new(seed)
    _ = check("the bank's seed {seed}", bank.page(seed))
    _ = check("the crowded seed {seed}", odd_pages.crowded(edit rng, prose).spans())
    reached = check("the odd seed {seed}", odd_pages.make(edit rng, 600_000, prose).spans())
    at_full_distance += reached.at_full_distance
    from_earlier_block += reached.from_earlier_block
  }

  Console.print("{at_full_distance} bytes at full distance, {from_earlier_block} across blocks")
  if at_full_distance == 0 or from_earlier_block == 0 { panic("the pages are too easy") }
}
