import random

fn linked(text: [u8], take ends: List<Size>) -> Chains {
  require ends.last() == text.size

  var chains = Chains(text, ends)
  chains.link(0, text.size, no_dictionary)
  chains
}

// The same text as the first of two, where runs aren't looked for.
fn without_runs(text: [u8]) -> Chains { linked(text, [text.size, text.size]) }

test "a run gets the links and heads that hashing all of it would give" {
  var rng = random.new(1)
  period = each(1, 7, 31, 32, 130, 700)
  pattern = List.filled_by(period, _ => u8(rng.below(3)))
  run = pattern.repeat(4000 / period)
  text = concat([rng.bytes(each(0, 300)), run, rng.bytes(each(0, 9)), pattern])

  quick = linked(text, [text.size])
  slow = without_runs(text)
  expect quick.links == slow.links and quick.repeats == slow.repeats and quick.heads == slow.heads
}

test "a run is found once it has gone on for two periods" {
  text = "<td>0</td><td>1</td><td>2</td><td>3</td>".repeat(100).bytes
  expect without_runs(text).run_from(1024) == Run { period: 40, end: 3840 }
}
