// Times pages that a bank's day doesn't have, beside the untuned version.

import hush { Span }
import random
import extra/timing
import ../checks/untuned/untuned

fn compare(name: Str, spans: [Span]) {
  packed = hush.pack(spans)
  no_limit = timing.inputs([1 << 40])
  whole = timing.inputs([spans.size])
  times = timing.run(timing.Options { time_per_case: 200ms, rounds: 20 }, (edit bench) => {
    bench.time("untuned pack", whole, count => untuned.pack(spans[..count]).size)
    bench.time("pack", whole, count => hush.pack(spans[..count]).size)
    bench.time("untuned unpack", no_limit, limit => untuned.unpack(packed, limit).size)
    bench.time("unpack", no_limit, limit => hush.unpack(packed, limit).size)
  })

  Console.print(
    "{name}: {times.cases.map(case => "{case.name} {(case.median() / 1000.0).to_fixed(2)} us").join(", ")}"
  )
}

fn main() {
  var rng = random.new(1)
  size = 1_000_000
  noise = rng.bytes(size)
  zeros = List.filled(size, u8(0))
  four_letters = noise.map(byte => 'a' + byte % 4)
  rows =
    "<tr><td class=\"date\"></td><td class=\"memo\"></td><td class=\"amount\"></td></tr>\n".repeat(
      size / 80
    )

  compare("nothing", [])
  compare("a few bytes", [hush.public("<p>"), hush.visitor("rent"), hush.secret("42")])
  compare("a line", [
    hush.public(rows[..200]),
    hush.visitor("rent for the flat"),
    hush.secret("42"),
  ])
  compare("noise", [hush.public(noise)])
  compare("zeros", [hush.public(zeros)])
  compare("four letters", [hush.public(four_letters)])
  compare("equal rows", [hush.public(rows)])
  compare("a huge visitor span", [hush.public(four_letters[..30_000]), hush.visitor(four_letters)])
  compare("a huge secret", [hush.secret(noise)])
  compare("single bytes", List.filled_by(100_000, i => Span {
    label: hush.Label.all[i % 3],
    bytes: noise[i..=i],
  }))
}
