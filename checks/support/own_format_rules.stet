// Checks the rules of hush's own format on one page of any size, from outside the package. It
// doesn't use the untuned version, so it would catch a mistake that was made in both.

import hush { Span }
import ../../bench/span_lists { joined }
import ./own_format_reader

pub type Broken = unreadable | other_page | copy_into_secret | forbidden_source | shared_cost

// How many copied bytes there were of each kind that only a large page has.
pub data Reached {
  at_full_distance: Int = 0,
  from_earlier_block: Int = 0,
  from_far_template: Int = 0,
}

const block_size = 131_072
const max_distance = 65_535

// Reads the packed page with the slow reader, and traces each copied byte to its source.
pub fn check_copies(spans: [Span]) -> Reached fails Broken {
  cells = own_format_reader.read_page(hush.pack(spans), Int.max_value()) else fail :unreadable
  if cells.map(cell => cell.byte) != joined(spans) { fail :other_page }

  // For each cell, its span and how far it is into the template or that span.
  var places = Map<Int, (Int, Int)>(), template_size = 0
  for number, span in spans {
    start = if span.label == :public { template_size } else { 0 }
    for i in 0..span.bytes.size {
      id = cells[places.size].id
      places[id] = (number, start + i)
    }

    if span.label == :public { template_size += span.bytes.size }
  }

  var reached = Reached {}
  for cell in cells {
    source = cell.source else continue
    (to, at) = places.get(cell.id) else panic("each cell is in a span")
    (from, source_at) = places.get(source) else fail :forbidden_source
    if spans[to].label == :secret { fail :copy_into_secret }
    if spans[from].label != :public and from != to { fail :forbidden_source }

    if spans[from].label == spans[to].label {
      reached.at_full_distance += Int(cell.distance == max_distance)
      reached.from_earlier_block += Int(source_at / block_size < at / block_size)
    } else {
      reached.from_far_template += Int(cell.distance == max_distance)
    }
  }

  reached
}

// Together, the visitor spans have to cost just what each costs alone with the public text.
pub fn check_costs(spans: [Span]) fails Broken {
  template = joined(spans.filter(span => span.label == :public))
  emptied = spans.map(span => if span.label == :visitor { hush.visitor("") } else { span })
  empty_size = hush.pack([hush.public(template), hush.visitor("")]).size

  var expected = hush.pack(emptied).size
  for span in spans {
    if span.label == :visitor {
      expected += hush.pack([hush.public(template), span]).size - empty_size
    }
  }

  if hush.pack(spans).size != expected { fail :shared_cost }
}
