// Times a day's pages, each packed once and unpacked once. An argument sets how many there are.

import crc
import hush
import ./day { Bank, Kind }

type Totals {
  pages: Int = 0,
  page_bytes: Int = 0,
  packed_bytes: Int = 0,
  packing: Duration = 0s,
  unpacking: Duration = 0s,
}

fn Totals.print(self, name: Str) {
  Console.print(
    "{name.pad_end(9)} {@pages} pages, {@page_bytes} bytes packed into {@packed_bytes}, "
      + "pack {@packing.ms()} ms, unpack {@unpacking.ms()} ms"
  )
}

fn main() {
  page_count = Env.args().first()?.to_int() else 20_000
  bank = Bank()
  var by_kind = Kind.all.map(_ => Totals {}), whole_day = Totals {}, checksum = u32(0)
  for number in 0..page_count {
    spans = bank.page(number)
    start = Clock.monotonic()
    packed = hush.pack(spans)
    middle = Clock.monotonic()
    page = hush.unpack(packed, max_size: 1 << 20)
    end = Clock.monotonic()

    var rest = page[..]
    for span in spans {
      rest = rest.strip_prefix(span.bytes) else panic("page {number} differs")
    }

    checksum = crc.crc32(checksum, packed)
    by_kind[Int(day.kind_of(number))].add(page, packed, middle - start, end - middle)
    whole_day.add(page, packed, middle - start, end - middle)
  }

  for kind in Kind.all { by_kind[Int(kind)].print(kind.name) }
  whole_day.print("all")
  Console.print("checksum of the packed bytes: {checksum.hex(8)}")
}

fn Totals.add(edit self, page: [u8], packed: [u8], packing: Duration, unpacking: Duration) {
  @pages += 1
  @page_bytes += page.size
  @packed_bytes += packed.size
  @packing += packing
  @unpacking += unpacking
}
