// Compresses a page without letting its packed length say anything about the secrets inside it.
//
//     spans = [hush.public("<p>"), hush.visitor(query), hush.secret(token)]
//     body = hush.body_for(spans, accepts_gzip: true)
//
// Visitor text isn't kept private. Text that's private is a secret, whoever wrote it.
//
// This file has the public calls and their claims, and formats/ has the code behind them.

pub module

part formats/body, formats/gzip, formats/own_reader, formats/own_writer
part proofs/body, proofs/format, proofs/gzip, proofs/isolation, proofs/round_trip

import system
import ./codec/input

// Only `secret` keeps text private. `visitor` doesn't.
pub type Label = public | visitor | secret

// A page is the bytes of some spans, joined in order.
pub data Span { label: Label, bytes: [u8] }

// Text that anyone may know, such as the template. The packed length can reveal it.
pub fn public(bytes: [u8]) -> Span { Span { label: :public, bytes } }

// Text that an attacker could have chosen. It isn't kept private: it's compressed against public
// text and itself, so the packed length can reveal it. Text that's private is a secret.
pub fn visitor(bytes: [u8]) -> Span { Span { label: :visitor, bytes } }

// Text that's private, whoever wrote it. It's written as plain bytes, and only its length affects
// the packed length. To hide that too, pad each secret by itself, after escaping it. Nothing here
// pads it, and an unpadded balance tells how large it is.
pub fn secret(bytes: [u8]) -> Span { Span { label: :secret, bytes } }

// A response's body. Send `Content-Encoding: gzip` just when `is_gzip` is true, and `Cache-Control:
// no-transform` either way.
pub data Body { bytes: List<u8>, is_gzip: Bool }

// The page's gzip, or the spans joined if the browser doesn't accept gzip or gzip is no shorter.
// But the lengths aren't compared if there are several visitor spans and one has over 140 bytes.
pub fn body_for(spans: [Span], accepts_gzip: Bool) -> Body {
  claim never panics except [page_size_of]
  claim terminates
  claim result.bytes == if result.is_gzip { gzip_of(spans) } else { page_of(spans) }
  claim result.bytes.size == if result.is_gzip { gzip_size_in(spans) } else { page_size_in(spans) }
  claim result.is_gzip
    == (accepts_gzip and (gzip_size_in(spans) < page_size_in(spans) or must_be_gzip(spans)))
  claim if not accepts_gzip { stream.compress never called }

  choose_body(spans, accepts_gzip)
}

// Packs the page as standard gzip, which a browser can open. Send it with `Content-Encoding: gzip`,
// and with `Cache-Control: no-transform` so that no proxy compresses it afresh.
pub fn pack_gzip(spans: [Span]) -> List<u8> {
  claim never panics except [page_size_of]
  claim terminates
  claim result.size <= page_size_in(spans) + 25 + 8 * spans.size + page_size_in(spans) / 1000
  claim result.size == gzip_size_in(spans), result == gzip_of(spans)

  gzip_from(spans, gzip_parts(spans))
}

// Packs the page in hush's own format, which only `unpack` reads. FORMAT.md describes it.
pub fn pack(spans: [Span]) -> List<u8> {
  claim never panics except [sizes_of]
  claim terminates
  claim result.size == packed_size(spans)
  claim head_of(spans).is_prefix_of(result)
  claim page_in(result) == page_of(spans)

  // The public text reads back by itself, and each visitor span with only that before it.
  claim has_parts(
    result[head_of(spans).size..],
    layout_of(spans),
    template_of(spans),
    visitor_texts_of(spans),
  )

  write_page(spans)
}

pub type UnpackError = input.UnpackError

// Returns the page that `pack` was given. A small input can stand for a huge page, so pass
// `max_size` if you don't trust the sender. Forged input is slow even so, so limit its size too.
pub fn unpack(packed: [u8], max_size: Size = system.default_decode_limit) -> List<u8>
    fails UnpackError {
  claim never panics
  claim terminates
  claim if succeeds { result.size <= max_size }
  claim if page_in(packed) is some(whole) and whole.size <= max_size {
    succeeds and result == whole
  } else {
    fails
  }

  // It never blames a limit that so few bytes couldn't reach, whatever sizes they give.
  claim if fails :too_large { max_size < blocks.block_size * packed.size }

  read_page(packed, max_size)
}

pub data Report { page_size: Size, packed_size: Size, unrestricted_size: Size }

// The bytes that the labels cost. It can be negative, since a template repeats in longer runs once
// the other spans have been taken out of it.
pub fn Report.given_up(self) -> Int { @packed_size - @unrestricted_size }

// Packs the page twice: with its labels, and as if all of it were public.
//
// The unrestricted size depends on the secrets' contents, and is just what an attacker wants to
// see. So measure sample pages, or guard a report as you would the page's secrets.
pub fn measure(spans: [Span]) -> Report { report_for(spans, pack) }

// The same report about `pack_gzip`, which is just as private.
pub fn measure_gzip(spans: [Span]) -> Report { report_for(spans, pack_gzip) }

fn report_for(spans: [Span], packed: fn([Span]) -> List<u8>) -> Report {
  page = joined(spans, page_size_of(spans))
  Report {
    page_size: page.size,
    packed_size: packed(spans).size,
    unrestricted_size: packed([public(page)]).size,
  }
}

fn joined(spans: [Span], page_size: Size) -> List<u8> {
  proved require page_size == page_size_in(spans)
  claim result == page_of(spans), result.size == page_size_in(spans)

  var page = List<u8>()
  page.reserve_exact(page_size)
  for span in spans { page.extend(span.bytes) }
  page
}

fn page_size_of(spans: [Span]) -> Size {
  claim result == page_size_in(spans)

  var size = 0
  for span in spans { size += span.bytes.size }
  size
}
