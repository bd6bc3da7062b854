// Packs a bank's search page, and then tries to steal its token by watching the packed length.

import hush { Span }
import markup

const token = "9f3a61c2e07b"
const hex_digits = "0123456789abcdef"

const payments: List<(Text, Text)> = [
  ("Rent for January", "-950.00"),
  ("Corner Bakery", "-4.80"),
  ("Salary", "+2410.55"),
  ("Dinner with Sam", "-38.20"),
  ("City Water", "-27.64"),
  ("Rent for February", "-950.00"),
]

// A payment as it's written in the page.
type Row { memo: Text, amount: Text }

fn row_for(payment: (Text, Text)) -> Row {
  Row { memo: padded(payment.0, 32), amount: padded(payment.1, 16) }
}

data TooLong {}

// A secret's length shows, so each is escaped and then padded. `pad_end` would count characters,
// and it's bytes that show.
fn padded(text: Str, size: Size) -> Text {
  escaped: Html = "{text}"
  room = Size.of(size - escaped.text().size) else fail TooLong {}
  escaped.text() + " ".repeat(room)
}

// Anyone can link to this page with a query of their choice, and the page repeats it.
fn search_page(query: Str, rows: [Row]) -> List<Span> {
  var spans: List<Span> = [
    hush.public("<!doctype html><html><head><title>Search your payments</title></head><body>\n"),
    hush.public(`<a href="/sign-out?token=`),
    hush.secret(token),
    hush.public(`">Sign out</a><h1>Your payments that match `),
    hush.visitor(query),
    hush.public("</h1>\n<table>\n"),
  ]

  // Someone else may have written a memo, but it's private, and visitor text isn't kept private.
  for row in rows {
    spans.push(hush.public(`<tr class="payment"><td class="payment-memo">`))
    spans.push(hush.secret(row.memo))
    spans.push(hush.public(`</td><td class="payment-amount">`))
    spans.push(hush.secret(row.amount))
    spans.push(hush.public("</td></tr>\n"))
  }

  spans.push(hush.public("</table></body></html>\n"))
  spans
}

// Guesses the token a digit at a time, and keeps whichever digit makes the page shortest. Several
// paddings are tried, since a gain of a few bits doesn't always save a byte.
fn steal_token(rows: [Row], observed_size: fn([Span]) -> Int) -> Text {
  var known = ""
  for _ in 0..token.size {
    best = hex_digits.char_list().min_by(digit => {
      var total = 0
      for padding in 0..8 {
        total += observed_size(search_page("?token={known}{digit}{"~!@#$%^*"[..padding]}", rows))
      }

      total
    }) else panic("there are digits")

    known.push_char(best)
  }

  known
}

fn main() {
  rows = payments.map(row_for)
  spans = search_page("rent", rows)
  packed = hush.pack(spans)
  page = hush.unpack(packed, max_size: 1 << 20)
  Console.print("A page of {page.size} bytes was packed into {packed.size}.")
  Console.print("Keeping its secrets gave up {hush.measure(spans).given_up()} bytes.")

  Console.print("The token is            {token}")
  Console.print(
    "Without labels, we get  {steal_token(rows, each => hush.measure(each).unrestricted_size)}"
  )
  Console.print("With labels, we get     {steal_token(rows, each => hush.pack(each).size)}")
}
