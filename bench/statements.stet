// Long memos that are alike, and a statement to put them in.

import hush { Span, public, secret, visitor }

// This has 114 bytes if the number has five digits.
pub fn english(number: Int) -> Text {
  "Payment of invoice {number} for office cleaning services, as agreed in our contract of "
    + "12 January 2026, including VAT"
}

// This has 122.
pub fn russian(number: Int) -> Text {
  "Оплата по счёту № {number} за услуги по уборке помещений, в том числе НДС"
}

// A thousand memos, numbered from 10,000, each with an amount.
pub fn rows_of(memo: fn(Int) -> Text) -> List<(Text, Text)> {
  List.filled_by(1000, i => (memo(10_000 + i), "{i}.00"))
}

// Each row has a memo and a secret amount. The memo is visitor text, so it isn't kept private.
pub fn statement(rows: [(Text, Text)]) -> List<Span> {
  rows.flat_map(row => [
    public(`<tr class="transaction"><td class="transaction-memo">`),
    visitor(row.0),
    public(`</td><td class="transaction-amount">`),
    secret(row.1),
    public("</td></tr>\n"),
  ])
}
