// Checks README.md's advice on labels, and the leaks that it warns of.

import hush { Span, public, secret, visitor }
import markup
import ./support/costs { body_size }

test "visitor text shows in the length, and the same text as a secret doesn't" {
  (declined, accepted) = ("Your card was declined", "Your card was accepted")
  expect hush.pack([public(declined), visitor(declined)]).size == 24
  expect hush.pack([public(declined), visitor(accepted)]).size == 29
  expect hush.pack([public(declined), secret(declined)]).size
    == hush.pack([public(declined), secret(accepted)]).size
}

fn accounts(first: Str, between: Str, second: Str) -> List<Span> {
  [
    public(`<tr class="account"><td>Current</td><td class="balance">`),
    secret(first),
    visitor(between),
    public(`</td></tr><tr class="account"><td>Savings</td><td class="balance">`),
    secret(second),
    public("</td></tr>"),
  ]
}

test "a page of a fixed length shows which balance is the larger, unless each is padded" {
  letters = "x".repeat(32_695)
  expect body_size(accounts("12409.50", letters, "9.50")) == 206
  expect body_size(accounts("9.50", letters, "12409.50")) == 179
  expect body_size(accounts("12409.50", letters, "9.50    "))
    == body_size(accounts("9.50    ", letters, "12409.50"))
}

fn escaped(text: Str) -> Text {
  html: Html = "{text}"
  html.text()
}

fn packed_size(text: Str) -> Size { hush.pack([secret(text)]).size }

test "padding hides nothing if it comes before escaping, or counts characters" {
  expect packed_size(escaped("Smith & Co")) == packed_size(escaped("Smith + Co")) + 4
  expect packed_size(escaped("Smith & Co".pad_end(20)))
    == packed_size(escaped("Smith + Co".pad_end(20))) + 4
  expect packed_size("é".pad_end(20)) == packed_size("e".pad_end(20)) + 1
}
