// A bank's day of pages, of which no two are alike. Four in ten are statements, and two in ten each
// are inboxes, help pages and bare JSON lists. All but the lists sit in some 30 KB of public
// markup, with a secret token. On one page in four, the visitor text is Russian, Greek or mostly
// capitals.
//
// Memos and messages are visitor text here, to exercise that label. It doesn't keep them private,
// so a real page's private ones are secrets.

import hush { Span }
import random { Rng }
import ./wording { Script, log_uniform }

pub type Kind = statement | inbox | help | json

const daily_mix: List<Kind> = [
  :statement,
  :inbox,
  :statement,
  :help,
  :json,
  :statement,
  :inbox,
  :statement,
  :help,
  :json,
]

// The text that pages are cut from, which their spans borrow.
pub type Bank { top: Text, legal: Text, articles: Text, digits: Text, messages: List<Text> }

// `variety` is how many bytes there are of each kind of text.
pub fn Bank.new(variety: Size = 150_000) -> Bank {
  var rng = random.new(1), digits = ""
  while digits.size < 4000 { digits.add("{rng.below(100_000)}.") }
  top = wording.page_top(edit rng, 18_000)
  legal = "</main><footer>{wording.prose(edit rng, :english, 12_000)}</footer></body></html>\n"
  articles = wording.prose(edit rng, :english, variety)
  messages = Script.all.map(script => wording.prose(edit rng, script, variety))
  Bank { top, legal, articles, digits, messages }
}

pub fn kind_of(number: Size) -> Kind { daily_mix[number % daily_mix.size] }

pub fn Bank.page(self, number: Size) -> List<Span> {
  var rng = random.new(number), spans = List<Span>()
  script = if rng.below(4) == 0 { Script.all[1 + rng.below(3)] } else { Script.english }
  typed = @messages[Int(script)].bytes
  kind = kind_of(number)
  if kind != :json {
    spans.push(hush.public(`<!doctype html><html lang="en"><head><title>`))
    spans.push(hush.public(excerpt(edit rng, @articles.bytes, 10, 60)))
    spans.push(hush.public(`</title><meta name="csrf-token" content="`))
    spans.push(hush.secret(excerpt(edit rng, @digits.bytes, 32, 32)))
    spans.push(hush.public("\">\n"))
    spans.push(hush.public(@top))
  }

  match kind {
    :statement => for _ in 0..mostly_few(edit rng, 50, 1000) {
      spans.push(
        hush.public(
          if rng.below(5) == 0 {
            "</td>\n</tr>\n<tr class=\"payment credit\">\n  <td class=\"date\">"
          } else {
            "</td>\n</tr>\n<tr class=\"payment debit\">\n  <td class=\"date\">"
          }
        )
      )
      spans.push(hush.secret(excerpt(edit rng, @digits.bytes, 10, 10)))
      spans.push(hush.public("</td>\n  <td class=\"memo\">"))
      spans.push(hush.visitor(excerpt(edit rng, typed, 10, 140)))
      spans.push(hush.public("</td>\n  <td class=\"amount numeric\">"))
      spans.push(hush.secret(excerpt(edit rng, @digits.bytes, 4, 8)))
      spans.push(hush.public("</td>\n  <td class=\"balance numeric\">"))
      spans.push(hush.secret(excerpt(edit rng, @digits.bytes, 5, 9)))
    }
    :inbox => for _ in 0..mostly_few(edit rng, 20, 300) {
      spans.push(hush.public(`<article class="message"><p class="message-body">`))
      spans.push(hush.visitor(excerpt(edit rng, typed, 100, 2000)))
      spans.push(hush.public("</p><button class=\"message-reply\">Reply</button></article>\n"))
    }
    :help => {
      spans.push(hush.public("<h1>Results for "))
      spans.push(hush.visitor(excerpt(edit rng, typed, 10, 60)))
      for _ in 0..mostly_few(edit rng, 5, 800) {
        spans.push(hush.public("</p></section>\n<section class=\"help\"><h2>"))
        spans.push(hush.public(excerpt(edit rng, @articles.bytes, 20, 60)))
        spans.push(hush.public(`</h2><p class="help-text">`))
        spans.push(hush.public(excerpt(edit rng, @articles.bytes, 200, 1000)))
      }
    }
    :json => for row in 0..mostly_few(edit rng, 20, 2000) {
      spans.push(hush.public(if row == 0 { `[{"date":"` } else { `},{"date":"` }))
      spans.push(hush.secret(excerpt(edit rng, @digits.bytes, 10, 10)))
      spans.push(
        hush.public(
          if rng.below(5) == 0 { `","type":"credit","memo":"` } else { `","type":"debit","memo":"` }
        )
      )
      spans.push(hush.visitor(excerpt(edit rng, typed, 10, 140)))
      spans.push(hush.public(`","amount":`))
      spans.push(hush.secret(excerpt(edit rng, @digits.bytes, 4, 8)))
      spans.push(hush.public(`,"balance":`))
      spans.push(hush.secret(excerpt(edit rng, @digits.bytes, 5, 9)))
    }
  }

  spans.push(hush.public(if kind == :json { "}]" } else { @legal[..] }))
  spans
}

fn mostly_few(edit rng: Rng, low: Int, high: Int) -> Int {
  first = log_uniform(edit rng, low, high)
  min(first, log_uniform(edit rng, low, high))
}

fn excerpt(edit rng: Rng, text: [u8], min_size: Int, max_size: Int) -> [u8] {
  size = log_uniform(edit rng, min_size, max_size)
  start = rng.below(text.size - size)
  text[start..start + size]
}
