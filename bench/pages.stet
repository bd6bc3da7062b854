// Made-up pages of a bank, for timing and for tests at full size.
//
// Memos and messages are visitor text here, to exercise that label. It doesn't keep them private,
// so a real page's private ones are secrets.

import random
import ./span_lists { Page }

pub table Kind | description: Str {
  statement    | "a short memo and three secrets in each row"
  inbox        | "messages of up to 2 KB"
  help         | "public prose, with a few holes"
}

// Returns a page of a little over `size` bytes.
pub fn make(kind: Kind, size: Size, seed: u64) -> Page {
  var page = Page {}, rng = random.new(seed)
  page.add(:public, `<!doctype html><html lang="en"><head><meta name="csrf-token" content="`)
  page.add(:secret, rng.below(1 << 60).hex(16))
  page.add(:public, "\"></head><body><main>{prose(edit rng, 150)}\n")

  while page.bytes.size < size {
    match kind {
      :statement => add_payment(edit page, edit rng)
      :inbox => add_message(edit page, edit rng)
      :help => add_article(edit page, edit rng)
    }
  }

  page.add(:public, "</main></body></html>\n")
  page
}

fn add_payment(edit page: Page, edit rng: random.Rng) {
  direction = if rng.below(5) == 0 { "credit" } else { "debit" }
  page.add(:public, "<tr class=\"payment {direction}\">\n  <td class=\"payment-date\">")
  page.add(:secret, "2027-01-{(1 + rng.below(28)).zero_pad(2)}")
  page.add(:public, "</td>\n  <td class=\"payment-memo\">")
  word_count = 2 + rng.below(4)
  page.add(:visitor, prose(edit rng, word_count))
  for column in ["amount", "balance"] {
    page.add(:public, "</td>\n  <td class=\"payment-{column} numeric\">")
    page.add(:secret, "{rng.below(3000)}.{rng.below(100).zero_pad(2)}")
  }

  page.add(:public, "</td>\n</tr>\n")
}

fn add_message(edit page: Page, edit rng: random.Rng) {
  page.add(:public, `<article class="message"><h2 class="message-reference">`)
  page.add(:secret, rng.below(1 << 32).hex(8))
  page.add(:public, `</h2><p class="message-body">`)
  word_count = 10 + rng.below(300)
  page.add(:visitor, prose(edit rng, word_count))
  page.add(:public, "</p><button class=\"message-reply\">Reply</button></article>\n")
}

fn add_article(edit page: Page, edit rng: random.Rng) {
  for _ in 0..10 {
    page.add(:public, "<p class=\"help-text\">{prose(edit rng, 60)}.</p>\n")
  }

  page.add(:public, `<form><input name="token" value="`)
  page.add(:secret, rng.below(1 << 60).hex(16))
  page.add(:public, `"><input name="question" value="`)
  page.add(:visitor, prose(edit rng, 5))
  page.add(:public, "\"></form>\n")
}

const words: List<Text> = """
  the to and of a your you for in is account we on payment that with card be this it or from will
  can if have at by are not bank please my money transfer balance when new any our may rent been has
  was day month statement interest savings credit direct debit order standing charge fee rate online
  branch contact call number address change check receive send within working days before after again
  thanks dinner shopping insurance mortgage loan overdraft limit deposit cash refund invoice salary
  January February March holiday birthday electricity water council school tickets coffee groceries
  security password details customer service application approved pending declined reference annual
  international currency exchange available minimum monthly terms conditions information question
  """.words()
  .map(word => Text(word))

// The earlier words are the commoner ones.
fn prose(edit rng: random.Rng, word_count: Int) -> Text {
  var text = ""
  for i in 0..word_count {
    if i > 0 { text.add(" ") }
    choices = 1 + rng.below(words.size)
    text.add(words[rng.below(choices)])
  }

  text
}
