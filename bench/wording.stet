// Made-up text for a day's pages. Words are drawn as in real prose: a few often, and most rarely.

import random { Rng }

pub type Script = english | russian | greek | capitals

const common_words: List<Text> = """
  the to and of a your you for in is account we on payment that with card be this it or from will
  can if have at by are not bank please my money transfer balance when new any our may rent been has
  was day month statement interest savings credit direct debit order standing charge fee rate online
  branch contact call number address change check receive send within working days before after again
  """.words()
  .map(word => Text(word))

table consonants(script: Script) -> Str {
  :russian => "н т с р в л к м д п ст г з б ч пр й х ж ш"
  :greek   => "τ ν σ ρ π κ μ λ δ γ στ χ θ φ β πρ ξ ζ"
  else     => "t n s r l d c m p h f st g b v w pr k ch nt y qu x"
}

table vowels(script: Script) -> Str {
  :russian => "о е а и у я ы ь ю ё"
  :greek   => "α ο ι ε η υ ά έ ί ό ω ου ή"
  else     => "e a i o u er in on ea ou"
}

// The earlier choices are the commoner ones.
fn skewed(edit rng: Rng, count: Int) -> Int {
  limit = 1 + rng.below(count)
  rng.below(limit)
}

// Any size from `low` up to `high`, with each doubling as likely as the last.
pub fn log_uniform(edit rng: Rng, low: Int, high: Int) -> Int {
  (F64(low) * (F64(high + 1) / F64(low)).pow(rng.float())).to_int_clamped(low, high)
}

fn vocabulary(edit rng: Rng, script: Script) -> List<Text> {
  starts = consonants(script).words().list()
  ends = vowels(script).words().list()
  var words = if script is :english | :capitals { copy common_words } else { [] }
  while words.size < 3000 {
    var word = ""
    for _ in 0..1 + rng.below(2) + Int(words.size > 30) + Int(words.size > 500) {
      word.add(starts[skewed(edit rng, starts.size)])
      word.add(ends[skewed(edit rng, ends.size)])
    }

    words.push(word)
  }

  words
}

// Returns a little over `size` bytes of sentences.
pub fn prose(edit rng: Rng, script: Script, size: Size) -> Text {
  var language = random.new(Int(script)), text = ""
  words = vocabulary(edit language, script)
  while text.size < size {
    if script == :capitals and rng.below(3) == 0 {
      text.add("{["REF ", "INV-", "NO.", ""][rng.below(4)]}{rng.below(100_000_000)}")
    } else {
      text.add(words[log_uniform(edit rng, 2, words.size + 1) - 2])
    }

    text.add(match rng.below(16) {
      0 => ". "
      1 => ", "
      else => " "
    })
  }

  if script == :capitals { text.upper_ascii() } else { text }
}

const properties: List<Text> = """
  color background margin padding border font-size line-height width height border-radius top left
  margin-top padding-left max-width min-height gap outline box-shadow letter-spacing
  """.words()
  .map(word => Text(word))

// Returns the styles and menus that come before a page's content: a little over `size` bytes.
pub fn page_top(edit rng: Rng, size: Size) -> Text {
  names = vocabulary(edit rng, :english)[..200].list()
  var text = "<style>\n"
  while text.size < size * 3 / 5 {
    text.add(".{names[skewed(edit rng, 200)]}-{names[rng.below(200)]} \{ ")
    for _ in 0..2 + rng.below(5) {
      text.add("{properties[skewed(edit rng, properties.size)]}: ")
      text.add(match rng.below(4) {
        0 => "#{(skewed(edit rng, 40) * 0x05_f3a7).hex(6)}; "
        1 => "{rng.below(4)}.{25 * rng.below(4)}rem; "
        2 => "var(--{names[skewed(edit rng, 40)]}); "
        else => "{2 * skewed(edit rng, 40)}px; "
      })
    }

    text.add("}\n")
  }

  text.add("</style></head><body><nav><ul>\n")
  while text.size < size {
    section = names[skewed(edit rng, 12)]
    name = names[rng.below(200)]
    text.add("<li class=\"nav-item nav-{section}\"><a href=\"/{section}/{name}\" ")
    text.add("data-track=\"{rng.below(10_000)}\">{name} {names[rng.below(200)]}</a></li>\n")
  }

  text + "</ul></nav><main>\n"
}
