// Text that's pasted, or written from right to left, has characters that nobody can see. A grammar
// or a sentence should mean what it looks like.

import agreement { Grammar }
import random { Rng }
import ./helpers/outcomes { verdict }
import ./helpers/worlds

// A soft hyphen, a zero-width space, a word joiner, a byte order mark and the direction marks.
const unseen: Text = "\u{ad}\u{200b}\u{2060}\u{feff}"
  + "\u{61c}\u{200e}\u{200f}\u{202a}\u{202b}\u{202c}\u{202d}\u{202e}"
  + "\u{2066}\u{2067}\u{2068}\u{2069}"

fn sprinkled(edit rng: Rng, text: Str) -> Text {
  chars = unseen.char_list()
  var out = ""
  for c in text.chars {
    if rng.chance(0.1) { out.push_char(chars[rng.below(chars.size)]) }
    out.push_char(c)
  }

  if rng.chance(0.5) { out.push_char(chars[rng.below(chars.size)]) }
  out
}

test "invisible characters change nothing, in the rules, the word list or a sentence" (seed: u64) {
  var rng = random.new(seed)
  world = worlds.random_world(edit rng)
  rules = worlds.rules_text(world)
  word_list = worlds.word_list_text(world)
  sentence = "{worlds.random_sentence(edit rng, world, 5).join(" ")}."

  plain = verdict(rules, word_list, sentence)
  expect verdict(sprinkled(edit rng, rules), word_list, sentence) == plain
  expect verdict(rules, sprinkled(edit rng, word_list), sentence) == plain
  expect verdict(rules, word_list, sprinkled(edit rng, sentence)) == plain
}

test "they change nothing in words that a caller has split either" {
  c = unseen.char_list()[each(0..unseen.char_count())]
  grammar = Grammar("S -> W", each("café: W", "cafe{c}\u{301}: W"))
  expect grammar.parse_words([each("{c}café", "{c}Café", "cafe{c}\u{301}")]) is :accepted(_)
}

test "a joiner still tells two words apart, since it changes how they look" {
  // These are Persian for "a letter" and "names of".
  (letter, names) = ("نامه\u{200c}ای", "نامهای")
  grammar = Grammar("S -> N[num=sg]", "{letter}: N[num=sg]\n{names}: N[num=pl]")
  expect grammar.parse(letter) is :accepted(_) and grammar.parse(names) is :mistake(_)
}
