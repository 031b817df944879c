// A keyboard types ', and a phone ’ or ‘. They should be one character in any word.

import agreement { Grammar }
import random { Rng }
import ./helpers/outcomes { verdict }
import ./helpers/worlds

const rules = `S -> Pro[per=?p] V[per=?p] "know"`
const word_list = "I: Pro[per=1]\nhe: Pro[per=3]\ndon't: V[per=1]\ndoesn’t: V[per=3]"

test "a listed word is found with another apostrophe, and reported as it was typed" {
  grammar = Grammar(rules, word_list)
  expect grammar.parse(each("I don’t know.", "He doesn't know.")) is :accepted(readings)
    and readings.count() == 1
  expect grammar.parse("He don’t know.") is :mistake(mistake)
    and "{mistake}" == `"He" has per=3, but "don’t" has per=1`
}

test "an entry that's listed with two apostrophes counts once" {
  expect Grammar(rules, "{word_list}\ndon’t: V[per=1]").parse("I don’t know.")
      is :accepted(readings)
    and readings.count() == 1
}

const apostrophes: List<Text> = ["'", "’", "‘"]

// Types each apostrophe in any of its ways.
fn retyped(edit rng: Rng, text: Str) -> Text {
  var out = ""
  for c in text.chars {
    out.add(if c == '\'' { apostrophes[rng.below(3)] } else { "{c}" })
  }

  out
}

fn straightened(text: Str) -> Text { text.replace("’", "'").replace("‘", "'") }

table with_apostrophes(word: Str) -> Text {
  "u"  => "u'n'u"
  "v"  => "'v"
  "w"  => "w's."
  else => "{word}'"
}

test "no apostrophe changes the answer, in the rules, the word list or a sentence" (seed: u64) {
  var rng = random.new(seed)
  world = worlds.random_world(edit rng)

  // With repeats, the same rule or entry is often typed in two ways.
  spelled = worlds.with_spellings(worlds.with_repeats(world), with_apostrophes)
  rules_text = worlds.rules_text(spelled)
  words_text = worlds.word_list_text(spelled).repeat(2)
  words = worlds.random_sentence(edit rng, world, 5).map(word => with_apostrophes(word))
  sentence = "{words.join(" ")}."

  typed = retyped(edit rng, sentence)
  answer = verdict(retyped(edit rng, rules_text), retyped(edit rng, words_text), typed)
  expect straightened(answer) == verdict(rules_text, words_text, sentence)
}

test "a word is reported as it was typed, whichever apostrophe it's listed or quoted with" {
  (listed, typed) = (apostrophes[each(0..3)], apostrophes[each(0..3)])
  grammar = Grammar("S -> W \"o{listed}clock\"", "({listed}tis): W")
  words = ["({typed}Tis)", "o{typed}clock"].list()
  expect grammar.split("{words.join(" ")}.") == words
  expect grammar.parse_words(words) is :accepted(readings) and readings.first().words == words
  expect grammar.parse(words[0]) is :no_parse(stuck) and stuck.expected == ["\"o{listed}clock\""]
  expect grammar.parse("x{typed}") is :unknown_words(unknown) and unknown[0].text == "x{typed}"
}

test "a word that's quoted with two apostrophes is expected once" {
  expect Grammar(`S -> "don’t" "go" | "don't" "stay"`, "").parse("") is :no_parse(stuck)
    and stuck.expected == [`"don’t"`]
}

test "the apostrophes still differ in the name of a category or a value" {
  grammar = Grammar("S -> N’[f=a’]", "a: N’[f=a’]\nb: N‘\nc: N’[f=a‘]")
  expect grammar.parse("a") is :accepted(_)
  expect grammar.parse("b") is :no_parse(_) and grammar.parse("c") is :mistake(_)
}
