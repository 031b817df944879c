// Writing a sentence as prose, with a capital and a final mark, should never cost it a reading.

import agreement { Grammar }
import random
import unicode
import ./helpers/languages { alphabets }

const stems: List<Text> = ["in", "1", "(a)", "l'eau"]
const endings: List<Text> = ["", ".", "!", "?", "..", "?!", "..."]

// Returns the value that the last word has for `id` in each reading.
fn last_ids(grammar: Grammar, sentence: Str) -> List<Text> {
  :accepted(readings) = grammar.parse(sentence) else return []
  readings.first_items(99)
    .filter_map(reading => copy reading.nodes.last()?.features.get("id"))
    .sorted()
}

test "the last word can be any listed word that would be written that way at the end" (seed: u64) {
  var rng = random.new(seed)
  spellings = stems.flat_map(stem => endings.map(ending => stem + ending))
  listed = rng.sample(spellings, rng.between(1, spellings.size))
  ids = Map.of(listed, word => (copy word, "{listed.find(word) else 0}"))
  grammar = Grammar(`S -> W | "go" W`, ids.map((word, id) => "{word}: W[id={id}]").join("\n"))

  for typed in spellings {
    // The spellings have nothing but final marks after their stems.
    meant = listed.filter(word => typed.starts_with(word)).map(word => copy ids[word]).sorted()
    expect last_ids(grammar, typed) == meant and last_ids(grammar, "Go {typed}") == meant
  }
}

test "a listed mark is never dropped before the end, or if the grammar has that mark" {
  word_list = "in: W[id=bare]\nin.: W[id=dotted]"
  expect last_ids(Grammar(`S -> W[id=bare] W`, word_list), "in. in").is_empty()
  expect last_ids(Grammar(`S -> W | "."`, word_list), "in.") == ["dotted"]
}

test "a word that a caller has split off with its mark still has to be listed with it" {
  expect Grammar("S -> W", "in: W").parse_words(["in."]) is :unknown_words(_)
}

test "a listed word is found with a capital in any alphabet, but only if it's first" {
  before = each("", "¿", "(«", "'", "’", "‘")
  for (small, capital) in alphabets() {
    grammar = Grammar(`S -> W | "go" W`, "{before}{small}é: W[id=it]")
    typed = "{before}{capital}é"
    expect last_ids(grammar, "{typed}.") == ["it"]
      and last_ids(grammar, unicode.nfd(typed)) == ["it"]
    expect grammar.parse("go {typed}") is :unknown_words(_)
  }
}

test "a capital that isn't the word's first letter, or that follows a digit or a symbol, counts" {
  expect Grammar("S -> W", "mw 5g °c 'tis: W").parse(each("mW", "MW", "5G", "°C", "'tIs", "'TIS"))
    is :unknown_words(_)
}

test "a first word may have a capital of its own after an apostrophe" {
  grammar = Grammar(
    "S -> N[num=?n] V[num=?n]",
    "l'Italie mW: N[num=sg]\ngagne: V[num=sg]\ngagnent: V[num=pl]",
  )

  expect grammar.parse("L'Italie gagne.") is :accepted(_)
  expect grammar.parse("L’Italie gagnent.") is :mistake(mistake)
    and "{mistake}" == `"L’Italie" has num=sg, but "gagnent" has num=pl`
  expect grammar.parse(each("MW gagne.", "L'italie gagne.")) is :unknown_words(unknown)
    and unknown.map(word => word.position) == [0]
}

test "a first word's capital is allowed just if it has no other before an apostrophe inside it" {
  before = each("", "¿", "'", "«‘")
  (middle, is_allowed) = each(("", true), ("ell", true), ("-é", true), ("W", false), ("e-É", false))
  apostrophe = each("'", "’", "‘")
  after = each("", "eau", "Italie", "ONU", "île-de-France", "o'Neil")
  grammar = Grammar(`S -> W | "go" W`, "{before}d{middle}'{after}: W[id=it]")

  start = "{before}D{middle}{apostrophe}"
  expect last_ids(grammar, "{start}{after}.").size == Int(is_allowed)
  expect grammar.parse("go {start}{after}") is :unknown_words(_)

  // The case of the other letters still matters.
  for other in [unicode.lower(after), unicode.upper(after)] {
    if other != after { expect grammar.parse("{start}{other}") is :unknown_words(_) }
  }
}
