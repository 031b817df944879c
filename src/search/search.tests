import random

const rules = """
  S -> NP[num=?n] V[num=?n]
  NP[num=?n] -> Det[num=?n, gen=?g] Nom[num=?n, gen=?g]
  Nom[num=?n, gen=?g] -> N[num=?n, gen=?g] | Nom[num=?n, gen=?g] Adj[num=?n, gen=?g]
  """

const word_list = """
  la: Det[num=sg, gen=f]
  los: Det[num=pl, gen=m]
  gato: N[num=sg, gen=m]
  gatos: N[num=pl, gen=m]
  crisis: N[num=pl, gen=f] | N[num=sg, gen=f]
  negros: Adj[num=pl, gen=m]
  come: V[num=sg]
  comen: V[num=pl]
  """

// Returns the number of broken agreements, having checked that the values break just that many.
fn fewest(grammar: Grammar, sentence: Str) -> Int {
  best =
    closest(grammar, sentence.words().map(word => grammar.entries_of(word))) else panic("no tree")
  expect links.broken_links(links.all_links(grammar, best.tree), best.values).size == best.broken
  best.broken
}

test "each broken agreement counts once" {
  (sentence, broken) = each(
    ("los gatos comen", 0),
    ("los gatos come", 1),
    ("la gato come", 1),
    ("la gatos comen", 2),
    ("los gato comen", 1),
  )

  expect fewest(Grammar(rules, word_list), sentence) == broken
}

test "one wrong word at the bottom of the tree isn't held against all the others" {
  expect fewest(Grammar(rules, word_list), "los gato negros negros negros comen") == 1
}

test "the entry that breaks the least is chosen" {
  expect fewest(Grammar(rules, word_list), each("la crisis comen", "los crisis comen")) == 1
}

test "a sentence that doesn't parse has no closest tree" {
  grammar = Grammar(rules, word_list)
  expect closest(grammar, [grammar.entries_of("come")]) is none
}

test "many features that all clash take no longer than a few" {
  symbol = List.filled_by(40, at => "f{at}=?x{at}").join(", ")
  entries =
    ["a", "b"].map(word => "{word}: W[{List.filled_by(40, at => "f{at}={word}").join(", ")}]")
  expect fewest(Grammar("S -> W[{symbol}] W[{symbol}] W[{symbol}]", entries.join("\n")), "a b a")
    == 40
}

test "words with many entries don't multiply the items" {
  entries = ["a=1, b=1", "a=1, b=2", "a=2, b=1", "a=2, b=3"].map(features => "W[{features}]")
  grammar = Grammar(
    "S -> {"W[a=?a, b=?b] ".repeat(12)}",
    "w: {entries.join(" | ")}\nx: W[a=9, b=9]\ny: W[a=8, b=8]",
  )
  words = "w w w w w w w w x y x y".words().map(word => grammar.entries_of(word))
  expect parse(grammar, words).items.size < 2000
}

test "a variable that's passed up as two features still has one value" {
  tied = "S -> Two[a=?x, b=?y] V[num=?x] V[num=?y]\nTwo[a=?n, b=?n] -> N[num=?n]"
  grammar = Grammar(tied, "{word_list}\nalgo: N")
  expect fewest(grammar, "algo comen comen") == 0
  expect fewest(grammar, each("algo come comen", "gato come comen", "gato comen comen")) == 1
}

test "words with several entries don't multiply the ties, in a grammar that allows every bracketing" {
  var rng = random.new(1)
  listings = List.filled_by(12, at => {
    "w{at}: {rng.sample([1, 2, 3, 4, 5, 6], 3).map(value => "W[n={value}]").join(" | ")}\n"
  })

  grammar = Grammar(
    "S[a=?a, b=?b] -> S[a=?a, b=?m] S[a=?m, b=?b]\nS[a=?n, b=?n] -> W[n=?n]",
    listings.join(""),
  )
  expect parse(grammar, List.filled_by(12, at => grammar.entries_of("w{at}"))).states.size < 200
}
