const rules = """
  S -> NP[num=?n] V[num=?n] | S "and" S
  NP[num=?n] -> Det[num=?n] Adjs N[num=?n]
  Adjs -> () | Adjs Adj
  """

const word_list = "this: Det[num=sg]\nbig: Adj\ndogs: N[num=pl]\nbark: V[num=pl]"

fn stuck(grammar: Grammar, sentence: Str) -> Stuck? {
  find_stuck(grammar, sentence.words().map(word => grammar.entries_of(word)))
}

test "a sentence fits whatever its features are" {
  sentence = each("this dogs bark", "this big big dogs bark and this dogs bark")
  expect stuck(Grammar(rules, word_list), sentence) is none
}

test "the first word that doesn't fit is found, with what would have" {
  grammar = Grammar(rules, word_list)
  expect stuck(grammar, "") == Stuck { position: 0, expected: ["Det"] }
  expect stuck(grammar, "this bark dogs") == Stuck { position: 1, expected: ["Adj", "N"] }
  expect stuck(grammar, "this dogs") == Stuck { position: 2, expected: ["V"] }
  expect stuck(grammar, "this dogs bark bark") == Stuck { position: 3, expected: ["\"and\""] }
}

test "a sentence can be empty, or one word of the sentence's own category" {
  grammar = Grammar("S -> E E\nE -> ()", "yes: S\nno: N")
  expect stuck(grammar, each("", "yes")) is none
  expect stuck(grammar, "no") == Stuck { position: 0, expected: ["S"] }
  expect stuck(grammar, "yes yes") == Stuck { position: 1, expected: [] }
}

test "rules that are a circle once their features are ignored don't make it loop" {
  expect stuck(Grammar("S[bar=1] -> S[bar=0] | W", "w: W"), "w w")?.position == 1
}

test "a word doesn't fit if it only leads into a rule that can never be finished" {
  grammar = Grammar("S -> N V | V Adjs\nAdjs -> Adj Adjs", "n: N\nv: V\nadj: Adj")
  expect stuck(grammar, each("", "v", "v adj")) == Stuck { position: 0, expected: ["N"] }
  expect stuck(grammar, "n v") is none
  expect stuck(Grammar("S -> N S", "n: N"), "n n") == Stuck { position: 0, expected: [] }
}

test "with no words at all, a word of the sentence's own category is expected too" {
  expect stuck(Grammar("S -> N", "yes: S\nn: N"), "") == Stuck { position: 0, expected: ["N", "S"] }
}
