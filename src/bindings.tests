import ./grammar { Grammar }

const word_list = """
  the: Det
  this: Det[num=sg]
  these: Det[num=pl]
  dog: N[num=sg]
  sheep: N[num=sg] | N[num=pl]
  stuff: N
  barks: V[num=sg]
  bark: V[num=pl]
  """

fn is_consistent(rules: Str, sentence: Str) -> Bool {
  grammar = Grammar(rules, word_list)
  words = sentence.words().map(word => grammar.entries_of(word))
  not chart.all_trees<Bindings>(grammar, words, chart.NoContext {}).sentences.is_empty()
}

const clause = "S -> NP[num=?n] V[num=?n]\nNP[num=?n] -> Det[num=?n] N[num=?n]"

test "values pass up and across the tree" {
  expect is_consistent(clause, each("this dog barks", "these sheep bark", "this sheep barks"))
  expect not is_consistent(clause, each("these dog barks", "the dog bark", "these stuff barks"))
}

test "a feature that a word leaves out agrees with anything" {
  expect is_consistent(clause, each("the dog barks", "the stuff barks", "the stuff bark"))
}

test "a rule can fix a value, in its head or in a part" {
  rules = "S -> NP[num=?n] V[num=?n]\nNP[num=pl] -> N[num=sg] N"
  expect is_consistent(rules, "dog dog bark")
  expect not is_consistent(rules, "dog dog barks")
  expect not is_consistent("S -> V[num=pl]", "barks")
}

test "two features that share a variable stay the same, even while it has no value" {
  rules = "S -> Two[a=?x, b=?y] V[num=?x] V[num=?y]\nTwo[a=?n, b=?n] -> N[num=?n]"
  expect is_consistent(rules, each("stuff bark bark", "stuff barks barks"))
  expect not is_consistent(rules, each("stuff bark barks", "dog bark bark"))
}

test "a variable belongs to one use of one rule" {
  expect is_consistent("S -> P P\nP -> N[num=?n] V[num=?n]", "stuff barks stuff bark")
}
