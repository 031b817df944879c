const rules = """
  S -> NP[num=?n, case=nom] VP[num=?n]
  VP[num=?n] -> V[num=?n] | V[num=?n] NP[case=acc]
  NP[num=?n] -> Det[num=?n] N[num=?n] | Det[num=?n] N[num=?n] "near" NP[case=acc]
  NP[num=?n, case=?c] -> Pro[num=?n, case=?c]
  NP[num=pl, case=?c] -> NP[case=?c] "and" NP[case=?c]
  Det[num=pl] -> ()
  """

const word_list = """
  the: Det
  this: Det[num=sg]
  these: Det[num=pl]
  dog: N[num=sg]
  dogs: N[num=pl]
  he: Pro[num=sg, case=nom]
  him: Pro[num=sg, case=acc]
  sees: V[num=sg]
  see: V[num=pl]
  """

fn mistake_in(sentence: Str, grammar: Grammar = Grammar(rules, word_list)) -> Mistake {
  words = sentence.words().map(word => Text(word))
  closest =
    search.closest(grammar, words.map(word => grammar.entries_of(word))) else panic("no tree")
  explain(grammar, words, closest)
}

test "a clash has both words, with their places and values" {
  expect mistake_in("the dogs sees").clashes == [
    Clash {
      first: Side {
        cause: :word,
        text: "dogs",
        start: 1,
        end: 2,
        category: "N",
        feature: "num",
        value: "pl",
      },
      second: Side {
        cause: :word,
        text: "sees",
        start: 2,
        end: 3,
        category: "V",
        feature: "num",
        value: "sg",
      },
    },
  ]
}

test "the words named are the closest two that have to agree" {
  (sentence, message) = each(
    ("this dog see", `"dog" has num=sg, but "see" has num=pl`),
    ("these dog sees", `"these" has num=pl, but "dog" has num=sg`),
    ("the dog near the dogs see", `"dog" has num=sg, but "see" has num=pl`),
  )

  expect "{mistake_in(sentence)}" == message
}

test "a value that a rule fixes is put down to the rule or its phrase" {
  (sentence, message) = each(
    ("he sees he", `"he" has case=nom, but the rule on line 2 needs case=acc in "sees he"`),
    ("he and he sees", `"he and he" has num=pl, but "sees" has num=sg`),
    ("dog sees", `the empty Det has num=pl, but "dog" has num=sg`),
  )

  expect "{mistake_in(sentence)}" == message
}

test "a word is named in place of a rule that has the same value" {
  expect "{mistake_in("he and him see")}" == `"he" has case=nom, but "him" has case=acc`
}

test "several clashes come in the order of their words" {
  expect "{mistake_in("this dogs see these dog")}"
    == `"this" has num=sg, but "dogs" has num=pl; "these" has num=pl, but "dog" has num=sg`
}

test "each side has its own name for the feature" {
  grammar = Grammar(
    "S -> Tool[measures=?k] Unit[kind=?k]",
    "weigh: Tool[measures=mass]\nkm: Unit[kind=length]",
  )
  expect "{mistake_in("weigh km", grammar)}"
    == `"weigh" has measures=mass, but "km" has kind=length`
}

test "in the reading, a word keeps its own value and a phrase has the majority's" {
  expect "{mistake_in("this dogs sees").reading}"
    == "(S (NP[num=sg, case=nom] (Det[num=sg] this) (N[num=pl] dogs)) (VP[num=sg] (V[num=sg] sees)))"
}
