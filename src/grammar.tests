test "a feature that's left out gets a variable of its own" {
  grammar = Grammar("S -> N[num=?n] N N[num=?n, case=acc]", "dog: N")
  expect grammar.rules[0].variables == [some("n"), none, none, none]
  expect grammar.rules[0].body.map(part => part.terms)
    == [[:variable(0), :variable(1)], [:variable(2), :variable(3)], [:variable(0), :value(0)]]
}

test "a word has an entry for each listing, and for a rule that quotes it" {
  grammar = Grammar(`S -> N "fish"`, "fish sheep: N[num=sg] | N[num=pl]\nfish: V")
  expect grammar.entries_of("fish")
      .map(id => grammar.categories[grammar.rules[id].head.category].name)
    == ["\"fish\"", "N", "N", "V"]
  expect grammar.entries_of("sheep").size == 2
  expect grammar.entries_of("goat").is_empty()
}

test "a rule or an entry that's repeated is kept once" {
  grammar = Grammar("S -> N[a=?x, b=1] N[a=?x] | N[b=1, a=?y] N[a=?y]", "n: N[a=1]\nn n: N[a=1]")
  expect grammar.categories[sentence_category].rules.size == 1
  expect grammar.entries_of("n").size == 1
}

test "an empty rule isn't taken for an entry" {
  grammar = Grammar("S -> ()", "s: S")
  expect grammar.rules.map(rule => rule.origin) == [:line(1), :entry]
}

test "an accent is the same whether it's composed or not" {
  grammar = Grammar("S -> N", each("caf\u{e9}: N", "cafe\u{301}: N", "\"cafe\u{301}\": N"))
  expect grammar.entries_of(each("caf\u{e9}", "cafe\u{301}")).size == 1
}

test "an accent is the same either way in a name, a value and a quoted word too" {
  rule = "S -> Café[é=é] \"é\""
  grammar = Grammar("{rule}\n{rule.replace("\u{e9}", "e\u{301}")}", "x: Caf\u{e9}")
  expect grammar.categories[sentence_category].rules.size == 1
}

test "a grammar with no rules, or with a category that nothing makes, is refused" {
  expect Grammar("# Nothing.", "dog: N") fails GrammarError { message: "there are no rules", .. }
  expect Grammar("S -> N\nS -> N Vrb", "dog: N\nruns: Verb") fails GrammarError {
    part: :rules,
    line: 2,
    message: "no rule or word makes Vrb",
  }
}

test "<number> gives its entries to every numeral, and to nothing else" {
  grammar = Grammar("S -> Num", "<number>: Num")
  expect grammar.entries_of(each("0", "12", "-0.5", "+3", "1,000.5", "9".repeat(40))).size == 1
  expect grammar.entries_of(each("", "-", "+-1", "5.", ".5", "1..2", "5km", "<number>")).is_empty()
}
