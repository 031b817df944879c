test "a feature's candidates come from the rules and from the sentence's own words" {
  rules = "S[x=?n, y=?g] -> N[num=?n, gen=?g] | N[num=dual]"
  grammar = Grammar(rules, "dog: N[num=sg, gen=m]\ncats: N[num=pl, gen=f]")
  found = for_sentence(grammar, [grammar.entries_of("dog")])
  expect found.values[0].map(values => values.map(value => copy grammar.values.key_at(value)))
    == [["dual", "sg"].map(name => Text(name)), ["m"].map(name => Text(name))]
}
