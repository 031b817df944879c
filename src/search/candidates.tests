test "a feature's candidates come from the rules and from the sentence's own words" {
  rules = "S[x=?n, y=?g] -> N[num=?n, gen=?g] | N[num=dual]"
  grammar = Grammar(rules, "dog: N[num=sg, gen=m]\ncats: N[num=pl, gen=f]")
  found = for_sentence(grammar, [grammar.entries_of("dog")])
  expect found.values[0].map(values => values.map(value => copy grammar.values.key_at(value)))
    == [["sg", "dual"].map(name => Text(name)), ["m"].map(name => Text(name))]
}

test "a rule gives no candidate unless the sentence's words can make all of its parts" {
  rules = """
    S[is=?c] -> Cur[is=?c]
    Cur[is=eur] -> Euro Euro
    Cur[is=usd] -> "US" Dollar
    Cur[is=unsaid] -> ()
    Euro -> "euro"
    Dollar -> "dollar"
    """
  grammar = Grammar(rules, "")
  found = for_sentence(grammar, [grammar.entries_of("euro"), grammar.entries_of("dollar")])
  expect found.values[0][0].map(value => copy grammar.values.key_at(value)) == ["unsaid", "eur"]
}
