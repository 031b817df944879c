import ./bindings { Bindings }
import ./chart
import ./checked
import ./forest { Forest }

const rules = """
  S[num=?n] -> NP[num=?n, case=nom] V[num=?n] End
  NP[num=?n, case=?c] -> Det[num=?n] N[num=?n, case=?c]
  End -> () | "too"
  """

const word_list = "the: Det\nstuff: N\nbark: V[num=pl]\nbarked: V"

fn reading_of(sentence: Str) -> Reading {
  grammar = Grammar(rules, word_list)
  words = sentence.words().map(word => Text(word))
  entries = words.map(word => grammar.entries_of(word))
  parsed = chart.all_trees<Bindings>(grammar, entries, chart.NoContext {})
  tree = Forest(parsed.items, parsed.sentences).tree(0) else panic("no tree")
  with_values(grammar, words, tree, checked.consistent(grammar, entries, tree).values)
}

test "a value reaches every feature that shares it, up, across and down" {
  expect "{reading_of("the stuff bark too")}"
    == "(S[num=pl] (NP[num=pl, case=nom] (Det[num=pl] the) "
      + "(N[num=pl, case=nom] stuff)) (V[num=pl] bark) (End too))"
}

test "a feature that nothing gives a value is left out" {
  expect "{reading_of("the stuff barked")}"
    == "(S (NP[case=nom] (Det the) (N[case=nom] stuff)) (V barked) (End))"
}

test "a node has its words, its rule and that rule's variables" {
  reading = reading_of("the stuff bark")
  subject = reading.nodes[reading.root().children[0]]
  expect reading.text_of(subject) == "the stuff" and subject.line == 2
  expect subject.variables == Map.of_pairs([("n", "pl"), ("c", "nom")])
  expect reading.nodes[subject.children[0]].line is none
}
