import ./bindings { Bindings }
import ./grammar { Grammar }

// Returns the binary trees over this many words.
fn bracketings(size: Size) -> Forest {
  grammar = Grammar("S -> S S", "w: S")
  parsed = chart.all_trees<Bindings>(
    grammar,
    List.filled(size, grammar.entries_of("w")),
    chart.NoContext {},
  )
  Forest(parsed.items, parsed.sentences)
}

test "a tree lists each use of a rule before its children" {
  expect bracketings(2).tree(0)
    == [
      Use { rule: 0, start: 0, end: 2, state: 0, children: [1, 2] },
      Use { rule: 1, start: 0, end: 1, state: 0 },
      Use { rule: 1, start: 1, end: 2, state: 0 },
    ].list()
}

test "the trees are counted without listing them" {
  // These are Catalan numbers. The last is the largest that fits in an Int.
  (size, count) = each((0, 0), (1, 1), (4, 5), (11, 16_796), (36, 3_116_285_494_907_301_262))
  expect bracketings(Size(size)).count() == count
}

test "each number below the count has a different tree, and no other number has one" {
  forest = bracketings(7)
  expect Set.of(List.filled_by(132, index => index).filter_map(index => forest.tree(index))).size
    == 132
  expect forest.tree(each(-1, 132, Int.max_value())) is none
}

test "trees can be taken out when there are too many to count" {
  forest = bracketings(45)
  expect forest.count() is none
  trees = [0, 1, Int.max_value() - 1, Int.max_value()].filter_map(index => forest.tree(index))
  expect Set.of(trees).size == 4 and trees.all(tree => tree.size == 89)
}
