import sim
import tasks

const rules = "S -> N[num=?n] V[num=?n]"
const word_list = "dog: N[num=sg]\nbarks: V[num=sg]\nbark: V[num=pl]\nbarked: V"

fn entries_of(grammar: Grammar, sentence: Str) -> List<List<Size>> {
  sentence.words().map(word => grammar.entries_of(word))
}

// Returns the tree that puts the one rule over these two words, whether or not they suit it.
fn tree_over(words: [List<Size>]) -> List<Use> {
  [
    Use { rule: 0, start: 0, end: 2, state: 0, children: [1, 2] },
    Use { rule: words[0][0], start: 0, end: 1, state: 0 },
    Use { rule: words[1][0], start: 1, end: 2, state: 0 },
  ]
}

test "a consistent tree passes, with a value for its variable" {
  grammar = Grammar(rules, word_list)
  words = entries_of(grammar, each("dog barks", "dog barked"))
  expect consistent(grammar, words, tree_over(words)).values[0] == [some(0)]
}

test "a tree whose words clash is a sentence, but doesn't pass" {
  grammar = Grammar(rules, word_list)
  words = entries_of(grammar, "dog bark")
  expect is_sentence(grammar, words, tree_over(words))
  sim.allow_panics(1)
  expect tasks.isolated(() => consistent(grammar, words, tree_over(words))) fails tasks.StopReport {
    ..,
  }
}

test "a tree isn't a sentence if it has the wrong words, or words of the wrong category" {
  grammar = Grammar(rules, word_list)
  (said, in_tree) = each(
    ("dog bark", "dog barks"),
    ("dog barks barks", "dog barks"),
    ("dog", "dog barks"),
    ("barks dog", "barks dog"),
  )

  expect not is_sentence(
    grammar,
    entries_of(grammar, said),
    tree_over(entries_of(grammar, in_tree)),
  )
}

type Damage =
  | no_nodes
  | wrong_root
  | missing_part
  | missing_node
  | own_child
  | skipped_word
  | word_left_over

test "a tree isn't a sentence if its nodes don't fit together" {
  grammar = Grammar(rules, word_list)
  var words = entries_of(grammar, "dog barks")
  var tree = tree_over(words)
  match each(Damage.all) {
    :no_nodes => tree.clear()
    :wrong_root => (tree, words) = (copy tree[1..2], copy words[..1])
    :missing_part => tree[0] = Use { ..tree[0], children: [1] }
    :missing_node => tree.truncate(2)
    :own_child => tree[0].children[0] = 0
    :skipped_word => {
      words = entries_of(grammar, "dog dog barks")
      tree[0].end = 3
      tree[2] = Use { ..tree[2], start: 2, end: 3 }
    }
    :word_left_over => {
      words = entries_of(grammar, "dog barks barks")
      tree[0].end = 3
    }
  }

  expect not is_sentence(grammar, words, tree)
}
