import ./lookup { look_up }

// Returns each choice as the words that it gives.
fn swapped(rules: Str, word_list: Str, text: Str, most: Size = 99) -> List<Text> {
  grammar = Grammar(rules, word_list)
  words: List<Text> = text.words().map(word => Text(word))
  offered = forms.of_words(grammar, words)
  fewest(grammar, look_up(grammar, words), offered, most).map(swaps => {
    var changed = copy words
    for swap in swaps {
      changed[swap.position] = offered[swap.position][swap.form].word
    }

    changed.join(" ")
  })
}

const numbers = "a: W[n=1]\nb: W[n=2]\nc: W[n=3]\nx: W\n= a c b"

test "only the choices with the fewest swaps are found" {
  rule = "S -> W[n=?n] W[n=?n] W[n=?n]"
  expect swapped(rule, numbers, "b a a") == ["a a a"]
  expect swapped(rule, numbers, "a x a") == ["a x a"]
  expect swapped("S -> W[n=4]", numbers, "a").is_empty()
}

test "a word that's left as typed comes first, and then the forms in their order" {
  rule = "S -> W[n=?n] W[n=?n] W[n=?n]"
  expect swapped(rule, numbers, "c a b") == ["c c c", "a a a", "b b b"]
  expect swapped(rule, numbers, "b c a") == ["b b b", "a a a", "c c c"]
}

test "swaps that suit many readings are found once, however few are asked for" {
  rules = "S -> S S | W[n=?n] W[n=?n]"
  all: List<Text> = [
    "a a a a a a b b",
    "a a a a b b b b",
    "a a b b a a b b",
    "a a b b b b b b",
    "b b a a a a b b",
    "b b a a b b b b",
    "b b b b a a b b",
    "b b b b b b b b",
  ]
  most = each(0..10)
  expect swapped(rules, numbers, "a b a b a b b b", most) == all.first_items(most)
}

test "values that I didn't type are still told apart" {
  words = "a: W[n=1]\nb: W[n=2]\nc: W[n=3]\nd: W[n=4]\ne: W[n=5]\nf: W[n=6]\n= a c e\n= b d"
  rule = "S -> W[n=?n] W[n=?n]"
  expect swapped(rule, words, "a b").is_empty()
  expect swapped(rule, "{words} e", "a b") == ["e e"]
  expect swapped("{rule} | W[n=3] W[n=4]", words, "a b") == ["c d"]
}

test "a choice that only seems cheap, until its values are told apart, hides no dearer one" {
  words = "a: W[n=1]\nb: W[n=2]\nc: W[n=3]\nx: V[n=7]\ny: V[n=3]\n= a b c\n= x y"
  rules = "S -> W[n=?n] P[n=?n] | W[n=?n] V[n=?n] W[n=?n]\nP[n=4] -> V W"
  expect swapped(rules, words, "a x a") == ["c y c"]
}
