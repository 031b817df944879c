import ./sentence

// Returns each choice as the words that it gives.
fn swapped(rules: Str, word_list: Str, text: Str, most: Size = 99) -> List<Text> {
  grammar = Grammar(rules, word_list)
  words: List<Text> = text.words().map(word => Text(word))
  forms = sentence.look_up_forms(grammar, words)
  fewest(grammar, sentence.look_up(grammar, words), forms, most).map(swaps => {
    var changed = copy words
    for swap in swaps {
      changed[swap.position] = forms[swap.position][swap.form].word
    }

    changed.join(" ")
  })
}

const numbers = "a: W[n=1]\nb: W[n=2]\nc: W[n=3]\nx: W\n= a c b"

test "only the choices with the fewest swaps are found" {
  rule = "S -> W[n=?n] W[n=?n] W[n=?n]"
  expect swapped(rule, numbers, "b a a") == ["a a a"]
  expect swapped(rule, numbers, "a x a") == ["a x a"]
  expect swapped("S -> W[n=4]", numbers, "a").is_empty()
}

test "a word that's left as typed comes first, and then the forms in their order" {
  rule = "S -> W[n=?n] W[n=?n] W[n=?n]"
  expect swapped(rule, numbers, "c a b") == ["c c c", "a a a", "b b b"]
  expect swapped(rule, numbers, "b c a") == ["b b b", "a a a", "c c c"]
}

test "swaps that suit many readings are found once, however few are asked for" {
  rules = "S -> S S | W[n=?n] W[n=?n]"
  all: List<Text> = [
    "a a a a a a b b",
    "a a a a b b b b",
    "a a b b a a b b",
    "a a b b b b b b",
    "b b a a a a b b",
    "b b a a b b b b",
    "b b b b a a b b",
    "b b b b b b b b",
  ]
  most = each(0..10)
  expect swapped(rules, numbers, "a b a b a b b b", most) == all.first_items(most)
}
