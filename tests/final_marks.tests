// The last word may be listed with a mark that the grammar also has as a word, as "in." is. Then
// the mark may be the word's, the sentence's or both.

import agreement { Grammar, Stuck }

test "a full stop that the grammar has doesn't turn the last word into an abbreviation" {
  grammar = Grammar(
    "S -> C | C \".\"\nC -> \"veo\" Det[gen=?g] N[gen=?g]",
    "el: Det[gen=m]\nla: Det[gen=f]\nmar: N[gen=f]\nmar.: N[gen=m]",
  )

  expect grammar.parse(each("Veo la mar.", "Veo el mar.")) is :accepted(readings)
    and readings.count() == 1
  expect grammar.split("Veo la mar.") == ["Veo", "la", "mar", "."]
  expect grammar.split("Veo el mar.") == ["Veo", "el", "mar."]
  expect grammar.parse("Veo el mar") is :mistake(_)
  expect grammar.parse_words(["Veo", "la", "mar."]) is :mistake(_)
}

test "a listed full stop can end the sentence in place of the word, or as well as it" {
  grammar =
    Grammar(`S -> "turn" "it" "in" "." | "move" Num Unit "."`, "<number>: Num\nin. cm: Unit")
  expect grammar.parse(each("Turn it in.", "Move 3 in.")) is :accepted(_)
  expect grammar.split("Turn it in.") == ["Turn", "it", "in", "."]
  expect grammar.split("Move 3 in.") == ["Move", "3", "in.", "."]
  expect grammar.parse("Move in.") is :no_parse(stuck)
    and stuck == Stuck { position: 1, expected: ["Num"] }
  expect grammar.split("Move in.") == ["Move", "in."]
}

test "a clash is found in a sentence whose full stop serves twice" {
  grammar = Grammar(
    `S -> "set" Thing[dim=?d] "to" Num Unit[dim=?d] "."`,
    "<number>: Num\nweight: Thing[dim=mass]\nin.: Unit[dim=length]",
  )

  expect grammar.parse("Set weight to 3 in.") is :mistake(mistake)
    and "{mistake}" == `"weight" has dim=mass, but "in." has dim=length`
}

test "the mistake with the fewest clashes is shown, and the earlier split in a draw" {
  rule = `S -> A[f=?x, g=?y] B[f=?x, g=?y] | A[f=?x, g=?y] B[f=?x, g=?y] "."`
  words = "a: A[f=1, g=1]\nin.: B[f=2, g=2]"
  expect Grammar(rule, "{words}\nin: B[f=1, g=2]").split("a in.") == ["a", "in", "."]
  expect Grammar(rule, "{words}\nin: B[f=3, g=3]").split("a in.") == ["a", "in."]
}

test "only the last word's last mark is tried in other ways" {
  grammar = Grammar(`S -> "in" "." W | "wait" "..." | "no" "!" "."`, "in. no!. w: W")
  expect grammar.split("in. w") == ["in.", "w"]
  expect grammar.split("wait...") == ["wait", ".", ".", "."]
  expect grammar.split("no!.") == ["no!."]
}

test "a last word that's a run of marks gives up just one of them" {
  grammar = Grammar(`S -> "wait" ".." "."`, "...: W")
  expect grammar.split("wait ...") == ["wait", "..", "."]
}

test "a last word that's just the mark doesn't serve twice" {
  grammar = Grammar(`S -> W "." "."`, "in: W")
  expect grammar.split(each("in.", "in .")) == ["in", "."]
}

test "the last word is found before marks that are dropped, and with a capital if it's first" {
  grammar = Grammar(`S -> W "."`, "etc.: W")
  expect grammar.split(each("Etc.", "Etc.!", "Etc. ?")) == ["Etc.", "."]
}

test "unknown words are counted in the first split" {
  grammar = Grammar(`S -> W W "."`, "in.: W")
  expect grammar.parse("x in.") is :unknown_words(unknown)
    and unknown.map(word => word.text) == ["x"]
  expect grammar.split("x in.") == ["x", "in."]
}
