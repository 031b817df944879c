// Which capital a correction's new first word gets, if any.

import agreement { Change, Grammar }

fn corrected(grammar: Grammar, text: Str) -> List<Text> {
  grammar.correct(text, 10).map(correction => copy correction.text)
}

fn units(line: Str) -> Grammar {
  word_list = """
    K: U[d=heat]
    kg: U[d=mass]
    s: U[d=time]
    S: U[d=cond]
    delay: T[d=time]
    """
  Grammar(`S -> U[d=?d] "of" T[d=?d]`, "{word_list}\n{line}")
}

test "a capital that's my word's own isn't passed on, where it would spell another word" {
  expect corrected(units("= K kg s"), "K of delay") == ["s of delay"]
  expect units("= K kg s").correct("K of delay", 10)[0].changes
    == [Change { position: 0, typed: "K", replacement: "s" }]
}

test "it's passed on if the line has my word without it" {
  expect corrected(units("= K kg s"), "Kg of delay") == ["S of delay"]
}

test "a line that has both words gives both, since a first S also finds s" {
  expect corrected(units("= K s S"), "K of delay") == ["s of delay", "S of delay"]
}

test "it's passed on if it spells no other word, or if my word is on the line in lower case" {
  word_list = """
    I: P[n=1]
    we: P[n=2]
    were: V[n=2]
    sie Sie: P[n=3]
    ihr: P[n=4]
    Ihr: Det
    schlaft: V[n=4]
    = I we
    = sie ihr
    """
  grammar = Grammar("S -> P[n=?n] V[n=?n]", word_list)
  expect corrected(grammar, "I were.") == ["We were."]
  expect corrected(grammar, "Sie schlaft.") == ["Ihr schlaft."]
}
