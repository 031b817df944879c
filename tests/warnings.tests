import agreement { Grammar }

fn warnings_of(rules: Str, word_list: Str = "dog: N[num=sg]\nbark: V[num=pl]") -> List<Text> {
  Grammar(rules, word_list).warnings().map(warning => "{warning}")
}

test "a misspelled feature in the word list is warned of once, and the grammar still works" {
  rules = "S -> N[num=?n] V[num=?n]"
  word_list = "cat: N[num=sg]\ndog fox: N[nmu=sg]\nhen: N[nmu=sg]\nbark: V[num=pl]"
  expect warnings_of(rules, word_list)
    == ["word list, line 2: N has the feature nmu, but no rule asks for it"]
  expect Grammar(rules, word_list).parse("dog bark") is :accepted(_)
}

test "a feature that's misspelled on a part is warned of, and so is the one that it misses" {
  expect warnings_of("S -> N[num=?n] V[nmu=?n]") == [
    "rules, line 1: no entry or left side of V has the feature nmu",
    "word list, line 2: V has the feature num, but no rule asks for it",
  ]
}

test "a feature that isn't passed up is warned of at both ends" {
  expect warnings_of("S -> NP[num=?n] V[num=?n]\nNP -> N") == [
    "rules, line 1: no entry or left side of NP has the feature num",
    "word list, line 1: N has the feature num, but no rule asks for it",
  ]
}

test "a spare feature is warned of in the rules if it's there too, whatever the lines are" {
  expect warnings_of("# A comment.\nS -> N\nN[case=gen] -> N \"of\" N", "dog: N[case=nom]")
    == ["rules, line 3: N has the feature case, but no rule asks for it"]
}

test "the sentence's category, and one that's never a part, may have spare features" {
  expect warnings_of("S[mood=calm] -> N | S \"and\" N", "dog: N\nvery: Adv[deg=high]").is_empty()
}

test "a misspelled variable is warned of, and so is the one that it leaves alone" {
  expect warnings_of("S -> N[num=?n] V[num=?m]") == [
    "rules, line 1: ?n is written only once in an alternative of S",
    "rules, line 1: ?m is written only once in an alternative of S",
  ]
}

test "a left side's variable has to be in each alternative but (), and a line is warned of once" {
  rules = """
    S[num=?n] -> N[num=?n] V[num=?n] | ()
      | V
      | N | "yes"
    """
  expect warnings_of(rules) == [
    "rules, line 2: ?n is written only once in an alternative of S",
    "rules, line 3: ?n is written only once in an alternative of S",
  ]
}

test "a variable has to be written twice in one entry, however many words have it" {
  word_list = "is: W[a=?x, b=?x]\nu v <number>: W[a=?x] | W[b=?x]\nw: W[a=x]"
  expect warnings_of("S -> W[a=?x, b=?x]", word_list)
    == ["word list, line 2: ?x is written only once in an entry of W"]
}

test "rules that can't be finished or reached are warned of, and the grammar still works" {
  rules = "S -> N VP\nVP -> V | V Adjs\nVp -> V N\nAdjs -> Adjs Adj"
  word_list = "dog: N\nsees: V\nbig: Adj\nvery: Adv[deg=high]"
  expect warnings_of(rules, word_list) == [
    "rules, line 2: an alternative of VP can never be finished",
    "rules, line 3: no chain of rules leads from S to Vp",
    "rules, line 4: an alternative of Adjs can never be finished",
  ]
  expect Grammar(rules, word_list).parse("dog sees") is :accepted(_)
}

test "categories that lead only to each other are each warned of once, at their first rule" {
  expect warnings_of("S -> W\nA -> W B\nB -> W A | W\nA -> W", "w: W") == [
    "rules, line 2: no chain of rules leads from S to A",
    "rules, line 3: no chain of rules leads from S to B",
  ]
}

test "an alternative that fails only by its values isn't warned of" {
  expect warnings_of("S -> N[num=dual] V[num=pl]").is_empty()
}

test "a grammar with a word that leaves a feature out, or has several entries, has no warnings" {
  rules = "S -> NP[num=?n] V[num=?n]\nNP[num=?n] -> Det[num=?n] N[num=?n]"
  word_list = """
    the: Det
    this: Det[num=sg]
    dog cat: N[num=sg]
    sheep: N[num=sg] | N[num=pl]
    sleeps: V[num=sg]
    sleep: V[num=pl]
    """
  expect warnings_of(rules, word_list).is_empty()
}

test "the slips that README.md says are missed aren't warned of" {
  word_list = each("dog: N[num=gs]", "dog: N", "dog: Nn[num=sg]")
  expect warnings_of("S -> N[num=?n] V[num=?n]", "{word_list}\ncat: N[num=sg]\nbark: V[num=pl]")
    .is_empty()
}
