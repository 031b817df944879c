import ./grammar { Grammar }
import ./notation { GrammarError }

test "rules that go round in a circle are refused" {
  expect Grammar("S -> A\nA -> B | W\nB -> A", "w: W") fails GrammarError {
    part: :rules,
    line: 2,
    message: "A can be made of just itself (A -> B -> A), so its readings would never end",
  }
}

test "a circle is found through empty parts and through variables" {
  rules = each(
    "S -> S | W",
    "S -> E S E | W\nE -> F F\nF -> ()",
    "S -> S S | ()",
    "S[n=?x] -> S[n=?x] | W",
    "S[n=a] -> S[n=b] | W\nS[n=b] -> S[n=a]",
  )

  expect Grammar(rules, "w: W") fails GrammarError { line: 1, .. }
}

test "recursion that uses up a word or changes a value is allowed" {
  rules = each("S -> S W | W S | S S | W", "S -> E S W | ()\nE -> ()", "S[bar=1] -> S[bar=0] | W")
  expect Grammar(rules, "w: W").rules.size > 0
}

test "a part isn't taken for empty if it needs a value that no empty phrase has" {
  rules = each(
    "S -> Det[num=sg] S | W\nDet[num=pl] -> ()",
    "S -> E S | W\nE -> Det[num=sg]\nDet[num=pl] -> ()",
  )
  expect Grammar(rules, "w: W\nthis: Det[num=sg]") succeeds
  expect Grammar(rules.replace("num=sg", "num=pl"), "w: W") fails GrammarError { line: 1, .. }
}

test "a rule may be used inside itself for the same words, if its values make that end" {
  expect Grammar("S[a=done, b=?x] -> S[a=?x, b=more] | W", "w: W") succeeds
  expect Grammar("S[a=?y, b=?x] -> S[a=?x, b=?y] | W", "w: W") fails GrammarError { line: 1, .. }
}

test "the rules of a circle are named from the outside in" {
  expect Grammar("S -> A | W\nA -> B\nB -> S", "w: W") fails GrammarError {
    message: "S can be made of just itself (S -> A -> B -> S), so its readings would never end",
    ..,
  }
}
