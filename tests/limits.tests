// Answers that may surprise a user, which README.md lists as limits.

import agreement { Grammar, GrammarError, Stuck }
import ./helpers/outcomes { corrected }

// Returns the two words of each clash.
fn clashing(grammar: Grammar, text: Str) -> List<(Text, Text)> {
  :mistake(mistake) = grammar.parse(text) else panic("it should be a mistake")
  mistake.clashes.map(clash => (copy clash.first.text, copy clash.second.text))
}

test "a listed word hides a cut" {
  word_list = """
    d': P
    accord or: N
    d'accord: Adv
    parle: V[n=sg]
    parlent: V[n=pl]
    = parle parlent
    + d'
    """
  grammar = Grammar(`S -> "il" V[n=sg] P N | "il" V[n=pl] Adv`, word_list)
  expect grammar.parse(each("Il parle d'or.", "Il parle d' accord.")) is :accepted(_)
  expect clashing(grammar, "Il parle d'accord.").size == 1
  expect corrected(grammar, "Il parle d'accord.") == ["Il parlent d'accord."]
}

test "a full stop before a closing quote gets one split" {
  rules = """
    S -> "«" C "»" | "«" C "." "»"
    C -> "veo" D[g=?g] N[g=?g]
    """
  grammar = Grammar(rules, "el: D[g=m]\nla: D[g=f]\nmar: N[g=f]\nmar.: N[g=m]\n= el la")
  expect clashing(grammar, "«Veo la mar.»") == [("la", "mar.")]
  expect corrected(grammar, "«Veo la mar.»") == ["«Veo el mar.»"]
  expect grammar.parse("«Veo la mar .»") is :accepted(_)
}

fn weights(line: Str) -> Grammar {
  Grammar(
    `S -> "set" T[d=?d] "to" Num U[d=?d] "."`,
    "<number>: Num\nweight: T[d=m]\nin in.: U[d=l]\nkg: U[d=m]\n{line}",
  )
}

test "a correction starts from the mistake's split, so both spellings belong on the = line" {
  text = "Set weight to 3 in."
  expect clashing(weights("= in. kg"), text) == [("weight", "in")]
  expect corrected(weights("= in. kg"), text).is_empty()
  expect corrected(weights("= in in. kg"), text) == ["Set weight to 3 kg."]
}

test "a name with a space is two words" {
  grammar = Grammar("S -> N V", "New York: N\nsleeps: V")
  expect grammar.warnings().is_empty()
  expect grammar.parse(each("York sleeps", "York\u{a0}sleeps")) is :accepted(_)
  expect grammar.parse("New York sleeps") is :no_parse(stuck)
    and stuck == Stuck { position: 1, expected: ["V"] }
}

test "a no-break space in a grammar is refused" {
  expect Grammar("S -> N V", "York\u{a0}: N\nsleeps: V") fails GrammarError {
    part: :word_list,
    line: 1,
    message: "expected a word or a colon at column 5",
  }
}

test "a first word finds no forms if only its small letter is one character with its accent" {
  grammar = Grammar("S -> N[n=pl]", "\u{1f0}a: N[n=sg]\n\u{1f0}as: N[n=pl]\n= \u{1f0}a \u{1f0}as")
  expect corrected(grammar, "j\u{30c}a") == ["\u{1f0}as"]
  expect grammar.parse("J\u{30c}a") is :mistake(_) and corrected(grammar, "J\u{30c}a").is_empty()
}
