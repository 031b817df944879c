// A correction's text has no space after a joining word, unless it wouldn't be accepted that way.

import agreement { Change, Correction, Grammar }
import ./helpers/languages { french }
import ./helpers/outcomes { corrected, texts }

test "a new joining word joins the next one" {
  expect french().correct("Le homme dort.", 10) == [
    Correction {
      changes: [Change { position: 0, typed: "Le", replacement: "L'" }],
      words: ["L'", "homme", "dort"],
      text: "L'homme dort.",
    },
  ]
  expect corrected(french(), "Les{each(" ", "  ", "\t\u{a0}\n")}homme dort!") == ["L'homme dort!"]
}

test "a joining word that isn't swapped joins the next one too" {
  corrections = french().correct(each("L'homme dorment.", "L' homme dorment."), 10)
  expect texts(corrections) == ["L'homme dort."]
  expect corrections[0].changes == [Change { position: 2, typed: "dorment", replacement: "dort" }]
  expect corrected(french(), "L’ hommes  dort.") == ["L’homme  dort."]
}

test "my own split is joined too" {
  expect texts(french().correct_words(["le", "homme", "dort"], 10)) == ["l'homme dort"]
  expect texts(french().correct_words(["L’\u{200e}", "homme", "dorment"], 10))
    == ["L’\u{200e}homme dort"]
}

test "a cut gets a space if its joining word is swapped for one that doesn't join" {
  expect corrected(french(), "L'hommes dorment.") == ["Les hommes dorment."]
  expect corrected(french(), "L'  hommes dorment.") == ["Les  hommes dorment."]

  // That's so even if the text would be accepted without it.
  grammar = french("+ l'\nLeshommes: NP[num=pl]")
  expect corrected(grammar, "L'hommes dorment.") == ["Les hommes dorment."]
}

test "the example in README.md is split and corrected as it shows" {
  word_list = """
    le: Det[sound=consonant]
    l': Det[sound=vowel]
    homme: N[sound=vowel]
    dort: V
    = le l'
    + l'
    """
  grammar = Grammar("S -> Det[sound=?s] N[sound=?s] V", word_list)
  expect grammar.split("L'homme dort.") == ["L'", "homme", "dort"]
  expect corrected(grammar, "Le homme dort.") == ["L'homme dort."]
}

test "the invisible characters between joined words stay" {
  expect corrected(french(), "Le\u{200e} \u{2060}homme dort") == ["L'\u{200e}\u{2060}homme dort"]
}

test "a word that's on no + line keeps its space" {
  grammar = Grammar(
    `S -> Det[num=?n] Owner[num=?n] "bowls"`,
    "these: Det[num=pl]\ndog's: Owner[num=sg]\ndogs': Owner[num=pl]\no': P\n= dog's dogs'\n+ o'",
  )

  expect corrected(grammar, "These dog's bowls") == ["These dogs' bowls"]
  expect grammar.parse("These dogs'bowls") is :unknown_words(unknown)
    and unknown.map(word => (word.position, copy word.text)) == [(1, "dogs'bowls")]
}

// The rule needs `l'` after "x", and `le` after "y". Then it has this ending.
fn articles(ending: Str, also_listed: Str = "spare") -> Grammar {
  word_list = """
    x: A[f=1]
    y: A[f=2]
    l': B[f=1]
    le in.: B[f=2]
    d' {also_listed}: Spare
    = l' le in.
    + l' d'
    """
  Grammar("S -> A[f=?f] B[f=?f] {ending}", word_list)
}

test "a mark is joined if it's a word, but not if it's dropped" {
  expect corrected(articles(`"«" "or" "»"`), "x le «or»") == ["x l'«or»"]
  expect corrected(articles(`"«" "or" "»"`), "y l'«or»") == ["y le «or»", "y in. «or»"]
  expect corrected(articles(`"," "or"`), "x le , or") == ["x l', or"]
  expect corrected(articles(`"," "or"`), "y l', or") == ["y le, or", "y in., or"]
  expect corrected(articles(`"."`), "x le .") == ["x l'."]
  expect corrected(articles(""), "x le .") == ["x l' ."]
}

test "a final mark that served twice follows a new joining word" {
  after = each("", " !")
  expect corrected(articles(`"."`), "x in.{after}") == ["x l'.{after}"]
}

test "a space stays as I typed it, just where the joined words wouldn't be accepted" {
  grammar = articles(`"or" "d'" "eau"`, "l'or")
  expect corrected(grammar, "x le\tor d' eau") == ["x l'\tor d'eau"]
  expect texts(grammar.correct_words(["x", "le", "or", "d'", "eau"], 10)) == ["x l' or d'eau"]
  expect corrected(articles(`"or" "d'" "eau"`, "d'eau"), "x le or d' eau") == ["x l'or d' eau"]
}

test "a space stays if a longer joining word would be cut off" {
  expect corrected(articles(`"d'" "or"`, "l'd': Spare\n+ l'd'\nspare"), "x le d'or")
    == ["x l' d'or"]
}

test "words are joined if they're then read as another word that's accepted" {
  expect corrected(articles(`"or" | "x" "l'or"`), "x le or") == ["x l'or"]
}

test "a space that's needed goes elsewhere than after a joining word, if it can" {
  expect corrected(articles(`"or" "," "fin"`, "l'or,"), "x le or, fin") == ["x l'or , fin"]
  expect corrected(articles(`"," ")"`, "l',)"), "x le,)") == ["x l', )"]
}

test "a cut stays as it was if its first piece is listed with a mark" {
  expect corrected(articles(`"(d'" "or"`), "x le (d'or") == ["x l'(d'or"]
}

test "if either of two joins could keep the space, my own split keeps it at the later one" {
  grammar = articles(`"d'" "or"`, "l'd'or")
  expect corrected(grammar, "x le d' or") == ["x l' d'or"]
  expect texts(grammar.correct_words(["x", "le", "d'", "or"], 10)) == ["x l'd' or"]
}
