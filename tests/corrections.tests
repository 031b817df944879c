import agreement { Change, Correction, Grammar }
import ./helpers/outcomes { texts }

fn english() -> Grammar {
  word_list = """
    the: Det
    this: Det[num=sg]
    these: Det[num=pl]
    dog: N[num=sg]
    dogs cattle: N[num=pl]
    sleeps: V[num=sg]
    sleep: V[num=pl]
    = this these
    = dog dogs
    = sleep sleeps
    """
  Grammar("S -> C | S \"and\" C\nC -> Det[num=?n] N[num=?n] V[num=?n]", word_list)
}

test "a correction has its changes, its words and its text" {
  expect english().correct("This dog sleep.", 10) == [
    Correction {
      changes: [Change { position: 2, typed: "sleep", replacement: "sleeps" }],
      words: ["This", "dog", "sleeps"],
      text: "This dog sleeps.",
    },
  ]
}

test "I get as many corrections as I ask for, in order" {
  all: List<Text> = ["The dog sleeps!", "The dogs sleep!"]
  most = each(0, 1, 2, 10, 1 << 56)
  expect texts(english().correct("The dog sleep!", most)) == all.first_items(most)
}

test "one clash can take two changes" {
  expect english().parse("this cattle sleeps.") is :mistake(mistake) and mistake.clashes.size == 1
  corrections = english().correct("this cattle sleeps.", 10)
  expect texts(corrections) == ["these cattle sleep."]
  expect corrections[0].changes.map(change => change.position) == [0, 2]
}

test "only a mistake has corrections" {
  expect english()
    .correct(each("The dog sleeps.", "Dog the sleep.", "The fox sleep.", ""), 10)
    .is_empty()
}

test "the fewest swaps are counted among the corrections that keep my positions" {
  expect texts(english().correct("This dog sleep.", 10, keep: [2])) == ["These dogs sleep."]
  expect english().correct("This dog sleep.", 10, keep: [0, 2]).is_empty()
  expect texts(english().correct("This dog sleep.", 10, keep: [9])) == ["This dog sleeps."]
}

fn german() -> Grammar {
  rules = """
    S -> C | "„" C "“"
    C -> NP[case=nom] "schläft" | C "mit" NP[case=dat]
    NP[case=?c] -> Det[case=?c, gen=?g] N[gen=?g]
    """
  word_list = """
    = der die dem
    der: Det[case=nom, gen=m] | Det[case=dat, gen=f]
    die: Det[case=nom, gen=f]
    dem: Det[case=dat, gen=m]
    Hund: N[gen=m]
    Katze: N[gen=f]
    """
  Grammar(rules, word_list)
}

test "one swap can mend several clashes" {
  text = "Der Katze schläft mit die Hund."
  expect german().parse(text) is :mistake(mistake) and mistake.clashes.size == 3
  expect texts(german().correct(text, 10)) == ["Die Katze schläft mit dem Hund."]
}

test "my spaces and punctuation stay as they were" {
  space = each(" ", "  ", "\t\u{a0}\n")
  corrections = german().correct("„Dem{space}Hund schläft“", 10)
  expect texts(corrections) == ["„Der{space}Hund schläft“"]
  expect corrections[0].changes == [Change { position: 1, typed: "Dem", replacement: "Der" }]
}

test "invisible characters stay too, unless they're inside a swapped word" {
  expect texts(english().correct("\u{feff} Th\u{ad}is dog \u{200e}sl\u{ad}eep\u{200f}! ?\n", 10))
    == ["\u{feff} Th\u{ad}is dog \u{200e}sleeps\u{200f}! ?\n"]
}

test "lines don't merge, and a correction with two readings comes once" {
  word_list = """
    I: Pro[per=1]
    he: Pro[per=3]
    lie: V[per=1]
    lies lays: V[per=3]
    lay: V[per=1] | Past
    laid: Past
    = lie lies lay
    = lay lays laid
    """
  grammar = Grammar("S -> Pro[per=?p] V[per=?p] | Pro Past", word_list)
  expect texts(grammar.correct("He lie.", 10)) == ["He lies.", "He lay."]
  expect texts(grammar.correct("I lays.", 10)) == ["I lay.", "I laid."]
}

test "a new word is spelled as on its line, with a capital if my first word had one" {
  grammar = Grammar(
    "S -> Pro[num=?n] V[num=?n]",
    "I: Pro[num=sg]\nwe: Pro[num=pl]\nwasn't: V[num=sg]\nweren't: V[num=pl]\n"
      + "= I we\n= wasn't weren't",
  )

  corrections = grammar.correct("I weren’t.", 10)
  expect texts(corrections) == ["I wasn't.", "We weren’t."]
  expect corrections[0].changes == [Change { position: 1, typed: "weren’t", replacement: "wasn't" }]
  expect texts(grammar.correct("we wasn't", 10)) == ["we weren't", "I wasn't"]
}

test "a new word gets no capital that would lose its form" {
  grammar = Grammar(
    `S -> Unit[dim=?d] "of" Thing[dim=?d]`,
    "kg: Unit[dim=mass]\nmW: Unit[dim=power]\nheat: Thing[dim=power]\n= kg mW",
  )

  expect texts(grammar.correct("Kg of heat", 10)) == ["mW of heat"]
}

// Corrects "mares" to "mar", in a grammar that has this after the noun.
fn with_mar(ending: Str, also_listed: Str, text: Str) -> List<Text> {
  grammar = Grammar(
    "S -> \"veo\" Det[num=?n] N[num=?n] {ending}",
    "el: Det[num=sg]\nmar: N[num=sg]\nmares: N[num=pl]\n{also_listed}: Month\n= mar mares",
  )

  texts(grammar.correct(text, 10))
}

test "a space is added only where the text wouldn't be accepted without it" {
  expect with_mar(`"." "fin"`, "mar.", "Veo el mares. fin") == ["Veo el mar . fin"]
  expect with_mar(`"." "fin"`, "abr.", "Veo el mares. fin") == ["Veo el mar. fin"]
  expect with_mar(`"."`, "mar.", "Veo el mares.") == ["Veo el mar."]

  // This is split in another way, but it's still accepted.
  expect with_mar(`"." "fin" | "veo" Det Month "fin"`, "mar.", "Veo el mares. fin")
    == ["Veo el mar. fin"]
}

test "a space goes next to the new word if it can, and between marks if it has to" {
  expect with_mar(`"." ")" ","`, "mar.)", "Veo el mares.),") == ["Veo el mar .),"]
  expect with_mar(`"." ")" ","`, "mar. .)", "Veo el mares.),") == ["Veo el mar . ),"]
  expect with_mar(`| "veo" Det[num=?n] "(" N[num=?n] ")"`, "(mar", "Veo el (mares)")
    == ["Veo el ( mar)"]
}

test "the first few of a billion corrections come quickly" {
  set_time_limit(2s)
  (wrong, one, many) = ("the dog sleep", "the dog sleeps", "the dogs sleep")
  expect texts(english().correct("{wrong} and ".repeat(29) + wrong, 3)) == [
    "{one} and ".repeat(29) + one,
    "{one} and ".repeat(29) + many,
    "{one} and ".repeat(28) + "{many} and {one}",
  ]
}

test "they come quickly even if each has billions of readings" {
  set_time_limit(120s)
  grammar = Grammar("S -> S S | W[n=?n] W[n=?n]", "a: W[n=1]\nb: W[n=2]\n= a b")
  expect texts(grammar.correct("a b ".repeat(30), 3))
    == ["a a ".repeat(30), "a a ".repeat(29) + "b b ", "a a ".repeat(28) + "b b a a "]
}

test "a correction can have thousands of changes" {
  set_time_limit(120s)
  corrections = english().correct("the dog sleep and ".repeat(5000) + "the dog sleeps", 2)
  expect texts(corrections) == [
    "the dog sleeps and ".repeat(5000) + "the dog sleeps",
    "the dog sleeps and ".repeat(4999) + "the dogs sleep and the dog sleeps",
  ]
}

test "the example in README.md is corrected as it shows" {
  rules = "S -> NP[num=?n] V[num=?n]\nNP[num=?n] -> Det[num=?n] N[num=?n]"
  word_list = """
    the: Det
    this: Det[num=sg]
    dog: N[num=sg]
    dogs: N[num=pl]
    sleeps: V[num=sg]
    sleep: V[num=pl]
    = dog dogs
    = sleep sleeps
    """
  grammar = Grammar(rules, word_list)
  expect texts(grammar.correct("The dog sleep!", 10)) == ["The dog sleeps!", "The dogs sleep!"]
  expect texts(grammar.correct("The dog sleep!", 10, keep: [2])) == ["The dogs sleep!"]
}

test "my own split is corrected, and its text is its words joined by spaces" {
  expect english().correct_words(["These", "dog", "sleeps"], 10) == [
    Correction {
      changes: [Change { position: 0, typed: "These", replacement: "This" }],
      words: ["This", "dog", "sleeps"],
      text: "This dog sleeps",
    },
  ]
}

test "my own split isn't changed, and has no corrections unless it's a mistake" {
  expect english().correct_words(["This", "dog", "sleep."], 10).is_empty()
  expect english().correct_words([], 10).is_empty()

  grammar = Grammar("S -> Pro V", "I: Pro\nlie: V\nlies: N\n= lie lies")
  expect grammar.correct_words(["I", each("lie", "lies")], 10).is_empty()
}

test "a position outside my own split is ignored" {
  keep = [each(-1, 3, Int.min_value(), Int.max_value()), 0, 0]
  expect texts(english().correct_words(["these", "dog", "sleeps"], 10, keep))
    == ["these dogs sleep"]
}
