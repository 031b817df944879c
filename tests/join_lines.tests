// A line such as `+ l' d'` is checked as the grammar loads.

import agreement { Grammar, GrammarError }
import ./helpers/languages { french }

fn error_of(line: Str) -> Text {
  _ = french(line) catch e { return "{e}" }
  "no error"
}

test "a line of joining words needs a word" {
  expect error_of(each("+", "+  # l'"))
    == "word list, line 12: a line of joining words needs at least one word"
}

test "a joining word has to end in an apostrophe" {
  word = each("le", "aujourd'hui", "<number>")
  expect error_of("+ {each("", "l' ")}{word}")
    == "word list, line 12: {word} can't join, since it doesn't end in an apostrophe"
}

test "a joining word has to be listed or quoted in a rule, in the same case" {
  word = each("d'", "L'")
  expect error_of("+ l' {word}")
    == "word list, line 12: {word} is neither listed nor quoted in a rule"
  expect french("+ l'\n+ {word}") fails GrammarError { part: :word_list, line: 13, .. }
}

test "a line of joining words loads with no warnings, even before its words are listed" {
  line = each("+ l’  # note: before a vowel", `+l' "l‘"`, "+ d'\nd’: Adv")
  expect french(line).warnings().is_empty()
  expect Grammar(`S -> "qu'" "il"`, "+ qu’").warnings().is_empty()
}

test "a line with a colon still lists the word +" {
  expect french("+ plus: Adv").parse("Les hommes dorment + plus") is :accepted(_)
}

test "a faulty = line is reported before a faulty + line" {
  expect Grammar("S -> W", "w: W\n+ w\n= w") fails GrammarError {
    part: :word_list,
    line: 3,
    message: "a line of forms needs at least two different words",
  }

  expect Grammar("S -> W", "w: W\n+ w") fails GrammarError {
    part: :word_list,
    line: 2,
    message: "w can't join, since it doesn't end in an apostrophe",
  }
}
