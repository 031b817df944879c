// A keyboard types ', and a phone ’ or ‘. They should be one character in any word.

import agreement { Grammar }

const rules = `S -> Pro[per=?p] V[per=?p] "know"`
const word_list = "I: Pro[per=1]\nhe: Pro[per=3]\ndon't: V[per=1]\ndoesn’t: V[per=3]"

test "a listed word is found with another apostrophe, and reported as it was typed" {
  grammar = Grammar(rules, word_list)
  expect grammar.parse(each("I don’t know.", "He doesn't know.")) is :accepted(readings)
    and readings.count() == 1
  expect grammar.parse("He don’t know.") is :mistake(mistake)
    and "{mistake}" == `"He" has per=3, but "don’t" has per=1`
}

test "an entry that's listed with two apostrophes counts once" {
  expect Grammar(rules, "{word_list}\ndon’t: V[per=1]").parse("I don’t know.")
      is :accepted(readings)
    and readings.count() == 1
}
