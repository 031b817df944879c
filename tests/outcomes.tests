// Writes outcomes as text, so that two of them can be compared.

import agreement { Grammar, Outcome }

pub fn described(outcome: Outcome) -> Text {
  match outcome {
    :accepted(readings) => "{readings.count() else -1} {readings.first()}"
    :mistake(mistake) => "{mistake} {mistake.reading}"
    :no_parse(stuck) => "{stuck}"
    :unknown_words(unknown) => "{unknown}"
  }
}

pub fn verdict(rules: Str, word_list: Str, sentence: Str) -> Text {
  grammar = Grammar(rules, word_list) catch e { return "{e}" }
  described(grammar.parse(sentence))
}
