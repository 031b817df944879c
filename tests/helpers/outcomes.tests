// Writes outcomes and corrections as text, so that they can be compared.

import agreement { Correction, Grammar, Outcome }

pub fn described(outcome: Outcome) -> Text {
  match outcome {
    :accepted(readings) => "{readings.count() else -1} {readings.first()}"
    :mistake(mistake) => "{mistake} {mistake.reading}"
    :no_parse(stuck) => "{stuck}"
    :unknown_words(unknown) => "{unknown}"
  }
}

pub fn verdict(rules: Str, word_list: Str, sentence: Str) -> Text {
  grammar = Grammar(rules, word_list) catch e { return "{e}" }
  described(grammar.parse(sentence))
}

pub fn texts(corrections: [Correction]) -> List<Text> { corrections.map(each => copy each.text) }

// Returns the texts of up to ten corrections.
pub fn corrected(grammar: Grammar, text: Str, keep: [Int] = []) -> List<Text> {
  texts(grammar.correct(text, 10, keep))
}
