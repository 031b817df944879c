// Short mistakes that once took far more work than a correct sentence does, with their right
// answers. tests/short_mistakes.tests checks the answers, and main.stet times them too.

import agreement { Grammar }
import ./samples
import ./ties { Way }

// `expected` has the texts of the first ten corrections.
pub data ToCorrect { grammar: Grammar, text: Text, keep: List<Int> = [], expected: List<Text> }

pub data ToParse { grammar: Grammar, text: Text, clash_count: Int }

// An accepted sentence has no clashes. Returns none if the text is neither that nor a mistake.
pub fn clash_count(grammar: Grammar, text: Str) -> Int? {
  match grammar.parse(text) {
    :accepted(_) => 0
    :mistake(mistake) => mistake.clashes.size
    :no_parse(_) | :unknown_words(_) => none
  }
}

// There are 170 currencies on one line.
pub fn rates() -> List<ToCorrect> {
  grammar = Grammar(samples.rate_rules, samples.currency_entries(170) + samples.currency_line(170))
  [
    ToCorrect {
      grammar,
      text: "C1 to C2 plus C2 to C1",
      expected: ["C1 to C2", "C1 to C1", "C2 to C2", "C2 to C1"].map(rate => "{rate} plus {rate}"),
    },
    ToCorrect {
      grammar,
      text: "C1 to C2 plus C1 to C2 plus C1 to C3",
      keep: [10],
      expected: ["C1 to C3 plus C1 to C3 plus C1 to C3"],
    },
  ]
}

// The entry of `plus` says that its sides are alike. In all but the first, rules give the units or
// the 170 currencies their values.
pub fn tied_sums() -> List<ToParse> {
  listed_units = Way.by_entry.grammar(has_unit_rules: false)
  units = Way.by_entry.grammar(has_unit_rules: true)
  currencies =
    Grammar("{samples.tied_rate_rules}\n{samples.currency_rules(170)}", samples.tied_rate_plus)
  seven_units = "2 F plus 2 ohm plus 2 S plus 2 lx plus 2 L plus 2 J/K plus 2 J/mol"
  [
    ToParse { grammar: listed_units, text: seven_units, clash_count: 15 },
    ToParse { grammar: units, text: "2 m plus 2 kg", clash_count: 2 },
    ToParse { grammar: units, text: "2 m plus ".repeat(5) + "2 kg", clash_count: 2 },
    ToParse { grammar: currencies, text: "C1 to C2 plus C1 to C3", clash_count: 1 },
    ToParse { grammar: currencies, text: "C1 to C2 plus ".repeat(12) + "C1 to C3", clash_count: 1 },
  ]
}

// The rules list their adjectives one by one. The last sentence corrects the one before it.
pub fn german() -> List<ToParse> {
  grammar = Grammar(samples.german_rules(), samples.german_words())
  cat = "Das kleinen alten roten Katze sehen der kleinen alten roten Haus."
  dogs = "Die schönen neuen kleinen alten roten Hunde"
  wrong = "sieht der Katze mit das Hund ohne dem Haus mit die Katze ohne dem Hunde mit das Katze."
  right = "sehen die Katze mit dem Hund ohne das Haus mit der Katze ohne die Hunde mit der Katze."
  [
    ToParse { grammar, text: cat, clash_count: 5 },
    ToParse { grammar, text: "{dogs} {wrong}", clash_count: 10 },
    ToParse { grammar, text: "{dogs} {right}", clash_count: 0 },
  ]
}
