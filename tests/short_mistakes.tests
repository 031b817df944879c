// Short mistakes whose answers could take far more work than a correct sentence does. Here they
// have only a test's usual limit. test/speed.sh times them and others in an optimized build.

import agreement { Grammar }
import random
import /speed/samples
import /speed/ties { Way }
import ./helpers/outcomes { corrected }

fn corrected_rates(text: Str, keep: [Int] = []) -> List<Text> {
  grammar = Grammar(samples.rate_rules, samples.currency_entries(170) + samples.currency_line(170))
  corrected(grammar, text, keep)
}

test "a rate that's written backwards is corrected, with 170 currencies on a line" {
  expect corrected_rates("C1 to C2 plus C2 to C1") == [
    "C1 to C2 plus C1 to C2",
    "C1 to C1 plus C1 to C1",
    "C2 to C2 plus C2 to C2",
    "C2 to C1 plus C2 to C1",
  ]
}

test "so are the rates before a wrong currency that I keep" {
  expect corrected_rates("C1 to C2 plus C1 to C2 plus C1 to C3", keep: [10])
    == ["C1 to C3 plus C1 to C3 plus C1 to C3"]
}

fn clashes(grammar: Grammar, text: Str) -> Size {
  :mistake(mistake) = grammar.parse(text) else panic("it should be a mistake")
  mistake.clashes.size
}

test "a sum of seven different units is a mistake, where an entry says that its sides are alike" {
  text = "2 F plus 2 ohm plus 2 S plus 2 lx plus 2 L plus 2 J/K plus 2 J/mol"
  expect clashes(Way.by_entry.grammar(has_unit_rules: false), text) == 15
}

test "so is a sum with one wrong unit, where rules give the units their values" {
  text = "2 m plus ".repeat(each(1, 5)) + "2 kg"
  expect clashes(Way.by_entry.grammar(has_unit_rules: true), text) == 2
}

test "so is a sum with one wrong currency, where rules give 170 currencies their values" {
  rules = "{samples.tied_rate_rules}\n{samples.currency_rules(170)}"
  text = "C1 to C2 plus ".repeat(each(1, 12)) + "C1 to C3"
  expect clashes(Grammar(rules, samples.tied_rate_plus), text) == 1
}

test "however a sum's terms are tied, it has the clashes that a plain rule gives" (seed: u64) {
  set_time_limit(120s)
  var rng = random.new(seed)
  text = ties.random_sum(edit rng, most_terms: 5)
  way = Way.all[rng.below(Way.all.size)]
  if Way.plainly.grammar(false).parse(text) is :mistake(expected) {
    expect clashes(way.grammar(has_unit_rules: rng.chance(0.5)), text) == expected.clashes.size
  }
}

fn german() -> Grammar { Grammar(samples.german_rules(), samples.german_words()) }

test "a German mistake is found, where a rule lists its adjectives one by one" {
  expect clashes(german(), "Das kleinen alten roten Katze sehen der kleinen alten roten Haus.") == 5
}

const dogs = "Die schönen neuen kleinen alten roten Hunde"

test "so is one with five adjectives and ten clashes" {
  rest = "sieht der Katze mit das Hund ohne dem Haus mit die Katze ohne dem Hunde mit das Katze."
  expect clashes(german(), "{dogs} {rest}") == 10
}

test "and that sentence is accepted once it's corrected" {
  rest = "sehen die Katze mit dem Hund ohne das Haus mit der Katze ohne die Hunde mit der Katze."
  expect german().parse("{dogs} {rest}") is :accepted(_)
}
