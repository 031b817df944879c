// Short mistakes whose answers could take far more work than a correct sentence does. Here they
// have only a test's usual limit. test/speed.sh times them in an optimized build.

import agreement { Grammar }
import /speed/samples

fn corrected_rates(text: Str, keep: [Int] = []) -> List<Text> {
  grammar = Grammar(samples.rate_rules, samples.currency_entries(170) + samples.currency_line(170))
  grammar.correct(text, 10, keep).map(correction => copy correction.text)
}

test "a rate that's written backwards is corrected, with 170 currencies on a line" {
  expect corrected_rates("C1 to C2 plus C2 to C1") == [
    "C1 to C2 plus C1 to C2",
    "C1 to C1 plus C1 to C1",
    "C2 to C2 plus C2 to C2",
    "C2 to C1 plus C2 to C1",
  ]
}

test "so are the rates before a wrong currency that I keep" {
  expect corrected_rates("C1 to C2 plus C1 to C2 plus C1 to C3", keep: [10])
    == ["C1 to C3 plus C1 to C3 plus C1 to C3"]
}
