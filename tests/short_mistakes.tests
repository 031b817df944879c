// Short mistakes whose answers could take far more work than a correct sentence does. Here they
// have only a test's usual limit. test/speed.sh times them and others in an optimized build.

import random
import /speed/cases { clash_count }
import /speed/ties { Way }
import ./helpers/outcomes { corrected }

test "a sum of rates is corrected, with 170 currencies on a line" {
  for case in cases.rates() {
    expect corrected(case.grammar, case.text, case.keep) == case.expected
  }
}

test "a sum's clashes are found, where an entry says that its sides are alike" {
  for case in cases.tied_sums() {
    expect clash_count(case.grammar, case.text) == case.clash_count
  }
}

test "German clashes are found, where a rule lists its adjectives one by one" {
  for case in cases.german() {
    expect clash_count(case.grammar, case.text) == case.clash_count
  }
}

test "however a sum's terms are tied, it has the clashes that a plain rule gives" (seed: u64) {
  set_time_limit(120s)
  var rng = random.new(seed)
  text = ties.random_sum(edit rng, most_terms: 5)
  way = Way.all[rng.below(Way.all.size)]
  if Way.plainly.grammar(false).parse(text) is :mistake(expected) {
    expect clash_count(way.grammar(has_unit_rules: rng.chance(0.5)), text) == expected.clashes.size
  }
}
