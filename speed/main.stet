// Checks that short mistakes of many kinds get the right answer within two seconds and 1 GB, and
// prints how long each took. test/speed.sh builds it optimized, as tests aren't.

import agreement { Grammar }
import random
import tasks
import ./cases { clash_count }
import ./phrases
import ./samples
import ./sums
import ./ties { Way }

// Returns whether the call gave this answer within the limits.
fn is_quick<T: Copy + Owned + Equal>(title: Str, expected: T, call: concurrent fn() -> T) -> Bool {
  start = Clock.monotonic()
  limits = tasks.Limits { cpu: :total(2s), memory: 1 << 30 }
  answer = tasks.isolated(limits: limits, f: call) catch tasks.StopReport(report) {
    Console.print("STOPPED {title}: {report}")
    return false
  }

  verdict = if answer == expected { "{(Clock.monotonic() - start).ms()} ms" } else { "WRONG" }
  Console.print("{verdict} {title}")
  answer == expected
}

fn corrects(grammar: Grammar, text: Str, keep: [Int], expected: List<Text>) -> Bool {
  is_quick("correct: {text}", expected, () => {
    grammar.correct(text, 10, keep).map(correction => copy correction.text)
  })
}

fn finds_clashes(grammar: Grammar, text: Str, expected: Int) -> Bool {
  is_quick("parse: {text}", some(expected), () => clash_count(grammar, text))
}

fn known_cases() -> List<Bool> {
  to_parse = cases.tied_sums() + cases.german()
  cases.rates().map(case => corrects(case.grammar, case.text, case.keep, case.expected))
    + to_parse.map(case => finds_clashes(case.grammar, case.text, case.clash_count))
}

fn corrected_sums() -> List<Bool> {
  List.filled_by(24, seed => {
    var rng = random.new(u64(seed))
    sum = sums.random_sum(edit rng, width: Size(2 + seed % 2))
    keeps_last = rng.chance(0.3)
    keep = if keeps_last { sum.last_positions() } else { [] }
    grammar = sum.grammar(has_currency_rules: rng.chance(0.5))
    corrects(grammar, sum.text(), keep, sum.corrections(10, keeps_last))
  })
}

// Any two of the 170 currencies will do here, so there really are 28,900 corrections.
fn corrected_in_many_ways() -> Bool {
  grammar = Grammar(
    samples.rate_rules.replace("[is=", "[kind=money, is="),
    samples.currency_entries(170).replace("[is=", "[kind=money, is=")
      + "gold: Cur[kind=metal]\n"
      + samples.currency_line(170).replace("=", "= gold"),
  )

  expected = samples.currencies(10).map(name => "C1 to {name} plus C1 to {name}")
  corrects(grammar, "gold to gold plus gold to gold", [], expected)
}

fn tied_units() -> List<Bool> {
  ways = Way.all.filter(way => way is not :plainly)
  List.filled_by(4 * ways.size, seed => {
    var rng = random.new(u64(seed))
    text = ties.random_sum(edit rng, most_terms: 30)
    grammar = ways[seed / 4].grammar(has_unit_rules: seed % 2 == 0)
    expected = clash_count(Way.plainly.grammar(false), text) else panic("each sum parses")
    finds_clashes(grammar, text, expected)
  })
}

fn tied_currencies() -> List<Bool> {
  List.filled_by(8, seed => {
    var rng = random.new(u64(seed))
    sum = sums.random_sum(edit rng, width: 2)
    rules = "{samples.tied_rate_rules}\n{samples.currency_rules(sum.currency_count)}"
    expected =
      clash_count(sum.grammar(has_currency_rules: false), sum.text()) else panic("each sum parses")
    finds_clashes(Grammar(rules, samples.tied_rate_plus), sum.text(), expected)
  })
}

fn long_rules() -> List<Bool> {
  List.filled_by(12, seed => {
    var rng = random.new(u64(seed))
    value_counts: List<Int> = [[4, 3, 2, 3].list(), [7, 5, 2], [2, 2, 2, 2, 2, 2]][seed % 3]
    sample = phrases.random_phrases(edit rng, value_counts, count: 3, longest: 8)
    grammar = sample.grammar(has_word_rules: seed % 2 == 0)
    finds_clashes(grammar, sample.text(), sample.fewest_clashes())
  })
}

fn main() -> u8 {
  passed = known_cases()
    + corrected_sums()
    + [corrected_in_many_ways()]
    + tied_units()
    + tied_currencies()
    + long_rules()
  failures = passed.count(each => not each)
  Console.print("{failures} of {passed.size} failed")
  if failures == 0 { 0 } else { 1 }
}
