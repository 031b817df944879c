// Words with so many entries that the parser has quicker ways than to try each with each.

import agreement { Grammar }
import random { Rng }
import /speed/phrases

// Each has three values, of which 0 stands for a feature that's left out.
fn random_entries(edit rng: Rng) -> List<List<Int>> {
  Set.of(List.filled_by(rng.between(1, 60), _ => List.filled_by(3, _ => Int(rng.below(5))))).keys()
}

fn listing(word: Str, entries: [List<Int>]) -> Text {
  written = entries.map(values => {
    given = [0, 1, 2].filter(slot => values[slot] != 0)
    "W[{given.map(slot => "f{slot}={values[slot]}").join(", ")}]"
  })

  "{word}: {written.join(" | ")}\n"
}

fn agree(a: Int, b: Int) -> Bool { a == 0 or b == 0 or a == b }

test "there's a reading for each pair of entries that agree" (seed: u64) {
  var rng = random.new(seed)
  (lefts, rights) = (random_entries(edit rng), random_entries(edit rng))
  expected = lefts.sum(a => rights.count(b => {
    agree(a[0], b[1]) and agree(a[1], b[0]) and agree(1, b[2])
  }))

  // The first alternative waits for the second word's phrases, and the other finds them there.
  rules = """
    S -> W[f0=?x, f1=?y] W[f0=?y, f1=?x, f2=1] | P[x=?x, y=?y] W[f0=?y, f1=?x, f2=1]
    P[x=?x, y=?y] -> Q[x=?x, y=?y]
    Q[x=?x, y=?y] -> W[f0=?x, f1=?y]
    """
  outcome = Grammar(rules, listing("a", lefts) + listing("b", rights)).parse("a b")
  expect 2 * expected == if outcome is :accepted(readings) { readings.count() } else { 0 }
}

test "a long rule has as few clashes as trying every choice of values gives" (seed: u64) {
  set_time_limit(120s)
  var rng = random.new(seed)
  sample = phrases.random_phrases(edit rng, [4, 3, 2], count: 2, longest: 5)
  outcome = sample.grammar(has_word_rules: rng.chance(0.5)).parse(sample.text())
  expect sample.fewest_clashes()
    == if outcome is :mistake(mistake) { mistake.clashes.size } else { 0 }
}
