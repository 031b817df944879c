// Compares a text that's cut with the same text under no `+` line, with a space at each of the
// model's cuts.

import random
import ../helpers/fixed_run { count_kinds }
import ../helpers/joined_worlds { Pair, random_pair }
import ../helpers/outcomes { described }

type Seen = uncut | accepted | mistake | no_parse | unknown | several_cuts

fn compare(seed: u64) -> List<Seen> {
  var rng = random.new(seed), seen = List<Seen>()
  pair = random_pair(edit rng) else return seen
  Pair { plain, grammar, .. } = pair
  expect grammar.warnings() == plain.warnings()
  for _ in 0..8 {
    (text, spaced) = pair.random_texts(edit rng)
    outcome = grammar.parse(text)
    expect grammar.split(text) == plain.split(spaced)
      and grammar.split(spaced) == plain.split(spaced)
    expect described(outcome) == described(plain.parse(spaced))

    own = plain.split(text)
    expect described(grammar.parse_words(own)) == described(plain.parse_words(own))

    if spaced.size > text.size + 1 { seen.push(:several_cuts) }
    seen.push(match outcome {
      _ if spaced == text => :uncut
      :accepted(_) => :accepted
      :mistake(_) => :mistake
      :no_parse(_) => :no_parse
      :unknown_words(_) => :unknown
    })
  }

  seen
}

test "a text is answered as it would be with no + line and a space at each cut" (seed: u64) {
  _ = compare(seed)
}

test "a fixed run of texts is cut as the model does it, with every kind of outcome" {
  set_time_limit(120s)
  seen = count_kinds(3000, compare)
  expect Seen.all.all(kind => seen[kind] >= 100)
}
