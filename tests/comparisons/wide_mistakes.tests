// Compares mistakes with the model on grammars of four features, in which a rule's left side or an
// entry often has a variable twice.

import agreement { Grammar }
import random
import ../helpers/audit
import ../helpers/fixed_run { count_kinds }
import ../helpers/worlds
import ../models/cost_model

type Seen = one_clash | many_clashes

fn compare(seed: u64) -> List<Seen> {
  var rng = random.new(seed), seen = List<Seen>()
  world = worlds.random_world(edit rng, is_wide: true)
  grammar = world.grammar() else return seen

  for _ in 0..3 {
    words = worlds.random_sentence(edit rng, world, 4)
    fewest = cost_model.fewest_broken(world, words, worlds.wide_features)
    match grammar.parse_words(words) {
      :accepted(_) => expect fewest == 0
      :mistake(mistake) => {
        expect mistake.clashes.size == fewest
        _ = audit.expect_sound(world, words, mistake.reading, mistake.clashes)
        if mistake.clashes.size == 1 { seen.push(:one_clash) }
        if mistake.clashes.size > 3 { seen.push(:many_clashes) }
      }
      :no_parse(_) | :unknown_words(_) => expect fewest is none
    }
  }

  seen
}

test "a mistake has the model's number of clashes, on any wide grammar" (seed: u64) {
  set_time_limit(120s)
  _ = compare(seed)
}

test "so it has on a fixed run of wide grammars, with few clashes and with many" {
  set_time_limit(120s)
  seen = count_kinds(600, compare)
  expect seen[:one_clash] >= 100 and seen[:many_clashes] >= 50
}
