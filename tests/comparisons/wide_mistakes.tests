// Compares mistakes with the model on grammars of four features, in which a rule's left side or an
// entry often has a variable twice.

import agreement { Grammar }
import random
import ../helpers/audit
import ../helpers/worlds
import ../models/cost_model

// Returns the number of clashes in each sentence that's a mistake.
fn compare(seed: u64) -> List<Size> {
  var rng = random.new(seed), seen = List<Size>()
  world = worlds.random_world(edit rng, is_wide: true)
  grammar = world.grammar() else return seen

  for _ in 0..3 {
    words = worlds.random_sentence(edit rng, world, 4)
    fewest = cost_model.fewest_broken(world, words, worlds.wide_features)
    match grammar.parse_words(words) {
      :accepted(_) => expect fewest == 0
      :mistake(mistake) => {
        expect mistake.clashes.size == fewest
        _ = audit.expect_sound(world, words, mistake.reading, mistake.clashes)
        seen.push(mistake.clashes.size)
      }
      :no_parse(_) | :unknown_words(_) => expect fewest is none
    }
  }

  seen
}

test "a mistake has the model's number of clashes, on any wide grammar" (seed: u64) {
  set_time_limit(120s)
  _ = compare(seed)
}

test "so it has on a fixed run of wide grammars, with few clashes and with many" {
  set_time_limit(120s)
  seen = List.filled_by(600, seed => compare(u64(seed))).flat_map(counts => counts)
  expect seen.count(count => count == 1) >= 100 and seen.count(count => count > 3) >= 50
}
