// Compares outcomes, readings and clashes with the models, on random grammars of two features.

import agreement { Grammar, Readings }
import random
import ../helpers/audit
import ../helpers/fixed_run { count_kinds }
import ../helpers/worlds { World }
import ../models/cost_model
import ../models/stuck_model
import ../models/tree_model

type Seen =
  | cyclic
  | too_many_trees
  | wrong_word
  | cut_short
  | one_reading
  | several_readings
  | one_clash
  | several_clashes

// Compares the package with the model on a random grammar, and returns what came of each sentence.
fn compare(seed: u64) -> List<Seen> {
  var rng = random.new(seed)
  world = worlds.random_world(edit rng)
  written = if seed % 4 == 0 { worlds.with_repeats(world) } else { copy world }
  grammar = written.grammar() else return [:cyclic]

  List.filled_by(
    4,
    _ => compare_sentence(world, grammar, worlds.random_sentence(edit rng, world, 5)),
  )
}

fn compare_sentence(world: World, grammar: Grammar, words: [Text]) -> Seen {
  outcome = grammar.parse_words(words)
  if stuck_model.find_stuck(world, words) is some(expected) {
    expect outcome is :no_parse(stuck) and stuck == expected
    return if expected.position < words.size { :wrong_word } else { :cut_short }
  }

  fewest = cost_model.fewest_broken(world, words) else panic("the models disagree")
  if fewest > 0 {
    :mistake(mistake) = outcome else panic("it should be a mistake")
    _ = audit.expect_sound(world, words, mistake.reading, mistake.clashes)
    expect mistake.clashes.size == fewest
    return if fewest == 1 { :one_clash } else { :several_clashes }
  }

  :accepted(readings) = outcome else panic("it should be accepted")
  compare_readings(world, words, readings)
}

fn compare_readings(world: World, words: [Text], readings: Readings) -> Seen {
  consistent = tree_model.consistent_trees(world, words, 200) catch _ {
    last = readings.get((readings.count() else Int.max_value()) - 1) else panic("it has no reading")
    for reading in readings.first_items(3) + [last] {
      _ = audit.expect_sound(world, words, reading, [])
    }

    return :too_many_trees
  }

  found = readings.first_items(consistent.size + 1)
  expect readings.count() == consistent.size
  outlines = found.map(reading => audit.outline(reading, reading.root()))
  expect outlines.sorted() == consistent.map(tree => copy tree.outline).sorted()

  // Readings that differ only in their words' entries have the same outline.
  var shown = Set<(Text, List<Text>)>()
  for at, reading in found {
    for entries in audit.expect_sound(world, words, reading, []) {
      shown.add((outlines[at], entries))
    }
  }

  expect consistent.all(tree => shown.has((tree.outline, tree.entries)))
  if found.size == 1 { :one_reading } else { :several_readings }
}

test "it agrees with the model on any small grammar" (seed: u64) {
  set_time_limit(120s)
  _ = compare(seed)
}

test "it agrees with the model on a fixed run of grammars, which has every kind of outcome" {
  set_time_limit(120s)
  seen = count_kinds(2000, compare)
  expect Seen.all.all(kind => kind is :too_many_trees or seen[kind] >= 100)
  expect 20 <= seen[:too_many_trees] < seen.values().sum() / 100
}
