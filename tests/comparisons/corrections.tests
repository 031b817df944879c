// Compares the corrections of a caller's own split with the model.

import random { Rng }
import ../helpers/fixed_run { count_kinds }
import ../helpers/worlds
import ../models/correction_model

fn random_lines(edit rng: Rng, words: [Text]) -> List<List<Text>> {
  List.filled_by(rng.between(1, 3), _ => {
    var line = copy words
    rng.shuffle(edit line)
    copy line[..rng.between(2, words.size)]
  })
}

type Seen = no_correction | many_corrections | choice_of_several_swaps

fn compare(seed: u64) -> List<Seen> {
  var rng = random.new(seed), seen = List<Seen>()
  world = worlds.random_world(edit rng)
  if world.words().size < 2 { return seen }

  lines = random_lines(edit rng, world.words())
  forms = lines.map(line => "= {line.join(" ")}\n").join("")
  written = if seed % 4 == 0 { worlds.with_repeats(world) } else { copy world }
  grammar =
    worlds.load(worlds.rules_text(written), forms + worlds.word_list_text(written)) else return seen

  for _ in 0..4 {
    typed = worlds.random_sentence(edit rng, world, 5)
    keep = List.filled_by(rng.below(3), _ => rng.between(-1, 5))
    expected = correction_model.corrections(world, lines, typed, keep)
    for most in [0, 1, 2, 3, 9999] {
      expect grammar.correct_words(typed, most, keep) == expected.first_items(most)
    }

    if grammar.parse_words(typed) is not :mistake(_) { continue }
    if expected.is_empty() { seen.push(:no_correction) }
    if expected.size > 3 { seen.push(:many_corrections) }
    if expected.size > 1 and expected[0].changes.size > 1 { seen.push(:choice_of_several_swaps) }
  }

  seen
}

test "the corrections are the model's, on any small grammar" (seed: u64) {
  set_time_limit(120s)
  _ = compare(seed)
}

test "the corrections are the model's on a fixed run of grammars, which has every kind of answer" {
  set_time_limit(120s)
  seen = count_kinds(4000, compare)
  expect seen[:no_correction] >= 500
  expect seen[:many_corrections] >= 40 and seen[:choice_of_several_swaps] >= 40
}
