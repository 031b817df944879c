// Compares the corrections of a caller's own split with the model.

import agreement { Correction }
import random { Rng }
import ../helpers/worlds
import ../models/correction_model

fn random_lines(edit rng: Rng, words: [Text]) -> List<List<Text>> {
  List.filled_by(rng.between(1, 3), _ => {
    var line = copy words
    rng.shuffle(edit line)
    copy line[..rng.between(2, words.size)]
  })
}

// Returns all of each sentence's corrections, for the sentences that are mistakes.
fn compare(seed: u64) -> List<List<Correction>> {
  var rng = random.new(seed), seen = List<List<Correction>>()
  world = worlds.random_world(edit rng)
  if world.words().size < 2 { return seen }

  lines = random_lines(edit rng, world.words())
  forms = lines.map(line => "= {line.join(" ")}\n").join("")
  written = if seed % 4 == 0 { worlds.with_repeats(world) } else { copy world }
  grammar =
    worlds.load(worlds.rules_text(written), forms + worlds.word_list_text(written)) else return seen

  for _ in 0..4 {
    typed = worlds.random_sentence(edit rng, world, 5)
    keep = List.filled_by(rng.below(3), _ => rng.between(-1, 5))
    expected = correction_model.corrections(world, lines, typed, keep)
    for most in [0, 1, 2, 3, 9999] {
      expect grammar.correct_words(typed, most, keep) == expected.first_items(most)
    }

    if grammar.parse_words(typed) is :mistake(_) { seen.push(expected) }
  }

  seen
}

test "the corrections are the model's, on any small grammar" (seed: u64) {
  set_time_limit(120s)
  _ = compare(seed)
}

test "the corrections are the model's on a fixed run of grammars, which has every kind of answer" {
  set_time_limit(120s)
  seen = List.filled_by(4000, seed => compare(u64(seed))).flat_map(answers => answers)
  expect seen.count(answer => answer.is_empty()) >= 500
  expect seen.count(answer => answer.size > 3) >= 40
  expect seen.count(answer => answer.size > 1 and answer[0].changes.size > 1) >= 40
}
