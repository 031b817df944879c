// Compares the corrections with a model that's written from the ticket. It tries every way to swap
// the words, and asks the other models which of them are correct.

import agreement { Change, Correction, Grammar }
import random { Rng }
import ../helpers/worlds { World }
import ../models/cost_model

// Returns the word and then its other forms, in order.
fn choices_for(word: Text, lines: [List<Text>]) -> List<Text> {
  Set.of([word] + lines.filter(line => line.has(word)).flat_map(line => line)).keys()
}

fn changes(typed: [Text], words: [Text]) -> List<Change> {
  List
    .filled_by(typed.size, at => Change { position: at, typed: typed[at], replacement: words[at] })
    .filter(change => change.typed != change.replacement)
}

fn model(world: World, lines: [List<Text>], typed: [Text], keep: [Int]) -> List<Correction> {
  if cost_model.fewest_broken(world, typed) is none | some(0) { return [] }

  // These are made in order, since the first word changes least often.
  var all: List<List<Text>> = [[]]
  for at, word in typed {
    choices = choices_for(word, if keep.has(at) { [] } else { lines })
    all = all.flat_map(start => choices.map(next => start + [next]))
  }

  for count in 1..=typed.size {
    found = all.filter(words => {
      changes(typed, words).size == count and cost_model.fewest_broken(world, words) == 0
    })

    if found.is_empty() { continue }
    return found.map(words => {
      Correction { changes: changes(typed, words), words, text: words.join(" ") }
    })
  }

  []
}

fn random_lines(edit rng: Rng, words: [Text]) -> List<List<Text>> {
  List.filled_by(rng.between(1, 3), _ => {
    var line = copy words
    rng.shuffle(edit line)
    copy line[..rng.between(2, words.size)]
  })
}

// Returns all of each sentence's corrections, for the sentences that are mistakes.
fn compare(seed: u64) -> List<List<Correction>> {
  var rng = random.new(seed), seen = List<List<Correction>>()
  world = worlds.random_world(edit rng)
  if world.words().size < 2 { return seen }

  lines = random_lines(edit rng, world.words())
  forms = lines.map(line => "= {line.join(" ")}\n").join("")
  written = if seed % 4 == 0 { worlds.with_repeats(world) } else { copy world }
  grammar =
    worlds.load(worlds.rules_text(written), forms + worlds.word_list_text(written)) else return seen

  for _ in 0..4 {
    typed = worlds.random_sentence(edit rng, world, 5)
    keep = List.filled_by(rng.below(3), _ => rng.between(-1, 5))
    expected = model(world, lines, typed, keep)
    for most in [0, 1, 2, 3, 9999] {
      expect grammar.correct_words(typed, most, keep) == expected.first_items(most)
    }

    if grammar.parse_words(typed) is :mistake(_) { seen.push(expected) }
  }

  seen
}

test "the corrections are the model's, on any small grammar" (seed: u64) {
  set_time_limit(120s)
  _ = compare(seed)
}

test "the corrections are the model's on a fixed run of grammars, which has every kind of answer" {
  set_time_limit(120s)
  seen = List.filled_by(4000, seed => compare(u64(seed))).flat_map(answers => answers)
  expect seen.count(answer => answer.is_empty()) >= 500
  expect seen.count(answer => answer.size > 3) >= 40
  expect seen.count(answer => answer.size > 1 and answer[0].changes.size > 1) >= 40
}
