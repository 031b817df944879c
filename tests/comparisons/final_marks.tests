// Compares the split that answers with the model, for a last word that's listed with its mark.

import agreement { Outcome }
import random { Rng }
import ../helpers/fixed_run { count_kinds }
import ../helpers/outcomes { described }
import ../helpers/worlds { World }
import ../models/split_model { Verdict }

fn verdict_of(outcome: Outcome) -> Verdict {
  match outcome {
    :accepted(_) => :accepted
    :mistake(mistake) => :clashes(mistake.clashes.size)
    :no_parse(stuck) => :stuck_at(stuck.position)
    :unknown_words(_) => :unknown
  }
}

// Which of a world's words are spelled like "in.", "in" and ".".
data Roles { marked: Text, bare: Text, mark: Text }

// Returns the words before the last one, and roles in which one of the splits is usually a
// sentence.
fn random_roles(edit rng: Rng, world: World) -> (List<Text>, Roles) {
  words = worlds.random_sentence(edit rng, world, 4)
  from_end = Set.of(words.reversed() + world.words() + ["unlisted", "missing"]).keys()
  (a, b, c) = (from_end[0], from_end[1], from_end[2])
  match rng.below(3) {
    0 => (words[..max(words.size - 1, 0)], Roles { marked: a, mark: b, bare: c })
    1 => (words[..max(words.size - 2, 0)], Roles { mark: a, bare: b, marked: c })
    else => (words[..max(words.size - 2, 0)], Roles { mark: a, marked: b, bare: c })
  }
}

// Each has the position of the split that answered.
type Seen = accepted(Int) | mistake(Int) | stuck(Int)

fn compare(seed: u64) -> List<Seen> {
  var rng = random.new(seed)
  world = worlds.random_world(edit rng)
  (before, roles) = random_roles(edit rng, world)
  if not world.words().has(roles.marked) or not world.words().has(roles.mark) { return [] }

  mark = [".", "!", "?"][rng.below(3)]
  spellings = Map.of_pairs([(roles.marked, "in{mark}"), (roles.bare, "in"), (roles.mark, "{mark}")])
  spelled = worlds.with_spellings(world, word => spellings.get(word) else word)
  grammar = spelled.grammar() else return []

  splits = [
    before + [roles.marked],
    before + [roles.bare, roles.mark],
    before + [roles.marked, roles.mark],
  ]
  verdicts = splits.map(words => split_model.verdict(world, words))
  best = split_model.best(verdicts)

  typed = splits.map(words => words.map(word => spellings.get(word) else word))
  text = typed[0].join(" ")
  outcome = grammar.parse(text)
  expect verdict_of(outcome) == verdicts[best] and grammar.split(text) == typed[best]
  expect described(outcome) == described(grammar.parse_words(typed[best]))

  // A caller's own split is never changed.
  expect typed.map(words => verdict_of(grammar.parse_words(words))) == verdicts
  match verdicts[best] {
    :accepted => [:accepted(best)]
    :clashes(_) => [:mistake(best)]
    :stuck_at(_) => [:stuck(best)]
    :unknown => []
  }
}

test "a sentence gets the best answer that its final mark allows" (seed: u64) { _ = compare(seed) }

test "a fixed run of sentences gets the best answers, with each kind of them from each split" {
  set_time_limit(120s)
  seen = count_kinds(4000, compare)
  for split in 0..3 {
    expect seen[:accepted(split)] >= 10
      and seen[:mistake(split)] >= 10
      and seen[:stuck(split)] >= 10
  }
}
