// Works out where a sentence stops fitting, from what that means and with no chart: the words so
// far fit if they're the beginning of some sentence, with the features ignored.

import agreement { Stuck }
import ../helpers/worlds { World }

// Returns none if the words are a sentence.
pub fn find_stuck(world: World, words: [Text]) -> Stuck? {
  choices = words.map(word => categories_of(world, word))
  if is_sentence(world, choices, may_go_on: []) { return none }

  any_word = Set.of(world.words().flat_map(word => categories_of(world, word))).keys()
  var position = words.size
  while position > 0 and not is_sentence(world, choices[..position], any_word) { position -= 1 }

  expected =
    any_word.filter(next => is_sentence(world, choices[..position] + [[next].list()], any_word))
  Stuck { position, expected: expected.sorted() }
}

fn categories_of(world: World, word: Str) -> List<Text> {
  world.entries_of(word).map(entry => copy entry.category)
}

// Each word is given as its categories. Any number of further words may follow, of the categories
// in `may_go_on`. Those all count as being at the end, so they take up no room.
fn is_sentence(world: World, words: [List<Text>], may_go_on: [Text]) -> Bool {
  var phrases = Set<(Text, Int, Int)>()
  for category in may_go_on { phrases.add((category, words.size, words.size)) }
  for at, categories in words {
    for category in categories { phrases.add((category, at, at + 1)) }
  }

  loop {
    known = phrases.size
    for rule in world.rules {
      for start in 0..=words.size {
        var ends: List<Int> = [start]
        for part in rule.body {
          ends = phrases.filter_map(((category, from, to)) => {
            if category == part.category and ends.has(from) { some(to) } else { none }
          })
        }

        for end in ends { phrases.add((rule.head.category, start, end)) }
      }
    }

    if phrases.size == known { return phrases.has(("S", 0, words.size)) }
  }
}
