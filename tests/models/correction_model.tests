// Tries every way to swap the words, and asks the model of costs which of them are correct.

import agreement { Change, Correction }
import ../helpers/worlds { World }
import ./cost_model

// Returns the word and then its other forms, in order.
fn choices_for(word: Text, lines: [List<Text>]) -> List<Text> {
  Set.of([word] + lines.filter(line => line.has(word)).flat_map(line => line)).keys()
}

fn changes(typed: [Text], words: [Text]) -> List<Change> {
  List
    .filled_by(typed.size, at => Change { position: at, typed: typed[at], replacement: words[at] })
    .filter(change => change.typed != change.replacement)
}

pub fn corrections(
  world: World,
  lines: [List<Text>],
  typed: [Text],
  keep: [Int],
) -> List<Correction> {
  if cost_model.fewest_broken(world, typed) is none | some(0) { return [] }

  // These are made in order, since the first word changes least often.
  var all: List<List<Text>> = [[]]
  for at, word in typed {
    choices = choices_for(word, if keep.has(at) { [] } else { lines })
    all = all.flat_map(start => choices.map(next => start + [next]))
  }

  for count in 1..=typed.size {
    found = all.filter(words => {
      changes(typed, words).size == count and cost_model.fewest_broken(world, words) == 0
    })

    if found.is_empty() { continue }
    return found.map(words => {
      Correction { changes: changes(typed, words), words, text: words.join(" ") }
    })
  }

  []
}
