// Offers corrections for an agreement mistake, which swap some of its words for other forms.

import ./bindings { Bindings }
import ./chart { NoContext }
import ./grammar { Grammar }
import ./sentence { Form }
import ./shape
import ./swaps { Swap }

// Positions count words, from 0.
pub data Change { position: Size, typed: Text, replacement: Text }

// Its changes are in order of position.
pub data Correction { changes: List<Change>, words: List<Text>, text: Text }

pub fn find(grammar: Grammar, words: [Text], most: Size, keep: [Int]) -> List<Correction> {
  if not is_mistake(grammar, words) { return [] }

  var forms = sentence.look_up_forms(grammar, words)
  for position in keep {
    if 0 <= position < words.size { forms[position].clear() }
  }

  choices = swaps.fewest(grammar, sentence.look_up(grammar, words), forms, most)
  choices.map(choice => corrected(grammar, words, forms, choice))
}

// A swap can change a word's category, so it could also mend a sentence that isn't a mistake.
fn is_mistake(grammar: Grammar, words: [Text]) -> Bool {
  entries = sentence.look_up(grammar, words)
  entries.all(its_entries => not its_entries.is_empty())
    and not accepts(grammar, words)
    and shape.find_stuck(grammar, entries) is none
}

// This is quicker than parsing, which would go on to explain a mistake.
fn accepts(grammar: Grammar, words: [Text]) -> Bool {
  entries = sentence.look_up(grammar, words)
  entries.all(its_entries => not its_entries.is_empty())
    and not chart.parse<Bindings>(grammar, entries, :all, NoContext {}).sentences.is_empty()
}

fn corrected(grammar: Grammar, typed: [Text], forms: [List<Form>], choice: [Swap]) -> Correction {
  var words = copy typed, changes = List<Change>()
  for Swap { position, form } in choice {
    replacement = forms[position][form].word
    words[position] = replacement
    changes.push(Change { position, typed: typed[position], replacement })
  }

  if not accepts(grammar, words) { panic("a correction's words are accepted") }
  Correction { changes, words, text: words.join(" ") }
}
