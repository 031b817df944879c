// Offers corrections for an agreement mistake, which swap some of its words for other forms.

import ./decision { accepts, decide }
import ./forms { Form }
import ./grammar { Grammar }
import ./joining
import ./layout { Layout }
import ./lookup { look_up }
import ./sentence
import ./swaps

// Positions count words, from 0.
pub data Change { position: Size, typed: Text, replacement: Text }

// Its changes are in order of position.
pub data Correction { changes: List<Change>, words: List<Text>, text: Text }

// `text` is what the words were split from, or none if they're the caller's own split.
pub fn find(
  grammar: Grammar,
  words: [Text],
  text: Str?,
  most: Size,
  keep: [Int],
) -> List<Correction> {
  claim result.size <= most
  claim result.is_empty() or decide(grammar, look_up(grammar, words)) is :mistake
  claim every correction in result {
    accepts(grammar, correction.words)
      and accepts_text(grammar, correction.text, correction.words)
      and keeps(correction.words, words, keep)
  }

  // A swap can change a word's category, so it could also mend a sentence that isn't a mistake.
  entries = look_up(grammar, words)
  if decide(grammar, entries) is not :mistake { return [] }

  forms = free_forms(grammar, words, keep)
  choices = swaps.fewest(grammar, entries, forms, most)
  typed = text.map(whole => layout.of_text(whole, words, sentence.cuts(grammar, whole)))
  choices.map(choice => {
    chosen = choice.map(swap => (swap.position, copy forms[swap.position][swap.form]))
    corrected(grammar, words, typed, chosen)
  })
}

// Returns each word's forms, but none for a word that's kept.
fn free_forms(grammar: Grammar, words: [Text], keep: [Int]) -> List<List<Form>> {
  claim every position in keep {
    if 0 <= position < result.size { result[position].is_empty() }
  }

  var free = forms.of_words(grammar, words)
  for position in keep {
    if 0 <= position < free.size { free[position].clear() }
  }

  free
}

// Whether no word was added or dropped, and those at the kept positions are as they were typed.
pub spec fn keeps(words: [Text], typed: [Text], keep: [Int]) -> Bool {
  words.size == typed.size and every position in keep {
    if 0 <= position < typed.size { words[position] == typed[position] }
  }
}

// The text usually has the accepted words as one of its splits, and then it needn't be parsed.
fn accepts_text(grammar: Grammar, text: Str, accepted: List<Text>) -> Bool {
  splits = sentence.splits(grammar, text)
  splits.has(accepted) or splits.any(words => accepts(grammar, words))
}

fn corrected(
  grammar: Grammar,
  typed: [Text],
  as_typed: Layout?,
  chosen: [(Size, Form)],
) -> Correction {
  claim accepts(grammar, result.words) and accepts_text(grammar, result.text, result.words)
  claim result.words.size == typed.size and every at in 0..typed.size {
    result.words[at] == typed[at] or any swap in chosen { swap.0 == at }
  }

  var words = copy typed, changes = List<Change>()
  for (position, form) in chosen {
    words[position] = form.word
    changes.push(Change { position, typed: typed[position], replacement: form.word })
  }

  if not accepts(grammar, words) { panic("a correction's words are accepted") }

  laid_out = if as_typed is some(text) { text.with_forms(chosen) } else { layout.of_words(words) }
  text = laid_out.with_joins(joining.joins(grammar, words))
      .accepted_text(tried => accepts_text(grammar, tried, words))
    else panic("spaces can get a correction's text accepted")
  Correction { changes, words, text }
}
