// Parses with the features ignored, to tell a mistake of agreement from one of structure.

import ./chart { Features, NoContext, Priced }
import ./grammar { Grammar, Rule, sentence_category }

// Where a sentence stops fitting the rules, even with the features ignored.
pub data Stuck {
  // The position of the first word that doesn't fit, or the number of words if more are needed.
  position: Size,

  // The categories of word that would have fit there, sorted. A quoted word keeps its quotes.
  expected: List<Text>,
}

data Ignored {}

Ignored is Features {
  fn begin(_rule: Rule) -> Ignored { Ignored {} }

  fn advance(self, _rule: Rule, _position: Size, _phrase: Ignored) -> Priced<Ignored>? {
    Priced { cost: 0, features: self }
  }

  fn finish(self, _rule: Rule, _context: NoContext) -> List<Priced<Ignored>> {
    [Priced { cost: 0, features: self }]
  }
}

// Returns none if the words make a sentence.
pub fn find_stuck(grammar: Grammar, words: [List<Size>]) -> Stuck? {
  parsed = chart.first_tree<Ignored>(grammar, words, NoContext {}, (_, _) => true)
  if not parsed.sentences.is_empty() { return none }

  // There are no items if no rule for a sentence can ever be finished.
  position = parsed.items.map(found => found.item.end).max() else 0
  var awaited = Set<Size>()
  if position == 0 { awaited.add(sentence_category) }
  for found in parsed.items {
    :partial(rule, done) = found.item.kind else continue
    part = grammar.rules[rule].body.get(done) else continue
    if found.item.end == position { awaited.add(part.category) }
  }

  with_words = awaited.keys().filter(id => grammar.categories[id].has_words)
  Stuck { position, expected: with_words.map(id => grammar.categories[id].name).sorted() }
}
