// Parses sentences under rules whose parts must agree in features such as number, gender or unit,
// and names the two words that clash when they don't. README.md describes the notation.
//
//     grammar = agreement.Grammar("S -> N[num=?n] V[num=?n]", "dog: N[num=sg]\nbark: V[num=pl]")
//     match grammar.parse("Dog bark.") {
//       :accepted(readings) => Console.print("{readings.first()}")
//       :mistake(mistake) => Console.print("{mistake}")
//       :unknown_words(_) | :no_parse(_) => Console.print("That isn't a sentence.")
//     }

pub module

part src/proofs/quick_tests

import ./src/bindings { Bindings }
import ./src/chart { Chart }
import ./src/checked { Consistent }
import ./src/clashes
import ./src/corrections
import ./src/decision
import ./src/forest { Forest }
import ./src/grammar
import ./src/lookup
import ./src/notation
import ./src/reading
import ./src/search/search
import ./src/sentence
import ./src/shape
import ./src/slips

pub type GrammarError = notation.GrammarError
pub type Warning = slips.Warning
pub type Part = notation.Part
pub type Reading = reading.Reading
pub type Node = reading.Node
pub type Mistake = clashes.Mistake
pub type Clash = clashes.Clash
pub type Side = clashes.Side
pub type Cause = clashes.Cause
pub type Stuck = shape.Stuck
pub type Correction = corrections.Correction
pub type Change = corrections.Change

pub type Outcome =
  | accepted(Readings)  // It has at least one consistent reading.
  | mistake(Mistake)    // It has none, but would parse with the features ignored.
  | no_parse(Stuck)     // It wouldn't parse even then.
  | unknown_words(List<UnknownWord>)

// Positions count words, from 0.
pub data UnknownWord { position: Size, text: Text }

// Rules and a word list, ready for any number of sentences. It's cheap to copy.
pub type Grammar { compiled: Frozen<grammar.Grammar> }

// A sentence is whatever the first rule makes.
pub fn Grammar.new(rules: Str, word_list: Str) -> Grammar fails GrammarError {
  Grammar { compiled: Frozen.of(grammar.Grammar(rules, word_list)) }
}

// Returns the likely slips in the grammar, such as a misspelled feature. The rules' come before the
// word list's, each in order of line.
pub fn Grammar.warnings(self) -> List<Warning> { @compiled.value.warnings }

// Parses a sentence as a person would write it, with a capital and a full stop or without them.
pub fn Grammar.parse(self, text: Str) -> Outcome {
  claim identical(result, @parse_words(@split(text)))

  // However outcomes are ranked, a sentence that's correct in one of its splits is accepted.
  claim every words in sentence.splits(@compiled.value, text) {
    if @parse_words(words) is :accepted(_) { result is :accepted(_) }
  }

  (_, outcome) = @best_of(sentence.splits(@compiled.value, text))
  outcome
}

// Returns the words that `parse` sees, which are what the positions in its outcome count. If a last
// word such as "in." can be split in several ways, it has to parse them to choose.
pub fn Grammar.split(self, text: Str) -> List<Text> {
  splits = sentence.splits(@compiled.value, text)
  if splits.size == 1 { splits[0] } else { splits[@best_of(splits).0] }
}

// Returns the position of the split with the best outcome, and that outcome.
fn Grammar.best_of(self, splits: [List<Text>]) -> (Size, Outcome) {
  require not splits.is_empty()

  claim result.0 < splits.size and identical(result.1, @parse_words(splits[result.0]))

  // No split does better, and none before it does as well.
  claim every words in splits { rank(result.1) <= rank(@parse_words(words)) }
  claim every words in splits[..result.0] { rank(result.1) < rank(@parse_words(words)) }

  // It leaves a split untried only once another is accepted.
  claim result.1 is :accepted(_) or every words in splits { @parse_words(words) returns _ }

  var best: Size = 0, outcome = @parse_words(splits[0])
  for at in 1..splits.size {
    if outcome is :accepted(_) { break }
    other = @parse_words(splits[at])
    if rank(other) < rank(outcome) {
      best = at
      outcome = other
    }
  }

  (best, outcome)
}

// A lower rank is better.
fn rank(outcome: Outcome) -> (Int, Int) {
  match outcome {
    :accepted(_) => (0, 0)
    :mistake(mistake) => (1, mistake.clashes.size)
    :no_parse(stuck) => (2, -stuck.position)
    :unknown_words(_) => (3, 0)
  }
}

// Parses a sentence that has already been split into words, and never changes that split.
pub fn Grammar.parse_words(self, words: [Text]) -> Outcome {
  // No edit can skip the checks.
  claim if result is :accepted(_) { checked.consistent returned _ }
  claim if result is :mistake(_) {
    shape.find_stuck returned none and checked.is_sentence returned true
  }

  entries = lookup.look_up(@compiled.value, words)
  match take decision.decide(@compiled.value, entries) {
    :accepted(parsed) => :accepted(@readings_in(parsed, words, entries))
    :mistake => :mistake(@closest_mistake(words, entries))
    :no_parse(stuck) => :no_parse(stuck)
    :unknown_words(positions) =>
      :unknown_words(positions.map(position => UnknownWord { position, text: words[position] }))
  }
}

fn Grammar.readings_in(
  self,
  take parsed: Chart<Bindings>,
  words: [Text],
  take entries: List<List<Size>>,
) -> Readings {
  forest = Forest(parsed.items, parsed.sentences)

  // One reading is checked now, so that the outcome is sure even if the caller asks for none.
  tree = forest.tree(0) else panic("an accepted sentence has a tree")
  first_tree = checked.consistent(@compiled.value, entries, tree)
  Readings { compiled: @compiled, words, entries, forest, first_tree }
}

fn Grammar.closest_mistake(self, words: [Text], entries: [List<Size>]) -> Mistake {
  closest = search.closest(@compiled.value, entries) else panic("it parses with features ignored")
  if not checked.is_sentence(@compiled.value, entries, closest.tree) {
    panic("a mistake's tree follows the rules")
  }

  if closest.broken == 0 {
    panic("a sentence with no consistent reading breaks an agreement")
  }

  clashes.explain(@compiled.value, words, closest)
}

// Returns the first few ways to correct an agreement mistake, by swapping the fewest words for
// forms on their `=` lines. It leaves the words at the positions in `keep` alone. Other outcomes
// have none.
pub fn Grammar.correct(self, text: Str, most: Size, keep: [Int] = []) -> List<Correction> {
  claim result.size <= most
  claim if @parse_words(@split(text)) returns outcome {
    result.is_empty() or outcome is :mistake(_)
  }

  claim every correction in result {
    if @parse_words(correction.words) returns outcome { outcome is :accepted(_) }
  }

  claim every correction in result {
    if @parse(correction.text) returns outcome { outcome is :accepted(_) }
  }

  claim every correction in result { corrections.keeps(correction.words, @split(text), keep) }

  corrections.find(@compiled.value, @split(text), text, most, keep)
}

// Corrects a sentence that has already been split into words. Each correction's text is its words
// with spaces between them, except after a joining word.
pub fn Grammar.correct_words(
  self,
  words: [Text],
  most: Size,
  keep: [Int] = [],
) -> List<Correction> {
  claim result.size <= most
  claim if @parse_words(words) returns outcome { result.is_empty() or outcome is :mistake(_) }
  claim every correction in result {
    if @parse_words(correction.words) returns outcome { outcome is :accepted(_) }
  }

  claim every correction in result {
    if @parse(correction.text) returns outcome { outcome is :accepted(_) }
  }

  claim every correction in result { corrections.keeps(correction.words, words, keep) }

  corrections.find(@compiled.value, words, none, most, keep)
}

// All of a sentence's consistent readings. There can be billions, so each is built when it's asked
// for. Their order means nothing, but it's the same every time.
pub type Readings {
  compiled: Frozen<grammar.Grammar>,
  words: List<Text>,
  entries: List<List<Size>>,
  forest: Forest,
  first_tree: Consistent,
}

// Returns none if there are too many for an Int.
pub fn Readings.count(self) -> Int? { @forest.count() }

pub fn Readings.is_ambiguous(self) -> Bool { @count() != 1 }

pub fn Readings.first(self) -> Reading { @reading_of(@first_tree) }

// Returns none unless the index is from 0 up to the count.
pub fn Readings.get(self, index: Int) -> Reading? {
  if index == 0 { return @first() }
  @reading_of(checked.consistent(@compiled.value, @entries, try @forest.tree(index)))
}

// Returns the first few readings, or all of them if there are no more than this.
pub fn Readings.first_items(self, most: Size) -> List<Reading> {
  var found = List<Reading>()
  for index in 0..most { found.push(@get(index) else break) }

  found
}

fn Readings.reading_of(self, found: Consistent) -> Reading {
  reading.with_values(@compiled.value, @words, found.tree, found.values)
}
