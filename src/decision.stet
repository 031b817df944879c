// Decides whether words are accepted, an agreement mistake or neither. Parsing and correcting both
// go by this.

import ./bindings { Bindings }
import ./chart { Chart, NoContext }
import ./grammar { Grammar }
import ./lookup { look_up }
import ./shape { Stuck }

// It doesn't explain a mistake, which takes much longer than to find that there is one.
pub type Decision =
  | accepted(Chart<Bindings>)
  | mistake
  | no_parse(Stuck)
  | unknown_words(List<Size>)  // Their positions.

// Each word is given as its entries.
pub fn decide(grammar: Grammar, words: [List<Size>]) -> Decision {
  if consistent_trees(grammar, words) is some(parsed) { return :accepted(parsed) }

  var unknown = List<Size>()
  for position, entries in words {
    if entries.is_empty() { unknown.push(position) }
  }

  if not unknown.is_empty() { return :unknown_words(unknown) }
  if shape.find_stuck(grammar, words) is some(stuck) { :no_parse(stuck) } else { :mistake }
}

// Takes just the first step of `decide`, for a caller that needn't know why words aren't accepted.
pub fn accepts(grammar: Grammar, words: [Text]) -> Bool {
  consistent_trees(grammar, look_up(grammar, words)) is not none
}

// Returns none if there are none.
fn consistent_trees(grammar: Grammar, words: [List<Size>]) -> Chart<Bindings>? {
  if words.any(entries => entries.is_empty()) { return none }

  parsed = chart.all_trees<Bindings>(grammar, words, NoContext {})
  if parsed.sentences.is_empty() { none } else { parsed }
}
