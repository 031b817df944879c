// The words on `+` lines, such as l', which are written with no space before the next word.

import unicode
import ./grammar { Grammar }
import ./lookup { Place, find_word, is_known }
import ./marks { is_apostrophe }

// If the chunk's word is unknown, returns the end of the longest joining word that begins it.
pub inline fn find_cut(grammar: Grammar, chunk: Str, is_first: Bool) -> Size? {
  if grammar.joining_keys.is_empty() { return none }

  // No word is listed with more apostrophes than it has bytes. So one with more is unknown however
  // it goes on, and a long chain of joining words needn't be read to its end for each cut.
  ends = ends_of_apostrophes(chunk, grammar.longest_word + 1)
  last = try ends.last()
  front = if ends.size > grammar.longest_word { chunk[..last] } else { chunk }

  (start, end) = find_word(grammar, front, is_first)
  if is_known(grammar, front[start..end], Place { is_first }) { return none }
  ends.last_where(cut => is_joining(grammar, chunk[start..cut], Place { is_first }))
}

// Returns where the first few apostrophes end.
fn ends_of_apostrophes(chunk: Str, most: Int) -> List<Size> {
  var ends = List<Size>()
  for (at, c) in unicode.char_indices(chunk) {
    if ends.size == most { break }
    if is_apostrophe(c) { ends.push(at + c.utf8_size()) }
  }

  ends
}

// Returns the position of each word that comes just after a joining word.
pub fn joins(grammar: Grammar, words: [Text]) -> List<Size> {
  var found = List<Size>()
  if grammar.joining_keys.is_empty() { return found }

  for at, word in lookup.in_places(words) {
    if at + 1 < words.size and is_joining(grammar, word.text, word.place) { found.push(at + 1) }
  }

  found
}

fn is_joining(grammar: Grammar, word: Str, place: Place) -> Bool {
  lookup.listed_words(grammar, word, place).any(listed => grammar.joining_keys.has(listed.key))
}
