// Splits a sentence as a person would write it into words.

import unicode
import ./grammar { Grammar }
import ./lookup { Place, is_dropped_at_end, is_known }
import ./marks { closing_marks, end_marks, is_apostrophe, opening_marks }
import ./notation { visible }

// Returns each way to split the sentence, with the usual one first. If the last word is listed with
// a final mark that's a word too, the mark may also be just the sentence's, or serve them both.
pub fn splits(grammar: Grammar, sentence: Str) -> List<List<Text>> {
  words = split(grammar, sentence)
  last = words.last() else return [words]

  // `split` leaves a mark on a word only if it's listed that way.
  mark: Text = last.last_bytes(1)
  if not end_marks.has(mark) or last == mark or is_dropped_at_end(grammar, mark) { return [words] }

  bare: Text = last.trim_suffix(mark)
  [words, words[..words.size - 1] + [bare, mark], words + [mark]]
}

fn split(grammar: Grammar, sentence: Str) -> List<Text> { split_and_cut(grammar, sentence).0 }

// Returns the position of each word that comes just after a cut. They're the same in every split.
pub fn cuts(grammar: Grammar, sentence: Str) -> List<Size> {
  if grammar.joining_keys.is_empty() { [] } else { split_and_cut(grammar, sentence).1 }
}

// An unknown word is cut after a joining word, as if a space came there. Marks that end the
// sentence are dropped unless the grammar has them.
fn split_and_cut(grammar: Grammar, sentence: Str) -> (List<Text>, List<Size>) {
  var words = List<Text>(), after_cuts = List<Size>()
  seen = visible(sentence)
  for chunk in unicode.words(seen) {
    var rest = chunk, is_first = words.all(word => opening_marks.has(word))
    while find_cut(grammar, rest, is_first) is some(cut) {
      push_word(grammar, rest[..cut], is_first, edit words)
      after_cuts.push(words.size)
      rest = rest[cut..]
      is_first = false
    }

    push_word(grammar, rest, is_first, edit words)
  }

  while words.last() is some(last) and is_dropped_at_end(grammar, last) { _ = words.pop() }
  (words, after_cuts)
}

// Punctuation is split off a word unless the word is listed with it, as "etc." might be.
inline fn push_word(grammar: Grammar, chunk: Str, is_first: Bool, edit words: List<Text>) {
  (start, end) = find_word(grammar, chunk, is_first)
  for mark in chunk[..start].chars { words.push("{mark}") }
  words.push(chunk[start..end])
  for mark in chunk[end..].chars { words.push("{mark}") }
}

// If the chunk's word is unknown, returns the end of the longest joining word that begins it.
inline fn find_cut(grammar: Grammar, chunk: Str, is_first: Bool) -> Size? {
  if grammar.joining_keys.is_empty() { return none }

  // No word is listed with more apostrophes than it has bytes. So one with more is unknown however
  // it goes on, and a long chain of joining words needn't be read to its end for each cut.
  ends = ends_of_apostrophes(chunk, grammar.longest_word + 1)
  last = try ends.last()
  front = if ends.size > grammar.longest_word { chunk[..last] } else { chunk }

  (start, end) = find_word(grammar, front, is_first)
  if is_known(grammar, front[start..end], Place { is_first }) { return none }
  ends.last_where(cut => is_joining(grammar, chunk[start..cut], Place { is_first }))
}

// Returns where the first few apostrophes end.
fn ends_of_apostrophes(chunk: Str, most: Int) -> List<Size> {
  var ends = List<Size>()
  for (at, c) in unicode.char_indices(chunk) {
    if ends.size == most { break }
    if is_apostrophe(c) { ends.push(at + c.utf8_size()) }
  }

  ends
}

// Returns the position of each word that comes just after a joining word.
pub fn joins(grammar: Grammar, words: [Text]) -> List<Size> {
  var found = List<Size>()
  if grammar.joining_keys.is_empty() { return found }

  for at, word in lookup.in_places(words) {
    if at + 1 < words.size and is_joining(grammar, word.text, word.place) { found.push(at + 1) }
  }

  found
}

fn is_joining(grammar: Grammar, word: Str, place: Place) -> Bool {
  lookup.listed_words(grammar, word, place).any(listed => grammar.joining_keys.has(listed.key))
}

// Returns where the word starts and ends among the marks around it. It keeps as many of them as
// it's listed with.
fn find_word(grammar: Grammar, chunk: Str, is_first: Bool) -> (Int, Int) {
  if is_known(grammar, chunk, Place { is_first }) { return (0, chunk.size) }

  var starts: List<Int> = [0], rest = chunk
  while opening_marks.first_where(mark => rest != mark and rest.starts_with(mark)) is some(mark) {
    rest = rest.trim_prefix(mark)
    starts.push(chunk.size - rest.size)
  }

  innermost = chunk.size - rest.size
  var ends: List<Int> = [chunk.size]
  while closing_marks.first_where(mark => rest != mark and rest.ends_with(mark)) is some(mark) {
    rest = rest.trim_suffix(mark)
    ends.push(innermost + rest.size)
  }

  // No word is listed with more marks than it has bytes, so a long run of marks needn't all be
  // tried.
  for start in starts.last_items(grammar.longest_word + 1) {
    for end in ends.last_items(grammar.longest_word + 1) {
      if is_known(grammar, chunk[start..end], Place { is_first }) { return (start, end) }
    }
  }

  (innermost, innermost + rest.size)
}
