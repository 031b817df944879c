// Splits a sentence as a person would write it into words.

import unicode
import ./grammar { Grammar }
import ./joining
import ./lookup { find_word, is_dropped_at_end }
import ./marks { end_marks, opening_marks }
import ./notation { visible }

// Returns each way to split the sentence, with the usual one first. If the last word is listed with
// a final mark that's a word too, the mark may also be just the sentence's, or serve them both.
pub fn splits(grammar: Grammar, sentence: Str) -> List<List<Text>> {
  words = split(grammar, sentence)
  last = words.last() else return [words]

  // `split` leaves a mark on a word only if it's listed that way.
  mark: Text = last.last_bytes(1)
  if not end_marks.has(mark) or last == mark or is_dropped_at_end(grammar, mark) { return [words] }

  bare: Text = last.trim_suffix(mark)
  [words, words[..words.size - 1] + [bare, mark], words + [mark]]
}

fn split(grammar: Grammar, sentence: Str) -> List<Text> { split_and_cut(grammar, sentence).0 }

// Returns the position of each word that comes just after a cut. They're the same in every split.
pub fn cuts(grammar: Grammar, sentence: Str) -> List<Size> {
  if grammar.joining_keys.is_empty() { [] } else { split_and_cut(grammar, sentence).1 }
}

// An unknown word is cut after a joining word, as if a space came there. Marks that end the
// sentence are dropped unless the grammar has them.
fn split_and_cut(grammar: Grammar, sentence: Str) -> (List<Text>, List<Size>) {
  var words = List<Text>(), after_cuts = List<Size>()
  seen = visible(sentence)
  for chunk in unicode.words(seen) {
    var rest = chunk, is_first = words.all(word => opening_marks.has(word))
    while joining.find_cut(grammar, rest, is_first) is some(cut) {
      push_word(grammar, rest[..cut], is_first, edit words)
      after_cuts.push(words.size)
      rest = rest[cut..]
      is_first = false
    }

    push_word(grammar, rest, is_first, edit words)
  }

  while words.last() is some(last) and is_dropped_at_end(grammar, last) { _ = words.pop() }
  (words, after_cuts)
}

// Punctuation is split off a word unless the word is listed with it, as "etc." might be.
inline fn push_word(grammar: Grammar, chunk: Str, is_first: Bool, edit words: List<Text>) {
  (start, end) = find_word(grammar, chunk, is_first)
  for mark in chunk[..start].chars { words.push("{mark}") }
  words.push(chunk[start..end])
  for mark in chunk[end..].chars { words.push("{mark}") }
}
