// Splits a sentence as a person would write it into words, and looks those up.

import unicode
import ./capitals { begins_with_capital, capitalized, lower_case_forms }
import ./grammar { Grammar, push_entry, word_key }
import ./marks { closing_marks, end_marks, is_apostrophe, opening_marks }
import ./notation { visible }

// Returns each way to split the sentence, with the usual one first. If the last word is listed with
// a final mark that's a word too, the mark may also be just the sentence's, or serve them both.
pub fn splits(grammar: Grammar, sentence: Str) -> List<List<Text>> {
  words = split(grammar, sentence)
  last = words.last() else return [words]

  // `split` leaves a mark on a word only if it's listed that way.
  mark: Text = last.last_bytes(1)
  if not end_marks.has(mark) or last == mark or is_dropped_at_end(grammar, mark) { return [words] }

  bare: Text = last.trim_suffix(mark)
  [words, words[..words.size - 1] + [bare, mark], words + [mark]]
}

fn split(grammar: Grammar, sentence: Str) -> List<Text> { split_and_cut(grammar, sentence).0 }

// Returns the position of each word that comes just after a cut. They're the same in every split.
pub fn cuts(grammar: Grammar, sentence: Str) -> List<Size> {
  if grammar.joining_keys.is_empty() { [] } else { split_and_cut(grammar, sentence).1 }
}

// An unknown word is cut after a joining word, as if a space came there. Marks that end the
// sentence are dropped unless the grammar has them.
fn split_and_cut(grammar: Grammar, sentence: Str) -> (List<Text>, List<Size>) {
  var words = List<Text>(), after_cuts = List<Size>()
  seen = visible(sentence)
  for chunk in unicode.words(seen) {
    var rest = chunk, is_first = words.all(word => opening_marks.has(word))
    while find_cut(grammar, rest, is_first) is some(cut) {
      push_word(grammar, rest[..cut], is_first, edit words)
      after_cuts.push(words.size)
      rest = rest[cut..]
      is_first = false
    }

    push_word(grammar, rest, is_first, edit words)
  }

  while words.last() is some(last) and is_dropped_at_end(grammar, last) { _ = words.pop() }
  (words, after_cuts)
}

// Punctuation is split off a word unless the word is listed with it, as "etc." might be.
inline fn push_word(grammar: Grammar, chunk: Str, is_first: Bool, edit words: List<Text>) {
  (start, end) = find_word(grammar, chunk, is_first)
  for mark in chunk[..start].chars { words.push("{mark}") }
  words.push(chunk[start..end])
  for mark in chunk[end..].chars { words.push("{mark}") }
}

// If the chunk's word is unknown, returns the end of the longest joining word that begins it.
inline fn find_cut(grammar: Grammar, chunk: Str, is_first: Bool) -> Size? {
  if grammar.joining_keys.is_empty() { return none }

  // No word is listed with more apostrophes than it has bytes. So one with more is unknown however
  // it goes on, and a long chain of joining words needn't be read to its end for each cut.
  ends = ends_of_apostrophes(chunk, grammar.longest_word + 1)
  last = try ends.last()
  front = if ends.size > grammar.longest_word { chunk[..last] } else { chunk }

  (start, end) = find_word(grammar, front, is_first)
  if not entries_at(grammar, front[start..end], is_first).is_empty() { return none }
  ends.last_where(cut => is_joining(grammar, chunk[start..cut], is_first))
}

// Returns where the first few apostrophes end.
fn ends_of_apostrophes(chunk: Str, most: Int) -> List<Size> {
  var ends = List<Size>()
  for (at, c) in unicode.char_indices(chunk) {
    if ends.size == most { break }
    if is_apostrophe(c) { ends.push(at + c.utf8_size()) }
  }

  ends
}

// Returns the position of each word that comes just after a joining word.
pub fn joins(grammar: Grammar, words: [Text]) -> List<Size> {
  var found = List<Size>()
  if grammar.joining_keys.is_empty() { return found }

  seen = words.map(word => visible(word))
  first = seen.find_where(word => not opening_marks.has(word))
  for at in 1..words.size {
    if is_joining(grammar, seen[at - 1], is_first: at - 1 == first) { found.push(at) }
  }

  found
}

fn is_joining(grammar: Grammar, word: Str, is_first: Bool) -> Bool {
  key = word_key(word)
  grammar.joining_keys.has(key)
    or (is_first and lower_case_forms(key).any(form => grammar.joining_keys.has(form)))
}

fn is_dropped_at_end(grammar: Grammar, mark: Str) -> Bool {
  end_marks.has(mark) and grammar.entries_of(mark).is_empty()
}

// Returns where the word starts and ends among the marks around it. It keeps as many of them as
// it's listed with.
fn find_word(grammar: Grammar, chunk: Str, is_first: Bool) -> (Int, Int) {
  if not entries_at(grammar, chunk, is_first).is_empty() { return (0, chunk.size) }

  var starts: List<Int> = [0], rest = chunk
  while opening_marks.first_where(mark => rest != mark and rest.starts_with(mark)) is some(mark) {
    rest = rest.trim_prefix(mark)
    starts.push(chunk.size - rest.size)
  }

  innermost = chunk.size - rest.size
  var ends: List<Int> = [chunk.size]
  while closing_marks.first_where(mark => rest != mark and rest.ends_with(mark)) is some(mark) {
    rest = rest.trim_suffix(mark)
    ends.push(innermost + rest.size)
  }

  // No word is listed with more marks than it has bytes, so a long run of marks needn't all be
  // tried.
  for start in starts.last_items(grammar.longest_word + 1) {
    for end in ends.last_items(grammar.longest_word + 1) {
      if not entries_at(grammar, chunk[start..end], is_first).is_empty() { return (start, end) }
    }
  }

  (innermost, innermost + rest.size)
}

// Returns each word's entries.
pub fn look_up(grammar: Grammar, words: [Text]) -> List<List<Size>> {
  seen = words.map(word => visible(word))
  first = seen.find_where(word => not opening_marks.has(word))
  List.filled_by(words.size, at => entries_in(grammar, seen[at], place_of(at, first, words.size)))
}

// A word's entries depend on whether it's the first after any opening marks, or the last.
data Place { is_first: Bool, is_last: Bool }

fn place_of(position: Size, first: Int?, word_count: Size) -> Place {
  Place { is_first: position == first, is_last: position == word_count - 1 }
}

fn entries_in(grammar: Grammar, word: Str, place: Place) -> List<Size> {
  if place.is_last {
    entries_at_end(grammar, word, place.is_first)
  } else {
    entries_at(grammar, word, place.is_first)
  }
}

// A word that can be swapped in, as it would be written there and with the entries that it would
// have. `dropped` has any final marks that were taken off the typed word to find it.
pub data Form { word: Text, entries: List<Size>, dropped: Text }

// Returns each word's other forms, in the order of its `=` lines.
pub fn look_up_forms(grammar: Grammar, words: [Text]) -> List<List<Form>> {
  seen = words.map(word => visible(word))
  first = seen.find_where(word => not opening_marks.has(word))
  List.filled_by(words.size, at => forms_in(grammar, seen[at], place_of(at, first, words.size)))
}

fn forms_in(grammar: Grammar, typed: Str, place: Place) -> List<Form> {
  key = word_key(typed)
  keys = keys_in(grammar, key, place)
  needs_capital = place.is_first and begins_with_capital(key)

  var forms = List<Form>(), taken = Set.of([key])
  for (line, found_by) in grammar.forms.of_keys(keys.map(((each, _)) => copy each)) {
    // If the line has the typed word with its capital, that may just be how it's spelled, as K is.
    has_own_capital = found_by.any(at => begins_with_capital(keys[at].0))
    for listed in line {
      var word = if needs_capital { capitalized(listed, like: key) } else { copy listed }
      if has_own_capital and not grammar.entries_of(word).is_empty() { word = listed }
      if not taken.add(word_key(word)) { continue }

      dropped = keys[found_by[0]].1
      forms.push(Form { word, entries: entries_in(grammar, word, place), dropped })
    }
  }

  forms
}

// Returns the keys under which `entries_in` finds a known word, each with the final marks that it
// drops for that.
fn keys_in(grammar: Grammar, key: Str, place: Place) -> List<(Text, Text)> {
  var keys = List<(Text, Text)>(), rest = key
  loop {
    dropped: Text = key[rest.size..]
    keys.push((rest, dropped))
    if place.is_first {
      keys.append(lower_case_forms(rest).map(form => (copy form, dropped)))
    }

    if not place.is_last or not is_dropped_at_end(grammar, rest.last_bytes(1)) { return keys }
    rest = rest[..rest.size - 1]
  }
}

// If the last word is listed with a full stop, that may still be just the sentence's own. So "in."
// there can be either the unit or the word "in".
fn entries_at_end(grammar: Grammar, word: Str, is_first: Bool) -> List<Size> {
  var entries = entries_at(grammar, word, is_first), rest = word
  if entries.is_empty() { return entries }

  while is_dropped_at_end(grammar, rest.last_bytes(1)) {
    rest = rest[..rest.size - 1]
    for entry in entries_at(grammar, rest, is_first) {
      push_entry(grammar.rules, edit entries, entry)
    }
  }

  entries
}

// The first word may have a capital just because it's first. Anywhere else case matters, as it does
// in a word with more capitals, since mW and MW are different units.
fn entries_at(grammar: Grammar, word: Str, is_first: Bool) -> List<Size> {
  var entries = grammar.entries_of(word)
  if not is_first { return entries }

  for form in lower_case_forms(word_key(word)) {
    for entry in grammar.entries_of(form) { push_entry(grammar.rules, edit entries, entry) }
  }

  entries
}
