// Finds the listed words that a typed word stands for, and so its entries.

import ./capitals { lower_case_forms }
import ./grammar { Grammar, push_entry, word_key }
import ./marks { closing_marks, end_marks, opening_marks }
import ./notation { visible }

// What a word stands for depends on whether it's the first after any opening marks, or the last.
pub data Place { is_first: Bool, is_last: Bool = false }

// One of a sentence's words, without its invisible characters.
pub data Typed { text: Text, place: Place }

pub fn in_places(words: [Text]) -> List<Typed> {
  var typed = List<Typed>(), has_begun = false
  for at, word in words {
    text = visible(word)
    is_first = not has_begun and not opening_marks.has(text)
    if is_first { has_begun = true }
    typed.push(Typed { text, place: Place { is_first, is_last: at == words.size - 1 } })
  }

  typed
}

// A word that has entries. `dropped` has any final marks that were taken off the typed word to find
// it.
pub data Listed { key: Text, entries: List<Size>, dropped: Text }

// Returns the words that a typed word stands for, or nothing if it's unknown.
pub fn listed_words(grammar: Grammar, word: Str, place: Place) -> List<Listed> {
  var found = List<Listed>(), rest = word
  loop {
    dropped = word[rest.size..]
    key = word_key(rest)

    // The first word may have a capital just because it's first. Anywhere else case matters.
    in_lower_case = if place.is_first { lower_case_forms(key) } else { [] }
    add_if_listed(edit found, key, grammar.entries_of_key(key), dropped)
    for form in take in_lower_case {
      add_if_listed(edit found, form, grammar.entries_of(form), dropped)
    }

    // If the last word is listed with a full stop, that may still be just the sentence's own. So
    // "in." there can be either the unit or the word "in".
    if found.is_empty() or not place.is_last or not is_dropped_at_end(grammar, rest.last_bytes(1)) {
      return found
    }

    rest = rest[..rest.size - 1]
  }
}

fn add_if_listed(edit found: List<Listed>, take key: Text, take entries: List<Size>, dropped: Str) {
  if not entries.is_empty() { found.push(Listed { key, entries, dropped }) }
}

// A mark that ends the sentence is dropped, unless the grammar has it as a word.
pub fn is_dropped_at_end(grammar: Grammar, mark: Str) -> Bool {
  end_marks.has(mark) and grammar.entries_of(mark).is_empty()
}

pub fn is_known(grammar: Grammar, word: Str, place: Place) -> Bool {
  not listed_words(grammar, word, place).is_empty()
}

// Returns the entries of all the words that a typed word stands for, each once.
pub fn entries_in(grammar: Grammar, word: Str, place: Place) -> List<Size> {
  var entries = List<Size>()
  for listed in take listed_words(grammar, word, place) {
    if entries.is_empty() {
      entries = take listed.entries
    } else {
      for entry in listed.entries { push_entry(grammar.rules, edit entries, entry) }
    }
  }

  entries
}

// Returns each word's entries.
pub fn look_up(grammar: Grammar, words: [Text]) -> List<List<Size>> {
  in_places(words).map(word => entries_in(grammar, word.text, word.place))
}

// Returns where the word starts and ends among the marks around it. It keeps as many of them as
// it's listed with.
pub fn find_word(grammar: Grammar, chunk: Str, is_first: Bool) -> (Int, Int) {
  if is_known(grammar, chunk, Place { is_first }) { return (0, chunk.size) }

  var starts: List<Int> = [0], rest = chunk
  while opening_marks.first_where(mark => rest != mark and rest.starts_with(mark)) is some(mark) {
    rest = rest.trim_prefix(mark)
    starts.push(chunk.size - rest.size)
  }

  innermost = chunk.size - rest.size
  var ends: List<Int> = [chunk.size]
  while closing_marks.first_where(mark => rest != mark and rest.ends_with(mark)) is some(mark) {
    rest = rest.trim_suffix(mark)
    ends.push(innermost + rest.size)
  }

  // No word is listed with more marks than it has bytes, so a long run of marks needn't all be
  // tried.
  for start in starts.last_items(grammar.longest_word + 1) {
    for end in ends.last_items(grammar.longest_word + 1) {
      if is_known(grammar, chunk[start..end], Place { is_first }) { return (start, end) }
    }
  }

  (innermost, innermost + rest.size)
}
