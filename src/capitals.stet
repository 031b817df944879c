// Takes a first word's capital off, to look the word up, and puts one on a word that's swapped in.

import unicode
import ./grammar { word_key }
import ./marks { is_apostrophe, opening_marks }

// Returns nothing unless a capital begins the word, after any opening marks or apostrophes. It may
// have others only after an apostrophe inside it, as L'Italie does.
pub fn lower_case_forms(key: Str) -> List<Text> {
  (marks, letters) = split_before_letters(key)
  first = letters.chars.first() else return []
  rest = letters[first.utf8_size()..]
  (before_apostrophe, _) = rest.cut('\'')
  if not is_capital(first) or before_apostrophe.chars.any(c => is_capital(c)) { return [] }

  usual = "{marks}{unicode.lower_char(first)}{rest}"
  if first == 'I' { [usual, "{marks}ı{rest}"] } else { [usual] }  // In Turkish it has no dot.
}

// Returns a listed word with a capital, unless a first word that had one wouldn't find it. Its i
// keeps the dot, as in Turkish, if the key that it's to be like begins with İ.
pub fn capitalized(word: Str, like: Str) -> Text {
  (marks, letters) = split_before_letters(word)
  first = letters.chars.first() else return word
  is_dotted = split_before_letters(like).1.starts_with("İ") and word_key(letters).starts_with("i")
  capital = if is_dotted { 'İ' } else { unicode.title_char(first) }
  with_capital = "{marks}{capital}{letters[first.utf8_size()..]}"
  if lower_case_forms(word_key(with_capital)).has(word_key(word)) { with_capital } else { word }
}

pub fn begins_with_capital(word: Str) -> Bool {
  split_before_letters(word).1.chars.first() is some(first) and is_capital(first)
}

fn split_before_letters(word: Str) -> (Str, Str) {
  unicode.split_prefix_where(word, c => is_apostrophe(c) or opening_marks.has("{c}"))
}

fn is_capital(c: Char) -> Bool { unicode.lower_char(c) != c }
