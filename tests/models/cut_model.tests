// Finds a text's cuts by asking a grammar with no `+` line which words are unknown.

import agreement { Grammar }

// Returns the text with a space typed at each cut.
pub fn spaced(plain: Grammar, joining: [Text], text: Str) -> Text {
  var so_far: Text = text
  while cut_once(plain, joining, so_far) is some(next) { so_far = next }
  so_far
}

// Returns how many of the word's characters are cut off.
pub fn cut_size(joining: [Text], word: Str, is_first: Bool) -> Int? {
  typed = word.replace("’", "'").replace("‘", "'")
  letters = typed.trim_chars(before_letters)
  at = typed.bytes.find_bytes(letters) else panic("it's a part of the word")
  lowered = typed[..at] + letters.first_bytes(1).lower_ascii() + typed[at + min(letters.size, 1)..]
  joining
    .filter(each => typed.starts_with(each) or (is_first and lowered.starts_with(each)))
    .map(each => Int(each.size))
    .max()
}

const before_letters = ascii_set("'(\"")

// Returns the text with a space at its first cut, or none if it has no cut.
fn cut_once(plain: Grammar, joining: [Text], text: Str) -> Text? {
  :unknown_words(unknown) = plain.parse(text) else return none
  words = plain.split(text)
  var rest = text
  for at, word in words {
    rest = rest.trim_start()
    is_first = words[..at].all(each => each is "(" | "\"")
    if unknown.any(each => each.position == at)
        and cut_size(joining, word, is_first) is some(count) {
      cut = text.size - rest.size + word.char_list()[..count].sum(c => c.utf8_size())
      return "{text[..cut]} {text[cut..]}"
    }

    rest = rest[word.size..]
  }

  none
}
