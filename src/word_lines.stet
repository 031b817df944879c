// Checks the word list's `=` and `+` lines, once the grammar has all of its words.

import ./grammar { Grammar, any_number, word_key }
import ./marks { is_mark }
import ./notation { FormLine, GrammarError, JoinLine }

// Returns the keys of the line's words.
pub fn check_forms(grammar: Grammar, line: FormLine) -> Set<Text> fails GrammarError {
  keys = keys_of(line.words)
  if keys.size < 2 {
    fail fault(line.line, "a line of forms needs at least two different words")
  }

  for key in keys {
    if key == any_number or is_mark(key) {
      fail fault(line.line, "{key} can't be a form of a word")
    }

    check_listed(grammar, line.line, key)
  }

  keys
}

// Returns the keys of the line's words.
pub fn check_joining(grammar: Grammar, line: JoinLine) -> Set<Text> fails GrammarError {
  keys = keys_of(line.words)
  if keys.is_empty() {
    fail fault(line.line, "a line of joining words needs at least one word")
  }

  for key in keys {
    if not key.ends_with("'") {
      fail fault(line.line, "{key} can't join, since it doesn't end in an apostrophe")
    }

    check_listed(grammar, line.line, key)
  }

  keys
}

fn keys_of(words: [Text]) -> Set<Text> { Set.of(words.map(word => word_key(word))) }

fn check_listed(grammar: Grammar, line: Int, key: Str) {
  if not grammar.lists(key) {
    fail fault(line, "{key} is neither listed nor quoted in a rule")
  }
}

fn fault(line: Int, take message: Text) -> GrammarError {
  GrammarError { part: :word_list, line, message }
}
