// The word list's `=` lines, which say what a word can be swapped for. Splitting and parsing never
// look at them.

import ./grammar { any_number, word_key }
import ./marks { is_mark }
import ./notation { FormLine, GrammarError }

pub type Forms {
  lines: List<List<Text>> = [],
  lines_with: Map<Text, List<Size>> = Map(),  // By a word's key.
}

pub fn Forms.new() -> Forms { Forms {} }

// `is_listed` says whether the word with this key is listed, or quoted in a rule.
pub fn of_lines(lines: [FormLine], is_listed: fn(Str) -> Bool) -> Forms fails GrammarError {
  var forms = Forms {}
  for line in lines {
    keys = Set.of(line.words.map(word => word_key(word)))
    if fault_in(keys, is_listed) is some(message) {
      fail GrammarError { part: :word_list, line: line.line, message }
    }

    for key in keys {
      forms.lines_with.get_or_insert(key, []).push(forms.lines.size)
    }

    forms.lines.push(line.words)
  }

  forms
}

fn fault_in(keys: Set<Text>, is_listed: fn(Str) -> Bool) -> Text? {
  if keys.size < 2 { return "a line of forms needs at least two different words" }
  for key in keys {
    if key == any_number or is_mark(key) { return "{key} can't be a form of a word" }
    if not is_listed(key) { return "{key} is neither listed nor quoted in a rule" }
  }

  none
}

// Returns the words of each line that has any of these keys, in the order that they're written.
// Each line comes with the positions of the keys that it has.
pub fn Forms.of_keys(self, keys: [Text]) -> List<(List<Text>, List<Size>)> {
  var found_by = Map<Size, List<Size>>()
  for at, key in keys {
    for line in @lines_with.get(key) else [] { found_by.get_or_insert(line, []).push(at) }
  }

  found_by.keys().sorted().map(line => (copy @lines[line], copy found_by[line]))
}
