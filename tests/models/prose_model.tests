// Finds the forms of words that differ only in a capital or a mark, and parses every way to swap
// them. It knows just the letters of "in" and "on", and the marks `.`, `!` and `(`.

import agreement { Grammar }

pub fn with_capital(word: Str) -> Text { word.replace("in", "In").replace("on", "On") }

// Returns the typed word and then its other forms, in order.
fn choices_at(grammar: Grammar, lines: [List<Text>], typed: [Text], at: Size) -> List<Text> {
  var found: List<Text> = [typed[at]]
  while at == typed.size - 1
      and found[0].last_bytes(1) is "." | "!"
      and grammar.parse_words([found[0].last_bytes(1)]) is :unknown_words(_) {
    found.insert(0, copy found[0][..found[0].size - 1])
  }

  has_capital = typed[..at].all(word => word == "(") and typed[at].chars.any(c => c is 'I' | 'O')
  in_lower_case = if has_capital { found.map(word => word.lower_ascii()) } else { [] }

  var choices = Set.of([typed[at]])
  for line in lines {
    has_mine = line.any(word => found.has(word))
    if not has_mine and not line.any(word => in_lower_case.has(word)) { continue }
    for form in line {
      spells_another = has_mine and is_listed(grammar, with_capital(form))
      choices.add(if has_capital and not spells_another { with_capital(form) } else { copy form })
    }
  }

  choices.keys()
}

// A word that isn't first is found only as it's spelled.
fn is_listed(grammar: Grammar, word: Str) -> Bool {
  grammar.parse_words(["unknown", word]) is :unknown_words(unknown) and unknown.size == 1
}

// Returns the words of each correction.
pub fn corrections(grammar: Grammar, lines: [List<Text>], typed: [Text]) -> List<List<Text>> {
  var all: List<List<Text>> = [[]]
  for at in 0..typed.size {
    choices = choices_at(grammar, lines, typed, at)
    all = all.flat_map(start => choices.map(next => start + [next]))
  }

  for count in 1..=typed.size {
    found = all.filter(words => {
      List.filled_by(typed.size, at => Int(words[at] != typed[at])).sum() == count
        and grammar.parse_words(words) is :accepted(_)
    })

    if not found.is_empty() { return found }
  }

  []
}
