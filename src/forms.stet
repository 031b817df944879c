// The word list's `=` lines, which say what a word can be swapped for. Splitting and parsing never
// look at them.

import ./capitals { begins_with_capital, capitalized }
import ./grammar { Grammar, word_key }
import ./lookup { Listed, Typed }

pub type Forms {
  lines: List<List<Text>> = [],
  lines_with: Map<Text, List<Size>> = Map(),  // By a word's key.
}

pub fn Forms.new() -> Forms { Forms {} }

// The keys are those of the line's words.
pub fn Forms.add_line(edit self, take words: List<Text>, keys: Set<Text>) {
  for key in keys { @lines_with.get_or_insert(key, []).push(@lines.size) }
  @lines.push(words)
}

// A word that can be swapped in, as it would be written there and with the entries that it would
// have. `dropped` has any final marks that were taken off the typed word to find it.
pub data Form { word: Text, entries: List<Size>, dropped: Text }

// Returns each word's other forms, in the order of its `=` lines.
pub fn of_words(grammar: Grammar, words: [Text]) -> List<List<Form>> {
  lookup.in_places(words).map(typed => of_word(grammar, typed))
}

fn of_word(grammar: Grammar, typed: Typed) -> List<Form> {
  key = word_key(typed.text)
  needs_capital = typed.place.is_first and begins_with_capital(key)

  var forms = List<Form>(), taken = Set.of([key])
  for line in grammar.forms.lines_for(lookup.listed_words(grammar, typed.text, typed.place)) {
    for form in grammar.forms.lines[line.number] {
      word = if needs_capital { as_first_word(grammar, form, line, like: key) } else { copy form }
      if not taken.add(word_key(word)) { continue }

      entries = lookup.entries_in(grammar, word, typed.place)
      forms.push(Form { word, entries, dropped: line.dropped })
    }
  }

  forms
}

// A line that a typed word finds. `dropped` has the fewest final marks that it loses to be found
// there, and `has_its_capital` says whether the line has it with a capital.
data FoundLine { number: Size, dropped: Text, has_its_capital: Bool = false }

// Returns the lines that have any of the words that a typed word stands for, in the order that
// they're written.
fn Forms.lines_for(self, words: [Listed]) -> List<FoundLine> {
  var found = Map<Size, FoundLine>()
  for word in words {
    for number in @lines_with.get(word.key) else [] {
      edit line = found.get_or_insert(number, FoundLine { number, dropped: word.dropped })
      if begins_with_capital(word.key) { line.has_its_capital = true }
    }
  }

  found.values().sorted_by(line => line.number)
}

// Spells a form that replaces a first word with a capital. If the line has that word with its
// capital, that may just be how it's spelled, as K is. It then isn't passed on where it would spell
// another word.
fn as_first_word(grammar: Grammar, form: Str, line: FoundLine, like: Str) -> Text {
  with_capital = capitalized(form, like)
  would_spell_another = line.has_its_capital and not grammar.entries_of(with_capital).is_empty()
  if would_spell_another { form } else { with_capital }
}
