// A grammar in the form that the parser uses, with numbers in place of names.

import unicode
import ./cycles
import ./forms { Forms }
import ./notation { GrammarError }
import ./slips { Warning }
import ./word_lines

// A value is a position in the grammar's values, and a variable is one in its rule's variables.
pub type Term = value(Size) | variable(Size)

pub fn Term.known(self) -> Size? {
  if self is :value(value) { value } else { none }
}

// A symbol has a term for every feature of its category. A feature that was left out has a
// variable that's used nowhere else, which is why it agrees with anything.
pub data Symbol { category: Size, terms: List<Term> }

// A variable that stands for a feature that was left out has no name.
pub data Rule { origin: Origin, head: Symbol, body: List<Symbol>, variables: List<Text?> }

// Says whether a variable is used by the head, or by a part from this position on.
pub fn Rule.still_needs(self, variable: Size, position: Size) -> Bool {
  claim result == is_needed(self, variable, position)

  @head.terms.has(:variable(variable))
    or @body[position..].any(part => part.terms.has(:variable(variable)))
}

pub spec fn is_needed(rule: Rule, variable: Int, position: Int) -> Bool {
  mentions(rule.head, variable)
    or any at, part in rule.body { at >= position and mentions(part, variable) }
}

spec fn mentions(symbol: Symbol, variable: Int) -> Bool {
  any term in symbol.terms { term is :variable(used) and used == variable }
}

// An entry of the word list is a rule with no body, which covers one word.
pub type Origin = line(Int) | entry

// Its rules don't include entries, or rules that can never be finished. A quoted word in a rule is
// a category too, named with its quotes.
pub data Category {
  name: Text,
  features: Set<Text> = Set(),
  rules: List<Size> = [],
  has_words: Bool = false,
}

fn Category.is_unmade(self) -> Bool { @rules.is_empty() and not @has_words }

// The category of a whole sentence, which is the head of the first rule.
pub const sentence_category = 0

// In the word list, this stands for every numeral.
pub const any_number = "<number>"

pub type Grammar {
  pub readonly categories: List<Category> = [],
  pub readonly rules: List<Rule> = [],
  pub readonly values: Set<Text> = Set(),
  pub readonly asked_for: Set<Size> = Set(),  // The values that rules write on their parts.
  pub readonly longest_word: Size = 0,        // In bytes.
  pub readonly warnings: List<Warning> = [],
  pub readonly forms: Forms = Forms(),
  pub readonly joining_keys: Set<Text> = Set(),  // Of the words on `+` lines.
  category_ids: Map<Text, Size> = Map(),
  rule_ids: Map<RuleKey, Size> = Map(),
  entries: Map<Text, List<Size>> = Map(),
  number_entries: List<Size> = [],
}

// Rules that differ only in their variables' names, or the order of their features, have one key.
// An entry's key has those names too, since words share an entry and each has to show its own.
data RuleKey { entry_variables: List<Text?>?, head: Symbol, body: List<Symbol> }

pub fn Grammar.new(rules_text: Str, word_list: Str) -> Grammar fails GrammarError {
  rules = notation.read_rules(rules_text)
  notation.WordList { listings, form_lines, join_lines } = notation.read_word_list(word_list)
  if rules.is_empty() {
    fail GrammarError { part: :rules, line: 1, message: "there are no rules" }
  }

  // All of a category's features have to be known before any of its symbols is numbered.
  var grammar = Grammar {}
  for rule in rules {
    grammar.declare(rule.head)
    for element in rule.body { grammar.declare(symbol_of(element)) }
  }

  for listing in listings {
    for entry in listing.entries { grammar.declare(entry) }
  }

  for rule in rules {
    _ = grammar.add_rule(:line(rule.line), rule.head, rule.body.map(element => symbol_of(element)))
    for element in rule.body {
      if element is :literal(word) { grammar.add_entry(word, symbol_of(element)) }
    }
  }

  for listing in listings {
    for word in listing.words {
      for entry in listing.entries {
        if word == any_number {
          grammar.add_number_entry(entry)
        } else {
          grammar.add_entry(word, entry)
        }
      }
    }
  }

  grammar.refuse_undefined_categories()
  grammar.refuse_cycles()
  grammar.set_aside_dead_ends()
  for line in form_lines {
    grammar.forms.add_line(line.words, word_lines.check_forms(grammar, line))
  }

  for line in join_lines {
    grammar.joining_keys.add_all(word_lines.check_joining(grammar, line))
  }

  grammar.warnings = slips.find(rules, listings, grammar.unmade_categories())
  grammar
}

// Returns the rules that are a word's entries.
pub fn Grammar.entries_of(self, word: Str) -> List<Size> { @entries_of_key(word_key(word)) }

pub fn Grammar.entries_of_key(self, key: Str) -> List<Size> {
  listed = @entries.get(key) else []
  if not is_numeral(key) { return listed }

  // A numeral's own entry replaces the general ones of that category, so that 1 can be singular.
  categories = listed.map(id => @rules[id].head.category)
  listed + @number_entries.filter(id => not categories.has(@rules[id].head.category))
}

// Says whether the word with this key is listed or quoted. `<number>` lists no numeral.
pub fn Grammar.lists(self, key: Str) -> Bool { @entries.has(key) }

// Words are the same if their keys are, however their accents and apostrophes were typed.
pub fn word_key(word: Str) -> Text {
  key = unicode.nfc(word)
  if key.chars.any(c => c is '’' | '‘') { key.replace("’", "'").replace("‘", "'") } else { key }
}

// A quoted word is one category however it's typed, and has the name that it was first given.
fn category_key(symbol: notation.Symbol) -> Text {
  if symbol.category.starts_with("\"") { word_key(symbol.category) } else { symbol.category }
}

const separators = ascii_set(".,")

// Accepts 12, -0.5 and 1,000.5, and doesn't judge which separator is the decimal one.
fn is_numeral(word: Str) -> Bool {
  unsigned = word.strip_prefix("-") else word.trim_prefix("+")
  unsigned.split_in(separators)
    .all(digits => not digits.is_empty() and digits.bytes.all(b => b.is_digit()))
}

fn symbol_of(element: notation.Element) -> notation.Symbol {
  match element {
    :symbol(symbol) => symbol
    :literal(word) => notation.Symbol { category: "\"{unicode.nfc(word)}\"" }
  }
}

fn Grammar.declare(edit self, symbol: notation.Symbol) {
  id = @category_ids.get_or_insert(category_key(symbol), @categories.size)
  if id == @categories.size { @categories.push(Category { name: symbol.category }) }
  for feature in symbol.features { @categories[id].features.add(feature.name) }
}

fn Grammar.add_entry(edit self, word: Str, entry: notation.Symbol) {
  id = @add_rule(:entry, entry, [])
  push_entry(@rules, edit @entries.get_or_insert(word_key(word), []), id)
  @longest_word = max(@longest_word, word.size)
}

fn Grammar.add_number_entry(edit self, entry: notation.Symbol) {
  id = @add_rule(:entry, entry, [])
  push_entry(@rules, edit @number_entries, id)
}

// Adds to one word's entries, unless it has this one already, whatever its variables are called.
pub fn push_entry(rules: [Rule], edit entries: List<Size>, id: Size) {
  if not entries.any(other => rules[other].head == rules[id].head) { entries.push(id) }
}

// Returns the rule's number. A rule that's repeated is kept once, or it would double its readings.
fn Grammar.add_rule(
  edit self,
  origin: Origin,
  written_head: notation.Symbol,
  written_body: [notation.Symbol],
) -> Size {
  var variables = List<Text?>(), body = List<Symbol>()
  head = @number_symbol(written_head, edit variables)
  for part in written_body { body.push(@number_symbol(part, edit variables)) }

  entry_variables = if origin is :entry { some(variables) } else { none }
  id = @rule_ids.get_or_insert(RuleKey { entry_variables, head, body }, @rules.size)
  if id < @rules.size { return id }

  edit category = @categories[head.category]
  if origin is :entry { category.has_words = true } else { category.rules.push(id) }
  for part in body {
    @asked_for.extend(part.terms.filter_map(term => term.known()))
  }

  @rules.push(Rule { origin, head, body, variables })
  id
}

fn Grammar.number_symbol(
  edit self,
  symbol: notation.Symbol,
  edit variables: List<Text?>,
) -> Symbol {
  // The claims about applying a rule take these for granted.
  claim result.category < @categories.size
    and result.terms.size == @categories[result.category].features.size
  claim every term in result.terms {
    if term is :variable(variable) { variable < variables.size }
  }

  claim (old variables).is_prefix_of(variables)

  category = @category_ids[category_key(symbol)]
  var terms = List<Term>()
  for name in @categories[category].features {
    terms.push(match symbol.features.first_where(feature => feature.name == name)?.term {
      some(:value(value)) => {
        @values.add(value)
        :value(@values.position(value) else panic("the value was just added"))
      }
      some(:variable(variable)) => :variable(number_variable(variable, edit variables))
      none => :variable(number_variable(none, edit variables))
    })
  }

  Symbol { category, terms }
}

fn number_variable(name: Text?, edit variables: List<Text?>) -> Size {
  // A name always gets the same number, and a feature that's left out gets a new one.
  claim (old variables).is_prefix_of(variables)
    and result < variables.size
    and variables[result] == name
  claim if name is none { result == old variables.size } else { not variables[..result].has(name) }

  if name is not none and variables.find(name) is some(known) { return known }
  variables.push(name)
  variables.size - 1
}

// A category that nothing makes is most likely misspelled, and its rule would never apply.
fn Grammar.refuse_undefined_categories(self) {
  for rule in @rules {
    :line(line) = rule.origin else continue
    for part in rule.body {
      category = @categories[part.category]
      if category.is_unmade() {
        fail GrammarError { part: :rules, line, message: "no rule or word makes {category.name}" }
      }
    }
  }
}

fn Grammar.refuse_cycles(self) {
  cycle = cycles.find_cycle(@categories.size, @rules) else return
  :line(line) = @rules[cycle[0]].origin else panic("an entry has no parts, so it's in no cycle")
  names = cycle.map(id => @categories[@rules[id].head.category].name)
  path = "{names.join(" -> ")} -> {names[0]}"
  message = "{names[0]} can be made of just itself ({path}), so its readings would never end"
  fail GrammarError { part: :rules, line, message }
}

// A rule such as Adjs -> Adjs Adj can never be finished unless Adjs can also be made another way.
// If the parser began it, words that lead to no sentence would seem to fit.
fn Grammar.set_aside_dead_ends(edit self) {
  var can_be_made = @categories.map(category => category.has_words)
  while @rules.first_where(
    rule => not can_be_made[rule.head.category] and can_finish(rule, can_be_made)
  ) is some(rule) {
    can_be_made[rule.head.category] = true
  }

  for edit category in @categories {
    category.rules.retain(id => can_finish(@rules[id], can_be_made))
  }
}

// Once the dead ends are set aside, these are the categories that can never be finished.
fn Grammar.unmade_categories(self) -> Set<Text> {
  Set.of(@categories.filter(category => category.is_unmade()).map(category => copy category.name))
}

fn can_finish(rule: Rule, can_be_made: [Bool]) -> Bool {
  rule.body.all(part => can_be_made[part.category])
}
