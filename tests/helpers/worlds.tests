// Small random grammars and sentences. They have so few names that parts often have to agree.

import agreement { Grammar }
import random { Rng }

// Each feature has a value, such as "a", or a variable, such as "?x".
pub data Symbol { category: Text, features: Map<Text, Text> }
pub data Rule { head: Symbol, body: List<Symbol> }

// A rule's line is one more than its position. A quoted word in a rule is a part whose category is
// that word with its quotes.
pub data World { rules: List<Rule>, entries: Map<Text, List<Symbol>> }

pub const features: List<Text> = ["f", "g"]
pub const values: List<Text> = ["a", "b", "c"]
pub const variables: List<Text> = ["?x", "?y"]

// With these, a phrase can have two ties, and a rule can join them.
pub const wide_features: List<Text> = ["f", "g", "h", "k"]
const wide_variables: List<Text> = ["?x", "?y", "?z"]

const categories: List<Text> = ["S", "A", "B"]
const listed_words: List<Text> = ["u", "v", "w"]
const quoted_words: List<Text> = ["u", "q"]

// Returns what the word list has for a word, and the word itself if a rule quotes it.
pub fn World.entries_of(self, word: Str) -> List<Symbol> {
  listed = @entries.get(word) else []
  is_quoted = @rules.any(rule => rule.body.has(quoted(word)))
  if is_quoted { listed + [quoted(word)] } else { listed }
}

pub fn World.words(self) -> List<Text> {
  Set.of(listed_words + quoted_words).keys().filter(word => not @entries_of(word).is_empty())
}

// An entry is like a rule with no parts, except that it covers a word.
pub fn as_rule(entry: Symbol) -> Rule { Rule { head: entry, body: [] } }

fn quoted(word: Str) -> Symbol { Symbol { category: "\"{word}\"", features: Map() } }

// About this share of the features in its rules have variables, and the rest have values.
pub fn random_world(edit rng: Rng, variable_share: F64 = 0.8, is_wide: Bool = false) -> World {
  var world = World { rules: [], entries: Map() }
  for index in 0..rng.between(2, 5) {
    category: Text = if index == 0 { "S" } else { pick(edit rng, categories) }
    head = random_symbol(edit rng, category, variable_share, is_wide)
    size = [0, 1, 1, 2, 2, 2, 2, 3, 3][rng.below(9)]
    rule = Rule {
      head,
      body: List.filled_by(size, _ => random_part(edit rng, variable_share, is_wide)),
    }

    if not world.rules.any(other => essence(other) == essence(rule)) { world.rules.push(rule) }
  }

  for category in categories {
    // Some categories are made only by rules, but never all of them.
    has_rule = world.rules.any(rule => rule.head.category == category)
    if has_rule and category != "B" and rng.chance(0.2) { continue }
    for _ in 0..rng.between(1, 3) {
      entry = random_symbol(edit rng, category, if rng.chance(0.25) { 0.85 } else { 0.0 }, is_wide)
      edit listed = world.entries.get_or_insert(pick(edit rng, listed_words), [])
      if not listed.any(other => essence(as_rule(other)) == essence(as_rule(entry))) {
        listed.push(entry)
      }
    }
  }

  world
}

fn random_part(edit rng: Rng, variable_share: F64, is_wide: Bool) -> Symbol {
  if rng.chance(0.12) { return quoted(pick(edit rng, quoted_words)) }
  random_symbol(edit rng, pick(edit rng, categories), variable_share, is_wide)
}

fn pick(edit rng: Rng, names: [Text]) -> Text { names[rng.below(names.size)] }

fn random_symbol(edit rng: Rng, category: Str, variable_share: F64, is_wide: Bool) -> Symbol {
  (names, its_variables) = if is_wide {
    (wide_features, wide_variables)
  } else {
    (features, variables)
  }

  var terms = Map<Text, Text>()
  for name in names {
    if rng.chance(0.25) { continue }
    terms[name] = pick(edit rng, if rng.chance(variable_share) { its_variables } else { values })
  }

  Symbol { category, features: terms }
}

// Returns a text that's the same for rules that mean the same, since a repeated rule counts once.
fn essence(rule: Rule) -> Text {
  symbols = [rule.head] + rule.body
  terms =
    symbols.flat_map(symbol => wide_features.map(name => copy symbol.features.get(name) else ""))
  named = terms.map(term => {
    if not term.starts_with("?") { return copy term }
    if terms.count(other => other == term) == 1 { "" } else { "?{terms.find(term) else 0}" }
  })

  "{symbols.map(symbol => symbol.category)} {named}"
}

// Most of these would parse with the features ignored. Some are cut short, or have a word changed.
pub fn random_sentence(edit rng: Rng, world: World, most_words: Size) -> List<Text> {
  var words = List<Text>(), stack: List<Text> = ["S"], expansions = rng.between(1, 5)
  while words.size < most_words and stack.pop() is some(category) {
    rules = world.rules.filter(rule => rule.head.category == category)
    if expansions > 0 and rng.choice(rules) is some(rule) {
      expansions -= 1
      stack.extend(rule.body.reversed().map(part => copy part.category))
    } else {
      known = world.words()
      fitting = known.filter(word => world.entries_of(word).any(each => each.category == category))
      should_fit = not fitting.is_empty() and rng.chance(0.95)
      words.push(pick(edit rng, if should_fit { fitting } else { known }))
    }
  }

  words
}

// Writes every rule and entry a second time, with other names for the variables and with the
// features in the other order. That should make no difference.
pub fn with_repeats(world: World) -> World {
  var repeated = copy world
  for rule in world.rules {
    repeated.rules.push(Rule {
      head: respelled(rule.head),
      body: rule.body.map(part => respelled(part)),
    })
  }

  for word, entries in world.entries {
    repeated.entries[word].append(entries.map(entry => respelled(entry)))
  }

  repeated
}

fn respelled(symbol: Symbol) -> Symbol {
  pairs = symbol.features.map((name, term) => (copy name, term.replace("?", "?other_")))
  Symbol { ..symbol, features: Map.of_pairs(pairs.reversed()) }
}

// Gives each word another spelling wherever it's listed or quoted. The result is only for writing
// out, since the models know just the usual words.
pub fn with_spellings(world: World, spell: fn(Str) -> Text) -> World {
  rules = world.rules.map(rule => {
    body = rule.body.map(part => {
      word = quoted_words.first_where(word => part == quoted(word)) else return copy part
      quoted(spell(word))
    })

    Rule { ..rule, body }
  })

  World { rules, entries: Map.of_pairs(world.entries.map((word, all) => (spell(word), copy all))) }
}

// Returns none if the rules have a circle, as random ones often do. Any other refusal fails the
// test, and another test checks that these are deserved.
pub fn load(rules: Str, word_list: Str) -> Grammar? {
  Grammar(rules, word_list) catch e {
    expect e.message.contains("can be made of just itself")
    return none
  }
}

pub fn World.grammar(self) -> Grammar? { load(rules_text(self), word_list_text(self)) }

pub fn rules_text(world: World) -> Text {
  world.rules
    .map(rule => {
      body = if rule.body.is_empty() {
        "()"
      } else {
        rule.body.map(part => written(part)).join(" ")
      }

      "{written(rule.head)} -> {body}\n"
    })
    .join("")
}

pub fn word_list_text(world: World) -> Text {
  world.entries
    .map((word, entries) => "{word}: {entries.map(entry => written(entry)).join(" | ")}\n")
    .join("")
}

pub fn written(symbol: Symbol) -> Text {
  if symbol.category.starts_with("\"") { return symbol.category }
  "{symbol.category}[{symbol.features.map((name, term) => "{name}={term}").join(", ")}]"
}
