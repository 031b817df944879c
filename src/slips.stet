// Finds likely slips in a grammar that loads. It reads the grammar as it was written, since the
// parser's form has no lines for entries, merges repeats and fills in the features that are left
// out.

import ./notation { Listing, Part, Rule, Symbol }

// A likely slip. Lines count from 1.
pub data Warning { part: Part, line: Int, message: Text }

Warning is Shown {
  fn text(self) -> Text { "{@part.label}, line {@line}: {@message}" }
}

// Returns the rules' warnings and then the word list's, each in order of line. `unmade` has the
// categories that can never be finished.
pub fn find(rules: [Rule], listings: [Listing], unmade: Set<Text>) -> List<Warning> {
  require not rules.is_empty()

  all = unmatched_features(rules, listings)
    + lone_variables(rules, listings)
    + dead_ends(rules, unmade)
    + unreached_categories(rules)
  Set.of(all).keys().sorted_by(warning => (warning.part is :word_list, warning.line))
}

// Where each feature is first written, by its category and its name.
type FirstPlaces = Map<(Text, Text), (Part, Int)>

// A feature that's only ever asked for, or only ever given, agrees with anything.
fn unmatched_features(rules: [Rule], listings: [Listing]) -> List<Warning> {
  var asked = FirstPlaces(), given = FirstPlaces(), used_as_parts = Set<Text>()
  for rule in rules {
    note_features(edit given, rule.head, :rules, rule.line)
    for symbol in parts_of(rule) {
      note_features(edit asked, symbol, :rules, rule.line)
      used_as_parts.add(symbol.category)
    }
  }

  for listing in listings {
    for entry in listing.entries { note_features(edit given, entry, :word_list, listing.line) }
  }

  var found = List<Warning>()
  for (category, feature), (part, line) in asked {
    if given.has((category, feature)) { continue }
    message = "no entry or left side of {category} has the feature {feature}"
    found.push(Warning { part, line, message })
  }

  for (category, feature), (part, line) in given {
    if category == rules[0].head.category or not used_as_parts.has(category) { continue }
    if asked.has((category, feature)) { continue }
    message = "{category} has the feature {feature}, but no rule asks for it"
    found.push(Warning { part, line, message })
  }

  found
}

fn note_features(edit places: FirstPlaces, symbol: Symbol, part: Part, line: Int) {
  for feature in symbol.features {
    _ = places.get_or_insert((symbol.category, feature.name), (part, line))
  }
}

// A variable that's written once makes nothing agree. An empty alternative has nowhere to repeat
// it.
fn lone_variables(rules: [Rule], listings: [Listing]) -> List<Warning> {
  var found = List<Warning>()
  for rule in rules {
    if rule.body.is_empty() { continue }
    for name in written_once([rule.head] + parts_of(rule)) {
      message = "?{name} is written only once in an alternative of {rule.head.category}"
      found.push(Warning { part: :rules, line: rule.line, message })
    }
  }

  for listing in listings {
    for entry in listing.entries {
      for name in written_once([entry]) {
        message = "?{name} is written only once in an entry of {entry.category}"
        found.push(Warning { part: :word_list, line: listing.line, message })
      }
    }
  }

  found
}

fn written_once(symbols: [Symbol]) -> List<Text> {
  var counts = Map<Text, Int>()
  for symbol in symbols {
    for feature in symbol.features {
      if feature.term is :variable(name) { counts.increment(name) }
    }
  }

  counts.filter((_, count) => count == 1).keys()
}

fn dead_ends(rules: [Rule], unmade: Set<Text>) -> List<Warning> {
  rules.filter(rule => parts_of(rule).any(part => unmade.has(part.category))).map(rule => {
    message = "an alternative of {rule.head.category} can never be finished"
    Warning { part: :rules, line: rule.line, message }
  })
}

// A rule leads to its parts even if it can never be finished, since that has its own warning.
fn unreached_categories(rules: [Rule]) -> List<Warning> {
  var unreached = rules.group_by(rule => copy rule.head.category)
  sentence = rules[0].head.category
  var stack: List<Text> = [sentence]
  while stack.pop() is some(category) {
    for rule in unreached.swap_remove(category) else [] {
      stack.append(parts_of(rule).map(part => copy part.category))
    }
  }

  unreached.map((category, its_rules) => {
    message = "no chain of rules leads from {sentence} to {category}"
    Warning { part: :rules, line: its_rules[0].line, message }
  })
}

// Leaves out quoted words, which have no features and no rules.
fn parts_of(rule: Rule) -> List<Symbol> {
  rule.body.filter_map(element => if element is :symbol(symbol) { some(symbol) } else { none })
}
