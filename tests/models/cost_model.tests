// Works out the fewest agreements that a sentence has to break, without listing its trees, so it
// never has to give up. It tries every rule on every run of words until nothing gets cheaper.

import ../helpers/worlds { Rule, Symbol, World }

// A phrase's category, and its value for each feature, which is none if it leaves that out.
pub data Phrase { category: Text, values: List<Text?> }

// For each start, the fewest agreements that break inside each phrase, by the phrase and its end.
type Costs = List<Map<(Phrase, Int), Int>>

// Returns none if the words aren't a sentence even with the features ignored.
pub fn fewest_broken(world: World, words: [Text], features: [Text] = worlds.features) -> Int? {
  var costs = Costs.filled(words.size + 1, Map())
  rules = world.rules.flat_map(rule => instances(rule, features))
  for start in reverse 0..=words.size {
    if words.get(start) is some(word) {
      for entry in world.entries_of(word)
          .flat_map(entry => instances(worlds.as_rule(entry), features)) {
        costs[start][(entry.head, start + 1)] = 0
      }
    }

    while improve(edit costs, rules, start) {}
  }

  costs[0]
    .filter_map(((phrase, end), cost) => {
      if phrase.category == "S" and end == words.size { some(cost) } else { none }
    })
    .min()
}

// A rule with a value in place of each variable.
pub data Instance { head: Phrase, body: List<Phrase> }

pub fn instances(rule: Rule, features: [Text] = worlds.features) -> List<Instance> {
  terms = ([rule.head] + rule.body).flat_map(symbol => symbol.features.values())
  var choices: List<Map<Text, Text>> = [Map()]
  for variable in Set.of(terms.filter(term => term.starts_with("?"))) {
    choices = choices.flat_map(so_far => worlds.values.map(value => {
      var next = copy so_far
      next[variable] = value
      next
    }))
  }

  choices.map(chosen => Instance {
    head: filled(rule.head, features, chosen),
    body: rule.body.map(part => filled(part, features, chosen)),
  })
}

fn filled(symbol: Symbol, features: [Text], chosen: Map<Text, Text>) -> Phrase {
  values =
    features.map(name => symbol.features.get(name).map(term => copy chosen.get(term) else term))
  Phrase { category: symbol.category, values }
}

// Returns whether any phrase that starts here is new or cheaper.
fn improve(edit costs: Costs, rules: [Instance], start: Int) -> Bool {
  var improved = false
  for rule in rules {
    var by_end = Map.of_pairs([(start, 0)])
    for part in rule.body { by_end = extended(costs, by_end, part) }
    for end, cost in by_end {
      if keep_least(edit costs[start], (rule.head, end), cost) { improved = true }
    }
  }

  improved
}

// Given what a rule's earlier parts cost for each place where they can end, adds one more part.
fn extended(costs: Costs, by_end: Map<Int, Int>, part: Phrase) -> Map<Int, Int> {
  var next = Map<Int, Int>()
  for start, so_far in by_end {
    for (phrase, end), inside in costs[start] {
      if phrase.category == part.category {
        _ = keep_least(edit next, end, so_far + inside + differences(part, phrase))
      }
    }
  }

  next
}

pub fn differences(part: Phrase, phrase: Phrase) -> Int {
  var count = 0
  for slot, value in part.values {
    if value is some(wanted) and phrase.values[slot] is some(given) and wanted != given {
      count += 1
    }
  }

  count
}

fn keep_least<K: Key + Copy>(edit least: Map<K, Int>, key: K, cost: Int) -> Bool {
  from key

  if least.get(key) is some(known) and known <= cost { return false }
  least[key] = cost
  true
}
