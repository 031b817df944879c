// Reads a grammar a line at a time, and asks of each thing on it whether it's one of the five kinds
// of slip.

import agreement { Part }
import ../helpers/worlds { Rule, Symbol, World }

pub type Kind = never_given | never_asked | lone_variable | dead_end | unreached

// The names are those that its message has to have.
pub data Slip { part: Part, line: Int, kind: Kind, names: List<Text> }

pub fn slips_in(world: World) -> List<Slip> {
  var lines = List<(Part, Int, List<Rule>)>()
  for at, rule in world.rules { lines.push((:rules, at + 1, [rule])) }
  for at, entries in world.entries.values() {
    lines.push((:word_list, at + 1, entries.map(entry => worlds.as_rule(entry))))
  }

  var found = List<Slip>()
  for (part, line, rules) in lines {
    for kind in Kind.all {
      for names in rules.flat_map(rule => at_fault(world, part, rule, kind)) {
        is_repeat = found.any(slip => slip.kind == kind and slip.names == names)
        if is_repeat and kind is :never_given | :never_asked | :unreached { continue }
        found.push_unique(Slip { part, line, kind, names })
      }
    }
  }

  found
}

// Returns the names for each slip of this kind in one rule or entry.
fn at_fault(world: World, part: Part, rule: Rule, kind: Kind) -> List<List<Text>> {
  head = rule.head.category
  parts = world.rules.flat_map(each => copy each.body)
  match kind {
    :never_given => {
      makers = world.rules.map(each => copy each.head) + world.entries.values().join([])
      rule.body.flat_map(symbol => features_missing_from(makers, symbol))
    }
    :never_asked => {
      if head == "S" or not parts.any(symbol => symbol.category == head) { return [] }
      features_missing_from(parts, rule.head)
    }
    :lone_variable => {
      if part is :rules and rule.body.is_empty() { return [] }
      terms = ([rule.head] + rule.body).flat_map(symbol => symbol.features.values())
      terms
        .filter(term => term.starts_with("?") and terms.count(other => other == term) == 1)
        .map(term => [copy term, copy head].list())
    }
    :dead_end => if can_finish(world, rule, []) { [] } else { [[head]] }
    :unreached => if part is :word_list or leads_to(world, head, []) { [] } else { [[head]] }
  }
}

fn features_missing_from(others: [Symbol], symbol: Symbol) -> List<List<Text>> {
  symbol.features.keys()
    .filter(
      name => not others.any(each => each.category == symbol.category and each.features.has(name))
    )
    .map(name => [copy symbol.category, copy name].list())
}

// A smallest tree never has a category inside itself, so those above needn't be tried again.
fn can_finish(world: World, rule: Rule, above: [Text]) -> Bool {
  for symbol in rule.body {
    category = symbol.category
    if world.words().any(word => world.entries_of(word).any(entry => entry.category == category)) {
      continue
    }

    if above.has(category) { return false }
    ways = world.rules.filter(way => way.head.category == category)
    if not ways.any(way => can_finish(world, way, above + [category])) { return false }
  }

  true
}

// Works back from the category towards the sentence's.
fn leads_to(world: World, category: Text, below: [Text]) -> Bool {
  if category == "S" { return true }
  if below.has(category) { return false }
  world.rules.any(rule => {
    rule.body.any(symbol => symbol.category == category)
      and leads_to(world, rule.head.category, below + [category])
  })
}
