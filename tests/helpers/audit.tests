// Checks a reading and its clashes against the rules as they were written, using only what a caller
// can see.

import agreement { Cause, Clash, Node, Reading, Side }
import ./worlds { Rule, World }

pub fn outline(reading: Reading, node: Node) -> Text {
  line = node.line else return "{node.category}@{node.start}"
  "{line}({node.children.map(child => outline(reading, reading.nodes[child])).join(" ")})"
}

// One end of an agreement is a variable in a node's rule, a feature that the rule's head leaves
// out, or a value that a word or a rule fixes.
type End = variable(Size, Text) | left_out(Size, Text) | fixed(Size, Cause, Text, Text)

data Agreement { upper: End, lower: End, is_broken: Bool }

// Expects a real tree of these words, in which just the agreements that the clashes name are
// broken. A reading doesn't say which entry each word has, so this returns every choice of entries
// that bears it out.
pub fn expect_sound(
  world: World,
  words: [Text],
  reading: Reading,
  clashes: [Clash],
) -> List<List<Text>> {
  root = reading.root()
  expect reading.words == words
    and root.category == "S"
    and root.start == 0
    and root.end == words.size
  expect clashes.all(clash => clash.first.value != clash.second.value and is_in_order(clash))
  expect clashes.map(clash => (clash.first.start, clash.second.start)).is_sorted()

  // Each choice has a rule for every node.
  var choices: List<List<Rule>> = [[]]
  for node in reading.nodes {
    rules = rules_behind(world, reading, node)
    expect not rules.is_empty()
    choices = choices.flat_map(so_far => rules.map(rule => so_far + [rule]))
  }

  faults = choices.map(rules => fault_in(reading, rules, clashes))
  expect faults.has(none)
  sound = List.filled_by(choices.size, at => at).filter(at => faults[at] is none)
  sound.map(at => entries_in(reading, choices[at]))
}

// The earlier side is first, unless just one of them is what a rule needs, which is last.
fn is_in_order(clash: Clash) -> Bool {
  is_first_a_rule = clash.first.cause is :rule(_)
  is_second_a_rule = clash.second.cause is :rule(_)
  if is_first_a_rule == is_second_a_rule {
    clash.first.start <= clash.second.start
  } else {
    is_second_a_rule
  }
}

fn entries_in(reading: Reading, rules: [Rule]) -> List<Text> {
  var entries = List.filled(reading.words.size, Text(""))
  for id, node in reading.nodes {
    if node.line is none { entries[node.start] = worlds.written(rules[id].head) }
  }

  entries
}

// Returns the node's rule, or those of its word's entries that could have made it.
fn rules_behind(world: World, reading: Reading, node: Node) -> List<Rule> {
  line = node.line else {
    expect node.end == node.start + 1 and node.children.is_empty()
    entries = world.entries_of(reading.words[node.start])
    return entries.map(entry => worlds.as_rule(entry)).filter(rule => has_head(node, rule))
  }

  rule = world.rules[line - 1]
  children = node.children.map(id => copy reading.nodes[id])
  expect has_head(node, rule)
  expect children.map(child => child.category) == rule.body.map(part => part.category)
  expect [node.start] + children.map(child => child.end)
    == children.map(child => child.start) + [node.end]
  [rule]
}

fn has_head(node: Node, rule: Rule) -> Bool {
  terms = ([rule.head] + rule.body).flat_map(symbol => symbol.features.values())
  node.category == rule.head.category
    and rule.head.features.all((name, term) => node.features.get(name) == value_of(node, term))
    and node.variables.all((name, _) => terms.has("?{name}"))
}

fn value_of(node: Node, term: Str) -> Text? {
  variable = term.strip_prefix("?") else return term
  copy node.variables.get(variable)
}

fn fault_in(reading: Reading, rules: [Rule], clashes: [Clash]) -> Text? {
  all = agreements(reading, rules)
  broken = all.filter(each => each.is_broken)
  if broken.size != clashes.size { return "{broken.size} agreements are broken in {reading}" }
  if not pair_off(broken.map(each => best_pairs(reading, all, each)), clashes) {
    return "the clashes in {reading} aren't {clashes}"
  }

  // A node shows a value just where a word or a rule gives it one.
  for id, node in reading.nodes {
    for name in worlds.features {
      given = values_given(reading, all, lower_end(reading, rules, id, name))
      if given != shown(node.features, name) { return "node {id}'s {name} is wrong in {reading}" }
    }

    for variable in worlds.variables {
      given = values_given(reading, all, :variable(id, variable))
      if given != shown(node.variables, variable.trim_prefix("?")) {
        return "node {id}'s {variable} is wrong in {reading}"
      }
    }
  }

  none
}

fn shown(values: Map<Text, Text>, name: Str) -> Set<Text> {
  if values.get(name) is some(value) { Set.of([value]) } else { Set() }
}

fn values_given(reading: Reading, all: [Agreement], end: End) -> Set<Text> {
  Set.of(sources(reading, all, end).map(side => copy side.value))
}

fn agreements(reading: Reading, rules: [Rule]) -> List<Agreement> {
  var found = List<Agreement>()
  for id, node in reading.nodes {
    line = node.line else continue
    for at, child in node.children {
      for name, term in rules[id].body[at].features {
        found.push(Agreement {
          upper: end_of(id, :rule(line), name, term),
          lower: lower_end(reading, rules, child, name),
          is_broken: reading.nodes[child].features.get(name) != value_of(node, term),
        })
      }
    }
  }

  found
}

fn end_of(id: Size, cause: Cause, name: Str, term: Str) -> End {
  if term.starts_with("?") { :variable(id, term) } else { :fixed(id, cause, name, term) }
}

fn lower_end(reading: Reading, rules: [Rule], id: Size, name: Str) -> End {
  term = rules[id].head.features.get(name) else return :left_out(id, name)
  end_of(id, if reading.nodes[id].line is some(line) { :phrase(line) } else { :word }, name, term)
}

// Says whether each broken agreement can be given a clash of its own, from among its best pairs.
fn pair_off(best: [List<(Side, Side)>], clashes: [Clash]) -> Bool {
  clash = clashes.first() else return true
  for at, pairs in best {
    fits = pairs.has((clash.first, clash.second)) or pairs.has((clash.second, clash.first))
    if fits and pair_off(best[..at] + best[at + 1..], clashes[1..]) { return true }
  }

  false
}

// Returns the pairs that may be named for a broken agreement: a source from each of its ends, of
// the clearest kind that the end has, and no farther apart than any other such pair.
fn best_pairs(reading: Reading, all: [Agreement], broken: Agreement) -> List<(Side, Side)> {
  above = clearest(sources(reading, all, broken.upper))
  below = clearest(sources(reading, all, broken.lower))
  pairs = above.flat_map(upper => below.map(lower => (copy upper, copy lower)))
  pairs.filter(pair => pairs.all(other => distance(pair) <= distance(other)))
}

fn clearest(sides: [Side]) -> List<Side> {
  words = sides.filter(side => side.cause is :word)
  phrases = sides.filter(side => side.cause is :phrase(_))
  if not words.is_empty() { words } else if not phrases.is_empty() { phrases } else { sides }
}

// Counts the words between two sides. It's -1 if they share a word.
fn distance(pair: (Side, Side)) -> Int {
  (a, b) = pair
  if a.end <= b.start { return b.start - a.end }
  if b.end <= a.start { return a.start - b.end }
  if a.start == a.end or b.start == b.end { 0 } else { -1 }
}

// Returns the words and rules that give an end its value.
fn sources(reading: Reading, all: [Agreement], start: End) -> List<Side> {
  reachable(all, start).filter_map(end => {
    :fixed(id, cause, feature, value) = end else return none
    node = reading.nodes[id]
    text = reading.text_of(node)
    Side { cause, text, start: node.start, end: node.end, category: node.category, feature, value }
  })
}

// Follows the agreements that hold, as far as the ends that have values of their own.
fn reachable(all: [Agreement], start: End) -> Set<End> {
  var seen = Set.of([start])
  loop {
    known = seen.size
    for each in all {
      if each.is_broken { continue }
      if each.upper is not :fixed(_, _, _, _) and seen.has(each.upper) { seen.add(each.lower) }
      if each.lower is not :fixed(_, _, _, _) and seen.has(each.lower) { seen.add(each.upper) }
    }

    if seen.size == known { return seen }
  }
}
