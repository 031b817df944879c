// Checks a reading and its clashes against the rules as they were written, using only what a caller
// can see.

import agreement { Cause, Clash, Node, Reading, Side }
import ./worlds { Rule, World }

pub fn outline(reading: Reading, node: Node) -> Text {
  line = node.line else return "{node.category}@{node.start}"
  "{line}({node.children.map(child => outline(reading, reading.nodes[child])).join(" ")})"
}

// One end of an agreement is a variable in a node's rule, or a value that a word or a rule fixes.
type End = variable(Size, Text) | fixed(Size, Cause, Text, Text) | open

data Agreement { upper: End, lower: End, is_broken: Bool }

// Expects a real tree of these words, in which just the agreements that the clashes name are
// broken. A reading doesn't say which entry each word has, so this returns every choice of entries
// that bears it out.
pub fn expect_sound(
  world: World,
  words: [Text],
  reading: Reading,
  clashes: [Clash],
) -> List<List<Text>> {
  root = reading.root()
  expect reading.words == words
    and root.category == "S"
    and root.start == 0
    and root.end == words.size
  expect clashes.all(clash => clash.first.value != clash.second.value)

  // Each choice has a rule for every node.
  var choices: List<List<Rule>> = [[]]
  for node in reading.nodes {
    rules = rules_behind(world, reading, node)
    expect not rules.is_empty()
    choices = choices.flat_map(so_far => rules.map(rule => so_far + [rule]))
  }

  expect choices.map(rules => fault_in(reading, rules, clashes)).has(none)
  choices
    .filter(rules => fault_in(reading, rules, clashes) is none)
    .map(rules => entries_in(reading, rules))
}

fn entries_in(reading: Reading, rules: [Rule]) -> List<Text> {
  var entries = List.filled(reading.words.size, Text(""))
  for id, node in reading.nodes {
    if node.line is none { entries[node.start] = worlds.written(rules[id].head) }
  }

  entries
}

// Returns the node's rule, or those of its word's entries that could have made it.
fn rules_behind(world: World, reading: Reading, node: Node) -> List<Rule> {
  line = node.line else {
    expect node.end == node.start + 1 and node.children.is_empty()
    entries = world.entries_of(reading.words[node.start])
    return entries.map(entry => worlds.as_rule(entry)).filter(rule => has_head(node, rule))
  }

  rule = world.rules[line - 1]
  children = node.children.map(id => copy reading.nodes[id])
  expect has_head(node, rule)
  expect children.map(child => child.category) == rule.body.map(part => part.category)
  expect [node.start] + children.map(child => child.end)
    == children.map(child => child.start) + [node.end]
  [rule]
}

fn has_head(node: Node, rule: Rule) -> Bool {
  terms = ([rule.head] + rule.body).flat_map(symbol => symbol.features.values())
  node.category == rule.head.category
    and rule.head.features.all((name, term) => node.features.get(name) == value_of(node, term))
    and node.variables.all((name, _) => terms.has("?{name}"))
}

fn value_of(node: Node, term: Str) -> Text? {
  variable = term.strip_prefix("?") else return term
  copy node.variables.get(variable)
}

fn fault_in(reading: Reading, rules: [Rule], clashes: [Clash]) -> Text? {
  all = agreements(reading, rules)
  broken = all.filter(each => each.is_broken)
  if broken.size != clashes.size { return "{broken.size} agreements are broken in {reading}" }
  for clash in clashes {
    if not broken.any(each => explains(reading, all, clash, each)) {
      return "{clash} is wrong in {reading}"
    }
  }

  for each in broken {
    if not clashes.any(clash => explains(reading, all, clash, each)) {
      return "a clash is missing in {reading}"
    }
  }

  none
}

fn agreements(reading: Reading, rules: [Rule]) -> List<Agreement> {
  var found = List<Agreement>()
  for id, node in reading.nodes {
    line = node.line else continue
    for at, child in node.children {
      for name, term in rules[id].body[at].features {
        found.push(Agreement {
          upper: end_of(id, :rule(line), name, term),
          lower: lower_end(reading, rules, child, name),
          is_broken: reading.nodes[child].features.get(name) != value_of(node, term),
        })
      }
    }
  }

  found
}

fn end_of(id: Size, cause: Cause, name: Str, term: Str) -> End {
  if term.starts_with("?") { :variable(id, term) } else { :fixed(id, cause, name, term) }
}

fn lower_end(reading: Reading, rules: [Rule], id: Size, name: Str) -> End {
  term = rules[id].head.features.get(name) else return :open
  end_of(id, if reading.nodes[id].line is some(line) { :phrase(line) } else { :word }, name, term)
}

// Says whether the clash has a side at each end of the broken agreement.
fn explains(reading: Reading, all: [Agreement], clash: Clash, broken: Agreement) -> Bool {
  above = reachable(all, broken.upper)
  below = reachable(all, broken.lower)
  (names_one(reading, clash.first, above) and names_one(reading, clash.second, below))
    or (names_one(reading, clash.first, below) and names_one(reading, clash.second, above))
}

// Follows the agreements that hold, through variables.
fn reachable(all: [Agreement], start: End) -> Set<End> {
  var seen = Set.of([start])
  for _ in all {
    for each in all {
      if each.is_broken { continue }
      if each.upper is :variable(_, _) and seen.has(each.upper) { seen.add(each.lower) }
      if each.lower is :variable(_, _) and seen.has(each.lower) { seen.add(each.upper) }
    }
  }

  seen
}

fn names_one(reading: Reading, side: Side, ends: Set<End>) -> Bool {
  ends.any(end => {
    :fixed(id, cause, feature, value) = end else return false
    node = reading.nodes[id]
    text = reading.text_of(node)
    side == Side {
      cause,
      text,
      start: node.start,
      end: node.end,
      category: node.category,
      feature,
      value,
    }
  })
}
