// Checks a reading and its clashes against the rules as they were written, using only what a caller
// can see.

import agreement { Cause, Clash, Node, Reading, Side }
import ./worlds { World }

pub fn outline(reading: Reading, node: Node) -> Text {
  line = node.line else return "{node.category}@{node.start}"
  "{line}({node.children.map(child => outline(reading, reading.nodes[child])).join(" ")})"
}

// One end of an agreement is a variable in a node's rule, or a value that a word or a rule fixes.
type End = variable(Size, Text) | fixed(Size, Cause, Text, Text) | open

data Agreement { upper: End, lower: End, is_broken: Bool }

// Expects a real tree of these words, in which just the agreements that the clashes name are
// broken.
pub fn expect_sound(world: World, words: [Text], reading: Reading, clashes: [Clash]) {
  root = reading.root()
  expect reading.words == words
    and root.category == "S"
    and root.start == 0
    and root.end == words.size
  for node in reading.nodes { expect_made_by_grammar(world, reading, node) }

  all = agreements(world, reading)
  broken = all.filter(each => each.is_broken)
  expect broken.size == clashes.size
  expect clashes.all(clash => clash.first.value != clash.second.value)
  expect clashes.all(clash => broken.any(each => explains(reading, all, clash, each)))
  expect broken.all(each => clashes.any(clash => explains(reading, all, clash, each)))
}

fn expect_made_by_grammar(world: World, reading: Reading, node: Node) {
  line = node.line else {
    expect node.end == node.start + 1 and node.children.is_empty()
    expect world.entries_of(reading.words[node.start]).any(entry => {
      entry.category == node.category
        and entry.features.all((name, value) => node.features.get(name) == value)
    })

    return
  }

  rule = world.rules[line - 1]
  children = node.children.map(id => copy reading.nodes[id])
  expect node.category == rule.head.category
  expect children.map(child => child.category) == rule.body.map(part => part.category)
  expect [node.start] + children.map(child => child.end)
    == children.map(child => child.start) + [node.end]
  expect rule.head.features.all((name, term) => node.features.get(name) == value_of(node, term))
}

fn value_of(node: Node, term: Str) -> Text? {
  variable = term.strip_prefix("?") else return term
  copy node.variables.get(variable)
}

fn agreements(world: World, reading: Reading) -> List<Agreement> {
  var found = List<Agreement>()
  for id, node in reading.nodes {
    line = node.line else continue
    for at, child in node.children {
      for name, term in world.rules[line - 1].body[at].features {
        found.push(Agreement {
          upper: end_of(id, :rule(line), name, term),
          lower: lower_end(world, reading, child, name),
          is_broken: reading.nodes[child].features.get(name) != value_of(node, term),
        })
      }
    }
  }

  found
}

fn end_of(id: Size, cause: Cause, name: Str, term: Str) -> End {
  if term.starts_with("?") { :variable(id, term) } else { :fixed(id, cause, name, term) }
}

fn lower_end(world: World, reading: Reading, id: Size, name: Str) -> End {
  node = reading.nodes[id]
  if node.line is some(line) {
    term = world.rules[line - 1].head.features.get(name) else return :open
    return end_of(id, :phrase(line), name, term)
  }

  value = node.features.get(name) else return :open
  is_listed = world.entries_of(reading.words[node.start])
    .any(entry => entry.category == node.category and entry.features.get(name) == value)

  if is_listed { :fixed(id, :word, name, value) } else { :open }
}

// Says whether the clash has a side at each end of the broken agreement.
fn explains(reading: Reading, all: [Agreement], clash: Clash, broken: Agreement) -> Bool {
  above = reachable(all, broken.upper)
  below = reachable(all, broken.lower)
  (names_one(reading, clash.first, above) and names_one(reading, clash.second, below))
    or (names_one(reading, clash.first, below) and names_one(reading, clash.second, above))
}

// Follows the agreements that hold, through variables.
fn reachable(all: [Agreement], start: End) -> Set<End> {
  var seen = Set.of([start])
  for _ in all {
    for each in all {
      if each.is_broken { continue }
      if each.upper is :variable(_, _) and seen.has(each.upper) { seen.add(each.lower) }
      if each.lower is :variable(_, _) and seen.has(each.lower) { seen.add(each.upper) }
    }
  }

  seen
}

fn names_one(reading: Reading, side: Side, ends: Set<End>) -> Bool {
  ends.any(end => {
    :fixed(id, cause, feature, value) = end else return false
    node = reading.nodes[id]
    text = reading.text_of(node)
    side == Side {
      cause,
      text,
      start: node.start,
      end: node.end,
      category: node.category,
      feature,
      value,
    }
  })
}
