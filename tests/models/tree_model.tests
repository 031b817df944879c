// A slow and obvious parser, written from the spec. It builds every tree from smaller ones, and
// tries every value for every variable.

import ../helpers/worlds { Rule, Symbol, World }

// The outline says which rules were used where, and there's an entry for each word. For each set of
// features that the tree's head can have, `costs` has the fewest agreements that must break below
// it.
pub data Tree { outline: Text, entries: List<Text>, costs: List<(Map<Text, Text>, Int)> }

fn is_consistent(tree: Tree) -> Bool { tree.costs.any(((_, cost)) => cost == 0) }

pub data TooManyTrees {}

// It gives up if there are more than this many ways to fill a rule's parts with some run of words.
pub fn consistent_trees(world: World, words: [Text], most: Int) -> List<Tree> fails TooManyTrees {
  var search = Search { world, words, most }
  for start in reverse 0..=words.size {
    for end in start..=words.size {
      while search.find_more(start, end) {}
    }
  }

  search.trees("S", 0, words.size)
}

// The consistent trees that have been found so far, by their category, start and end.
type Search {
  world: World,
  words: List<Text>,
  most: Int,
  known: Map<(Text, Int, Int), List<Tree>> = Map(),
}

fn Search.trees(self, category: Str, start: Int, end: Int) -> List<Tree> {
  @known.get((Text(category), start, end)) else []
}

// Makes the trees of these words again from those that are known, and says whether there are more.
fn Search.find_more(edit self, start: Int, end: Int) -> Bool {
  var made = Map<Text, List<Tree>>()
  if end == start + 1 {
    for entry in @world.entries_of(@words[start]) {
      outline = "{entry.category}@{start}"
      costs = costs_of(worlds.as_rule(entry), [])
      tree = Tree { outline, entries: [worlds.written(entry)], costs }
      made.get_or_insert(entry.category, []).push(tree)
    }
  }

  for index, rule in @world.rules {
    for children in @rows(rule.body, start, end) {
      outline = "{index + 1}({children.map(child => child.outline).join(" ")})"
      entries = children.flat_map(child => child.entries)
      tree = Tree { outline, entries, costs: costs_of(rule, children) }
      if is_consistent(tree) { made.get_or_insert(rule.head.category, []).push(tree) }
    }
  }

  has_more = made.any((category, trees) => trees.size > @trees(category, start, end).size)
  for category, trees in made { @known[(copy category, start, end)] = trees }
  has_more
}

// Returns every way to cover the words with a tree for each of the parts.
fn Search.rows(self, parts: [Symbol], start: Int, end: Int) -> List<List<Tree>> {
  var found = List<List<Tree>>()
  if parts.is_empty() {
    if start == end { found.push([]) }
    return found
  }

  for middle in start..=end {
    rests = @rows(parts[1..], middle, end)
    if rests.is_empty() { continue }
    for first in @trees(parts[0].category, start, middle) {
      for rest in rests {
        if found.size == @most { fail TooManyTrees {} }
        found.push([first] + rest)
      }
    }
  }

  found
}

fn costs_of(rule: Rule, children: [Tree]) -> List<(Map<Text, Text>, Int)> {
  var costs = List<(Map<Text, Text>, Int)>()
  for x in worlds.values {
    for y in worlds.values {
      var cost = 0
      for at, child in children { cost += cost_as_part(child, filled(rule.body[at], x, y)) }
      costs.push((filled(rule.head, x, y), cost))
    }
  }

  costs
}

fn filled(symbol: Symbol, x: Str, y: Str) -> Map<Text, Text> {
  var features = copy symbol.features
  for _, edit term in features {
    if term == "?x" { term = x } else if term == "?y" { term = y }
  }

  features
}

fn cost_as_part(child: Tree, wanted: Map<Text, Text>) -> Int {
  costs = child.costs.map(((given, below)) => {
    below + wanted.count((name, value) => given.get(name) is some(other) and other != value)
  })

  costs.min() else panic("no values")
}
