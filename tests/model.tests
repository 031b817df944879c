// A slow and obvious parser, written from the spec. It lists every tree with the features ignored,
// and tries every value for every variable.

import ./worlds { Rule, Symbol, World }

// The outline says which rules were used where, and there's an entry for each word. For each set of
// features that the tree's head can have, `costs` has the fewest agreements that must break below
// it.
pub data Tree { outline: Text, entries: List<Text>, costs: List<(Map<Text, Text>, Int)> }

pub fn fewest_broken(tree: Tree) -> Int {
  tree.costs.map(((_, cost)) => cost).min() else panic("no values")
}

pub data TooManyTrees {}

// It gives up once it has made this many trees and parts of trees.
pub fn all_trees(world: World, words: [Text], effort: Int) -> List<Tree> fails TooManyTrees {
  var search = Search { world, words, effort }
  search.trees("S", 0, words.size)
}

// The path has the rule, start and end of each phrase that's being searched for.
type Search {
  world: World,
  words: List<Text>,
  effort: Int,
  path: List<(Int, Int, Int)> = [],
  known: Map<(Text, Int, Int, List<Int>), List<Tree>> = Map(),
}

fn Search.spend(edit self) {
  @effort -= 1
  if @effort < 0 { fail TooManyTrees {} }
}

fn Search.trees(edit self, category: Str, start: Int, end: Int) -> List<Tree> {
  in_use = @path.filter(step => step.1 == start and step.2 == end).map(step => step.0).sorted()
  key = (Text(category), start, end, in_use)
  if not @known.has(key) { @known[key] = @list_trees(category, start, end) }
  @known[key]
}

fn Search.list_trees(edit self, category: Str, start: Int, end: Int) -> List<Tree> {
  var found = List<Tree>()
  if end == start + 1 {
    for entry in @world.entries_of(@words[start]) {
      if entry.category != category { continue }
      costs = costs_of(worlds.as_rule(entry), [])
      found.push(Tree { outline: "{category}@{start}", entries: [worlds.written(entry)], costs })
    }
  }

  for index, rule in copy @world.rules {
    // A rule isn't used inside itself for the same words, or this would never end.
    if rule.head.category != category or @path.has((index, start, end)) { continue }
    @path.push((index, start, end))
    for children in @rows(rule.body, start, end) {
      outline = "{index + 1}({children.map(child => child.outline).join(" ")})"
      entries = children.flat_map(child => child.entries)
      found.push(Tree { outline, entries, costs: costs_of(rule, children) })
    }

    _ = @path.pop()
  }

  found
}

// Returns every way to cover the words with a tree for each of the parts.
fn Search.rows(edit self, parts: [Symbol], start: Int, end: Int) -> List<List<Tree>> {
  var found = List<List<Tree>>()
  if parts.is_empty() {
    if start == end { found.push([]) }
    return found
  }

  for middle in start..=end {
    rests = @rows(parts[1..], middle, end)
    if rests.is_empty() { continue }
    for first in @trees(parts[0].category, start, middle) {
      for rest in rests {
        @spend()
        found.push([first] + rest)
      }
    }
  }

  found
}

fn costs_of(rule: Rule, children: [Tree]) -> List<(Map<Text, Text>, Int)> {
  var costs = List<(Map<Text, Text>, Int)>()
  for x in worlds.values {
    for y in worlds.values {
      var cost = 0
      for at, child in children { cost += cost_as_part(child, filled(rule.body[at], x, y)) }
      costs.push((filled(rule.head, x, y), cost))
    }
  }

  costs
}

fn filled(symbol: Symbol, x: Str, y: Str) -> Map<Text, Text> {
  var features = copy symbol.features
  for _, edit term in features {
    if term == "?x" { term = x } else if term == "?y" { term = y }
  }

  features
}

fn cost_as_part(child: Tree, wanted: Map<Text, Text>) -> Int {
  costs = child.costs.map(((given, below)) => {
    below + wanted.count((name, value) => given.get(name) is some(other) and other != value)
  })

  costs.min() else panic("no values")
}
