// The agreements in one tree. Each feature of each child is a link between two terms: the one in
// the head of the child's own rule, and the one that the parent's rule has for that part.

import graph { UnionFind }
import ./forest { Use }
import ./grammar { Grammar, Term }

// A term of the rule at one node of the tree.
pub data End { node: Size, term: Term }

// The lower end is in the child, and the slot is the feature's position in the child's category.
pub data Link { upper: End, lower: End, slot: Size }

// For each node, the value of each of its rule's variables, if it has one.
pub type Values = List<List<Size?>>

pub fn value_at(values: Values, end: End) -> Size? {
  match end.term {
    :value(value) => value
    :variable(variable) => values[end.node][variable]
  }
}

pub fn all_links(grammar: Grammar, tree: [Use]) -> List<Link> {
  var links = List<Link>()
  for parent, use in tree {
    for position, child in use.children {
      given = grammar.rules[tree[child].rule].head.terms
      for slot, wanted in grammar.rules[use.rule].body[position].terms {
        upper = End { node: parent, term: wanted }
        links.push(Link { upper, lower: End { node: child, term: given[slot] }, slot })
      }
    }
  }

  links
}

// Returns the links whose two ends differ.
pub fn broken_links(links: [Link], values: Values) -> List<Link> {
  links.filter(link => value_at(values, link.upper) != value_at(values, link.lower))
}

pub fn holding_links(links: [Link], values: Values) -> List<Link> {
  links.filter(link => value_at(values, link.upper) == value_at(values, link.lower))
}

// A link's end that has a value of its own, from a word's entry or from a rule.
pub data Source { link: Link, is_upper: Bool, value: Size }

pub fn Source.end(self) -> End {
  if @is_upper { @link.upper } else { @link.lower }
}

// The variables of a tree, grouped by the links that hold. Each group shares one value, which comes
// from its sources.
pub type Groups {
  // By node and variable.
  group_of: List<List<Size>>,
  sources: Map<Size, List<Source>>,
}

pub fn Groups.new(grammar: Grammar, tree: [Use], holding: [Link]) -> Groups {
  var ids = List<List<Size>>(), count = 0
  for use in tree {
    variables = grammar.rules[use.rule].variables.size
    ids.push(List.filled_by(variables, variable => Size(count + variable)))
    count += variables
  }

  var joined = UnionFind.new()
  for link in holding {
    if link.upper.term is :variable(upper) and link.lower.term is :variable(lower) {
      _ = joined.union(ids[link.upper.node][upper], ids[link.lower.node][lower])
    }
  }

  labels = joined.labels(count)
  var groups = Groups { group_of: ids.map(row => row.map(id => labels[id])), sources: Map() }
  for link in holding {
    if link.upper.term is :value(value) {
      groups.add_source(link.lower, Source { link, is_upper: true, value })
    }

    if link.lower.term is :value(value) {
      groups.add_source(link.upper, Source { link, is_upper: false, value })
    }
  }

  groups
}

fn Groups.add_source(edit self, end: End, source: Source) {
  :variable(variable) = end.term else return
  @sources.get_or_insert(@group_of[end.node][variable], []).push(source)
}

// Returns everything that gives one end of a link its value.
pub fn Groups.sources_of(self, link: Link, is_upper: Bool) -> List<Source> {
  end = if is_upper { link.upper } else { link.lower }
  match end.term {
    :value(value) => [Source { link, is_upper, value }]
    :variable(variable) => @sources.get(@group_of[end.node][variable]) else []
  }
}

// A variable that no word or rule gives a value has none.
pub fn Groups.values(self) -> Values { @group_of.map(row => row.map(group => @value_of(group))) }

fn Groups.value_of(self, group: Size) -> Size? {
  sources = try @sources.get(group)
  sources[0].value
}
