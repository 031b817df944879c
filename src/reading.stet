// A parse tree as a caller sees it, with names in place of numbers.

import ./forest { Use }
import ./grammar { Grammar }
import ./links { End, Values }

// The tree is a flat list, so that no sentence is too deep for it. The root is the first node, and
// each node comes before its children.
pub data Reading { words: List<Text>, nodes: List<Node> }

// A word or a phrase, which covers the words from start up to end.
pub data Node {
  category: Text,
  start: Size,
  end: Size,

  // The line of the rule that made it, or none if it's a word.
  line: Int?,

  // Its features and its rule's variables, apart from those that nothing gives a value.
  features: Map<Text, Text>,
  variables: Map<Text, Text>,

  // Positions in the reading's nodes.
  children: List<Size>,
}

pub fn Reading.root(self) -> read Node { @nodes[0] }

// Returns a node's words, with spaces between them.
pub fn Reading.text_of(self, node: Node) -> Text { @words[node.start..node.end].join(" ") }

// Prints as (S (NP[num=pl] (N[num=pl] dogs)) (V[num=pl] bark)).
Reading is Shown {
  fn text(self) -> Text {
    var out = "", stack: List<Size?> = [0]  // None stands for a closing bracket.
    while stack.pop() is some(next) {
      id = next else {
        out.add(")")
        continue
      }

      node = @nodes[id]
      if id > 0 { out.add(" ") }
      if node.category.starts_with("\"") {
        out.add(@text_of(node))
      } else if node.line is none {
        out.add("({label(node)} {@text_of(node)})")
      } else {
        out.add("({label(node)}")
        stack.push(none)
        for child in node.children.reversed() { stack.push(child) }
      }
    }

    out
  }
}

fn label(node: Node) -> Text {
  if node.features.is_empty() { return node.category }
  "{node.category}[{node.features.map((name, value) => "{name}={value}").join(", ")}]"
}

pub fn with_values(grammar: Grammar, words: [Text], tree: [Use], values: Values) -> Reading {
  Reading { words, nodes: List.filled_by(tree.size, id => node_at(grammar, tree, values, id)) }
}

fn node_at(grammar: Grammar, tree: [Use], values: Values, id: Size) -> Node {
  use = tree[id]
  rule = grammar.rules[use.rule]
  category = grammar.categories[rule.head.category]

  var features = Map<Text, Text>(), variables = Map<Text, Text>()
  for slot, term in rule.head.terms {
    value = links.value_at(values, End { node: id, term }) else continue
    features[category.features.key_at(slot)] = grammar.values.key_at(value)
  }

  for variable, written in rule.variables {
    if written is some(name) and values[id][variable] is some(value) {
      variables[name] = grammar.values.key_at(value)
    }
  }

  line = if rule.origin is :line(number) { some(number) } else { none }
  Node {
    category: category.name,
    start: use.start,
    end: use.end,
    line,
    features,
    variables,
    children: use.children,
  }
}
