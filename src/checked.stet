// Checks a tree against the rules themselves, so that a slip in the search ends in a panic and not
// in a wrong answer.

import ./forest { Use }
import ./grammar { Grammar, sentence_category }
import ./links { Groups, Values }

// A tree, with a value for each variable of each use of a rule, if anything gives it one.
pub type Consistent { pub readonly tree: List<Use>, pub readonly values: Values }

// Each word is given as its entries.
pub fn consistent(grammar: Grammar, words: [List<Size>], take tree: List<Use>) -> Consistent {
  if not is_sentence(grammar, words, tree) { panic("an accepted tree follows the rules") }

  all = links.all_links(grammar, tree)
  values = Groups(grammar, tree, all).values()
  if not links.broken_links(all, values).is_empty() { panic("an accepted tree is consistent") }
  Consistent { tree, values }
}

// Says whether this is a tree of these words, with the features ignored.
pub fn is_sentence(grammar: Grammar, words: [List<Size>], tree: [Use]) -> Bool {
  root = tree.first() else return false
  if category_of(grammar, root) != sentence_category or root.start != 0 or root.end != words.size {
    return false
  }

  for id in 0..tree.size {
    if not follows_rule(grammar, words, tree, id) { return false }
  }

  true
}

fn follows_rule(grammar: Grammar, words: [List<Size>], tree: [Use], id: Size) -> Bool {
  use = tree[id]
  rule = grammar.rules[use.rule]
  if use.children.size != rule.body.size { return false }
  if rule.origin is :entry {
    return use.end == use.start + 1
      and words.get(use.start) is some(entries)
      and entries.has(use.rule)
  }

  var place = use.start
  for position, child in use.children {
    if child <= id or child >= tree.size { return false }
    if tree[child].start != place
        or category_of(grammar, tree[child]) != rule.body[position].category {
      return false
    }

    place = tree[child].end
  }

  place == use.end
}

fn category_of(grammar: Grammar, use: Use) -> Size { grammar.rules[use.rule].head.category }
