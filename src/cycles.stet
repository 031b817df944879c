// Finds rules that can go round in a circle without using up a word, such as A -> B and B -> A.
// They would give a sentence endless readings.

import graph { Graph }
import ./grammar { Category, Rule, Symbol }

// Returns the rules of one such circle, if there is one. Two rules that fix different values can't
// follow each other, so N[bar=1] -> N[bar=0] isn't a circle. Variables are taken to allow anything.
pub fn find_cycle(categories: [Category], rules: [Rule]) -> List<Size>? {
  empty_heads = heads_of_empty_phrases(categories, rules)
  successors = rules.map(rule => {
    var next = List<Int>()
    for part in parts_that_can_stand_alone(rule, empty_heads) {
      for id in categories[part.category].rules {
        if could_agree(part, rules[id].head) { next.push(id) }
      }
    }

    next
  })

  _ = Graph.of_lists(successors).reverse_toposort() catch cycle {
    return cycle.nodes.map(id => Size(id))
  }

  none
}

// Returns, for each category, the heads of its rules that can be made of no words.
fn heads_of_empty_phrases(categories: [Category], rules: [Rule]) -> List<List<Symbol>> {
  var empty_heads = List.filled(categories.size, List<Symbol>())
  while rules.first_where(rule => adds_empty_head(rule, empty_heads)) is some(rule) {
    empty_heads[rule.head.category].push(rule.head)
  }

  empty_heads
}

fn adds_empty_head(rule: Rule, empty_heads: [List<Symbol>]) -> Bool {
  rule.origin is :line(_)
    and not empty_heads[rule.head.category].has(rule.head)
    and rule.body.all(part => can_be_empty(part, empty_heads))
}

fn can_be_empty(part: Symbol, empty_heads: [List<Symbol>]) -> Bool {
  empty_heads[part.category].any(head => could_agree(part, head))
}

// Returns the parts that can cover all of the rule's words, because the others can be empty.
fn parts_that_can_stand_alone(rule: Rule, empty_heads: [List<Symbol>]) -> List<Symbol> {
  with_words = rule.body.filter(part => not can_be_empty(part, empty_heads))
  match with_words.size {
    0 => rule.body
    1 => with_words
    else => []
  }
}

fn could_agree(part: Symbol, head: Symbol) -> Bool {
  for slot, term in part.terms {
    if term is :value(wanted) and head.terms[slot] is :value(given) and wanted != given {
      return false
    }
  }

  true
}
