// Finds rules that can go round in a circle without using up a word, such as A -> B and B -> A.
// They would give a sentence endless readings.

import graph { Graph }
import ./grammar { Category, Rule, Symbol }

// Returns the rules of one such circle, if there is one. Two rules that fix different values can't
// follow each other, so N[bar=1] -> N[bar=0] isn't a circle. Variables are taken to allow anything.
pub fn find_cycle(categories: [Category], rules: [Rule]) -> List<Size>? {
  can_be_empty = empty_categories(categories, rules)
  successors = rules.map(rule => {
    var next = List<Int>()
    for part in parts_that_can_stand_alone(rule, can_be_empty) {
      for id in categories[part.category].rules {
        if could_agree(part, rules[id].head) { next.push(id) }
      }
    }

    next
  })

  _ = Graph.of_lists(successors).reverse_toposort() catch cycle {
    return cycle.nodes.map(id => Size(id))
  }

  none
}

// Says for each category whether it can be made of no words.
fn empty_categories(categories: [Category], rules: [Rule]) -> List<Bool> {
  var can_be_empty = List.filled(categories.size, false)
  while rules.first_where(rule => adds_empty_category(rule, can_be_empty)) is some(rule) {
    can_be_empty[rule.head.category] = true
  }

  can_be_empty
}

fn adds_empty_category(rule: Rule, can_be_empty: [Bool]) -> Bool {
  rule.origin is :line(_)
    and not can_be_empty[rule.head.category]
    and rule.body.all(part => can_be_empty[part.category])
}

// Returns the parts that can cover all of the rule's words, because the others can be empty.
fn parts_that_can_stand_alone(rule: Rule, can_be_empty: [Bool]) -> List<Symbol> {
  with_words = rule.body.filter(part => not can_be_empty[part.category])
  match with_words.size {
    0 => rule.body
    1 => with_words
    else => []
  }
}

fn could_agree(part: Symbol, head: Symbol) -> Bool {
  for slot, term in part.terms {
    if term is :value(wanted) and head.terms[slot] is :value(given) and wanted != given {
      return false
    }
  }

  true
}
