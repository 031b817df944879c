// Finds circles by giving each variable every value in turn, and looking for a rule that can be
// used inside itself for the same words.

import ../helpers/worlds { Rule }
import ./cost_model { Instance, Phrase }

pub fn lines_in_circles(rules: [Rule]) -> List<Int> {
  all = rules.flat_map(rule => cost_model.instances(rule))
  empty = empty_phrases(all)
  List.filled_by(rules.size, at => at + 1).filter(line => {
    cost_model.instances(rules[line - 1]).any(rule => used_inside(all, empty, rule).has(rule))
  })
}

fn fits(part: Phrase, phrase: Phrase) -> Bool {
  part.category == phrase.category and cost_model.differences(part, phrase) == 0
}

fn are_all_empty(parts: [Phrase], empty: Set<Phrase>) -> Bool {
  parts.all(part => empty.any(phrase => fits(part, phrase)))
}

fn empty_phrases(all: [Instance]) -> Set<Phrase> {
  var empty = Set<Phrase>()
  while all.first_where(rule => not empty.has(rule.head) and are_all_empty(rule.body, empty))
      is some(rule) {
    empty.add(rule.head)
  }

  empty
}

// Returns the rules that can be used at any depth inside this one, for all of its words.
fn used_inside(all: [Instance], empty: Set<Phrase>, outermost: Instance) -> Set<Instance> {
  var found = Set<Instance>(), stack: List<Instance> = [outermost]
  while stack.pop() is some(outer) {
    for at, part in outer.body {
      if not are_all_empty(outer.body[..at] + outer.body[at + 1..], empty) { continue }
      for inner in all {
        if fits(part, inner.head) and found.add(inner) { stack.push(inner) }
      }
    }
  }

  found
}
