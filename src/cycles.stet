// Finds rules that can go round in a circle without using up a word, such as A -> B and B -> A.
// They would give a sentence endless readings.

import graph { Graph }
import ./bindings { Bindings }
import ./chart { NoContext }
import ./grammar { Rule }

// For each category, the features that its phrases of no words can have.
type EmptyPhrases = List<Set<Bindings>>

// A phrase that this rule can make, with these features.
data Phrase { rule: Size, features: Bindings }

// Returns the rules of one such circle, from the outside in, if there is one. The rules are applied
// as the parser applies them, so N[bar=1] -> N[bar=0] isn't a circle.
pub fn find_cycle(category_count: Size, rules: [Rule]) -> List<Size>? {
  empty = empty_phrases(category_count, rules)

  // Each rule that can have all of its words in one part starts out with its variables free, which
  // allows whatever any values would.
  var phrases = Set<Phrase>(), uses = List.filled(category_count, List<(Size, Size)>())
  for id, rule in rules {
    for position in parts_that_can_stand_alone(rule, empty) {
      uses[rule.body[position].category].push((id, position))
      phrases.add(Phrase { rule: id, features: head_of(rule, Bindings.begin(rule)) })
    }
  }

  // For each phrase, those that can be made of just it. There are only so many, so if that can go
  // on for ever, it comes back to one of them.
  var outer = List<List<Int>>()
  while outer.size < phrases.size {
    inner = copy phrases.key_at(outer.size)
    var made = List<Int>()
    for (id, position) in uses[rules[inner.rule].head.category] {
      var parts = empty_parts(rules[id], empty)
      parts[position] = [inner.features]
      for features in heads_made(rules[id], parts) {
        phrase = Phrase { rule: id, features }
        phrases.add(phrase)
        made.push(phrases.position(phrase) else panic("the phrase was just added"))
      }
    }

    outer.push(made)
  }

  _ = Graph.of_lists(outer).reversed().reverse_toposort() catch cycle {
    return cycle.nodes.map(id => phrases.key_at(Size(id)).rule)
  }

  none
}

fn empty_phrases(category_count: Size, rules: [Rule]) -> EmptyPhrases {
  var empty = EmptyPhrases.filled(category_count, Set()), has_grown = true
  while has_grown {
    has_grown = false
    for rule in rules {
      if rule.origin is :entry or rule.body.any(part => empty[part.category].is_empty()) {
        continue
      }

      for features in heads_made(rule, empty_parts(rule, empty)) {
        if empty[rule.head.category].add(features) { has_grown = true }
      }
    }
  }

  empty
}

// Returns the positions of the parts that may cover all of the rule's words, since each of the
// others is of a category that can be empty.
fn parts_that_can_stand_alone(rule: Rule, empty: EmptyPhrases) -> List<Size> {
  all = List.filled_by(rule.body.size, position => Size(position))
  with_words = all.filter(position => empty[rule.body[position].category].is_empty())
  match with_words.size {
    0 => all
    1 => with_words
    else => []
  }
}

fn empty_parts(rule: Rule, empty: EmptyPhrases) -> List<List<Bindings>> {
  rule.body.map(part => empty[part.category].keys())
}

// Returns the features that the rule's head can have, given those that each of its parts can.
fn heads_made(rule: Rule, parts: [List<Bindings>]) -> List<Bindings> {
  var known = Set.of([Bindings.begin(rule)])
  for position, choices in parts {
    known = Set.of(known.keys().flat_map(so_far => {
      choices.filter_map(choice => so_far.advance(rule, position, choice)?.features)
    }))
  }

  known.map(variables => head_of(rule, variables))
}

fn head_of(rule: Rule, variables: Bindings) -> Bindings {
  variables.finish(rule, NoContext {})[0].features
}
