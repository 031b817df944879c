// Finds the tree with the fewest broken agreements, and the values for its variables.

import ./ballot { Ballot }
import ./candidates
import ./chart { Chart }
import ./forest { Forest, Use }
import ./grammar { Grammar }
import ./links { Values }

// A tree, and values for its variables that break this many of its links.
pub data Closest { tree: List<Use>, values: Values, broken: Int }

// Returns none if the words have no tree at all.
pub fn closest(grammar: Grammar, words: [List<Size>]) -> Closest? {
  parsed = parse(grammar, words)
  broken = parsed.items[try parsed.sentences.first()].cost
  tree = Forest(parsed.items, parsed.sentences).tree(0) else panic("a sentence has a tree")
  offers = tree.map(use => copy parsed.states.key_at(use.state))
  Closest { tree, values: elect(grammar, tree, offers), broken }
}

// If the search gives up, since it has more ties than they have cases, it starts again with ties of
// that size split.
fn parse(grammar: Grammar, words: [List<Size>]) -> Chart<Ballot> {
  var context = ballot.Context { candidates: candidates.for_sentence(grammar, words) }
  loop {
    parsed = chart.parse<Ballot>(grammar, words, :cheapest, context)
    crowded = parsed.gave_up_at else return parsed
    context.most_split = max(crowded.case_count(), 2 * context.most_split)
  }
}

// Gives the variables their values, from the root down. A phrase goes along with its parent
// wherever that costs it nothing.
fn elect(grammar: Grammar, tree: [Use], offers: [Ballot]) -> Values {
  var values = Values()
  var asked = offers.map(offer => List<Size?>.filled(offer.votes.size(), none))
  for id, use in tree {
    rule = grammar.rules[use.rule]
    var counted = Ballot.begin(rule)
    for position, child in use.children { _ = counted.count(rule.body[position], offers[child]) }
    for slot, wanted in asked[id] {
      if wanted is some(value) { counted.ask_for(rule.head, slot, value) }
    }

    values.push(counted.winners(rule))
    for position, child in use.children {
      asked[child] =
        rule.body[position].terms.map(term => links.value_at(values, links.End { node: id, term }))
    }
  }

  values
}
