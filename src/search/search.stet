// Finds the tree with the fewest broken agreements, and the values for its variables. README.md in
// this folder says how its files fit together.

import ../chart { Chart, Kind }
import ../forest { Forest, Use }
import ../grammar { Grammar }
import ../links { Values }
import ./ballot { Ballot }
import ./candidates
import ./rivals { Rivals }

// A tree, and values for its variables that break this many of its links.
pub data Closest { tree: List<Use>, values: Values, broken: Int }

// Returns none if the words have no tree at all.
pub fn closest(grammar: Grammar, words: [List<Size>]) -> Closest? {
  parsed = parse(grammar, words)
  broken = parsed.items[try parsed.sentences.first()].cost
  tree = Forest(parsed.items, parsed.sentences).tree(0) else panic("a sentence has a tree")
  offers = tree.map(use => copy parsed.states.key_at(use.state))
  Closest { tree, values: elect(grammar, tree, offers), broken }
}

// Some words had ties in so many ways that it's quicker to try their cases one by one.
data TooManyTies { case_count: Int }

// It first keeps all ties whole. Each time that there are too many, it starts again with more of
// them split. That changes how long it takes, but not how few agreements its tree breaks.
fn parse(grammar: Grammar, words: [List<Size>]) -> Chart<Ballot> {
  var context = ballot.Context { candidates: candidates.for_sentence(grammar, words) }
  loop {
    return parse_once(grammar, words, context) catch TooManyTies(ties) {
      context.most_split = max(ties.case_count, 2 * context.most_split)
      continue
    }
  }
}

fn parse_once(grammar: Grammar, words: [List<Size>], context: ballot.Context) -> Chart<Ballot> {
  var rivals = Map<(Kind, Size, Size), Rivals>()  // By kind, start and end.
  chart.first_tree<Ballot>(grammar, words, context, (found, features) => {
    edit its_rivals =
      rivals.get_or_insert((found.item.kind, found.item.start, found.item.end), Rivals())
    match its_rivals.judge(features, found.cost) {
      :keep => true
      :drop => false
      :split_ties => fail TooManyTies { case_count: features.case_count() }
    }
  })
}

// Gives the variables their values, from the root down. A phrase goes along with its parent
// wherever that costs it nothing.
fn elect(grammar: Grammar, tree: [Use], offers: [Ballot]) -> Values {
  var values = Values()
  var asked = offers.map(offer => List<Size?>.filled(offer.votes.size(), none))
  for id, use in tree {
    rule = grammar.rules[use.rule]
    var counted = Ballot.begin(rule)
    for position, child in use.children { _ = counted.count(rule.body[position], offers[child]) }
    for slot, wanted in asked[id] {
      if wanted is some(value) { counted.ask_for(rule.head, slot, value) }
    }

    values.push(counted.winners(rule))
    for position, child in use.children {
      asked[child] =
        rule.body[position].terms.map(term => links.value_at(values, links.End { node: id, term }))
    }
  }

  values
}
