// Finds the tree with the fewest broken agreements. Blaming whichever word comes second wouldn't do
// that, since one wrong word at the front would count against all the others. So the parts vote on
// each variable, and a tie is left open for the rest of the sentence. This is Fitch's method for
// the fewest changes on a family tree.

import ./candidates { Candidates }
import ./chart { Features, Priced }
import ./forest { Forest, Use }
import ./grammar { Grammar, Rule, Symbol, Term }
import ./links { Values }
import ./tally { Tally }

// A tally for each of a rule's variables, or for each feature of a phrase.
data Votes { tallies: List<Tally> }

Votes is Features {
  fn begin(rule: Rule) -> Votes { no_votes(rule) }

  fn advance(self, rule: Rule, position: Size, phrase: Votes) -> Priced<Votes>? {
    var next = copy self
    cost = next.count(rule.body[position], phrase)
    for variable, edit votes in next.tallies {
      if not rule.still_needs(variable, position + 1) { votes = tally.empty() }
    }

    Priced { cost, features: next }
  }

  fn finish(self, rule: Rule, context: Candidates) -> List<Priced<Votes>> {
    var settled: List<Priced<Votes>> = [Priced { cost: 0, features: self }]
    for slot, term in rule.head.terms {
      // A tally can't say that two features must end up the same. So a variable that's passed up
      // twice is settled here, once for each value that it could have.
      values = context.values[rule.head.category][slot]
      if term is :variable(variable)
          and is_first_of_several(rule.head, slot)
          and not values.is_empty() {
        settled = settled.flat_map(so_far => values.map(value => settle(so_far, variable, value)))
      }
    }

    settled.map(each => Priced { cost: each.cost, features: each.features.offer(rule.head) })
  }

  fn can_replace(self, other: Votes, saving: Int) -> Bool {
    var excess = 0
    for at, votes in @tallies { excess += votes.excess_over(other.tallies[at]) }
    excess <= saving
  }
}

fn no_votes(rule: Rule) -> Votes {
  Votes { tallies: List.filled(rule.variables.size, tally.empty()) }
}

// Adds the votes of a phrase that's used as this part, and returns how many agreements that breaks.
fn Votes.count(edit self, part: Symbol, phrase: Votes) -> Int {
  var broken = 0
  for slot, term in part.terms {
    match term {
      :value(value) => broken += phrase.tallies[slot].penalty(value)
      :variable(variable) => {
        (both, cost) = @tallies[variable].joined(phrase.tallies[slot])
        @tallies[variable] = both
        broken += cost
      }
    }
  }

  broken
}

fn is_first_of_several(head: Symbol, slot: Size) -> Bool {
  term = head.terms[slot]
  not head.terms[..slot].has(term) and head.terms[slot + 1..].has(term)
}

fn settle(take votes: Priced<Votes>, variable: Size, value: Size) -> Priced<Votes> {
  var settled = votes
  settled.cost += settled.features.tallies[variable].penalty(value)
  settled.features.tallies[variable] = tally.single(value)
  settled
}

fn Votes.offer(self, head: Symbol) -> Votes {
  Votes {
    tallies: head.terms.map(term => match term {
      :value(value) => tally.single(value)
      :variable(variable) => @tallies[variable].passed_up()
    }),
  }
}

// A tree, and values for its variables that break this many of its links.
pub data Closest { tree: List<Use>, values: Values, broken: Int }

// Returns none if the words have no tree at all.
pub fn closest(grammar: Grammar, words: [List<Size>]) -> Closest? {
  parsed = chart.parse<Votes>(grammar, words, :cheapest, candidates.for_sentence(grammar, words))
  broken = parsed.items[try parsed.sentences.first()].cost
  tree = Forest(parsed.items, parsed.sentences).tree(0) else panic("a sentence has a tree")
  offers = tree.map(use => copy parsed.states.key_at(use.state))
  Closest { tree, values: elect(grammar, tree, offers), broken }
}

// Gives the variables their values, from the root down. A phrase goes along with its parent
// wherever that costs it nothing.
fn elect(grammar: Grammar, tree: [Use], offers: [Votes]) -> Values {
  var values = Values()
  var asked = offers.map(offer => List<Size?>.filled(offer.tallies.size, none))
  for id, use in tree {
    rule = grammar.rules[use.rule]
    var votes = no_votes(rule)
    for position, child in use.children { _ = votes.count(rule.body[position], offers[child]) }

    var chosen = votes.tallies.map(counted => counted.winner())
    for slot, term in rule.head.terms {
      :variable(variable) = term else continue
      offered = offers[id].tallies[slot]
      chosen[variable] = if asked[id][slot] is some(value) and offered.penalty(value) == 0 {
        some(value)
      } else {
        offered.winner()
      }
    }

    values.push(chosen)
    for position, child in use.children {
      asked[child] =
        rule.body[position].terms.map(term => links.value_at(values, links.End { node: id, term }))
    }
  }

  values
}
