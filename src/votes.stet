// Finds the tree with the fewest broken agreements. Blaming whichever word comes second wouldn't do
// that, since one wrong word at the front would count against all the others. So the parts vote on
// each variable, and a tie is left open for the rest of the sentence. This is Fitch's method for
// the fewest changes on a family tree.

import ./candidates { Candidates }
import ./chart { Features, Priced }
import ./forest { Forest, Use }
import ./grammar { Grammar, Rule, Symbol, Term, is_needed }
import ./links { Values }
import ./tally { Tally }

// A tally for each of a rule's variables, or for each feature of a phrase.
data Votes { tallies: List<Tally> }

Votes is Features {
  fn begin(rule: Rule) -> Votes { no_votes(rule) }

  fn advance(self, rule: Rule, position: Size, phrase: Votes) -> Priced<Votes>? {
    // Any phrase can be used, at a price.
    claim result is some(next) and next.cost >= 0

    // No values are charged for more than they break.
    claim if result is some(next) and position < rule.body.size {
      every values: [Size] {
        next.cost + next.features.penalty(values)
          <= @penalty(values) + phrase.penalty_as(rule.body[position], values)
      }
    }

    // Nor for less, once the forgotten variables have their best values.
    claim if result is some(next) and position < rule.body.size {
      every values: [Size] {
        any whole: [Size] {
          next.cost + next.features.penalty(values)
              == @penalty(whole) + phrase.penalty_as(rule.body[position], whole)
            and same_where_needed(rule, position + 1, @tallies.size, whole, values)
        }
      }
    }

    var next = copy self
    cost = next.count(rule.body[position], phrase)
    spec counted = next.tallies
    for variable, edit votes in next.tallies {
      if not rule.still_needs(variable, position + 1) { votes = tally.empty() }
    }

    spec best = counted.map(votes => votes.winner() else 0)
    prove every values: [Size] {
      any whole: [Size] {
        next.penalty(values) == penalty_of(counted, whole, counted.size)
          and same_where_needed(rule, position + 1, @tallies.size, whole, values)
      }
    } by {
      whole = range_list(0, counted.size).map(variable => {
        if is_needed(rule, variable, position + 1) {
          values.get(variable) else 0
        } else {
          best[variable]
        }
      })

      same_penalties(next.tallies, values, counted, whole, counted.size)
      prove next.penalty(values) == penalty_of(counted, whole, counted.size)
        and same_where_needed(rule, position + 1, @tallies.size, whole, values)
    }

    Priced { cost, features: next }
  }

  fn finish(self, rule: Rule, context: Candidates) -> List<Priced<Votes>> {
    var settled: List<Priced<Votes>> = [Priced { cost: 0, features: self }]
    for slot, term in rule.head.terms {
      // A tally can't say that two features must end up the same. So a variable that's passed up
      // twice is settled here, once for each value that it could have.
      values = context.values[rule.head.category][slot]
      if term is :variable(variable)
          and is_first_of_several(rule.head, slot)
          and not values.is_empty() {
        settled = settled.flat_map(so_far => values.map(value => settle(so_far, variable, value)))
      }
    }

    settled.map(each => Priced { cost: each.cost, features: each.features.offer(rule.head) })
  }

  fn can_replace(self, other: Votes, saving: Int) -> Bool {
    // The item that's dropped wouldn't have been cheaper, whatever values are chosen in the end.
    claim if result and other.tallies.size == @tallies.size {
      every values: [Size] { @penalty(values) <= other.penalty(values) + saving }
    }

    var excess = 0
    for at, votes in @tallies {
      invariant every values: [Size] {
        penalty_of(@tallies, values, at) <= penalty_of(other.tallies, values, at) + excess
      }

      excess += votes.excess_over(other.tallies[at])
    }

    excess <= saving
  }
}

fn no_votes(rule: Rule) -> Votes {
  Votes { tallies: List.filled(rule.variables.size, tally.empty()) }
}

// Adds the votes of a phrase that's used as this part, and returns how many agreements that breaks.
fn Votes.count(edit self, part: Symbol, phrase: Votes) -> Int {
  claim result >= 0 and @tallies.size == old @tallies.size

  // Whichever values are chosen in the end, they're charged for just what they break.
  claim every values: [Size] {
    result + @penalty(values) == (old self).penalty(values) + phrase.penalty_as(part, values)
  }

  var broken = 0
  for slot, term in part.terms {
    invariant broken >= 0 and @tallies.size == old @tallies.size
    invariant every values: [Size] {
      broken + @penalty(values)
        == (old self).penalty(values) + penalty_of(phrase.tallies, filled(part, values), slot)
    }

    match term {
      :value(value) => broken += phrase.tallies[slot].penalty(value)
      :variable(variable) => {
        (both, cost) = @tallies[variable].joined(phrase.tallies[slot])
        @tallies[variable] = both
        broken += cost
      }
    }
  }

  broken
}

fn is_first_of_several(head: Symbol, slot: Size) -> Bool {
  term = head.terms[slot]
  not head.terms[..slot].has(term) and head.terms[slot + 1..].has(term)
}

fn settle(take votes: Priced<Votes>, variable: Size, value: Size) -> Priced<Votes> {
  var settled = votes
  settled.cost += settled.features.tallies[variable].penalty(value)
  settled.features.tallies[variable] = tally.single(value)
  settled
}

fn Votes.offer(self, head: Symbol) -> Votes {
  // A feature costs one broken agreement unless the rule above gives it a value that's best for it.
  claim result.tallies.size == head.terms.size
  claim every slot, term in head.terms {
    every value: Size {
      result.tallies[slot].penalty(value) == match term {
        :value(fixed) => if value == fixed { 0 } else { 1 }
        :variable(variable) => if variable < @tallies.size {
          min(@tallies[variable].penalty(value), 1)
        } else {
          0
        }
      }
    }
  }

  Votes {
    tallies: head.terms.map(term => match term {
      :value(value) => tally.single(value)
      :variable(variable) => @tallies[variable].passed_up()
    }),
  }
}

// How many more agreements these values break than the best ones do.
spec fn Votes.penalty(self, values: [Size]) -> Int { penalty_of(@tallies, values, @tallies.size) }

// The same for a phrase that's used as this part of a rule, whose variables have these values.
spec fn Votes.penalty_as(self, part: Symbol, values: [Size]) -> Int {
  penalty_of(@tallies, filled(part, values), part.terms.size)
}

spec fn penalty_of(tallies: [Tally], values: [Size], count: Int) -> Int {
  if count <= 0 { return 0 }
  last = if count <= tallies.size {
    tallies[count - 1].penalty(values.get(count - 1) else 0)
  } else {
    0
  }

  penalty_of(tallies, values, count - 1) + last
}

// Whether two choices of values are the same for each variable that the rule uses from here on.
spec fn same_where_needed(rule: Rule, position: Int, variables: Int, a: [Size], b: [Size]) -> Bool {
  every variable in 0..variables {
    if is_needed(rule, variable, position) { (a.get(variable) else 0) == (b.get(variable) else 0) }
  }
}

proof fn same_penalties(a: [Tally], a_values: [Size], b: [Tally], b_values: [Size], count: Int) {
  require count <= a.size, count <= b.size
  require every at in 0..count {
    a[at].penalty(a_values.get(at) else 0) == b[at].penalty(b_values.get(at) else 0)
  }

  claim penalty_of(a, a_values, count) == penalty_of(b, b_values, count)
}

spec fn filled(part: Symbol, values: [Size]) -> [Size] {
  part.terms.map(term => match term {
    :value(value) => value
    :variable(variable) => values.get(variable) else 0
  })
}

// A tree, and values for its variables that break this many of its links.
pub data Closest { tree: List<Use>, values: Values, broken: Int }

// Returns none if the words have no tree at all.
pub fn closest(grammar: Grammar, words: [List<Size>]) -> Closest? {
  parsed = chart.parse<Votes>(grammar, words, :cheapest, candidates.for_sentence(grammar, words))
  broken = parsed.items[try parsed.sentences.first()].cost
  tree = Forest(parsed.items, parsed.sentences).tree(0) else panic("a sentence has a tree")
  offers = tree.map(use => copy parsed.states.key_at(use.state))
  Closest { tree, values: elect(grammar, tree, offers), broken }
}

// Gives the variables their values, from the root down. A phrase goes along with its parent
// wherever that costs it nothing.
fn elect(grammar: Grammar, tree: [Use], offers: [Votes]) -> Values {
  var values = Values()
  var asked = offers.map(offer => List<Size?>.filled(offer.tallies.size, none))
  for id, use in tree {
    rule = grammar.rules[use.rule]
    var votes = no_votes(rule)
    for position, child in use.children { _ = votes.count(rule.body[position], offers[child]) }

    var chosen = votes.tallies.map(counted => counted.winner())
    for slot, term in rule.head.terms {
      :variable(variable) = term else continue
      offered = offers[id].tallies[slot]
      chosen[variable] = if asked[id][slot] is some(value) and offered.penalty(value) == 0 {
        some(value)
      } else {
        offered.winner()
      }
    }

    values.push(chosen)
    for position, child in use.children {
      asked[child] =
        rule.body[position].terms.map(term => links.value_at(values, links.End { node: id, term }))
    }
  }

  values
}
