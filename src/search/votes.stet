// Counts the agreements that a tree has to break. Blaming whichever word comes second wouldn't find
// the fewest, since one wrong word at the front would count against all the others. So the parts
// vote on each variable, and a draw is left open for the rest of the sentence. This is Fitch's
// method for the fewest changes on a family tree.

part proofs/votes

import ../chart { Priced }
import ../grammar { Rule, Symbol, Term, is_needed }
import ./tally { Tally }

// A tally for each of a rule's variables, or for each feature of a phrase.
pub data Votes { tallies: List<Tally> }

pub fn blank(size: Size) -> Votes {
  claim result.tallies.size == size and every values: [Size] { result.penalty(values) == 0 }

  Votes { tallies: List.filled(size, tally.empty()) }
}

pub fn Votes.size(self) -> Size { @tallies.size }

// Takes in a phrase as the rule's part at this position, and forgets what's no longer needed.
pub fn Votes.advance(self, rule: Rule, position: Size, phrase: Votes) -> Priced<Votes> {
  // Any phrase can be used, at a price.
  claim result.cost >= 0

  // No values are charged for more than they break.
  claim if position < rule.body.size {
    every values: [Size] {
      result.cost + result.features.penalty(values)
        <= @penalty(values) + phrase.penalty_as(rule.body[position], values)
    }
  }

  // Nor for less, once the forgotten variables have their best values.
  claim if position < rule.body.size {
    every values: [Size] {
      any whole: [Size] {
        result.cost + result.features.penalty(values)
            == @penalty(whole) + phrase.penalty_as(rule.body[position], whole)
          and same_where_needed(rule, position + 1, @tallies.size, whole, values)
      }
    }
  }

  var next = copy self
  cost = next.count(rule.body[position], phrase)
  spec counted = next.tallies
  for variable, edit votes in next.tallies {
    if not rule.still_needs(variable, position + 1) { votes = tally.empty() }
  }

  spec best = counted.map(votes => votes.winner() else 0)
  prove every values: [Size] {
    any whole: [Size] {
      next.penalty(values) == penalty_of(counted, whole, counted.size)
        and same_where_needed(rule, position + 1, @tallies.size, whole, values)
    }
  } by {
    whole = range_list(0, counted.size).map(variable => {
      if is_needed(rule, variable, position + 1) {
        values.get(variable) else 0
      } else {
        best[variable]
      }
    })

    same_penalties(next.tallies, values, counted, whole, counted.size)
    prove next.penalty(values) == penalty_of(counted, whole, counted.size)
      and same_where_needed(rule, position + 1, @tallies.size, whole, values)
  }

  Priced { cost, features: next }
}

// Returns the most that any values can cost here beyond what they cost in the other votes. It stops
// counting once that's over the limit.
pub inline fn Votes.excess_over(self, other: Votes, limit: Int = Int.max_value()) -> Int {
  claim if result <= limit {
    every values: [Size] { @penalty(values) <= other.penalty(values) + result }
  }

  var excess = 0
  for at, votes in @tallies {
    invariant every values: [Size] {
      penalty_of(@tallies, values, at) <= penalty_of(other.tallies, values, at) + excess
    }

    excess += votes.excess_over(other.tallies[at])
    if excess > limit { return excess }
  }

  excess
}

// Says whether the rival is always as cheap as these votes, which have cost this much so far.
pub fn can_replace(rival: Priced<Votes>, votes: Votes, cost: Int) -> Bool {
  // What's dropped wouldn't have been cheaper, whatever values are chosen in the end.
  claim if result {
    every values: [Size] { cost_in(rival, values) <= cost + votes.penalty(values) }
  }

  lead = cost - rival.cost
  rival.features.excess_over(votes, limit: lead) <= lead
}

// Adds votes for one variable, and returns how many agreements that breaks.
pub fn Votes.add(edit self, variable: Size, more: Tally) -> Int {
  claim result >= 0 and @tallies.size == old @tallies.size
  claim every values: [Size] {
    result + @penalty(values)
      == (old self).penalty(values) + more.penalty(values.get(variable) else 0)
  }

  (both, cost) = @tallies[variable].joined(more)
  @tallies[variable] = both
  cost
}

pub fn Votes.add_all(edit self, other: Votes) -> Int {
  claim result >= 0 and @tallies.size == old @tallies.size
  claim every values: [Size] {
    result + @penalty(values) == (old self).penalty(values) + other.penalty(values)
  }

  var cost = 0
  for variable, more in other.tallies {
    if not more.is_empty() { cost += @add(variable, more) }
  }

  cost
}

pub fn Votes.without(self, variable: Size) -> Votes {
  claim variable < @tallies.size and result.tallies.size == @tallies.size
  claim result.tallies[variable].is_empty()
  claim every values: [Size] {
    result.penalty(values) + @tallies[variable].penalty(values.get(variable) else 0)
      == @penalty(values)
  }

  var rest = copy self
  rest.tallies[variable] = tally.empty()
  rest
}

// Returns what those of the variables that have values cost.
pub fn Votes.penalty_for(self, values: [Size?]) -> Int {
  var total = 0
  for variable, chosen in values {
    if chosen is some(value) { total += @tallies[variable].penalty(value) }
  }

  total
}

// Adds the votes of a phrase that's used as this part, and returns how many agreements that breaks.
pub fn Votes.count(edit self, part: Symbol, phrase: Votes) -> Int {
  claim result >= 0 and @tallies.size == old @tallies.size

  // Whichever values are chosen in the end, they're charged for just what they break.
  claim every values: [Size] {
    result + @penalty(values) == (old self).penalty(values) + phrase.penalty_as(part, values)
  }

  var broken = 0
  for slot, term in part.terms {
    match term {
      :value(value) => broken += phrase.tallies[slot].penalty(value)
      :variable(variable) => broken += @add(variable, phrase.tallies[slot])
    }
  }

  broken
}

pub fn Votes.offer(self, head: Symbol) -> Votes {
  // A feature costs one broken agreement unless the rule above gives it a value that's best for it.
  claim result.tallies.size == head.terms.size
  claim every slot, term in head.terms {
    every value: Size {
      result.tallies[slot].penalty(value) == match term {
        :value(fixed) => if value == fixed { 0 } else { 1 }
        :variable(variable) => if variable < @tallies.size {
          min(@tallies[variable].penalty(value), 1)
        } else {
          0
        }
      }
    }
  }

  Votes {
    tallies: head.terms.map(term => match term {
      :value(value) => tally.single(value)
      :variable(variable) => @tallies[variable].passed_up()
    }),
  }
}

// How many more agreements these values break than the best ones do.
pub spec fn Votes.penalty(self, values: [Size]) -> Int {
  penalty_of(@tallies, values, @tallies.size)
}

pub spec fn cost_in(priced: Priced<Votes>, values: [Size]) -> Int {
  priced.cost + priced.features.penalty(values)
}

// The same for a phrase that's used as this part of a rule, whose variables have these values.
spec fn Votes.penalty_as(self, part: Symbol, values: [Size]) -> Int {
  penalty_of(@tallies, filled(part, values), part.terms.size)
}

pub spec fn penalty_of(tallies: [Tally], values: [Size], count: Int) -> Int {
  claim result >= 0

  if count <= 0 { return 0 }
  last = if count <= tallies.size {
    tallies[count - 1].penalty(values.get(count - 1) else 0)
  } else {
    0
  }

  penalty_of(tallies, values, count - 1) + last
}

// Whether two choices of values are the same for each variable that the rule uses from here on.
pub spec fn same_where_needed(
  rule: Rule,
  position: Int,
  variables: Int,
  a: [Size],
  b: [Size],
) -> Bool {
  every variable in 0..variables {
    if is_needed(rule, variable, position) { (a.get(variable) else 0) == (b.get(variable) else 0) }
  }
}

pub spec fn filled(part: Symbol, values: [Size]) -> [Size] {
  part.terms.map(term => match term {
    :value(value) => value
    :variable(variable) => values.get(variable) else 0
  })
}

// Whether two choices of values are the same for all but one of this many variables.
pub spec fn same_except(variable: Int, variables: Int, a: [Size], b: [Size]) -> Bool {
  every other in 0..variables {
    other == variable or (a.get(other) else 0) == (b.get(other) else 0)
  }
}
