// All that the search for the fewest broken agreements knows about a rule or a phrase. Ties stay
// apart unless they share a variable, as seven with five cases each would otherwise make 78,125.

part proofs/ballot

import ../chart { Features, Priced }
import ../grammar { Rule, Symbol }
import ./candidates { Candidates }
import ./tally
import ./tie { Tie }
import ./votes { Votes, filled, same_except, same_where_needed }

// Values cost what they do in the votes and in each of the ties.
pub type Ballot { pub readonly votes: Votes, pub readonly ties: List<Tie> = [] }
  claim every each in @ties { each.size() == @votes.size() }

// A phrase whose ties have no more than `most_split` cases in all becomes one phrase for each case.
pub data Context { candidates: Candidates, most_split: Int = 1 }

pub Ballot is Features {
  fn begin(rule: Rule) -> Ballot { Ballot { votes: votes.blank(rule.variables.size) } }

  fn advance(self, rule: Rule, position: Size, phrase: Ballot) -> Priced<Ballot>? {
    spec is_for_rule = position < rule.body.size
      and @votes.size() == rule.variables.size
      and phrase.votes.size() == rule.body[position].terms.size

    // Any phrase can be used, at a price.
    claim result is some(next) and next.cost >= 0

    // No values are charged for more than they break.
    claim if is_for_rule and result is some(next) {
      every values: [Size] {
        next.cost + next.features.penalty(values)
          <= @penalty(values) + phrase.penalty(filled(rule.body[position], values))
      }
    }

    // Nor for less, once the forgotten variables have their best values.
    claim if is_for_rule and result is some(next) {
      every values: [Size] {
        any whole: [Size] {
          next.cost + next.features.penalty(values)
              >= @penalty(whole) + phrase.penalty(filled(rule.body[position], whole))
            and same_where_needed(rule, position + 1, @votes.size(), whole, values)
        }
      }
    }

    // This is only for speed. The general way makes a tie of each variable to forget it, and most
    // grammars have no other ties.
    if @ties.is_empty() and phrase.ties.is_empty() {
      next = @votes.advance(rule, position, phrase.votes)
      return Priced { cost: next.cost, features: Ballot { votes: next.features } }
    }

    var next = copy self
    cost = next.count(rule.body[position], phrase) + next.forget_unneeded(rule, position + 1)
    Priced { cost, features: next }
  }

  fn finish(self, rule: Rule, context: Context) -> List<Priced<Ballot>> {
    offered = @gathered_for(rule.head, context.candidates).offer(rule.head)
    if not offered.features.ties.is_empty()
        and offered.features.case_count() <= context.most_split {
      return offered.features.split(offered.cost)
    }

    [offered]
  }
}

// Returns the ballot with each of the head's variables in just one place, which is its tally or one
// tie. A variable that the head has twice is settled, so that both features offer the same value.
fn Ballot.gathered_for(take self, head: Symbol, candidates: Candidates) -> Ballot {
  for slot, term in head.terms {
    :variable(variable) = term else continue
    if head.terms[..slot].has(term) { continue }

    values = candidates.values[head.category][slot]
    if head.terms[slot + 1..].has(term) and not values.is_empty() {
      gathered = @take_out(variable)
      @ties.push(gathered.settled(variable, values))
    } else if @is_tied(variable) {
      gathered = @take_out(variable)
      @ties.push(gathered)
    }
  }

  self
}

// Turns a gathered ballot on a rule's variables into one on the features of its head.
fn Ballot.offer(self, head: Symbol) -> Priced<Ballot> {
  var offered = Ballot { votes: @votes.offer(head) }, cost = 0
  for each in @ties { cost += offered.add(each.offer(head)) }
  Priced { cost, features: offered }
}

// Returns a limit on what any values can cost in the other ties beyond what they cost in its own.
pub fn Ballot.excess_of(self, others: [Tie]) -> Int {
  claim every values: [Size] {
    total_penalty(others, values) <= total_penalty(@ties, values) + result
  }

  var excess = 0
  for at, each in others {
    invariant every values: [Size] {
      total_penalty(others[..at], values)
        <= total_penalty(@ties[..min(at, @ties.size)], values) + excess
    }

    excess += each.excess_over(@ties.get(at) else Tie(votes.blank(@votes.size())))
  }

  excess
}

// Returns how many ways there are to pick a case of each tie, or the largest Int if there are more.
pub fn Ballot.case_count(self) -> Int {
  var count = 1
  for each in @ties { count = count.saturating_mul(each.cases.size) }
  count
}

// Returns a ballot with no ties for each of those ways.
fn Ballot.split(self, cost: Int) -> List<Priced<Ballot>> {
  var all = Tie(@votes)
  for each in @ties { all = all.joined(each) }
  all.cases.map(case => Priced {
    cost: cost + case.cost,
    features: Ballot { votes: case.features },
  })
}

// Adds a phrase that's used as this part, and returns how many agreements that's sure to break.
pub fn Ballot.count(edit self, part: Symbol, phrase: Ballot) -> Int {
  require phrase.votes.size() == part.terms.size

  claim result >= 0 and @votes.size() == (old self).votes.size()
  claim every values: [Size] {
    result + @penalty(values) == (old self).penalty(values) + phrase.penalty(filled(part, values))
  }

  var broken = @votes.count(part, phrase.votes)
  for at, each in phrase.ties {
    invariant every values: [Size] {
      broken + @penalty(values)
        == (old self).penalty(values)
          + phrase.votes.penalty(filled(part, values))
          + total_penalty(phrase.ties[..at], filled(part, values))
    }

    broken += @add(each.as_part(part, @votes.size()))
  }

  broken
}

// Returns how many agreements the tie is sure to break. It's kept as a tie only if it has several
// variables.
fn Ballot.add(edit self, more: Tie) -> Int {
  require more.size() == @votes.size()

  claim result >= 0 and @votes.size() == (old self).votes.size()
  claim every values: [Size] {
    result + @penalty(values) == (old self).penalty(values) + more.penalty(values)
  }

  (least, lowered) = more.lowered()
  variables = indexes(lowered.size())
  first = variables.find_where(variable => lowered.has(variable)) else {
    proof tie.costs_nothing(lowered)
    return least
  }

  if variables.all(variable => variable == first or not lowered.has(variable)) {
    return least + @votes.add(first, lowered.as_tally(first))
  }

  @ties.push(lowered.pruned())
  least
}

fn Ballot.is_tied(self, variable: Size) -> Bool { @ties.any(each => each.has(variable)) }

// Takes out the variable's votes and every tie that has it, as one tie.
fn Ballot.take_out(edit self, variable: Size) -> Tie {
  claim result.size() == @votes.size() and @votes.size() == (old self).votes.size()
  claim variable < @votes.size()
    and @votes.tallies[variable].is_empty()
    and all_lack(@ties, variable)
  claim every values: [Size] {
    result.penalty(values) + @penalty(values) == (old self).penalty(values)
  }

  var own = votes.blank(@votes.size())
  _ = own.add(variable, @votes.tallies[variable])
  @votes = @votes.without(variable)

  var all = Tie(own)
  spec alone = all
  ties = replace(edit @ties, [])
  for at, each in ties {
    invariant every values: [Size] {
      all.penalty(values) + total_penalty(@ties, values)
        == alone.penalty(values) + total_penalty(ties[..at], values)
    }

    if not each.has(variable) { @ties.push(each) } else { all = all.pruned().joined(each) }
  }

  all
}

// Forgets the variables that the rule doesn't use from this position on.
fn Ballot.forget_unneeded(edit self, rule: Rule, position: Size) -> Int {
  claim result >= 0
  claim every values: [Size] { result + @penalty(values) <= (old self).penalty(values) }
  claim every values: [Size] {
    can_be_put_right(old self, rule, position, values, result + @penalty(values))
  }

  var cost = 0
  for variable in 0..@votes.size() {
    invariant cost >= 0 and @votes.size() == (old self).votes.size()
    invariant every values: [Size] {
      can_be_put_right(old self, rule, position, values, cost + @penalty(values))
    }

    if not rule.still_needs(variable, position) { cost += @forget(variable) }
  }

  cost
}

// Lets the variable have whichever value is best, and returns how many more agreements must break.
fn Ballot.forget(edit self, variable: Size) -> Int {
  claim result >= 0 and @votes.size() == (old self).votes.size()
  claim every values: [Size] { result + @penalty(values) <= (old self).penalty(values) }
  claim every values: [Size] {
    any whole: [Size] {
      (old self).penalty(whole) <= result + @penalty(values)
        and same_except(variable, @votes.size(), whole, values)
    }
  }

  taken = @take_out(variable)
  proof ignores(self, variable)
  @add(taken.without(variable))
}

// Counts the value that the rule above has for one of the head's features. The phrase goes along
// with it only if that costs nothing, unless that depends on the variable's other uses.
pub fn Ballot.ask_for(edit self, head: Symbol, slot: Size, value: Size) {
  :variable(variable) = head.terms[slot] else return
  if @is_tied(variable)
      or head.terms.count(term => term == head.terms[slot]) > 1
      or @votes.tallies[variable].penalty(value) == 0 {
    _ = @votes.add(variable, tally.single(value))
  }
}

// Returns values for the rule's variables that break the least.
pub fn Ballot.winners(take self, rule: Rule) -> List<Size?> {
  if @ties.is_empty() { return @votes.tallies.map(votes => votes.winner()) }

  // They're forgotten in the order that the search forgets them, which keeps the ties as small.
  order = indexes(rule.variables.size).sorted_by(variable => {
    indexes(rule.body.size + 1).count(position => rule.still_needs(variable, position))
  })

  var taken = List<Tie>()
  for variable in order {
    taken.push(@take_out(variable))
    _ = @add(taken[taken.size - 1].without(variable))
  }

  var chosen = List<Size?>.filled(order.size, none)
  for at, variable in reverse order {
    best = taken[at].cases.min_by(case => case.cost + case.features.penalty_for(chosen))
      else panic("a tie has a case")
    chosen[variable] = best.features.tallies[variable].winner()
  }

  chosen
}

fn indexes(count: Size) -> List<Size> {
  claim result.size == count and every at in 0..count { result[at] == at }

  List.filled_by(count, at => Size(at))
}

// How many more agreements these values break, beyond those that have been counted.
pub spec fn Ballot.penalty(self, values: [Size]) -> Int {
  @votes.penalty(values) + total_penalty(@ties, values)
}

pub spec fn total_penalty(ties: [Tie], values: [Size]) -> Int {
  ties.sum(each => each.penalty(values))
}

spec fn all_lack(ties: [Tie], variable: Int) -> Bool {
  every each in ties { each.lacks(variable) }
}

// Whether changing only the forgotten variables can bring the values' penalty down to this.
spec fn can_be_put_right(
  ballot: Ballot,
  rule: Rule,
  position: Int,
  values: [Size],
  most: Int,
) -> Bool {
  any whole: [Size] {
    ballot.penalty(whole) <= most
      and same_where_needed(rule, position, ballot.votes.size(), whole, values)
  }
}
