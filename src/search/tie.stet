// A tally can't say that two features must end up the same, as they must if a head or an entry has
// one variable twice. A tie can, since it has a case for each value that the variable could have.

part proofs/tie

import ../chart { Priced }
import ../grammar { Symbol }
import ./tally { Tally }
import ./votes { Votes, cost_in, filled, same_except }

// Values cost what they do in whichever case suits them best.
pub type Tie { pub readonly cases: List<Priced<Votes>> }
  where not cases.is_empty()
    and cases.all(case => case.cost >= 0 and case.features.size() == cases[0].features.size())

pub fn Tie.new(take only: Votes) -> Tie {
  claim result.size() == only.size()
  claim every values: [Size] { result.penalty(values) == only.penalty(values) }

  Tie { cases: [Priced { cost: 0, features: only }] }
}

// How many variables or features each case has a tally for.
pub fn Tie.size(self) -> Size { @cases[0].features.size() }

pub fn Tie.has(self, variable: Size) -> Bool {
  claim result == not @lacks(variable)

  @cases.any(case => not case.features.tallies[variable].is_empty())
}

// Returns what the cheapest case costs, and the tie with that taken off each case.
pub fn Tie.lowered(self) -> (Int, Tie) {
  claim result.0 >= 0 and result.1.size() == @size()
  claim any case in result.1.cases { case.cost == 0 }
  claim every values: [Size] { result.0 + result.1.penalty(values) == @penalty(values) }

  least = @cases.map(case => case.cost).min() else panic("a tie has a case")
  (least, Tie { cases: @cases.map(case => Priced { ..case, cost: case.cost - least }) })
}

// A tie that has just one variable is the same as a tally.
pub fn Tie.as_tally(self, variable: Size) -> Tally {
  proved require variable < @size() and @has_only(variable)

  claim every values: [Size] {
    result.penalty(values.get(variable) else 0) == @penalty(values)
  }

  proof cost_by_one(self, variable)
  tally.best_of(@cases.map(case => (case.cost, copy case.features.tallies[variable])))
}

// Returns a phrase's tie as one among the variables of the rule that uses it as this part.
pub fn Tie.as_part(self, part: Symbol, variable_count: Size) -> Tie {
  require part.terms.size == @size()

  claim result.size() == variable_count
  claim every values: [Size] { result.penalty(values) == @penalty(filled(part, values)) }

  Tie {
    cases: @cases.map(case => {
      var counted = votes.blank(variable_count)
      cost = case.cost + counted.count(part, case.features)
      Priced { cost, features: counted }
    }),
  }
}

pub fn Tie.joined(self, other: Tie) -> Tie {
  claim result.size() == @size()
  claim every values: [Size] {
    result.penalty(values) == @penalty(values) + other.penalty(values)
  }

  var cases = List<Priced<Votes>>()
  for row, mine in @cases {
    invariant every case in cases { is_sum(case, self, other) }
    invariant every a in @cases[..row] {
      every b in other.cases { has_sum(cases, a, b) }
    }

    for column, theirs in other.cases {
      invariant every case in cases { is_sum(case, self, other) }
      invariant every b in other.cases[..column] { has_sum(cases, mine, b) }

      var both = copy mine.features
      cost = mine.cost + theirs.cost + both.add_all(theirs.features)
      cases.push(Priced { cost, features: both })
    }
  }

  Tie { cases }
}

// Lets the variable have whichever value is best in each case.
pub fn Tie.without(self, variable: Size) -> Tie {
  claim result.size() == @size()
  claim every values: [Size] { result.penalty(values) <= @penalty(values) }
  claim every values: [Size] {
    any whole: [Size] {
      @penalty(whole) <= result.penalty(values) and same_except(variable, @size(), whole, values)
    }
  }

  rest = Tie {
    cases: @cases.map(case => Priced { ..case, features: case.features.without(variable) }),
  }

  prove every values: [Size] {
    any whole: [Size] {
      @penalty(whole) <= rest.penalty(values) and same_except(variable, @size(), whole, values)
    }
  } by {
    if rest.cases.find_where(case => cost_in(case, values) == rest.penalty(values)) is some(at) {
      best = @cases[at].features.tallies[variable].winner() else 0
      whole = range_list(0, @size())
        .map(other => if other == variable { best } else { values.get(other) else 0 })
      votes.ignores(rest.cases[at].features, variable, whole, values)
      prove cost_in(@cases[at], whole) == cost_in(rest.cases[at], values)
      prove @penalty(whole) <= rest.penalty(values)
        and same_except(variable, @size(), whole, values)
    }
  }

  rest
}

// Splits each case into one for each value that the variable could have.
pub fn Tie.settled(self, variable: Size, values: [Size]) -> Tie {
  claim result.size() == @size()

  Tie {
    cases: @cases.flat_map(case => values.map(value => {
      var settled = copy case
      settled.cost += settled.features.tallies[variable].penalty(value)
      settled.features.tallies[variable] = tally.single(value)
      settled
    })),
  }
}

// The head's own values are left out, since they're in the votes that the phrase offers.
pub fn Tie.offer(self, head: Symbol) -> Tie {
  var offered = Tie {
    cases: @cases.map(case => Priced { ..case, features: case.features.offer(head) }),
  }

  for slot, term in head.terms {
    if term is :value(_) { offered = offered.without(slot) }
  }

  offered
}

// Drops each case that a cheaper one can replace.
pub fn Tie.pruned(self) -> Tie {
  claim result.size() == @size()
  claim every values: [Size] { result.penalty(values) == @penalty(values) }

  var kept = List<Priced<Votes>>()
  sorted = Set.of(@cases).keys().sorted_by(case => case.cost)
  for at, case in sorted {
    invariant every rival in kept { @cases.has(rival) }
    invariant every values: [Size] {
      every done in sorted[..at] {
        any rival in kept { cost_in(rival, values) <= cost_in(done, values) }
      }
    }

    if not kept.any(rival => votes.can_replace(rival, case.features, case.cost)) { kept.push(case) }
  }

  Tie { cases: kept }
}

// Returns a limit on what any values can cost here beyond what they cost in the other tie.
pub fn Tie.excess_over(self, other: Tie) -> Int {
  claim every values: [Size] { @penalty(values) <= other.penalty(values) + result }

  if self == other { return 0 }

  var most = 0
  for at, theirs in other.cases {
    invariant every values: [Size] {
      every done in other.cases[..at] { @penalty(values) <= cost_in(done, values) + most }
    }

    least = @cases.map(mine => mine.cost + mine.features.excess_over(theirs.features)).min()
      else panic("a tie has a case")
    most = max(most, least - theirs.cost)
  }

  most
}

pub spec fn Tie.penalty(self, values: [Size]) -> Int { least_cost(@cases, values) }

spec fn least_cost(cases: [Priced<Votes>], values: [Size]) -> Int {
  claim every case in cases { result <= cost_in(case, values) }
  claim cases.is_empty() or any case in cases { result == cost_in(case, values) }

  last = cases.last() else return 0
  if cases.size == 1 { return cost_in(last, values) }
  min(least_cost(cases[..cases.size - 1], values), cost_in(last, values))
}

pub spec fn Tie.lacks(self, variable: Int) -> Bool {
  every case in @cases {
    if case.features.tallies.get(variable) is some(its_votes) { its_votes.votes.is_empty() }
  }
}

// Whether it has votes for no other variable.
pub spec fn Tie.has_only(self, variable: Int) -> Bool {
  every other in 0..@size() { other == variable or @lacks(other) }
}
