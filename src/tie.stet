// A tally can't say that two features must end up the same, as they must if a head or an entry has
// one variable twice. A tie can, since it has a case for each value that the variable could have.

import ./chart { Priced }
import ./grammar { Symbol }
import ./tally { Tally }
import ./votes { Votes }

// Values cost what they do in whichever case suits them best.
pub type Tie { pub readonly cases: List<Priced<Votes>> }
  where not cases.is_empty()
    and cases.all(case => case.cost >= 0 and case.features.size() == cases[0].features.size())

pub fn Tie.new(take only: Votes) -> Tie { Tie { cases: [Priced { cost: 0, features: only }] } }

// How many variables or features each case has a tally for.
pub fn Tie.size(self) -> Size { @cases[0].features.size() }

pub fn Tie.has(self, variable: Size) -> Bool {
  @cases.any(case => not case.features.tallies[variable].is_empty())
}

// Returns what the cheapest case costs, and the tie with that taken off each case.
pub fn Tie.lowered(self) -> (Int, Tie) {
  least = @cases.map(case => case.cost).min() else panic("a tie has a case")
  (least, Tie { cases: @cases.map(case => Priced { ..case, cost: case.cost - least }) })
}

// A tie that has just one variable is the same as a tally.
pub fn Tie.as_tally(self, variable: Size) -> Tally {
  tally.best_of(@cases.map(case => (case.cost, copy case.features.tallies[variable])))
}

// Returns a phrase's tie as one among the variables of the rule that uses it as this part.
pub fn Tie.as_part(self, part: Symbol, variable_count: Size) -> Tie {
  Tie {
    cases: @cases.map(case => {
      var counted = votes.blank(variable_count)
      cost = case.cost + counted.count(part, case.features)
      Priced { cost, features: counted }
    }),
  }
}

pub fn Tie.joined(self, other: Tie) -> Tie {
  var cases = List<Priced<Votes>>()
  for mine in @cases {
    for theirs in other.cases {
      var both = copy mine.features
      cost = mine.cost + theirs.cost + both.add_all(theirs.features)
      cases.push(Priced { cost, features: both })
    }
  }

  Tie { cases }
}

// Lets the variable have whichever value is best in each case.
pub fn Tie.without(self, variable: Size) -> Tie {
  Tie { cases: @cases.map(case => Priced { ..case, features: case.features.without(variable) }) }
}

// Splits each case into one for each value that the variable could have.
pub fn Tie.settled(self, variable: Size, values: [Size]) -> Tie {
  Tie {
    cases: @cases.flat_map(case => values.map(value => {
      var settled = copy case
      settled.cost += settled.features.tallies[variable].penalty(value)
      settled.features.tallies[variable] = tally.single(value)
      settled
    })),
  }
}

// The head's own values are left out, since they're in the votes that the phrase offers.
pub fn Tie.offer(self, head: Symbol) -> Tie {
  var offered = Tie {
    cases: @cases.map(case => Priced { ..case, features: case.features.offer(head) }),
  }

  for slot, term in head.terms {
    if term is :value(_) { offered = offered.without(slot) }
  }

  offered
}

// Drops each case that a cheaper one can replace.
pub fn Tie.pruned(self) -> Tie {
  var kept = List<Priced<Votes>>()
  for case in @cases.sorted_by(case => case.cost) {
    if not kept.any(rival => votes.can_replace(rival, case.features, case.cost)) { kept.push(case) }
  }

  Tie { cases: kept }
}

// Returns a limit on what any values can cost here beyond what they cost in the other tie.
pub fn Tie.excess_over(self, other: Tie) -> Int {
  if self == other { return 0 }

  var most = 0
  for theirs in other.cases {
    least = @cases.map(mine => mine.cost + mine.features.excess_over(theirs.features)).min()
      else panic("a tie has a case")
    most = max(most, least - theirs.cost)
  }

  most
}
