// Lemmas for the claims in tie.stet.

part of tie

spec fn adds_up(sum: Priced<Votes>, a: Priced<Votes>, b: Priced<Votes>) -> Bool {
  every values: [Size] {
    cost_in(sum, values) == cost_in(a, values) + cost_in(b, values)
  }
}

spec fn is_sum(sum: Priced<Votes>, left: Tie, right: Tie) -> Bool {
  sum.features.tallies.size == left.size() and any a in left.cases {
    any b in right.cases { adds_up(sum, a, b) }
  }
}

spec fn has_sum(sums: [Priced<Votes>], a: Priced<Votes>, b: Priced<Votes>) -> Bool {
  any sum in sums { adds_up(sum, a, b) }
}

proof fn cost_by_one(tie: Tie, variable: Size) {
  require variable < tie.size(), tie.has_only(variable)

  claim every values: [Size] {
    every case in tie.cases {
      cost_in(case, values)
        == case.cost + case.features.tallies[variable].penalty(values.get(variable) else 0)
    }
  } by {
    votes.only_counts(case.features, variable, values)
  }
}

pub proof fn costs_nothing(tie: Tie) {
  require tie.has_only(-1), any case in tie.cases { case.cost == 0 }

  claim every values: [Size] { tie.penalty(values) == 0 } by {
    prove every case in tie.cases { cost_in(case, values) == case.cost } by {
      votes.only_counts(case.features, -1, values)
    }
  }
}

// The value of a variable that it doesn't have makes no difference.
pub proof fn ignores(tie: Tie, variable: Size, a: [Size], b: [Size]) {
  require variable < tie.size(), tie.lacks(variable), same_except(variable, tie.size(), a, b)

  claim tie.penalty(a) == tie.penalty(b)

  prove every case in tie.cases { cost_in(case, a) == cost_in(case, b) } by {
    votes.ignores(case.features, variable, a, b)
  }
}
