// Lemmas for the claims in votes.stet.

part of votes

proof fn same_penalties(a: [Tally], a_values: [Size], b: [Tally], b_values: [Size], count: Int) {
  require count <= a.size, count <= b.size
  require every at in 0..count {
    a[at].penalty(a_values.get(at) else 0) == b[at].penalty(b_values.get(at) else 0)
  }

  claim penalty_of(a, a_values, count) == penalty_of(b, b_values, count)
}

// The value of a variable that has no votes makes no difference.
pub proof fn ignores(votes: Votes, variable: Size, a: [Size], b: [Size]) {
  require variable < votes.tallies.size, votes.tallies[variable].is_empty()
  require same_except(variable, votes.tallies.size, a, b)

  claim votes.penalty(a) == votes.penalty(b)
}

// Votes for just one variable cost what its tally does, and no votes cost nothing.
pub proof fn only_counts(votes: Votes, variable: Int, values: [Size]) {
  require every other, its_votes in votes.tallies { other == variable or its_votes.is_empty() }

  claim votes.penalty(values)
    == if 0 <= variable < votes.tallies.size {
      votes.tallies[variable].penalty(values.get(variable) else 0)
    } else {
      0
    }
}
