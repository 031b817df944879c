// Lemmas for the claims in least_costs.stet.

part of least_costs

spec fn are_listed(listed: [List<Size>], votes: Votes, count: Int) -> Bool {
  every variable in 0..count {
    every value in votes.tallies[variable].votes { listed[variable].has(value) }
  }
}

proof fn most_is_exact(listed: [List<Size>], votes: Votes, values: [Size], count: Int) {
  about most_for(listed, votes, values, count)

  require 0 <= count <= listed.size, listed.size == votes.tallies.size

  claim most_for(listed, votes, values, count) >= penalty_of(votes.tallies, values, count)
  claim if are_listed(listed, votes, count) {
    most_for(listed, votes, values, count) == penalty_of(votes.tallies, values, count)
  }
}
