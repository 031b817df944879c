// Lemmas for the claims in ballot.stet.

part of ballot

proof fn ignores(ballot: Ballot, variable: Size) {
  require variable < ballot.votes.size(),
    ballot.votes.tallies[variable].is_empty(),
    all_lack(ballot.ties, variable)

  claim every a: [Size] {
    every b: [Size] {
      if same_except(variable, ballot.votes.size(), a, b) { ballot.penalty(a) == ballot.penalty(b) }
    }
  } by {
    votes.ignores(ballot.votes, variable, a, b)
    prove every each in ballot.ties { each.penalty(a) == each.penalty(b) } by {
      tie.ignores(each, variable, a, b)
    }
  }
}
